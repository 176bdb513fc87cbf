// These tests run the real main on a simulated machine.
import codec
import server/scenarios { CommandResult, run_command, write_file }
import ./scenes { refused, succeed, with_tool, with_yard }

with scenarios

test "a wagon is added, tared, weighed and listed" {
  with_tool(() => {
    expect succeed("add A 60000") == "Recorded entry 1: wagon A, permitted load 60000 kg\n"
    expect succeed("list A") == "Wagon A, permitted load 60000 kg\n\nNo tares\n\nNo weighings\n"
    expect succeed("tare A 2026-03-01 20000")
      == "Recorded entry 2: wagon A, tare 20000 kg from 2026-03-01\n"
    expect succeed("weigh A 2026-03-20 80001")
      == "Recorded entry 3: wagon A on 2026-03-20, gross 80001 kg, tare 20000 kg, net 60001 kg, "
        + "OVERLOAD by 1 kg\n"
    expect succeed("weigh A 2026-03-01 80000")
      == "Recorded entry 4: wagon A on 2026-03-01, gross 80000 kg, tare 20000 kg, net 60000 kg, ok\n"
    _ = succeed("weigh A 2026-03-20 19980")
    expect succeed("list A") == """
      Wagon A, permitted load 60000 kg

      Entry  From         Tare
          2  2026-03-01  20000

      Entry  Date        Gross   Tare    Net  Finding
          4  2026-03-01  80000  20000  60000  ok
          3  2026-03-20  80001  20000  60001  OVERLOAD by 1 kg
          5  2026-03-20  19980  20000    -20  below tare

      """
  })
}

test "a refusal says why, and uses up no entry" {
  with_yard(() => {
    expect run_command("add A 1") == refused("that wagon is already in the register")
    expect run_command("list B") == refused("that wagon isn't in the register")
    expect run_command("weigh B 2026-03-10 80000") == refused("that wagon isn't in the register")
    expect run_command("weigh A 2026-02-28 80000")
      == refused("the wagon has no tare on or before that date, so record one first")
    expect run_command("tare A 2026-03-20 19000") == refused(
      "the wagon has weighings on or after that date, so record this tare with `correct`"
    )
    expect succeed("add B 1").starts_with("Recorded entry 5:")
  })
}

test "a weight, date or wagon that makes no sense is a mistake in the command line" {
  with_yard(() => {
    for weight in ["0", "-5", "80000.5", "80t", "9223372036854775808"] {
      expect run_command("weigh A 2026-03-21 {weight}").exit_code == 2
    }

    expect run_command("weigh A 2026-02-30 80000").exit_code == 2
    expect run_command("add '' 60000").exit_code == 2
    expect run_command("add 'A ' 60000").exit_code == 2
  })
}

test "each folder has its own register" {
  with_yard(() => {
    expect run_command("--register north list A") == CommandResult {
      exit_code: 3,
      stderr: "wagons: there's no register in \"north\". Adding a wagon starts one\n",
    }

    expect run_command("--register register/confirmed list A").stderr
      .contains("there's no register")
    expect succeed("--register north add A 1").starts_with("Recorded entry 1:")
    expect succeed("list A").starts_with("Wagon A, permitted load 60000 kg")
  })
}

test "a correction recomputes the weighings from its date on, and shows the findings that change" {
  with_yard(() => {
    expect succeed("correct A 2026-03-20 20200") == """
      Recorded entry 5: wagon A, tare corrected to 20200 kg from 2026-03-20
      Weighings recomputed: 1, net loads changed: 1, findings changed: 1
      Weighing  Date        Old net  New net  Overload
             4  2026-03-20    60200    60000  cleared

      """
    expect succeed("correct A 2026-03-02 19900") == """
      Recorded entry 6: wagon A, tare corrected to 19900 kg from 2026-03-02
      Weighings recomputed: 2, net loads changed: 1, findings changed: 1
      Weighing  Date        Old net  New net  Overload
             3  2026-03-10    60000    60100  RAISED

      """
    expect succeed("list A") == """
      Wagon A, permitted load 60000 kg

      Entry  From         Tare
          2  2026-03-01  20000
          6  2026-03-02  19900
          5  2026-03-20  20200

      Entry  Date        Gross   Tare    Net  Finding
          3  2026-03-10  80000  19900  60100  OVERLOAD by 100 kg
          4  2026-03-20  80200  20200  60000  ok

      """
    expect run_command("correct B 2026-03-02 1") == refused("that wagon isn't in the register")
  })
}

test "a dry run shows what a correction would do, and records nothing" {
  with_yard(() => {
    before = succeed("list A")
    expect succeed("correct A 2026-03-01 20100 --dry-run") == """
      Dry run, nothing recorded: wagon A, tare corrected to 20100 kg from 2026-03-01
      Weighings recomputed: 2, net loads changed: 2, findings changed: 0

      """
    expect succeed("list A") == before
    expect succeed("add B 1").starts_with("Recorded entry 5:")
  })
}

test "the report has each finding that a correction changed, in the order that they changed" {
  with_yard(() => {
    expect succeed("report") == "No findings changed\n"
    _ = succeed("add B 10000")
    _ = succeed("tare B 2026-03-01 9000")
    _ = succeed("weigh B 2026-03-02 19000")
    _ = succeed("correct A 2026-03-05 19900")
    _ = succeed("correct B 2026-03-01 8999")
    _ = succeed("correct A 2026-03-05 20300")
    expect succeed("report") == """
      Correction  Wagon  Effective    Tare  Weighing  Date        Old net  New net  Overload
               8  A      2026-03-05  19900         3  2026-03-10    60000    60100  RAISED
               9  B      2026-03-01   8999         7  2026-03-02    10000    10001  RAISED
              10  A      2026-03-05  20300         3  2026-03-10    60100    59700  cleared
              10  A      2026-03-05  20300         4  2026-03-20    60300    59900  cleared

      """
    expect succeed("report B --after 8") == """
      Correction  Wagon  Effective   Tare  Weighing  Date        Old net  New net  Overload
               9  B      2026-03-01  8999         7  2026-03-02    10000    10001  RAISED

      """
    expect succeed("report B --after 9") == "No findings changed\n"
    expect run_command("report C") == refused("that wagon isn't in the register")
  })
}

test "a command that's run twice records one entry" {
  with_yard(() => {
    expect run_command("tare A 2026-03-01 20000") == refused("that's already recorded, as entry 2")
    expect run_command("weigh A 2026-03-10 80000") == refused(
      "that's already recorded, as entry 3. If it's a second weighing with the same result, add --again"
    )
    _ = succeed("correct A 2026-03-01 19900")
    expect run_command("correct A 2026-03-01 19900")
      == refused("that's already recorded, as entry 5. `report` shows any findings that it changed")
  })
}

test "a second weighing with the same result, or a return to an old tare, can be recorded" {
  with_yard(() => {
    expect succeed("weigh A 2026-03-10 80000 --again").starts_with("Recorded entry 5:")
    expect succeed("correct A 2026-03-01 19900").starts_with("Recorded entry 6:")
    expect succeed("correct A 2026-03-01 20000").starts_with("Recorded entry 7:")
    expect succeed("tare A 2026-04-01 20000").starts_with("Recorded entry 8:")
    expect succeed("list A").contains("    6  2026-03-01  19900  replaced by entry 7\n")
  })
}

test "a wagon can't be added under an id with any kind of space at either end" {
  space = each(" ", "\u{a0}", "\u{2007}", "\u{2009}", "\u{202f}", "\u{3000}")
  with_yard(() => {
    for id in ["A{space}", "{space}A", "{space}"] {
      outcome = run_command("add '{id}' 50000")
      expect outcome.exit_code == 2 and outcome.stderr.contains("no space at either end")
    }

    expect succeed("add '31{space}80' 50000").starts_with("Recorded entry 5:")
  })
}

test "an invisible character can't make a wagon's twin, or pass for a reason" {
  with_yard(() => {
    expect run_command("add \u{feff}A 60000").exit_code == 2
    expect run_command("add A\u{200b} 60000").exit_code == 2
    expect run_command("withdraw A 3 \u{200b}").exit_code == 2
  })
}

// Unicode's Default_Ignorable_Code_Point, written out so as not to depend on the program's library.
const ignorable_ranges: List<(Int, Int)> = [
  (0xad, 0xad),
  (0x34f, 0x34f),
  (0x61c, 0x61c),
  (0x115f, 0x1160),
  (0x17b4, 0x17b5),
  (0x180b, 0x180f),
  (0x200b, 0x200f),
  (0x202a, 0x202e),
  (0x2060, 0x206f),
  (0x3164, 0x3164),
  (0xfe00, 0xfe0f),
  (0xfeff, 0xfeff),
  (0xffa0, 0xffa0),
  (0xfff0, 0xfff8),
  (0x1bca0, 0x1bca3),
  (0x1d173, 0x1d17a),
  (0xe0000, 0xe0fff),
]

test "no default-ignorable character can be in a new id, or be all that a reason shows" {
  set_time_limit(120s)
  (first, last) = each(ignorable_ranges)
  with_yard(() => {
    for code in first..=last {
      mark = Char.of(u32(code)) else panic("it's a character")
      id = ["{mark}AB", "A{mark}B", "AB{mark}", "{mark}"][code % 4]
      expect run_command("add '{id}' 1").exit_code == 2
      reason = ["{mark}", "{mark} {mark}", "{mark}\u{3000}\u{200b}"][code % 3]
      expect run_command("withdraw A 3 '{reason}'").exit_code == 2

      // Marks that change the direction of text count as control characters.
      if code == first and not mark.is_unsafe_to_print() {
        _ = succeed("withdraw A 3 '{mark}Ty{mark}po{mark}' --dry-run")
      }
    }

    // Letters that only look alike are still allowed. This one is Cyrillic.
    expect succeed("add \u{410} 1").starts_with("Recorded entry 5:")
  })
}

// An earlier version wrote this. It has wagon A, and a twin whose id begins with a byte order mark.
// The twin's tare was withdrawn, with a zero-width space for a reason.
const log_with_twin =
  "0a323138343231333439362031200a0a35383434373131373320313520c2143341411960ea0a0a3234393738"
    + "333330353720333820c2143344efbbbf411950c30a0a3234383937333435313720363520c11ffa832b081433"
    + "19ce19215044efbbbf4119204e0a0a3732353935313036302031303220c18feb831433baa628ba44efbbbf41"
    + "43e2808b030a0a33363934323432313336203d3133380a"

test "a saved twin, and a saved reason that shows nothing, can still be used" {
  twin = "\u{feff}A"
  with_tool(() => {
    write_file("register/entries.0", codec.from_hex(log_with_twin) else panic("it's hex"))
    write_file("register/confirmed", "4\n")
    expect succeed("list {twin}").ends_with("20000  \u{200b}\n")
    for command in [
      "permit {twin} 1",
      "tare {twin} 2026-03-01 2",
      "weigh {twin} 2026-03-02 9",
      "correct {twin} 2026-03-02 3",
      "withdraw {twin} 7 Twin",
    ] {
      expect succeed(command).contains("wagon {twin}")
    }

    expect succeed("report {twin}").contains("cleared, entry 7 withdrawn")
    expect succeed("list A") == "Wagon A, permitted load 60000 kg\n\nNo tares\n\nNo weighings\n"
  })
}

test "a wagon with spaces in its number is corrected, weighed and reported in a named folder" {
  id = "31 80 6650 123-4"
  with_tool(() => {
    expect succeed("--register north add '{id}' 60000")
      == "Recorded entry 1: wagon {id}, permitted load 60000 kg\n"
    expect succeed("--register north correct '{id}' 2026-03-01 20000") == """
      Recorded entry 2: wagon {id}, tare corrected to 20000 kg from 2026-03-01
      Weighings recomputed: 0, net loads changed: 0, findings changed: 0

      """
    expect succeed("--register north weigh '{id}' 2026-03-04 80100")
      == "Recorded entry 3: wagon {id} on 2026-03-04, gross 80100 kg, tare 20000 kg, net 60100 kg, "
        + "OVERLOAD by 100 kg\n"
    expect run_command("--register north tare '{id}' 2026-03-04 20200") == refused(
      "the wagon has weighings on or after that date, so record this tare with `correct`"
    )
    expect succeed("--register north correct '{id}' 2026-03-01 20200 --dry-run") == """
      Dry run, nothing recorded: wagon {id}, tare corrected to 20200 kg from 2026-03-01
      Weighings recomputed: 1, net loads changed: 1, findings changed: 1
      Weighing  Date        Old net  New net  Overload
             3  2026-03-04    60100    59900  cleared

      """

    reversed = run_command("--register north withdraw '{id}' 3 'Gross\u{202e}mistyped'")
    expect reversed.exit_code == 2 and reversed.stdout == "" and reversed.stderr.contains("control")

    expect succeed("--register north permit '{id}' 60100")
      == "Recorded entry 4: wagon {id}, permitted load corrected from 60000 kg to 60100 kg\n"
    expect succeed("--register north report '{id}' --after 3") == """
      Correction  Wagon             Effective   Tare  Weighing  Date        Old net  New net  Overload
               4  31 80 6650 123-4  -          20000         3  2026-03-04    60100    60100  cleared, permitted load 60100 kg

      """
  })
}
