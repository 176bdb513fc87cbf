// Withdrawing entries, with the real main on a simulated machine.
import server/scenarios { CommandResult, run_command }
import ./scenes { refused, succeed, with_tool, with_yard }

with scenarios

test "a withdrawn weighing is listed apart, and is reported if that clears an overload" {
  with_yard(() => {
    _ = succeed("weigh A 2026-03-05 799500")
    expect succeed("withdraw A 5 'Gross mistyped'")
      == "Recorded entry 6: wagon A, entry 5 withdrawn, gross 799500 kg on 2026-03-05, overload cleared\n"
    expect succeed("withdraw A 3 Twice")
      == "Recorded entry 7: wagon A, entry 3 withdrawn, gross 80000 kg on 2026-03-10\n"
    expect succeed("list A") == """
      Wagon A, permitted load 60000 kg

      Entry  From         Tare
          2  2026-03-01  20000

      Entry  Date        Gross   Tare    Net  Finding
          4  2026-03-20  80200  20000  60200  OVERLOAD by 200 kg

      Entry  Withdrew  Kind      Date        Weight  Reason
          6         5  weighing  2026-03-05  799500  Gross mistyped
          7         3  weighing  2026-03-10   80000  Twice

      """
    expect succeed("report A --after 5") == """
      Correction  Wagon  Effective    Tare  Weighing  Date        Old net  New net  Overload
               6  A      2026-03-05  20000         5  2026-03-05   779500        -  cleared, entry 5 withdrawn

      """
    expect succeed("report --after 6") == "No findings changed\n"
  })
}

test "a withdrawn weighing isn't recomputed, and can be entered again" {
  with_yard(() => {
    _ = succeed("withdraw A 3 Mistake")
    expect succeed("correct A 2026-03-01 19900")
      .ends_with("Weighings recomputed: 1, net loads changed: 1, findings changed: 0\n")
    expect succeed("weigh A 2026-03-10 80000 --again").starts_with("Recorded entry 7:")
  })
}

test "weighings that are dated years ahead block `tare` until all are withdrawn" {
  (first, second) = each((5, 6), (6, 5))
  with_yard(() => {
    _ = succeed("weigh A 2062-03-21 80000")
    _ = succeed("weigh A 2062-03-22 80000")
    _ = succeed("withdraw A {first} 'Wrong year'")
    expect run_command("tare A 2026-04-01 20100").exit_code == 1
    _ = succeed("withdraw A {second} 'Wrong year'")
    expect succeed("tare A 2026-04-01 20100").starts_with("Recorded entry 9:")
    expect run_command("tare A 2026-03-20 20100").exit_code == 1
  })
}

test "only one of the wagon's own readings can be withdrawn, and only once" {
  with_yard(() => {
    _ = succeed("withdraw A 3 Mistake")
    _ = succeed("add B 1")
    expect run_command("withdraw C 4 Mistake") == refused("that wagon isn't in the register")
    for target in ["A 1", "A 5", "A 6", "A 7", "A 9223372036854775807", "B 2", "B 3", "B 4"] {
      expect run_command("withdraw {target} Mistake")
        == refused("that entry isn't one of the wagon's weighings, tares or corrections")
    }

    for reason in ["Mistake", "Another"] {
      expect run_command("withdraw A 3 {reason}") == refused("that's already withdrawn, by entry 5")
    }

    expect succeed("add C 1").starts_with("Recorded entry 7:")
  })
}

test "an entry number or a reason that makes no sense is a mistake in the command line" {
  with_yard(() => {
    for entry in ["0", "-3", "3.0", "three", "''", "9223372036854775808"] {
      expect run_command("withdraw A {entry} Mistake").exit_code == 2
    }

    for reason in ["", " ", " Typo", "Typo ", "Typo\u{a0}", "\u{3000}Typo", "A\tB", "A\u{202e}B"] {
      expect run_command("withdraw A 3 '{reason}'").exit_code == 2
    }

    expect run_command("withdraw A 3").exit_code == 2
    expect run_command("withdraw A 3 Two words").exit_code == 2
    _ = succeed("withdraw A 3 'Fel\u{a0}vägning'")
    expect succeed("list A").ends_with("  Fel\u{a0}vägning\n")
  })
}

test "a correction and then a weighing are withdrawn, and `list` and `report` show both" {
  with_tool(() => {
    expect succeed("add W1 60000") == "Recorded entry 1: wagon W1, permitted load 60000 kg\n"
    expect succeed("tare W1 2026-03-01 20000")
      == "Recorded entry 2: wagon W1, tare 20000 kg from 2026-03-01\n"
    expect succeed("weigh W1 2026-03-18 80100")
      == "Recorded entry 3: wagon W1 on 2026-03-18, gross 80100 kg, tare 20000 kg, net 60100 kg, OVERLOAD by 100 kg\n"
    expect succeed("correct W1 2026-03-10 21000") == """
      Recorded entry 4: wagon W1, tare corrected to 21000 kg from 2026-03-10
      Weighings recomputed: 1, net loads changed: 1, findings changed: 1
      Weighing  Date        Old net  New net  Overload
             3  2026-03-18    60100    59100  cleared

      """
    expect succeed("withdraw W1 4 'Meant for W2'") == """
      Recorded entry 5: wagon W1, entry 4 withdrawn, tare 21000 kg from 2026-03-10
      Weighings recomputed: 1, net loads changed: 1, findings changed: 1
      Weighing  Date        Old net  New net  Overload
             3  2026-03-18    59100    60100  RAISED

      """
    expect succeed("withdraw W1 3 'Gross mistyped'")
      == "Recorded entry 6: wagon W1, entry 3 withdrawn, gross 80100 kg on 2026-03-18, overload cleared\n"
    expect succeed("list W1") == """
      Wagon W1, permitted load 60000 kg

      Entry  From         Tare
          2  2026-03-01  20000

      No weighings

      Entry  Withdrew  Kind      Date        Weight  Reason
          5         4  tare      2026-03-10   21000  Meant for W2
          6         3  weighing  2026-03-18   80100  Gross mistyped

      """
    expect succeed("report") == """
      Correction  Wagon  Effective    Tare  Weighing  Date        Old net  New net  Overload
               4  W1     2026-03-10  21000         3  2026-03-18    60100    59100  cleared
               5  W1     2026-03-10  20000         3  2026-03-18    59100    60100  RAISED, entry 4 withdrawn
               6  W1     2026-03-18  20000         3  2026-03-18    60100        -  cleared, entry 3 withdrawn

      """
  })
}

test "withdrawing a tare brings back the one that it replaced" {
  with_yard(() => {
    _ = succeed("correct A 2026-03-01 19900")
    _ = succeed("correct A 2026-03-01 20300")
    expect succeed("withdraw A 6 Misread") == """
      Recorded entry 7: wagon A, entry 6 withdrawn, tare 20300 kg from 2026-03-01
      Weighings recomputed: 2, net loads changed: 2, findings changed: 2
      Weighing  Date        Old net  New net  Overload
             3  2026-03-10    59700    60100  RAISED
             4  2026-03-20    59900    60300  RAISED

      """
    expect succeed("list A")
      .contains("2  2026-03-01  20000  replaced by entry 5\n    5  2026-03-01  19900\n\n")
    expect run_command("correct A 2026-03-01 19900").stderr.contains("already recorded, as entry 5")

    // This one was replaced, so no weighing has it.
    expect succeed("withdraw A 2 Misread")
      .ends_with("Weighings recomputed: 2, net loads changed: 0, findings changed: 0\n")
    expect succeed("correct A 2026-03-01 20300 --again").starts_with("Recorded entry 9:")
  })
}

test "once a tare on the wrong wagon is withdrawn, an earlier correction reaches past it" {
  with_yard(() => {
    _ = succeed("correct A 2026-03-15 19000")
    _ = succeed("correct A 2026-03-05 20300")
    _ = succeed("withdraw A 5 'Meant for B'")
    expect succeed("report") == """
      Correction  Wagon  Effective    Tare  Weighing  Date        Old net  New net  Overload
               7  A      2026-03-15  20300         4  2026-03-20    61200    59900  cleared, entry 5 withdrawn

      """
  })
}

fn needed_by(entry: Int) -> CommandResult {
  refused("the weighing in entry {entry} would have no tare, so first record one with `correct`")
}

test "a tare can't be withdrawn while a standing weighing has no other" {
  with_yard(() => {
    _ = succeed("weigh A 2026-03-02 70000")
    _ = succeed("weigh A 2026-03-02 70001")
    _ = succeed("correct A 2026-03-20 20000")
    for at, entry in [5, 6, 3] {
      expect run_command("withdraw A 2 Misread") == needed_by(entry)
      expect succeed("withdraw A {entry} Misread").starts_with("Recorded entry {8 + at}:")
    }

    _ = succeed("withdraw A 2 Misread")
    expect run_command("withdraw A 2 Misread") == refused("that's already withdrawn, by entry 11")
    expect run_command("weigh A 2026-03-19 70000").stderr.contains("no tare on or before")
    expect run_command("withdraw A 7 Misread") == needed_by(4)
    _ = succeed("withdraw A 4 Misread")
    _ = succeed("withdraw A 7 Misread")
    expect succeed("list A").contains("\n\nNo tares\n\nNo weighings\n\nEntry  Withdrew")
  })
}

test "a dry run shows what a withdrawal would do, and records nothing" {
  entry = each(3, 4, 5)
  with_yard(() => {
    _ = succeed("correct A 2026-03-05 19900")
    before = (succeed("list A"), succeed("report"))
    shown = succeed("withdraw A {entry} Mistake --dry-run")
    expect shown.starts_with("Dry run, nothing recorded: wagon A, entry {entry} withdrawn, ")
    expect (succeed("list A"), succeed("report")) == before
    expect succeed("withdraw A {entry} Mistake")
      == shown.replace("Dry run, nothing recorded", "Recorded entry 6")
  })
}

test "a dry run is refused just as the withdrawal would be" {
  command = "withdraw {each("B 3", "A 1", "A 2", "A 3")} Mistake"
  with_yard(() => {
    _ = succeed("withdraw A 3 Mistake")
    outcome = run_command("{command} --dry-run")
    expect outcome.exit_code == 1 and outcome == run_command(command)
  })
}

test "a withdrawn weighing doesn't come back when its command is run again, except with --again" {
  with_tool(() => {
    _ = succeed("add W1 60000")
    _ = succeed("tare W1 2026-03-01 20000")
    weighed =
      "wagon W1 on 2026-03-04, gross 97950 kg, tare 20000 kg, net 77950 kg, OVERLOAD by 17950 kg\n"
    expect succeed("weigh W1 2026-03-04 97950") == "Recorded entry 3: {weighed}"
    expect succeed("withdraw W1 3 'Gross mistyped'")
      == "Recorded entry 4: wagon W1, entry 3 withdrawn, gross 97950 kg on 2026-03-04, overload cleared\n"
    expect run_command("weigh W1 2026-03-04 97950") == withdrawn_by(4)
    expect succeed("weigh W1 2026-03-04 97950 --again") == "Recorded entry 5: {weighed}"
  })
}

test "a withdrawn correction doesn't come back and hide an overload" {
  with_yard(() => {
    _ = succeed("correct A 2026-03-15 21000")
    _ = succeed("withdraw A 5 Misread")
    expect run_command("correct A 2026-03-15 21000") == withdrawn_by(6)
    expect succeed("list A").contains("OVERLOAD by 200 kg")
  })
}

test "withdrawn figures are refused as a tare or a correction, naming the latest withdrawal" {
  (first, second) = (each("tare", "correct"), each("tare", "correct"))
  figures = "A 2026-04-01 21000"
  with_yard(() => {
    _ = succeed("{first} {figures}")
    _ = succeed("withdraw A 5 Misread")
    expect run_command("{second} {figures}") == withdrawn_by(6)
    expect run_command("correct {figures} --dry-run") == withdrawn_by(6)
    expect succeed("correct {figures} --dry-run --again").starts_with("Dry run")
    expect succeed("{second} {figures} --again").starts_with("Recorded entry 7:")

    // Now it's a repeat, which --again doesn't allow.
    for flag in ["", "--again"] {
      expect run_command("{second} {figures} {flag}").stderr
        .contains("already recorded, as entry 7")
    }

    _ = succeed("withdraw A 7 Misread")
    expect run_command("{first} {figures}") == withdrawn_by(8)

    // It isn't a withdrawn weighing, and --again doesn't let a tare reach one.
    _ = succeed("weigh {figures}")
    expect run_command("tare {figures}") == withdrawn_by(8)
    expect run_command("tare {figures} --again").stderr.contains("record this tare with `correct`")
  })
}

fn withdrawn_by(entry: Int) -> CommandResult {
  refused("those figures were withdrawn, by entry {entry}. If they're right after all, add --again")
}
