// Withdrawing entries, with the real main on a simulated machine.
import server/scenarios { run_command }
import ./scenes { refused, succeed, with_yard }

with scenarios

test "a withdrawn weighing is listed apart, and is reported if that clears an overload" {
  with_yard(() => {
    _ = succeed("weigh A 2026-03-05 799500")
    expect succeed("withdraw A 5 'Gross mistyped'")
      == "Recorded entry 6: wagon A, entry 5 withdrawn, gross 799500 kg on 2026-03-05, overload cleared\n"
    expect succeed("withdraw A 3 Twice")
      == "Recorded entry 7: wagon A, entry 3 withdrawn, gross 80000 kg on 2026-03-10\n"
    expect succeed("list A") == """
      Wagon A, permitted load 60000 kg

      Entry  From         Tare
          2  2026-03-01  20000

      Entry  Date        Gross   Tare    Net  Finding
          4  2026-03-20  80200  20000  60200  OVERLOAD by 200 kg

      Entry  Withdrew  Kind      Date        Weight  Reason
          6         5  weighing  2026-03-05  799500  Gross mistyped
          7         3  weighing  2026-03-10   80000  Twice

      """
    expect succeed("report A --after 5") == """
      Correction  Wagon  Effective    Tare  Weighing  Date        Old net  New net  Overload
               6  A      2026-03-05  20000         5  2026-03-05   779500        -  cleared, entry 5 withdrawn

      """
    expect succeed("report --after 6") == "No findings changed\n"
  })
}

test "a withdrawn weighing isn't a repeat, and isn't recomputed" {
  with_yard(() => {
    _ = succeed("withdraw A 3 Mistake")
    expect succeed("correct A 2026-03-01 19900")
      .ends_with("Weighings recomputed: 1, net loads changed: 1, findings changed: 0\n")
    expect succeed("weigh A 2026-03-10 80000").starts_with("Recorded entry 7:")
  })
}

test "weighings that are dated years ahead block `tare` until all are withdrawn" {
  (first, second) = each((5, 6), (6, 5))
  with_yard(() => {
    _ = succeed("weigh A 2062-03-21 80000")
    _ = succeed("weigh A 2062-03-22 80000")
    _ = succeed("withdraw A {first} 'Wrong year'")
    expect run_command("tare A 2026-04-01 20100").exit_code == 1
    _ = succeed("withdraw A {second} 'Wrong year'")
    expect succeed("tare A 2026-04-01 20100").starts_with("Recorded entry 9:")
    expect run_command("tare A 2026-03-20 20100").exit_code == 1
  })
}

test "only one of the wagon's own readings can be withdrawn, and only once" {
  with_yard(() => {
    _ = succeed("withdraw A 3 Mistake")
    _ = succeed("add B 1")
    expect run_command("withdraw C 4 Mistake") == refused("that wagon isn't in the register")
    for target in ["A 1", "A 5", "A 6", "A 7", "A 9223372036854775807", "B 2", "B 3", "B 4"] {
      expect run_command("withdraw {target} Mistake")
        == refused("that entry isn't one of the wagon's weighings, tares or corrections")
    }

    for reason in ["Mistake", "Another"] {
      expect run_command("withdraw A 3 {reason}") == refused("that's already withdrawn, by entry 5")
    }

    expect succeed("add C 1").starts_with("Recorded entry 7:")
  })
}

test "an entry number or a reason that makes no sense is a mistake in the command line" {
  with_yard(() => {
    for entry in ["0", "-3", "3.0", "three", "''", "9223372036854775808"] {
      expect run_command("withdraw A {entry} Mistake").exit_code == 2
    }

    for reason in ["", " ", " Typo", "Typo ", "Typo\u{a0}", "\u{3000}Typo", "A\tB", "A\u{202e}B"] {
      expect run_command("withdraw A 3 '{reason}'").exit_code == 2
    }

    expect run_command("withdraw A 3").exit_code == 2
    expect run_command("withdraw A 3 Two words").exit_code == 2
    _ = succeed("withdraw A 3 'Fel\u{a0}vägning'")
    expect succeed("list A").ends_with("  Fel\u{a0}vägning\n")
  })
}
