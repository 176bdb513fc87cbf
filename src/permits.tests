// Putting a permitted load right, with the real main on a simulated machine.
import server/scenarios { run_command }
import ./scenes { refused, succeed, with_tool, with_yard }

with scenarios

test "a permitted load is put right twice, and the permit can't be repeated or withdrawn" {
  with_tool(() => {
    expect succeed("add W2 6000") == "Recorded entry 1: wagon W2, permitted load 6000 kg\n"
    expect succeed("tare W2 2026-03-01 21000")
      == "Recorded entry 2: wagon W2, tare 21000 kg from 2026-03-01\n"
    expect succeed("permit W2 60000")
      == "Recorded entry 3: wagon W2, permitted load corrected from 6000 kg to 60000 kg\n"
    expect run_command("permit W2 60000") == refused("that's already the wagon's permitted load")
    expect succeed("weigh W2 2026-03-04 79950")
      == "Recorded entry 4: wagon W2 on 2026-03-04, gross 79950 kg, tare 21000 kg, net 58950 kg, ok\n"
    expect succeed("permit W2 59500")
      == "Recorded entry 5: wagon W2, permitted load corrected from 60000 kg to 59500 kg\n"
    expect run_command("withdraw W2 5 Mistyped")
      == refused("that entry isn't one of the wagon's weighings, tares or corrections")
    expect succeed("list W2") == """
      Wagon W2, permitted load 59500 kg (corrected by entry 5)

      Entry  From         Tare
          2  2026-03-01  21000

      Entry  Date        Gross   Tare    Net  Finding
          4  2026-03-04  79950  21000  58950  ok

      """
  })
}

test "earlier weighings are held to the new load, and the report has each finding that changes" {
  with_yard(() => {
    expect succeed("permit A 60200")
      == "Recorded entry 5: wagon A, permitted load corrected from 60000 kg to 60200 kg\n"
    expect not succeed("list A").contains("OVERLOAD")
    _ = succeed("permit A 59999")
    _ = succeed("permit A 59000")  // Both are still overloaded.
    expect succeed("list A").ends_with("""
          3  2026-03-10  80000  20000  60000  OVERLOAD by 1000 kg
          4  2026-03-20  80200  20000  60200  OVERLOAD by 1200 kg

      """)
    expect succeed("report") == """
      Correction  Wagon  Effective   Tare  Weighing  Date        Old net  New net  Overload
               5  A      -          20000         4  2026-03-20    60200    60200  cleared, permitted load 60200 kg
               6  A      -          20000         3  2026-03-10    60000    60000  RAISED, permitted load 59999 kg
               6  A      -          20000         4  2026-03-20    60200    60200  RAISED, permitted load 59999 kg

      """
    expect succeed("report A --after 6") == "No findings changed\n"
  })
}

test "going back to the first load is a new entry, which `list` names" {
  with_yard(() => {
    before = succeed("list A")
    _ = succeed("permit A 6000")
    expect succeed("permit A 60000")
      == "Recorded entry 6: wagon A, permitted load corrected from 6000 kg to 60000 kg\n"
    expect succeed("list A") == before.replace("60000 kg\n", "60000 kg (corrected by entry 6)\n")
  })
}

test "a permit leaves other wagons, withdrawn weighings and the report so far as they were" {
  with_yard(() => {
    _ = succeed("add B 60000")
    _ = succeed("tare B 2026-03-01 20000")
    _ = succeed("weigh B 2026-03-10 80000")
    _ = succeed("withdraw A 3 Twice")
    _ = succeed("correct A 2026-03-15 20200")
    other = succeed("list B")
    _ = succeed("permit A 1")
    expect succeed("list B") == other
    expect succeed("report") == """
      Correction  Wagon  Effective    Tare  Weighing  Date        Old net  New net  Overload
               9  A      2026-03-15  20200         4  2026-03-20    60200    60000  cleared
              10  A      -           20200         4  2026-03-20    60000    60000  RAISED, permitted load 1 kg

      """
  })
}

test "a permit that's refused, or makes no sense, uses up no entry" {
  with_yard(() => {
    expect run_command("permit B 60000") == refused("that wagon isn't in the register")
    expect run_command("permit A 60000") == refused("that's already the wagon's permitted load")
    for load in ["0", "-5", "600.5", "60t", "''", "9223372036854775808", "", "2026-03-01 1"] {
      expect run_command("permit A {load}").exit_code == 2
    }

    expect succeed("permit A 9223372036854775807").starts_with("Recorded entry 5:")
  })
}

test "the help gives the command" {
  with_tool(() => expect succeed("--help").contains("permit WAGON PERMITTED-KG"))
}
