// Crashes, failing disks and commands that overlap, with the real main on a simulated machine.
import server/scenarios {
  check_all_or_nothing, check_concurrent, power_loss, run_command, set_disk_fault,
}
import ./scenes { succeed, with_tool, with_yard }

with scenarios

table Change | command: Str {
  add        | "add B 55000"
  permit     | "permit A 60200"
  tare       | "tare A 2026-03-21 21000"
  weigh      | "weigh A 2026-03-15 80100"
  correct    | "correct A 2026-03-05 20200"
  withdraw   | "withdraw A 4 Mistyped"
}

const reads: List<Text> = ["list A", "list B", "report"]

// Recovery may pad the log or copy it to its other file, so its bytes differ though its entries
// don't.
const log_files: List<Text> = ["register/entries.0", "register/entries.1", "register/entries.torn"]

test "whatever fails, a command is recorded whole or not at all, and can be run again" {
  change = each(Change.all)
  with_yard(() => check_all_or_nothing(change.command, reads: reads, ignored_files: log_files))
}

test "two commands at once act as if one ran after the other" {
  first = each(Change.all).command
  second = each("weigh A 2026-03-15 80100", "correct A 2026-03-05 19900", "list A")
  with_yard(() => check_concurrent(first, second, reads: reads))
}

test "whatever fails, a correction is withdrawn whole or not at all" {
  with_yard(() => {
    _ = succeed("correct A 2026-03-05 20200")
    check_all_or_nothing("withdraw A 5 Misread", reads: reads, ignored_files: log_files)
  })
}

// Whichever of these comes second has to be refused.
test "two clerks at once can't withdraw an entry twice, or leave a weighing with no tare" {
  second = each("withdraw A 2 Twice", "withdraw A 5 Misread", "weigh A 2026-03-02 80000")
  with_yard(() => {
    _ = succeed("correct A 2026-03-05 20200")
    check_concurrent("withdraw A 2 Misread", second, reads: reads)
  })
}

test "a clerk can't bring back figures that another is withdrawing" {
  with_yard(() => {
    _ = succeed("correct A 2026-03-05 20200")
    check_concurrent("withdraw A 5 Misread", "correct A 2026-03-05 20200", reads: reads)
  })
}

// Each has to print the load that it really replaced, and the same permit is recorded once.
test "two clerks at once can put a permitted load right" {
  second = each("permit A 60200", "permit A 59000")
  with_yard(() => check_concurrent("permit A 60200", second, reads: reads))
}

test "two commands at once can start a register" {
  set_time_limit(120s)
  with_tool(() => check_concurrent("add A 1", "add B 2", reads: reads))
}

test "a register that's being started isn't taken for one that has lost its log" {
  with_tool(() => check_concurrent("add A 1", "list B", reads: reads))
}

test "a crash as the register is started doesn't stop it being used" {
  with_tool(() => {
    simulate(() => _ = run_command("add A 60000"))
    retry = run_command("add A 60000")
    expect retry.exit_code == 0 or retry.stderr.contains("already in the register")
    power_loss()
    expect succeed("list A") == "Wagon A, permitted load 60000 kg\n\nNo tares\n\nNo weighings\n"
  })
}

const shift: List<Text> = [
  "correct A 2026-03-05 19900",
  "weigh A 2026-03-15 80100",
  "correct A 2026-03-05 20200",
]

test "after any failure in a shift, the register has what was confirmed, in that order" {
  set_time_limit(120s)
  with_yard(() => {
    var codes = List<Int>()
    simulate(() => {
      for command in shift {
        codes.push(run_command(command).exit_code)
        if codes.last() != 0 { break }
      }
    })

    power_loss()

    // Only the command that was cut off may have gone either way, and running it again settles it.
    for at, command in shift {
      code = codes.get(at)
      if code == 0 { continue }
      retry = run_command(command)
      is_in_doubt = code is not none and code != 3
      expect retry.exit_code == 0 or (is_in_doubt and retry.stderr.contains("already recorded"))
    }

    power_loss()
    expect succeed("report") == """
      Correction  Wagon  Effective    Tare  Weighing  Date        Old net  New net  Overload
               5  A      2026-03-05  19900         3  2026-03-10    60000    60100  RAISED
               7  A      2026-03-05  20200         3  2026-03-10    60100    59800  cleared
               7  A      2026-03-05  20200         6  2026-03-15    60200    59900  cleared
               7  A      2026-03-05  20200         4  2026-03-20    60300    60000  cleared

      """
  })
}

test "a full disk confirms nothing, and the register can still be read" {
  with_yard(() => {
    before = succeed("list A")
    set_disk_fault(:full)
    outcome = run_command("correct A 2026-03-05 20200")
    expect outcome.exit_code == 3 and outcome.stdout == ""
    expect succeed("list A") == before
    set_disk_fault(:ok)
    expect succeed("correct A 2026-03-05 20200").starts_with("Recorded entry 5:")
  })
}
