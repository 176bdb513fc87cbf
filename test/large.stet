// Runs each command of the built program on a register with a million weighings.
import bytes
import error
import exec
import system
import time { Date }
import rules/entries { Entry, Reading }
import server/wal

const wagon_count = 1000
const day_count = 1000

// Every wagon is weighed at its permitted load each day, and tared every tenth day. Then each gets
// a correction for its last ten days, which makes those overloads.
fn each_entry(add: fn(Entry)) {
  first_day = Date { year: 2020, month: 1, day: 1 }.day_number()
  for number in 0..wagon_count { add(:wagon("W{number}", 60_000)) }
  for day in 0..day_count {
    date = Date.from_day_number(first_day + day)
    for number in 0..wagon_count {
      if day % 10 == 0 {
        add(:tare(Reading { wagon: "W{number}", date, weight: 20_000 }))
      }

      add(:weighing(Reading { wagon: "W{number}", date, weight: 80_000 }))
    }
  }

  date = Date.from_day_number(first_day + day_count - 10)
  for number in 0..wagon_count {
    add(:correction(Reading { wagon: "W{number}", date, weight: 19_900 }))
  }
}

// A checkpoint is replayed like any other records, and takes one sync where they'd take a million.
fn write_register() {
  var log = wal.open_blocking("register", "entries", _ => true)
  log.set_checkpoint_size(1)
  log.append("this makes a checkpoint due, which replaces it")
  log.checkpoint_if_due(put => each_entry(entry => put(bytes.encode(entry))))
}

fn expect_lines(command: Command, line_count: Int, text: Str) {
  start = Clock.monotonic()
  output = exec.output(command, timeout: 60s)
  Console.print("{Clock.monotonic() - start}: {text}")
  if output.lines().size != line_count or not output.contains(text) {
    fail error.other("expected {line_count} lines with {text}, but got {output.first_bytes(500)}")
  }
}

fn main() {
  program = Env.get("PROGRAM") else fail error.other("PROGRAM isn't set")
  write_register()
  expect_lines("{program} add NEW 60000", 1, "Recorded entry 1102001:")
  expect_lines("{program} tare W7 2026-01-01 21000", 1, "Recorded entry 1102002:")
  expect_lines("{program} weigh W7 2020-01-01 80001", 1, "OVERLOAD by 1 kg")
  expect_lines(
    "{program} correct W7 2020-01-01 19999",
    13,
    "recomputed: 1001, net loads changed: 11, findings changed: 10",
  )
  expect_lines("{program} list W7", 1109, "OVERLOAD by 100 kg")
  expect_lines("{program} report", 10_011, "RAISED")
}
