// Runs each command of the built program on a register with a million weighings, and checks
// that ten thousand withdrawals don't slow its opening.
import bytes
import error
import exec
import io
import random
import system
import time { Date }
import rules/entries { Entry, Reading, Withdrawal }
import server/wal

const wagon_count = 1000
const day_count = 1000

// Every wagon is weighed at its permitted load each day, and tared every tenth day. Then each gets
// a correction for its last ten days, which makes those overloads.
fn each_entry(add: fn(Entry)) {
  first_day = Date { year: 2020, month: 1, day: 1 }.day_number()
  for number in 0..wagon_count { add(:wagon("W{number}", 60_000)) }
  for day in 0..day_count {
    date = Date.from_day_number(first_day + day)
    for number in 0..wagon_count {
      if day % 10 == 0 {
        add(:tare(Reading { wagon: "W{number}", date, weight: 20_000 }))
      }

      add(:weighing(Reading { wagon: "W{number}", date, weight: 80_000 }))
    }
  }

  date = Date.from_day_number(first_day + day_count - 10)
  for number in 0..wagon_count {
    add(:correction(Reading { wagon: "W{number}", date, weight: 19_900 }))
  }
}

const withdrawal_count = 10_000

type Mistake = old_weighing | weighing_years_ahead | old_tare

fn withdrawal(target: Int) -> Entry {
  :withdrawal(Withdrawal { wagon: "W", target, reason: "Mistyped" })
}

// One wagon has all the weighings, which is the hardest case. Each day has a tare and 100 of them.
// If there's a `mistake`, an entry is withdrawn for each day but the first.
fn one_wagon(mistake: Mistake?, add: fn(Entry)) {
  first_day = Date { year: 2000, month: 1, day: 1 }.day_number()
  ahead = Date { year: 2062, month: 1, day: 1 }
  var entries: List<Entry> = [:wagon("W", 60_000)], tare_entries = List<Int>()
  for day in 0..=withdrawal_count {
    date = Date.from_day_number(first_day + day)
    entries.push(:tare(Reading { wagon: "W", date, weight: 20_000 + day % 2 }))
    tare_entries.push(entries.size)
    for _ in 0..100 {
      entries.push(:weighing(Reading { wagon: "W", date, weight: 80_000 }))
    }

    if day == 0 { continue }

    if mistake == :old_weighing {
      entries.push(withdrawal(tare_entries[day / 2] + 1 + day % 2))
    }

    if mistake == :weighing_years_ahead {
      entries.push(:weighing(Reading { wagon: "W", date: ahead, weight: 80_000 }))
      entries.push(withdrawal(entries.size))
    }
  }

  if mistake == :old_tare {
    var rng = random.new(1)
    rng.shuffle(edit tare_entries[1..])
    for target in tare_entries[1..] { entries.push(withdrawal(target)) }
  }

  for entry in entries { add(entry) }
}

// A checkpoint is replayed like any other records, and takes one sync where they'd take a million.
fn write_register(entries: fn(fn(Entry))) {
  io.remove_tree("register")
  var log = wal.open_blocking("register", "entries", _ => true)
  log.set_checkpoint_size(1)
  log.append("this makes a checkpoint due, which replaces it")
  log.checkpoint_if_due(put => entries(entry => put(bytes.encode(entry))))
}

fn expect_lines(command: Command, line_count: Int, text: Str) {
  start = Clock.monotonic()
  output = exec.output(command, timeout: 60s)
  Console.print("{Clock.monotonic() - start}: {text}")
  if output.lines().size != line_count or not output.contains(text) {
    fail error.other("expected {line_count} lines with {text}, but got {output.first_bytes(500)}")
  }
}

// Returns the best of three times.
fn time_to_open(program: Setting, mistake: Mistake?) -> Duration {
  write_register(add => one_wagon(mistake, add))
  var best = 60s
  for _ in 0..3 {
    start = Clock.monotonic()
    _ = exec.output("{program} report --after 2000000", timeout: 60s)
    best = min(best, Clock.monotonic() - start)
  }

  Console.print("{best}: one wagon, with withdrawals of {mistake?.name else "nothing"}")
  best
}

fn main() {
  program = Env.get("PROGRAM") else fail error.other("PROGRAM isn't set")
  write_register(add => each_entry(add))
  expect_lines("{program} add NEW 60000", 1, "Recorded entry 1102001:")
  expect_lines("{program} tare W7 2026-01-01 21000", 1, "Recorded entry 1102002:")
  expect_lines("{program} weigh W7 2020-01-01 80001", 1, "OVERLOAD by 1 kg")
  expect_lines(
    "{program} correct W7 2020-01-01 19999",
    13,
    "recomputed: 1001, net loads changed: 11, findings changed: 10",
  )
  expect_lines("{program} list W7", 1109, "OVERLOAD by 100 kg")
  expect_lines("{program} report", 10_011, "RAISED")
  expect_lines("{program} withdraw W7 1102003 Mistyped", 1, "overload cleared")
  expect_lines(
    "{program} withdraw W7 1102004 Mistyped",
    13,
    "recomputed: 1000, net loads changed: 10, findings changed: 10",
  )
  expect_lines(
    "{program} correct W7 2020-01-01 19999 --dry-run --again",
    13,
    "findings changed: 10",
  )
  expect_lines("{program} permit W7 59999", 1, "corrected from 60000 kg to 59999 kg")
  expect_lines("{program} report --after 1102006", 991, "RAISED, permitted load 59999 kg")

  // This cuts the last entry in two.
  write_register(add => each_entry(add))
  log = io.read("register/entries.1")
  io.save("register/entries.1", log[..log.size - 30])
  expect_lines("{program} add NEW 60000", 1, "Recorded entry 1102000:")

  without = time_to_open(program, none)
  for mistake in Mistake.all {
    // The margin is for a busy machine. Moving or searching the weighings would take far longer.
    if time_to_open(program, mistake) > without * 4 {
      fail error.other("withdrawals of {mistake.name} slow the opening")
    }
  }

  // The most that a permit can do is to change every finding in the register.
  write_register(add => one_wagon(none, add))
  expect_lines("{program} permit W 6000", 1, "corrected from 60000 kg to 6000 kg")
  expect_lines("{program} permit W 60000", 1, "corrected from 6000 kg to 60000 kg")
  expect_lines("{program} report --after 1010103", 1_000_101, "cleared, permitted load 60000 kg")
}
