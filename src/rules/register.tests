import time { Date }

fn reading(wagon: WagonId, day: time.Day, weight: Kilograms) -> Reading {
  Reading { wagon, date: Date { year: 2026, month: 3, day }, weight }
}

fn Register.record(edit self, entry: Entry) {
  if @refusal(entry) is some(refusal) { fail refusal }
  @apply(entry)
}

// Wagons A and B each carried exactly their permitted load on March 10.
fn yard() -> Register {
  var register = Register.new()
  for id in ["A", "B"] {
    register.record(:wagon(id, 60_000))
    register.record(:tare(reading(id, 5, 20_000)))
    register.record(:weighing(reading(id, 10, 80_000)))
  }

  register
}

test "entries that are refused" {
  register = yard()
  expect register.refusal(:wagon("A", 1)) == :wagon_exists
  expect register.refusal(:tare(reading("C", 1, 1))) == :unknown_wagon
  expect register.refusal(:weighing(reading("C", 1, 1))) == :unknown_wagon
  expect register.refusal(:correction(reading("C", 1, 1))) == :unknown_wagon
  expect register.refusal(:weighing(reading("A", 4, 80_000))) == :no_tare_in_force
  expect register.refusal(:tare(reading("A", 10, 19_000))) == :tare_is_late
  expect register.refusal(:tare(reading("A", 11, 19_000))) is none
}

test "a finding that's raised and then cleared is reported both times" {
  var register = yard()
  register.record(:correction(reading("A", 10, 19_999)))
  register.record(:correction(reading("A", 10, 19_000)))  // It's still overloaded.
  register.record(:correction(reading("A", 10, 20_000)))
  expect register.changed_findings.map(line => (line.cause.entry(), line.change.after.net))
    == [(7, 60_001), (9, 60_000)]
  expect register.wagons["B"] == yard().wagons["B"]
}
