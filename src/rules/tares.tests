fn march(day: time.Day) -> Date { Date { year: 2026, month: 3, day } }

// Each pair is a day in March and a weight, in the order that they were confirmed.
fn history_of(tares: [(time.Day, Kilograms)]) -> TareHistory {
  var history = TareHistory.new()
  for index, (day, weight) in tares {
    history.add(Tare { entry: index + 1, date: march(day), weight })
  }

  history
}

test "a tare is in force from its own date until the next one's" {
  history = history_of([(20, 21_000), (10, 20_000)])
  expect history.in_force(march(9)) is none
  expect history.in_force(march(10))?.weight == 20_000
  expect history.in_force(march(19))?.weight == 20_000
  expect history.in_force(march(20))?.weight == 21_000
  expect history.in_force(Date { year: 9999, month: 12, day: 31 })?.weight == 21_000
}

test "of the tares with one date, the last to be confirmed is in force" {
  history = history_of([(10, 20_000), (10, 22_000), (10, 21_000)])
  expect history.in_force(march(10))?.weight == 21_000
}

test "a wagon with no tares has none in force" { expect history_of([]).in_force(march(1)) is none }
