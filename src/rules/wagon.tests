fn march(day: time.Day) -> Date { Date { year: 2026, month: 3, day } }

// It may carry 60 t, has a tare of 20 t from March 1, and was weighed at 80 t on the 5th, 10th and
// 15th, though not in that order.
fn full_wagon() -> Wagon {
  var wagon = Wagon(60_000)
  _ = wagon.add_tare(Tare { entry: 1, date: march(1), weight: 20_000 })
  _ = wagon.weigh(2, march(15), 80_000)
  _ = wagon.weigh(3, march(5), 80_000)
  _ = wagon.weigh(4, march(10), 80_000)
  wagon
}

fn Wagon.nets(self) -> List<Int> { @weighings.map(weighing => weighing.net) }
fn Wagon.findings(self) -> List<Bool> { @weighings.map(weighing => weighing.is_overloaded) }

test "exactly the permitted load is no overload, and a kilogram more is" {
  var wagon = full_wagon()
  expect wagon.weigh(5, march(20), 80_000)?.is_overloaded == false
  expect wagon.weigh(6, march(20), 80_001)?.is_overloaded == true
}

test "a gross weight below the tare gives a negative net load" {
  var wagon = full_wagon()
  expect wagon.weigh(5, march(20), 19_950) is some(Weighing { net: -50, is_overloaded: false, .. })
}

test "a weighing needs a tare in force" {
  var wagon = full_wagon()
  expect wagon.weigh(5, Date { year: 2026, month: 2, day: 28 }, 80_000) is none
  expect wagon.weighings == full_wagon().weighings
}

test "weighings are kept by date, and then in the order they were recorded" {
  var wagon = full_wagon()
  _ = wagon.weigh(5, march(10), 70_000)
  expect wagon.weighings.map(weighing => weighing.entry) == [3, 4, 5, 2]
}

test "a late tare recomputes the weighings on and after its date" {
  var wagon = full_wagon()
  changes = wagon.add_tare(Tare { entry: 5, date: march(10), weight: 19_900 })
  expect changes.map(each => (each.before.net, each.after.net, each.changes_finding()))
    == [(60_000, 60_100, true), (60_000, 60_100, true)]
  expect wagon.nets() == [60_000, 60_100, 60_100]
  expect wagon.findings() == [false, true, true]
}

test "a tare with a later date stays in force" {
  var wagon = full_wagon()
  _ = wagon.add_tare(Tare { entry: 5, date: march(12), weight: 20_500 })
  was = copy wagon
  changes = wagon.add_tare(Tare { entry: 6, date: march(2), weight: 19_900 })
  recomputed = was.preview_with(wagon.tares, march(2))
  expect recomputed.map(each => each.changes_finding()) == [true, true, false]
  expect changes == recomputed[..2]
  expect wagon.nets() == [60_100, 60_100, 59_500]
}

test "the extreme weights don't overflow" {
  var wagon = Wagon(1)
  _ = wagon.add_tare(Tare { entry: 1, date: march(1), weight: Int.max_value() })
  expect wagon.weigh(2, march(1), 1)?.net == 1 - Int.max_value()
}

test "a new permitted load changes the findings of every date, and no net load" {
  var wagon = full_wagon()
  _ = wagon.weigh(5, march(7), 79_999)
  expect wagon.permit(6, 59_999).map(each => each.after.entry) == [3, 4, 2]
  expect wagon.findings() == [true, false, true, true]
  expect wagon.permit(7, 1).map(each => each.after.entry) == [5]
  expect wagon.permit(8, Int.max_value()).size == 4
  expect wagon.findings() == [false, false, false, false]
  expect wagon.nets() == [60_000, 59_999, 60_000, 60_000]
  expect wagon.latest_permit == 8
}

test "a lower permitted load raises no finding on a withdrawn weighing" {
  var wagon = full_wagon()
  _ = wagon.withdraw(Withdrawn { target: :weighing(wagon.weighings[1]), by: 5, reason: "Twice" })
  expect wagon.permit(6, 1).map(each => each.after.entry) == [3, 2]
  expect wagon.findings() == [true, false, true]
}
