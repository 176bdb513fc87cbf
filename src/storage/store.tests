import system { FakeDisk }
import time { Date }
import rules/register { Refusal }

with Fs, Disk, FileInfo, FileControl = FakeDisk.new()

fn reading(day: time.Day, weight: Kilograms) -> Reading {
  Reading { wagon: "A", date: Date { year: 2026, month: 3, day }, weight }
}

// Saves three entries, in which wagon A carried exactly its permitted load on March 10.
fn set_up_yard() {
  create("yard")
  change("yard", (edit store) => {
    store.add_wagon("A", 60_000)
    store.record_tare(reading(5, 20_000))
    store.record_weighing(reading(10, 80_000))
  })
}

fn saved_nets() -> List<Int> {
  read("yard").wagons["A"].weighings.map(weighing => weighing.net)
}

test "what was recorded survives a power cut" {
  set_up_yard()
  Disk.restart(each(0..10))
  expect saved_nets() == [60_000]
}

test "only `create` makes a register, and it keeps one that's there" {
  expect read("yard") fails StoreError.no_register
  expect change("yard", (edit store) => store.add_wagon("A", 1)) fails StoreError.no_register
  expect not io.exists("yard")

  set_up_yard()
  create("yard")
  expect saved_nets() == [60_000]
}

test "a refused entry isn't saved" {
  set_up_yard()
  expect change(
    "yard",
    (edit store) => store.record_weighing(reading(4, 80_000)),
  ) fails Refusal.no_tare_in_force
  expect read("yard").entry_count == 3
}

test "a record that isn't a valid entry is reported, and not skipped" {
  set_up_yard()
  record = each(copy "nonsense".bytes, bytes.encode(Entry.wagon("A", 1)))
  change("yard", (edit store) => store.log.append(record))
  expect read("yard") fails StoreError.damaged
}

test "a saved wagon whose id ends with a no-break space doesn't stop the register opening" {
  set_up_yard()
  change("yard", (edit store) => store.add_wagon("A\u{a0}", 1))
  expect read("yard").wagons.keys() == ["A", "A\u{a0}"]
}

test "saved figures that had been withdrawn don't stop the register opening" {
  set_up_yard()
  change("yard", (edit store) => {
    store.record_withdrawal(Withdrawal { wagon: "A", target: 3, reason: "Mistyped" })
    store.record_weighing(reading(10, 80_000))
  })

  expect saved_nets() == [60_000]
}

test "a correction takes effect when it's committed, and not if it's cancelled" {
  set_up_yard()
  is_committed = each(true, false)
  change("yard", (edit store) => {
    correction = store.begin_correction(reading(10, 19_900))
    nets = correction.recomputed.map(weighing => weighing.after.net)
    if is_committed { store.commit(take correction) } else { correction.cancel() }
    expect nets == [60_100]
  })

  Disk.restart(each(0..10))
  expect saved_nets() == if is_committed { [60_100] } else { [60_000] }
}
