// A wagon's tares over time, and which of them is in force on a date.
pub module

import time { Date }
import ./search

pub type Kilograms = Int where it > 0, "has to be a weight above 0, in whole kilograms"

// Entries are numbered from 1, in the order that they were confirmed.
pub type EntryNumber = Int

// A tare that applies from the start of `date`.
pub data Tare { entry: EntryNumber, date: Date, weight: Kilograms }

// The tare in force on a day has the latest date that isn't after it. If several have that date,
// it's the one that was confirmed last.
pub spec fn is_in_force(tares: [Tare], tare: Tare, day: Date) -> Bool {
  tares.has(tare) and tare.date <= day and every other in tares {
    if other.date <= day {
      other.date < tare.date or (other.date == tare.date and other.entry <= tare.entry)
    }
  }
}

// The tares are sorted by date, and then by entry.
pub type TareHistory { pub readonly all: List<Tare> = [] }
  claim every i in 0..@all.size {
    every j in i + 1..@all.size { comes_before(@all[i], @all[j]) }
  }

spec fn comes_before(a: Tare, b: Tare) -> Bool {
  a.date < b.date or (a.date == b.date and a.entry < b.entry)
}

pub fn TareHistory.new() -> TareHistory { TareHistory {} }

pub fn TareHistory.in_force(self, day: Date) -> Tare? {
  claim if result is some(tare) { is_in_force(@all, tare, day) }
  claim (result is none) == every tare in @all { tare.date > day }

  end = search.partition_point(@all, tare => tare.date <= day)
  if end == 0 { none } else { @all[end - 1] }
}

pub fn TareHistory.add(edit self, tare: Tare) {
  proved require every other in @all { other.entry < tare.entry }
  claim every each: Tare { @all.has(each) == (each == tare or (old @all).has(each)) }

  @all.insert(search.partition_point(@all, other => other.date <= tare.date), tare)
}

// Returns where the tare with that entry and date is, or would be.
fn position(tares: [Tare], entry: EntryNumber, date: Date) -> Int {
  tares.partition_point(each => each.date < date or (each.date == date and each.entry < entry))
}

pub fn TareHistory.find(self, entry: EntryNumber, date: Date) -> Tare? {
  claim if result is some(tare) { @all.has(tare) and tare.entry == entry and tare.date == date }
  claim every tare in @all {
    if tare.entry == entry and tare.date == date { result == tare }
  }

  tare = try @all.get(position(@all, entry, date))
  if tare.entry == entry and tare.date == date { tare } else { none }
}

pub fn TareHistory.remove(edit self, tare: Tare) {
  proved require @all.has(tare)
  claim every each: Tare { @all.has(each) == (each != tare and (old @all).has(each)) }

  _ = @all.remove(position(@all, tare.entry, tare.date))
}
