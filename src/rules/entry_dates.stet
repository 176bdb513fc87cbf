// Each entry's date, by its number. A wagon keeps its entries by date, so this finds one quickly.
import time { Date }
import ./tares { EntryNumber }

// A day number takes far less memory than a Date.
type Day = i32 where time.DayNumber.of(it) is not none

pub type EntryDates { days: List<Day?> = [] }

pub fn EntryDates.new() -> EntryDates {
  claim result.count() == 0

  EntryDates {}
}

pub spec fn EntryDates.count(self) -> Int { @days.size }

pub spec fn EntryDates.has(self, entry: EntryNumber, date: Date) -> Bool {
  opaque
  1 <= entry <= @days.size and @days[entry - 1] is some(day) and time.date_of_epoch_day(day) == date
}

pub fn EntryDates.get(self, entry: EntryNumber) -> Date? {
  claim every date: Date {
    if @has(entry, date) { result == date }
  }

  if not (1 <= entry <= @days.size) { return none }
  Date.from_day_number(try @days[entry - 1])
}

// Adds the next entry's date. A wagon's own entry, a withdrawal and a permit have none.
pub fn EntryDates.push(edit self, date: Date?) {
  claim @count() == (old self).count() + 1
  claim if date is some(added) { @has(@count(), added) }
  claim every entry: EntryNumber {
    every earlier: Date {
      if (old self).has(entry, earlier) { @has(entry, earlier) }
    }
  }

  @days.push(date.map(each => day_of(each)))
}

fn day_of(date: Date) -> Day {
  claim time.date_of_epoch_day(result) == date

  proof time.epoch_day_round_trip(date)
  i32(date.day_number())
}
