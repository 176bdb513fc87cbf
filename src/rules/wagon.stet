// One wagon's tares and weighings, and the rules for net loads and overload findings.
pub module

part wagon_spec

import time { Date }
import ./search
import ./tares { EntryNumber, Kilograms, Tare, TareHistory, is_in_force }

// `entry`, `date` and `gross` are as they were recorded. The rest is worked out from them.
pub data Weighing {
  entry: EntryNumber,
  date: Date,
  gross: Kilograms,
  tare: Tare,
  net: Int,  // This is negative if the gross weight is below the tare.
  is_overloaded: Bool,

  // A withdrawn weighing has no finding, and keeps the tare and net load that it last had.
  is_withdrawn: Bool,
}

// An entry that can be withdrawn. Once it's recorded, a correction is a tare like any other.
pub type Recorded = weighing(Weighing) | tare(Tare)

pub fn Recorded.entry(self) -> EntryNumber {
  match self {
    :weighing(weighing) => weighing.entry
    :tare(tare) => tare.entry
  }
}

pub fn Recorded.date(self) -> Date {
  match self {
    :weighing(weighing) => weighing.date
    :tare(tare) => tare.date
  }
}

// An entry as it was just before it was withdrawn, and the number and reason of the withdrawal.
pub data Withdrawn { target: Recorded, by: EntryNumber, reason: Text }

// A weighing as it was before an entry changed it, and as it was afterward.
pub data Recomputed { before: Weighing, after: Weighing }

pub fn Recomputed.changes_finding(self) -> Bool { @before.is_overloaded != @after.is_overloaded }

// An entry returns just these, for the report. Only a preview lists every weighing that's reached.
pub type FindingChange = Recomputed where it.changes_finding()

pub type Wagon {
  pub readonly permitted: Kilograms,
  pub readonly latest_permit: EntryNumber?,  // This is none until the permitted load is put right.
  pub readonly tares: TareHistory,

  // A withdrawn weighing stays here while a standing one follows it. Taking it out would move all
  // the later ones, each time that the register is opened.
  pub readonly weighings: List<Weighing>,
  pub readonly withdrawn: List<Withdrawn>,  // The oldest withdrawal is first.
}
  // A standing weighing's net load is its gross weight minus the tare in force on its date.
  claim every weighing in @weighings {
    (weighing.is_withdrawn or is_in_force(@tares.all, weighing.tare, weighing.date))
      and weighing.net == weighing.gross - weighing.tare.weight
  }

  // A standing weighing has an overload finding exactly when its net load exceeds the permitted
  // load.
  claim every weighing in @weighings {
    weighing.is_overloaded == (not weighing.is_withdrawn and weighing.net > @permitted)
  }

  // The latest standing weighing is found without a search.
  claim if @weighings.last() is some(last) { not last.is_withdrawn }

  // Whatever its tares are, a wagon is never said to carry all that it weighs, or found overloaded
  // when the whole wagon weighs no more than it may carry.
  claim every weighing in @weighings {
    weighing.net < weighing.gross and (weighing.gross > @permitted or not weighing.is_overloaded)
  }

  // The weighings are sorted, and none is there twice.
  claim every i in 0..@weighings.size {
    every j in i + 1..@weighings.size { comes_before(@weighings[i], @weighings[j]) }
  }

  // No entry is there twice, whether it's standing or withdrawn.
  claim every tare in @tares.all {
    every other in @tares.all { other.entry != tare.entry or other == tare }
      and every weighing in @weighings { weighing.entry != tare.entry }
  }

  claim every weighing in @weighings {
    every other in @weighings { other.entry != weighing.entry or other == weighing }
  }

  claim every each in @withdrawn {
    every tare in @tares.all { tare.entry != each.target.entry() }
      and every weighing in @weighings {
        weighing.is_withdrawn or weighing.entry != each.target.entry()
      }
  }

  claim every i in 0..@withdrawn.size {
    every j in i + 1..@withdrawn.size {
      @withdrawn[i].target.entry() != @withdrawn[j].target.entry()
    }
  }

pub fn Wagon.new(permitted: Kilograms) -> Wagon {
  Wagon { permitted, latest_permit: none, tares: TareHistory.new(), weighings: [], withdrawn: [] }
}

fn assess(
  entry: EntryNumber,
  date: Date,
  gross: Kilograms,
  tare: Tare,
  permitted: Kilograms,
) -> Weighing {
  net = gross - tare.weight
  Weighing { entry, date, gross, tare, net, is_overloaded: net > permitted, is_withdrawn: false }
}

// Adds a weighing after any others of its date. Returns none, and changes nothing, if no tare is in
// force on that date.
pub fn Wagon.weigh(edit self, entry: EntryNumber, date: Date, gross: Kilograms) -> Weighing? {
  proved require @is_older_than(entry)
  claim (result is none) == every tare in @tares.all { tare.date > date }
  claim has_same_load(old self, self) and @tares == old @tares and @withdrawn == old @withdrawn
  claim if result is some(added) {
    added.entry == entry
      and added.date == date
      and added.gross == gross
      and not added.is_withdrawn
      and @weighings.has(added)
      and is_permutation(@weighings, old @weighings + [added])
  } else {
    @weighings == old @weighings
  }

  weighing = assess(entry, date, gross, try @tares.in_force(date), @permitted)
  @weighings.insert(search.partition_point(@weighings, other => other.date <= date), weighing)
  weighing
}

// Adds a tare, and recomputes every standing weighing on or after its date.
pub fn Wagon.add_tare(edit self, tare: Tare) -> List<FindingChange> {
  proved require @is_older_than(tare.entry)
  claim is_tare_added(tare, old self, self)
  claim are_changes(result, old self, self)

  @tares.add(tare)
  first = search.partition_point(@weighings, weighing => weighing.date < tare.date)
  var changed = List<FindingChange>()
  for at in first..@weighings.size {
    // The standing weighings from `first` up to `at` are recomputed, and the rest are still as they
    // were.
    invariant every i, was in old @weighings {
      if first <= i < at and not was.is_withdrawn {
        is_reassessed(was, @weighings[i], @tares.all, @permitted)
      } else {
        @weighings[i] == was
      }
    }

    invariant are_changes_up_to(at, changed, old @weighings, @weighings)

    before = @weighings[at]
    if before.is_withdrawn { continue }
    in_force = @tares.in_force(before.date) else panic("the new tare is dated no later")
    after = assess(before.entry, before.date, before.gross, in_force, @permitted)
    if after.is_overloaded != before.is_overloaded { changed.push(Recomputed { before, after }) }
    @weighings[at] = after
  }

  changed
}

// Returns where the weighing with that entry and date is, or would be.
fn position(weighings: [Weighing], entry: EntryNumber, date: Date) -> Int {
  weighings.partition_point(each => each.date < date or (each.date == date and each.entry < entry))
}

// Returns the standing weighing or tare with that entry and date.
pub fn Wagon.find(self, entry: EntryNumber, date: Date) -> Recorded? {
  claim if result is some(found) {
    @is_standing(found) and found.entry() == entry and found.date() == date
  }

  claim every each: Recorded {
    if @is_standing(each) and each.entry() == entry and each.date() == date { result is not none }
  }

  if @tares.find(entry, date) is some(tare) { return :tare(tare) }
  weighing = try @weighings.get(position(@weighings, entry, date))
  if weighing.entry != entry or weighing.date != date or weighing.is_withdrawn { return none }
  :weighing(weighing)
}

// Returns the first standing weighing that would have no tare in force without this one.
pub fn Wagon.first_to_need(self, tare: Tare) -> Weighing? {
  claim if result is some(first) { @weighings.has(first) and @needs(first, tare) }
  claim every weighing in @weighings {
    if @needs(weighing, tare) { result is some(first) and not comes_before(weighing, first) }
  }

  first = try @weighings.first_where(weighing => not weighing.is_withdrawn)
  earliest = @tares.all.first_where(other => other != tare) else return first
  if earliest.date <= first.date { none } else { first }
}

// Takes back a standing entry, and returns each weighing whose finding this changes.
pub fn Wagon.withdraw(edit self, take withdrawn: Withdrawn) -> List<FindingChange> {
  proved require @can_withdraw(withdrawn.target)
  claim is_withdrawn_from(withdrawn, old self, self)
  claim are_changes_by(withdrawn.target, result, old self, self)

  changed = match withdrawn.target {
    :weighing(weighing) => @withdraw_weighing(weighing)
    :tare(tare) => @withdraw_tare(tare)
  }

  @withdrawn.push(withdrawn)
  changed
}

fn Wagon.withdraw_weighing(edit self, before: Weighing) -> List<FindingChange> {
  proved require @can_withdraw(:weighing(before))
  claim has_same_load(old self, self) and @withdrawn == old @withdrawn
  claim is_taken_out(:weighing(before), old self, self)
  claim are_changes_by(:weighing(before), result, old self, self)

  after = Weighing { ..before, is_overloaded: false, is_withdrawn: true }
  @weighings[position(@weighings, before.entry, before.date)] = after

  // A withdrawn weighing that's dated years ahead mustn't stay in the way of the ones to come.
  @weighings.truncate((@weighings.find_last_where(each => not each.is_withdrawn) else -1) + 1)
  if before.is_overloaded { [Recomputed { before, after }] } else { [] }
}

// This visits only the weighings that had the tare, since it's done again at every opening.
fn Wagon.withdraw_tare(edit self, tare: Tare) -> List<FindingChange> {
  proved require @can_withdraw(:tare(tare))
  claim has_same_load(old self, self) and @withdrawn == old @withdrawn
  claim is_taken_out(:tare(tare), old self, self)
  claim are_changes(result, old self, self)

  @tares.remove(tare)
  var changed = List<FindingChange>()
  successor = @tares.in_force(tare.date) else return changed  // No standing weighing had it.
  first = search.partition_point(@weighings, weighing => weighing.date < tare.date)
  for at in first..@weighings.size {
    // The standing weighings from `first` up to `at` have gone from the tare to its successor, and
    // the rest are still as they were.
    invariant every i, was in old @weighings {
      if first <= i < at and not was.is_withdrawn {
        was.tare == tare
          and @weighings[i] == assess(was.entry, was.date, was.gross, successor, @permitted)
      } else {
        @weighings[i] == was
      }
    }

    invariant are_changes_up_to(at, changed, old @weighings, @weighings)

    before = @weighings[at]
    if before.is_withdrawn { continue }
    if before.tare != tare { break }
    after = assess(before.entry, before.date, before.gross, successor, @permitted)
    if after.is_overloaded != before.is_overloaded { changed.push(Recomputed { before, after }) }
    @weighings[at] = after
  }

  changed
}

// Replaces the permitted load, for weighings of any date, and returns each whose finding changes.
pub fn Wagon.permit(edit self, entry: EntryNumber, permitted: Kilograms) -> List<FindingChange> {
  claim is_permit_applied(entry, permitted, old self, self)
  claim are_changes(result, old self, self)

  // A higher load never raises a finding, and a lower one never clears one.
  claim every each in result { each.after.is_overloaded == (permitted < old @permitted) }

  @permitted = permitted
  @latest_permit = entry
  var changed = List<FindingChange>()
  for at in 0..@weighings.size {
    // The standing weighings up to `at` are held to the new load, and the rest are still as they
    // were.
    invariant every i, was in old @weighings {
      if i < at and not was.is_withdrawn {
        @weighings[i] == Weighing { ..was, is_overloaded: was.net > permitted }
      } else {
        @weighings[i] == was
      }
    }

    invariant are_changes_up_to(at, changed, old @weighings, @weighings)

    before = @weighings[at]
    if before.is_withdrawn { continue }
    after = assess(before.entry, before.date, before.gross, before.tare, permitted)
    if after.is_overloaded == before.is_overloaded { continue }
    changed.push(Recomputed { before, after })
    @weighings[at] = after
  }

  changed
}

// Returns each standing weighing from that date on, as it is and as it would be with those tares.
pub fn Wagon.preview_with(self, tares: TareHistory, date: Date) -> List<Recomputed> {
  proved require every weighing in @weighings {
    if is_reached(date, weighing) {
      any tare in tares.all { tare.date <= weighing.date }
    }
  }

  claim never panics
  claim every now: Wagon {
    if is_given_tares(tares, date, self, now) { is_recomputed_from(date, result, self, now) }
  }

  first = search.partition_point(@weighings, weighing => weighing.date < date)
  var recomputed = List<Recomputed>()
  for at in first..@weighings.size {
    invariant recomputed.size <= at - first
    invariant every each in recomputed { is_reached(date, each.before) }
    invariant every now: Wagon {
      if is_given_tares(tares, date, self, now) {
        has_all_reached(date, recomputed, @weighings[..at], now.weighings[..at])
      }
    }

    before = @weighings[at]
    if before.is_withdrawn { continue }
    in_force = tares.in_force(before.date) else panic("each has a tare")
    after = assess(before.entry, before.date, before.gross, in_force, @permitted)
    recomputed.push(Recomputed { before, after })
  }

  recomputed
}
