// The whole register in memory: what the entries so far add up to.
pub module

part register_spec

import time { Date }
import ./entries { Entry, Reading, WagonId, Withdrawal }
import ./entry_dates { EntryDates }
import ./tares { EntryNumber, Kilograms, Tare, is_in_force }
import ./wagon {
  FindingChange, Recomputed, Recorded, Wagon, Weighing, Withdrawn, comes_before, has_same_load,
  is_recomputed_from, is_permit_applied, is_tare_added, is_withdrawn_from, struck_out,
}

pub type Register {
  pub readonly wagons: Map<WagonId, Wagon>,
  pub readonly entry_count: Int,
  pub readonly changed_findings: List<ReportLine>,
  dates: EntryDates,
}
  claim @dates.count() == @entry_count
  claim every _, wagon in @wagons {
    every tare in wagon.tares.all {
      tare.entry <= @entry_count and @dates.has(tare.entry, tare.date)
    }
      and every weighing in wagon.weighings {
        weighing.entry <= @entry_count and @dates.has(weighing.entry, weighing.date)
      }
      and every each in wagon.withdrawn { each.target.entry() <= @entry_count }
  }

  // The whole report is in order, so it never has one change twice.
  claim every line in @changed_findings { line.cause.entry() <= @entry_count }
  claim is_in_order(@changed_findings)

// An overload finding that a correction, a withdrawal or a permit raised or cleared.
pub data ReportLine { wagon: WagonId, cause: Cause, change: FindingChange }

pub type Cause =
  | correction(Tare)
  | withdrawal(entry: EntryNumber, target: EntryNumber, target_date: Date)
  | permit(entry: EntryNumber, permitted: Kilograms)

pub fn Cause.entry(self) -> EntryNumber {
  match self {
    :correction(tare) => tare.entry
    :withdrawal(entry, _, _) | :permit(entry, _) => entry
  }
}

pub type Refusal =
  | wagon_exists
  | unknown_wagon
  | no_tare_in_force
  | tare_is_late  // It would reach weighings that are already recorded, as only a correction may.
  | unknown_target
  | already_withdrawn(by: EntryNumber)
  | tare_is_needed(weighing: EntryNumber)
  | already_permitted
  | already_recorded(earlier: EntryNumber)  // These two are only for an entry that isn't saved yet.
  | figures_withdrawn(by: EntryNumber)

pub fn Register.new() -> Register {
  claim result.wagons.is_empty() and result.entry_count == 0 and result.changed_findings.is_empty()

  Register { wagons: Map(), entry_count: 0, changed_findings: [], dates: EntryDates.new() }
}

pub fn Register.next_entry(self) -> EntryNumber {
  @entry_count.checked_add(1) else panic("no disk can hold that many entries")
}

// Returns why the entry can't be applied, or none if it can. Saved entries are tested again each
// time that the register is opened, so a stricter rule here could lock the yard out of its data.
pub fn Register.refusal(self, entry: Entry) -> Refusal? {
  claim (result is none) == is_allowed(self, entry)

  // An entry that's already withdrawn is refused as such, with the number of its withdrawal.
  claim if entry is :withdrawal(withdrawal) and @wagons.get(withdrawal.wagon) is some(wagon) {
    every each in wagon.withdrawn {
      if each.target.entry() == withdrawal.target { result == :already_withdrawn(each.by) }
    }
  }

  wagon = @wagons.get(entry.wagon_id()) else {
    return if entry is :wagon(_, _) { none } else { :unknown_wagon }
  }

  match entry {
    :wagon(_, _) => :wagon_exists
    :tare(reading) if wagon.weighings.last() is some(last) and last.date >= reading.date =>
      :tare_is_late
    :weighing(reading) if wagon.tares.in_force(reading.date) is none => :no_tare_in_force
    :permit(_, permitted) if permitted == wagon.permitted => :already_permitted
    :tare(_) | :weighing(_) | :correction(_) | :permit(_, _) => none
    :withdrawal(withdrawal) => match @target_of(withdrawal) {
      some(:weighing(_)) => none
      some(:tare(tare)) => :tare_is_needed((try wagon.first_to_need(tare)).entry)
      none => {
        earlier = wagon.withdrawn.first_where(each => each.target.entry() == withdrawal.target)
          else return :unknown_target
        :already_withdrawn(earlier.by)
      }
    }
  }
}

// Returns the entry that a withdrawal names, if it's that wagon's and is still standing.
fn Register.target_of(self, withdrawal: Withdrawal) -> Recorded? {
  claim if result is some(target) { is_named(self, withdrawal, target) }
  claim every each: Recorded {
    if is_named(self, withdrawal, each) { result is not none }
  }

  wagon = try @wagons.get(withdrawal.wagon)
  wagon.find(withdrawal.target, try @dates.get(withdrawal.target))
}

// If the register already says what this entry does, returns the earlier entry that said it. A
// clerk who saw no confirmation before a crash will enter the same figures again.
pub fn Register.repeated_entry(self, entry: Entry) -> EntryNumber? {
  // Nothing new is taken for a repeat, and no repeat is missed. Of several, it's the latest.
  claim if result is some(number) { already_says(self, entry, number) }
  claim every number: EntryNumber {
    if already_says(self, entry, number) { result is some(latest) and number <= latest }
  }

  wagon = try @wagons.get(entry.wagon_id())
  match entry {
    :wagon(_, _) | :withdrawal(_) | :permit(_, _) => none  // `refusal` turns away their repeats.
    :weighing(reading) => wagon.weighings.last_where(
      each => each.date == reading.date and each.gross == reading.weight and not each.is_withdrawn
    )?.entry
    :tare(reading) | :correction(reading) => {
      // Going back to a tare that has since been replaced isn't a repeat.
      tare = try wagon.tares.in_force(reading.date)
      if tare.date == reading.date and tare.weight == reading.weight { tare.entry } else { none }
    }
  }
}

// If an entry with the same figures was withdrawn, returns the latest withdrawal of one. This can't
// be part of `refusal`, since a register may have saved such an entry.
pub fn Register.earlier_withdrawal(self, entry: Entry) -> EntryNumber? {
  claim if result is some(number) { @has_withdrawn(entry, number) }
  claim every number: EntryNumber {
    if @has_withdrawn(entry, number) { result is some(latest) and number <= latest }
  }

  wagon = try @wagons.get(entry.wagon_id())
  wagon.withdrawn.filter(each => has_same_reading(entry, each.target)).max_by(each => each.by)?.by
}

fn has_same_reading(entry: Entry, recorded: Recorded) -> Bool {
  match entry {
    :wagon(_, _) | :withdrawal(_) | :permit(_, _) => false
    :weighing(reading) =>
      recorded is :weighing(was) and was.date == reading.date and was.gross == reading.weight
    :tare(reading) | :correction(reading) =>
      recorded is :tare(was) and was.date == reading.date and was.weight == reading.weight
  }
}

// This is the only way that a register changes, whether the entry is new or is being replayed.
pub fn Register.apply(edit self, entry: Entry) {
  proved require @refusal(entry) is none
  claim @entry_count == old @entry_count + 1

  // An entry only affects its own wagon.
  claim every other: WagonId {
    other == entry.wagon_id() or @wagons.get(other) == (old @wagons).get(other)
  }

  claim @wagons.get(entry.wagon_id()) is some(now) and match (old @wagons).get(entry.wagon_id()) {
    some(was) => is_applied(entry, @entry_count, was, now)
    none => entry is :wagon(_, permitted) and is_new(now, permitted)
  }

  // The same entry again is a repeat or is refused, so a retry after a crash adds nothing.
  claim already_says(self, entry, @entry_count)
    or @refusal(entry) == :wagon_exists
    or @refusal(entry) == :already_withdrawn(@entry_count)
    or @refusal(entry) == :already_permitted

  // A correction does just what its preview showed.
  claim if entry is :correction(reading) {
    is_recomputed_from(
      reading.date,
      (old self).preview_correction(reading),
      (old @wagons)[reading.wagon],
      @wagons[reading.wagon],
    )
  }

  // So does a withdrawal.
  claim if entry is :withdrawal(withdrawal) {
    is_preview_of(
      (old self).preview_withdrawal(withdrawal),
      (old @wagons)[withdrawal.wagon],
      @wagons[withdrawal.wagon],
    )
  }

  // The report keeps what it had, and only a correction, a withdrawal or a permit adds to it.
  claim @changed_findings.size >= old @changed_findings.size
  claim @changed_findings[..old @changed_findings.size] == old @changed_findings
  claim is_reported(entry, @changed_findings[old @changed_findings.size..], old self, self)

  number = @next_entry()
  match entry {
    :wagon(id, permitted) => @wagons[id] = Wagon(permitted)
    :tare(reading) => _ = @wagons[reading.wagon].add_tare(tare_of(reading, number))
    :weighing(reading) => _ = @wagons[reading.wagon].weigh(number, reading.date, reading.weight)
    :correction(reading) => {
      changed = correct(edit @wagons[reading.wagon], reading.wagon, tare_of(reading, number))
      @changed_findings.append(changed)
    }
    :withdrawal(withdrawal) => {
      withdrawn = @withdrawn_by(withdrawal)
      changed = withdraw(edit @wagons[withdrawal.wagon], withdrawal.wagon, withdrawn)
      @changed_findings.append(changed)
    }
    :permit(id, permitted) => {
      changed = permit(edit @wagons[id], id, number, permitted)
      @changed_findings.append(changed)
    }
  }

  @dates.push(entry.date())
  @entry_count = number
}

// Returns the weighings that a correction would recompute, if it were the next entry.
pub fn Register.preview_correction(self, correction: Reading) -> List<Recomputed> fails Refusal {
  // A dry run is refused just when the correction would be. `apply` claims that the result is
  // right.
  claim fails == (@refusal(:correction(correction)) is not none)

  wagon = @wagons.get(correction.wagon) else fail Refusal.unknown_wagon
  var tares = copy wagon.tares
  tares.add(tare_of(correction, @next_entry()))
  wagon.preview_with(tares, correction.date)
}

// What a withdrawal takes back. For a tare, there's also each standing weighing from its date on.
pub type WithdrawalPreview = weighing(Weighing) | tare(Tare, List<Recomputed>)

// Returns what a withdrawal would do, if it were the next entry.
pub fn Register.preview_withdrawal(self, withdrawal: Withdrawal) -> WithdrawalPreview
    fails Refusal {
  claim fails == (@refusal(:withdrawal(withdrawal)) is not none)

  // The claims about what a withdrawal shows only cover a preview that returns.
  claim never panics except [Register.next_entry]

  if @refusal(:withdrawal(withdrawal)) is some(refusal) { fail refusal }
  withdrawn = @withdrawn_by(withdrawal)
  match withdrawn.target {
    :weighing(weighing) => :weighing(weighing)
    :tare(tare) => {
      wagon = @wagons[withdrawal.wagon]
      var tares = copy wagon.tares
      tares.remove(tare)
      :tare(tare, wagon.preview_with(tares, tare.date))
    }
  }
}

// Returns what its wagon would keep of a withdrawal, if it were the next entry.
fn Register.withdrawn_by(self, withdrawal: Withdrawal) -> Withdrawn {
  target = @target_of(withdrawal) else panic("only a standing entry can be withdrawn")
  Withdrawn { target, by: @next_entry(), reason: withdrawal.reason }
}

fn tare_of(reading: Reading, entry: EntryNumber) -> Tare {
  // The other claims call this too, so they wouldn't notice a slip in it.
  claim result.entry == entry and result.date == reading.date and result.weight == reading.weight

  Tare { entry, date: reading.date, weight: reading.weight }
}

fn correct(edit wagon: Wagon, id: WagonId, correction: Tare) -> List<ReportLine> {
  proved require wagon.is_older_than(correction.entry)
  claim is_tare_added(correction, old wagon, wagon)
  claim is_report_of(result, id, :correction(correction), old wagon, wagon)

  report_lines(id, :correction(correction), wagon.add_tare(correction))
}

fn withdraw(edit wagon: Wagon, id: WagonId, take withdrawn: Withdrawn) -> List<ReportLine> {
  proved require wagon.can_withdraw(withdrawn.target)
  claim is_withdrawn_from(withdrawn, old wagon, wagon)
  claim is_report_of_withdrawal(result, id, old wagon, wagon)

  cause = Cause.withdrawal(withdrawn.by, withdrawn.target.entry(), withdrawn.target.date())
  report_lines(id, cause, wagon.withdraw(withdrawn))
}

fn permit(
  edit wagon: Wagon,
  id: WagonId,
  entry: EntryNumber,
  permitted: Kilograms,
) -> List<ReportLine> {
  claim is_permit_applied(entry, permitted, old wagon, wagon)
  claim is_report_of(result, id, :permit(entry, permitted), old wagon, wagon)

  report_lines(id, :permit(entry, permitted), wagon.permit(entry, permitted))
}

fn report_lines(id: WagonId, cause: Cause, changes: [FindingChange]) -> List<ReportLine> {
  changes.map(change => ReportLine { wagon: id, cause, change })
}
