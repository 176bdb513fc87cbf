// What each command does with the register.
part commands_spec

import rules/entries { Entry, Reading, WagonId, Withdrawal }
import rules/register { Refusal, Register }
import rules/tares { EntryNumber, Kilograms }
import storage/store { Store }
import ./command_line { Command }
import ./output { Outcome }

// Carries out a command, and returns what to print.
pub fn run(folder: Path, command: Command) -> Text {
  // It records at most the one entry that was asked for, and only succeeds once that's confirmed.
  claim Store.record.calls.size <= 1
  claim before Store.record(_, entry) { is_recording(command) and is_about(entry, command) }
  claim if succeeds and is_recording(command) { Store.record returned _ }

  // It turns an entry away as a repeat just when it should.
  claim before Store.record(open, entry) {
    may_repeat(command) or open.register.repeated_entry(entry) is none
  }

  claim if fails Refusal.already_recorded(_) {
    not may_repeat(command)
      and Register.repeated_entry returned some(_)
      and Store.record never called
  }

  claim before Register.repeated_entry(_, entry) { is_about(entry, command) }

  // A withdrawn entry's figures are never recorded afresh without --again.
  claim before Store.record(open, entry) {
    has_again(command)
      or every number: EntryNumber { not open.register.has_withdrawn(entry, number) }
  }

  // No other figures are turned away as withdrawn.
  claim if fails Refusal.figures_withdrawn(_) {
    not has_again(command)
      and Register.earlier_withdrawal returned some(_)
      and Store.record never called
  }

  claim before Register.earlier_withdrawal(_, entry) { is_about(entry, command) }

  match command {
    :add(id, permitted) => add_wagon(folder, id, permitted)
    :permit(id, permitted) => record_permit(folder, id, permitted)
    :tare(wagon, date, weight, options) =>
      record_tare(folder, Reading { wagon, date, weight }, options.again)
    :weigh(wagon, date, weight, options) =>
      record_weighing(folder, Reading { wagon, date, weight }, options.again)
    :correct(wagon, date, weight, options) =>
      correct_tare(folder, Reading { wagon, date, weight }, options.again, options.dry_run)
    :withdraw(wagon, target, reason, options) =>
      withdraw(folder, Withdrawal { wagon, target, reason }, options.dry_run)
    :list(id) => list_weighings(folder, id)
    :report(id, options) => report_findings(folder, id, options.after)
  }
}

fn add_wagon(folder: Path, id: WagonId, permitted: Kilograms) -> Text {
  store.create(folder)
  store.change(folder, (edit open) => {
    open.add_wagon(id, permitted)
    output.wagon_added(open.register.entry_count, id, permitted)
  })
}

fn record_permit(folder: Path, id: WagonId, permitted: Kilograms) -> Text {
  store.change(folder, (edit open) => {
    was = open.register.wagons.get(id)?.permitted else fail Refusal.unknown_wagon
    open.record_permit(id, permitted)
    output.permit_recorded(open.register.entry_count, id, was, permitted)
  })
}

fn record_tare(folder: Path, reading: Reading, again: Bool) -> Text {
  store.change(folder, (edit open) => {
    refuse_rerun(open.register, :tare(reading), again)
    open.record_tare(reading)
    output.tare_recorded(open.register.entry_count, reading)
  })
}

fn record_weighing(folder: Path, reading: Reading, again: Bool) -> Text {
  store.change(folder, (edit open) => {
    refuse_rerun(open.register, :weighing(reading), again)
    open.record_weighing(reading)
    wagon = open.register.wagons.get(reading.wagon) else panic("an unknown wagon is refused")
    output.weighing_recorded(open.register.entry_count, reading.wagon, wagon)
  })
}

fn correct_tare(folder: Path, reading: Reading, again: Bool, is_dry_run: Bool) -> Text {
  store.change(folder, (edit open) => {
    claim if is_dry_run {
      Store.commit never called and identical(open.register, old open.register)
    }

    claim if succeeds and not is_dry_run { Store.commit returned _ }

    // A dry run shows the same effects as the real thing, which are those of the preview.
    claim if succeeds {
      outcome: Outcome = if is_dry_run { :dry_run } else { :recorded(open.register.entry_count) }
      preview = (old open.register).preview_correction(reading)
      result == output.correction_heading(outcome, reading) + output.effects(preview)
    }

    refuse_rerun(open.register, :correction(reading), again)
    correction = open.begin_correction(reading)
    effects = output.effects(correction.recomputed)
    if is_dry_run {
      correction.cancel()
      return output.correction_heading(:dry_run, reading) + effects
    }

    open.commit(take correction)
    output.correction_heading(:recorded(open.register.entry_count), reading) + effects
  })
}

fn withdraw(folder: Path, withdrawal: Withdrawal, is_dry_run: Bool) -> Text {
  store.change(folder, (edit open) => {
    claim if is_dry_run {
      Store.record never called and identical(open.register, old open.register)
    }

    // A dry run shows the same effects as the real thing, which are those of the preview.
    claim if succeeds {
      outcome: Outcome = if is_dry_run { :dry_run } else { :recorded(open.register.entry_count) }
      preview = (old open.register).preview_withdrawal(withdrawal)
      result == output.withdrawal(outcome, withdrawal.wagon, preview)
    }

    // It's refused just when the real thing would be.
    claim if is_dry_run {
      fails == ((old open.register).refusal(:withdrawal(withdrawal)) is not none)
    }

    preview = open.register.preview_withdrawal(withdrawal)
    if is_dry_run {
      return output.withdrawal(:dry_run, withdrawal.wagon, preview)
    }

    open.record_withdrawal(withdrawal)
    output.withdrawal(:recorded(open.register.entry_count), withdrawal.wagon, preview)
  })
}

// Refuses figures that the register has seen. That makes it safe to run a command again when a
// crash has left it unclear whether it worked, and keeps a withdrawn mistake from coming back.
fn refuse_rerun(saved: Register, entry: Entry, again: Bool) {
  // A wagon can really be weighed twice with one result, but the same tare again changes nothing.
  is_repeat_allowed = again and entry is :weighing(_)
  if not is_repeat_allowed and saved.repeated_entry(entry) is some(earlier) {
    fail Refusal.already_recorded(earlier)
  }

  if not again and saved.earlier_withdrawal(entry) is some(by) {
    fail Refusal.figures_withdrawn(by)
  }
}

fn list_weighings(folder: Path, id: WagonId) -> Text {
  saved = store.read(folder)
  output.listing(id, saved.wagons.get(id) else fail Refusal.unknown_wagon)
}

fn report_findings(folder: Path, only: WagonId?, after: EntryNumber) -> Text {
  saved = store.read(folder)
  if only is some(id) and not saved.wagons.has(id) { fail Refusal.unknown_wagon }
  output.report(
    saved.changed_findings.filter(
      line => line.cause.entry() > after and (only is none or line.wagon == only)
    )
  )
}
