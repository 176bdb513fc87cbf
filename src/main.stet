// The clerk's command. It reads the command line, calls the storage layer and prints the outcome.
must only panic explicitly

import cli
import io
import system
import time { Date }
import unicode
import rules/entries { Entry, Reading, Reason, WagonId, Withdrawal }
import rules/register { Refusal, Register }
import rules/tares { EntryNumber, Kilograms }
import storage/store { Store, StoreError }
import ./output

// Keeps a register of wagon tares and weighings. Dates are YYYY-MM-DD, and weights are whole
// kilograms.
data Options {
  register: cli.File?,  // the register's folder (default: ./register)
  command: Command,
}

type Command =
  // add a wagon, with its permitted load
  | add(wagon: NewWagonId, permitted_kg: Kilograms)
  // put right a wagon's permitted load, and reassess all of its weighings
  | permit(wagon: WagonId, permitted_kg: Kilograms)
  // record a tare that's dated after all of the wagon's weighings
  | tare(wagon: WagonId, date: Date, tare_kg: Kilograms, TareOptions)
  // record a gross weighing
  | weigh(wagon: WagonId, date: Date, gross_kg: Kilograms, WeighOptions)
  // record a late tare, and recompute the weighings from its date on
  | correct(wagon: WagonId, date: Date, tare_kg: Kilograms, CorrectOptions)
  // take back one of a wagon's weighings, tares or corrections
  | withdraw(wagon: WagonId, entry: Target, reason: NewReason, WithdrawOptions)
  // list a wagon's tares and weighings, with net loads and findings
  | list(wagon: WagonId)
  // print the findings that corrections, withdrawals and permits changed, for one wagon or all
  | report(wagon: WagonId?, ReportOptions)

// WagonId and Reason can't be made stricter, since a register that has saved one that these rule
// out would no longer open.
type NewWagonId = WagonId
  where it == unicode.trim(it)
      and not it.char_list().any(each => unicode.is_default_ignorable(each)),
    "has to have no space at either end, and no invisible characters"

type NewReason = Reason
  where it.char_list().any(each => not each.is_space() and not unicode.is_default_ignorable(each)),
    "has to say why, with more than spaces and invisible characters"

type Target = EntryNumber where it >= 1, "has to be an entry's number, from 1"

data TareOptions {
  again: Bool,  // record it even if a tare with the same date and weight was withdrawn
}

data WeighOptions {
  // record it even if a weighing with the same date and weight stands or was withdrawn
  again: Bool,
}

data CorrectOptions {
  again: Bool,    // record it even if a tare with the same date and weight was withdrawn
  dry_run: Bool,  // show what would change, and record nothing
}

data WithdrawOptions {
  dry_run: Bool,  // show what would change, and record nothing
}

data ReportOptions {
  after: Size = 0,  // leave out the corrections, withdrawals and permits up to this entry
}

Options is cli.Cli { register as "-r --register FOLDER", command as "COMMAND" }
ReportOptions is cli.Cli { after as "--after ENTRY" }

spec fn is_recording(command: Command) -> Bool {
  match command {
    :add(_, _) | :permit(_, _) | :tare(_, _, _, _) | :weigh(_, _, _, _) => true
    :correct(_, _, _, options) => not options.dry_run
    :withdraw(_, _, _, options) => not options.dry_run
    :list(_) | :report(_, _) => false
  }
}

// The entry is of the command's kind, and has its figures.
spec fn is_about(entry: Entry, command: Command) -> Bool {
  match command {
    :add(id, permitted) => entry == :wagon(id, permitted)
    :permit(id, permitted) => entry == :permit(id, permitted)
    :tare(wagon, date, weight, _) => entry == :tare(Reading { wagon, date, weight })
    :weigh(wagon, date, weight, _) => entry == :weighing(Reading { wagon, date, weight })
    :correct(wagon, date, weight, _) => entry == :correction(Reading { wagon, date, weight })
    :withdraw(wagon, target, reason, _) =>
      entry == :withdrawal(Withdrawal { wagon, target, reason })
    :list(_) | :report(_, _) => false
  }
}

spec fn has_again(command: Command) -> Bool {
  match command {
    :tare(_, _, _, options) => options.again
    :weigh(_, _, _, options) => options.again
    :correct(_, _, _, options) => options.again
    :add(_, _) | :permit(_, _) | :withdraw(_, _, _, _) | :list(_) | :report(_, _) => false
  }
}

spec fn may_repeat(command: Command) -> Bool {
  command is :weigh(_, _, _, _) and has_again(command)
}

// Carries out a command, and returns what to print.
fn run(folder: Path, command: Command) -> Text {
  // It records at most the one entry that was asked for, and only succeeds once that's confirmed.
  claim Store.record.calls.size <= 1
  claim before Store.record(_, entry) { is_recording(command) and is_about(entry, command) }
  claim if succeeds and is_recording(command) { Store.record returned _ }

  // It turns an entry away as a repeat just when it should.
  claim before Store.record(open, entry) {
    may_repeat(command) or open.register.repeated_entry(entry) is none
  }

  claim if fails Repeat(_) {
    not may_repeat(command)
      and Register.repeated_entry returned some(_)
      and Store.record never called
  }

  claim before Register.repeated_entry(_, entry) { is_about(entry, command) }

  // A withdrawn entry's figures are never recorded afresh without --again.
  claim before Store.record(open, entry) {
    has_again(command)
      or every number: EntryNumber { not open.register.has_withdrawn(entry, number) }
  }

  // No other figures are turned away as withdrawn.
  claim if fails WasWithdrawn(_) {
    not has_again(command)
      and Register.earlier_withdrawal returned some(_)
      and Store.record never called
  }

  claim before Register.earlier_withdrawal(_, entry) { is_about(entry, command) }

  match command {
    :add(id, permitted) => add_wagon(folder, id, permitted)
    :permit(id, permitted) => record_permit(folder, id, permitted)
    :tare(wagon, date, weight, options) =>
      record_tare(folder, Reading { wagon, date, weight }, options.again)
    :weigh(wagon, date, weight, options) =>
      record_weighing(folder, Reading { wagon, date, weight }, options.again)
    :correct(wagon, date, weight, options) => store.change(
      folder,
      (edit open) => correct_tare(
        edit open,
        Reading { wagon, date, weight },
        options.again,
        options.dry_run,
      ),
    )
    :withdraw(wagon, target, reason, options) => store.change(
      folder,
      (edit open) => withdraw(edit open, Withdrawal { wagon, target, reason }, options.dry_run),
    )
    :list(id) => list_weighings(folder, id)
    :report(id, options) => report_findings(folder, id, options.after)
  }
}

fn add_wagon(folder: Path, id: WagonId, permitted: Kilograms) -> Text {
  store.create(folder)
  store.change(folder, (edit open) => {
    open.add_wagon(id, permitted)
    output.wagon_added(open.register.entry_count, id, permitted)
  })
}

fn record_permit(folder: Path, id: WagonId, permitted: Kilograms) -> Text {
  store.change(folder, (edit open) => {
    was = open.register.wagons.get(id)?.permitted else fail Refusal.unknown_wagon
    open.record_permit(id, permitted)
    output.permit_recorded(open.register.entry_count, id, was, permitted)
  })
}

fn record_tare(folder: Path, reading: Reading, again: Bool) -> Text {
  store.change(folder, (edit open) => {
    refuse_repeat(open.register, :tare(reading))
    if not again { refuse_withdrawn(open.register, :tare(reading)) }
    open.record_tare(reading)
    output.tare_recorded(open.register.entry_count, reading)
  })
}

fn record_weighing(folder: Path, reading: Reading, again: Bool) -> Text {
  store.change(folder, (edit open) => {
    if not again {
      refuse_repeat(open.register, :weighing(reading))
      refuse_withdrawn(open.register, :weighing(reading))
    }

    open.record_weighing(reading)
    wagon = open.register.wagons.get(reading.wagon) else panic("an unknown wagon is refused")
    output.weighing_recorded(open.register.entry_count, reading.wagon, wagon)
  })
}

fn correct_tare(edit open: Store, reading: Reading, again: Bool, is_dry_run: Bool) -> Text {
  claim if is_dry_run {
    Store.commit never called and identical(open.register, old open.register)
  }

  claim if succeeds and not is_dry_run { Store.commit returned _ }

  // A dry run shows the same effects as the real thing, which are those of the register's preview.
  claim if succeeds {
    heading = if is_dry_run {
      output.correction_cancelled(reading)
    } else {
      output.correction_recorded(open.register.entry_count, reading)
    }

    result == heading + output.effects((old open.register).preview_correction(reading))
  }

  refuse_repeat(open.register, :correction(reading))
  if not again { refuse_withdrawn(open.register, :correction(reading)) }
  correction = open.begin_correction(reading)
  effects = output.effects(correction.recomputed)
  if is_dry_run {
    correction.cancel()
    return output.correction_cancelled(reading) + effects
  }

  open.commit(take correction)
  output.correction_recorded(open.register.entry_count, reading) + effects
}

fn withdraw(edit open: Store, withdrawal: Withdrawal, is_dry_run: Bool) -> Text {
  claim if is_dry_run {
    Store.record never called and identical(open.register, old open.register)
  }

  // A dry run shows the same effects as the real thing, which are those of the register's preview.
  claim if succeeds {
    preview = (old open.register).preview_withdrawal(withdrawal)
    result
      == if is_dry_run {
        output.withdrawal_cancelled(withdrawal.wagon, preview)
      } else {
        output.withdrawal_recorded(open.register.entry_count, withdrawal.wagon, preview)
      }
  }

  // It's refused just when the real thing would be.
  claim if is_dry_run {
    fails == ((old open.register).refusal(:withdrawal(withdrawal)) is not none)
  }

  preview = open.register.preview_withdrawal(withdrawal)
  if is_dry_run {
    return output.withdrawal_cancelled(withdrawal.wagon, preview)
  }

  open.record_withdrawal(withdrawal)
  output.withdrawal_recorded(open.register.entry_count, withdrawal.wagon, preview)
}

type Repeat { entry: Entry, earlier: EntryNumber }

// This makes it safe to run a command again, when a crash has left it unclear whether it worked.
fn refuse_repeat(saved: Register, entry: Entry) {
  if saved.repeated_entry(entry) is some(earlier) { fail Repeat { entry, earlier } }
}

type WasWithdrawn { by: EntryNumber }

// This keeps a mistake from coming back when a shift's commands are run again.
fn refuse_withdrawn(saved: Register, entry: Entry) {
  if saved.earlier_withdrawal(entry) is some(by) { fail WasWithdrawn { by } }
}

fn list_weighings(folder: Path, id: WagonId) -> Text {
  saved = store.read(folder)
  output.listing(id, saved.wagons.get(id) else fail Refusal.unknown_wagon)
}

fn report_findings(folder: Path, only: WagonId?, after: EntryNumber) -> Text {
  saved = store.read(folder)
  if only is some(id) and not saved.wagons.has(id) { fail Refusal.unknown_wagon }
  output.report(
    saved.changed_findings.filter(
      line => line.cause.entry() > after and (only is none or line.wagon == only)
    )
  )
}

table Exit        | code: u8 {
  refused         | 1  // 2 is for a mistake in the command line.
  storage_failed  | 3
  outcome_unknown | 4
  output_lost     | 5
}

fn stop(exit: Exit, message: Str) -> u8 {
  io.report(exit.code, "wagons: {system.unquoted_line(message)}")
}

table explain(refusal: Refusal) -> Text {
  :wagon_exists             => "that wagon is already in the register"
  :unknown_wagon            => "that wagon isn't in the register"
  :no_tare_in_force         => "the wagon has no tare on or before that date, so record one first"
  :tare_is_late             => "the wagon has weighings on or after that date, so record this tare with `correct`"
  :unknown_target           => "that entry isn't one of the wagon's weighings, tares or corrections"
  :already_withdrawn(by)    => "that's already withdrawn, by entry {by}"
  :tare_is_needed(weighing) => "the weighing in entry {weighing} would have no tare, so first record one with `correct`"
  :already_permitted        => "that's already the wagon's permitted load"
}

fn explain_repeat(repeat: Repeat) -> Text {
  advice = match repeat.entry {
    :weighing(_) => ". If it's a second weighing with the same result, add --again"
    :correction(_) => ". `report` shows any findings that it changed"
    :wagon(_, _) | :tare(_) | :withdrawal(_) | :permit(_, _) => ""
  }

  "that's already recorded, as entry {repeat.earlier}{advice}"
}

fn explain_withdrawn(withdrawn: WasWithdrawn) -> Text {
  "those figures were withdrawn, by entry {withdrawn.by}. If they're right after all, add --again"
}

// On a weighing, --again turns off the check that makes it safe to run a command twice.
fn retry_advice(command: Command) -> Str {
  if command is :weigh(_, _, _, options) and options.again {
    "once the disk works, run the command again only if `list` doesn't show it"
  } else {
    "run the command again to be sure"
  }
}

fn report_store_error(problem: StoreError, options: Options) -> u8 {
  folder = options.register?.text() else "register"
  match problem {
    :no_register =>
      stop(:storage_failed, "there's no register in \"{folder}\". Adding a wagon starts one")
    :damaged => stop(
      :storage_failed,
      "the register in \"{folder}\" is damaged. Keep its files as they are, and restore a backup",
    )
    :entries_lost(left, confirmed) => stop(
      :storage_failed,
      "the register in \"{folder}\" has only {left} of its {confirmed} entries. Restore a backup, "
        + "or remove its file \"{store.count_name}\" to go on without the rest",
    )
    :cannot_open(cause) => stop(:storage_failed, "the register can't be opened: {cause}")
    :not_saved(cause) => stop(:storage_failed, "nothing was recorded: {cause}")
    :maybe_saved(cause) => stop(
      :outcome_unknown,
      "the entry may have been recorded, so {retry_advice(options.command)}: {cause}",
    )
  }
}

fn main() -> u8 {
  options = cli.read<Options>("wagons") catch e { return cli.report(e) }
  folder: Path = if options.register is some(named) { named.path() } else { "register" }
  text = run(folder, options.command) catch e {
    return match e {
      Refusal(refusal) => stop(:refused, explain(refusal))
      Repeat(repeat) => stop(:refused, explain_repeat(repeat))
      WasWithdrawn(withdrawn) => stop(:refused, explain_withdrawn(withdrawn))
      StoreError(problem) => report_store_error(problem, options)
    }
  }

  io.with_stdout(add => add(text)) catch e {
    return stop(:output_lost, "the command was carried out, but its output was lost: {e}")
  }

  0
}
