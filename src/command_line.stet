// What the clerk can type. The comments on options and commands are the text of --help.
import cli
import time { Date }
import unicode
import rules/entries { Reason, WagonId }
import rules/tares { EntryNumber, Kilograms }

// Keeps a register of wagon tares and weighings. Dates are YYYY-MM-DD, and weights are whole
// kilograms.
pub data Options {
  register: cli.File?,  // the register's folder (default: ./register)
  command: Command,
}

pub type Command =
  // add a wagon, with its permitted load
  | add(wagon: NewWagonId, permitted_kg: Kilograms)
  // put right a wagon's permitted load, and reassess all of its weighings
  | permit(wagon: WagonId, permitted_kg: Kilograms)
  // record a tare that's dated after all of the wagon's weighings
  | tare(wagon: WagonId, date: Date, tare_kg: Kilograms, TareOptions)
  // record a gross weighing
  | weigh(wagon: WagonId, date: Date, gross_kg: Kilograms, WeighOptions)
  // record a late tare, and recompute the weighings from its date on
  | correct(wagon: WagonId, date: Date, tare_kg: Kilograms, CorrectOptions)
  // take back one of a wagon's weighings, tares or corrections
  | withdraw(wagon: WagonId, entry: Target, reason: NewReason, WithdrawOptions)
  // list a wagon's tares and weighings, with net loads and findings
  | list(wagon: WagonId)
  // print the findings that corrections, withdrawals and permits changed, for one wagon or all
  | report(wagon: WagonId?, ReportOptions)

// WagonId and Reason can't be made stricter, since a register that has saved one that these rule
// out would no longer open.
pub type NewWagonId = WagonId
  where it == unicode.trim(it)
      and not it.char_list().any(each => unicode.is_default_ignorable(each)),
    "has to have no space at either end, and no invisible characters"

pub type NewReason = Reason
  where it.char_list().any(each => not each.is_space() and not unicode.is_default_ignorable(each)),
    "has to say why, with more than spaces and invisible characters"

pub type Target = EntryNumber where it >= 1, "has to be an entry's number, from 1"

pub data TareOptions {
  again: Bool,  // record it even if a tare with the same date and weight was withdrawn
}

pub data WeighOptions {
  // record it even if a weighing with the same date and weight stands or was withdrawn
  again: Bool,
}

pub data CorrectOptions {
  again: Bool,    // record it even if a tare with the same date and weight was withdrawn
  dry_run: Bool,  // show what would change, and record nothing
}

pub data WithdrawOptions {
  dry_run: Bool,  // show what would change, and record nothing
}

pub data ReportOptions {
  after: Size = 0,  // leave out the corrections, withdrawals and permits up to this entry
}

Options is cli.Cli { register as "-r --register FOLDER", command as "COMMAND" }
ReportOptions is cli.Cli { after as "--after ENTRY" }
