// What the commands print on standard output.
import unicode
import rules/entries { Reading, WagonId }
import rules/register { ReportLine, WithdrawalPreview }
import rules/tares { EntryNumber, Kilograms }
import rules/wagon { FindingChange, Recomputed, Wagon, Weighing, Withdrawn }

pub type Outcome = recorded(EntryNumber) | dry_run

fn confirmation(outcome: Outcome, id: WagonId, details: Str) -> Text {
  opening: Text = match outcome {
    :recorded(entry) => "Recorded entry {entry}"
    :dry_run => "Dry run, nothing recorded"
  }

  "{opening}: wagon {id}{details}\n"
}

pub fn wagon_added(entry: EntryNumber, id: WagonId, permitted: Kilograms) -> Text {
  confirmation(:recorded(entry), id, ", permitted load {permitted} kg")
}

pub fn permit_recorded(entry: EntryNumber, id: WagonId, was: Kilograms, now: Kilograms) -> Text {
  confirmation(:recorded(entry), id, ", permitted load corrected from {was} kg to {now} kg")
}

pub fn tare_recorded(entry: EntryNumber, tare: Reading) -> Text {
  confirmation(:recorded(entry), tare.wagon, ", tare {tare.weight} kg from {tare.date}")
}

pub fn weighing_recorded(entry: EntryNumber, id: WagonId, wagon: Wagon) -> Text {
  weighing = wagon.weighings.last_where(each => each.entry == entry and not each.is_withdrawn)
    else panic("the weighing has just been recorded")
  details = " on {weighing.date}, gross {weighing.gross} kg, tare {weighing.tare.weight} kg, "
    + "net {weighing.net} kg, {finding(weighing, wagon.permitted)}"
  confirmation(:recorded(entry), id, details)
}

pub fn correction_heading(outcome: Outcome, tare: Reading) -> Text {
  confirmation(outcome, tare.wagon, ", tare corrected to {tare.weight} kg from {tare.date}")
}

pub fn withdrawal(outcome: Outcome, id: WagonId, preview: WithdrawalPreview) -> Text {
  match preview {
    :weighing(weighing) => {
      cleared = if weighing.is_overloaded { ", overload cleared" } else { "" }
      figures = "gross {weighing.gross} kg on {weighing.date}"
      confirmation(outcome, id, ", entry {weighing.entry} withdrawn, {figures}{cleared}")
    }
    :tare(tare, recomputed) => {
      figures = "tare {tare.weight} kg from {tare.date}"
      confirmation(outcome, id, ", entry {tare.entry} withdrawn, {figures}") + effects(recomputed)
    }
  }
}

// Counts what a change of tare does, and lists the findings that it changes.
pub fn effects(recomputed: [Recomputed]) -> Text {
  net_count = recomputed.count(weighing => weighing.before.net != weighing.after.net)
  changed = recomputed.filter_map(weighing => FindingChange.of(weighing))
  summary = "Weighings recomputed: {recomputed.size}, net loads changed: {net_count}, "
    + "findings changed: {changed.size}\n"
  if changed.is_empty() { return summary }

  var rows: List<List<Text>> = [change_headings]
  for change in changed { rows.push(change_cells(change)) }
  summary + unicode.format_table(rows, change_alignments)
}

pub fn report(lines: [ReportLine]) -> Text {
  if lines.is_empty() { return "No findings changed\n" }

  var rows: List<List<Text>> = [["Correction", "Wagon", "Effective", "Tare"] + change_headings]
  for line in lines { rows.push(report_cells(line)) }
  unicode.format_table(rows, [:right, :left, :left, :right] + change_alignments)
}

fn report_cells(line: ReportLine) -> List<Text> {
  match line.cause {
    :correction(tare) =>
      ["{tare.entry}", line.wagon, "{tare.date}", "{tare.weight}"] + change_cells(line.change)
    :withdrawal(entry, target, date) => {
      changes = change_cells(line.change, note: ", entry {target} withdrawn")
      ["{entry}", line.wagon, "{date}", "{line.change.after.tare.weight}"] + changes
    }
    :permit(entry, permitted) => {
      changes = change_cells(line.change, note: ", permitted load {permitted} kg")
      ["{entry}", line.wagon, "-", "{line.change.after.tare.weight}"] + changes
    }
  }
}

const change_headings: List<Text> = ["Weighing", "Date", "Old net", "New net", "Overload"]
const change_alignments: List<unicode.Align> = [:right, :left, :right, :right, :left]

fn change_cells(change: FindingChange, note: Str = "") -> List<Text> {
  [
    "{change.after.entry}",
    "{change.after.date}",
    "{change.before.net}",
    if change.after.is_withdrawn { "-" } else { "{change.after.net}" },
    if change.after.is_overloaded { "RAISED{note}" } else { "cleared{note}" },
  ]
}

fn finding(weighing: Weighing, permitted: Kilograms) -> Text {
  require weighing.is_overloaded == (weighing.net > permitted)

  if weighing.is_overloaded {
    "OVERLOAD by {weighing.net - permitted} kg"
  } else if weighing.net < 0 {
    "below tare"
  } else {
    "ok"
  }
}

pub fn listing(id: WagonId, wagon: Wagon) -> Text {
  note = if wagon.latest_permit is some(entry) { " (corrected by entry {entry})" } else { "" }
  "Wagon {id}, permitted load {wagon.permitted} kg{note}\n\n"
    + "{tare_table(wagon)}\n{weighing_table(wagon)}"
    + if wagon.withdrawn.is_empty() { "" } else { "\n{withdrawal_table(wagon.withdrawn)}" }
}

fn tare_table(wagon: Wagon) -> Text {
  if wagon.tares.all.is_empty() { return "No tares\n" }

  var rows: List<List<Text>> = [["Entry", "From", "Tare"]]
  for tare in wagon.tares.all {
    var row: List<Text> = ["{tare.entry}", "{tare.date}", "{tare.weight}"]
    if wagon.tares.in_force(tare.date) is some(current) and current != tare {
      row.push("replaced by entry {current.entry}")
    }

    rows.push(row)
  }

  unicode.format_table(rows, [:right, :left, :right])
}

fn weighing_table(wagon: Wagon) -> Text {
  if wagon.weighings.is_empty() { return "No weighings\n" }

  var rows: List<List<Text>> = [["Entry", "Date", "Gross", "Tare", "Net", "Finding"]]
  for weighing in wagon.weighings {
    if weighing.is_withdrawn { continue }
    rows.push([
      "{weighing.entry}",
      "{weighing.date}",
      "{weighing.gross}",
      "{weighing.tare.weight}",
      "{weighing.net}",
      finding(weighing, wagon.permitted),
    ])
  }

  unicode.format_table(rows, [:right, :left, :right, :right, :right])
}

fn withdrawal_table(withdrawn: [Withdrawn]) -> Text {
  var rows: List<List<Text>> = [["Entry", "Withdrew", "Kind", "Date", "Weight", "Reason"]]
  for each in withdrawn {
    (kind, weight) = match each.target {
      :weighing(weighing) => ("weighing", weighing.gross)
      :tare(tare) => ("tare", tare.weight)
    }

    rows.push([
      "{each.by}",
      "{each.target.entry()}",
      kind,
      "{each.target.date()}",
      "{weight}",
      each.reason,
    ])
  }

  unicode.format_table(rows, [:right, :right, :left, :left, :right])
}
