// What the commands print on standard output.
import unicode
import rules/entries { Reading, WagonId }
import rules/tares { EntryNumber, Kilograms }
import rules/wagon { Wagon, Weighing }

pub fn wagon_added(entry: EntryNumber, id: WagonId, permitted: Kilograms) -> Text {
  "Recorded entry {entry}: wagon {id}, permitted load {permitted} kg\n"
}

pub fn tare_recorded(entry: EntryNumber, tare: Reading) -> Text {
  "Recorded entry {entry}: wagon {tare.wagon}, tare {tare.weight} kg from {tare.date}\n"
}

pub fn weighing_recorded(id: WagonId, permitted: Kilograms, weighing: Weighing) -> Text {
  "Recorded entry {weighing.entry}: wagon {id} on {weighing.date}, gross {weighing.gross} kg, "
    + "tare {weighing.tare.weight} kg, net {weighing.net} kg, {finding(weighing, permitted)}\n"
}

fn finding(weighing: Weighing, permitted: Kilograms) -> Text {
  if weighing.is_overloaded {
    "OVERLOAD by {weighing.net - permitted} kg"
  } else if weighing.net < 0 {
    "below tare"
  } else {
    "ok"
  }
}

pub fn listing(id: WagonId, wagon: Wagon) -> Text {
  title = "Wagon {id}, permitted load {wagon.permitted} kg\n"
  if wagon.weighings.is_empty() { return title + "No weighings\n" }

  var rows: List<List<Text>> = [["Entry", "Date", "Gross", "Tare", "Net", "Finding"]]
  for weighing in wagon.weighings {
    rows.push([
      "{weighing.entry}",
      "{weighing.date}",
      "{weighing.gross}",
      "{weighing.tare.weight}",
      "{weighing.net}",
      finding(weighing, wagon.permitted),
    ])
  }

  title + unicode.format_table(rows, [:right, :left, :right, :right, :right])
}
