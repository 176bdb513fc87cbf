// What the clerk can record. The entries are all that's saved, and the rest is worked out from
// them.
pub module

import bytes { Bytes }
import time { Date }
import unicode
import ./tares { EntryNumber, Kilograms }

pub type WagonId = Text
  where is_printable_and_trimmed(it),
    "has to be a wagon's number or name, with no control characters and no space at either end"

fn is_printable_and_trimmed(text: Str) -> Bool {
  not text.is_empty()
    and text == text.trim()
    and not text.char_list().any(each => each.is_unsafe_to_print())
}

// A weight from the weighbridge: a wagon's tare if it was empty, or else its gross weight.
pub data Reading { wagon: WagonId, date: Date, weight: Kilograms }

// `Str.trim` only knows ASCII's spaces, and a reason can't begin or end with any other kind either.
pub type Reason = Text
  where is_printable_and_trimmed(it) and it == unicode.trim(it),
    "has to say why, with no control characters and no space at either end"

// Takes back `target`, which is an earlier entry about that wagon.
pub data Withdrawal { wagon: WagonId, target: EntryNumber, reason: Reason }

pub type Entry =
  | wagon(id: WagonId, permitted: Kilograms)
  | tare(Reading)
  | weighing(Reading)
  | correction(Reading)
  | withdrawal(Withdrawal)
  | permit(id: WagonId, permitted: Kilograms)

pub Entry is Bytes { is_saved = true }

pub fn Entry.wagon_id(self) -> WagonId {
  match self {
    :wagon(id, _) | :permit(id, _) => id
    :tare(reading) | :weighing(reading) | :correction(reading) => reading.wagon
    :withdrawal(withdrawal) => withdrawal.wagon
  }
}

pub fn Entry.date(self) -> Date? {
  match self {
    :tare(reading) | :weighing(reading) | :correction(reading) => reading.date
    :wagon(_, _) | :withdrawal(_) | :permit(_, _) => none
  }
}

// An entry is read back just as it was saved.
claim every entry: Entry { bytes.try_decode<Entry>(bytes.encode(entry)) == entry }

expect ["W1", "31 80 6650 123-4", "Å-7"].all(id => is_printable_and_trimmed(id))

expect not ["", " W1", "W1 ", "W\n1", "W\u{9b}1", "W\u{202e}1"].any(
  id => is_printable_and_trimmed(id)
)
