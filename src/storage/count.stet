// The file that counts a register's entries.
//
// A log that has lost its end looks just like a shorter one, and only the count tells them apart.
// It's saved only once the entries are safe in the log. A crash can leave it too low, and the next
// run puts that right, but it's too high only if entries were lost.
pub module

import io
import ./store_error { StoreError }

pub const file_name = "confirmed"

// What the file says. There's none in a new register, or if it was removed so as to go on without
// lost entries.
internal type Count = missing | damaged | counted(Int)

internal fn read(folder: Path) -> Count {
  saved = io.read("{folder}/{file_name}") catch e {
    if e.reason is :missing | :not_folder { return :missing }
    fail StoreError.cannot_open("{e}")
  }

  :counted(saved.trim().to_int() else return :damaged)
}

// Fails if fewer entries were found than were counted.
internal fn Count.check_for_loss(self, found: Int) {
  if self is :counted(confirmed) and found < confirmed {
    fail StoreError.entries_lost(found, confirmed)
  }
}

// Call this only while every entry is safe in the log. They stay so if it fails, so it just warns.
internal fn Count.save(edit self, folder: Path, entry_count: Int) {
  if self == :counted(entry_count) { return }
  io.save("{folder}/{file_name}", "{entry_count}\n") catch e {
    Log.line("warning: the count of entries can't be saved, so losing the last may go unseen: {e}")
    return
  }

  self = :counted(entry_count)
}
