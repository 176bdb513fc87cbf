// Why a register can't be opened, or an entry can't be saved.
pub module

// The cases that hold a text have the cause, in words for the user.
pub type StoreError =
  | no_register
  | damaged
  | entries_lost(left: Int, confirmed: Int)
  | cannot_open(Text)
  | not_saved(Text)
  | maybe_saved(Text)  // The entry couldn't be saved or taken back, so the next run may find it.
