// Opens a register, whatever state its last run left it in.
part of store

// Replays the log, going on from any cut in it, and checks it against the count.
fn open(folder: Path) -> Store {
  // A register never opens with fewer entries than were counted.
  claim if succeeds {
    count.read returned result.saved_count
      and if result.saved_count is :counted(confirmed) { result.register.entry_count >= confirmed }
  }

  // This warning comes first, so that it's given even if the log can't be opened.
  saved_count = count.read(folder)
  if saved_count is :damaged {
    Log.line("warning: the count of entries is damaged, so the log can't be checked against it")
  }

  store = cuts.open_despite_cut(folder, saved_count, () => replay_log(folder, saved_count))
  found = store.register.entry_count
  saved_count.check_for_loss(found)
  if saved_count is :missing and found > 0 {
    noun = if found == 1 { "entry" } else { "entries" }
    Log.line("warning: found {found} {noun} but no count, so can't check for lost entries")
  }

  store
}

// Returns none if server/wal refuses the log's files, which may only be cut short.
fn replay_log(folder: Path, saved_count: Count) -> Store? {
  var register = Register.new(), is_rejected = false
  log = wal.open_blocking(folder, log_files.log_name, record => {
    is_rejected = not replay(edit register, record)
    not is_rejected
  }) catch e {
    if e.cause is not :damaged { fail StoreError.cannot_open(e.operator_message()) }
    if is_rejected { fail StoreError.damaged }
    return none
  }

  Store { register, log, saved_count }
}

fn replay(edit register: Register, record: [u8]) -> Bool {
  // Whatever `Store.record` saved is accepted again, so no entry can stop the register opening.
  claim result
    == (bytes.try_decode<Entry>(record) is some(entry) and (old register).refusal(entry) is none)

  // A record that's accepted is applied, once and as it was saved.
  claim before Register.apply(_, applied) { bytes.try_decode<Entry>(record) == applied }
  claim register.entry_count == old register.entry_count + if result { 1 } else { 0 }

  entry = bytes.try_decode<Entry>(record) else return false
  if register.refusal(entry) is not none { return false }
  register.apply(entry)
  true
}
