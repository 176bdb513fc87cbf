// Keeps a register in a folder, as a write-ahead log of its entries.
//
// The log has no checkpoints. The register holds every entry that was ever recorded, so a snapshot
// would be no smaller than the log.
pub module

part recovery

import bytes
import io
import rules/entries { Entry, Reading, WagonId, Withdrawal }
import rules/register { Register }
import rules/tares { EntryNumber, Kilograms }
import rules/wagon { Recomputed, is_recomputed_from }
import server/wal
import ./count { Count }
import ./cuts
import ./log_files
import ./store_error { StoreError }

// Only these functions write to the log or apply an entry, so their claims cover every entry.
claim never uses wal.BlockingLog.append except [Store.record]
claim never uses Register.apply except [Store.record, replay]

// An open register. No other run can use its folder meanwhile.
pub unique type Store { pub readonly register: Register, log: wal.BlockingLog, saved_count: Count }

// Makes an empty register in the folder, unless it has one or has lost one.
pub fn create(folder: Path) {
  check_for_register(folder) catch :no_register {
    io.make_folders(folder) catch e { fail StoreError.cannot_open("{e}") }
    _lock = wait_for_turn(folder)
    _ = open(folder)
  }
}

// Returns the register as it is now, and leaves it free for other runs.
pub fn read(folder: Path) -> Register {
  // Counting an entry that a power cut could still take would lock the yard out of its register.
  claim before Store.save_count(_, _) { wal.BlockingLog.is_ok returned true }

  check_for_register(folder)
  _lock = wait_for_turn(folder)

  // `wal.read` wouldn't do, since it can show an entry that a killed run wrote and never synced.
  var store = open(folder)
  if store.log.is_ok() {
    store.save_count(folder)
  } else {
    Log.line("warning: the disk is full or failing, and the last entry may not be safe on it yet")
  }

  take store.register
}

// Opens the register for `work` to record entries in. Print the result afterward, so that a slow
// reader doesn't keep other runs waiting.
pub fn change<R, E>(folder: Path, work: fn(edit Store) -> R fails E) -> R {
  claim before Store.save_count(_, _) { wal.BlockingLog.repair returned true }

  check_for_register(folder)
  _lock = wait_for_turn(folder)
  var store = open(folder)

  // Otherwise `work` might tell the clerk that an entry is there, and a power cut then lose it.
  if not store.log.repair() { fail StoreError.cannot_open("the disk is full or failing") }

  // A new register gets a count of 0 here, so a crash never leaves it with entries but no count.
  store.save_count(folder)

  outcome = work(edit store)
  store.save_count(folder)
  outcome
}

// Opening a log would create it, which a mistyped folder mustn't do. So this fails if there's no
// log: as a loss if the count shows that there was one, and otherwise as no register.
fn check_for_register(folder: Path) {
  if has_log(folder) { return }
  saved_count = count.read(folder)

  // Another run may have started the register, and counted its entry, since the first look.
  if has_log(folder) { return }
  saved_count.check_for_loss(found: 0)
  fail StoreError.no_register
}

fn has_log(folder: Path) -> Bool {
  log_files.names.any(name => io.exists("{folder}/{name}")) catch e {
    fail StoreError.cannot_open("{e}")
  }
}

// The log has a lock too, but that one turns a second run away instead of making it wait.
fn wait_for_turn(folder: Path) -> io.Lock {
  io.lock("{folder}/") catch e { fail StoreError.cannot_open("{e}") }
}

fn Store.save_count(edit self, folder: Path) { @saved_count.save(folder, @register.entry_count) }

// Each of these returns once its entry is safe on disk. It fails with a Refusal or a StoreError.
pub fn Store.add_wagon(edit self, id: WagonId, permitted: Kilograms) {
  @record(:wagon(id, permitted))
}

pub fn Store.record_tare(edit self, reading: Reading) { @record(:tare(reading)) }
pub fn Store.record_weighing(edit self, reading: Reading) { @record(:weighing(reading)) }

pub fn Store.record_withdrawal(edit self, withdrawal: Withdrawal) {
  @record(:withdrawal(withdrawal))
}

pub fn Store.record_permit(edit self, id: WagonId, permitted: Kilograms) {
  @record(:permit(id, permitted))
}

// A correction that has been worked out but not recorded. It has to be committed or cancelled, and
// committing one is the only way to record a correction.
pub unique type Correction {
  pub readonly reading: Reading,
  pub readonly entry: EntryNumber,
  pub readonly recomputed: List<Recomputed>,
} must finish

pub fn Store.begin_correction(self, reading: Reading) -> Correction {
  Correction {
    reading,
    entry: @register.next_entry(),
    recomputed: @register.preview_correction(reading),
  }
}

// Returns once the correction is safe on disk. It's one record in the log, however many weighings
// it recomputes, so a crash can't leave it half done.
pub fn Store.commit(edit self, take correction: Correction) {
  proved require @register.preview_correction(correction.reading) returns _
  proved require correction.recomputed == @register.preview_correction(correction.reading)

  // It recomputes the weighings just as the clerk was shown.
  claim if succeeds {
    is_recomputed_from(
      correction.reading.date,
      correction.recomputed,
      (old @register).wagons[correction.reading.wagon],
      @register.wagons[correction.reading.wagon],
    )
  }

  // An entry in between would have made `recomputed` out of date.
  require correction.entry == @register.next_entry()

  Correction { reading, .. } = take correction
  @record(:correction(reading))
}

pub fn Correction.cancel(take self) { Correction { .. } = take self }

fn Store.record(edit self, entry: Entry) {
  // Only this entry is logged, at most once, and only if the rules accept it.
  claim wal.BlockingLog.append.calls.size <= 1
  claim before wal.BlockingLog.append(_, record) {
    bytes.try_decode<Entry>(record) == entry and (old @register).refusal(entry) is none
  }

  // It's applied only once the log has it, and a failure leaves the register as it was.
  claim before Register.apply(_, applied) { applied == entry and wal.BlockingLog.append returned _ }
  claim if succeeds { Register.apply called } else { identical(@register, old @register) }

  // The log is tried for every entry that the rules accept.
  claim if (old @register).refusal(entry) is none { wal.BlockingLog.append called }

  if @register.refusal(entry) is some(refusal) { fail refusal }
  @log.append(bytes.encode(entry)) catch e {
    cause = e.operator_message()
    is_gone = e.had_no_effect() or @log.repair()
    fail if is_gone { StoreError.not_saved(cause) } else { StoreError.maybe_saved(cause) }
  }

  @register.apply(entry)
}
