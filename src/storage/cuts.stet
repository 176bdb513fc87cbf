// Goes on from a log that's cut short, and tells that from one that's altered.
//
// A log's file has a header, then any entries that were copied from its other file, and then those
// that were added since (see log_files.stet). What a cut needs depends on where it falls:
// - Among the added entries, server/wal recovers by itself, but drops one that's cut in two. So
//   `keep_partial_entry` saves that piece first.
// - In the header or the copy, server/wal refuses the log. So `mend_cut_copy` rewrites the copy
//   with the entries that are whole.
import io
import ./count { Count }
import ./log_files
import ./store_error { StoreError }

// `open_log` returns none if server/wal refuses the log.
pub fn open_despite_cut<T>(
  folder: Path,
  saved_count: Count,
  open_log: fn() -> T? fails StoreError,
) -> T {
  for name in log_files.names { keep_partial_entry(folder, name, saved_count) }
  if open_log() is some(opened) { return opened }
  mend_cut_copy(folder, saved_count)
  open_log() else fail StoreError.damaged
}

// server/wal keeps what it drops too, but not so that it's sure to outlast the next crash.
fn keep_partial_entry(folder: Path, name: Str, saved_count: Count) {
  {
    file = io.open("{folder}/{name}")
    size = file.size()
    ending = file.read_exact(max(size - log_files.ending_size, 0), min(size, log_files.ending_size))
    if ending is some(last) and not log_files.may_end_mid_line(last) { return }
    partial = find_partial_entry(file.read_all()) else return

    // One that comes after all that were counted is just a crash's leftover.
    if saved_count is :counted(confirmed) and confirmed <= partial.entries_before { return }
    keep(folder, name, partial.bytes)
  } catch e {
    if e.reason is not :missing { fail StoreError.cannot_open("{e}") }
  }
}

type PartialEntry { bytes: List<u8>, entries_before: Int }

// Returns what server/wal would drop from a file that's cut after its copy.
fn find_partial_entry(file: [u8]) -> PartialEntry? {
  log = try log_files.parse(file)
  start = try file.find_last('\n')
  if start < log.copy_end or not log.is_unaltered { return none }
  if not log_files.may_end_mid_line(file[start + 1..]) { return none }
  PartialEntry { bytes: file[start..], entries_before: log.records.size }
}

// Rewrites the log so that it opens, unless the count asks for more than it has. That takes one
// save, which a crash can't leave half done.
fn mend_cut_copy(folder: Path, saved_count: Count) {
  {
    files = log_files.names.map(name => io.read("{folder}/{name}"))
    cut = find_cut_copy(files) else fail StoreError.damaged
    saved_count.check_for_loss(cut.records.size)

    for at, name in log_files.names { keep(folder, name, files[at]) }
    Log.line("warning: the log was cut short. Its whole entries are used, and its old files kept")
    io.save("{folder}/{log_files.names[cut.file]}", log_files.copy_of(cut.generation, cut.records))
  } catch io.Error(e) {
    fail StoreError.cannot_open("{e}")
  }
}

type CutCopy {
  file: Int,  // which of the files was cut
  generation: Int,
  records: List<[u8]>,  // the entries that are still whole
}

// Takes the contents of a log's files, which server/wal has refused. Returns none if a cut doesn't
// account for that.
fn find_cut_copy(files: [List<u8>]) -> CutCopy? {
  logs = files.map(file => log_files.parse(file))
  if logs.all(log => log is none) {
    if not files.all(file => log_files.is_cut_in_header(file) or log_files.is_spare(file)) {
      return none
    }

    file = try files.find_where(each => log_files.is_cut_in_header(each))
    return CutCopy { file, generation: log_files.first_copy_generation, records: [] }
  }

  file = try logs.find_max_by(log => log?.generation else 0)
  newest = try logs[file]
  if files[file].size >= newest.copy_end or not newest.has_only_copies { return none }

  // After a crash, the file that was being copied may still have the entries that were cut off.
  var records = newest.records
  for log in logs {
    if log is some(other) and other.records.first_items(records.size) == records {
      records = other.records
    }
  }

  CutCopy { file, generation: newest.generation, records }
}

// Saves what a log file is about to lose, under the first number that holds nothing else.
fn keep(folder: Path, name: Str, contents: [u8]) {
  var number = 1
  loop {
    path: Path = "{folder}/{name}.kept-{number}"
    if not io.exists(path) or io.read(path) == contents { return io.save_private(path, contents) }
    number += 1
  }
}
