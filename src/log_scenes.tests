// Helpers for the tests that record a few entries, and then harm the register's files:
// - cuts.tests, for a log that has lost its end
// - damage.tests, for a log whose bytes are altered
// - lost_files.tests, for a log that's gone, and a count that's missing, behind or damaged
import server/scenarios { CommandResult, power_loss, read_file_bytes, remove_file, write_file }
import ./model { Model, Step, all_reads, run_step }

pub const count_path = "register/confirmed"
pub const log_path = "register/entries.0"  // A log is here until it's first copied.
pub const spare_path = "register/entries.1"
pub const log_paths: List<Text> = [log_path, spare_path]
pub const max_log_size = 260

// The first has a permitted load of 10, whose byte is a line ending.
pub const entries: List<Step> = [
  :add(:a),
  :tare(:a, 1, 21, again: false),
  :weigh(:a, 2, :low, again: false),
  :correct(:a, 2, 20, again: false, is_dry_run: false),
  :weigh(:a, 3, :high, again: false),
]

pub fn model_with(count: Int) -> Model {
  var model = Model()
  for step in entries[..count] { _ = model.run(step) }
  model
}

// A log is copied to its other file after a crash, and now and then as it grows.
pub table History | copied_after: List<Int> | path: Str {
  never_copied    | []                      | log_path
  copied          | [5]                     | spare_path
  copied_midway   | [3]                     | spare_path
  copied_twice    | [1, 4]                  | log_path
}

pub fn record_entries(history: History = :never_copied) {
  for at, step in entries {
    expect run_step(step).exit_code == 0
    if history.copied_after.find(at + 1) is some(turn) { _ = copy_log(log_paths[turn]) }
  }

  expect whole_lines(contents(history.path)).size <= max_log_size
}

// Leaves the log as a killed command would, without its last line, which is a marker. Then has it
// copied, and returns what its old file held.
pub fn copy_log(path: Str) -> List<u8> {
  log = whole_lines(contents(path))
  killed = whole_lines(log[..(log.find_last('=') else panic("the marker is missing"))])
  write_file(path, killed[..killed.size - 1])
  expect run_step(:list(:a)).exit_code == 0
  expect contents(path).size == 64
  copy killed[..killed.size - 1]
}

pub fn contents(path: Str) -> List<u8> { read_file_bytes(path) else panic("{path} is missing") }

pub fn saved_files() -> Map<Text, List<u8>> {
  var files = scenarios.main_host().edit_disk((edit disk) => copy disk.files)
  files.retain((path, _) => path.contains("register/"))
  files
}

// Leaves out a line that's cut in two, and the zeros that a file ends with, as room for more.
pub fn whole_lines(file: [u8]) -> List<u8> { copy file[..(file.find_last('\n') else -1) + 1] }

// Returns where each whole entry ends. An entry is a line that isn't ASCII, unlike the log's own.
pub fn entry_ends(log: [u8]) -> List<Int> {
  var ends = List<Int>(), end = 0
  for line in whole_lines(log).split('\n') {
    end += line.size + 1
    if not line.is_ascii() { ends.push(end) }
  }

  ends
}

// Cuts a log that was never copied, just after that many entries. With none, the cut is in the
// first one.
pub fn cut_after(count: Int) {
  log = contents(log_path)
  write_file(log_path, log[..if count == 0 { 20 } else { entry_ends(log)[count - 1] }])
}

pub type Harm = cut | zeroed_from | flipped_bit | byte_removed | flipped_then_cut

pub fn harm_file(path: Str, harm: Harm, at: Int) {
  var log = contents(path)
  match harm {
    :cut => log.truncate(at)
    :zeroed_from => for edit byte in log[at..] { byte = 0 }
    :flipped_bit => log[at] ^= 1
    :byte_removed => _ = log.remove(at)
    :flipped_then_cut => {
      log[at] ^= 1
      log.truncate(at + 1 + (log[at + 1..].find('\n') else panic("the line has no end")) + 1)
      if log.size < 64 { log.grow_to(64, '\n') }
    }
  }

  write_file(path, log)
}

pub fn entries_lost(left: Int) -> CommandResult {
  CommandResult {
    exit_code: 3,
    stderr: "wagons: the register in \"register\" has only {left} of its {entries.size} entries. "
      + "Restore a backup, or remove its file \"confirmed\" to go on without the rest\n",
  }
}

pub fn says_damaged(outcome: CommandResult) -> Bool {
  outcome.exit_code == 3
    and outcome.stdout == ""
    and outcome.stderr.contains("is damaged. Keep its files as they are, and restore a backup")
}

// Returns how many entries the register has, or none if it's reported as damaged. They have to be
// the first ones. If any are lost the clerk has to be told, and be able to go on from there.
pub fn surviving_entries() -> Int? {
  log = read_file_bytes(log_path) else []
  first = run_step(:report(none, none))
  if first.stderr.contains("to go on without") {
    remove_file(count_path)
    expect run_step(:report(none, none)).exit_code == 0  // Other tests check its warnings.
  }

  shown = all_reads.map(step => run_step(step))
  added = run_step(:add(:b))
  if added.exit_code == 3 {
    for outcome in [first] + shown + [added] { expect says_damaged(outcome) }
    expect (read_file_bytes(log_path) else []) == log
    return none
  }

  count = added.stdout.words().get(2)?.trim_suffix(":").to_int().map(number => number - 1)
    else panic("no entry was recorded")
  var model = model_with(count)
  expect first
    == if count < entries.size { entries_lost(count) } else { model.run(:report(none, none)) }
  expect shown == all_reads.map(step => model.run(step))
  expect added == model.run(:add(:b))

  power_loss()
  for step in all_reads { expect run_step(step) == model.run(step) }
  count
}
