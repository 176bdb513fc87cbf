// Logs that are cut short at each of their bytes, in each state that their two files can be in.
import server/scenarios { CommandResult, power_loss, read_file_bytes, remove_file, write_file }
import ./model { Model, Step, all_reads, run_step }
import ./scenes { with_tool }

with scenarios

const count_path = "register/confirmed"
const log_paths: List<Text> = ["register/entries.0", "register/entries.1"]
const max_log_size = 260

// The first has a permitted load of 10, whose byte is a line ending.
const entries: List<Step> = [
  :add(:a),
  :tare(:a, 1, 21, again: false),
  :weigh(:a, 2, :low, again: false),
  :correct(:a, 2, 20, again: false, is_dry_run: false),
  :weigh(:a, 3, :high, again: false),
]

// A log is copied to its other file after a crash, and now and then as it grows.
table History   | copied_after: List<Int> | path: Str {
  never_copied  | []                      | "register/entries.0"
  copied        | [5]                     | "register/entries.1"
  copied_midway | [3]                     | "register/entries.1"
  copied_twice  | [1, 4]                  | "register/entries.0"
}

fn contents(path: Str) -> List<u8> { read_file_bytes(path) else panic("{path} is missing") }

// A file has zeros after its lines, as room for more.
fn without_room(file: [u8]) -> List<u8> { copy file[..(file.find_last('\n') else -1) + 1] }

// Leaves the log as a killed command would, without its last line, which is a marker. Then has it
// copied, and returns what its old file held.
fn copy_log(path: Str) -> List<u8> {
  log = without_room(contents(path))
  killed = without_room(log[..(log.find_last('=') else panic("the marker is missing"))])
  write_file(path, killed[..killed.size - 1])
  expect run_step(:list(:a)).exit_code == 0
  expect contents(path).size == 64
  copy killed[..killed.size - 1]
}

fn record_entries(history: History) {
  for at, step in entries {
    expect run_step(step).exit_code == 0
    if history.copied_after.find(at + 1) is some(turn) { _ = copy_log(log_paths[turn]) }
  }

  expect without_room(contents(history.path)).size <= max_log_size
}

// Each entry is a line that isn't ASCII, unlike the log's own lines.
fn whole_entries(log: [u8]) -> Int {
  without_room(log).split('\n').filter(line => not line.is_ascii()).size
}

fn model_with(count: Int) -> Model {
  var model = Model()
  for step in entries[..count] { _ = model.run(step) }
  model
}

fn saved_files() -> Map<Text, List<u8>> {
  var files = scenarios.main_host().edit_disk((edit disk) => copy disk.files)
  files.retain((path, _) => path.contains("register/"))
  files
}

// The register has exactly its first `count` entries, and takes the next.
fn expect_to_go_on_with(count: Int) {
  var model = model_with(count)
  first = run_step(:list(:a))
  expected = model.run(:list(:a))
  expect first.exit_code == expected.exit_code and first.stdout == expected.stdout

  expect run_step(:add(:b)) == model.run(:add(:b))
  power_loss()
  for step in all_reads { expect run_step(step) == model.run(step) }
}

fn expect_loss_reported(left: Int) {
  for step in [Step.list(:a), :add(:b), :weigh(:a, 4, :low, again: false)] {
    expect run_step(step) == CommandResult {
      exit_code: 3,
      stderr: "wagons: the register in \"register\" has only {left} of its {entries.size} entries. "
        + "Restore a backup, or remove its file \"confirmed\" to go on without the rest\n",
    }
  }
}

test "wherever a log is cut, the clerk is told what's left, and can go on with just that" {
  history = each(History.all)
  size = each(0..=max_log_size)
  with_tool(() => {
    record_entries(history)
    cut = copy contents(history.path).first_items(size)
    write_file(history.path, cut)

    left = whole_entries(cut)
    if left < entries.size {
      expect_loss_reported(left)
      remove_file(count_path)
    }

    expect_to_go_on_with(left)

    // What's left of the entry that was cut in two is still in the folder.
    piece = cut[without_room(cut).size..]
    if not piece.is_ascii() { expect saved_files().any((_, file) => file.contains(piece)) }
  })
}

test "a cut loses nothing that the log's old file still has" {
  size = each(0..=max_log_size)
  with_tool(() => {
    record_entries(:never_copied)

    // A crash came just before the old file was cleared.
    write_file(log_paths[0], copy_log(log_paths[0]))
    write_file(log_paths[1], contents(log_paths[1]).first_items(size))
    expect_to_go_on_with(entries.size)
  })
}

test "a crash while going on loses nothing that was whole before the cut" {
  (history, size) = each(
    (History.copied, 30),
    (History.copied, 150),
    (History.copied_twice, 130),
    (History.never_copied, 100),
  )
  with_tool(() => {
    record_entries(history)
    power_loss()  // Otherwise a later one could undo the cut, along with the unsynced marker.
    cut = copy contents(history.path)[..size]
    write_file(history.path, cut)
    remove_file(count_path)

    simulate(() => for _ in 0..2 { _ = run_step(:list(:a)) })
    power_loss()
    expect_to_go_on_with(whole_entries(cut))
    expect saved_files().any((_, file) => file.contains(cut[without_room(cut).size..]))
  })
}

type Alteration = flipped_bit | byte_removed | zeroed_from | flipped_then_cut

test "a copied log that's altered is refused and left alone, with or without its count" {
  alteration = each(Alteration.all)
  at = each(0..max_log_size)
  with_tool(() => {
    record_entries(:copied)
    var log = contents(History.copied.path)

    // A change to the last line of a short file can't be told from a cut.
    seal = log.find_bytes(" 5 \n") else panic("the copy's last line is missing")
    if at >= seal { return }
    match alteration {
      :flipped_bit => log[at] ^= 1
      :byte_removed => _ = log.remove(at)
      :zeroed_from => for edit byte in log[at..] { byte = 0 }
      :flipped_then_cut => {
        log[at] ^= 1
        log.truncate(at + 1 + (log[at + 1..].find('\n') else panic("the line has no end")) + 1)
        if log.size < 64 { log.grow_to(64, '\n') }
      }
    }

    write_file(History.copied.path, log)
    expect_damaged()
    remove_file(count_path)
    expect_damaged()
  })
}

fn expect_damaged() {
  before = saved_files()
  outcome = run_step(:add(:b))
  expect outcome.exit_code == 3
    and outcome.stderr.contains("is damaged. Keep its files as they are")
  expect saved_files() == before
}

test "a cut log isn't mended if one of its entries breaks the rules" {
  with_tool(() => {
    record_entries(:copied)
    log = contents(History.copied.path)
    lines = log[64..].split('\n').filter(line => not line.is_empty())
    write_file(History.copied.path, concat([log[..64], "\n", lines[1], "\n"]))  // It has no wagon.
    remove_file(count_path)
    expect_damaged()
  })
}

test "a cut log is left as it is until the clerk goes on, and is then copied with a warning" {
  with_tool(() => {
    record_entries(:copied)
    cut = copy contents(History.copied.path)[..150]
    write_file(History.copied.path, cut)
    before = saved_files()
    expect_loss_reported(3)
    expect saved_files() == before

    // The warning comes even if the count is too old to show the loss.
    write_file(count_path, "3\n")
    expect run_step(:list(:a)).stderr
      == "warning: the log was cut short. Its whole entries are used, and its old files kept\n"
    expect contents("register/entries.1.kept-1") == cut
  })
}

test "going on after a second cut keeps what the first one discarded" {
  history = each(History.never_copied, History.copied)
  with_tool(() => {
    record_entries(history)
    var pieces = List<List<u8>>()
    for _ in 0..2 {
      path = log_paths.max_by(each => contents(each).size) else panic("there are two")
      log = contents(path)
      cut = log[..log.find_last_where(byte => byte >= 0x80) else panic("there's no entry")]
      write_file(path, cut)
      pieces.push(copy cut[without_room(cut).size..])
      remove_file(count_path)
      expect run_step(:list(:a)).exit_code == 0
    }

    for piece in pieces { expect saved_files().any((_, file) => file.contains(piece)) }
  })
}
