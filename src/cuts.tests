// Logs that are cut short at each of their bytes, in each state that their two files can be in.
import server/scenarios { power_loss, remove_file, write_file }
import ./log_scenes {
  Harm, History, contents, copy_log, count_path, entries, entries_lost, entry_ends, harm_file,
  log_path, log_paths, max_log_size, model_with, record_entries, saved_files, says_damaged,
  spare_path, whole_lines,
}
import ./model { Step, all_reads, run_step }
import ./scenes { with_tool }

with scenarios

// The register has exactly its first `count` entries, and takes the next.
fn expect_to_go_on_with(count: Int) {
  var model = model_with(count)
  first = run_step(:list(:a))
  expected = model.run(:list(:a))
  expect first.exit_code == expected.exit_code and first.stdout == expected.stdout

  expect run_step(:add(:b)) == model.run(:add(:b))
  power_loss()
  for step in all_reads { expect run_step(step) == model.run(step) }
}

fn expect_loss_reported(left: Int) {
  for step in [Step.list(:a), :add(:b), :weigh(:a, 4, :low, again: false)] {
    expect run_step(step) == entries_lost(left)
  }
}

test "wherever a log is cut, the clerk is told what's left, and can go on with just that" {
  history = each(History.all)
  size = each(0..=max_log_size)
  with_tool(() => {
    record_entries(history)
    cut = copy contents(history.path).first_items(size)
    write_file(history.path, cut)

    left = entry_ends(cut).size
    if left < entries.size {
      expect_loss_reported(left)
      remove_file(count_path)
    }

    expect_to_go_on_with(left)

    // What's left of the entry that was cut in two is still in the folder.
    piece = cut[whole_lines(cut).size..]
    if not piece.is_ascii() { expect saved_files().any((_, file) => file.contains(piece)) }
  })
}

test "a cut loses nothing that the log's old file still has" {
  size = each(0..=max_log_size)
  with_tool(() => {
    record_entries(:never_copied)

    // A crash came just before the old file was cleared.
    write_file(log_path, copy_log(log_path))
    write_file(spare_path, contents(spare_path).first_items(size))
    expect_to_go_on_with(entries.size)
  })
}

test "a crash while going on loses nothing that was whole before the cut" {
  (history, size) = each(
    (History.copied, 30),
    (History.copied, 150),
    (History.copied_twice, 130),
    (History.never_copied, 100),
  )
  with_tool(() => {
    record_entries(history)
    power_loss()  // Otherwise a later one could undo the cut, along with the unsynced marker.
    cut = copy contents(history.path)[..size]
    write_file(history.path, cut)
    remove_file(count_path)

    simulate(() => for _ in 0..2 { _ = run_step(:list(:a)) })
    power_loss()
    expect_to_go_on_with(entry_ends(cut).size)
    expect saved_files().any((_, file) => file.contains(cut[whole_lines(cut).size..]))
  })
}

test "a copied log that's altered is refused and left alone, with or without its count" {
  harm = each(Harm.flipped_bit, :byte_removed, :zeroed_from, :flipped_then_cut)
  at = each(0..max_log_size)
  with_tool(() => {
    record_entries(:copied)
    log = contents(History.copied.path)

    // A change to the last line of a short file can't be told from a cut.
    seal = log.find_bytes(" 5 \n") else panic("the copy's last line is missing")
    if at >= seal { return }
    harm_file(History.copied.path, harm, at)
    expect_damaged()
    remove_file(count_path)
    expect_damaged()
  })
}

fn expect_damaged() {
  before = saved_files()
  expect says_damaged(run_step(:add(:b)))
  expect saved_files() == before
}

test "a cut log isn't mended if one of its entries breaks the rules" {
  with_tool(() => {
    record_entries(:copied)
    log = contents(History.copied.path)
    lines = log[64..].split('\n').filter(line => not line.is_empty())
    write_file(History.copied.path, concat([log[..64], "\n", lines[1], "\n"]))  // It has no wagon.
    remove_file(count_path)
    expect_damaged()
  })
}

test "a cut log is left as it is until the clerk goes on, and is then copied with a warning" {
  with_tool(() => {
    record_entries(:copied)
    cut = copy contents(History.copied.path)[..150]
    write_file(History.copied.path, cut)
    before = saved_files()
    expect_loss_reported(3)
    expect saved_files() == before

    // The warning comes even if the count is too old to show the loss.
    write_file(count_path, "3\n")
    expect run_step(:list(:a)).stderr
      == "warning: the log was cut short. Its whole entries are used, and its old files kept\n"
    expect contents("register/entries.1.kept-1") == cut
  })
}

test "going on after a second cut keeps what the first one discarded" {
  history = each(History.never_copied, History.copied)
  with_tool(() => {
    record_entries(history)
    var pieces = List<List<u8>>()
    for _ in 0..2 {
      path = log_paths.max_by(each => contents(each).size) else panic("there are two")
      log = contents(path)
      cut = log[..log.find_last_where(byte => byte >= 0x80) else panic("there's no entry")]
      write_file(path, cut)
      pieces.push(copy cut[whole_lines(cut).size..])
      remove_file(count_path)
      expect run_step(:list(:a)).exit_code == 0
    }

    for piece in pieces { expect saved_files().any((_, file) => file.contains(piece)) }
  })
}
