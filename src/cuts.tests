// Logs that have lost their end. The clerk is told what's left, and can go on with just that.
import server/scenarios { power_loss, remove_file, run_command, write_file }
import ./log_scenes {
  History, contents, copy_log, count_path, cut_after, entries, entries_lost, entry_ends, harm_file,
  log_path, log_paths, max_log_size, model_with, record_entries, saved_files, spare_path,
  surviving_entries, whole_lines,
}
import ./model { Step, all_reads, run_step }
import ./scenes { succeed, with_tool }

with scenarios

test "an overload doesn't vanish unnoticed when the log loses the correction that raised it" {
  with_tool(() => {
    record_entries()
    expect run_step(:report(none, none)).stdout.contains("RAISED")
    cut_after(3)
    outcome = run_step(:report(none, none))
    expect outcome.stdout == "" and outcome.exit_code == 3
  })
}

test "a long log that's cut short says how many entries are left, and goes on with them" {
  with_tool(() => {
    _ = succeed("add W1 60000")
    _ = succeed("tare W1 2026-03-01 20000")
    for gross in 70_001..=70_100 { _ = succeed("weigh W1 2026-03-04 {gross}") }
    harm_file(log_path, :cut, 3000)

    outcome = run_command("list W1")
    expect outcome.exit_code == 3 and outcome.stderr.contains("has only 84 of its 102 entries")
    remove_file(count_path)
    expect succeed("list W1").ends_with("   84  2026-03-04  70082  20000  50082  ok\n")
    expect succeed("weigh W1 2026-03-04 70083").starts_with("Recorded entry 85:")
  })
}

test "a log that's cut short keeps every entry before the cut, and can be added to" {
  size = each(0..=max_log_size)
  with_tool(() => {
    record_entries()
    ends = entry_ends(contents(log_path))
    harm_file(log_path, :cut, size)
    expect surviving_entries() == ends.count(end => end <= size)
  })
}

// The register has exactly its first `count` entries, and takes the next.
fn expect_to_go_on_with(count: Int) {
  var model = model_with(count)
  first = run_step(:list(:a))
  expected = model.run(:list(:a))
  expect first.exit_code == expected.exit_code and first.stdout == expected.stdout

  expect run_step(:add(:b)) == model.run(:add(:b))
  power_loss()
  for step in all_reads { expect run_step(step) == model.run(step) }
}

fn expect_loss_reported(left: Int) {
  for step in [Step.list(:a), :add(:b), :weigh(:a, 4, :low, again: false)] {
    expect run_step(step) == entries_lost(left)
  }
}

test "wherever a log is cut, the clerk is told what's left, and can go on with just that" {
  history = each(History.all)
  size = each(0..=max_log_size)
  with_tool(() => {
    record_entries(history)
    cut = copy contents(history.path).first_items(size)
    write_file(history.path, cut)

    left = entry_ends(cut).size
    if left < entries.size {
      expect_loss_reported(left)
      remove_file(count_path)
    }

    expect_to_go_on_with(left)

    // What's left of the entry that was cut in two is still in the folder.
    piece = cut[whole_lines(cut).size..]
    if not piece.is_ascii() { expect saved_files().any((_, file) => file.contains(piece)) }
  })
}

test "a cut loses nothing that the log's old file still has" {
  size = each(0..=max_log_size)
  with_tool(() => {
    record_entries(:never_copied)

    // A crash came just before the old file was cleared.
    write_file(log_path, copy_log(log_path))
    write_file(spare_path, contents(spare_path).first_items(size))
    expect_to_go_on_with(entries.size)
  })
}

test "a crash while going on loses nothing that was whole before the cut" {
  (history, size) = each(
    (History.copied, 30),
    (History.copied, 150),
    (History.copied_twice, 130),
    (History.never_copied, 100),
  )
  with_tool(() => {
    record_entries(history)
    power_loss()  // Otherwise a later one could undo the cut, along with the unsynced marker.
    cut = copy contents(history.path)[..size]
    write_file(history.path, cut)
    remove_file(count_path)

    simulate(() => for _ in 0..2 { _ = run_step(:list(:a)) })
    power_loss()
    expect_to_go_on_with(entry_ends(cut).size)
    expect saved_files().any((_, file) => file.contains(cut[whole_lines(cut).size..]))
  })
}

test "a cut log is left as it is until the clerk goes on, and is then copied with a warning" {
  with_tool(() => {
    record_entries(:copied)
    cut = copy contents(History.copied.path)[..150]
    write_file(History.copied.path, cut)
    before = saved_files()
    expect_loss_reported(3)
    expect saved_files() == before

    // The warning comes even if the count is too old to show the loss.
    write_file(count_path, "3\n")
    expect run_step(:list(:a)).stderr
      == "warning: the log was cut short. Its whole entries are used, and its old files kept\n"
    expect contents("register/entries.1.kept-1") == cut
  })
}

test "going on after a second cut keeps what the first one discarded" {
  history = each(History.never_copied, History.copied)
  with_tool(() => {
    record_entries(history)
    var pieces = List<List<u8>>()
    for _ in 0..2 {
      path = log_paths.max_by(each => contents(each).size) else panic("there are two")
      log = contents(path)
      cut = log[..log.find_last_where(byte => byte >= 0x80) else panic("there's no entry")]
      write_file(path, cut)
      pieces.push(copy cut[whole_lines(cut).size..])
      remove_file(count_path)
      expect run_step(:list(:a)).exit_code == 0
    }

    for piece in pieces { expect saved_files().any((_, file) => file.contains(piece)) }
  })
}
