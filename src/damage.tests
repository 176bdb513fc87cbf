// What a register shows once its log has been cut short or altered, at each of its bytes.
import server/scenarios {
  CommandResult, power_loss, read_file_bytes, remove_file, run_command, write_file,
}
import ./model { Model, Step, all_reads, run_step }
import ./scenes { succeed, with_tool }

with scenarios

const log_path = "register/entries.0"
const count_path = "register/confirmed"
const max_log_size = 240

const entries: List<Step> = [
  :add(:a),
  :tare(:a, 1, 21, again: false),
  :weigh(:a, 2, :low, again: false),
  :correct(:a, 2, 20, again: false, is_dry_run: false),
  :weigh(:a, 3, :high, again: false),
]

// The file has zeros after its contents, as room for more.
fn read_log() -> List<u8> {
  log = read_file_bytes(log_path) else panic("the log is missing")
  copy log[..(log.find_last_where(byte => byte != 0) else -1) + 1]
}

// Returns where each entry ends. The log's last line is a marker, which the next entry replaces.
fn record_entries() -> List<Int> {
  ends = entries.map(step => {
    expect run_step(step).exit_code == 0
    log = read_log()
    log[..log.size - 1].find_last('\n') else panic("the marker is missing")
  })

  expect read_log().size <= max_log_size
  ends
}

fn entries_lost(left: Int) -> CommandResult {
  CommandResult {
    exit_code: 3,
    stderr: "wagons: the register in \"register\" has only {left} of its {entries.size} entries. "
      + "Restore a backup, or remove its file \"confirmed\" to go on without the rest\n",
  }
}

// Returns how many entries the register has, or none if it's reported as damaged. They have to be
// the first ones. If any are lost the clerk has to be told, and be able to go on from there.
fn surviving_entries() -> Int? {
  log = read_file_bytes(log_path) else []
  first = run_step(:report(none, none))
  if first.stderr.contains("to go on without") {
    remove_file(count_path)
    expect run_step(:report(none, none)).exit_code == 0  // Other tests check its warnings.
  }

  shown = all_reads.map(step => run_step(step))
  added = run_step(:add(:b))
  if added.exit_code == 3 {
    for outcome in [first] + shown + [added] {
      expect outcome.exit_code == 3 and outcome.stdout == ""
      expect outcome.stderr.contains("is damaged. Keep its files as they are")
    }

    expect (read_file_bytes(log_path) else []) == log
    return none
  }

  count = added.stdout.words().get(2)?.trim_suffix(":").to_int().map(number => number - 1)
    else panic("no entry was recorded")
  var model = Model()
  for step in entries[..count] { _ = model.run(step) }
  expect first
    == if count < entries.size { entries_lost(count) } else { model.run(:report(none, none)) }
  expect shown == all_reads.map(step => model.run(step))
  expect added == model.run(:add(:b))

  power_loss()
  for step in all_reads { expect run_step(step) == model.run(step) }
  count
}

test "a log that's cut short keeps every entry before the cut, and can be added to" {
  size = each(0..=max_log_size)
  with_tool(() => {
    ends = record_entries()
    write_file(log_path, read_log().first_items(size))
    expect surviving_entries() == ends.count(end => end <= size)
  })
}

test "an altered byte is reported, as damage or as the loss of the last entry" {
  at = each(0..max_log_size)
  had_power_cut = each(false, true)
  with_tool(() => {
    ends = record_entries()
    if had_power_cut { power_loss() }
    var log = read_file_bytes(log_path) else panic("the log is missing")
    log[at] ^= 1
    write_file(log_path, log)
    if surviving_entries() is some(count) {
      // This looks like a write that the power cut interrupted.
      may_lose_last = had_power_cut and at >= ends[entries.size - 2]
      expect count == entries.size or (may_lose_last and count == entries.size - 1)
    }
  })
}

test "a log that's emptied or removed isn't taken for a new register" {
  is_removed = each(false, true)
  with_tool(() => {
    _ = record_entries()
    if is_removed { remove_file(log_path) } else { write_file(log_path, []) }
    expect surviving_entries() == 0
  })
}

test "an overload doesn't vanish unnoticed when the log loses the correction that raised it" {
  with_tool(() => {
    ends = record_entries()
    expect run_step(:report(none, none)).stdout.contains("RAISED")
    write_file(log_path, read_log().first_items(ends[2]))
    outcome = run_step(:report(none, none))
    expect outcome.stdout == "" and outcome.exit_code == 3
  })
}

test "any command brings a count that's missing or behind up to date" {
  count = each("", "4\n")
  step = each(
    Step.list(:a),
    :report(none, none),
    :correct(:a, 1, 22, again: false, is_dry_run: true),
    entries[4],
  )
  with_tool(() => {
    ends = record_entries()
    if count == "" { remove_file(count_path) } else { write_file(count_path, count) }
    expect run_step(step).exit_code == if step == entries[4] { 1 } else { 0 }
    power_loss()
    write_file(log_path, read_log().first_items(ends[3]))
    expect run_step(:list(:a)) == entries_lost(4)
  })
}

test "a damaged count gets a warning, and is replaced" {
  with_tool(() => {
    _ = record_entries()
    before = run_step(:list(:a))
    write_file(count_path, each("", "five\n"))
    expect run_step(:list(:a)) == CommandResult {
      stdout: before.stdout,
      stderr: "warning: the count of entries is damaged, so the log can't be checked against it\n",
    }

    expect run_step(:list(:a)) == before
  })
}

test "a register that has lost both of its log's files isn't started afresh" {
  with_tool(() => {
    _ = record_entries()
    for path in [log_path, "register/entries.1"] { remove_file(path) }
    expect run_step(:add(:a)) == entries_lost(0)
  })
}

type Harm = cut | zeroed_from | altered

test "whatever is done to the log, the register has every confirmed entry or can't be used" {
  harm = each(Harm.all)
  at = each(0..max_log_size)
  had_power_cut = each(false, true)
  with_tool(() => {
    _ = record_entries()
    if had_power_cut { power_loss() }
    var log = read_file_bytes(log_path) else panic("the log is missing")
    match harm {
      :cut => log.truncate(at)
      :zeroed_from => for edit byte in log[at..] { byte = 0 }
      :altered => log[at] ^= 1
    }

    write_file(log_path, log)

    var model = Model()
    for step in entries { _ = model.run(step) }
    steps = all_reads + [:add(:b)]
    outcomes = steps.map(step => run_step(step))
    if outcomes[0].exit_code == 3 {
      expect outcomes.all(outcome => outcome.exit_code == 3 and outcome.stdout == "")
    } else {
      expect outcomes == steps.map(step => model.run(step))
    }
  })
}

test "a long log that's cut short says how many entries are left, and goes on with them" {
  with_tool(() => {
    _ = succeed("add W1 60000")
    _ = succeed("tare W1 2026-03-01 20000")
    for gross in 70_001..=70_100 { _ = succeed("weigh W1 2026-03-04 {gross}") }
    write_file(log_path, read_log()[..3000])

    outcome = run_command("list W1")
    expect outcome.exit_code == 3 and outcome.stderr.contains("has only 84 of its 102 entries")
    remove_file(count_path)
    expect succeed("list W1").ends_with("   84  2026-03-04  70082  20000  50082  ok\n")
    expect succeed("weigh W1 2026-03-04 70083").starts_with("Recorded entry 85:")
  })
}

test "with the count missing too, a lost correction gets a warning" {
  with_tool(() => {
    ends = record_entries()
    write_file(log_path, read_log().first_items(ends[2]))
    remove_file(count_path)
    expect run_step(:report(none, none))
      == CommandResult { stdout: "No findings changed\n", stderr: no_count_warning(3) }
  })
}

fn no_count_warning(found: Int) -> Text {
  noun = if found == 1 { "entry" } else { "entries" }
  "warning: found {found} {noun} but no count, so can't check for lost entries\n"
}

const each_command: List<Step> = [
  :add(:a),
  :add(:b),
  :permit(:a, 9),
  :tare(:a, 4, 22, again: false),
  :weigh(:a, 4, :low, again: false),
  :correct(:a, 1, 22, again: false, is_dry_run: false),
  :correct(:a, 1, 22, again: false, is_dry_run: true),
  :withdraw(:a, 3, :typo, is_dry_run: false),
  :withdraw(:a, 3, :typo, is_dry_run: true),
  :list(:a),
  :report(none, none),
]

test "any command that finds entries but no count says so once, and carries on" {
  step = each(each_command)
  left = each(0..=entries.size)
  with_tool(() => {
    ends = record_entries()
    write_file(log_path, read_log().first_items(if left == 0 { 20 } else { ends[left - 1] }))
    remove_file(count_path)

    var model = Model()
    for kept in entries[..left] { _ = model.run(kept) }
    expected = model.run(step)
    warning = if left == 0 { "" } else { no_count_warning(left) }
    expect run_step(step) == CommandResult { ..expected, stderr: warning + expected.stderr }
    expect run_step(:list(:a)) == model.run(:list(:a))
  })
}

test "starting a register gives no warning, even after a crash" {
  with_tool(() => {
    simulate(only: [:crash, :power_loss], () => _ = run_command("add A 60000"))
    for command in ["add A 60000", "list A"] {
      expect not run_command(command).stderr.contains("warning")
    }
  })
}

test "with both log files gone, `list` and `weigh` say that the entries are lost" {
  step = each(Step.list(:a), :weigh(:a, 4, :low, again: false))
  with_tool(() => {
    _ = record_entries()
    for path in [log_path, "register/entries.1"] { remove_file(path) }
    expect run_step(step) == entries_lost(0)
  })
}

test "whichever files are gone, every command tells a loss from a folder with no register" {
  step = each(each_command)
  (has_spare, count) = (each(false, true), each("5\n", "0\n", "five\n", "none"))
  with_tool(() => {
    _ = record_entries()
    remove_file(log_path)
    if not has_spare { remove_file("register/entries.1") }
    if count == "none" { remove_file(count_path) } else { write_file(count_path, count) }

    outcome = run_step(step)
    if count == "5\n" {
      expect outcome == entries_lost(0)
    } else if has_spare or step is :add(_) {
      var model = Model()
      expected = model.run(step)
      expect outcome.exit_code == expected.exit_code and outcome.stdout == expected.stdout
      return
    } else {
      expect outcome == CommandResult {
        exit_code: 3,
        stderr: "wagons: there's no register in \"register\". Adding a wagon starts one\n",
      }
    }

    // A new log would be in the way of a backup's.
    if not has_spare { expect read_file_bytes(log_path) is none }
  })
}
