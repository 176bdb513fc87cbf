// Logs that are gone, and counts of their entries that are missing, behind or damaged.
import server/scenarios {
  CommandResult, power_loss, read_file_bytes, remove_file, run_command, write_file,
}
import ./log_scenes {
  count_path, cut_after, entries, entries_lost, log_path, model_with, record_entries, spare_path,
  surviving_entries,
}
import ./model { Step, run_step }
import ./scenes { with_tool }

with scenarios

const each_command: List<Step> = [
  :add(:a),
  :add(:b),
  :permit(:a, 9),
  :tare(:a, 4, 22, again: false),
  :weigh(:a, 4, :low, again: false),
  :correct(:a, 1, 22, again: false, is_dry_run: false),
  :correct(:a, 1, 22, again: false, is_dry_run: true),
  :withdraw(:a, 3, :typo, is_dry_run: false),
  :withdraw(:a, 3, :typo, is_dry_run: true),
  :list(:a),
  :report(none, none),
]

test "a log that's emptied or removed isn't taken for a new register" {
  is_removed = each(false, true)
  with_tool(() => {
    record_entries()
    if is_removed { remove_file(log_path) } else { write_file(log_path, []) }
    expect surviving_entries() == 0
  })
}

test "whichever files are gone, every command tells a loss from a folder with no register" {
  step = each(each_command)
  (has_spare, count) = (each(false, true), each("5\n", "0\n", "five\n", "none"))
  with_tool(() => {
    record_entries()
    remove_file(log_path)
    if not has_spare { remove_file(spare_path) }
    if count == "none" { remove_file(count_path) } else { write_file(count_path, count) }

    outcome = run_step(step)
    if count == "5\n" {
      expect outcome == entries_lost(0)
    } else if has_spare or step is :add(_) {
      var model = model_with(0)
      expected = model.run(step)
      expect outcome.exit_code == expected.exit_code and outcome.stdout == expected.stdout
      return
    } else {
      expect outcome == CommandResult {
        exit_code: 3,
        stderr: "wagons: there's no register in \"register\". Adding a wagon starts one\n",
      }
    }

    // A new log would be in the way of a backup's.
    if not has_spare { expect read_file_bytes(log_path) is none }
  })
}

test "any command brings a count that's missing or behind up to date" {
  count = each("", "4\n")
  step = each(
    Step.list(:a),
    :report(none, none),
    :correct(:a, 1, 22, again: false, is_dry_run: true),
    entries[4],
  )
  with_tool(() => {
    record_entries()
    if count == "" { remove_file(count_path) } else { write_file(count_path, count) }
    expect run_step(step).exit_code == if step == entries[4] { 1 } else { 0 }
    power_loss()
    cut_after(4)
    expect run_step(:list(:a)) == entries_lost(4)
  })
}

test "a damaged count gets a warning, and is replaced" {
  with_tool(() => {
    record_entries()
    before = run_step(:list(:a))
    write_file(count_path, each("", "five\n"))
    expect run_step(:list(:a)) == CommandResult {
      stdout: before.stdout,
      stderr: "warning: the count of entries is damaged, so the log can't be checked against it\n",
    }

    expect run_step(:list(:a)) == before
  })
}

fn no_count_warning(found: Int) -> Text {
  noun = if found == 1 { "entry" } else { "entries" }
  "warning: found {found} {noun} but no count, so can't check for lost entries\n"
}

test "with the count missing too, a lost correction gets a warning" {
  with_tool(() => {
    record_entries()
    cut_after(3)
    remove_file(count_path)
    expect run_step(:report(none, none))
      == CommandResult { stdout: "No findings changed\n", stderr: no_count_warning(3) }
  })
}

test "any command that finds entries but no count says so once, and carries on" {
  step = each(each_command)
  left = each(0..=entries.size)
  with_tool(() => {
    record_entries()
    cut_after(left)
    remove_file(count_path)

    var model = model_with(left)
    expected = model.run(step)
    warning = if left == 0 { "" } else { no_count_warning(left) }
    expect run_step(step) == CommandResult { ..expected, stderr: warning + expected.stderr }
    expect run_step(:list(:a)) == model.run(:list(:a))
  })
}

test "starting a register gives no warning, even after a crash" {
  with_tool(() => {
    simulate(only: [:crash, :power_loss], () => _ = run_command("add A 60000"))
    for command in ["add A 60000", "list A"] {
      expect not run_command(command).stderr.contains("warning")
    }
  })
}
