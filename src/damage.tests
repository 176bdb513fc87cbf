// Logs whose bytes are altered. They're refused and left alone, unless the change looks like a cut.
import server/scenarios { power_loss, remove_file, run_command, write_file }
import ./log_scenes {
  Harm, History, contents, count_path, entries, entry_ends, harm_file, log_path, max_log_size,
  model_with, record_entries, saved_files, says_damaged, surviving_entries,
}
import ./model { all_reads, run_step }
import ./scenes { succeed, with_tool }

with scenarios

test "damage to an earlier entry is reported, and nothing is shown or recorded" {
  with_tool(() => {
    for id in ["FIRST", "SECOND", "THIRD"] { _ = succeed("add {id} 60000") }
    var log = contents(log_path)
    log[log.find_bytes("FIRST") else panic("the entry is missing")] = 'W'
    write_file(log_path, log)
    outcome = run_command(each("list THIRD", "add FOURTH 1"))
    expect outcome.exit_code == 3
      and outcome.stdout == ""
      and outcome.stderr.contains("restore a backup")
    expect contents(log_path) == log
  })
}

test "an altered byte is reported, as damage or as the loss of the last entry" {
  at = each(0..max_log_size)
  had_power_cut = each(false, true)
  with_tool(() => {
    record_entries()
    ends = entry_ends(contents(log_path))
    if had_power_cut { power_loss() }
    harm_file(log_path, :flipped_bit, at)
    if surviving_entries() is some(count) {
      // This looks like a write that the power cut interrupted.
      may_lose_last = had_power_cut and at >= ends[entries.size - 2]
      expect count == entries.size or (may_lose_last and count == entries.size - 1)
    }
  })
}

test "whatever is done to the log, the register has every confirmed entry or can't be used" {
  harm = each(Harm.cut, :zeroed_from, :flipped_bit)
  at = each(0..max_log_size)
  had_power_cut = each(false, true)
  with_tool(() => {
    record_entries()
    if had_power_cut { power_loss() }
    harm_file(log_path, harm, at)

    var model = model_with(entries.size)
    steps = all_reads + [:add(:b)]
    outcomes = steps.map(step => run_step(step))
    if outcomes[0].exit_code == 3 {
      expect outcomes.all(outcome => outcome.exit_code == 3 and outcome.stdout == "")
    } else {
      expect outcomes == steps.map(step => model.run(step))
    }
  })
}

fn expect_damaged() {
  before = saved_files()
  expect says_damaged(run_step(:add(:b)))
  expect saved_files() == before
}

test "a copied log that's altered is refused and left alone, with or without its count" {
  harm = each(Harm.flipped_bit, :byte_removed, :zeroed_from, :flipped_then_cut)
  at = each(0..max_log_size)
  with_tool(() => {
    record_entries(:copied)
    log = contents(History.copied.path)

    // A change to the last line of a short file can't be told from a cut.
    seal = log.find_bytes(" 5 \n") else panic("the copy's last line is missing")
    if at >= seal { return }
    harm_file(History.copied.path, harm, at)
    expect_damaged()
    remove_file(count_path)
    expect_damaged()
  })
}

test "a cut log isn't mended if one of its entries breaks the rules" {
  with_tool(() => {
    record_entries(:copied)
    log = contents(History.copied.path)
    lines = log[64..].split('\n').filter(line => not line.is_empty())
    write_file(History.copied.path, concat([log[..64], "\n", lines[1], "\n"]))  // It has no wagon.
    remove_file(count_path)
    expect_damaged()
  })
}
