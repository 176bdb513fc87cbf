// Shifts in which one failure follows another, including during the recovery and the retry. Every
// answer has to be the model's, for the entries that were confirmed and in that order.
import random
import server/scenarios { CommandResult, main_host, power_loss, set_disk_fault }
import ./model { Model, Step, all_reads, random_step, run_step }
import ./scenes { with_tool }

with scenarios

type FaultKind =
  | kill  // What the command wrote stays in the cache, and may be lost in a later power cut.
  | power_cut
  | one_error
  | failing_disk  // The command can't take back what it wrote, either.

// It strikes after that many writes, syncs and other changes to the disk. `seed` chooses what a
// power cut keeps of those that weren't synced.
type Fault { kind: FaultKind, after: Int, seed: Int }

// A fault may strike as the count is saved, which changes nothing else in the answer.
fn without_count_warning(outcome: CommandResult) -> CommandResult {
  warning = "warning: the count of entries can't be saved"
  lines = outcome.stderr.split('\n').filter(line => not line.starts_with(warning))
  CommandResult { ..outcome, stderr: lines.join("\n") }
}

// Returns none if the command was killed, so that the clerk saw nothing.
fn run_with_fault(step: Step, fault: Fault) -> CommandResult? {
  main_host().edit_disk((edit disk) => match fault.kind {
    :kill => disk.snapshot_at = fault.after
    :power_cut => disk.power_loss_after = fault.after
    :one_error => disk.failing_changes = [fault.after]
    :failing_disk => disk.failing_changes = [fault.after] + List.filled(100, 0)
  })

  outcome = run_step(step)
  was_killed = main_host().edit_disk((edit disk) => {
    is_killed = fault.kind is :kill and disk.snapshot_at < 0
    if is_killed {
      disk = disk.at_snapshot()
      disk.kill_process()
    }

    disk.snapshot_at = -1
    disk.power_loss_after = -1
    disk.failing_changes = []
    if fault.kind is :power_cut { disk.restart(fault.seed) }
    is_killed
  })

  if was_killed { none } else { without_count_warning(outcome) }
}

// What the register may hold, going by all that the clerk has been told. There's more than one
// answer only from when a command is cut off until another shows what became of it.
type Clerk { possible: List<Model> = [Model()], exit_codes: List<Int?> = [] }

fn Clerk.observe(edit self, step: Step, seen: CommandResult?) {
  var still_possible = List<Model>()
  for before in @possible {
    var after = copy before
    expected = after.run(step)
    match seen?.exit_code {
      none | some(4) => {
        still_possible.push_unique(before)
        still_possible.push_unique(after)
      }
      some(3) => still_possible.push_unique(before)
      else => if seen == expected { still_possible.push_unique(after) }
    }
  }

  if seen is some(outcome) and outcome.exit_code != 0 { expect outcome.stdout == "" }
  expect not still_possible.is_empty()
  @possible = still_possible
  @exit_codes.push(seen?.exit_code)
}

fn Clerk.got_answer(self) -> Bool { @exit_codes.last() is some(some(0 | 1)) }

// With no fault, a command has to be carried out, or refused by the rules.
fn Clerk.run(edit self, step: Step) {
  outcome = run_step(step)
  expect outcome.exit_code is 0 | 1
  @observe(step, outcome)
}

fn Clerk.run_with(edit self, step: Step, fault: Fault) {
  @observe(step, run_with_fault(step, fault))
}

// Whatever the register shows now, it has to show after a power cut too.
fn Clerk.check_register(edit self) {
  for step in all_reads { @run(step) }
  expect @possible.size == 1
  power_loss()
  for step in all_reads { @run(step) }
}

fn start_shift() -> Clerk {
  var clerk = Clerk {}
  for step in [
    Step.add(:a),
    :add(:b),
    :tare(:a, 1, 21, again: false),
    :weigh(:a, 2, :low, again: false),
  ] {
    clerk.run(step)
  }

  clerk
}

// A fault that comes this late misses the command, so these cover each point in it. The test checks
// that they still do.
const changes_to_record = 15
const changes_to_recover = 32

// After this many, the entry is safe in the log, and only the count is left to save.
const changes_to_log = 9

test "a second failure, anywhere in the recovery or the retry, loses and repeats nothing" {
  first = Fault {
    kind: each(:kill, :power_cut, :failing_disk),
    after: each(0..=changes_to_record),
    seed: 1,
  }

  second = Fault { kind: each(FaultKind.all), after: each(0..=changes_to_recover), seed: 2 }
  with_tool(() => {
    var clerk = start_shift()
    step = Step.correct(:a, 2, 20, again: false, is_dry_run: false)
    clerk.run_with(step, first)
    if first.after == changes_to_record { expect clerk.got_answer() }
    clerk.run_with(step, second)
    if second.after == changes_to_recover { expect clerk.got_answer() }
    clerk.run(step)
    clerk.check_register()
  })
}

test "a permit that's confirmed survives a power cut, and one that's cut off is recorded once" {
  fault = Fault { kind: each(FaultKind.all), after: each(0..=changes_to_record), seed: each(0..3) }
  with_tool(() => {
    var model = copy start_shift().possible[0]
    step = Step.permit(:a, 9)
    _ = model.run(step)

    if run_with_fault(step, fault)?.exit_code != 0 { expect run_step(step).exit_code is 0 | 1 }
    power_loss()
    for read in all_reads { expect run_step(read) == model.run(read) }
    expect run_step(:add(:c)) == model.run(:add(:c))
  })
}

test "through a shift of failures, the register has what was confirmed, in that order" (seed: u32) {
  var rng = random.new(seed)
  with_tool(() => {
    var clerk = start_shift(), step = random_step(edit rng, clerk.possible[0])
    for _ in 0..40 {
      // After a failure, the clerk usually tries again, but may go on to something else.
      if clerk.got_answer() or rng.below(3) == 0 { step = random_step(edit rng, clerk.possible[0]) }

      if rng.below(4) == 0 {
        clerk.run(step)
      } else {
        after = rng.below(if rng.below(2) == 0 { changes_to_record } else { changes_to_recover })
        clerk.run_with(step, Fault {
          kind: FaultKind.all[rng.below(4)],
          after,
          seed: rng.below(100),
        })
      }
    }

    clerk.check_register()
  })
}

test "with a full disk after a crash, nothing unsafe is confirmed, or shown without a warning" {
  crash = Fault { kind: :kill, after: each(0..changes_to_record), seed: 0 }
  with_tool(() => {
    var clerk = start_shift()
    step = Step.correct(:a, 2, 20, again: false, is_dry_run: false)
    clerk.run_with(step, crash)
    set_disk_fault(:full, optional: true)

    shown = run_step(:list(:a))
    expect shown.exit_code == 0
    expect clerk.possible.any(model => {
      var same = copy model
      same.run(:list(:a)).stdout == shown.stdout
    })

    retry = run_step(step)
    if shown.stderr.contains("may not be safe") {
      expect retry.exit_code == 3
    } else {
      // An entry that wasn't safe yet is only made so by copying the log, and there's no room for
      // that.
      expect shown.stdout.contains("OVERLOAD") == (crash.after >= changes_to_log)
      clerk.observe(:list(:a), without_count_warning(shown))
    }

    clerk.observe(step, without_count_warning(retry))

    power_loss()
    set_disk_fault(:ok, optional: true)
    clerk.run(step)
    clerk.check_register()
  })
}

test "a clerk isn't told just to run a weighing with --again a second time" {
  with_tool(() => {
    _ = start_shift()
    step = Step.weigh(:a, 2, :low, again: true)
    outcome = run_with_fault(step, Fault { kind: :failing_disk, after: 5, seed: 0 })
      else panic("it wasn't killed")
    expect outcome.exit_code == 4
    if outcome.stderr.contains("so run the command again") { _ = run_step(step) }
    expect run_step(:list(:a)).stdout.count("2026-03-02 31") == 2
  })
}

const each_recording: List<Step> = [
  :add(:c),
  :permit(:a, 9),
  :tare(:a, 3, 22, again: false),
  :weigh(:a, 2, :high, again: false),
  :weigh(:a, 2, :high, again: true),
  :weigh(:a, 2, :low, again: true),
  :correct(:a, 2, 20, again: false, is_dry_run: false),
  :tare(:a, 3, 22, again: true),
  :correct(:a, 2, 20, again: true, is_dry_run: false),
  :withdraw(:a, 4, :typo, is_dry_run: false),
]

test "a clerk who does as a failed command says ends up with its entry just once" {
  step = each(each_recording)
  fault = Fault { kind: each(:one_error, :failing_disk), after: each(0..=changes_to_log), seed: 0 }
  with_tool(() => {
    var model = copy start_shift().possible[0]
    before = model.run(:list(:a))
    _ = model.run(step)

    outcome = run_with_fault(step, fault) else panic("it wasn't killed")
    runs_again = if outcome.exit_code != 4 {
      outcome.exit_code == 3
    } else if outcome.stderr.contains("so run the command again") {
      true
    } else {
      expect outcome.stderr.contains("only if `list` doesn't show it")
      run_step(:list(:a)) == before
    }

    if runs_again { _ = run_step(step) }
    power_loss()
    for read in all_reads { expect run_step(read) == model.run(read) }
  })
}
