// Compares the command with a slow model of SPEC.md, which keeps only the entries and works out
// every answer from scratch. It shares no code with the program.
import random
import server/scenarios { CommandResult, power_loss, run_command }
import ./scenes { with_tool }

with scenarios

// With so few values, entries often share a date, and loads often land on the permitted load.
pub table ModelWagon | first_load: Int {
  a                  | 10
  b                  | 11
  c                  | 12
}

pub table Gross | kg: Int {
  light         | 20  // This is at or below every tare.
  empty         | 21
  low           | 31
  middle        | 32
  high          | 33
}

pub type Day = Int where 1 <= it <= 4
pub type TareWeight = Int where 20 <= it <= 22
pub type Load = Int where 9 <= it <= 12
pub type After = Int where 0 <= it <= 60
pub type Target = Int where 1 <= it <= 400
pub type ModelReason = typo | twice

pub type Step =
  | add(ModelWagon)
  | permit(ModelWagon, Load)
  | tare(ModelWagon, Day, TareWeight, again: Bool)
  | weigh(ModelWagon, Day, Gross, again: Bool)
  | correct(ModelWagon, Day, TareWeight, again: Bool, is_dry_run: Bool)
  | withdraw(ModelWagon, target: Target, ModelReason, is_dry_run: Bool)
  | list(ModelWagon)
  | report(ModelWagon?, After?)

pub fn Step.command(self) -> Text {
  match self {
    :add(wagon) => "add {wagon.name} {wagon.first_load}"
    :permit(wagon, kg) => "permit {wagon.name} {kg}"
    :tare(wagon, day, kg, again) => "tare {wagon.name} {date(day)} {kg} {flag("--again", again)}"
    :weigh(wagon, day, gross, again) =>
      "weigh {wagon.name} {date(day)} {gross.kg} {flag("--again", again)}"
    :correct(wagon, day, kg, again, is_dry_run) => "correct {wagon.name} {date(day)} {kg} {flag("--again", again)} {flag("--dry-run", is_dry_run)}"
    :withdraw(wagon, target, reason, is_dry_run) =>
      "withdraw {wagon.name} {target} {reason.name} {flag("--dry-run", is_dry_run)}"
    :list(wagon) => "list {wagon.name}"
    :report(only, after) => "report {only?.name else ""} {after.map(n => "--after {n}") else ""}"
  }
}

fn flag(name: Str, is_set: Bool) -> Text {
  if is_set { name } else { "" }
}

fn date(day: Int) -> Text { "2026-03-0{day}" }

// A wagon's own entry and a permit have day 0, and the permitted load as `kg`. A withdrawal has its
// target's day and weight.
type Kind = wagon | permit | tare | weighing | withdrawal(target: Int, ModelReason)
type Row { number: Int, kind: Kind, wagon: ModelWagon, day: Int, kg: Int }

pub type Model { log: List<Row> }
pub fn Model.new() -> Model { Model { log: [] } }

fn withdrawal_of(log: [Row], number: Int) -> Row? {
  log.first_where(row => row.kind is :withdrawal(target, _) and target == number)
}

// The standing ones, by date and then by entry.
fn rows_of(log: [Row], kind: Kind, wagon: ModelWagon) -> List<Row> {
  log
    .filter(row => row.kind == kind and row.wagon == wagon)
    .filter(row => withdrawal_of(log, row.number) is none)
    .sorted_by(row => (row.day, row.number))
}

fn latest_tare(log: [Row], wagon: ModelWagon, day: Int) -> Row? {
  rows_of(log, :tare, wagon).last_where(tare => tare.day <= day)
}

fn net_load(log: [Row], weighing: Row) -> Int {
  weighing.kg - (latest_tare(log, weighing.wagon, weighing.day) else panic("no tare")).kg
}

fn permitted_load(log: [Row], wagon: ModelWagon) -> Int {
  rows_of(log, :permit, wagon).last()?.kg else wagon.first_load
}

fn is_overloaded(log: [Row], weighing: Row) -> Bool {
  net_load(log, weighing) > permitted_load(log, weighing.wagon)
}

fn finding(net: Int, permitted: Int) -> Text {
  if net > permitted { return "OVERLOAD by {net - permitted} kg" }
  if net < 0 { "below tare" } else { "ok" }
}

const change_heading = "Weighing Date Old net New net Overload\n"

// `tare` is the weighing's tare afterward, or its last one if it was withdrawn.
type Change { tare: Int, cells: Text }

// A line for each finding that differs before and after an entry, whatever kind of entry it is.
fn changes(log: [Row], cause: Row) -> List<Change> {
  before = log[..cause.number - 1]
  after = log[..cause.number]
  var lines = List<Change>()
  for weighing in rows_of(before, :weighing, cause.wagon) {
    was = net_load(before, weighing)
    start = "{weighing.number} {date(weighing.day)} {was}"
    if withdrawal_of(after, weighing.number) is not none {
      if is_overloaded(before, weighing) {
        lines.push(Change { tare: weighing.kg - was, cells: "{start} - cleared" })
      }

      continue
    }

    now = net_load(after, weighing)
    if is_overloaded(before, weighing) == is_overloaded(after, weighing) { continue }
    change = if is_overloaded(after, weighing) { "RAISED" } else { "cleared" }
    lines.push(Change { tare: weighing.kg - now, cells: "{start} {now} {change}" })
  }

  lines
}

fn effects(log: [Row], cause: Row) -> Text {
  weighings = rows_of(log, :weighing, cause.wagon)
  reached = weighings.count(each => each.day >= cause.day)
  moved = weighings.count(each => net_load(log, each) != net_load(log[..log.size - 1], each))
  lines = changes(log, cause).map(change => "{change.cells}\n")
  "Weighings recomputed: {reached}, net loads changed: {moved}, findings changed: {lines.size}\n"
    + table_or("", change_heading, lines)
}

fn table_or(if_empty: Str, heading: Str, lines: [Text]) -> Text {
  if lines.is_empty() { if_empty } else { heading + lines.join("") }
}

fn listing(log: [Row], wagon: ModelWagon) -> Text {
  tares = rows_of(log, :tare, wagon).map(tare => {
    latest = (latest_tare(log, wagon, tare.day) else panic("no tare")).number
    note = if latest == tare.number { "" } else { " replaced by entry {latest}" }
    "{tare.number} {date(tare.day)} {tare.kg}{note}\n"
  })

  permitted = permitted_load(log, wagon)
  weighings = rows_of(log, :weighing, wagon).map(row => {
    net = net_load(log, row)
    "{row.number} {date(row.day)} {row.kg} {row.kg - net} {net} {finding(net, permitted)}\n"
  })

  var withdrawals = List<Text>()
  for row in log {
    if row.wagon == wagon and row.kind is :withdrawal(target, reason) {
      kind = if log[target - 1].kind == :tare { "tare" } else { "weighing" }
      withdrawals.push("{row.number} {target} {kind} {date(row.day)} {row.kg} {reason.name}\n")
    }
  }

  corrected = rows_of(log, :permit, wagon).last().map(row => " (corrected by entry {row.number})")
  "Wagon {wagon.name}, permitted load {permitted} kg{corrected else ""}\n\n"
    + table_or("No tares\n", "Entry From Tare\n", tares)
    + "\n"
    + table_or("No weighings\n", "Entry Date Gross Tare Net Finding\n", weighings)
    + table_or("", "\nEntry Withdrew Kind Date Weight Reason\n", withdrawals)
}

fn report(log: [Row], only: ModelWagon?, after: Int) -> Text {
  var lines = List<Text>()
  for row in log[min(after, log.size)..] {
    if row.wagon != (only else row.wagon) { continue }
    for change in changes(log, row) {
      start =
        "{row.number} {row.wagon.name} {if row.kind is :permit { "-" } else { date(row.day) }}"
      lines.push(
        if row.kind is :withdrawal(target, _) {
          "{start} {change.tare} {change.cells}, entry {target} withdrawn\n"
        } else if row.kind is :permit {
          "{start} {change.tare} {change.cells}, permitted load {row.kg} kg\n"
        } else {
          "{start} {row.kg} {change.cells}\n"
        }
      )
    }
  }

  table_or("No findings changed\n", "Correction Wagon Effective Tare {change_heading}", lines)
}

type Refused { reason: Text }

fn check_wagon(log: [Row], wagon: ModelWagon) {
  if rows_of(log, :wagon, wagon).is_empty() {
    fail Refused { reason: "that wagon isn't in the register" }
  }
}

fn check_is_new(earlier: Row?, day: Int, kg: Int, advice: Str) {
  if earlier is some(row) and row.day == day and row.kg == kg {
    fail Refused { reason: "that's already recorded, as entry {row.number}{advice}" }
  }
}

fn check_not_withdrawn(log: [Row], kind: Kind, wagon: ModelWagon, day: Int, kg: Int) {
  for row in reverse log {
    :withdrawal(number, _) = row.kind else continue
    if log[number - 1] == Row { number, kind, wagon, day, kg } {
      fail Refused {
        reason: "those figures were withdrawn, by entry {row.number}. If they're right after all, add --again",
      }
    }
  }
}

// Returns the entry that a withdrawal names, if it may be withdrawn.
fn check_target(log: [Row], wagon: ModelWagon, number: Int) -> Row {
  target = log.first_where(
    row => row.number == number and row.wagon == wagon and row.kind is :weighing | :tare
  )
    else fail Refused {
      reason: "that entry isn't one of the wagon's weighings, tares or corrections",
    }

  if withdrawal_of(log, number) is some(earlier) {
    fail Refused { reason: "that's already withdrawn, by entry {earlier.number}" }
  }

  others = log.filter(row => row.number != number)
  for weighing in rows_of(others, :weighing, wagon) {
    if latest_tare(others, wagon, weighing.day) is none {
      fail Refused {
        reason: "the weighing in entry {weighing.number} would have no tare, so first record one with `correct`",
      }
    }
  }

  target
}

// What's printed for the withdrawal that ends the log.
fn describe_withdrawal(log: [Row], target: Row) -> Text {
  if target.kind is :tare {
    return "tare {target.kg} kg from {date(target.day)}\n{effects(log, log[log.size - 1])}"
  }

  was_overloaded = is_overloaded(log[..log.size - 1], target)
  "gross {target.kg} kg on {date(target.day)}{if was_overloaded { ", overload cleared" } else { "" }}\n"
}

// Carries out a step, and returns what it prints.
fn Model.carry_out(edit self, step: Step) -> Text {
  number = @log.size + 1
  match step {
    :add(wagon) => {
      if not rows_of(@log, :wagon, wagon).is_empty() {
        fail Refused { reason: "that wagon is already in the register" }
      }

      @log.push(Row { number, kind: :wagon, wagon, day: 0, kg: wagon.first_load })
      "Recorded entry {number}: wagon {wagon.name}, permitted load {wagon.first_load} kg\n"
    }
    :permit(wagon, kg) => {
      check_wagon(@log, wagon)
      was = permitted_load(@log, wagon)
      if kg == was {
        fail Refused { reason: "that's already the wagon's permitted load" }
      }

      @log.push(Row { number, kind: :permit, wagon, day: 0, kg })
      "Recorded entry {number}: wagon {wagon.name}, permitted load corrected from {was} kg to {kg} kg\n"
    }
    :tare(wagon, day, kg, again) => {
      check_wagon(@log, wagon)
      check_is_new(latest_tare(@log, wagon, day), day, kg, "")
      if not again { check_not_withdrawn(@log, :tare, wagon, day, kg) }
      if rows_of(@log, :weighing, wagon).any(row => row.day >= day) {
        fail Refused {
          reason: "the wagon has weighings on or after that date, so record this tare with `correct`",
        }
      }

      @log.push(Row { number, kind: :tare, wagon, day, kg })
      "Recorded entry {number}: wagon {wagon.name}, tare {kg} kg from {date(day)}\n"
    }
    :weigh(wagon, day, gross, again) => {
      check_wagon(@log, wagon)
      advice = ". If it's a second weighing with the same result, add --again"
      if not again {
        for row in reverse rows_of(@log, :weighing, wagon) {
          check_is_new(row, day, gross.kg, advice)
        }

        check_not_withdrawn(@log, :weighing, wagon, day, gross.kg)
      }

      tare = latest_tare(@log, wagon, day) else fail Refused {
        reason: "the wagon has no tare on or before that date, so record one first",
      }

      @log.push(Row { number, kind: :weighing, wagon, day, kg: gross.kg })
      net = gross.kg - tare.kg
      "Recorded entry {number}: wagon {wagon.name} on {date(day)}, gross {gross.kg} kg, "
        + "tare {tare.kg} kg, net {net} kg, {finding(net, permitted_load(@log, wagon))}\n"
    }
    :correct(wagon, day, kg, again, is_dry_run) => {
      check_wagon(@log, wagon)
      advice = ". `report` shows any findings that it changed"
      check_is_new(latest_tare(@log, wagon, day), day, kg, advice)
      if not again { check_not_withdrawn(@log, :tare, wagon, day, kg) }
      row = Row { number, kind: :tare, wagon, day, kg }
      shown = effects(@log + [row], row)
      if not is_dry_run { @log.push(row) }
      start = if is_dry_run { "Dry run, nothing recorded" } else { "Recorded entry {number}" }
      "{start}: wagon {wagon.name}, tare corrected to {kg} kg from {date(day)}\n{shown}"
    }
    :withdraw(wagon, entry, reason, is_dry_run) => {
      check_wagon(@log, wagon)
      target = check_target(@log, wagon, entry)
      row = Row { ..target, number, kind: :withdrawal(entry, reason) }
      shown = describe_withdrawal(@log + [row], target)
      if not is_dry_run { @log.push(row) }
      start = if is_dry_run { "Dry run, nothing recorded" } else { "Recorded entry {number}" }
      "{start}: wagon {wagon.name}, entry {entry} withdrawn, {shown}"
    }
    :list(wagon) => {
      check_wagon(@log, wagon)
      listing(@log, wagon)
    }
    :report(only, after) => {
      if only is some(wagon) { check_wagon(@log, wagon) }
      report(@log, only, after else 0)
    }
  }
}

pub fn Model.run(edit self, step: Step) -> CommandResult {
  stdout = @carry_out(step) catch e {
    return CommandResult { exit_code: 1, stderr: "wagons: {e.reason}\n" }
  }

  CommandResult { stdout }
}

// Runs the real command. Its tables get one space between cells, as the model's have, and the log's
// own notes on how it was created or recovered are left out.
pub fn run_step(step: Step) -> CommandResult {
  outcome = run_command(step.command())
  CommandResult {
    exit_code: outcome.exit_code,
    stdout: outcome.stdout.split('\n').map(line => line.words().list().join(" ")).join("\n"),
    stderr: outcome.stderr.split('\n').filter(line => not line.starts_with("journal: ")).join("\n"),
  }
}

// Between them, these show all that a register holds.
pub const all_reads: List<Step> = [:list(:a), :list(:b), :list(:c), :report(none, none)]

// Returns all that was printed. Wagons a and b are added first, and c only if a step adds it.
fn compare_with_model(steps: [Step]) -> Text {
  var model = Model(), printed = ""
  for step in [Step.add(:a), :add(:b)] + steps {
    outcome = run_step(step)
    expect outcome == model.run(step)
    printed.add(outcome.stdout + outcome.stderr)
  }

  power_loss()
  for step in all_reads { expect run_step(step) == model.run(step) }
  printed
}

// Most of these steps are accepted after the model's entries, and change something.
pub fn random_step(edit rng: random.Rng, model: Model) -> Step {
  wagon: ModelWagon = if rng.below(10) == 0 { :c } else { ModelWagon.all[rng.below(2)] }
  day = 1 + rng.below(4)
  match rng.below(29) {
    0 => :add(wagon)
    1..=3 => :tare(wagon, day, 20 + rng.below(3), again: rng.below(2) == 0)
    4..=10 => :weigh(wagon, day, Gross.all[rng.below(5)], again: rng.below(3) == 0)
    11..=16 => :correct(
      wagon,
      day,
      20 + rng.below(3),
      again: rng.below(2) == 0,
      is_dry_run: rng.below(4) == 0,
    )
    17 => :list(wagon)
    18..=22 => {
      // Most old tares have been replaced, so it's the recent ones that change findings.
      reach = if rng.below(2) == 0 { model.log.size } else { min(model.log.size, 4) }
      target = model.log.size + 1 - rng.below(reach + 1)
      owner = if rng.below(8) == 0 { wagon } else { model.log.get(target - 1)?.wagon else wagon }
      :withdraw(owner, target, ModelReason.all[rng.below(2)], is_dry_run: rng.below(4) == 0)
    }
    23..=24 => :permit(wagon, 9 + rng.below(4))
    25..=26 =>
      :withdraw(wagon, latest_tare(model.log, wagon, day)?.number else 1, :typo, is_dry_run: false)
    else => :report(
      if rng.below(2) == 0 { none } else { wagon },
      if rng.below(3) == 0 { none } else { rng.below(61) },
    )
  }
}

test "the command agrees with the model" (steps: List<Step>) {
  with_tool(() => _ = compare_with_model(steps))
}

test "the command agrees with the model over a long shift" {
  var rng = random.new(each(1, 2, 3)), steps = List<Step>(), model = Model()
  for step in [Step.add(:a), :add(:b)] { _ = model.run(step) }
  for _ in 0..300 {
    step = random_step(edit rng, model)
    _ = model.run(step)
    steps.push(step)
  }

  with_tool(() => {
    printed = compare_with_model(steps)

    // The shift is only a good test if it reaches these.
    expect run_step(:report(none, none)).stdout.lines().size > 11
    for words in ["RAISED", "cleared", "below tare", "net 0 kg", "Dry run", "result, add --again"] {
      expect printed.contains(words)
    }

    for words in [
      "overload cleared",
      "- cleared",
      "RAISED, entry",
      "already withdrawn",
      "figures were withdrawn",
      "isn't one of",
      "RAISED, permitted",
      "cleared, permitted",
      "already the wagon's",
      "(corrected by",
    ] {
      expect printed.contains(words)
    }
  })
}
