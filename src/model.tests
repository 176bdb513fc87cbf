// Compares the command with a slow model of SPEC.md, which keeps only the entries and works out
// every answer from scratch. It shares no code with the program.
import random
import server/scenarios { power_loss, run_command }
import ./scenes { succeed, with_tool }

with scenarios

// With so few values, entries often share a date, and loads often land on the permitted load.
table ModelWagon | permitted: Int {
  a              | 10
  b              | 11
}

type Day = Int where 1 <= it <= 4
type Extra = Int where 0 <= it <= 2
type Kind = tare | weigh | correct
type Step { kind: Kind, wagon: ModelWagon, day: Day, extra: Extra }

fn Step.weight(self) -> Int {
  if @kind is :weigh { 31 + @extra } else { 20 + @extra }
}

fn Step.date(self) -> Text { "2026-03-0{@day}" }

// The wagons are entries 1 and 2, and the steps follow them.
fn entry_number(index: Int) -> Int { index + 3 }

fn latest_tare(log: [Step], wagon: ModelWagon, day: Day) -> Step? {
  var latest: Step? = none
  for step in log {
    if step.kind is :weigh or step.wagon != wagon or step.day > day { continue }
    if step.day >= (latest?.day else 0) { latest = step }
  }

  latest
}

fn net_load(log: [Step], weighing: Step) -> Int {
  weighing.weight()
    - (latest_tare(log, weighing.wagon, weighing.day) else panic("no tare")).weight()
}

// A wagon's weighings by date, each with its entry number.
fn weighings_of(log: [Step], wagon: ModelWagon) -> List<(Int, Step)> {
  var found = List<(Int, Step)>()
  for day in 1..=4 {
    for index, step in log {
      if step.kind is :weigh and step.wagon == wagon and step.day == day {
        found.push((entry_number(index), step))
      }
    }
  }

  found
}

fn is_accepted(log: [Step], step: Step) -> Bool {
  tare = latest_tare(log, step.wagon, step.day)
  is_repeat = tare is some(same) and same.day == step.day and same.extra == step.extra
  match step.kind {
    :weigh => tare is not none
    :correct => not is_repeat
    :tare => not is_repeat and weighings_of(log, step.wagon).all(each => each.1.day < step.day)
  }
}

fn expected_weighings(log: [Step], wagon: ModelWagon) -> List<Text> {
  weighings_of(log, wagon).map(((number, step)) => {
    net = net_load(log, step)
    finding = if net > wagon.permitted { "OVERLOAD by {net - wagon.permitted} kg" } else { "ok" }
    "{number} {step.date()} {step.weight()} {step.weight() - net} {net} {finding}"
  })
}

// Whatever kind an entry is, any finding that differs before and after it has to be reported.
fn expected_report(log: [Step]) -> List<Text> {
  var lines = List<Text>()
  for index, step in log {
    for (number, weighing) in weighings_of(log[..index], step.wagon) {
      was = net_load(log[..index], weighing)
      now = net_load(log[..index + 1], weighing)
      if (was > step.wagon.permitted) == (now > step.wagon.permitted) { continue }
      change = if now > step.wagon.permitted { "RAISED" } else { "cleared" }
      cause = "{entry_number(index)} {step.wagon.name} {step.date()} {step.weight()}"
      lines.push("{cause} {number} {weighing.date()} {was} {now} {change}")
    }
  }

  lines
}

// The rows of the last table that a command prints, with one space between cells.
fn printed_rows(command: Str) -> List<Text> {
  lines = succeed(command).lines().map(line => line.words().list().join(" "))
  heading = if lines.find_last_where(line => line.is_empty()) is some(gap) { gap + 1 } else { 0 }
  copy lines[heading + 1..]
}

fn compare_with_model(steps: [Step]) {
  for wagon in ModelWagon.all { _ = succeed("add {wagon.name} {wagon.permitted}") }

  var log = List<Step>()
  for step in steps {
    again = if step.kind is :weigh { "--again" } else { "" }
    outcome =
      run_command("{step.kind.name} {step.wagon.name} {step.date()} {step.weight()} {again}")
    expect outcome.exit_code == if is_accepted(log, step) { 0 } else { 1 }
    if is_accepted(log, step) { log.push(step) }
  }

  power_loss()
  expect printed_rows("report") == expected_report(log)
  for wagon in ModelWagon.all {
    expect printed_rows("list {wagon.name}") == expected_weighings(log, wagon)
  }
}

test "the command agrees with the model" (steps: List<Step>) {
  with_tool(() => compare_with_model(steps))
}

test "the command agrees with the model over a long shift" {
  var rng = random.new(each(1, 2, 3)), steps = List<Step>()
  for _ in 0..120 {
    kind = Kind.all[rng.below(3)]
    steps.push(Step {
      kind,
      wagon: ModelWagon.all[rng.below(2)],
      day: 1 + rng.below(4),
      extra: rng.below(3),
    })
  }

  with_tool(() => {
    compare_with_model(steps)
    expect printed_rows("report").size > 10
  })
}
