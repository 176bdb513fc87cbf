// The terms that the register's claims use, and two proofs about them. None of this runs.
part of register

// What the rules ask of each kind of entry.
spec fn is_allowed(register: Register, entry: Entry) -> Bool {
  match entry {
    :wagon(id, _) => not register.wagons.has(id)
    :tare(reading) => register.wagons.get(reading.wagon) is some(wagon)
      and wagon.weighings.all(weighing => weighing.is_withdrawn or weighing.date < reading.date)
    :weighing(reading) => register.wagons.get(reading.wagon) is some(wagon)
      and wagon.tares.all.any(tare => tare.date <= reading.date)
    :correction(reading) => register.wagons.has(reading.wagon)
    :withdrawal(withdrawal) => register.wagons.get(withdrawal.wagon) is some(wagon)
      and any target: Recorded {
        target.entry() == withdrawal.target and wagon.can_withdraw(target)
      }
    :permit(id, permitted) =>
      register.wagons.get(id) is some(wagon) and wagon.permitted != permitted
  }
}

spec fn is_named(register: Register, withdrawal: Withdrawal, target: Recorded) -> Bool {
  register.wagons.get(withdrawal.wagon) is some(wagon)
    and wagon.is_standing(target)
    and target.entry() == withdrawal.target
}

// The entry with that number has the same wagon, date and weight, and hasn't been replaced or
// withdrawn.
spec fn already_says(register: Register, entry: Entry, number: EntryNumber) -> Bool {
  register.wagons.get(entry.wagon_id()) is some(wagon) and match entry {
    :wagon(_, _) | :withdrawal(_) | :permit(_, _) => false
    :weighing(reading) => any each in wagon.weighings {
      each.entry == number
        and each.date == reading.date
        and each.gross == reading.weight
        and not each.is_withdrawn
    }
    :tare(reading) | :correction(reading) =>
      is_in_force(wagon.tares.all, tare_of(reading, number), reading.date)
  }
}

// The withdrawal with that number took back an entry with the same wagon, date and weight. A tare
// and a correction count as one kind of entry, and a weighing as another.
pub spec fn Register.has_withdrawn(self, entry: Entry, number: EntryNumber) -> Bool {
  @wagons.get(entry.wagon_id()) is some(wagon) and any each in wagon.withdrawn {
    each.by == number and match each.target {
      :weighing(was) =>
        entry == :weighing(Reading { wagon: entry.wagon_id(), date: was.date, weight: was.gross })
      :tare(was) => {
        reading = Reading { wagon: entry.wagon_id(), date: was.date, weight: was.weight }
        entry == :tare(reading) or entry == :correction(reading)
      }
    }
  }
}

// The wagon has an entry of that kind, number, date and weight, standing or withdrawn.
spec fn is_listed(wagon: Wagon, recorded: Recorded) -> Bool {
  match recorded {
    :tare(tare) => wagon.tares.all.has(tare)
      or any each in wagon.withdrawn { each.target == recorded }
    :weighing(weighing) => any each in wagon.weighings {
      not each.is_withdrawn and has_figures_of(each, weighing)
    }
      or any each in wagon.withdrawn {
        each.target is :weighing(kept) and has_figures_of(kept, weighing)
      }
  }
}

spec fn has_figures_of(a: Weighing, b: Weighing) -> Bool {
  a.entry == b.entry and a.date == b.date and a.gross == b.gross
}

spec fn is_new(wagon: Wagon, permitted: Kilograms) -> Bool {
  wagon.permitted == permitted
    and wagon.latest_permit is none
    and wagon.weighings.is_empty()
    and wagon.tares.all.is_empty()
    and wagon.withdrawn.is_empty()
}

// What an entry does to a wagon that's already in the register.
spec fn is_applied(entry: Entry, number: EntryNumber, was: Wagon, now: Wagon) -> Bool {
  match entry {
    :wagon(_, _) => false
    :tare(reading) =>
      is_tare_added(tare_of(reading, number), was, now) and now.weighings == was.weighings
    :correction(reading) => is_tare_added(tare_of(reading, number), was, now)
    :permit(_, permitted) => is_permit_applied(number, permitted, was, now)
    :withdrawal(withdrawal) => now.withdrawn.last() is some(withdrawn)
      and withdrawn.by == number
      and withdrawn.reason == withdrawal.reason
      and withdrawn.target.entry() == withdrawal.target
      and was.is_standing(withdrawn.target)
      and is_withdrawn_from(withdrawn, was, now)
    :weighing(reading) => has_same_load(was, now)
      and now.tares == was.tares
      and now.withdrawn == was.withdrawn
      and any added in now.weighings {
        added.entry == number
          and added.date == reading.date
          and added.gross == reading.weight
          and not added.is_withdrawn
          and is_permutation(now.weighings, was.weighings + [added])
      }
  }
}

// It shows what the wagon's latest withdrawal took back and recomputed.
spec fn is_preview_of(preview: WithdrawalPreview, was: Wagon, now: Wagon) -> Bool {
  now.withdrawn.last() is some(withdrawn) and match preview {
    :weighing(weighing) => withdrawn.target == :weighing(weighing)
    :tare(tare, recomputed) =>
      withdrawn.target == :tare(tare) and is_recomputed_from(tare.date, recomputed, was, now)
  }
}

// A report goes by cause, oldest first, and then by weighing.
spec fn is_in_order(report: [ReportLine]) -> Bool {
  every i in 0..report.size {
    every j in i + 1..report.size {
      report[i].cause.entry() < report[j].cause.entry()
        or (report[i].cause == report[j].cause
          and comes_before(report[i].change.before, report[j].change.before))
    }
  }
}

// The lines are just those that the register's latest entry has to add to the report.
spec fn is_reported(entry: Entry, lines: [ReportLine], was: Register, now: Register) -> Bool {
  id = entry.wagon_id()
  before = was.wagons.get(id) else return entry is :wagon(_, _) and lines.size == 0
  after = now.wagons.get(id) else return false
  match entry {
    :wagon(_, _) | :tare(_) | :weighing(_) => lines.size == 0
    :correction(reading) =>
      is_report_of(lines, id, :correction(tare_of(reading, now.entry_count)), before, after)
    :withdrawal(_) => is_report_of_withdrawal(lines, id, before, after)
    :permit(_, permitted) =>
      is_report_of(lines, id, :permit(now.entry_count, permitted), before, after)
  }
}

// The report has every finding that differs between `was` and `now`, once each and in order, and
// nothing else.
spec fn is_report_of(
  report: [ReportLine],
  id: WagonId,
  cause: Cause,
  was: Wagon,
  now: Wagon,
) -> Bool {
  was.weighings.size == now.weighings.size
    and is_in_order(report)
    and every i, before in was.weighings {
      if before.is_overloaded != now.weighings[i].is_overloaded {
        any line in report {
          line.change.before == before and line.change.after == now.weighings[i]
        }
      }
    }
    and every line in report {
      line.wagon == id
        and line.cause == cause
        and line.change.before.is_overloaded != line.change.after.is_overloaded
        and any i, before in was.weighings {
          line.change.before == before and line.change.after == now.weighings[i]
        }
    }
}

// The same, for the wagon's latest withdrawal. If that's of a weighing, no other has changed.
spec fn is_report_of_withdrawal(report: [ReportLine], id: WagonId, was: Wagon, now: Wagon) -> Bool {
  withdrawn = now.withdrawn.last() else return false
  cause = Cause.withdrawal(withdrawn.by, withdrawn.target.entry(), withdrawn.target.date())
  match withdrawn.target {
    :weighing(before) => if before.is_overloaded {
      report == [
        ReportLine { wagon: id, cause, change: Recomputed { before, after: struck_out(before) } },
      ]
    } else {
      report.size == 0
    }
    :tare(_) => is_report_of(report, id, cause, was, now)
  }
}

// Turning a tare away as a repeat never leaves a load wrong, since adding it would change none.
pub proof fn repeat_changes_no_load(register: Register, reading: Reading, was: Wagon, now: Wagon) {
  require register.repeated_entry(:correction(reading)) is not none
  require register.wagons.get(reading.wagon) == was
  require is_tare_added(tare_of(reading, register.next_entry()), was, now)
  claim every i, before in was.weighings { now.weighings[i].net == before.net }
}

// Whatever the entry is, nothing that a wagon had vanishes or has its figures altered.
pub proof fn nothing_vanishes(
  entry: Entry,
  number: EntryNumber,
  was: Wagon,
  now: Wagon,
  had: Recorded,
) {
  require is_applied(entry, number, was, now)
  require is_listed(was, had)
  claim is_listed(now, had)
}
