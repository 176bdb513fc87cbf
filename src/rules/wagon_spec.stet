// The terms that a wagon's claims use. None of this runs.
part of wagon

// All of the wagon's weighings, tares and withdrawn entries were recorded before that entry.
pub spec fn Wagon.is_older_than(self, entry: EntryNumber) -> Bool {
  every tare in @tares.all { tare.entry < entry }
    and every weighing in @weighings { weighing.entry < entry }
    and every each in @withdrawn { each.target.entry() < entry }
}

// Weighings go by date, and those of one date in the order that they were confirmed.
pub spec fn comes_before(a: Weighing, b: Weighing) -> Bool {
  a.date < b.date or (a.date == b.date and a.entry < b.entry)
}

// The permitted load is the same, and comes from the same entry.
pub spec fn has_same_load(was: Wagon, now: Wagon) -> Bool {
  now.permitted == was.permitted and now.latest_permit == was.latest_permit
}

// No weighing is lost, what the weighbridge recorded isn't altered, and a weighing that's withdrawn
// or is from before that date isn't touched at all.
spec fn keeps_weighings(date: Date, was: [Weighing], now: [Weighing]) -> Bool {
  now.size == was.size and every i, before in was {
    after = now[i]
    after.entry == before.entry
      and after.date == before.date
      and after.gross == before.gross
      and after.is_withdrawn == before.is_withdrawn
      and (is_reached(date, before) or after == before)
  }
}

spec fn is_reached(date: Date, weighing: Weighing) -> Bool {
  weighing.date >= date and not weighing.is_withdrawn
}

// The wagon has gained just that tare.
pub spec fn is_tare_added(tare: Tare, was: Wagon, now: Wagon) -> Bool {
  has_same_load(was, now)
    and now.withdrawn == was.withdrawn
    and keeps_weighings(tare.date, was.weighings, now.weighings)
    and every each: Tare {
      now.tares.all.has(each) == (each == tare or was.tares.all.has(each))
    }
}

// The list has some of the weighings, once each and in order, as they were and as they are now.
spec fn are_pairs(list: [Recomputed], was: [Weighing], now: [Weighing]) -> Bool {
  now.size == was.size
    and every each in list {
      any i, before in was { each.before == before and each.after == now[i] }
    }
    and every i in 0..list.size {
      every j in i + 1..list.size { comes_before(list[i].before, list[j].before) }
    }
}

// The list has just the standing weighings from that date on.
pub spec fn is_recomputed_from(date: Date, list: [Recomputed], was: Wagon, now: Wagon) -> Bool {
  opaque
  are_pairs(list, was.weighings, now.weighings)
    and every each in list { is_reached(date, each.before) }
    and every i, before in was.weighings {
      if is_reached(date, before) { list.has(Recomputed { before, after: now.weighings[i] }) }
    }
}

// The list has just the weighings whose findings differ.
pub spec fn are_changes(list: [FindingChange], was: Wagon, now: Wagon) -> Bool {
  are_pairs(list, was.weighings, now.weighings)
    and every each in list { each.before.is_overloaded != each.after.is_overloaded }
    and every i, before in was.weighings {
      after = now.weighings[i]
      if before.is_overloaded != after.is_overloaded { list.has(Recomputed { before, after }) }
    }
}

// The same, while a loop is under way. Only the findings before `at` differ so far.
spec fn are_changes_up_to(
  at: Int,
  list: [FindingChange],
  was: [Weighing],
  now: [Weighing],
) -> Bool {
  now.size == was.size
    and 0 <= at <= was.size
    and are_pairs(list, was[..at], now[..at])
    and every i, before in was {
      after = now[i]
      if before.is_overloaded != after.is_overloaded { list.has(Recomputed { before, after }) }
    }
}

// `after` has the figures of `before`, and the net load and finding that those tares give them.
spec fn is_reassessed(
  before: Weighing,
  after: Weighing,
  tares: [Tare],
  permitted: Kilograms,
) -> Bool {
  is_in_force(tares, after.tare, before.date)
    and after == assess(before.entry, before.date, before.gross, after.tare, permitted)
}

pub spec fn Wagon.is_standing(self, recorded: Recorded) -> Bool {
  match recorded {
    :weighing(weighing) => @weighings.has(weighing) and not weighing.is_withdrawn
    :tare(tare) => @tares.all.has(tare)
  }
}

// Without that tare, the weighing would be left standing with none in force.
pub spec fn Wagon.needs(self, weighing: Weighing, tare: Tare) -> Bool {
  not weighing.is_withdrawn
    and every other in @tares.all { other == tare or other.date > weighing.date }
}

pub spec fn Wagon.can_withdraw(self, target: Recorded) -> Bool {
  @is_standing(target)
    and if target is :tare(tare) {
      every weighing in @weighings { not @needs(weighing, tare) }
    }
}

// The wagon has lost just that entry, and has a note of it.
pub spec fn is_withdrawn_from(withdrawn: Withdrawn, was: Wagon, now: Wagon) -> Bool {
  has_same_load(was, now)
    and now.withdrawn == was.withdrawn + [withdrawn]
    and is_taken_out(withdrawn.target, was, now)
}

spec fn is_taken_out(target: Recorded, was: Wagon, now: Wagon) -> Bool {
  match target {
    :weighing(weighing) => now.tares == was.tares
      and now.weighings.size <= was.weighings.size
      and every i, before in was.weighings {
        if before == weighing {
          i >= now.weighings.size or now.weighings[i] == struck_out(weighing)
        } else if i < now.weighings.size {
          now.weighings[i] == before
        } else {
          before.is_withdrawn
        }
      }
    :tare(tare) => keeps_weighings(tare.date, was.weighings, now.weighings) and every each: Tare {
      now.tares.all.has(each) == (each != tare and was.tares.all.has(each))
    }
  }
}

pub spec fn struck_out(weighing: Weighing) -> Weighing {
  Weighing { ..weighing, is_overloaded: false, is_withdrawn: true }
}

// The list has just the findings that withdrawing the target raised or cleared.
pub spec fn are_changes_by(
  target: Recorded,
  list: [FindingChange],
  was: Wagon,
  now: Wagon,
) -> Bool {
  match target {
    :weighing(before) => if before.is_overloaded {
      list == [Recomputed { before, after: struck_out(before) }]
    } else {
      list.size == 0
    }
    :tare(_) => are_changes(list, was, now)
  }
}

// The wagon has that permitted load from that entry, and nothing else differs but its findings.
pub spec fn is_permit_applied(
  entry: EntryNumber,
  permitted: Kilograms,
  was: Wagon,
  now: Wagon,
) -> Bool {
  now.permitted == permitted
    and now.latest_permit == entry
    and now.tares == was.tares
    and now.withdrawn == was.withdrawn
    and now.weighings.size == was.weighings.size
    and every i, before in was.weighings {
      now.weighings[i] == Weighing { ..before, is_overloaded: now.weighings[i].is_overloaded }
    }
}

// The wagon now has just those tares, which reach no weighing from before that date.
spec fn is_given_tares(tares: TareHistory, date: Date, was: Wagon, now: Wagon) -> Bool {
  has_same_load(was, now)
    and keeps_weighings(date, was.weighings, now.weighings)
    and every each: Tare { now.tares.all.has(each) == tares.all.has(each) }
}

// The list is in order, and has each standing weighing from that date on.
spec fn has_all_reached(date: Date, list: [Recomputed], was: [Weighing], now: [Weighing]) -> Bool {
  are_pairs(list, was, now) and every i, before in was {
    if is_reached(date, before) { list.has(Recomputed { before, after: now[i] }) }
  }
}
