// The terms that the claims on `run` use. None of this runs.
part of commands

spec fn is_recording(command: Command) -> Bool {
  match command {
    :add(_, _) | :permit(_, _) | :tare(_, _, _, _) | :weigh(_, _, _, _) => true
    :correct(_, _, _, options) => not options.dry_run
    :withdraw(_, _, _, options) => not options.dry_run
    :list(_) | :report(_, _) => false
  }
}

// The entry is of the command's kind, and has its figures.
spec fn is_about(entry: Entry, command: Command) -> Bool {
  match command {
    :add(id, permitted) => entry == :wagon(id, permitted)
    :permit(id, permitted) => entry == :permit(id, permitted)
    :tare(wagon, date, weight, _) => entry == :tare(Reading { wagon, date, weight })
    :weigh(wagon, date, weight, _) => entry == :weighing(Reading { wagon, date, weight })
    :correct(wagon, date, weight, _) => entry == :correction(Reading { wagon, date, weight })
    :withdraw(wagon, target, reason, _) =>
      entry == :withdrawal(Withdrawal { wagon, target, reason })
    :list(_) | :report(_, _) => false
  }
}

spec fn has_again(command: Command) -> Bool {
  match command {
    :tare(_, _, _, options) => options.again
    :weigh(_, _, _, options) => options.again
    :correct(_, _, _, options) => options.again
    :add(_, _) | :permit(_, _) | :withdraw(_, _, _, _) | :list(_) | :report(_, _) => false
  }
}

spec fn may_repeat(command: Command) -> Bool {
  command is :weigh(_, _, _, _) and has_again(command)
}
