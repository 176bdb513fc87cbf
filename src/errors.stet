// What the clerk is told when a command fails, and the exit code.
import io
import system
import rules/register { Refusal }
import storage/count
import storage/store_error { StoreError }
import ./command_line { Command, Options }

table Exit        | code: u8 {
  refused         | 1  // 2 is for a mistake in the command line.
  storage_failed  | 3
  outcome_unknown | 4
  output_lost     | 5
}

fn stop(exit: Exit, message: Str) -> u8 {
  io.report(exit.code, "wagons: {system.unquoted_line(message)}")
}

pub fn report_refusal(refusal: Refusal, command: Command) -> u8 {
  message: Text = match refusal {
    :wagon_exists => "that wagon is already in the register"
    :unknown_wagon => "that wagon isn't in the register"
    :no_tare_in_force => "the wagon has no tare on or before that date, so record one first"
    :tare_is_late =>
      "the wagon has weighings on or after that date, so record this tare with `correct`"
    :unknown_target => "that entry isn't one of the wagon's weighings, tares or corrections"
    :already_withdrawn(by) => "that's already withdrawn, by entry {by}"
    :tare_is_needed(weighing) =>
      "the weighing in entry {weighing} would have no tare, so first record one with `correct`"
    :already_permitted => "that's already the wagon's permitted load"
    :already_recorded(earlier) =>
      "that's already recorded, as entry {earlier}{repeat_advice(command)}"
    :figures_withdrawn(by) =>
      "those figures were withdrawn, by entry {by}. If they're right after all, add --again"
  }

  stop(:refused, message)
}

table repeat_advice(command: Command) -> Str {
  :weigh(_, _, _, _)   => ". If it's a second weighing with the same result, add --again"
  :correct(_, _, _, _) => ". `report` shows any findings that it changed"
  else                 => ""
}

pub fn report_store_error(problem: StoreError, options: Options) -> u8 {
  folder = options.register?.text() else "register"
  match problem {
    :no_register =>
      stop(:storage_failed, "there's no register in \"{folder}\". Adding a wagon starts one")
    :damaged => stop(
      :storage_failed,
      "the register in \"{folder}\" is damaged. Keep its files as they are, and restore a backup",
    )
    :entries_lost(left, confirmed) => stop(
      :storage_failed,
      "the register in \"{folder}\" has only {left} of its {confirmed} entries. Restore a backup, "
        + "or remove its file \"{count.file_name}\" to go on without the rest",
    )
    :cannot_open(cause) => stop(:storage_failed, "the register can't be opened: {cause}")
    :not_saved(cause) => stop(:storage_failed, "nothing was recorded: {cause}")
    :maybe_saved(cause) => stop(
      :outcome_unknown,
      "the entry may have been recorded, so {retry_advice(options.command)}: {cause}",
    )
  }
}

// On a weighing, --again turns off the check that makes it safe to run a command twice.
fn retry_advice(command: Command) -> Str {
  if command is :weigh(_, _, _, options) and options.again {
    "once the disk works, run the command again only if `list` doesn't show it"
  } else {
    "run the command again to be sure"
  }
}

pub fn report_lost_output(cause: io.Error) -> u8 {
  stop(:output_lost, "the command was carried out, but its output was lost: {cause}")
}
