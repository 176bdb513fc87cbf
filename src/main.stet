// The clerk's command. It reads the command line, carries it out and prints the outcome.
must only panic explicitly

import cli
import io
import rules/register { Refusal }
import storage/store_error { StoreError }
import ./command_line { Options }
import ./commands
import ./errors

fn main() -> u8 {
  options = cli.read<Options>("wagons") catch e { return cli.report(e) }
  folder: Path = if options.register is some(named) { named.path() } else { "register" }
  text = commands.run(folder, options.command) catch e {
    return match e {
      Refusal(refusal) => errors.report_refusal(refusal, options.command)
      StoreError(problem) => errors.report_store_error(problem, options)
    }
  }

  io.with_stdout(add => add(text)) catch e { return errors.report_lost_output(e) }

  0
}
