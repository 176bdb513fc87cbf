// Helpers for the tests that run the real main on a simulated machine.
import server/scenarios { CommandResult, run_command }
import ./main

pub fn with_tool(scene: fn()) { scenarios.run(main.main, autostart: false, scene) }

// Runs a command that has to succeed, and returns what it printed.
pub fn succeed(command: Str) -> Text {
  outcome = run_command(command)
  expect outcome.exit_code == 0
  outcome.stdout
}

pub fn refused(message: Str) -> CommandResult {
  CommandResult { exit_code: 1, stderr: "wagons: {message}\n" }
}

// Wagon A may carry 60 t, has a tare of 20 t from March 1, and was weighed on the 10th and 20th.
pub fn with_yard(scene: fn()) {
  with_tool(() => {
    _ = succeed("add A 60000")
    _ = succeed("tare A 2026-03-01 20000")
    _ = succeed("weigh A 2026-03-10 80000")
    _ = succeed("weigh A 2026-03-20 80200")
    scene()
  })
}
