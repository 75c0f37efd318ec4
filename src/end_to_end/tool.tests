// Runs the real main on a simulated machine, for src/main.tests and the tests in this folder.
import server/scenarios { CommandResult, read_file, run_command }
import ../main

// Runs a command on a new machine, which has the script in a file called `game`.
pub fn command_on(script: Str, arguments: Str) -> CommandResult {
  var ended = CommandResult {}
  scenarios.run(main.main, autostart: false, files: [("game", script)], () => {
    ended = run_command(arguments)
    expect read_file("game") == script
  })

  ended
}

pub fn run_on(script: Str, options: Str = "") -> CommandResult {
  command_on(script, "run game {options}")
}

pub fn replay_on(script: Str, code: Str) -> CommandResult {
  command_on(script, "replay game {code}")
}

pub fn passed(output: Str) -> CommandResult { CommandResult { stdout: output } }
pub fn failed(output: Str) -> CommandResult { CommandResult { exit_code: 1, stdout: output } }
pub fn no_verdict(output: Str) -> CommandResult { CommandResult { exit_code: 3, stdout: output } }

pub fn refused(message: Str) -> CommandResult {
  CommandResult { exit_code: 2, stderr: "provoke: {message}\n" }
}

// This is the whole report of a run in which every trial passed.
pub fn all_passed(
  trials: Str = "10,000",
  seed: Int = 1,
  reversals: Int = 3,
  set: Str? = none,
) -> CommandResult {
  passed(
    "Ran {trials} trials with seed {seed}, and up to {reversals} reversals in each.\n"
      + (if set is some(values) { "Set {values}.\n" } else { "" })
      + "No trial failed. Trials only sample the possible schedules, so others may still fail.\n"
  )
}
