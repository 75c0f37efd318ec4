// provoke run SCRIPT
// provoke replay SCRIPT CODE
import cli
import io
import system
import ./line { ScriptError }
import ./outcome { Outcome }
import ./parser
import ./presets { BadPreset }
import ./replay_code { BadCode, Replay }
import ./report { Report }
import ./schedule { Schedule }
import ./scheduler
import ./script { Script }
import ./search
import ./search_settings { Count, Settings, Steps, default_max_steps }
import ./transcript

// Looks for races in a script of a game's threads.
type Command =
  | run(script: cli.File, RunOptions)     // try many schedules, and report each cause of failure
  | replay(script: cli.File, code: Text)  // show every step of the schedule in a replay code

data RunOptions {
  trials: Count = 10_000,                // how many schedules to try
  reversals: u8 = 3,                     // the most demotions to plan in one trial
  max_steps: Count = default_max_steps,  // cut a trial off after this many steps
  ignore_yields: Steps?,                 // ignore yields for at most this many steps (0 is never)
  seed: u64 = 1,                         // another seed tries other schedules
  set: List<cli.AnyText>,                // start a counter at this value
}

Command is cli.Cli
RunOptions is cli.Cli { trials as "-n --trials", set as "--set NAME=VALUE" }

const bad_input = 2
const lost_output = 101
const closed_pipe = 141  // This is what a shell shows for a program that SIGPIPE ends.

table exit_code(outcome: Outcome) -> u8 {
  :passed     => 0
  :failed(_)  => 1
  :unfinished => 3
}

fn run(file: Path, options: RunOptions) -> Outcome {
  // The trials are of the script with every `--set` applied, and so is the report.
  claim before search.search(searched, _) {
    any presets.apply(declared, given) returned script {
      script == searched
        and parser.parse(_) returned declared
        and given.size == options.set.size
        and every at, option in options.set { given[at] == presets.parse(option.text()) }
    }
  }

  claim before Report.new(script, _, _) { search.search(script, _) returned _ }
  claim before Report.print(_, script, _) { search.search(script, _) returned _ }

  RunOptions { trials, reversals, max_steps, ignore_yields, seed, set } = options
  given = set.map(option => presets.parse(option.text()))
  script = presets.apply(parser.parse(io.read_text(file)), given)
  settings = Settings { trials, max_reversals: reversals, max_steps, seed, ignore_yields }
  report = Report.new(script, settings, search.search(script, settings))
  report.print(script, line => Console.print(line))
  report.outcome()
}

fn replay(file: Path, code: Str) -> Outcome {
  claim if succeeds {
    any parser.parse(_) returned declared {
      every script: Script, schedule: Schedule {
        if script.is_preset_from(declared) and replay_code.stands_for(script, code, schedule) {
          result == scheduler.run(script, schedule).outcome
        }
      }
    }
  }

  Replay { script, schedule } = replay_code.decode(parser.parse(io.read_text(file)), code)
  transcript.print_presets(script, line => Console.print(line))
  transcript.print_steps(script, schedule, :full, line => Console.print(line))
  transcript.print_ending(script, schedule, :full, line => Console.print(line))
  outcome = scheduler.run(script, schedule).outcome
  Console.print("Result: {transcript.headline(script, outcome)}")
  outcome
}

// `--set jobs 16` is refused for its stray operand, but the mistake to name is the missing `=`.
fn report_usage(error: cli.Error) -> u8 {
  if error.reason is not :too_many { return cli.report(error) }

  var follows_set = false
  for word in Env.args() {
    given: Str? = if follows_set { word } else { word.strip_prefix("--set=") }
    if given is some(option) {
      _ = presets.parse(option) catch bad { return refuse(bad.message()) }
    }

    follows_set = word == "--set"
  }

  cli.report(error)
}

fn refuse(message: Str) -> u8 {
  io.report(bad_input, "provoke: {system.unquoted_line(message)}")
}

fn carry_out_command() -> u8 {
  command = cli.read<Command>("provoke") catch error { return report_usage(error) }
  outcome = match command {
    :run(script, options) => run(script.path(), options)
    :replay(script, code) => replay(script.path(), code)
  } catch error {
    message: Text = match error {
      io.Error(reason) => "{reason}"
      ScriptError(mistake) => "line {mistake.line}: {mistake.message}"
      BadPreset(bad) => bad.message()
      BadCode(_) => "that replay code is mistyped, or was made for a different script"
    }

    return refuse(message)
  }

  exit_code(outcome)
}

fn main() -> u8 {
  // An exit code of 0, 1 or 3 means that all of the output was written.
  claim if result is 0 | 1 | 3 { Stdout.flush returned :done }
  claim before Console.print(_) { Stdout.flush never called }
  claim before Console.line(_) { Stdout.flush never called }
  claim never uses Stdout except [Console.print, Console.line, Stdout.flush]

  code = carry_out_command()
  match Stdout.flush() {
    :done => code
    :failed(:closed) => closed_pipe
    :failed(_) => io.report(lost_output, "The program couldn't write its standard output.")
  }
}
