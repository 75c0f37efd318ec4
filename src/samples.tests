// Scripts and helpers for the other modules' tests.
import ./outcome { Outcome }
import ./parser
import ./program { Program, compile }
import ./runner { Runner }
import ./schedule { Schedule, Slot }
import ./scheduler { Scheduler }
import ./script { Script, ThreadId }

// Reads a script that's written with a semicolon for each line break.
pub fn script_of(code: Str) -> Script { parser.parse(code.replace(";", "\n")) }

// A test that calls this runs once with each kind of engine.
pub fn each_program(script: Script) -> Program? {
  if each(true, false) { compile(script) } else { none }
}

// Returns the thread that takes each step of the schedule.
pub fn threads_run(script: Script, schedule: Schedule) -> List<ThreadId> {
  var scheduler = Scheduler.following(script, schedule), threads = List<ThreadId>()
  scheduler.watch_until(script, schedule.max_steps, (thread, _, _) => threads.push(thread))
  threads
}

pub fn schedule_of(slots: [(ThreadId, Int?)], max_steps: Int) -> Schedule {
  Schedule { slots: slots.map(((thread, budget)) => Slot { thread, budget }), max_steps }
}

// Returns how each of the schedules ends on one Runner, and checks its state against a Scheduler's.
pub fn compare(script: Script, schedules: [Schedule]) -> List<Outcome> {
  compiled = compile(script) else panic("the script is too large")
  var runner = Runner.new(compiled), outcomes = List<Outcome>()
  for schedule in schedules {
    var plain = Scheduler.following(script, schedule)
    plain.run_until(script, schedule.max_steps)
    run = runner.run(script, schedule)
    expect (run, runner.kernel(script)) == (scheduler.run(script, schedule), plain.kernel)
    outcomes.push(run.outcome)
  }

  outcomes
}
