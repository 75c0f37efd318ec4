// Scripts and helpers for the other modules' tests.
import ./parser
import ./schedule { Schedule, Slot }
import ./scheduler { Scheduler }
import ./script { Script, ThreadId }

// Reads a script that's written with a semicolon for each line break.
pub fn script_of(code: Str) -> Script { parser.parse(code.replace(";", "\n")) }

// Returns the thread that takes each step of the schedule.
pub fn threads_run(script: Script, schedule: Schedule) -> List<ThreadId> {
  var scheduler = Scheduler.following(script, schedule), threads = List<ThreadId>()
  scheduler.watch_until(script, schedule.max_steps, (thread, _, _) => threads.push(thread))
  threads
}

pub fn schedule_of(slots: [(ThreadId, Int?)], max_steps: Int) -> Schedule {
  Schedule { slots: slots.map(((thread, budget)) => Slot { thread, budget }), max_steps }
}
