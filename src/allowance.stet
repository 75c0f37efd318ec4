// Decides how many runs shortening may try before it gives up. It isn't timed, so that every
// machine gets the same result.
//
// **Reports depend on these exact numbers.** Where shortening gives up decides which schedule and
// replay code are printed. So "work" is a fixed measure, and not what a run really costs. It has to
// stay as it is even when an engine gets faster.
import ./schedule { Schedule }
import ./scheduler { Scheduler }
import ./script { Script }

const total_work = 20_000_000
const fewest_runs = 300  // This many are allowed, however much work each is.

// Returns the number of runs that are allowed for a schedule that takes this many steps.
pub fn runs_allowed(script: Script, schedule: Schedule, steps: Int) -> Int {
  // Measuring takes every step, so it's left out if the steps alone settle the answer.
  enough = total_work / fewest_runs
  if steps >= enough { return fewest_runs }
  max(fewest_runs, total_work / work_of(script, schedule, enough))
}

// A run's work is its threads, plus its steps, plus each time that a thread is found to be blocked.
// This stops counting once there's `enough`.
//
// A write to a counter that any `wait until` names counts as waking every `wait until`. A real run
// wakes fewer, but the schedules that shortening tries may write other counters than this one does.
fn work_of(script: Script, schedule: Schedule, enough: Int) -> Int {
  var scheduler = Scheduler.following(script, schedule)
  loop {
    steps = scheduler.steps
    var wakes = false
    scheduler.watch_until(script, min(steps + 1, schedule.max_steps), (_, step, _) => {
      wakes = step.action is :assign(:counter(index), _) and script.counters[index].is_watched
    })

    work = script.threads.size + scheduler.steps + scheduler.blocks
    if scheduler.steps == steps or work >= enough { return work }
    if wakes { scheduler.wake_every_wait_until() }
  }
}
