// Finds the first step at which a freeze's cause holds, in a run that may be far too long to look
// at step by step.
//
// A cause can come and go, so it can't simply be searched for by halves. But a frozen thread stays
// frozen, so a line only ever goes from not yet being to blame, to being to blame, to having just
// threads that are queued for a frozen thread's lock. It may skip the second of those.
import ./engine { Engine }
import ./freeze { frozen_threads }
import ./kernel { Kernel }
import ./outcome { Cause }
import ./script { Script, ThreadId }

type Lines { to_blame: Set<Int>, queued: Set<Int> }

fn Lines.new(script: Script, engine: Engine) -> Lines {
  kernel = engine.kernel(script)
  frozen = frozen_threads(script, kernel)
  others = Set.of(frozen)
  queued = frozen.filter(thread => kernel.stuck_holder(script, others, thread) is not none)
  Lines {
    to_blame: lines_of(script, kernel, kernel.to_blame(script, frozen)),
    queued: lines_of(script, kernel, queued),
  }
}

fn lines_of(script: Script, kernel: Kernel, threads: [ThreadId]) -> Set<Int> {
  Set.of(threads.map(thread => kernel.next_step(script, thread).line))
}

// The cause can't hold until this does, and once this holds it always will.
fn Lines.are_ready_for(self, cause: Cause, unwanted: Set<Int>) -> Bool {
  cause.lines.all(line => @to_blame.has(line) or @queued.has(line))
    and not @to_blame.has_any(unwanted)
}

// Returns how many steps the run has taken when the cause first holds, if it does by `limit`.
pub fn onset(script: Script, take engine: Engine, limit: Int, cause: Cause) -> Int? {
  // Most of the schedules that shortening tries are no quicker, so the last step is tried first.
  var ended = copy engine
  ended.run_until(script, limit - 1)
  before_last = Lines.new(script, ended)
  ended.run_until(script, limit)
  last = Lines.new(script, ended)

  while not (engine.outcome(script) is :failed(found) and found == cause) {
    now = Lines.new(script, engine)
    unwanted = now.to_blame.difference(Set.of(cause.lines))
    if now.are_ready_for(cause, unwanted) or not last.are_ready_for(cause, unwanted) { return none }

    if before_last.are_ready_for(cause, unwanted) {
      engine.run_while(script, ended.steps(), later => {
        not Lines.new(script, later).are_ready_for(cause, unwanted)
      })

      engine.run_until(script, engine.steps() + 1)
    } else {
      engine = copy ended
    }
  }

  engine.steps()
}
