// Gives a replay code to the trials that were cut off with no verdict. Their schedule can't be
// shortened, since any that stops early would match it. So it keeps every thread and every step,
// and is only regrouped.
import ./engine { Engine, is_code_for }
import ./freeze { frozen_threads }
import ./kernel { Kernel }
import ./outcome { Outcome }
import ./program { Program, compile }
import ./regroup { regroup }
import ./replay_code
import ./schedule { Schedule }
import ./scheduler
import ./script { Script, ThreadId }
import ./search { Group }

// `kernel` is where the schedule ends.
pub data CutOff { trials: Int, schedule: Schedule, code: Text, kernel: Kernel }

pub fn CutOff.new(script: Script, group: Group) -> CutOff {
  claim result.trials == group.trials
  claim replay_code.stands_for(script, result.code, result.schedule)
  claim if scheduler.run(script, result.schedule) returns run {
    run.outcome == :unfinished and run.steps == group.example.max_steps
  }

  program = compile(script)
  original = ending_of(script, program, group.example)
  schedule =
    regroup(script, group.example, candidate => ending_of(script, program, candidate) == original)

  var engine = Engine.new(script, program)
  run = engine.run(script, schedule)
  if run.outcome != :unfinished or run.steps != group.example.max_steps {
    panic("a cut-off trial's schedule isn't cut off")
  }

  CutOff {
    trials: group.trials,
    schedule,
    code: replay_code.encode(script, schedule),
    kernel: Engine.after(script, program, schedule).kernel(script),
  }
}

// What a regrouped schedule has to keep, so that a freeze that wasn't recognized isn't swapped for
// some other long run.
type Ending { outcome: Outcome, states: Set<ThreadState> }

// The copies of a thread have the same `start`. One that has finished has stopped at its end.
type ThreadState { start: u32, stopped_at: u32?, is_frozen: Bool }

fn ending_of(script: Script, program: Program?, schedule: Schedule) -> Ending {
  proved require is_code_for(program, script)

  engine = Engine.after(script, program, schedule)
  kernel = engine.kernel(script)
  frozen = Set.of(frozen_threads(script, kernel))
  var states = Set<ThreadState>()
  for index, thread in script.threads {
    can_run = kernel.obstacle(script, ThreadId(index)) is none
    stopped_at: u32? = if can_run { none } else { kernel.positions[index] }
    states.add(ThreadState {
      start: thread.start,
      stopped_at,
      is_frozen: frozen.has(ThreadId(index)),
    })
  }

  Ending { outcome: engine.outcome(script), states }
}
