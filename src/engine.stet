// Runs trials and the schedules that shortening tries. A script that can be compiled gets a Runner,
// and any other gets the plain Scheduler.
import ./kernel { Kernel }
import ./outcome { Outcome }
import ./program { Program }
import ./run_queue { Rank }
import ./runner { Runner }
import ./schedule { Schedule, Slot }
import ./scheduler { Run, Scheduler }
import ./script { Script }

pub type Engine = compiled(Runner) | plain(Scheduler)

pub fn Engine.new(script: Script, program: Program?) -> Engine {
  if program is some(code) { :compiled(Runner.new(code)) } else { :plain(Scheduler.new(script)) }
}

pub fn Engine.load(edit self, script: Script, slots: [Slot], eager_steps: Int, spare_ranks: Size) {
  match edit self {
    :compiled(runner) => runner.load(slots, eager_steps, spare_ranks)
    :plain(plain) => plain.load(script, slots, eager_steps, spare_ranks)
  }
}

pub fn Engine.run_until(edit self, script: Script, limit: Int) {
  match edit self {
    :compiled(runner) => runner.run_until(limit)
    :plain(plain) => plain.run_until(script, limit)
  }
}

pub fn Engine.demote(edit self, spare_rank: Rank) {
  match edit self {
    :compiled(runner) => runner.demote(spare_rank)
    :plain(plain) => plain.demote(spare_rank)
  }
}

pub fn Engine.steps(self) -> Int {
  match self {
    :compiled(runner) => runner.steps()
    :plain(plain) => plain.steps
  }
}

pub fn Engine.outcome(self, script: Script) -> Outcome {
  match self {
    :compiled(runner) => runner.outcome(script)
    :plain(plain) => plain.outcome(script)
  }
}

pub fn Engine.kernel(self, script: Script) -> Kernel {
  match self {
    :compiled(runner) => runner.kernel(script)
    :plain(plain) => plain.kernel
  }
}

pub fn Engine.schedule(self) -> Schedule {
  match self {
    :compiled(runner) => runner.schedule()
    :plain(plain) => plain.schedule()
  }
}

// The script has to be the one that the engine was made for.
pub fn Engine.run(edit self, script: Script, schedule: Schedule) -> Run {
  tested claim result == scheduler.run(script, schedule)

  match edit self {
    :compiled(runner) => runner.run(script, schedule)
    :plain(_) => scheduler.run(script, schedule)
  }
}
