// Runs trials and the schedules that shortening tries. A script that can be compiled gets a Runner,
// and any other gets the plain Scheduler.
import ./endings { is_ending }
import ./faithful { is_faithful }
import ./kernel { Kernel }
import ./outcome { Outcome }
import ./program { Program }
import ./race { has_one_run, is_run_of }
import ./run_queue { Rank }
import ./runner { Runner }
import ./schedule { Schedule, Slot }
import ./scheduler { Run, Scheduler }
import ./script { Script }
import ./world { World }

pub type Engine = compiled(Runner) | plain(Scheduler)

pub spec fn is_code_for(program: Program?, script: Script) -> Bool {
  if program is some(code) { is_faithful(code, script) }
}

pub spec fn Engine.serves(self, script: Script) -> Bool {
  match self {
    :compiled(runner) => runner.serves(script)
    :plain(plain) => plain.kernel.fits(script)
  }
}

// The run so far is one that the script allows. So no blocked thread has taken a step, and none of
// the steps, even those that were skipped, should have failed and didn't.
pub spec fn Engine.is_sound(self, script: Script) -> Bool {
  match self {
    :compiled(runner) => runner.is_sound(script)
    :plain(plain) => plain.is_sound(script)
  }
}

pub spec fn Engine.world(self) -> World {
  match self {
    :compiled(runner) => runner.world()
    :plain(plain) => plain.kernel.world()
  }
}

pub spec fn Engine.bears_out(self, script: Script, outcome: Outcome) -> Bool {
  @world().bears_out(script, @steps(), outcome) and is_ending(@world(), script, outcome)
}

pub fn Engine.new(script: Script, program: Program?) -> Engine {
  proved require is_code_for(program, script)
  claim result.serves(script)

  if program is some(code) { :compiled(Runner.new(code)) } else { :plain(Scheduler.new(script)) }
}

pub fn Engine.load(edit self, script: Script, slots: [Slot], eager_steps: Int, spare_ranks: Size) {
  claim if (old self).serves(script) { @is_sound(script) }

  match edit self {
    :compiled(runner) => runner.load(slots, eager_steps, spare_ranks)
    :plain(plain) => plain.load(script, slots, eager_steps, spare_ranks)
  }
}

pub fn Engine.run_until(edit self, script: Script, limit: Int) {
  claim if (old self).is_sound(script) { @is_sound(script) }

  match edit self {
    :compiled(runner) => runner.run_until(limit)
    :plain(plain) => plain.run_until(script, limit)
  }
}

pub fn Engine.demote(edit self, spare_rank: Rank) {
  claim every script: Script {
    if (old self).is_sound(script) { @is_sound(script) }
  }

  match edit self {
    :compiled(runner) => runner.demote(spare_rank)
    :plain(plain) => plain.demote(spare_rank)
  }
}

pub fn Engine.steps(self) -> Int {
  match self {
    :compiled(runner) => runner.steps()
    :plain(plain) => plain.steps
  }
}

pub fn Engine.outcome(self, script: Script) -> Outcome {
  claim if @is_sound(script) { @bears_out(script, result) }

  match self {
    :compiled(runner) => runner.outcome(script)
    :plain(plain) => plain.outcome(script)
  }
}

pub fn Engine.kernel(self, script: Script) -> Kernel {
  claim if @serves(script) { result.world() == @world() }

  match self {
    :compiled(runner) => runner.kernel(script)
    :plain(plain) => plain.kernel
  }
}

pub fn Engine.schedule(self) -> Schedule {
  match self {
    :compiled(runner) => runner.schedule()
    :plain(plain) => plain.schedule()
  }
}

pub fn Engine.run(edit self, script: Script, schedule: Schedule) -> Run {
  proved require @serves(script)
  claim @serves(script) and every slot in schedule.slots { slot.thread < script.threads.size }
  claim if scheduler.run(script, schedule) returns plain { result == plain }

  match edit self {
    :compiled(runner) => {
      run = runner.run(script, schedule)
      prove every other: Run {
        if is_run_of(script, schedule, other) { other == run }
      } by {
        has_one_run(script, schedule, run, other)
      }

      run
    }
    :plain(_) => scheduler.run(script, schedule)
  }
}
