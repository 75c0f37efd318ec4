// Runs trials, the schedules that shortening tries and those that are printed. A script that has
// been compiled gets a Runner, and any other gets the plain Scheduler.
import ./endings { is_ending }
import ./faithful { is_faithful }
import ./kernel { Kernel }
import ./outcome { Outcome }
import ./program { Program }
import ./race { has_one_run, is_run_of }
import ./run_queue { Rank }
import ./runner { Runner }
import ./schedule { Schedule, Slot }
import ./scheduler { Run, Scheduler }
import ./script { Script, Step, ThreadId }
import ./world { World }

pub type Engine = compiled(Runner) | plain(Scheduler)

pub spec fn is_code_for(program: Program?, script: Script) -> Bool {
  if program is some(code) { is_faithful(code, script) }
}

pub spec fn Engine.serves(self, script: Script) -> Bool {
  match self {
    :compiled(runner) => runner.serves(script)
    :plain(plain) => plain.kernel.fits(script)
  }
}

// The run so far is one that the script allows. So no blocked thread has taken a step, and none of
// the steps, even those that were skipped, should have failed and didn't.
pub spec fn Engine.is_sound(self, script: Script) -> Bool {
  match self {
    :compiled(runner) => runner.is_sound(script)
    :plain(plain) => plain.is_sound(script)
  }
}

pub spec fn Engine.world(self) -> World {
  match self {
    :compiled(runner) => runner.world()
    :plain(plain) => plain.kernel.world()
  }
}

pub fn Engine.new(script: Script, program: Program?) -> Engine {
  proved require is_code_for(program, script)
  claim result.serves(script)

  if program is some(code) { :compiled(Runner.new(code)) } else { :plain(Scheduler.new(script)) }
}

// Returns an Engine that's at the start of the schedule.
pub fn Engine.following(script: Script, program: Program?, schedule: Schedule) -> Engine {
  proved require is_code_for(program, script)

  var engine = Engine.new(script, program)
  engine.load(script, schedule.by_rank(), schedule.eager_steps)
  engine
}

// Returns one that has followed it to its end.
pub fn Engine.after(script: Script, program: Program?, schedule: Schedule) -> Engine {
  proved require is_code_for(program, script)

  var engine = Engine.following(script, program, schedule)
  engine.run_until(script, schedule.max_steps)
  engine
}

pub fn Engine.load(edit self, script: Script, by_rank: [Slot?], eager_steps: Int) {
  claim if (old self).serves(script) { @is_sound(script) }

  match edit self {
    :compiled(runner) => runner.load(by_rank, eager_steps)
    :plain(plain) => plain.load(script, by_rank, eager_steps)
  }
}

pub fn Engine.run_until(edit self, script: Script, limit: Int) {
  claim if (old self).is_sound(script) { @is_sound(script) }

  match edit self {
    :compiled(runner) => runner.run_until(limit)
    :plain(plain) => plain.run_until(script, limit)
  }
}

// Does the same, and shows each step to `watch`, with the kernel as that step left it.
pub fn Engine.watch_until(
  edit self,
  script: Script,
  limit: Int,
  watch: fn(ThreadId, Step, Kernel),
) {
  match edit self {
    :compiled(runner) => while runner.steps() < limit {
      (before, tally) = (runner.kernel(script), runner.tally())
      runner.run_until(runner.steps() + 1)
      [thread] = movers(tally, runner.tally()) else return
      watch(thread, before.next_step(script, thread), runner.kernel(script))
    }
    :plain(plain) => plain.watch_until(script, limit, watch)
  }
}

// Goes on for as long as `holds` stays true, in a run that has at least `limit` steps. Once it's
// false it has to stay so, since this searches by halves in order to let a Runner skip.
pub fn Engine.run_while(edit self, script: Script, limit: Int, holds: fn(Engine) -> Bool) {
  var earliest = @steps(), latest = limit
  while earliest < latest {
    middle = latest - (latest - earliest) / 2
    var ahead = copy self
    ahead.run_until(script, middle)
    if holds(ahead) { (self, earliest) = (ahead, middle) } else { latest = middle - 1 }
  }
}

pub fn Engine.demote(edit self, spare_rank: Rank) {
  claim every script: Script {
    if (old self).is_sound(script) { @is_sound(script) }
  }

  match edit self {
    :compiled(runner) => runner.demote(spare_rank)
    :plain(plain) => plain.demote(spare_rank)
  }
}

pub fn Engine.steps(self) -> Int {
  match self {
    :compiled(runner) => runner.steps()
    :plain(plain) => plain.steps
  }
}

// Returns how many steps each thread has taken.
pub fn Engine.tally(self) -> List<Int> {
  match self {
    :compiled(runner) => runner.tally()
    :plain(plain) => plain.tally()
  }
}

// Returns the threads that took a step between two tallies.
pub fn movers(before: [Int], after: [Int]) -> List<ThreadId> {
  var threads = List<ThreadId>()
  for thread, steps in before {
    if after[thread] != steps { threads.push(ThreadId(thread)) }
  }

  threads
}

pub fn Engine.outcome(self, script: Script) -> Outcome {
  claim if @is_sound(script) { is_ending(@world(), script, @steps(), result) }

  match self {
    :compiled(runner) => runner.outcome(script)
    :plain(plain) => plain.outcome(script)
  }
}

pub fn Engine.kernel(self, script: Script) -> Kernel {
  claim if @serves(script) { result.world() == @world() }

  match self {
    :compiled(runner) => runner.kernel(script)
    :plain(plain) => plain.kernel
  }
}

pub fn Engine.schedule(self) -> Schedule {
  match self {
    :compiled(runner) => runner.schedule()
    :plain(plain) => plain.schedule()
  }
}

pub fn Engine.run(edit self, script: Script, schedule: Schedule) -> Run {
  proved require @serves(script)
  claim @serves(script) and every slot in schedule.slots { slot.thread < script.threads.size }
  claim if scheduler.run(script, schedule) returns plain { result == plain }

  match edit self {
    :compiled(runner) => {
      run = runner.run(script, schedule)
      prove every other: Run {
        if is_run_of(script, schedule, other) { other == run }
      } by {
        has_one_run(script, schedule, run, other)
      }

      run
    }
    :plain(_) => scheduler.run(script, schedule)
  }
}
