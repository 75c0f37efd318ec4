// The simulated kernel. It knows what a step does and which threads are blocked, but doesn't choose
// among them.
import ./expression { ArithmeticError, Expression }
import ./outcome { Cause, FailureKind, Outcome }
import ./script { Script, Step, ThreadId, finished }

// What a thread that can't run is waiting for. One that has finished waits for ever.
pub type Obstacle = forever | counters | lock(u32) | event(u32)

// What a step means for the scheduler.
pub type Effect = quiet | clears(Obstacle) | yields

// All of a run's state is in four flat lists, so a reset only has to overwrite them.
pub type Kernel {
  pub readonly positions: List<u32>,  // This has each thread's next step.
  pub readonly memory: List<Int>,
  pub readonly holders: List<ThreadId?>,
  pub readonly signaled: List<Bool>,
}

pub fn Kernel.new(script: Script) -> Kernel {
  var kernel = Kernel {
    positions: List.filled(script.threads.size, finished),
    memory: List.filled(script.counters.size + script.local_count, 0),
    holders: List.filled(script.locks.size, none),
    signaled: List.filled(script.events.size, false),
  }

  kernel.reset(script)
  kernel
}

// Returns a kernel that's partway through a run.
pub fn Kernel.at(
  take positions: List<u32>,
  take memory: List<Int>,
  take holders: List<ThreadId?>,
  take signaled: List<Bool>,
) -> Kernel {
  Kernel { positions, memory, holders, signaled }
}

pub fn Kernel.reset(edit self, script: Script) {
  claim never allocates

  for index, thread in script.threads { @positions[index] = thread.start }
  for index, counter in script.counters { @memory[index] = counter.initial }
  @memory[script.counters.size..].fill(0)
  @holders.fill(none)
  @signaled.fill(false)
}

pub inline fn Kernel.next_step(self, script: Script, thread: ThreadId) -> read Step {
  from script

  script.steps[@positions[thread]]
}

pub spec fn Kernel.is_blocked(self, script: Script, thread: ThreadId) -> Bool {
  position = @positions.get(thread) else return true
  step = script.steps.get(position) else return true
  own = script.threads.get(thread) else return true
  match step.action {
    :end => true
    :acquire(lock) => @holders.get(lock) is some(some(_))
    :wait(event) => @signaled.get(event) == false
    :wait_until(condition) => is_false(condition, @memory, own.locals_at)
    else => false
  }
}

// A condition that can't be worked out isn't false. Its thread runs, and fails there.
fn is_false(condition: Expression, memory: [Int], locals_at: Size) -> Bool {
  (condition.value(memory, locals_at) == 0) catch _ { false }
}

// Returns what stops the thread from running, or none if it can run.
pub inline fn Kernel.obstacle(self, script: Script, thread: ThreadId) -> Obstacle? {
  require thread < script.threads.size
  claim (result is not none) == @is_blocked(script, thread)

  match @next_step(script, thread).action {
    :end => :forever
    :acquire(lock) if @holders[lock] is not none => :lock(lock)
    :wait(event) if not @signaled[event] => :event(event)
    :wait_until(condition) if is_false(condition, @memory, script.threads[thread].locals_at) =>
      :counters
    else => none
  }
}

// Runs the thread's next step. It fails with a Cause if that step shows a fault in the script.
pub inline fn Kernel.step(edit self, script: Script, thread: ThreadId) -> Effect {
  // This is the only way for a Scheduler to run a thread, so no caller can run a blocked one.
  proved require not @is_blocked(script, thread)

  // No thread loses a lock, or is moved on, by another thread's step.
  claim @holders.size == old @holders.size and @positions.size == old @positions.size
  claim every lock, holder in old @holders {
    if holder is some(other) and other != thread { @holders[lock] == holder }
  }

  claim every other, position in old @positions { other == thread or @positions[other] == position }

  step = @next_step(script, thread)
  locals_at = script.threads[thread].locals_at
  var effect = Effect.quiet, next = step.next
  match step.action {
    :end => panic("a thread that has finished is blocked")
    :assign(target, value) => {
      @memory[target.address(locals_at)] = @evaluate(value, locals_at, step.line)
      if target is :counter(index) and script.counters[index].is_watched {
        effect = :clears(:counters)
      }
    }
    :assert(condition) => @check(condition, locals_at, step.line)
    :branch(condition) => if @evaluate(condition, locals_at, step.line) == 0 {
      next = step.otherwise
    }
    :repeat(variable, times) => {
      edit passes = @memory[variable.address(locals_at)]
      if passes < times { passes += 1 } else { (passes, next) = (0, step.otherwise) }
    }
    :acquire(lock) => @holders[lock] = thread
    :release(lock) => {
      if @holders[lock] != thread { fail Cause { kind: :bad_release, lines: [step.line] } }
      @holders[lock] = none
      effect = :clears(:lock(lock))
    }
    :signal(event) => {
      @signaled[event] = true
      effect = :clears(:event(event))
    }
    :reset(event) => @signaled[event] = false
    :wait(event) => if script.events[event].is_automatic { @signaled[event] = false }
    :wait_until(condition) => _ = @evaluate(condition, locals_at, step.line)
    :yield => effect = :yields
  }

  @positions[thread] = next

  // A new cycle has to include the thread that just moved. Finding it now means that a thread which
  // runs for ever, such as a loading screen, can't hide it.
  if @lock_blocker(script, thread) is not none { @check_for_cycle(script, thread) }
  effect
}

inline fn Kernel.evaluate(self, expression: Expression, locals_at: Size, line: Int) -> Int {
  expression.value(@memory, locals_at) catch error {
    fail Cause { kind: kind_of(error), lines: [line] }
  }
}

table kind_of(error: ArithmeticError) -> FailureKind {
  :overflow         => :overflow
  :division_by_zero => :division_by_zero
}

inline fn Kernel.check(self, condition: Expression, locals_at: Size, line: Int) {
  if @evaluate(condition, locals_at, line) == 0 { fail Cause { kind: :assertion, lines: [line] } }
}

// Returns the holder of the lock that the thread is waiting for, if it's waiting for one.
pub inline fn Kernel.lock_blocker(self, script: Script, thread: ThreadId) -> ThreadId? {
  :acquire(lock) = @next_step(script, thread).action else return none
  @holders[lock]
}

fn Kernel.check_for_cycle(self, script: Script, start: ThreadId) {
  var waiter = start
  for length in 1..=script.locks.size {
    waiter = @lock_blocker(script, waiter) else return
    if waiter == start {
      fail @deadlock(script, :lock_cycle, @cycle(script, start, length))
    }
  }
}

fn Kernel.cycle(self, script: Script, start: ThreadId, length: Int) -> List<ThreadId> {
  var members: List<ThreadId> = [start]
  for index in 1..length {
    members.push(@lock_blocker(script, members[index - 1]) else panic("a cycle has no end"))
  }

  members
}

fn Kernel.deadlock(self, script: Script, kind: FailureKind, to_blame: [ThreadId]) -> Cause {
  var lines = to_blame.map(thread => @next_step(script, thread).line)
  lines.sort()
  lines.dedup()
  Cause { kind, lines }
}

// Judges a run that has stopped without a failed step. It looks at every thread in the script,
// whether or not the scheduler would have run it.
pub fn Kernel.verdict(self, script: Script) -> Outcome {
  // There's a verdict just when no thread can run, and never a pass with a thread left waiting.
  claim (result is not :unfinished) == every thread: ThreadId { @is_blocked(script, thread) }
  claim if result is :passed {
    every position in @positions { position == finished }
  }

  for thread in 0..script.threads.size {
    if @obstacle(script, ThreadId(thread)) is none { return :unfinished }
  }

  if @positions.any(position => position != finished) {
    return :failed(@deadlock(script, :stuck, @stuck_first(script)))
  }

  for final in script.final_checks {
    @check(final.condition, 0, final.line) catch cause { return :failed(cause) }
  }

  :passed
}

// Returns the threads that are to blame when none can run. One that's only queued for a lock behind
// another stuck thread isn't, since it could be anywhere without changing the cause.
fn Kernel.stuck_first(self, script: Script) -> List<ThreadId> {
  @unfinished_threads().filter(thread => {
    holder = @lock_blocker(script, thread) else return true
    @positions[holder] == finished
  })
}

pub fn Kernel.unfinished_threads(self) -> List<ThreadId> {
  var threads = List<ThreadId>()
  for thread, position in @positions {
    if position != finished { threads.push(ThreadId(thread)) }
  }

  threads
}
