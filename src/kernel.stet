// The simulated kernel. It knows what a step does and which threads are blocked, but doesn't choose
// among them.
import ./cycles { is_in_cycle }
import ./endings {
  Fault, action_of, are_lines_of, blocker_of, cycle_from, cycle_of, fault_in, fault_of, is_cause,
  front_of, is_verdict, to_blame_among, unfinished_in,
}
import ./expression { ArithmeticError, Expression }
import ./freeze { frozen_threads }
import ./outcome { Cause, FailureKind, Outcome }
import ./script { Action, Script, Step, ThreadId, finished }
import ./world { World, value_of }

// What a thread that can't run is waiting for. One that has finished waits for ever.
pub type Obstacle = forever | condition(step: u32) | lock(u32) | event(u32)

// What a step means for the scheduler.
pub type Effect = quiet | clears(Obstacle) | writes(counter: u32) | yields

pub spec fn obstacle_of(world: World, script: Script, thread: ThreadId) -> Obstacle {
  match action_of(world, script, thread) {
    :acquire(lock) => :lock(lock)
    :wait(event) => :event(event)
    :wait_until(_) => :condition(world.positions.get(thread) else finished)
    else => :forever
  }
}

pub spec fn effect_of(script: Script, action: Action) -> Effect {
  match action {
    :assign(:counter(index), _) if script.counters.get(index)?.is_watched == true => :writes(index)
    :release(lock) => :clears(:lock(lock))
    :signal(event) => :clears(:event(event))
    :yield => :yields
    else => :quiet
  }
}

// All of a run's state is in four flat lists, so a reset only has to overwrite them.
pub type Kernel {
  pub readonly positions: List<u32>,  // This has each thread's next step.
  pub readonly memory: List<Int>,
  pub readonly holders: List<ThreadId?>,
  pub readonly signaled: List<Bool>,
}

pub spec fn Kernel.world(self) -> World {
  World { positions: @positions, memory: @memory, holders: @holders, signaled: @signaled }
}

pub spec fn Kernel.fits(self, script: Script) -> Bool {
  @positions.size == script.threads.size
    and @memory.size == script.counters.size + script.local_count
    and @holders.size == script.locks.size
    and @signaled.size == script.events.size
}

pub fn Kernel.new(script: Script) -> Kernel {
  claim result.fits(script)

  var kernel = Kernel {
    positions: List.filled(script.threads.size, finished),
    memory: List.filled(script.counters.size + script.local_count, 0),
    holders: List.filled(script.locks.size, none),
    signaled: List.filled(script.events.size, false),
  }

  kernel.reset(script)
  kernel
}

// Returns a kernel that's partway through a run.
pub fn Kernel.at(
  take positions: List<u32>,
  take memory: List<Int>,
  take holders: List<ThreadId?>,
  take signaled: List<Bool>,
) -> Kernel {
  claim result.world() == World { positions, memory, holders, signaled }

  Kernel { positions, memory, holders, signaled }
}

pub fn Kernel.reset(edit self, script: Script) {
  claim never allocates
  claim if (old self).fits(script) { @fits(script) and @world() == World.start(script) }

  for index, thread in script.threads { @positions[index] = thread.start }
  for index, counter in script.counters { @memory[index] = counter.initial }
  @memory[script.counters.size..].fill(0)
  @holders.fill(none)
  @signaled.fill(false)
}

pub inline fn Kernel.next_step(self, script: Script, thread: ThreadId) -> read Step {
  from script

  script.steps[@positions[thread]]
}

pub spec fn Kernel.is_blocked(self, script: Script, thread: ThreadId) -> Bool {
  endings.is_blocked(@world(), script, thread)
}

// A condition that can't be worked out isn't false. Its thread runs, and fails there.
fn is_false(condition: Expression, memory: [Int], locals_at: Size) -> Bool {
  claim result == (value_of(condition, memory, locals_at) == 0)

  (condition.value(memory, locals_at) == 0) catch _ { false }
}

// Returns what stops the thread from running, or none if it can run.
pub inline fn Kernel.obstacle(self, script: Script, thread: ThreadId) -> Obstacle? {
  require thread < script.threads.size
  claim (result is not none) == @is_blocked(script, thread)
  claim if result is some(obstacle) { obstacle == obstacle_of(@world(), script, thread) }

  match @next_step(script, thread).action {
    :end => :forever
    :acquire(lock) if @holders[lock] is not none => :lock(lock)
    :wait(event) if not @signaled[event] => :event(event)
    :wait_until(condition) if is_false(condition, @memory, script.threads[thread].locals_at) =>
      :condition(@positions[thread])
    else => none
  }
}

// Runs the thread's next step. It fails with a Cause if that step shows a fault in the script.
pub inline fn Kernel.step(edit self, script: Script, thread: ThreadId) -> Effect {
  // This is the only way for a Scheduler to run a thread, so no caller can run a blocked one.
  proved require not @is_blocked(script, thread)

  // It does what the script says. Only a cycle of locks is a failure that comes after the step.
  claim if fails cause and cause.kind != :lock_cycle {
    (old self).world().after(script, thread) is none and self == old self
  } else {
    (old self).fits(script) == false or (old self).world().after(script, thread) == @world()
  }

  claim if (old self).fits(script) { @fits(script) }

  // The scheduler is told which threads it may have woken.
  claim if succeeds {
    result == effect_of(script, action_of((old self).world(), script, thread))
  }

  // A failure has the right kind and lines, and a step that closes a cycle of locks always fails.
  claim if fails cause {
    is_cause(@world(), script, Fault { kind: cause.kind, thread }, cause)
      and (cause.kind == :lock_cycle or cause.kind == fault_of(@world(), script, thread))
  } else {
    cycle_of(@world(), script, thread) is none
  }

  // No thread loses a lock, or is moved on, by another thread's step. Unlike the claims above,
  // these would catch a mistake that `World.after` shared with the code.
  claim @holders.size == old @holders.size and @positions.size == old @positions.size
  claim every lock, holder in old @holders {
    if holder is some(other) and other != thread { @holders[lock] == holder }
  }

  claim every other, position in old @positions { other == thread or @positions[other] == position }

  // No cycle that the thread has just joined is missed. That adds that `cycle_of` looks far enough.
  claim every members: List<ThreadId> {
    if succeeds and @holders.size == script.locks.size {
      not is_in_cycle(@world(), script, thread, members)
    }
  } by {
    cycles.none_is_missed(@world(), script, thread, members)
  }

  step = @next_step(script, thread)
  locals_at = script.threads[thread].locals_at
  var effect = Effect.quiet, next = step.next
  match step.action {
    :end => panic("a thread that has finished is blocked")
    :assign(target, value) => {
      @memory[target.address(locals_at)] = @evaluate(value, locals_at, step.line)
      if target is :counter(index) and script.counters[index].is_watched { effect = :writes(index) }
    }
    :assert(condition) => @check(condition, locals_at, step.line)
    :branch(condition) => if @evaluate(condition, locals_at, step.line) == 0 {
      next = step.otherwise
    }
    :repeat(variable, times) => {
      edit passes = @memory[variable.address(locals_at)]
      if passes < times { passes += 1 } else { (passes, next) = (0, step.otherwise) }
    }
    :acquire(lock) => @holders[lock] = thread
    :release(lock) => {
      if @holders[lock] != thread { fail Cause { kind: :bad_release, lines: [step.line] } }
      @holders[lock] = none
      effect = :clears(:lock(lock))
    }
    :signal(event) => {
      @signaled[event] = true
      effect = :clears(:event(event))
    }
    :reset(event) => @signaled[event] = false
    :wait(event) => if script.events[event].is_automatic { @signaled[event] = false }
    :wait_until(condition) => _ = @evaluate(condition, locals_at, step.line)
    :yield => effect = :yields
  }

  @positions[thread] = next

  // A new cycle has to include the thread that just moved. Finding it now means that a thread which
  // runs for ever, such as a loading screen, can't hide it.
  if @lock_blocker(script, thread) is not none { @check_for_cycle(script, thread) }
  effect
}

inline fn Kernel.evaluate(self, expression: Expression, locals_at: Size, line: Int) -> Int {
  claim if fails cause {
    cause.kind == fault_in(expression, @memory, locals_at) and cause.lines == [line]
  }

  claim value_of(expression, @memory, locals_at) == if succeeds { some(result) } else { none }

  expression.value(@memory, locals_at) catch error {
    fail Cause { kind: kind_of(error), lines: [line] }
  }
}

table kind_of(error: ArithmeticError) -> FailureKind {
  :overflow         => :overflow
  :division_by_zero => :division_by_zero
}

inline fn Kernel.check(self, condition: Expression, locals_at: Size, line: Int) {
  if @evaluate(condition, locals_at, line) == 0 { fail Cause { kind: :assertion, lines: [line] } }
}

// Returns the holder of the lock that the thread is waiting for, if it's waiting for one.
pub inline fn Kernel.lock_blocker(self, script: Script, thread: ThreadId) -> ThreadId? {
  claim result == blocker_of(@world(), script, thread)

  :acquire(lock) = @next_step(script, thread).action else return none
  @holders[lock]
}

fn Kernel.check_for_cycle(self, script: Script, start: ThreadId) {
  claim if fails cause {
    is_cause(@world(), script, Fault { kind: :lock_cycle, thread: start }, cause)
  } else {
    cycle_of(@world(), script, start) is none
  }

  var waiter = start
  spec var chain: List<ThreadId> = [start]
  for passed in 0..script.locks.size {
    invariant chain.first() == start and chain.last() == waiter
    invariant cycle_of(@world(), script, start)
      == cycle_from(@world(), script, chain, script.locks.size - passed)

    waiter = @lock_blocker(script, waiter) else return
    if waiter == start { fail @deadlock(script, :lock_cycle, @cycle(script, start)) }
    spec chain = chain + [waiter]
  }
}

// Lists the members of a cycle that's known to exist.
fn Kernel.cycle(self, script: Script, start: ThreadId) -> List<ThreadId> {
  claim if cycle_of(@world(), script, start) is some(cycle) { result == cycle }

  var members: List<ThreadId> = [start]
  loop {
    invariant if cycle_of(@world(), script, start) is some(cycle) {
      cycle_from(@world(), script, members, script.locks.size + 1 - members.size) == cycle
    }

    holder = @lock_blocker(script, members[members.size - 1]) else panic("a cycle has no end")
    if holder == start { return members }
    members.push(holder)
  }
}

fn Kernel.deadlock(self, script: Script, kind: FailureKind, to_blame: [ThreadId]) -> Cause {
  claim result.kind == kind and are_lines_of(@world(), script, result.lines, to_blame)

  var lines = to_blame.map(thread => @next_step(script, thread).line)
  lines.sort()
  lines.dedup()
  Cause { kind, lines }
}

// Returns the first foreground thread that hasn't finished, from `start` on.
pub fn Kernel.first_awaited(self, script: Script, start: Size) -> Size? {
  claim if result is some(thread) { @world().awaits(script, thread) }
  claim every thread in start..(result else script.threads.size) {
    not @world().awaits(script, thread)
  }

  for thread in start..script.threads.size {
    if @positions[thread] != finished and not script.threads[thread].is_background { return thread }
  }

  none
}

pub fn Kernel.has_ended(self, script: Script) -> Bool {
  claim result == @world().has_ended(script)

  @first_awaited(script, 0) is none
}

// Judges a run that has stopped without a failed step. It looks at every thread in the script,
// whether or not the scheduler would have run it.
pub fn Kernel.verdict(self, script: Script) -> Outcome {
  claim is_verdict(@world(), script, result)

  if not @has_ended(script) {
    for thread in 0..script.threads.size {
      if @obstacle(script, ThreadId(thread)) is none { return @cut_off_verdict(script) }
    }

    return :failed(@deadlock(script, :stuck, @to_blame(script, @unfinished_threads())))
  }

  for final in script.final_checks {
    @check(final.condition, 0, final.line) catch cause { return :failed(cause) }
  }

  :passed
}

fn Kernel.cut_off_verdict(self, script: Script) -> Outcome {
  frozen = frozen_threads(script, self)
  if frozen.all(thread => script.threads[thread].is_background) { return :unfinished }
  :failed(@deadlock(script, :freeze, @to_blame(script, frozen)))
}

// Returns those of the stuck threads that are to blame. One that's only queued for another's lock
// isn't, since it could be anywhere without changing the cause. Waiting is normal for a background
// thread, so it's only to blame if a foreground one is queued behind it.
pub fn Kernel.to_blame(self, script: Script, stuck: [ThreadId]) -> List<ThreadId> {
  claim result == to_blame_among(@world(), script, stuck)

  others = Set.of(stuck)
  prove lists(stuck, others)

  // With no background thread stuck, the front of every queue counts, so none has to be followed.
  if not stuck.any(thread => script.threads[thread].is_background) {
    prove every thread in stuck {
      endings.is_to_blame(@world(), script, stuck, thread)
        == (@stuck_holder(script, others, thread) is none)
    }

    return stuck.filter(thread => @stuck_holder(script, others, thread) is none)
  }

  var fronts = Set<ThreadId>()
  for at, start in stuck {
    invariant every thread: ThreadId {
      fronts.has(thread) == any earlier in stuck[..at] {
        endings.is_foreground(script, earlier)
          and front_of(@world(), script, stuck, earlier, script.locks.size) == thread
      }
    }

    if script.threads[start].is_background { continue }
    if @front(script, others, start) is some(front) { fronts.add(front) }
  }

  prove every thread in stuck {
    endings.is_to_blame(@world(), script, stuck, thread) == fronts.has(thread)
  }

  stuck.filter(thread => fronts.has(thread))
}

// Returns the holder of the lock that the thread is queued for, if that holder is stuck.
pub fn Kernel.stuck_holder(
  self,
  script: Script,
  stuck: Set<ThreadId>,
  thread: ThreadId,
) -> ThreadId? {
  holder = try @lock_blocker(script, thread)
  if stuck.has(holder) { holder } else { none }
}

spec fn lists(listed: [ThreadId], threads: Set<ThreadId>) -> Bool {
  every thread: ThreadId { listed.has(thread) == threads.has(thread) }
}

// Follows the stuck holders from `start` to the last. There's none if they lead into a cycle.
fn Kernel.front(self, script: Script, stuck: Set<ThreadId>, start: ThreadId) -> ThreadId? {
  spec world = @world()
  spec locks = script.locks.size
  claim every listed: List<ThreadId> {
    if lists(listed, stuck) { result == front_of(world, script, listed, start, locks) }
  }

  var thread = start
  for passed in 0..script.locks.size + 1 {
    invariant every listed: List<ThreadId> {
      if lists(listed, stuck) {
        front_of(world, script, listed, start, locks)
          == if passed > locks {
            none
          } else {
            front_of(world, script, listed, thread, locks - passed)
          }
      }
    }

    thread = @stuck_holder(script, stuck, thread) else return thread
  }

  none
}

pub fn Kernel.unfinished_threads(self) -> List<ThreadId> {
  claim result == unfinished_in(@world())

  var threads = List<ThreadId>()
  for thread, position in @positions {
    if position != finished { threads.push(ThreadId(thread)) }
  }

  threads
}
