// When a thread is blocked, and how a run ends. None of this is compiled.
//
// The engines claim two things of an outcome. `is_ending` says that it's true, and `is_outcome`
// that it's the only one that a given run can have. Both use `is_verdict` if no step failed.
import ./alive { is_alive }
import ./expression { Expression }
import ./outcome { Cause, FailureKind, Outcome }
import ./script { Action, Script, ThreadId, finished }
import ./world { World, is_true, value_of }

pub spec fn action_of(world: World, script: Script, thread: ThreadId) -> Action {
  position = world.positions.get(thread) else return :end
  script.steps.get(position)?.action else :end
}

pub spec fn line_of(world: World, script: Script, thread: ThreadId) -> Int {
  position = world.positions.get(thread) else return 0
  script.steps.get(position)?.line else 0
}

pub spec fn is_blocked(world: World, script: Script, thread: ThreadId) -> Bool {
  own = script.threads.get(thread) else return true
  match action_of(world, script, thread) {
    :end => true
    :acquire(lock) => world.holders.get(lock) is some(some(_))
    :wait(event) => world.signaled.get(event) == false
    :wait_until(condition) => value_of(condition, world.memory, own.locals_at) == 0
    else => false
  }
}

// So a run that's reached has never had a step from a blocked thread.
pub proof fn blocked_thread_has_no_step(world: World, script: Script, thread: ThreadId) {
  require is_blocked(world, script, thread)
  claim world.after(script, thread) is none
}

// Returns why an expression has no value. The first part to go wrong counts.
pub spec fn error_of(expression: Expression, memory: [Int], locals_at: Int) -> FailureKind {
  claim result is :overflow | :division_by_zero

  :binary(operator, left, right) = expression else return :overflow
  if value_of(left, memory, locals_at) is none { return error_of(left, memory, locals_at) }
  divisor = value_of(right, memory, locals_at) else return error_of(right, memory, locals_at)
  if operator is :divide | :remainder and divisor == 0 { :division_by_zero } else { :overflow }
}

// Returns why a step with this expression fails, if it does.
pub spec fn fault_in(expression: Expression, memory: [Int], locals_at: Int) -> FailureKind {
  if value_of(expression, memory, locals_at) is none {
    error_of(expression, memory, locals_at)
  } else {
    :assertion
  }
}

// Returns why the thread's next step fails, if it does.
pub spec fn fault_of(world: World, script: Script, thread: ThreadId) -> FailureKind {
  match action_of(world, script, thread) {
    :assign(_, value) | :assert(value) | :branch(value) | :wait_until(value) =>
      fault_in(value, world.memory, script.threads.get(thread)?.locals_at else 0)
    else => :bad_release
  }
}

// Returns the holder of the lock that the thread is waiting for, if it's waiting for one.
pub spec fn blocker_of(world: World, script: Script, thread: ThreadId) -> ThreadId? {
  :acquire(lock) = action_of(world, script, thread) else return none
  try world.holders.get(lock)
}

// Returns the members of the cycle of locks that the thread is in, starting with itself.
// src/cycles.stet shows that this search is right.
pub spec fn cycle_of(world: World, script: Script, thread: ThreadId) -> List<ThreadId>? {
  cycle_from(world, script, [thread], script.locks.size)
}

pub spec fn cycle_from(
  world: World,
  script: Script,
  chain: [ThreadId],
  locks_left: Int,
) -> List<ThreadId>? {
  decreases max(locks_left, 0)

  if locks_left <= 0 { return none }
  holder = try blocker_of(world, script, try chain.last())
  if holder == chain[0] {
    chain
  } else {
    cycle_from(world, script, chain + [holder], locks_left - 1)
  }
}

// These are all the lines that the threads are at, and no others. They're in order, so that the
// order of the threads doesn't show in a cause.
pub spec fn are_lines_of(world: World, script: Script, lines: [Int], threads: [ThreadId]) -> Bool {
  lines.strictly_sorted((a, b) => a < b)
    and (every thread in threads { lines.has(line_of(world, script, thread)) })
    and every line in lines {
      any thread in threads { line_of(world, script, thread) == line }
    }
}

// A failure that came of one thread's step.
pub data Fault { kind: FailureKind, thread: ThreadId }

pub spec fn is_cause(world: World, script: Script, fault: Fault, cause: Cause) -> Bool {
  cause.kind == fault.kind
    and if fault.kind == :lock_cycle {
      cycle_of(world, script, fault.thread) is some(members)
        and are_lines_of(world, script, cause.lines, members)
    } else {
      cause.lines == [line_of(world, script, fault.thread)]
    }
}

pub spec fn unfinished_in(world: World) -> List<ThreadId> {
  range_list(0, world.positions.size)
    .filter(thread => world.positions.get(thread) != finished)
    .map(thread => ThreadId.wrap(thread))
}

pub spec fn frozen_in(world: World, script: Script) -> List<ThreadId> {
  unfinished_in(world).filter(thread => not is_alive(world, script, thread))
}

pub spec fn is_foreground(script: Script, thread: ThreadId) -> Bool {
  script.threads.get(thread)?.is_background == false
}

// While the thread is queued for a lock that a stuck one holds, this moves on to that holder.
pub spec fn front_of(
  world: World,
  script: Script,
  stuck: [ThreadId],
  thread: ThreadId,
  locks_left: Int,
) -> ThreadId? {
  decreases max(locks_left, 0)
  claim if result is some(front) {
    not (blocker_of(world, script, front) is some(holder) and stuck.has(holder))
      and (front == thread or stuck.has(front))
  }

  holder = blocker_of(world, script, thread) else return thread
  if not stuck.has(holder) { return thread }
  if locks_left <= 0 { none } else { front_of(world, script, stuck, holder, locks_left - 1) }
}

// A thread is to blame if it's at the front of a stuck foreground thread's queue.
pub spec fn to_blame_among(world: World, script: Script, stuck: [ThreadId]) -> List<ThreadId> {
  stuck.filter(thread => is_to_blame(world, script, stuck, thread))
}

pub spec fn is_to_blame(world: World, script: Script, stuck: [ThreadId], thread: ThreadId) -> Bool {
  any start in stuck {
    is_foreground(script, start)
      and front_of(world, script, stuck, start, script.locks.size) == thread
  }
}

// This is how a run that stops here has ended, if none of its steps failed.
pub spec fn is_verdict(world: World, script: Script, outcome: Outcome) -> Bool {
  if world.has_ended(script) { return is_final_verdict(world, script, outcome) }
  if any thread: ThreadId { not is_blocked(world, script, thread) } {
    frozen = frozen_in(world, script)
    if not frozen.any(thread => is_foreground(script, thread)) { return outcome is :unfinished }
    return outcome is :failed(cause)
      and cause.kind == :freeze
      and are_lines_of(world, script, cause.lines, to_blame_among(world, script, frozen))
  }

  to_blame = to_blame_among(world, script, unfinished_in(world))
  outcome is :failed(cause)
    and cause.kind == :stuck
    and are_lines_of(world, script, cause.lines, to_blame)
}

spec fn is_final_verdict(world: World, script: Script, outcome: Outcome) -> Bool {
  at = script.final_checks.find_where(final => not is_true(final.condition, world.memory, 0))
    else return outcome is :passed
  final = script.final_checks[at]
  outcome is :failed(cause)
    and cause.kind == fault_in(final.condition, world.memory, 0)
    and cause.lines == [final.line]
}

// This is how a run has ended, given the step that failed, if any. A world may allow several
// failures, so it takes this to show that both engines report the same one.
pub spec fn is_outcome(world: World, script: Script, fault: Fault?, outcome: Outcome) -> Bool {
  failure = fault else return is_verdict(world, script, outcome)
  outcome is :failed(cause) and is_cause(world, script, failure, cause)
}

// The thread has just closed a cycle of locks, or it's free to take a step that fails so.
pub spec fn is_fault(world: World, script: Script, fault: Fault) -> Bool {
  if fault.kind == :lock_cycle { return cycle_of(world, script, fault.thread) is not none }
  not world.has_ended(script)
    and not is_blocked(world, script, fault.thread)
    and world.after(script, fault.thread) is none
    and fault.kind == fault_of(world, script, fault.thread)
}

// A step has failed so. It's counted, but it only changed the world if it closed a cycle of locks.
pub spec fn has_failed(world: World, script: Script, steps: Int, cause: Cause) -> Bool {
  world.is_reached(script, if cause.kind == :lock_cycle { steps } else { steps - 1 })
    and any thread: ThreadId {
      fault = Fault { kind: cause.kind, thread }
      is_fault(world, script, fault) and is_cause(world, script, fault, cause)
    }
}

// The script can get to the world in the steps that were counted, less any that failed. And the
// outcome is true there, down to the kind and the lines of a failure. This needs no schedule, so
// it's what a trial claims.
pub spec fn is_ending(world: World, script: Script, steps: Int, outcome: Outcome) -> Bool {
  (is_verdict(world, script, outcome) and world.is_reached(script, steps))
    or (outcome is :failed(cause) and has_failed(world, script, steps, cause))
}

pub proof fn has_one_outcome(world: World, script: Script, fault: Fault?, a: Outcome, b: Outcome) {
  claim if is_outcome(world, script, fault, a) and is_outcome(world, script, fault, b) { a == b }

  if a is :failed(first) and b is :failed(second) {
    if fault is some(failure) and cycle_of(world, script, failure.thread) is some(members) {
      same_lines(world, script, first.lines, second.lines, members)
    }

    stuck = if first.kind == :freeze { frozen_in(world, script) } else { unfinished_in(world) }
    same_lines(world, script, first.lines, second.lines, to_blame_among(world, script, stuck))
  }
}

proof fn same_lines(world: World, script: Script, a: [Int], b: [Int], threads: [ThreadId]) {
  claim if are_lines_of(world, script, a, threads) and are_lines_of(world, script, b, threads) {
    a == b
  }

  if are_lines_of(world, script, a, threads) and are_lines_of(world, script, b, threads) {
    same_members_sorted(a, b, (x, y) => x < y)
  }
}
