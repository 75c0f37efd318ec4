// Finds the threads that can never take another step, though others may go on for ever.
import ./alive as rules { is_alive, may_release, reaches }
import ./endings { action_of, frozen_in, is_blocked }
import ./expression { Expression }
import ./form { reads }
import ./kernel { Kernel }
import ./script { Action, Script, Step, ThreadId }

// What a step does that might release a blocked thread.
type Release = counter(u32) | lock(u32) | event(u32)

// A thread is alive if it can run, or if an alive thread can reach a step that might release it.
// This returns the other unfinished threads, in order.
pub fn frozen_threads(script: Script, kernel: Kernel) -> List<ThreadId> {
  require kernel.positions.size == script.threads.size
  claim result == frozen_in(kernel.world(), script)

  alive = alive_threads(script, kernel)
  kernel.unfinished_threads().filter(thread => not alive[thread])
}

fn alive_threads(script: Script, kernel: Kernel) -> List<Bool> {
  spec world = kernel.world()
  proved require kernel.positions.size == script.threads.size
  claim every thread: ThreadId {
    (result.get(thread) == true) == is_alive(world, script, thread)
  }

  threads = script.threads.size
  var alive = List.filled_by(threads, thread => kernel.obstacle(script, ThreadId(thread)) is none)
  prove every thread: ThreadId {
    if alive.get(thread) == true { is_alive(world, script, thread) }
  } by {
    rules.running_is_alive(world, script, thread)
  }

  loop {
    invariant alive.size == threads and every thread: ThreadId {
      if alive.get(thread) == true {
        is_alive(world, script, thread)
      } else {
        is_blocked(world, script, thread)
      }
    }

    released = released_by(script, kernel, alive)
    if released.is_empty() { break }
    prove every thread in released { is_alive(world, script, thread) } by {
      prove every helper: ThreadId {
        if alive.get(helper) == true and may_release(world, script, helper, thread) {
          is_alive(world, script, thread)
        }
      } by {
        rules.released_is_alive(world, script, helper, thread)
      }
    }

    for thread in released { alive[thread] = true }
  }

  prove every thread: ThreadId {
    if is_alive(world, script, thread) { alive.get(thread) == true }
  } by {
    rules.alive_is_marked(world, script, alive, thread)
  }

  alive
}

// Returns the threads that the helpers may release, apart from themselves.
fn released_by(script: Script, kernel: Kernel, helpers: [Bool]) -> List<ThreadId> {
  proved require helpers.size == kernel.positions.size and helpers.size <= 1 << 16
  claim every thread: ThreadId {
    result.has(thread)
      == (helpers.get(thread) == false and is_helped(script, kernel, helpers, thread))
  }

  var starts = List<u32>(), waiting = List<ThreadId>()
  for thread, position in kernel.positions {
    invariant every start: u32 {
      starts.has(start) == any helper: ThreadId {
        helper < thread and helpers[helper] and kernel.positions[helper] == start
      }
    }

    invariant every other: ThreadId {
      waiting.has(other)
        == (other < thread
          and not helpers[other]
          and action_of(kernel.world(), script, other) is not :end)
    }

    if helpers[thread] {
      starts.push(position)
    } else if script.steps[position].action is not :end {
      waiting.push(ThreadId(thread))
    }
  }

  if waiting.is_empty() { return waiting }
  ahead = releases_from(script, starts)
  var released = List<ThreadId>()
  for at, thread in waiting {
    invariant every other: ThreadId {
      released.has(other)
        == (waiting[..at].has(other) and is_helped(script, kernel, helpers, other))
    }

    if may_be_released(script, kernel, helpers, ahead, thread) { released.push(thread) }
  }

  released
}

spec fn is_helped(script: Script, kernel: Kernel, helpers: [Bool], thread: ThreadId) -> Bool {
  any helper: ThreadId {
    helpers.get(helper) == true and may_release(kernel.world(), script, helper, thread)
  }
}

// `ahead` has all that the helpers can do.
fn may_be_released(
  script: Script,
  kernel: Kernel,
  helpers: [Bool],
  ahead: Set<Release>,
  thread: ThreadId,
) -> Bool {
  proved require every release: Release {
    ahead.has(release) == any helper: ThreadId {
      helpers.get(helper) == true
        and kernel.positions.get(helper) is some(start)
        and can_do(script, start, release)
    }
  }

  claim result == is_helped(script, kernel, helpers, thread)

  match kernel.next_step(script, thread).action {
    :acquire(lock) => kernel.holders[lock] is some(holder)
      and helpers[holder]
      and releases_from(script, [kernel.positions[holder]]).has(:lock(lock))
    :wait(event) => ahead.has(:event(event))
    :wait_until(condition) => names_any(condition, ahead)
    else => false
  }
}

fn names_any(expression: Expression, releases: Set<Release>) -> Bool {
  claim result == any index: u32 {
    reads(expression, :counter(index)) and releases.has(:counter(index))
  }

  match expression {
    :number(_) | :variable(:local(_)) => false
    :variable(:counter(index)) => releases.has(:counter(index))
    :binary(_, left, right) => names_any(left, releases) or names_any(right, releases)
  }
}

spec fn can_do(script: Script, start: u32, release: Release) -> Bool {
  any at: u32 {
    reaches(script, start, at)
      and script.steps.get(at) is some(step)
      and release_by(step.action) == release
  }
}

fn releases_from(script: Script, starts: [u32]) -> Set<Release> {
  claim every release: Release {
    result.has(release) == any start in starts { can_do(script, start, release) }
  }

  var releases = Set<Release>()
  reached = reached_from(script, starts)
  for step, is_reached in reached {
    invariant every release: Release {
      releases.has(release) == any at in 0..step {
        reached[at] and release_by(script.steps[at].action) == release
      }
    }

    if is_reached and release_by(script.steps[step].action) is some(release) {
      releases.add(release)
    }
  }

  releases
}

fn release_by(action: Action) -> Release? {
  match action {
    :assign(:counter(index), _) => :counter(index)
    :release(lock) => :lock(lock)
    :signal(event) => :event(event)
    else => none
  }
}

// Marks each step on any path from the starts, taking every branch either way.
fn reached_from(script: Script, starts: [u32]) -> List<Bool> {
  claim result.size == script.steps.size
  claim every at, is_reached in result {
    if is_reached { at <= u32.max_value() }
  }

  claim every at: u32 {
    (result.get(at) == true) == any start in starts { reaches(script, start, at) }
  }

  var reached = List.filled(script.steps.size, false), to_visit = copy starts
  prove every start in starts { reaches(script, start, start) } by {
    rules.reaches_itself(script, start)
  }

  while to_visit.pop() is some(at) {
    invariant every step: u32 {
      if reached.get(step) == true or to_visit.has(step) {
        any start in starts { reaches(script, start, step) }
      }
    }

    invariant every start in starts { reached.get(start) == true or to_visit.has(start) }
    invariant every from: u32 {
      if reached.get(from) == true and script.steps.get(from) is some(step) {
        (reached.get(step.next) == true or to_visit.has(step.next))
          and (reached.get(step.otherwise) == true or to_visit.has(step.otherwise))
      }
    }

    if reached[at] { continue }
    reached[at] = true
    Step { next, otherwise, .. } = script.steps[at]
    prove every start in starts {
      if reaches(script, start, at) {
        reaches(script, start, next) and reaches(script, start, otherwise)
      }
    } by {
      // A path may go either way.
      rules.reaches_on(script, start, at, next)
      rules.reaches_on(script, start, at, otherwise)
    }

    to_visit.push(next)
    to_visit.push(otherwise)
  }

  prove every at: u32 {
    every start in starts {
      if reaches(script, start, at) { reached.get(at) == true }
    }
  } by {
    rules.stays_within(script, reached, start, at)
  }

  reached
}
