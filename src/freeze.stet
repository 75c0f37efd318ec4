// Finds the threads that can never take another step, though others may go on for ever.
import ./expression { Expression }
import ./kernel { Kernel }
import ./script { Action, Script, ThreadId }

// What a step does that might release a blocked thread.
type Release = counter(u32) | lock(u32) | event(u32)

// A thread is alive if it can run, or if an alive thread can reach a step that might release it.
// This returns the other unfinished threads, in order.
pub fn frozen_threads(script: Script, kernel: Kernel) -> List<ThreadId> {
  threads = script.threads.size
  var alive = List.filled_by(threads, thread => kernel.obstacle(script, ThreadId(thread)) is none)
  loop {
    var starts = List<u32>()
    for thread, is_alive in alive {
      if is_alive { starts.push(kernel.positions[thread]) }
    }

    ahead = releases_from(script, starts)
    more = List.filled_by(threads, thread => {
      alive[thread] or may_be_released(script, kernel, ThreadId(thread), alive, ahead)
    })

    if more == alive {
      return kernel.unfinished_threads().filter(thread => not alive[thread])
    }

    alive = more
  }
}

// `ahead` has all that the threads which are known to be alive can do.
fn may_be_released(
  script: Script,
  kernel: Kernel,
  thread: ThreadId,
  alive: [Bool],
  ahead: Set<Release>,
) -> Bool {
  match kernel.next_step(script, thread).action {
    :acquire(lock) => kernel.holders[lock] is some(holder)
      and alive[holder]
      and releases_from(script, [kernel.positions[holder]]).has(:lock(lock))
    :wait(event) => ahead.has(:event(event))
    :wait_until(condition) => names_any(condition, ahead)
    else => false
  }
}

fn names_any(expression: Expression, releases: Set<Release>) -> Bool {
  match expression {
    :number(_) | :variable(:local(_)) => false
    :variable(:counter(index)) => releases.has(:counter(index))
    :binary(_, left, right) => names_any(left, releases) or names_any(right, releases)
  }
}

fn releases_from(script: Script, starts: [u32]) -> Set<Release> {
  var releases = Set<Release>()
  for step, is_reached in reached_from(script, starts) {
    if is_reached and release_by(script.steps[step].action) is some(release) {
      releases.add(release)
    }
  }

  releases
}

fn release_by(action: Action) -> Release? {
  match action {
    :assign(:counter(index), _) => :counter(index)
    :release(lock) => :lock(lock)
    :signal(event) => :event(event)
    else => none
  }
}

// Marks each step on any path from the starts, taking every branch either way.
fn reached_from(script: Script, starts: [u32]) -> List<Bool> {
  var reached = List.filled(script.steps.size, false), to_visit = copy starts
  while to_visit.pop() is some(at) {
    if reached[at] { continue }
    reached[at] = true
    to_visit.push(script.steps[at].next)
    to_visit.push(script.steps[at].otherwise)
  }

  reached
}
