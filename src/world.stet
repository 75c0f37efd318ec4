// What a script means, for the claims of both engines. None of this is compiled.
import ./expression { Expression, Operator, Variable }
import ./script { Script, ThreadId, finished }

// The memory has the counters, and then each thread's locals.
pub spec data World {
  positions: List<u32>,
  memory: List<Int>,
  holders: List<ThreadId?>,
  signaled: List<Bool>,
}

pub spec fn World.start(script: Script) -> World {
  World {
    positions: script.threads.map(thread => thread.start),
    memory: script.counters.map(counter => counter.initial)
      + range_list(0, script.local_count).map(_ => 0),
    holders: script.locks.map(_ => none),
    signaled: script.events.map(_ => false),
  }
}

// Returns the world after the thread's next step. There's none if the thread has finished, if it's
// blocked, or if that step would fail.
pub spec fn World.after(self, script: Script, thread: ThreadId) -> World? {
  step = try script.steps.get(try @positions.get(thread))
  locals_at = (try script.threads.get(thread)).locals_at
  next = World { ..self, positions: @positions.with_item_at(thread, step.next) }
  otherwise = World { ..self, positions: @positions.with_item_at(thread, step.otherwise) }
  match step.action {
    :end => none
    :assign(target, value) =>
      next.with_value(target, locals_at, try value_of(value, @memory, locals_at))
    :assert(condition) | :wait_until(condition) => if is_true(condition, @memory, locals_at) {
      next
    } else {
      none
    }
    :branch(condition) => if (try value_of(condition, @memory, locals_at)) != 0 {
      next
    } else {
      otherwise
    }
    :repeat(variable, times) => {
      passes = try @memory.get(address_of(variable, locals_at))
      if passes < times {
        next.with_value(variable, locals_at, passes + 1)
      } else {
        otherwise.with_value(variable, locals_at, 0)
      }
    }
    :acquire(lock) => if (try @holders.get(lock)) is none {
      next.with_holder(lock, thread)
    } else {
      none
    }
    :release(lock) => if (try @holders.get(lock)) == thread {
      next.with_holder(lock, none)
    } else {
      none
    }
    :signal(event) => next.with_event(event, true)
    :reset(event) => next.with_event(event, false)
    :wait(event) => {
      is_automatic = (try script.events.get(event)).is_automatic
      if try @signaled.get(event) { next.with_event(event, not is_automatic) } else { none }
    }
    :yield => next
  }
}

pub spec fn World.with_value(self, variable: Variable, locals_at: Int, value: Int) -> World? {
  at = address_of(variable, locals_at)
  if 0 <= at < @memory.size {
    World { ..self, memory: @memory.with_item_at(at, value) }
  } else {
    none
  }
}

pub spec fn World.with_holder(self, lock: u32, holder: ThreadId?) -> World? {
  if lock < @holders.size {
    World { ..self, holders: @holders.with_item_at(lock, holder) }
  } else {
    none
  }
}

pub spec fn World.with_event(self, event: u32, is_signaled: Bool) -> World? {
  if event >= @signaled.size { return none }
  World { ..self, signaled: @signaled.with_item_at(event, is_signaled) }
}

// The thread is a foreground one that hasn't finished.
pub spec fn World.awaits(self, script: Script, thread: Int) -> Bool {
  script.threads.get(thread)?.is_background == false and @positions.get(thread) != finished
}

pub spec fn World.has_ended(self, script: Script) -> Bool {
  every thread in 0..script.threads.size { not @awaits(script, thread) }
}

// The threads that take a run's steps, in order.
pub spec data Order { threads: List<ThreadId> }

pub spec fn play(script: Script, threads: [ThreadId]) -> World? {
  last = threads.last() else return World.start(script)
  before = try play(script, threads[..threads.size - 1])
  if before.has_ended(script) { none } else { before.after(script, last) }
}

// Some run of the script gets here in that many steps, none of which fails, is a blocked
// thread's or comes after the last foreground thread has finished.
pub spec fn World.is_reached(self, script: Script, steps: Int) -> Bool {
  opaque

  any order: Order {
    order.threads.size == steps and play(script, order.threads) == self
  }
}

pub proof fn start_is_reached(script: Script) { claim World.start(script).is_reached(script, 0) }

pub proof fn next_is_reached(script: Script, world: World, steps: Int, thread: ThreadId) {
  claim if world.is_reached(script, steps)
      and not world.has_ended(script)
      and world.after(script, thread) is some(next) {
    next.is_reached(script, steps + 1)
  }

  if not world.has_ended(script) and world.after(script, thread) is some(next) {
    prove every order: Order {
      if order.threads.size == steps and play(script, order.threads) == world {
        next.is_reached(script, steps + 1)
      }
    } by {
      longer = Order { threads: order.threads + [thread] }
      prove play(script, longer.threads) == next
    }
  }
}

pub spec fn is_true(condition: Expression, memory: [Int], locals_at: Int) -> Bool {
  value_of(condition, memory, locals_at) is some(value) and value != 0
}

pub spec fn address_of(variable: Variable, locals_at: Int) -> Int {
  match variable {
    :counter(index) => index
    :local(index) => locals_at + index
  }
}

// There's none after an overflow or a division by zero.
pub spec fn value_of(expression: Expression, memory: [Int], locals_at: Int) -> Int? {
  match expression {
    :number(number) => number
    :variable(variable) => memory.get(address_of(variable, locals_at))
    :binary(operator, left, right) => {
      a = try value_of(left, memory, locals_at)
      if operator == :either and a != 0 { return 1 }
      if operator == :both and a == 0 { return 0 }
      combine(operator, a, try value_of(right, memory, locals_at))
    }
  }
}

pub spec fn combine(operator: Operator, a: Int, b: Int) -> Int? {
  match operator {
    :either => Int(a != 0 or b != 0)
    :both => Int(a != 0 and b != 0)
    :equal => Int(a == b)
    :unequal => Int(a != b)
    :at_most => Int(a <= b)
    :at_least => Int(a >= b)
    :less => Int(a < b)
    :greater => Int(a > b)
    :add => in_64_bits(a + b)
    :subtract => in_64_bits(a - b)
    :multiply => in_64_bits(a * b)
    :divide => if b == 0 { none } else { in_64_bits(a / b) }
    :remainder => if b == 0 { none } else { a % b }
  }
}

pub spec fn in_64_bits(number: Int) -> Int? {
  if Int.min_value() <= number <= Int.max_value() { number } else { none }
}
