// What both engines assume of a script, when they choose which blocked threads to look at again.
import ./endings { action_of, is_blocked }
import ./expression { Expression, Variable }
import ./script { Script, Step, Thread, ThreadId, finished }
import ./world { World, address_of, value_of }

pub spec fn reads(expression: Expression, variable: Variable) -> Bool {
  match expression {
    :number(_) => false
    :variable(own) => own == variable
    :binary(_, left, right) => reads(left, variable) or reads(right, variable)
  }
}

fn owns(thread: Thread, step: u32) -> Bool { step == finished or thread.start <= step < thread.end }

fn may_write(script: Script, thread: Thread, variable: Variable) -> Bool {
  match variable {
    :counter(index) => index < script.counters.size
    :local(index) => index < thread.locals
  }
}

fn may_await(script: Script, thread: Thread, variable: Variable) -> Bool {
  match variable {
    :counter(index) => script.counters.get(index) is some(counter) and counter.is_watched
    :local(index) => index < thread.locals
  }
}

spec fn suits(script: Script, thread: Thread, step: Step) -> Bool {
  owns(thread, step.next) and owns(thread, step.otherwise) and match step.action {
    :assign(variable, _) => may_write(script, thread, variable)
    :repeat(variable, _) => variable is :local(_) and may_write(script, thread, variable)
    :wait_until(condition) => every variable: Variable {
      if reads(condition, variable) { may_await(script, thread, variable) }
    }
    else => true
  }
}

// Each thread keeps to its own steps and locals, and any counter that's waited for is watched.
pub spec fn is_well_formed(script: Script) -> Bool {
  script.steps.first()?.action == :end and every index, thread in script.threads {
    owns(thread, thread.start)
      and thread.locals_at >= script.counters.size
      and (every earlier in script.threads[..index] {
        earlier.locals_at + earlier.locals <= thread.locals_at
      })
      and every at in Int(thread.start)..thread.end {
        script.steps.get(at) is some(step) and suits(script, thread, step)
      }
  }
}

pub fn check(script: Script) -> Bool {
  claim if result { is_well_formed(script) }

  script.steps.first()?.action == :end and every index, thread in script.threads {
    owns(thread, thread.start)
      and thread.locals_at >= script.counters.size
      and script.threads[..index].all(
        earlier => earlier.locals_at + earlier.locals <= thread.locals_at
      )
      and check_steps(script, thread)
  }
}

fn check_steps(script: Script, thread: Thread) -> Bool {
  claim if result {
    every at in Int(thread.start)..thread.end {
      script.steps.get(at) is some(step) and suits(script, thread, step)
    }
  }

  for at in Int(thread.start)..thread.end {
    step = script.steps.get(at) else return false
    is_suited = owns(thread, step.next) and owns(thread, step.otherwise) and match step.action {
      :assign(variable, _) => may_write(script, thread, variable)
      :repeat(variable, _) => variable is :local(_) and may_write(script, thread, variable)
      :wait_until(condition) => check_condition(script, thread, condition)
      else => true
    }

    if not is_suited { return false }
  }

  true
}

fn check_condition(script: Script, thread: Thread, condition: Expression) -> Bool {
  claim if result {
    every variable: Variable {
      if reads(condition, variable) { may_await(script, thread, variable) }
    }
  }

  match condition {
    :number(_) => true
    :variable(variable) => may_await(script, thread, variable)
    :binary(_, left, right) =>
      check_condition(script, thread, left) and check_condition(script, thread, right)
  }
}

pub spec fn is_in_place(world: World, script: Script) -> Bool {
  world.positions.size == script.threads.size
    and every index, thread in script.threads { owns(thread, world.positions[index]) }
}

pub proof fn stays_in_place(world: World, script: Script, thread: ThreadId) {
  claim if is_well_formed(script)
      and is_in_place(world, script)
      and world.after(script, thread) is some(next) {
    is_in_place(next, script)
  }
}

// The mover's step has changed the very thing that the waiter was waiting for.
pub spec fn unblocks(
  before: World,
  after: World,
  script: Script,
  mover: ThreadId,
  waiter: ThreadId,
) -> Bool {
  action = action_of(before, script, mover)
  match action_of(before, script, waiter) {
    :acquire(lock) => action == :release(lock)
    :wait(event) => action == :signal(event)
    :wait_until(condition) => action is :assign(:counter(index), _)
      and reads(condition, :counter(index))
      and script.counters.get(index)?.is_watched == true
      and before.memory.get(index) != after.memory.get(index)
    else => false
  }
}

pub proof fn stays_blocked(
  before: World,
  after: World,
  script: Script,
  mover: ThreadId,
  waiter: ThreadId,
) {
  require is_well_formed(script), is_in_place(before, script), before.after(script, mover) == after
  require is_blocked(before, script, waiter)
  claim action_of(after, script, waiter) == action_of(before, script, waiter)
  claim is_blocked(after, script, waiter) or unblocks(before, after, script, mover, waiter)

  if action_of(before, script, waiter) is :wait_until(condition)
      and not unblocks(before, after, script, mover, waiter) {
    reads_the_same(condition, before.memory, after.memory, script.threads[waiter].locals_at)
  }
}

proof fn reads_the_same(expression: Expression, before: [Int], after: [Int], locals_at: Int) {
  require every variable: Variable {
    at = address_of(variable, locals_at)
    if reads(expression, variable) { before.get(at) == after.get(at) }
  }

  claim value_of(expression, before, locals_at) == value_of(expression, after, locals_at)

  if expression is :binary(_, left, right) {
    reads_the_same(left, before, after, locals_at)
    reads_the_same(right, before, after, locals_at)
  }
}
