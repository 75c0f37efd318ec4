// When a thread is alive, and why one that isn't can never run again. None of this is compiled.
part proofs/alive

import ./endings { action_of, blocker_of, frozen_in, is_blocked }
import ./form { is_in_place, is_well_formed, reads }
import ./script { Action, Script, ThreadId }
import ./world { Order, World, play }

// A step that doesn't branch has the thread's end as its `otherwise`, which releases nothing.
pub spec fn is_link(script: Script, from: u32, to: u32) -> Bool {
  script.steps.get(from) is some(step) and (to == step.next or to == step.otherwise)
}

spec data Route { steps: List<u32> }

spec fn is_route(script: Script, steps: [u32]) -> Bool {
  every at in 1..steps.size { is_link(script, steps[at - 1], steps[at]) }
}

pub spec fn reaches(script: Script, from: u32, to: u32) -> Bool {
  opaque

  any route: Route {
    route.steps.first() == from and route.steps.last() == to and is_route(script, route.steps)
  }
}

// The waiter might be released if the helper did this.
pub spec fn releases(
  world: World,
  script: Script,
  action: Action,
  helper: ThreadId,
  waiter: ThreadId,
) -> Bool {
  match action_of(world, script, waiter) {
    :acquire(lock) => action == :release(lock) and blocker_of(world, script, waiter) == helper
    :wait(event) => action == :signal(event)
    :wait_until(condition) =>
      action is :assign(:counter(index), _) and reads(condition, :counter(index))
    else => false
  }
}

pub spec fn may_release(world: World, script: Script, helper: ThreadId, waiter: ThreadId) -> Bool {
  world.positions.get(helper) is some(from) and any to: u32 {
    reaches(script, from, to)
      and script.steps.get(to) is some(step)
      and releases(world, script, step.action, helper, waiter)
  }
}

// The first thread can run, and each may release the next.
spec fn is_chain(world: World, script: Script, threads: [ThreadId]) -> Bool {
  threads.first() is some(first)
    and not is_blocked(world, script, first)
    and every at in 1..threads.size { may_release(world, script, threads[at - 1], threads[at]) }
}

pub spec fn is_alive(world: World, script: Script, thread: ThreadId) -> Bool {
  opaque

  any chain: Order {
    chain.threads.last() == thread and is_chain(world, script, chain.threads)
  }
}

pub proof fn reaches_itself(script: Script, step: u32) {
  claim reaches(script, step, step)

  route = Route { steps: [step] }
  prove route.steps.first() == step and route.steps.last() == step and is_route(script, route.steps)
}

pub proof fn reaches_on(script: Script, from: u32, via: u32, to: u32) {
  claim if reaches(script, from, via) and is_link(script, via, to) { reaches(script, from, to) }

  prove every route: Route {
    if route.steps.first() == from
        and route.steps.last() == via
        and is_route(script, route.steps)
        and is_link(script, via, to) {
      reaches(script, from, to)
    }
  } by {
    longer = Route { steps: route.steps + [to] }
    prove longer.steps.first() == from
      and longer.steps.last() == to
      and is_route(script, longer.steps)
  }
}

// No link leads out of the marked steps.
pub spec fn is_closed(script: Script, marked: [Bool]) -> Bool {
  every from: u32 {
    if marked.get(from) == true and script.steps.get(from) is some(step) {
      marked.get(step.next) == true and marked.get(step.otherwise) == true
    }
  }
}

pub proof fn stays_within(script: Script, marked: [Bool], from: u32, to: u32) {
  claim if is_closed(script, marked) and marked.get(from) == true and reaches(script, from, to) {
    marked.get(to) == true
  }

  prove every route: Route {
    if is_closed(script, marked)
        and marked.get(from) == true
        and route.steps.first() == from
        and route.steps.last() == to
        and is_route(script, route.steps) {
      marked.get(to) == true
    }
  } by {
    route_stays_within(script, marked, route.steps, route.steps.size - 1)
  }
}

proof fn route_stays_within(script: Script, marked: [Bool], steps: [u32], at: Int) {
  require is_closed(script, marked), is_route(script, steps), 0 <= at < steps.size
  require marked.get(steps[0]) == true
  claim marked.get(steps[at]) == true

  if at > 0 { route_stays_within(script, marked, steps, at - 1) }
}

pub proof fn running_is_alive(world: World, script: Script, thread: ThreadId) {
  claim if not is_blocked(world, script, thread) { is_alive(world, script, thread) }

  chain = Order { threads: [thread] }
  prove if not is_blocked(world, script, thread) {
    chain.threads.last() == thread and is_chain(world, script, chain.threads)
  }
}

pub proof fn released_is_alive(world: World, script: Script, helper: ThreadId, waiter: ThreadId) {
  claim if is_alive(world, script, helper) and may_release(world, script, helper, waiter) {
    is_alive(world, script, waiter)
  }

  prove every chain: Order {
    if chain.threads.last() == helper
        and is_chain(world, script, chain.threads)
        and may_release(world, script, helper, waiter) {
      is_alive(world, script, waiter)
    }
  } by {
    longer = Order { threads: chain.threads + [waiter] }
    prove longer.threads.last() == waiter and is_chain(world, script, longer.threads)
  }
}

// Every thread that can run is marked, and so is any that a marked one may release.
pub spec fn is_complete(world: World, script: Script, marked: [Bool]) -> Bool {
  every thread: ThreadId {
    marked.get(thread) == true
      or (is_blocked(world, script, thread) and every helper: ThreadId {
        if marked.get(helper) == true { not may_release(world, script, helper, thread) }
      })
  }
}

pub proof fn alive_is_marked(world: World, script: Script, marked: [Bool], thread: ThreadId) {
  claim if is_complete(world, script, marked) and is_alive(world, script, thread) {
    marked.get(thread) == true
  }

  prove every chain: Order {
    if is_complete(world, script, marked)
        and chain.threads.last() == thread
        and is_chain(world, script, chain.threads) {
      marked.get(thread) == true
    }
  } by {
    chain_is_marked(world, script, marked, chain.threads, chain.threads.size - 1)
  }
}

proof fn chain_is_marked(
  world: World,
  script: Script,
  marked: [Bool],
  threads: [ThreadId],
  at: Int,
) {
  require is_complete(world, script, marked),
    is_chain(world, script, threads),
    0 <= at < threads.size
  claim marked.get(threads[at]) == true

  if at > 0 { chain_is_marked(world, script, marked, threads, at - 1) }
}
