// Why a frozen thread can never take another step.
part of alive

// Whichever steps follow, a thread that was frozen is still blocked, and took none of them.
pub proof fn never_runs_again(
  script: Script,
  before: [ThreadId],
  after: [ThreadId],
  thread: ThreadId,
) {
  claim if is_well_formed(script)
      and play(script, before) is some(world)
      and frozen_in(world, script).has(thread)
      and play(script, before + after) is some(later) {
    is_blocked(later, script, thread) and not after.has(thread)
  }

  if is_well_formed(script)
      and play(script, before) is some(world)
      and not is_alive(world, script, thread) {
    stays_frozen(script, before, after, thread)
    if play(script, before + after) is some(later) { running_is_alive(later, script, thread) }
  }
}

proof fn stays_frozen(script: Script, before: [ThreadId], after: [ThreadId], thread: ThreadId) {
  require is_well_formed(script)
  require play(script, before) is some(world) and not is_alive(world, script, thread)
  claim if play(script, before + after) is some(later) {
    not is_alive(later, script, thread) and not after.has(thread)
  }

  if after.last() is some(mover) {
    earlier = after[..after.size - 1]
    stays_frozen(script, before, earlier, thread)
    if play(script, before + earlier) is some(world) and world.after(script, mover) is some(next) {
      play_is_in_place(script, before + earlier)
      running_is_alive(world, script, mover)
      was_alive(script, world, mover, next, thread)
    }
  }
}

proof fn play_is_in_place(script: Script, threads: [ThreadId]) {
  require is_well_formed(script)
  claim if play(script, threads) is some(world) { is_in_place(world, script) }

  if threads.last() is some(mover) { play_is_in_place(script, threads[..threads.size - 1]) }
}

spec fn is_step(script: Script, world: World, mover: ThreadId, next: World) -> Bool {
  is_well_formed(script) and is_in_place(world, script) and world.after(script, mover) == next
}

// No step brings a thread to life.
proof fn was_alive(script: Script, world: World, mover: ThreadId, next: World, thread: ThreadId) {
  require is_step(script, world, mover, next)
  claim if is_alive(next, script, thread) { is_alive(world, script, thread) }

  prove every chain: Order {
    if chain.threads.last() == thread and is_chain(next, script, chain.threads) {
      is_alive(world, script, thread)
    }
  } by {
    chain_was_alive(script, world, mover, next, chain.threads, chain.threads.size - 1)
  }
}

proof fn chain_was_alive(
  script: Script,
  world: World,
  mover: ThreadId,
  next: World,
  chain: [ThreadId],
  at: Int,
) {
  require is_step(script, world, mover, next), is_chain(next, script, chain), 0 <= at < chain.size
  claim is_alive(world, script, chain[at])

  thread = chain[at]
  running_is_alive(world, script, thread)
  if is_blocked(world, script, thread) {
    form.stays_blocked(world, next, script, mover, thread)
    if at == 0 {
      // The step released it, and the mover could run.
      running_is_alive(world, script, mover)
      reaches_itself(script, world.positions[mover])
      released_is_alive(world, script, mover, thread)
    } else {
      // The thread before it was alive, and could already have released it.
      chain_was_alive(script, world, mover, next, chain, at - 1)
      could_release(script, world, mover, next, chain[at - 1], thread)
    }
  }
}

proof fn could_release(
  script: Script,
  world: World,
  mover: ThreadId,
  next: World,
  helper: ThreadId,
  waiter: ThreadId,
) {
  require is_step(script, world, mover, next), is_blocked(world, script, waiter)
  require may_release(next, script, helper, waiter)
  claim may_release(world, script, helper, waiter)

  (from, via) = (world.positions[helper], next.positions[helper])
  prove every to: u32 {
    if reaches(script, via, to) { reaches(script, from, to) }
  } by {
    reaches_back(script, from, via, to)
  }
}

proof fn reaches_back(script: Script, from: u32, via: u32, to: u32) {
  claim if is_link(script, from, via) and reaches(script, via, to) { reaches(script, from, to) }

  prove every route: Route {
    if is_link(script, from, via)
        and route.steps.first() == via
        and route.steps.last() == to
        and is_route(script, route.steps) {
      reaches(script, from, to)
    }
  } by {
    longer = Route { steps: [from] + route.steps }
    prove longer.steps.first() == from
      and longer.steps.last() == to
      and is_route(script, longer.steps)
  }
}
