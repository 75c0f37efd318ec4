// Why a deadlock or a freeze always has a thread to blame. Following the holders of locks could
// only go on for ever in a cycle, and a run stops at the step that closes one. None of this is
// compiled.
import ./endings {
  blocker_of, cycle_from, cycle_of, front_of, frozen_in, is_blocked, is_foreground, is_outcome,
  to_blame_among, unfinished_in,
}
import ./outcome { Outcome }
import ./race { Race }
import ./schedule { Schedule }
import ./script { Script, ThreadId }
import ./world { World }

// Some foreground thread can never take another step, and the cause names a line.
pub spec fn is_deserved(world: World, script: Script, outcome: Outcome) -> Bool {
  if outcome is :failed(cause) and cause.kind is :stuck | :freeze {
    not cause.lines.is_empty()
      and any thread in frozen_in(world, script) { is_foreground(script, thread) }
  }
}

pub proof fn is_always_deserved(script: Script, schedule: Schedule, end: Race, outcome: Outcome) {
  spec start = Race.start(script, schedule.slots, schedule.eager_steps)

  claim if script.threads.size <= 1 << 16
      and start.leads_to(script, end)
      and is_outcome(end.world, script, end.fault, outcome) {
    is_deserved(end.world, script, outcome)
  }

  stays_untangled(script, schedule, end.steps)
  if script.threads.size <= 1 << 16 and start.leads_to(script, end) and end.fault is none {
    verdict_is_deserved(end.world, script, outcome)
  }
}

// Follows that many holders of locks from the thread.
spec fn ahead(world: World, script: Script, thread: ThreadId, hops: Int) -> ThreadId? {
  decreases max(hops, 0)

  if hops <= 0 {
    thread
  } else {
    ahead(world, script, try blocker_of(world, script, thread), hops - 1)
  }
}

// There's no cycle of locks.
spec fn is_untangled(world: World, script: Script) -> Bool {
  world.holders.size == script.locks.size
    and world.positions.size == script.threads.size
    and every thread: ThreadId {
      every hops in 1..script.locks.size + 1 { ahead(world, script, thread, hops) != thread }
    }
}

proof fn hops_add_up(world: World, script: Script, thread: ThreadId, first: Int, more: Int) {
  require first >= 0, more >= 0
  claim ahead(world, script, thread, first + more) == match ahead(world, script, thread, first) {
    some(middle) => ahead(world, script, middle, more)
    none => none
  }

  if first > 0 and blocker_of(world, script, thread) is some(holder) {
    hops_add_up(world, script, holder, first - 1, more)
  }
}

proof fn is_noticed(world: World, script: Script, chain: [ThreadId], hops: Int, locks_left: Int) {
  require 1 <= hops <= locks_left
  require chain.last() is some(last) and ahead(world, script, last, hops) == chain[0]
  decreases hops
  claim cycle_from(world, script, chain, locks_left) is not none

  if hops > 1 and blocker_of(world, script, chain[chain.size - 1]) is some(holder) {
    is_noticed(world, script, chain + [holder], hops - 1, locks_left - 1)
  }
}

// A step makes no new chain of holders, except through its own thread.
proof fn goes_as_before(
  script: Script,
  world: World,
  mover: ThreadId,
  next: World,
  thread: ThreadId,
  hops: Int,
) {
  require world.after(script, mover) == next, hops >= 0
  decreases hops
  claim ahead(next, script, thread, hops) is none
    or ahead(next, script, thread, hops) == ahead(world, script, thread, hops)
    or any fewer in 0..hops + 1 { ahead(next, script, thread, fewer) == mover }

  prove ahead(next, script, thread, 0) == thread

  if hops > 0 and thread != mover and blocker_of(next, script, thread) is some(holder) {
    goes_as_before(script, world, mover, next, holder, hops - 1)
    prove every fewer in 0..hops {
      ahead(next, script, holder, fewer) == ahead(next, script, thread, fewer + 1)
    }
  }
}

proof fn step_stays_untangled(script: Script, world: World, mover: ThreadId, next: World) {
  require is_untangled(world, script), world.after(script, mover) == next
  require cycle_of(next, script, mover) is none
  claim is_untangled(next, script)

  prove every thread: ThreadId {
    every hops in 1..script.locks.size + 1 { ahead(next, script, thread, hops) != thread }
  } by {
    goes_as_before(script, world, mover, next, thread, hops)
    if ahead(next, script, thread, hops) == thread {
      // The mover would be in that cycle too, and would have noticed it.
      prove every fewer in 0..hops + 1 { ahead(next, script, thread, fewer) != mover } by {
        hops_add_up(next, script, thread, fewer, hops)
        hops_add_up(next, script, thread, hops, fewer)
        if ahead(next, script, thread, fewer) == mover {
          is_noticed(next, script, [mover], hops, script.locks.size)
        }
      }
    }
  }
}

proof fn stays_untangled(script: Script, schedule: Schedule, steps: Int) {
  spec start = Race.start(script, schedule.slots, schedule.eager_steps)

  decreases max(steps, 0)

  claim if start.after(script, steps) is some(race) {
    match race.fault {
      none => is_untangled(race.world, script)
      some(fault) => fault.kind is not :stuck | :freeze
    }
  }

  if steps > 0 {
    stays_untangled(script, schedule, steps - 1)
    if start.after(script, steps - 1) is some(before) and before.fault is none {
      prove every mover: ThreadId {
        if before.world.after(script, mover) is some(next)
            and cycle_of(next, script, mover) is none {
          is_untangled(next, script)
        }
      } by {
        if before.world.after(script, mover) is some(next) {
          step_stays_untangled(script, before.world, mover, next)
        }
      }
    }
  }
}

// A queue with no front is a chain of holders that goes on.
proof fn goes_on(
  world: World,
  script: Script,
  stuck: [ThreadId],
  thread: ThreadId,
  locks_left: Int,
  hops: Int,
) {
  require front_of(world, script, stuck, thread, locks_left) is none, 1 <= hops <= locks_left + 1
  decreases hops
  claim ahead(world, script, thread, hops) is some(holder) and world.holders.has(holder)

  if hops > 1 and blocker_of(world, script, thread) is some(holder) {
    goes_on(world, script, stuck, holder, locks_left - 1, hops - 1)
  }
}

// Each holder in a chain holds a different lock, so there aren't enough for it to go on.
proof fn has_front(world: World, script: Script, stuck: [ThreadId], thread: ThreadId) {
  require is_untangled(world, script)
  claim front_of(world, script, stuck, thread, script.locks.size) is not none

  locks = script.locks.size
  if front_of(world, script, stuck, thread, locks) is none {
    prove every hops in 1..locks + 2 {
      ahead(world, script, thread, hops) is some(holder) and world.holders.has(holder)
    } by {
      goes_on(world, script, stuck, thread, locks, hops)
    }

    prove every far in 1..locks + 2 {
      every near in 1..far {
        ahead(world, script, thread, near) != ahead(world, script, thread, far)
      }
    } by {
      hops_add_up(world, script, thread, near, far - near)
    }

    pigeonhole_in_range(
      range_list(1, locks + 2),
      hops => world.holders.find(ahead(world, script, thread, hops)) else 0,
      0,
      locks,
    )
  }
}

proof fn blames_someone(world: World, script: Script, stuck: [ThreadId]) {
  require is_untangled(world, script)
  claim every start in stuck {
    if is_foreground(script, start) { not to_blame_among(world, script, stuck).is_empty() }
  } by {
    has_front(world, script, stuck, start)
  }
}

proof fn verdict_is_deserved(world: World, script: Script, outcome: Outcome) {
  require is_untangled(world, script), script.threads.size <= 1 << 16
  claim if endings.is_verdict(world, script, outcome) { is_deserved(world, script, outcome) }

  blames_someone(world, script, frozen_in(world, script))
  blames_someone(world, script, unfinished_in(world))
  if every thread: ThreadId { is_blocked(world, script, thread) } {
    prove every thread in 0..script.threads.size {
      if world.awaits(script, thread) {
        frozen_in(world, script).has(ThreadId(thread)) and is_foreground(script, ThreadId(thread))
      }
    }
  }
}
