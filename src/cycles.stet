// Every claim about a cycle of locks rests on `cycle_of`, which is a search with a limit. This says
// what a cycle is without searching, and shows that `cycle_of` neither makes one up nor misses one.
// None of this is compiled.
import ./endings { blocker_of, cycle_from, cycle_of }
import ./script { Script, ThreadId }
import ./world { World }

// Each of the members is waiting for a lock that the next one holds.
spec fn is_chain(world: World, script: Script, members: [ThreadId]) -> Bool {
  members.size > 0
    and every at in 1..members.size { blocker_of(world, script, members[at - 1]) == members[at] }
}

// The last also waits for the first.
pub spec fn is_cycle(world: World, script: Script, members: [ThreadId]) -> Bool {
  is_chain(world, script, members)
    and blocker_of(world, script, members[members.size - 1]) == members[0]
}

pub spec fn is_in_cycle(
  world: World,
  script: Script,
  thread: ThreadId,
  members: [ThreadId],
) -> Bool {
  is_cycle(world, script, members) and members[0] == thread and members.all_distinct(each => each)
}

pub proof fn none_is_made_up(world: World, script: Script, thread: ThreadId) {
  claim if cycle_of(world, script, thread) is some(members) { is_cycle(world, script, members) }

  chain_closes(world, script, [thread], script.locks.size)
}

proof fn chain_closes(world: World, script: Script, chain: [ThreadId], locks_left: Int) {
  require is_chain(world, script, chain)
  decreases max(locks_left, 0)
  claim if cycle_from(world, script, chain, locks_left) is some(members) {
    is_cycle(world, script, members)
  }

  if locks_left > 0 and blocker_of(world, script, chain[chain.size - 1]) is some(holder) {
    chain_closes(world, script, chain + [holder], locks_left - 1)
  }
}

pub proof fn none_is_missed(world: World, script: Script, thread: ThreadId, members: [ThreadId]) {
  claim if world.holders.size == script.locks.size and is_in_cycle(world, script, thread, members) {
    cycle_of(world, script, thread) is not none
  }

  if world.holders.size == script.locks.size and is_in_cycle(world, script, thread, members) {
    cycle_is_short(world, script, members)
    search_goes_round(world, script, members, 1, script.locks.size)
  }
}

// Each member of a cycle holds a different lock.
proof fn cycle_is_short(world: World, script: Script, members: [ThreadId]) {
  require is_cycle(world, script, members), members.all_distinct(member => member)
  claim members.size <= world.holders.size

  // Each member holds a lock, which the one before it waits for.
  prove every at, member in members { world.holders.has(member) } by {
    prove blocker_of(world, script, members[if at == 0 { members.size - 1 } else { at - 1 }])
      == member
  }

  pigeonhole_in_range(members, member => world.holders.find(member) else 0, 0, world.holders.size)
}

proof fn search_goes_round(
  world: World,
  script: Script,
  members: [ThreadId],
  seen: Int,
  locks_left: Int,
) {
  require is_cycle(world, script, members), 1 <= seen <= members.size < seen + locks_left
  decreases members.size - seen
  claim cycle_from(world, script, members[..seen], locks_left) is not none

  if seen < members.size {
    search_goes_round(world, script, members, seen + 1, locks_left - 1)
  }
}
