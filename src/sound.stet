// Ties the moves of a compiled script to the script's own steps. None of this is compiled.
import ./endings { Fault, action_of, cycle_from, fault_of, is_blocked, is_fault }
import ./faithful { Site, is_faithful }
import ./moves { Move, Path, State, comes_back, has }
import ./program { Address, Cells, Program, ThreadIndex, max_machine_threads, no_holder }
import ./script { Script, ThreadId }
import ./world { World }

pub spec fn world_of(program: Program, state: State) -> World {
  layout = program.layout
  World {
    positions: state.positions[..min(layout.locks_at, max_machine_threads)].map(
      address => program.source_of(address)
    ),
    memory: layout.memory_in(state.cells),
    holders: state.holders.map(holder => ThreadId.of(holder)),
    signaled: state.cells[min(layout.events_at, layout.memory_at)..layout.memory_at].map(
      event => event != 0
    ),
  }
}

// The script can get to this state in this many steps, and any move from here keeps that so.
pub spec fn is_sound(program: Program, script: Script, state: State) -> Bool {
  opaque

  now = world_of(program, state)
  if not has_real_phase(program, script, state) { return false }
  if state.phase is :failed(kind, _) and kind != :lock_cycle {
    return now.is_reached(script, state.steps - 1)
  }

  now.is_reached(script, state.steps)
    and program.has_constants(state.cells)
    and state.holders.size == script.locks.size
    and (every holder in state.holders { no_holder <= holder < script.threads.size })
    and every thread: ThreadIndex {
      if thread < script.threads.size {
        any start: Address {
          is_in(site_of(program, script, thread, start), script, state)
        }
      }
    }
}

pub spec fn has_real_phase(program: Program, script: Script, state: State) -> Bool {
  match state.phase {
    :unchecked(thread) => thread < script.threads.size
    :failed(kind, thread) => thread < script.threads.size
      and is_fault(world_of(program, state), script, Fault { kind, thread })
    else => true
  }
}

spec fn site_of(program: Program, script: Script, thread: ThreadIndex, start: Address) -> Site {
  Site { program, thread, locals_at: script.threads.get(thread)?.locals_at else 0, start }
}

// The site's thread is about to take that step, or will finish it as the script says.
spec fn is_in(site: Site, script: Script, state: State) -> Bool {
  address = state.positions[site.thread]
  site.program.starts_step(site.thread, site.start)
    and if state.phase == :in_step(site.thread) {
      is_on_track(site, script, address, state.cells)
    } else {
      address == site.start
        or (site.program.code.get(site.start) is some(first)
          and first.opcode == :loop_head
          and address == first.next.to)
    }
}

spec fn is_on_track(site: Site, script: Script, address: Address, cells: Cells) -> Bool {
  site.ending_from(address, cells) == site.meaning(script, cells)
    and site.ending_from(address, cells) is not :invalid
}

pub proof fn is_reached(program: Program, script: Script, state: State) {
  claim if is_sound(program, script, state) { has_real_phase(program, script, state) }
  claim if is_sound(program, script, state) {
    world_of(program, state).is_reached(script, state.steps)
      or (state.phase is :failed(_, _)
        and world_of(program, state).is_reached(script, state.steps - 1))
  }
}

// The two states differ only in how their threads are scheduled.
pub spec fn are_alike(a: State, b: State) -> Bool {
  (a.positions, a.holders, a.cells, a.steps) == (b.positions, b.holders, b.cells, b.steps)
    and (a.phase == b.phase
      or (a.phase is :unchecked(_) | :spent(_) and b.phase is :between | :spent(_)))
}

pub proof fn ignores_schedule(program: Program, script: Script, a: State, b: State) {
  claim if are_alike(a, b) and is_sound(program, script, a) { is_sound(program, script, b) }
}

// Between steps, a thread is at an `acquire` in the code just when it is in the script.
pub proof fn has_same_blocker(program: Program, script: Script, state: State, thread: ThreadIndex) {
  spec holder = moves.holder_at(program, state.holders, state.positions[thread])

  require is_faithful(program, script),
    is_sound(program, script, state),
    thread < script.threads.size
  require state.phase is :unchecked(_) | :failed(:lock_cycle, _)

  claim no_holder <= holder < script.threads.size
    and endings.blocker_of(world_of(program, state), script, thread) == ThreadId.of(holder)

  prove every start: Address {
    if is_in(site_of(program, script, thread, start), script, state) {
      endings.blocker_of(world_of(program, state), script, thread) == ThreadId.of(holder)
    }
  } by {
    site = site_of(program, script, thread, start)
    prove site.is_faithful(script)
    prove is_on_track(site, script, state.positions[thread], state.cells)
  }
}

pub proof fn finds_same_cycle(
  program: Program,
  script: Script,
  state: State,
  start: ThreadIndex,
  waiter: ThreadIndex,
  chain: [ThreadId],
  locks_left: Int,
) {
  require is_faithful(program, script),
    is_sound(program, script, state),
    state.phase is :unchecked(_)
  require waiter < script.threads.size, chain.first() == start, chain.last() == waiter
  decreases max(locks_left, 0)
  claim comes_back(program, state.positions, state.holders, start, waiter, locks_left)
    == (cycle_from(world_of(program, state), script, chain, locks_left) is not none)

  has_same_blocker(program, script, state, waiter)
  holder = moves.holder_at(program, state.holders, state.positions[waiter])
  if locks_left > 0 and holder >= 0 {
    finds_same_cycle(
      program,
      script,
      state,
      start,
      ThreadIndex(holder),
      chain + [ThreadId(holder)],
      locks_left - 1,
    )
  }
}

pub proof fn has_same_end(program: Program, script: Script, state: State) {
  claim if faithful.starts_as(program, script) {
    program.has_ended(state.positions) == world_of(program, state).has_ended(script)
  }
}

pub proof fn starts_sound(program: Program, script: Script, state: State) {
  require is_faithful(program, script)
  require state.steps == 0 and state.phase is :between and state.positions == program.starts
  require state.holders == program.cells[program.layout.locks_at..program.layout.events_at]
  require every cell in Int(program.layout.events_at)..program.cells.size {
    state.cells[cell] == program.cells[cell]
  }

  claim is_sound(program, script, state) and world_of(program, state) == World.start(script)

  world.start_is_reached(script)
  prove every thread: ThreadIndex {
    if thread < script.threads.size {
      is_in(site_of(program, script, thread, program.starts[thread]), script, state)
    }
  }
}

pub proof fn stays_sound(program: Program, script: Script, start: State, end: State) {
  claim if is_faithful(program, script)
      and is_sound(program, script, start)
      and start.leads_to(program, end) {
    is_sound(program, script, end)
  }

  if is_faithful(program, script) and is_sound(program, script, start) {
    prove every path: Path {
      if start.after_all(program, path.moves) == end { is_sound(program, script, end) }
    } by {
      sound_along(program, script, start, path.moves)
    }
  }
}

pub proof fn sound_along(program: Program, script: Script, start: State, moves: [Move]) {
  require is_faithful(program, script), is_sound(program, script, start)
  claim if start.after_all(program, moves) is some(end) { is_sound(program, script, end) }

  if moves.last() is some(last) {
    sound_along(program, script, start, moves[..moves.size - 1])
    if start.after_all(program, moves[..moves.size - 1]) is some(state)
        and state.after(program, last) is some(end) {
      if last is :run(place, woken) {
        sound_after_run(program, script, state, place, woken, end)
      } else if state.phase is :unchecked(thread) and end.phase is :failed(_, _) {
        finds_same_cycle(program, script, state, thread, thread, [thread], script.locks.size)
      }
    }
  }
}

// This is what running an instruction of the thread in that place comes to, in the script's terms.
pub spec fn explains(
  program: Program,
  script: Script,
  state: State,
  place: ThreadIndex,
  end: State,
) -> Bool {
  thread = state.threads.get(place) else return false
  (before, after) = (world_of(program, state), world_of(program, end))
  if end.steps == state.steps {
    return after == before
      and if not has(end.awake, place) {
        is_blocked(before, script, thread) and program.starts_step(thread, end.positions[thread])
      }
  }

  not is_blocked(before, script, thread)
    and if end.phase is :failed(kind, _) {
      after == before
        and before.after(script, thread) is none
        and kind == fault_of(before, script, thread)
    } else {
      before.after(script, thread) == after
        and (action_of(before, script, thread) is :yield)
          == (program.opcode_at(state.positions[thread]) == :yield)
    }
}

pub proof fn sound_after_run(
  program: Program,
  script: Script,
  state: State,
  place: ThreadIndex,
  woken: u64,
  end: State,
) {
  require is_faithful(program, script), is_sound(program, script, state)
  require state.after(program, :run(place, woken)) == end
  claim is_sound(program, script, end) and explains(program, script, state, place, end)

  prove every first: Address {
    if is_in(site_of(program, script, state.threads[place], first), script, state) {
      is_sound(program, script, end) and explains(program, script, state, place, end)
    }
  } by {
    sound_at_site(
      site_of(program, script, state.threads[place], first),
      script,
      state,
      place,
      woken,
      end,
    )
  }
}

proof fn sound_at_site(
  site: Site,
  script: Script,
  state: State,
  place: ThreadIndex,
  woken: u64,
  end: State,
) {
  require is_faithful(site.program, script), is_sound(site.program, script, state)
  require site == site_of(site.program, script, site.thread, site.start), is_in(site, script, state)
  require state.threads.get(place) == site.thread,
    state.after(site.program, :run(place, woken)) == end
  claim is_sound(site.program, script, end) and explains(site.program, script, state, place, end)

  (program, thread) = (site.program, site.thread)
  prove site.is_faithful(script)
  prove is_on_track(site, script, state.positions[thread], state.cells)
  prove program.has_constants(end.cells)
  has_same_end(program, script, state)
  if end.steps == state.steps {
    stays_in_step(site, script, state, place, woken, end)
  } else if end.phase is :failed(_, _) {
    fails_step(site, script, state, place, woken, end)
  } else {
    completes_step(site, script, state, place, woken, end)
    world.next_is_reached(script, world_of(program, state), state.steps, thread)
    prove is_in(site_of(program, script, thread, end.positions[thread]), script, end)
  }

  prove every other: ThreadIndex {
    every first: Address {
      if other != thread and is_in(site_of(program, script, other, first), script, state) {
        is_in(site_of(program, script, other, first), script, end)
      }
    }
  }
}

// The site's thread, which is on track, runs an instruction.
spec fn runs_at(
  site: Site,
  script: Script,
  state: State,
  place: ThreadIndex,
  woken: u64,
  end: State,
) -> Bool {
  site.program.is_tidy()
    and faithful.starts_as(site.program, script)
    and site == site_of(site.program, script, site.thread, site.start)
    and (every holder in state.holders { no_holder <= holder < script.threads.size })
    and is_on_track(site, script, state.positions[site.thread], state.cells)
    and state.threads.get(place) == site.thread
    and state.after(site.program, :run(place, woken)) == end
}

proof fn stays_in_step(
  site: Site,
  script: Script,
  state: State,
  place: ThreadIndex,
  woken: u64,
  end: State,
) {
  require runs_at(site, script, state, place, woken, end),
    is_in(site, script, state),
    end.steps == state.steps
  claim explains(site.program, script, state, place, end) and is_in(site, script, end)

  prove end.cells[..site.program.layout.end] == state.cells[..site.program.layout.end]
  prove site.meaning(script, end.cells) == site.meaning(script, state.cells)
  prove site.program.source_of(end.positions[site.thread])
    == site.program.source_of(state.positions[site.thread])
  prove world_of(site.program, end) == world_of(site.program, state)
  prove if not has(end.awake, place) {
    end.positions[site.thread] == site.start
      and site.meaning(script, state.cells) is :waits | :acquires(_, _)
  }
}

proof fn fails_step(
  site: Site,
  script: Script,
  state: State,
  place: ThreadIndex,
  woken: u64,
  end: State,
) {
  require runs_at(site, script, state, place, woken, end), end.phase is :failed(_, _)
  claim explains(site.program, script, state, place, end)
    and end.phase is not :failed(:lock_cycle, _)

  prove world_of(site.program, state).positions[site.thread] == site.program.source_of(site.start)
  prove site.meaning(script, state.cells) is :faults(_) | :releases(_, _)
}

proof fn completes_step(
  site: Site,
  script: Script,
  state: State,
  place: ThreadIndex,
  woken: u64,
  end: State,
) {
  require runs_at(site, script, state, place, woken, end),
    end.steps != state.steps,
    end.phase is not :failed(_, _)
  claim end.steps == state.steps + 1 and end.phase == :unchecked(site.thread)
  claim site.program.starts_step(site.thread, end.positions[site.thread])
  claim world_of(site.program, state).after(script, site.thread) == world_of(site.program, end)
  claim explains(site.program, script, state, place, end)

  program = site.program
  step = program.source_of(end.positions[site.thread])
  (before, after) = (world_of(program, state), world_of(program, end))
  prove before.positions[site.thread] == program.source_of(site.start)
  prove after.positions == before.positions.with_item_at(site.thread, step)
}
