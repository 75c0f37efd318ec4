// Ties the moves of a compiled script to the script's own steps. None of this is compiled.
import ./faithful { Ending, Site, is_faithful }
import ./moves { Move, Path, State, cleared_below }
import ./program { Address, Cells, Program, ThreadIndex, max_threads, no_holder }
import ./script { Script, ThreadId }
import ./world { World }

pub spec fn world_of(program: Program, state: State) -> World {
  layout = program.layout
  World {
    positions: state.positions[..min(layout.locks_at, max_threads)].map(
      address => program.source_of(address)
    ),
    memory: layout.memory_in(state.cells),
    holders: state.holders.map(holder => ThreadId.of(holder)),
    signaled: state.cells[min(layout.events_at, layout.memory_at)..layout.memory_at].map(
      event => event != 0
    ),
  }
}

// The script can get to this state in this many steps, and any move from here keeps that so.
pub spec fn is_sound(program: Program, script: Script, state: State) -> Bool {
  opaque

  world_of(program, state).is_reached(script, state.steps)
    and program.has_constants(state.cells)
    and (every holder in state.holders { no_holder <= holder < max_threads })
    and every thread: ThreadIndex {
      if thread < script.threads.size {
        any start: Address {
          is_in(site_of(program, script, thread, start), script, state)
        }
      }
    }
}

spec fn site_of(program: Program, script: Script, thread: ThreadIndex, start: Address) -> Site {
  Site { program, thread, locals_at: script.threads.get(thread)?.locals_at else 0, start }
}

// The site's thread is about to take that step, or will finish it as the script says.
spec fn is_in(site: Site, script: Script, state: State) -> Bool {
  address = state.positions[site.thread]
  site.program.starts_step(site.thread, site.start)
    and if state.in_step == site.thread {
      is_on_track(site, script, address, state.cells)
    } else {
      address == site.start
        or (site.program.code.get(site.start) is some(first)
          and first.opcode == :loop_head
          and address == first.next.to)
    }
}

spec fn is_on_track(site: Site, script: Script, address: Address, cells: Cells) -> Bool {
  site.ending_from(address, cells) == site.meaning(script, cells)
    and site.ending_from(address, cells) is not :invalid
}

pub proof fn is_reached(program: Program, script: Script, state: State) {
  claim if is_sound(program, script, state) {
    world_of(program, state).is_reached(script, state.steps)
  }
}

pub proof fn ignores_trace(program: Program, script: Script, state: State, trace: List<Address>?) {
  claim is_sound(program, script, State { ..state, trace }) == is_sound(program, script, state)
}

pub proof fn starts_sound(program: Program, script: Script, state: State) {
  require is_faithful(program, script)
  require state.steps == 0 and state.in_step is none and state.positions == program.starts
  require state.holders == program.cells[program.layout.locks_at..program.layout.events_at]
  require every cell in Int(program.layout.events_at)..program.cells.size {
    state.cells[cell] == program.cells[cell]
  }

  claim is_sound(program, script, state)

  world.start_is_reached(script)
  prove world_of(program, state) == World.start(script)
  prove every thread: ThreadIndex {
    if thread < script.threads.size {
      is_in(site_of(program, script, thread, program.starts[thread]), script, state)
    }
  }
}

pub proof fn stays_sound(program: Program, script: Script, start: State, end: State) {
  claim if is_faithful(program, script)
      and is_sound(program, script, start)
      and start.leads_to(program, end) {
    is_sound(program, script, end)
  }

  if is_faithful(program, script) and is_sound(program, script, start) {
    prove every path: Path {
      if start.after_all(program, path.moves) == end { is_sound(program, script, end) }
    } by {
      sound_along(program, script, start, path.moves)
    }
  }
}

proof fn sound_along(program: Program, script: Script, start: State, moves: [Move]) {
  require is_faithful(program, script), is_sound(program, script, start)
  claim if start.after_all(program, moves) is some(end) { is_sound(program, script, end) }

  if moves.last() is some(last) {
    sound_along(program, script, start, moves[..moves.size - 1])
    if start.after_all(program, moves[..moves.size - 1]) is some(state)
        and state.after(program, last) is some(end) {
      prove every first: Address {
        if is_in(site_of(program, script, last.thread, first), script, state) {
          is_sound(program, script, end)
        }
      } by {
        sound_after_move(site_of(program, script, last.thread, first), script, state, last, end)
      }
    }
  }
}

proof fn sound_after_move(site: Site, script: Script, state: State, move: Move, end: State) {
  require is_faithful(site.program, script), is_sound(site.program, script, state)
  require site == site_of(site.program, script, move.thread, site.start), is_in(site, script, state)
  require state.after(site.program, move) == end
  claim is_sound(site.program, script, end)

  program = site.program
  (before, after) = (world_of(program, state), world_of(program, end))
  prove site.is_faithful(script)
  prove is_on_track(site, script, state.positions[move.thread], state.cells)
  prove program.has_constants(end.cells)
  if end.steps == state.steps {
    stays_in_step(site, script, state, move, end)
  } else {
    completes_step(site, script, state, move, end)
    world.next_is_reached(script, before, state.steps, move.thread)
    prove is_in(site_of(program, script, move.thread, end.positions[move.thread]), script, end)
  }

  prove every other: ThreadIndex {
    every first: Address {
      if other != move.thread and is_in(site_of(program, script, other, first), script, state) {
        is_in(site_of(program, script, other, first), script, end)
      }
    }
  }
}

proof fn stays_in_step(site: Site, script: Script, state: State, move: Move, end: State) {
  require site.program.is_tidy(), site.thread == move.thread, is_in(site, script, state)
  require is_on_track(site, script, state.positions[move.thread], state.cells)
  require state.after(site.program, move) == end, end.steps == state.steps
  claim world_of(site.program, end) == world_of(site.program, state) and is_in(site, script, end)

  prove end.cells[..site.program.layout.end] == state.cells[..site.program.layout.end]
  prove site.program.layout.memory_in(end.cells) == site.program.layout.memory_in(state.cells)
  prove site.meaning(script, end.cells) == site.meaning(script, state.cells)
  prove site.program.source_of(end.positions[move.thread])
    == site.program.source_of(state.positions[move.thread])
}

proof fn completes_step(site: Site, script: Script, state: State, move: Move, end: State) {
  require site.program.is_tidy(), faithful.starts_as(site.program, script)
  require site == site_of(site.program, script, move.thread, site.start)
  require every holder in state.holders { no_holder <= holder < max_threads }
  require is_on_track(site, script, state.positions[move.thread], state.cells)
  require state.after(site.program, move) == end, end.steps != state.steps
  claim end.steps == state.steps + 1 and end.in_step is none
  claim site.program.starts_step(move.thread, end.positions[move.thread])
  claim world_of(site.program, state).after(script, move.thread) == world_of(site.program, end)

  program = site.program
  step = program.source_of(end.positions[move.thread])
  (before, after) = (world_of(program, state), world_of(program, end))
  prove before.positions[move.thread] == program.source_of(site.start)
  prove after.positions == before.positions.with_item_at(move.thread, step)
  ending = site.meaning(script, state.cells)
  if ending is :goes(_, _) {
    prove ending == :goes(step, end.cells[..program.layout.end]) and after.holders == before.holders
    means_the_same(site, script, state.cells, end.cells, before, after, step)
  }
}

proof fn means_the_same(
  site: Site,
  script: Script,
  cells: Cells,
  written: Cells,
  before: World,
  after: World,
  step: u32,
) {
  spec layout = site.program.layout

  require site.program.is_tidy(),
    faithful.starts_as(site.program, script),
    site.thread < script.threads.size
  require site.locals_at == script.threads[site.thread].locals_at
  require site.meaning(script, cells) == :goes(step, written[..layout.end])
  require before.positions.get(site.thread) == site.program.source_of(site.start)
  require after.positions == before.positions.with_item_at(site.thread, step),
    after.holders == before.holders
  require before.memory == layout.memory_in(cells), after.memory == layout.memory_in(written)
  require before.signaled == cells[layout.events_at..layout.memory_at].map(event => event != 0)
  require after.signaled == written[layout.events_at..layout.memory_at].map(event => event != 0)

  claim before.after(script, site.thread) == after
}
