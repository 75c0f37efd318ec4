// Ties the moves of a compiled script to the run that a schedule stands for. None of this is
// compiled.
import ./endings { Fault, cycle_of, is_blocked, is_outcome }
import ./faithful { Site, is_faithful }
import ./form { is_in_place }
import ./moves { Move, Path, State, bit_of, has }
import ./passes { untraced }
import ./program { Cell, Program, ThreadIndex, max_machine_threads }
import ./race as races { Race, is_run_of }
import ./run_queue { Rank }
import ./schedule { Schedule, Slot }
import ./scheduler { Run }
import ./script { Script, ThreadId }
import ./sound { is_sound, world_of }
import ./world { World }

// `ranks` has the slot in each place. `used` is only kept for the slots that have no place.
pub spec data Seating { slots: List<Slot>, ranks: List<Rank>, used: List<Int> }

// The places have each thread's first slot that isn't spent, from the highest to the lowest.
pub spec fn Seating.fits(self, threads: [ThreadIndex]) -> Bool {
  @ranks.size == threads.size <= max_machine_threads
    and @used.size == @slots.size
    and (every place, rank in @ranks {
      rank < @slots.size
        and @slots[rank].thread == threads[place]
        and every higher in 0..place { @ranks[higher] < rank and threads[higher] != threads[place] }
    })
    and every rank, slot in @slots {
      @is_seated(rank)
        or if @is_below_seat(threads, rank) {
          @used[rank] == 0
        } else {
          @used[rank] >= slot.allowance()
        }
    }
}

pub spec fn Seating.is_seated(self, rank: Int) -> Bool {
  any own in @ranks { own == rank }
}

// The slot's thread hasn't come to it yet.
pub spec fn Seating.is_below_seat(self, threads: [ThreadIndex], rank: Int) -> Bool {
  any place, own in @ranks {
    own < rank
      and threads.get(place) is some(thread)
      and @slots.get(rank)?.thread == ThreadId(thread)
  }
}

pub spec fn fault_in(program: Program, script: Script, state: State) -> Fault? {
  match state.phase {
    :failed(kind, thread) => Fault { kind, thread }
    :unchecked(thread) if cycle_of(world_of(program, state), script, thread) is not none => Fault {
      kind: :lock_cycle,
      thread,
    }
    else => none
  }
}

pub spec fn is_spent(state: State) -> Bool {
  state.phase is :unchecked(thread) | :spent(thread) and state.budgets.get(thread) == 0
}

// The race and the machine's state are the same point in the same run.
pub spec fn is_at(
  race: Race,
  program: Program,
  script: Script,
  seating: Seating,
  state: State,
) -> Bool {
  may_yield = race.fault is none and not is_spent(state)
  race.world == world_of(program, state)
    and (race.steps, race.eager_steps) == (state.steps, state.eager_steps)
    and race.fault == fault_in(program, script, state)
    and race.slots == seating.slots
    and race.slots.size == race.used.size == race.yielded.size
    and (every place: ThreadIndex {
      if seating.ranks.get(place) is some(rank) {
        state.threads.get(place) is some(thread)
          and state.budgets.get(thread) is some(budget)
          and rank < race.slots.size
          and race.used[rank] == race.slots[rank].allowance() - budget
          and race.yielded[rank] == (may_yield and has(state.yielded, place))
      }
    })
    and every rank in 0..race.slots.size {
      seating.is_seated(rank)
        or (seating.used.get(rank) == race.used[rank] and not race.yielded[rank])
    }
}

// Every thread that's asleep is blocked, at the start of a step.
pub spec fn sleeps_rightly(program: Program, script: Script, state: State) -> Bool {
  every place: ThreadIndex {
    if state.threads.get(place) is some(thread) and not has(state.awake, place) {
      is_blocked(world_of(program, state), script, thread)
        and program.starts_step(thread, state.positions[thread])
    }
  }
}

// Only the thread that has just moved can have no budget left.
pub spec fn has_budgets(state: State) -> Bool {
  (if state.phase is :spent(_) { is_spent(state) })
    and (state.phase is :failed(_, _) or every thread in state.threads {
      state.budgets.get(thread) is some(budget)
        and (budget > 0
          or (budget == 0 and state.phase is :unchecked(mover) | :spent(mover) and mover == thread))
    })
}

pub spec fn is_fair(program: Program, script: Script, state: State) -> Bool {
  now = world_of(program, state)
  is_in_place(now, script)
    and (every thread in state.threads { thread < script.threads.size })
    and has_budgets(state)
    and sleeps_rightly(program, script, state)
}

// The run that starts so gets to this state.
pub spec fn follows(
  program: Program,
  script: Script,
  start: Race,
  seating: Seating,
  state: State,
) -> Bool {
  opaque

  seating.fits(state.threads) and is_fair(program, script, state) and any race: Race {
    start.leads_to(script, race) and is_at(race, program, script, seating, state)
  }
}

// A step wakes any thread that it unblocks.
proof fn wakes_in_time(
  program: Program,
  script: Script,
  state: State,
  place: ThreadIndex,
  woken: u64,
  end: State,
  other: ThreadIndex,
) {
  require is_faithful(program, script), is_in_place(world_of(program, state), script)
  require state.after(program, :run(place, woken)) == end,
    end.steps != state.steps,
    end.phase is not :failed(_, _)
  require world_of(program, state).after(script, state.threads[place]) == world_of(program, end)
  require other < state.threads.size,
    state.threads[other] != state.threads[place],
    not has(end.awake, other)
  require is_blocked(world_of(program, state), script, state.threads[other])
  require state.threads[other] < script.threads.size
  require program.starts_step(state.threads[other], state.positions[state.threads[other]])
  claim is_blocked(world_of(program, end), script, state.threads[other])

  (before, after) = (world_of(program, state), world_of(program, end))
  (mover, waiter) = (state.threads[place], state.threads[other])
  address = state.positions[waiter]
  site = Site {
    program,
    thread: waiter,
    locals_at: script.threads[waiter].locals_at,
    start: address,
  }

  prove site.is_faithful(script)
  prove site.awaits_as(script)
  prove before.positions[waiter] == program.source_of(address)
  form.stays_blocked(before, after, script, mover, waiter)
  moves.has_either(state.awake, woken)
  prove every cell: Cell {
    if program.depends(address, cell) {
      (cell >= program.layout.locals_at or end.cells[cell] == state.cells[cell])
        and (state.holders.get(cell - program.layout.locks_at) == -1
          or end.holders.get(cell - program.layout.locks_at)
            == state.holders.get(cell - program.layout.locks_at))
    }
  }
}

proof fn is_first(
  program: Program,
  script: Script,
  seating: Seating,
  race: Race,
  state: State,
  place: ThreadIndex,
) {
  require seating.fits(state.threads), is_at(race, program, script, seating, state)
  require sleeps_rightly(program, script, state),
    has_budgets(state),
    state.may_run(program, place),
    race.fault is none
  require not is_blocked(race.world, script, state.threads[place])
  claim race.is_first(script, seating.ranks[place])

  are_current(seating, race, program, script, state)
  prove every higher: ThreadIndex {
    if higher < place { not has(state.awake, higher) or has(state.yielded, higher) }
  }
}

proof fn are_current(seating: Seating, race: Race, program: Program, script: Script, state: State) {
  require seating.fits(state.threads), is_at(race, program, script, seating, state)
  require has_budgets(state), not is_spent(state), state.phase is not :failed(_, _)
  claim every rank in 0..race.slots.size { race.is_current(rank) == seating.is_seated(rank) }
}

// The thread has taken a step, which may have failed.
proof fn steps_along(
  program: Program,
  script: Script,
  seating: Seating,
  race: Race,
  state: State,
  place: ThreadIndex,
  woken: u64,
  end: State,
) {
  require seating.fits(state.threads),
    is_at(race, program, script, seating, state),
    race.fault is none
  require state.after(program, :run(place, woken)) == end, end.steps != state.steps
  require sound.explains(program, script, state, place, end)
  claim is_at(race.after_step(script, seating.ranks[place]), program, script, seating, end)

  thread = state.threads[place]
  moves.has_either(state.yielded, bit_of(place))
  prove not has(state.yielded, place) and not is_spent(state)
  prove every other: ThreadIndex { has(bit_of(place), other) == (other == place) }
  prove end.budgets == state.budgets.with_item_at(thread, state.budgets[thread] - 1)
    and end.threads == state.threads
  next = race.after_step(script, seating.ranks[place])
  prove next.fault == fault_in(program, script, end) and next.world == world_of(program, end)
}

proof fn fair_after_run(
  program: Program,
  script: Script,
  seating: Seating,
  state: State,
  place: ThreadIndex,
  woken: u64,
  end: State,
) {
  require is_faithful(program, script), seating.fits(state.threads), is_fair(program, script, state)
  require state.after(program, :run(place, woken)) == end
  require sound.explains(program, script, state, place, end)
  claim is_fair(program, script, end)

  form.stays_in_place(world_of(program, state), script, state.threads[place])
  moves.has_either(state.awake, woken)
  moves.has_all_but(state.awake, place)
  prove every other: ThreadIndex {
    if end.threads.get(other) is some(thread) and not has(end.awake, other) {
      is_blocked(world_of(program, end), script, thread)
        and program.starts_step(thread, end.positions[thread])
    }
  } by {
    if end.steps != state.steps and end.phase is not :failed(_, _) {
      wakes_in_time(program, script, state, place, woken, end, other)
    }
  }
}

proof fn follows_after_run(
  program: Program,
  script: Script,
  start: Race,
  seating: Seating,
  race: Race,
  state: State,
  place: ThreadIndex,
  woken: u64,
  end: State,
) {
  require is_faithful(program, script), is_sound(program, script, state)
  require seating.fits(state.threads), is_fair(program, script, state)
  require start.leads_to(script, race), is_at(race, program, script, seating, state)
  require state.after(program, :run(place, woken)) == end
  claim follows(program, script, start, seating, end)

  sound.is_reached(program, script, state)
  sound.sound_after_run(program, script, state, place, woken, end)
  fair_after_run(program, script, seating, state, place, woken, end)
  if end.steps == state.steps {
    if state.phase is :unchecked(thread) { sound.has_same_blocker(program, script, state, thread) }
    prove is_at(race, program, script, seating, end)
  } else {
    prove race.fault is none
    sound.has_same_end(program, script, state)
    is_first(program, script, seating, race, state, place)
    races.leads_on(script, start, race, seating.ranks[place])
    steps_along(program, script, seating, race, state, place, woken, end)
  }
}

// With no thread awake but those that have yielded, none is ready.
proof fn has_none_ready(
  program: Program,
  script: Script,
  seating: Seating,
  race: Race,
  state: State,
) {
  require seating.fits(state.threads),
    is_fair(program, script, state),
    is_at(race, program, script, seating, state)
  require state.phase is :between, state.awake & ~state.yielded == 0
  claim not race.has_ready(script)
}

proof fn follows_after(
  program: Program,
  script: Script,
  start: Race,
  seating: Seating,
  state: State,
  move: Move,
  end: State,
) {
  require is_faithful(program, script), is_sound(program, script, state)
  require follows(program, script, start, seating, state), state.after(program, move) == end
  claim follows(program, script, start, seating, end)

  prove every race: Race {
    if start.leads_to(script, race) and is_at(race, program, script, seating, state) {
      follows(program, script, start, seating, end)
    }
  } by {
    match move {
      :run(place, woken) =>
        follows_after_run(program, script, start, seating, race, state, place, woken, end)
      :check => if state.phase is :unchecked(thread) {
        sound.is_reached(program, script, state)
        sound.finds_same_cycle(program, script, state, thread, thread, [thread], script.locks.size)
        prove is_at(race, program, script, seating, end)
      }
      :end_yields => {
        has_none_ready(program, script, seating, race, state)
        races.leads_to_settled(script, start, race)
        prove is_at(race.without_yields(), program, script, seating, end)
      }
    }
  }
}

proof fn follows_along(
  program: Program,
  script: Script,
  start: Race,
  seating: Seating,
  state: State,
  moves: [Move],
) {
  require is_faithful(program, script),
    is_sound(program, script, state),
    follows(program, script, start, seating, state)
  claim if state.after_all(program, moves) is some(end) {
    follows(program, script, start, seating, end)
  }

  if moves.last() is some(last) {
    follows_along(program, script, start, seating, state, moves[..moves.size - 1])
    sound.sound_along(program, script, state, moves[..moves.size - 1])
    if state.after_all(program, moves[..moves.size - 1]) is some(middle)
        and middle.after(program, last) is some(end) {
      follows_after(program, script, start, seating, middle, last, end)
    }
  }
}

pub proof fn keeps_following(
  program: Program,
  script: Script,
  start: Race,
  seating: Seating,
  state: State,
  end: State,
) {
  require is_faithful(program, script),
    is_sound(program, script, state),
    follows(program, script, start, seating, state)
  require state.leads_to(program, end)
  claim follows(program, script, start, seating, end)

  prove every path: Path {
    if state.after_all(program, path.moves) == end { follows(program, script, start, seating, end) }
  } by {
    follows_along(program, script, start, seating, state, path.moves)
  }
}

// The trace is only there for skipping.
pub proof fn ignores_trace(
  program: Program,
  script: Script,
  start: Race,
  seating: Seating,
  state: State,
) {
  claim follows(program, script, start, seating, state)
    == follows(program, script, start, seating, untraced(state))
}

pub spec fn is_wide_awake(state: State) -> Bool {
  state.phase is :between
    and state.yielded == 0
    and every place: ThreadIndex { has(state.awake, place) == (place < state.threads.size) }
}

// Each thread that's in the first `count` slots has a place, with all of its first slot's budget.
pub spec fn is_opening(
  slots: [Slot],
  count: Int,
  ranks: [Rank],
  threads: [ThreadIndex],
  budgets: [Int],
) -> Bool {
  ranks.size == threads.size
    and count <= slots.size
    and (every place, rank in ranks {
      rank < count
        and slots[rank].thread == threads[place]
        and budgets.get(threads[place]) == slots[rank].allowance()
        and every higher in 0..place { ranks[higher] < rank and threads[higher] != threads[place] }
    })
    and every rank in 0..count {
      any place, own in ranks { own <= rank and threads[place] == slots[rank].thread }
    }
}

pub proof fn starts_following(program: Program, script: Script, seating: Seating, state: State) {
  spec start = Race.start(script, seating.slots, state.eager_steps)

  require is_faithful(program, script),
    world_of(program, state) == World.start(script),
    state.steps == 0
  require is_wide_awake(state), state.budgets.size == script.threads.size
  require is_opening(
    seating.slots, seating.slots.size, seating.ranks, state.threads, state.budgets,
  ),
    state.threads.size <= max_machine_threads,
    seating.used.size == seating.slots.size,
    every used in seating.used { used == 0 }

  claim follows(program, script, start, seating, state)
}

// The successor is the next slot of the same thread, if it has one.
pub spec fn Seating.is_successor(self, rank: Rank, successor: Rank?) -> Bool {
  thread = @slots.get(rank)?.thread
  (if successor is some(next) { rank < next < @slots.size and @slots[next].thread == thread })
    and every at in rank + 1..@slots.size {
      if @slots[at].thread == thread { successor is some(next) and next <= at }
    }
}

// The thread in `place` drops to `lower`, past those between, or else leaves.
pub spec data Reversal { place: Int, lower: Int, successor: Rank? }

pub spec fn is_reversal(
  before: Seating,
  state: State,
  reversal: Reversal,
  after: Seating,
  end: State,
) -> Bool {
  Reversal { place, lower, successor: next } = reversal
  rank = before.ranks.get(place) else return false
  thread = state.threads.get(place) else return false
  slot = before.slots.get(rank) else return false
  before.is_successor(rank, next)
    and after.slots == before.slots
    and rank < before.used.size
    and after.used == before.used.with_item_at(rank, slot.allowance())
    and place <= lower < before.ranks.size
    and after.ranks.size
      == end.threads.size
      == (if next is none { lower } else { before.ranks.size })
    and after.ranks.is_sorted()
    and (if next is none { lower == before.ranks.size - 1 })
    and (every at, own in after.ranks {
      if at == lower {
        own == next and end.threads[at] == thread
      } else {
        from = if place <= at < lower { at + 1 } else { at }
        before.ranks.get(from) == own and state.threads.get(from) == end.threads[at]
      }
    })
    and end.budgets.size == state.budgets.size
    and every other, budget in end.budgets {
      budget
        == if other == thread and next is some(own) {
          before.slots[own].allowance()
        } else {
          state.budgets[other]
        }
    }
}

proof fn fits_after_reversal(
  before: Seating,
  state: State,
  reversal: Reversal,
  after: Seating,
  end: State,
) {
  require before.fits(state.threads), is_reversal(before, state, reversal, after, end)
  claim after.fits(end.threads)
  claim every rank in 0..after.slots.size {
    after.is_seated(rank)
      == ((reversal.successor is some(next) and rank == next)
        or (before.is_seated(rank) and rank != before.ranks[reversal.place]))
  }

  claim if reversal.successor is some(next) {
    not before.is_seated(next) and before.used[next] == 0
  }

  prove every at, own in before.ranks {
    if at != reversal.place {
      to = if reversal.place < at <= reversal.lower { at - 1 } else { at }
      after.ranks[to] == own and end.threads[to] == state.threads[at]
    }
  }

  prove if reversal.successor is some(next) {
    after.ranks[reversal.lower] == next and before.is_below_seat(state.threads, next)
  }
}

pub proof fn follows_reversal(
  program: Program,
  script: Script,
  start: Race,
  before: Seating,
  state: State,
  reversal: Reversal,
  after: Seating,
  end: State,
) {
  require follows(program, script, start, before, state),
    is_reversal(before, state, reversal, after, end)
  require state.phase == :spent(state.threads[reversal.place]), is_wide_awake(end)
  require sound.are_alike(state, end), end.eager_steps == state.eager_steps
  claim follows(program, script, start, after, end)

  fits_after_reversal(before, state, reversal, after, end)
  prove is_fair(program, script, end)
}

pub proof fn shows_seats(
  program: Program,
  script: Script,
  start: Race,
  seating: Seating,
  state: State,
) {
  claim if follows(program, script, start, seating, state) {
    seating.fits(state.threads) and is_fair(program, script, state)
  }
}

// `used` has the counts of the slots in the first `places`, and of those that have no place.
pub spec fn Seating.counts(self, state: State, places: Int, used: [Int]) -> Bool {
  used.size == @slots.size
    and (every place, rank in @ranks {
      if place < places {
        state.threads.get(place) is some(thread)
          and state.budgets.get(thread) is some(budget)
          and rank < @slots.size
          and used[rank] == @slots[rank].allowance() - budget
      }
    })
    and every rank, count in used { @is_seated(rank) or @used.get(rank) == count }
}

pub proof fn ends_rightly(
  program: Program,
  script: Script,
  schedule: Schedule,
  seating: Seating,
  state: State,
  run: Run,
) {
  spec start = Race.start(script, schedule.slots, schedule.eager_steps)

  require follows(program, script, start, seating, state), state.phase is :between | :failed(_, _)
  require run.steps == state.steps <= max(schedule.max_steps, 0)
  require state.steps >= schedule.max_steps
    or state.phase is :failed(_, _)
    or state.awake == 0
    or program.has_ended(state.positions)
  require seating.counts(state, seating.ranks.size, run.used)
  require is_outcome(
    world_of(program, state),
    script,
    fault_in(program, script, state),
    run.outcome,
  )

  require is_faithful(program, script)

  claim is_run_of(script, schedule, run)

  sound.has_same_end(program, script, state)
  prove every race: Race {
    if is_at(race, program, script, seating, state) {
      race.is_over(script, schedule.max_steps) and race.ends_as(script, run)
    }
  } by {
    prove every rank, count in run.used { race.used[rank] == count }
  }
}
