// What it means to repeat a pass of a loop. None of this is compiled.
import ./moves { Move, Path, State, answer, applied, leads_through, leads_to_itself }
import ./program { Address, Cell, Cells, Instruction, Program }

// Returns the cells as the traced instructions would leave them.
pub spec fn after_trace(code: [Instruction], trace: [Address], cells: Cells) -> Cells {
  last = trace.last() else return cells
  earlier = after_trace(code, trace[..trace.size - 1], cells)
  if code.get(last) is some(instruction) { applied(instruction, earlier) } else { earlier }
}

pub spec fn after_passes(
  code: [Instruction],
  trace: [Address],
  cells: Cells,
  passes: Int,
) -> Cells {
  if passes <= 0 {
    cells
  } else {
    after_trace(code, trace, after_passes(code, trace, cells, passes - 1))
  }
}

// Starting from `cells`, each instruction has the answer that it had starting from `recorded`.
pub spec fn goes_alike(
  code: [Instruction],
  trace: [Address],
  recorded: Cells,
  cells: Cells,
) -> Bool {
  last = trace.last() else return true
  earlier = trace[..trace.size - 1]
  instruction = code.get(last) else return false
  goes_alike(code, earlier, recorded, cells)
    and answer(instruction, after_trace(code, earlier, cells))
      == answer(instruction, after_trace(code, earlier, recorded))
}

// The pass that started from `recorded` would be followed by this many more that go the same way.
pub spec fn repeats(code: [Instruction], trace: [Address], recorded: Cells, passes: Int) -> Bool {
  every done in 0..passes {
    goes_alike(
      code,
      trace,
      recorded,
      after_passes(code, trace, after_trace(code, trace, recorded), done),
    )
  }
}

// The traced instructions touch no cell below `floor`.
pub spec fn stays_above(code: [Instruction], trace: [Address], floor: Int) -> Bool {
  every address in trace {
    code.get(address) is some(instruction) and is_above(instruction, floor)
  }
}

pub spec fn is_above(instruction: Instruction, floor: Int) -> Bool {
  Instruction { opcode, target, left, right, .. } = instruction
  opcode == :yield
    or (opcode.reads_cells()
      and min(left, right) >= floor
      and (target >= floor or not (opcode.is_arithmetic() or opcode == :repeat)))
}

pub proof fn passes_stay_above(
  code: [Instruction],
  trace: [Address],
  cells: Cells,
  passes: Int,
  floor: Int,
) {
  require stays_above(code, trace, floor)
  claim every cell: Cell {
    cell >= floor or after_passes(code, trace, cells, passes)[cell] == cells[cell]
  }

  if passes > 0 {
    passes_stay_above(code, trace, cells, passes - 1, floor)
    trace_stays_above(code, trace, after_passes(code, trace, cells, passes - 1), floor)
  }
}

proof fn trace_stays_above(code: [Instruction], trace: [Address], cells: Cells, floor: Int) {
  require stays_above(code, trace, floor)
  claim every cell: Cell {
    cell >= floor or after_trace(code, trace, cells)[cell] == cells[cell]
  }

  if trace.size > 0 {
    trace_stays_above(code, trace[..trace.size - 1], cells, floor)
  }
}

pub spec fn untraced(state: State) -> State { State { ..state, trace: none } }

// Returns what was added to the trace between the two states.
pub spec fn trace_between(start: State, end: State) -> List<Address> {
  whole = end.trace else return []
  whole[min(start.trace?.size else 0, whole.size)..]
}

// The trace has all that the moves did to the cells.
pub spec fn is_traced(program: Program, start: State, end: State) -> Bool {
  trace = trace_between(start, end)
  start.trace is some(before)
    and end.trace == before + trace
    and stays_above(program.code, trace, program.layout.events_at)
    and end.cells == after_trace(program.code, trace, start.cells)
    and is_later(start, end)
}

// The priorities are the same, and no thread has used more of its budget than there were steps.
pub spec fn is_later(start: State, end: State) -> Bool {
  (start.threads, start.eager_steps, start.budgets.size)
      == (end.threads, end.eager_steps, end.budgets.size)
    and start.steps <= end.steps
    and every thread, budget in start.budgets {
      0 <= budget - end.budgets[thread] <= end.steps - start.steps
    }
}

spec fn added_by(program: Program, state: State, move: Move) -> List<Address> {
  :run(place, _) = move else return []
  address = state.positions[state.threads.get(place) else 0]
  if program.code.get(address) is some(instruction) and state.is_traced(instruction) {
    [address]
  } else {
    []
  }
}

pub spec fn has_yield(code: [Instruction], trace: [Address]) -> Bool {
  any address in trace { code.get(address)?.opcode == :yield }
}

pub proof fn trace_is_complete(program: Program, start: State, end: State) {
  require start.leads_to(program, end), end.trace is not none
  claim is_traced(program, start, end)

  prove every path: Path {
    if start.after_all(program, path.moves) == end { is_traced(program, start, end) }
  } by {
    traced_along(program, start, path.moves, end)
  }
}

proof fn traced_along(program: Program, start: State, moves: [Move], end: State) {
  require start.after_all(program, moves) == end, end.trace is not none
  claim is_traced(program, start, end)

  if moves.last() is some(last)
      and start.after_all(program, moves[..moves.size - 1]) is some(middle) {
    traced_along(program, start, moves[..moves.size - 1], middle)
    prove trace_between(start, end)
      == trace_between(start, middle) + added_by(program, middle, last)
  }
}

// `other` is the same point of a pass that's `later` steps on, with `spent` less in each budget.
pub spec fn is_shifted(state: State, other: State, cells: Cells, later: Int, spent: [Int]) -> Bool {
  other == State { ..state, cells, steps: other.steps, budgets: other.budgets, trace: none }
    and other.steps == state.steps + later
    and other.budgets.size == state.budgets.size == spent.size
    and every thread, budget in other.budgets { budget == state.budgets[thread] - spent[thread] }
}

// No budget would run out by the end of such a pass, and no yield that was ignored would count.
pub spec fn has_room(program: Program, start: State, end: State, later: Int, spent: [Int]) -> Bool {
  0 <= later <= Int.max_value() - 1 - end.steps
    and (not has_yield(program.code, trace_between(start, end))
      or end.steps + later <= end.eager_steps)
    and spent.size == end.budgets.size
    and every thread, budget in end.budgets { spent[thread] == 0 or 0 < spent[thread] < budget }
}

// The same moves are legal from other numbers, as long as each instruction has the same answer.
proof fn replays(
  program: Program,
  start: State,
  moves: [Move],
  end: State,
  other: State,
  later: Int,
  spent: [Int],
) {
  spec trace = trace_between(start, end)

  require start.after_all(program, moves) == end,
    end.trace is not none,
    end.phase is not :failed(_, _) | :spent(_)
  require is_shifted(start, other, other.cells, later, spent),
    has_room(program, start, end, later, spent)
  require goes_alike(program.code, trace, start.cells, other.cells)

  claim other.after_all(program, moves) is some(ending)
    and is_shifted(end, ending, after_trace(program.code, trace, other.cells), later, spent)

  if moves.last() is some(last)
      and start.after_all(program, moves[..moves.size - 1]) is some(middle) {
    traced_along(program, start, moves[..moves.size - 1], middle)
    prove trace == trace_between(start, middle) + added_by(program, middle, last)
    prove is_later(middle, end)
    replays(program, start, moves[..moves.size - 1], middle, other, later, spent)
    if other.after_all(program, moves[..moves.size - 1]) is some(shifted) {
      replays_move(program, middle, last, end, shifted, later, spent)
    }
  }
}

proof fn replays_move(
  program: Program,
  state: State,
  move: Move,
  end: State,
  other: State,
  later: Int,
  spent: [Int],
) {
  spec added = added_by(program, state, move)

  require state.after(program, move) == end, end.phase is not :failed(_, _) | :spent(_)
  require is_shifted(state, other, other.cells, later, spent),
    0 <= later <= Int.max_value() - 1 - end.steps
  require not has_yield(program.code, added) or end.steps + later <= end.eager_steps
  require every thread, budget in end.budgets {
    spent.get(thread) is some(less) and (less == 0 or 0 < less < budget)
  }

  require goes_alike(program.code, added, state.cells, other.cells)

  claim other.after(program, move) is some(ending)
    and is_shifted(end, ending, after_trace(program.code, added, other.cells), later, spent)

  if move is :run(place, _) { prove other.may_run(program, place) }
}

pub spec fn spent_in(start: State, end: State, passes: Int) -> List<Int> {
  range_list(0, end.budgets.size)
    .map(thread => passes * ((start.budgets.get(thread) else 0) - (end.budgets.get(thread) else 0)))
}

// `other` is the state after that many more passes.
pub spec fn is_skipped_to(
  program: Program,
  start: State,
  end: State,
  passes: Int,
  other: State,
) -> Bool {
  cells = after_passes(program.code, trace_between(start, end), end.cells, passes)
  is_shifted(end, other, cells, passes * (end.steps - start.steps), spent_in(start, end, passes))
}

// If a pass has come back to where it started, and its trace repeats, so do all of its moves.
pub proof fn cycle_repeats(program: Program, start: State, end: State, passes: Int) {
  spec period = end.steps - start.steps

  require start.leads_to(program, end),
    end.trace is not none,
    start.phase is :between,
    end.phase is :between
  require (start.positions, start.holders, start.awake, start.yielded)
    == (end.positions, end.holders, end.awake, end.yielded)
  require passes >= 0, repeats(program.code, trace_between(start, end), start.cells, passes)
  require passes == 0
    or has_room(program, start, end, passes * period, spent_in(start, end, passes))

  claim any other: State {
    is_skipped_to(program, start, end, passes, other) and untraced(end).leads_to(program, other)
  }

  trace_is_complete(program, start, end)
  if passes == 0 {
    leads_to_itself(program, untraced(end))
  } else {
    cycle_repeats(program, start, end, passes - 1)
    prove every before: State {
      every path: Path {
        if is_skipped_to(program, start, end, passes - 1, before)
            and untraced(end).leads_to(program, before)
            and start.after_all(program, path.moves) == end {
          any other: State {
            is_skipped_to(program, start, end, passes, other)
              and untraced(end).leads_to(program, other)
          }
        }
      }
    } by {
      replays(
        program,
        start,
        path.moves,
        end,
        before,
        passes * period,
        spent_in(start, end, passes),
      )
      if before.after_all(program, path.moves) is some(after) {
        leads_through(program, untraced(end), before, after)
      }
    }
  }
}
