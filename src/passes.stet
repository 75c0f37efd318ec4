// What it means to repeat a pass of a loop. None of this is compiled.
import ./moves { Move, Path, State, answer, applied, leads_through, leads_to_itself }
import ./program { Address, Cell, Cells, Instruction, Program }

// Returns the cells as the traced instructions would leave them.
pub spec fn after_trace(code: [Instruction], trace: [Address], cells: Cells) -> Cells {
  last = trace.last() else return cells
  earlier = after_trace(code, trace[..trace.size - 1], cells)
  if code.get(last) is some(instruction) { applied(instruction, earlier) } else { earlier }
}

pub spec fn after_passes(
  code: [Instruction],
  trace: [Address],
  cells: Cells,
  passes: Int,
) -> Cells {
  if passes <= 0 {
    cells
  } else {
    after_trace(code, trace, after_passes(code, trace, cells, passes - 1))
  }
}

// Starting from `cells`, each instruction has the answer that it had starting from `recorded`.
pub spec fn goes_alike(
  code: [Instruction],
  trace: [Address],
  recorded: Cells,
  cells: Cells,
) -> Bool {
  last = trace.last() else return true
  earlier = trace[..trace.size - 1]
  instruction = code.get(last) else return false
  goes_alike(code, earlier, recorded, cells)
    and answer(instruction, after_trace(code, earlier, cells))
      == answer(instruction, after_trace(code, earlier, recorded))
}

// The pass that started from `recorded` would be followed by this many more that go the same way.
pub spec fn repeats(code: [Instruction], trace: [Address], recorded: Cells, passes: Int) -> Bool {
  every done in 0..passes {
    goes_alike(
      code,
      trace,
      recorded,
      after_passes(code, trace, after_trace(code, trace, recorded), done),
    )
  }
}

// The traced instructions touch no cell below `floor`.
pub spec fn stays_above(code: [Instruction], trace: [Address], floor: Int) -> Bool {
  every address in trace {
    code.get(address) is some(instruction) and is_above(instruction, floor)
  }
}

pub spec fn is_above(instruction: Instruction, floor: Int) -> Bool {
  Instruction { opcode, target, left, right, .. } = instruction
  opcode == :yield
    or (opcode.reads_cells()
      and min(left, right) >= floor
      and (target >= floor or not (opcode.is_arithmetic() or opcode == :repeat)))
}

pub proof fn passes_stay_above(
  code: [Instruction],
  trace: [Address],
  cells: Cells,
  passes: Int,
  floor: Int,
) {
  require stays_above(code, trace, floor)
  claim every cell: Cell {
    cell >= floor or after_passes(code, trace, cells, passes)[cell] == cells[cell]
  }

  if passes > 0 {
    passes_stay_above(code, trace, cells, passes - 1, floor)
    trace_stays_above(code, trace, after_passes(code, trace, cells, passes - 1), floor)
  }
}

proof fn trace_stays_above(code: [Instruction], trace: [Address], cells: Cells, floor: Int) {
  require stays_above(code, trace, floor)
  claim every cell: Cell {
    cell >= floor or after_trace(code, trace, cells)[cell] == cells[cell]
  }

  if trace.size > 0 {
    trace_stays_above(code, trace[..trace.size - 1], cells, floor)
  }
}

pub spec fn untraced(state: State) -> State { State { ..state, trace: none } }

// Returns what was added to the trace between the two states.
pub spec fn trace_between(start: State, end: State) -> List<Address> {
  whole = end.trace else return []
  whole[min(start.trace?.size else 0, whole.size)..]
}

// The trace has all that the moves did to the cells.
pub spec fn is_traced(program: Program, start: State, end: State) -> Bool {
  trace = trace_between(start, end)
  start.trace is some(before)
    and end.trace == before + trace
    and stays_above(program.code, trace, program.layout.events_at)
    and end.cells == after_trace(program.code, trace, start.cells)
    and end.steps >= start.steps
}

pub proof fn trace_is_complete(program: Program, start: State, end: State) {
  require start.leads_to(program, end), end.trace is not none
  claim is_traced(program, start, end)

  prove every path: Path {
    if start.after_all(program, path.moves) == end { is_traced(program, start, end) }
  } by {
    traced_along(program, start, path.moves, end)
  }
}

proof fn traced_along(program: Program, start: State, moves: [Move], end: State) {
  require start.after_all(program, moves) == end, end.trace is not none
  claim is_traced(program, start, end)

  if moves.last() is some(last)
      and start.after_all(program, moves[..moves.size - 1]) is some(middle) {
    traced_along(program, start, moves[..moves.size - 1], middle)
    added: List<Address> = if last.is_traced { [middle.positions[last.thread]] } else { [] }
    prove trace_between(start, end) == trace_between(start, middle) + added
  }
}

// The state is the same as `state` to every thread, apart from the numbers.
spec fn with_numbers(state: State, cells: Cells, steps: Int) -> State {
  require Int.min_value() <= steps <= Int.max_value()

  State { ..state, cells, steps, trace: none }
}

// The same moves are legal from other numbers, as long as each instruction has the same answer.
proof fn replays(
  program: Program,
  start: State,
  moves: [Move],
  end: State,
  cells: Cells,
  later: Int,
) {
  spec trace = trace_between(start, end)

  require start.after_all(program, moves) == end, end.trace is not none
  require goes_alike(program.code, trace, start.cells, cells)
  require start.steps <= end.steps, 0 <= later <= Int.max_value() - end.steps

  claim with_numbers(start, cells, start.steps + later).after_all(program, moves)
    == with_numbers(end, after_trace(program.code, trace, cells), end.steps + later)

  if moves.last() is some(last)
      and start.after_all(program, moves[..moves.size - 1]) is some(middle) {
    traced_along(program, start, moves[..moves.size - 1], middle)
    added: List<Address> = if last.is_traced { [middle.positions[last.thread]] } else { [] }
    prove trace == trace_between(start, middle) + added
    replays(program, start, moves[..moves.size - 1], middle, cells, later)
  }
}

// If a pass has come back to where it started, and its trace repeats, so do all of its moves.
pub proof fn cycle_repeats(program: Program, start: State, end: State, passes: Int) {
  spec trace = trace_between(start, end)
  spec steps = end.steps + passes * (end.steps - start.steps)

  require start.leads_to(program, end), end.trace is not none
  require (start.positions, start.holders, start.in_step)
    == (end.positions, end.holders, end.in_step)
  require repeats(program.code, trace, start.cells, passes),
    passes >= 0,
    start.steps <= end.steps,
    steps <= Int.max_value()

  claim untraced(end).leads_to(program, State {
    ..untraced(end),
    steps,
    cells: after_passes(program.code, trace, end.cells, passes),
  })

  if passes == 0 {
    leads_to_itself(program, untraced(end))
  } else {
    period = end.steps - start.steps
    cells = after_passes(program.code, trace, end.cells, passes - 1)
    (before, after) = (
      with_numbers(end, cells, steps - period),
      with_numbers(end, after_trace(program.code, trace, cells), steps),
    )
    trace_is_complete(program, start, end)
    cycle_repeats(program, start, end, passes - 1)
    prove every path: Path {
      if start.after_all(program, path.moves) == end { before.leads_to(program, after) }
    } by {
      replays(program, start, path.moves, end, cells, passes * period)
    }

    leads_through(program, untraced(end), before, after)
  }
}
