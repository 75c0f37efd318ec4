// What a compiled script means, one instruction at a time and with no priorities. The Machine and
// the Skipper are proved to make only these moves. None of this is compiled.
import ./outcome { FailureKind }
import ./program {
  Address, Cell, Cells, Instruction, Link, Opcode, Program, ThreadIndex, max_cells, max_threads,
  no_holder, result_of,
}

// `holders` has the locks' cells, and `cells` has 0 in place of those and the budgets. `in_step` is
// the thread that's partway through a step, and `trace` is none once it has overflowed.
pub data State {
  positions: [Address; max_threads],
  holders: List<Int>,
  cells: Cells,
  steps: Int,
  in_step: ThreadIndex? = none,
  trace: List<Address>? = none,
}

pub spec fn State.looks_like(self, other: State) -> Bool {
  (@positions, @holders, @cells) == (other.positions, other.holders, other.cells)
}

pub const trace_size = 1 << 12

pub spec fn cleared_below(cells: Cells, floor: Int) -> Cells {
  opaque

  claim every cell in 0..max_cells {
    result[cell] == if cell < floor { 0 } else { cells[cell] }
  }

  var cleared = cells
  for cell in 0..max_cells {
    invariant every at in 0..max_cells {
      cleared[at] == if at < cell and at < floor { 0 } else { cells[at] }
    }

    if cell < floor { cleared[cell] = 0 }
  }

  cleared
}

// Returns whether the instruction goes on to `next`, or none if its arithmetic fails.
pub spec fn answer(instruction: Instruction, cells: Cells) -> Bool? {
  (a, b) = (cells[instruction.left], cells[instruction.right])
  match instruction.opcode {
    :add | :subtract | :multiply | :divide | :remainder => if result_of(instruction.opcode, a, b)
        is none {
      none
    } else {
      true
    }
    :less | :await_less | :repeat => a < b
    :equal | :await_equal => a == b
    else => true
  }
}

// Returns why the instruction's arithmetic fails, if it does.
pub spec fn fault_at(instruction: Instruction, cells: Cells) -> FailureKind {
  error_in(instruction.opcode, cells[instruction.right])
}

pub spec fn error_in(opcode: Opcode, right: Int) -> FailureKind {
  if opcode is :divide | :remainder and right == 0 { :division_by_zero } else { :overflow }
}

// Returns the cells as the instruction leaves them.
pub spec fn applied(instruction: Instruction, cells: Cells) -> Cells {
  (a, b) = (cells[instruction.left], cells[instruction.right])
  var written = cells
  if instruction.opcode == :repeat {
    written[instruction.target] = if a < b { a + 1 } else { 0 }
  } else if result_of(instruction.opcode, a, b) is some(value) {
    written[instruction.target] = value
  }

  written
}

// A thread runs its next instruction. Only a yield has a choice about being traced.
pub data Move { thread: ThreadIndex, is_traced: Bool }

// There's no such state if the instruction fails, or another thread is partway through a step.
pub spec fn State.after(self, program: Program, move: Move) -> State? {
  address = @positions[move.thread]
  instruction = try program.code.get(address)
  Instruction { opcode, .. } = instruction
  if move.thread >= program.layout.locks_at or not program.suits(instruction) { return none }
  if @in_step is some(other) and other != move.thread { return none }
  if opcode != :yield and move.is_traced != opcode.reads_cells() { return none }

  link = if try answer(instruction, @cells) { instruction.next } else { instruction.otherwise }
  lock = instruction.target - program.layout.locks_at
  trace = if move.is_traced { extended(@trace, address) } else { @trace }
  is_blocked = opcode == :end
    or (opcode is :await_less | :await_equal and link.to == address)
    or (opcode == :acquire and @holders.get(lock) != no_holder)
  if is_blocked { return State { ..self, trace, in_step: none } }
  if @steps + link.steps > Int.max_value() { return none }

  var positions = @positions
  positions[move.thread] = link.to
  goes = State {
    positions,
    holders: @holders,
    cells: applied(instruction, @cells),
    steps: @steps + link.steps,
    in_step: if link.steps > 0 or opcode is :loop_head | :block { none } else { move.thread },
    trace,
  }

  match opcode {
    :refute => none
    :acquire => State { ..goes, holders: @holders.with_item_at(lock, Int(move.thread)) }
    :release if (try @holders.get(lock)) != move.thread => none
    :release => State { ..goes, holders: @holders.with_item_at(lock, no_holder) }
    else => goes
  }
}

spec fn extended(trace: List<Address>?, address: Address) -> List<Address>? {
  earlier = try trace
  if earlier.size < trace_size { earlier + [address] } else { none }
}

pub spec fn State.after_all(self, program: Program, moves: [Move]) -> State? {
  last = moves.last() else return self
  (try @after_all(program, moves[..moves.size - 1])).after(program, last)
}

pub spec data Path { moves: List<Move> }

pub spec fn State.leads_to(self, program: Program, end: State) -> Bool {
  opaque

  any path: Path { @after_all(program, path.moves) == end }
}

pub proof fn leads_to_itself(program: Program, state: State) {
  claim state.leads_to(program, state)

  path = Path { moves: [] }
  prove state.after_all(program, path.moves) == state
}

pub proof fn leads_on(program: Program, start: State, middle: State, move: Move) {
  require start.leads_to(program, middle)
  claim if middle.after(program, move) is some(end) { start.leads_to(program, end) }

  if middle.after(program, move) is some(end) {
    prove every path: Path {
      if start.after_all(program, path.moves) == middle { start.leads_to(program, end) }
    } by {
      longer = Path { moves: path.moves + [move] }
      prove start.after_all(program, longer.moves) == end
    }
  }
}

pub proof fn leads_through(program: Program, start: State, middle: State, end: State) {
  claim if start.leads_to(program, middle) and middle.leads_to(program, end) {
    start.leads_to(program, end)
  }

  prove every path: Path {
    if start.leads_to(program, middle) and middle.after_all(program, path.moves) == end {
      start.leads_to(program, end)
    }
  } by {
    leads_along(program, start, middle, path.moves)
  }
}

proof fn leads_along(program: Program, start: State, middle: State, moves: [Move]) {
  require start.leads_to(program, middle)
  claim if middle.after_all(program, moves) is some(end) { start.leads_to(program, end) }

  if moves.last() is some(last) {
    leads_along(program, start, middle, moves[..moves.size - 1])
    if middle.after_all(program, moves[..moves.size - 1]) is some(state) {
      leads_on(program, start, state, last)
    }
  }
}
