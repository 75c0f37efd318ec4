// What a compiled script means, one instruction at a time, while the priorities stay the same. The
// Machine and the Skipper are proved to make only these moves. None of this is compiled.
import ./outcome { FailureKind }
import ./program {
  Address, Cell, Cells, Instruction, Opcode, Program, ThreadIndex, max_cells, max_machine_threads,
  no_holder, result_of,
}

// After a thread's step, it's `unchecked` whether that has closed a cycle of locks or spent its
// budget. No move follows `spent` or `failed`.
pub type Phase =
  | between
  | in_step(ThreadIndex)
  | unchecked(ThreadIndex)
  | spent(ThreadIndex)
  | failed(FailureKind, ThreadIndex)

pub data State {
  phase: Phase,
  steps: Int,
  eager_steps: Int,
  threads: List<ThreadIndex>,  // This is indexed by place, as are the next two.
  awake: u64,
  yielded: u64,
  positions: [Address; max_machine_threads],
  budgets: List<Int>,
  holders: List<Int>,
  cells: Cells,           // This has 0 in place of the budgets and the holders.
  trace: List<Address>?,  // This is none once it has overflowed.
}

pub spec fn has(places: u64, place: ThreadIndex) -> Bool { places & bit_of(place) != 0 }

pub spec fn bit_of(place: ThreadIndex) -> u64 { u64(1) << place }

pub proof fn has_either(a: u64, b: u64) {
  claim every place: ThreadIndex { has(a | b, place) == (has(a, place) or has(b, place)) }
}

pub proof fn has_all_but(places: u64, gone: ThreadIndex) {
  claim every place: ThreadIndex {
    has(places & ~bit_of(gone), place) == (has(places, place) and place != gone)
  }
}

pub spec fn has_only_below(places: u64, count: Int) -> Bool {
  every place: ThreadIndex { place < count or not has(places, place) }
}

pub const trace_size = 1 << 12

pub spec fn cleared_below(cells: Cells, floor: Int) -> Cells {
  opaque

  claim every cell in 0..max_cells {
    result[cell] == if cell < floor { 0 } else { cells[cell] }
  }

  var cleared = cells
  for cell in 0..max_cells {
    invariant every at in 0..max_cells {
      cleared[at] == if at < cell and at < floor { 0 } else { cells[at] }
    }

    if cell < floor { cleared[cell] = 0 }
  }

  cleared
}

// Returns whether the instruction goes on to `next`, or none if its arithmetic fails.
pub spec fn answer(instruction: Instruction, cells: Cells) -> Bool? {
  (a, b) = (cells[instruction.left], cells[instruction.right])
  match instruction.opcode {
    :add | :subtract | :multiply | :divide | :remainder => if result_of(instruction.opcode, a, b)
        is none {
      none
    } else {
      true
    }
    :less | :await_less | :repeat => a < b
    :equal | :await_equal => a == b
    else => true
  }
}

// Returns why the instruction's arithmetic fails, if it does.
pub spec fn fault_at(instruction: Instruction, cells: Cells) -> FailureKind {
  error_in(instruction.opcode, cells[instruction.right])
}

pub spec fn error_in(opcode: Opcode, right: Int) -> FailureKind {
  if opcode is :divide | :remainder and right == 0 { :division_by_zero } else { :overflow }
}

// Returns the cells as the instruction leaves them.
pub spec fn applied(instruction: Instruction, cells: Cells) -> Cells {
  (a, b) = (cells[instruction.left], cells[instruction.right])
  var written = cells
  if instruction.opcode == :repeat {
    written[instruction.target] = if a < b { a + 1 } else { 0 }
  } else if result_of(instruction.opcode, a, b) is some(value) {
    written[instruction.target] = value
  }

  written
}

// A write may wake any threads, as long as it wakes those that depend on it.
pub type Move = run(place: ThreadIndex, woken: u64) | check | end_yields

// There's none if the move isn't legal.
pub spec fn State.after(self, program: Program, move: Move) -> State? {
  match move {
    :run(place, woken) => if @may_run(program, place) {
      @after_run(program, place, woken)
    } else {
      none
    }
    :check => if @phase is :unchecked(thread) {
      State { ..self, phase: @phase_after_check(program, thread) }
    } else {
      none
    }
    :end_yields => if @phase is :between and @awake & ~@yielded == 0 {
      State { ..self, yielded: 0 }
    } else {
      none
    }
  }
}

pub spec fn State.is_highest(self, place: ThreadIndex) -> Bool {
  ready = @awake & ~@yielded
  has(ready, place) and ready & (bit_of(place) - 1) == 0
}

pub spec fn State.may_run(self, program: Program, place: ThreadIndex) -> Bool {
  thread = @threads.get(place) else return false
  instruction = program.code.get(@positions[thread]) else return false
  program.suits(instruction)
    and (instruction.opcode == :end or not program.has_ended(@positions))
    and thread < program.layout.locks_at
    and @is_highest(place)
    and (@budgets.get(thread) else 0) > 0
    and @steps < Int.max_value()
    and (@phase is :between or @phase == :in_step(thread) or @phase == :unchecked(thread))
}

pub spec fn State.is_traced(self, instruction: Instruction) -> Bool {
  instruction.opcode.reads_cells() or (instruction.opcode == :yield and @steps < @eager_steps)
}

pub spec fn State.after_run(self, program: Program, place: ThreadIndex, woken: u64) -> State? {
  require @may_run(program, place)

  thread = @threads[place]
  address = @positions[thread]
  instruction = program.code[address]
  opcode = instruction.opcode
  lock = instruction.target - program.layout.locks_at
  traced = State {
    ..self,
    trace: if @is_traced(instruction) { extended(@trace, address) } else { @trace },
  }

  counted = State {
    ..traced,
    steps: @steps + 1,
    budgets: @budgets.with_item_at(thread, @budgets[thread] - 1),
  }

  holds = answer(instruction, @cells)
    else return State { ..counted, phase: :failed(fault_at(instruction, @cells), thread) }
  if opcode == :refute {
    return State { ..counted, phase: :failed(:assertion, thread) }
  }

  if opcode is :acquire | :release and not 0 <= lock < @holders.size { return none }
  if opcode == :release and @holders[lock] != thread {
    return State { ..counted, phase: :failed(:bad_release, thread) }
  }

  link = if holds { instruction.next } else { instruction.otherwise }
  asleep = @awake & ~bit_of(place)
  if opcode == :end
      or (opcode is :await_less | :await_equal and link.to == address)
      or (opcode == :acquire and @holders[lock] != no_holder) {
    return State {
      ..traced,
      awake: asleep,
      phase: if @phase is :unchecked(_) { @phase } else { :between },
    }
  }

  wakes = link.steps > 0 and (opcode.is_arithmetic() or opcode == :release)
  if wakes and not @wakes_enough(program, instruction.target, woken) { return none }

  var positions = @positions
  positions[thread] = link.to
  State {
    ..if link.steps > 0 { counted } else { traced },
    phase: if link.steps > 0 {
      :unchecked(thread)
    } else if opcode is :loop_head | :block {
      :between
    } else {
      :in_step(thread)
    },
    awake: if opcode == :block { asleep } else if wakes { @awake | woken } else { @awake },
    yielded: if opcode == :yield and @steps >= @eager_steps {
      @yielded | bit_of(place)
    } else {
      @yielded
    },
    positions,
    holders: match opcode {
      :acquire => @holders.with_item_at(lock, Int(thread))
      :release => @holders.with_item_at(lock, no_holder)
      else => @holders
    },
    cells: applied(instruction, @cells),
  }
}

pub spec fn State.wakes_enough(self, program: Program, cell: Cell, woken: u64) -> Bool {
  every place: ThreadIndex {
    if @threads.get(place) is some(thread) and program.depends(@positions[thread], cell) {
      has(@awake, place) or has(woken, place)
    }
  }
}

pub spec fn State.phase_after_check(self, program: Program, thread: ThreadIndex) -> Phase {
  if comes_back(program, @positions, @holders, thread, thread, @holders.size) {
    return :failed(:lock_cycle, thread)
  }

  if @budgets.get(thread) == 0 { :spent(thread) } else { :between }
}

pub spec fn holder_at(program: Program, holders: [Int], address: Address) -> Int {
  instruction = program.code.get(address) else return no_holder
  if instruction.opcode == :acquire {
    holders.get(instruction.target - program.layout.locks_at) else no_holder
  } else {
    no_holder
  }
}

// The chain of holders that the waiter waits for gets to `start`.
pub spec fn comes_back(
  program: Program,
  positions: [Address; max_machine_threads],
  holders: [Int],
  start: ThreadIndex,
  waiter: ThreadIndex,
  locks_left: Int,
) -> Bool {
  decreases max(locks_left, 0)

  holder = holder_at(program, holders, positions[waiter])
  locks_left > 0
    and 0 <= holder < max_machine_threads
    and (holder == start
      or comes_back(program, positions, holders, start, ThreadIndex(holder), locks_left - 1))
}

spec fn extended(trace: List<Address>?, address: Address) -> List<Address>? {
  earlier = try trace
  if earlier.size < trace_size { earlier + [address] } else { none }
}

pub spec fn State.after_all(self, program: Program, moves: [Move]) -> State? {
  last = moves.last() else return self
  (try @after_all(program, moves[..moves.size - 1])).after(program, last)
}

pub spec data Path { moves: List<Move> }

pub spec fn State.leads_to(self, program: Program, end: State) -> Bool {
  opaque

  any path: Path { @after_all(program, path.moves) == end }
}

pub proof fn leads_to_itself(program: Program, state: State) {
  claim state.leads_to(program, state)

  path = Path { moves: [] }
  prove state.after_all(program, path.moves) == state
}

pub proof fn leads_on(program: Program, start: State, middle: State, move: Move) {
  require start.leads_to(program, middle)
  claim if middle.after(program, move) is some(end) { start.leads_to(program, end) }

  if middle.after(program, move) is some(end) {
    prove every path: Path {
      if start.after_all(program, path.moves) == middle { start.leads_to(program, end) }
    } by {
      longer = Path { moves: path.moves + [move] }
      prove start.after_all(program, longer.moves) == end
    }
  }
}

pub proof fn leads_through(program: Program, start: State, middle: State, end: State) {
  claim if start.leads_to(program, middle) and middle.leads_to(program, end) {
    start.leads_to(program, end)
  }

  prove every path: Path {
    if start.leads_to(program, middle) and middle.after_all(program, path.moves) == end {
      start.leads_to(program, end)
    }
  } by {
    leads_along(program, start, middle, path.moves)
  }
}

proof fn leads_along(program: Program, start: State, middle: State, moves: [Move]) {
  require start.leads_to(program, middle)
  claim if middle.after_all(program, moves) is some(end) { start.leads_to(program, end) }

  if moves.last() is some(last) {
    leads_along(program, start, middle, moves[..moves.size - 1])
    if middle.after_all(program, moves[..moves.size - 1]) is some(state) {
      leads_on(program, start, state, last)
    }
  }
}
