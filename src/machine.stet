// The interpreter for compiled scripts. All of its state is in one block, and each array has room
// for every value of its index's type, so the loop needs few registers and few guards.
import ./moves { Move, State, cleared_below, trace_size }
import ./outcome { FailureKind }
import ./program {
  Address, Cell, Cells, Instruction, Layout, Link, Opcode, Program, ThreadIndex, calculate,
  max_cells, max_threads, no_holder,
}
import ./schedule { Budget }

// A place is a position in the order of priority, where 0 is the highest. Bit n of a set of threads
// stands for the one in place n.
pub data Machine {
  steps: Int = 0,
  eager_steps: Int = 0,
  look_at: Int = 0,  // From this step on, it pauses at the head of each loop.
  awake: u64 = 0,    // These aren't known to be blocked.
  yielded: u64 = 0,
  traced: u64 = 0,                                         // This counts the additions to `trace`.
  last_place: ThreadIndex = 0,                             // This took the latest step.
  threads: [ThreadIndex; max_threads] = [0; max_threads],  // This is indexed by place,
  positions: [Address; max_threads] = [0; max_threads],    // and this by thread.
  cells: Cells = [0; max_cells],

  // A write to a cell wakes these threads. Waking too many does no harm.
  waiters: [u64; max_cells] = [0; max_cells],

  // This ring has the arithmetic, the comparisons and the yields that were ignored.
  trace: [Address; trace_size] = [0; trace_size],
}

// After `spent` or `failed`, the thread in question is the one that took the latest step. One that
// failed stays at that instruction, or at its place in the cycle of locks.
pub type Pause = at_limit | at_loop(mark: Int) | spent | idle | failed(FailureKind)

type TurnEnd = preempted | at_loop(mark: Int) | failed(FailureKind)

// One thread's turn, which ends once `steps_left` is 0.
type Turn { thread: ThreadIndex, bit: u64, address: Address, steps_left: Int, stop: Int }

pub spec fn Machine.state(self, layout: Layout) -> State {
  State {
    positions: @positions,
    holders: @cells[min(layout.locks_at, layout.events_at)..layout.events_at],
    cells: cleared_below(@cells, layout.events_at),
    steps: @steps,
    trace: if @traced <= trace_size { @trace[..@traced] } else { none },
  }
}

// The machine only learns where a thread has got to when its turn ends.
spec fn Machine.state_in(self, layout: Layout, turn: Turn, in_step: ThreadIndex?) -> State {
  require 0 <= turn.steps_left <= turn.stop

  var positions = @positions
  positions[turn.thread] = turn.address
  State { ..@state(layout), positions, steps: turn.stop - turn.steps_left, in_step }
}

pub spec fn Machine.has_threads_of(self, layout: Layout) -> Bool {
  every thread in @threads { thread < layout.locks_at }
}

// Always runs the highest thread that can run.
pub fn Machine.run_until(edit self, program: Program, limit: Int) -> Pause {
  require 0 <= @steps < limit
  proved require program.is_tidy() and @has_threads_of(program.layout)
  claim @threads == old @threads

  // It makes only legal moves, and doesn't pause with a thread partway through a step.
  claim result is :failed(_)
    or (old self).state(program.layout).leads_to(program, @state(program.layout))

  // The moves before a failure are legal too. A step that failed is counted, but changed nothing.
  claim if result is :failed(_) {
    any end: State {
      (old self).state(program.layout).leads_to(program, end)
        and end.looks_like(@state(program.layout))
        and 0 <= @steps - end.steps <= 1
    }
  }

  code = program.code[..]
  spec start = @state(program.layout)
  proof moves.leads_to_itself(program, start)
  loop {
    invariant @steps >= 0
      and @threads == old @threads
      and start.leads_to(program, @state(program.layout))

    ready = @awake & ~@yielded
    if ready == 0 {
      if replace(edit @yielded, 0) == 0 { return :idle }
      continue
    }

    place = ThreadIndex(ready.trailing_zeros())
    thread = @threads[place]
    allowed = Budget(min(limit - @steps, @cells[thread]))
    var turn = Turn {
      thread,
      bit: u64(1) << place,
      address: @positions[thread],
      steps_left: allowed,
      stop: @steps + allowed,
    }

    prove @state_in(program.layout, turn, none) == @state(program.layout)
    end = @take_turn(program, edit turn, proof_only(start)) catch kind {
      turn.steps_left -= 1
      :failed(kind)
    }

    spec stopped = if end is :failed(_) { start } else { @state_in(program.layout, turn, none) }
    @positions[thread] = turn.address
    taken = allowed - turn.steps_left
    if taken > 0 {
      @steps += taken
      @cells[thread] -= taken
      @last_place = place
    }

    prove end is :failed(_) or @state(program.layout) == stopped
    match end {
      :failed(kind) => return :failed(kind)
      :at_loop(mark) => return :at_loop(mark)
      else => {}
    }

    if taken > 0 and @waits_for_itself(code, turn) { return :failed(:lock_cycle) }
    if turn.steps_left == 0 {
      return if @cells[thread] == 0 { :spent } else { :at_limit }
    }
  }
}

inline fn Machine.take_turn(
  edit self,
  program: Program,
  edit turn: Turn,
  start: ProofOnly<State>,
) -> TurnEnd {
  proved require program.is_tidy() and turn.thread < program.layout.locks_at
  proved require 0 < turn.steps_left <= turn.stop
  proved require start.leads_to(program, @state_in(program.layout, turn, none))
  claim @threads == old @threads and @steps == old @steps
  claim turn.thread == old turn.thread
    and turn.stop == old turn.stop
    and turn.steps_left <= old turn.steps_left
  claim if fails {
    turn.steps_left > 0 and any end: State {
      start.leads_to(program, end)
        and end.looks_like(@state_in(program.layout, turn, none))
        and end.steps == turn.stop - turn.steps_left
    }
  }

  claim if succeeds {
    turn.steps_left >= 0 and start.leads_to(program, @state_in(program.layout, turn, none))
  }

  code = program.code[..]
  spec var in_step: ThreadIndex? = none
  loop {
    invariant turn.stop == old turn.stop
      and 0 < turn.steps_left <= old turn.steps_left
      and (in_step is none or in_step == turn.thread)
    invariant start.leads_to(program, @state_in(program.layout, turn, in_step))

    instruction = code[turn.address]
    spec before = @state_in(program.layout, turn, in_step)
    spec is_traced = instruction.opcode.reads_cells()
      or (instruction.opcode == :yield and before.steps < @eager_steps)
    spec move = Move { thread: turn.thread, is_traced }
    spec after = before.after(program, move)
    spec in_step = after?.in_step
    proof moves.leads_on(program, start, before, move)

    var goes_on = true
    match instruction.opcode {
      :add => goes_on = @compute(:add, instruction, edit turn)
      :subtract => goes_on = @compute(:subtract, instruction, edit turn)
      :multiply => goes_on = @compute(:multiply, instruction, edit turn)
      :divide => goes_on = @compute(:divide, instruction, edit turn)
      :remainder => goes_on = @compute(:remainder, instruction, edit turn)
      :less => {
        (a, b) = @operands(instruction, turn)
        if a < b { turn.follow(instruction.next) } else { turn.follow(instruction.otherwise) }
      }
      :equal => {
        (a, b) = @operands(instruction, turn)
        if a == b { turn.follow(instruction.next) } else { turn.follow(instruction.otherwise) }
      }
      :await_less => {
        (a, b) = @operands(instruction, turn)
        if @await(instruction, a < b, edit turn) { return :preempted }
      }
      :await_equal => {
        (a, b) = @operands(instruction, turn)
        if @await(instruction, a == b, edit turn) { return :preempted }
      }
      :repeat => {
        (passes, times) = @operands(instruction, turn)
        @cells[instruction.left] = if passes < times { passes + 1 } else { 0 }
        if passes < times {
          turn.follow(instruction.next)
        } else {
          turn.follow(instruction.otherwise)
        }
      }
      :loop_head => {
        turn.follow(instruction.next)
        if turn.steps() >= @look_at { return :at_loop(instruction.target) }
      }
      :acquire => {
        if @cells[instruction.target] != no_holder { return @block(instruction.target, turn) }
        @cells[instruction.target] = turn.thread
        turn.follow(instruction.next)
      }
      :release => {
        if @cells[instruction.target] != turn.thread { fail FailureKind.bad_release }
        goes_on = @store(instruction, no_holder, edit turn)
      }
      :yield => {
        goes_on = turn.steps() < @eager_steps
        if goes_on { @record(turn) } else { @yielded |= turn.bit }
        turn.follow(instruction.next)
      }
      :block => {
        turn.follow(instruction.next)
        for cell in program.watched[program.source_of(turn.address)] { @waiters[cell] |= turn.bit }
        @awake &= ~turn.bit
        return :preempted
      }
      :refute => fail FailureKind.assertion
      :end => {
        @awake &= ~turn.bit
        return :preempted
      }
    }

    prove after == @state_in(program.layout, turn, in_step)
    if not goes_on or turn.steps_left == 0 { return :preempted }
  }
}

inline fn Turn.steps(self) -> Int { @stop - @steps_left }

inline fn Turn.follow(edit self, link: Link) {
  @address = link.to
  @steps_left -= link.steps
}

inline fn Machine.record(edit self, turn: Turn) {
  @trace[Int(@traced % trace_size)] = turn.address
  @traced += 1
}

inline fn Machine.operands(edit self, instruction: Instruction, turn: Turn) -> (Int, Int) {
  @record(turn)
  (@cells[instruction.left], @cells[instruction.right])
}

inline fn Machine.compute(
  edit self,
  opcode: Opcode,
  instruction: Instruction,
  edit turn: Turn,
) -> Bool {
  (a, b) = @operands(instruction, turn)
  @store(instruction, calculate(opcode, a, b), edit turn)
}

// Returns false if it wakes a higher thread, unless that would split a step.
inline fn Machine.store(edit self, instruction: Instruction, value: Int, edit turn: Turn) -> Bool {
  target = instruction.target
  turn.follow(instruction.next)
  @cells[target] = value
  woken = @waiters[target]
  if woken == 0 { return true }

  @waiters[target] = 0
  @awake |= woken
  woken & (turn.bit - 1) == 0 or instruction.next.steps == 0
}

// Returns whether the thread blocks.
inline fn Machine.await(edit self, instruction: Instruction, holds: Bool, edit turn: Turn) -> Bool {
  link = if holds { instruction.next } else { instruction.otherwise }
  if link.to != turn.address {
    turn.follow(link)
    return false
  }

  @waiters[instruction.right] |= turn.bit
  _ = @block(instruction.left, turn)
  true
}

inline fn Machine.block(edit self, cell: Cell, turn: Turn) -> TurnEnd {
  @waiters[cell] |= turn.bit
  @awake &= ~turn.bit
  :preempted
}

pub fn Machine.last_thread(self) -> ThreadIndex { @threads[@last_place] }

// Returns the holder of the lock that a thread at this address is waiting for, or `no_holder`.
pub inline fn Machine.blocker(self, code: [Instruction], address: Address) -> Int {
  instruction = code[address]
  if instruction.opcode == :acquire { @cells[instruction.target] } else { no_holder }
}

// A new cycle has to include the thread that just moved, and an older one would have ended the run.
// So the chain of holders either ends or comes back to this thread.
inline fn Machine.waits_for_itself(self, code: [Instruction], turn: Turn) -> Bool {
  var holder = @blocker(code, turn.address)
  while holder != no_holder {
    if holder == turn.thread { return true }
    holder = @blocker(code, @positions[holder])
  }

  false
}
