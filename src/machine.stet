// The interpreter for compiled scripts. All of its state is in one block, and each array has room
// for every value of its index's type, so the loop needs few registers and few guards.
import ./outcome { FailureKind }
import ./program {
  Address, Cell, Instruction, Link, Opcode, ThreadIndex, calculate, max_cells, max_threads,
  no_holder,
}

pub const trace_size = 1 << 12

// A place is a position in the order of priority, where 0 is the highest. Bit n of a set of threads
// stands for the one in place n.
pub data Machine {
  steps: Int = 0,
  eager_steps: Int = 0,
  look_at: Int = 0,  // From this step on, it pauses at the head of each loop.
  awake: u64 = 0,    // These aren't known to be blocked.
  yielded: u64 = 0,
  traced: u64 = 0,                                         // This counts the additions to `trace`.
  last_place: ThreadIndex = 0,                             // This took the latest step.
  threads: [ThreadIndex; max_threads] = [0; max_threads],  // This is indexed by place,
  positions: [Address; max_threads] = [0; max_threads],    // and this by thread.
  cells: [Int; max_cells] = [0; max_cells],

  // A write to a cell wakes these threads. Waking too many does no harm.
  waiters: [u64; max_cells] = [0; max_cells],

  // This ring has the arithmetic, the comparisons and the yields that were ignored.
  trace: [Address; trace_size] = [0; trace_size],
}

// After `spent` or `failed`, the thread in question is the one that took the latest step. One that
// failed stays at that instruction, or at its place in the cycle of locks.
pub type Pause = at_limit | at_loop(mark: Int) | spent | idle | failed(FailureKind)

type TurnEnd = preempted | at_loop(mark: Int) | failed(FailureKind)

// One thread's turn, which ends once `steps_left` is 0.
type Turn { thread: ThreadIndex, bit: u64, address: Address, steps_left: Int, stop: Int }

// Always runs the highest thread that can run.
pub fn Machine.run_until(edit self, code: [Instruction], limit: Int) -> Pause {
  require 0 <= @steps < limit

  loop {
    ready = @awake & ~@yielded
    if ready == 0 {
      if replace(edit @yielded, 0) == 0 { return :idle }
      continue
    }

    place = ThreadIndex(ready.trailing_zeros())
    thread = @threads[place]
    allowed = min(limit - @steps, @cells[thread])
    var turn = Turn {
      thread,
      bit: u64(1) << place,
      address: @positions[thread],
      steps_left: allowed,
      stop: @steps + allowed,
    }

    end = @take_turn(code, edit turn) catch kind {
      turn.steps_left -= 1
      :failed(kind)
    }

    @positions[thread] = turn.address
    taken = allowed - turn.steps_left
    if taken > 0 {
      @steps += taken
      @cells[thread] -= taken
      @last_place = place
    }

    match end {
      :failed(kind) => return :failed(kind)
      :at_loop(mark) => return :at_loop(mark)
      else => {}
    }

    if taken > 0 and @waits_for_itself(code, turn) { return :failed(:lock_cycle) }
    if turn.steps_left == 0 {
      return if @cells[thread] == 0 { :spent } else { :at_limit }
    }
  }
}

inline fn Machine.take_turn(edit self, code: [Instruction], edit turn: Turn) -> TurnEnd {
  loop {
    instruction = code[turn.address]
    var goes_on = true
    match instruction.opcode {
      :add => goes_on = @compute(:add, instruction, edit turn)
      :subtract => goes_on = @compute(:subtract, instruction, edit turn)
      :multiply => goes_on = @compute(:multiply, instruction, edit turn)
      :divide => goes_on = @compute(:divide, instruction, edit turn)
      :remainder => goes_on = @compute(:remainder, instruction, edit turn)
      :less => {
        (a, b) = @operands(instruction, turn)
        if a < b { turn.follow(instruction.next) } else { turn.follow(instruction.otherwise) }
      }
      :equal => {
        (a, b) = @operands(instruction, turn)
        if a == b { turn.follow(instruction.next) } else { turn.follow(instruction.otherwise) }
      }
      :await_less => {
        (a, b) = @operands(instruction, turn)
        if @await(instruction, a < b, edit turn) { return :preempted }
      }
      :await_equal => {
        (a, b) = @operands(instruction, turn)
        if @await(instruction, a == b, edit turn) { return :preempted }
      }
      :repeat => {
        (passes, times) = @operands(instruction, turn)
        @cells[instruction.left] = if passes < times { passes + 1 } else { 0 }
        if passes < times {
          turn.follow(instruction.next)
        } else {
          turn.follow(instruction.otherwise)
        }
      }
      :loop_head => {
        turn.follow(instruction.next)
        if turn.steps() >= @look_at { return :at_loop(instruction.target) }
      }
      :acquire => {
        if @cells[instruction.target] != no_holder { return @block(instruction.target, turn) }
        @cells[instruction.target] = turn.thread
        turn.follow(instruction.next)
      }
      :release => {
        if @cells[instruction.target] != turn.thread { fail FailureKind.bad_release }
        goes_on = @store(instruction, no_holder, edit turn)
      }
      :yield => {
        goes_on = turn.steps() < @eager_steps
        if goes_on { @record(turn) } else { @yielded |= turn.bit }
        turn.follow(instruction.next)
      }
      :watch => {
        @waiters[instruction.target] |= turn.bit
        turn.follow(instruction.next)
      }
      :block => {
        turn.follow(instruction.next)
        return @block(instruction.target, turn)
      }
      :refute => fail FailureKind.assertion
      :end => {
        @awake &= ~turn.bit
        return :preempted
      }
    }

    if not goes_on or turn.steps_left == 0 { return :preempted }
  }
}

inline fn Turn.steps(self) -> Int { @stop - @steps_left }

inline fn Turn.follow(edit self, link: Link) {
  @address = link.to
  @steps_left -= link.steps
}

inline fn Machine.record(edit self, turn: Turn) {
  @trace[Int(@traced % trace_size)] = turn.address
  @traced += 1
}

inline fn Machine.operands(edit self, instruction: Instruction, turn: Turn) -> (Int, Int) {
  @record(turn)
  (@cells[instruction.left], @cells[instruction.right])
}

inline fn Machine.compute(
  edit self,
  opcode: Opcode,
  instruction: Instruction,
  edit turn: Turn,
) -> Bool {
  (a, b) = @operands(instruction, turn)
  @store(instruction, calculate(opcode, a, b), edit turn)
}

// Returns false if it wakes a higher thread. Only a step's last instruction writes a cell that has
// waiters, so a step is never split.
inline fn Machine.store(edit self, instruction: Instruction, value: Int, edit turn: Turn) -> Bool {
  target = instruction.target
  turn.follow(instruction.next)
  @cells[target] = value
  woken = @waiters[target]
  if woken == 0 { return true }

  @waiters[target] = 0
  @awake |= woken
  woken & (turn.bit - 1) == 0
}

// Returns whether the thread blocks.
inline fn Machine.await(edit self, instruction: Instruction, holds: Bool, edit turn: Turn) -> Bool {
  link = if holds { instruction.next } else { instruction.otherwise }
  if link.to != turn.address {
    turn.follow(link)
    return false
  }

  @waiters[instruction.right] |= turn.bit
  _ = @block(instruction.left, turn)
  true
}

inline fn Machine.block(edit self, cell: Cell, turn: Turn) -> TurnEnd {
  @waiters[cell] |= turn.bit
  @awake &= ~turn.bit
  :preempted
}

// Returns the holder of the lock that a thread at this address is waiting for, or `no_holder`.
pub inline fn Machine.blocker(self, code: [Instruction], address: Address) -> Int {
  instruction = code[address]
  if instruction.opcode == :acquire { @cells[instruction.target] } else { no_holder }
}

// A new cycle has to include the thread that just moved, and an older one would have ended the run.
// So the chain of holders either ends or comes back to this thread.
inline fn Machine.waits_for_itself(self, code: [Instruction], turn: Turn) -> Bool {
  var holder = @blocker(code, turn.address)
  while holder != no_holder {
    if holder == turn.thread { return true }
    holder = @blocker(code, @positions[holder])
  }

  false
}
