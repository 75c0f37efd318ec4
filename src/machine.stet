// The interpreter for compiled scripts. All of its state is in one block, and each array has room
// for every value of its index's type, so the loop needs few registers and few guards.
import ./moves {
  Move, Phase, State, bit_of, cleared_below, comes_back, has, has_only_below, holder_at, trace_size,
}
import ./outcome { FailureKind }
import ./program {
  Address, Cell, Cells, Instruction, Layout, Link, Opcode, Program, ThreadIndex, calculate,
  max_cells, max_machine_threads, no_holder,
}
import ./schedule { Budget }

// A place is a position in the order of priority, where 0 is the highest. Bit n of a set of threads
// stands for the one in place n.
pub data Machine {
  steps: Int = 0,
  eager_steps: Int = 0,
  look_at: Int = 0,  // From this step on, it pauses at the head of each loop.
  placed: Size = 0,  // This many places have a thread.
  awake: u64 = 0,    // These aren't known to be blocked.
  yielded: u64 = 0,
  awaited: u64 = 0,  // These foreground threads haven't finished. Its bits go by thread, not place.
  traced: u64 = 0,  // This counts the additions to `trace`.
  last_place: ThreadIndex = 0,  // This took the latest step.
  // This is indexed by place,
  threads: [ThreadIndex; max_machine_threads] = [0; max_machine_threads],
  positions: [Address; max_machine_threads] = [0; max_machine_threads],  // and this by thread.
  cells: Cells = [0; max_cells],

  // A write to a cell wakes these threads. Waking too many does no harm.
  waiters: [u64; max_cells] = [0; max_cells],

  // This ring has the arithmetic, the comparisons and the yields that were ignored.
  trace: [Address; trace_size] = [0; trace_size],
}

// After `spent` or `failed`, the thread in question is the one that took the latest step. One that
// failed stays at that instruction, or at its place in the cycle of locks.
pub type Pause = at_limit | at_loop(mark: Int) | spent | idle | ended | failed(FailureKind)

type TurnEnd = preempted | at_loop(mark: Int) | failed(FailureKind)

// One thread's turn, which ends once `steps_left` is 0.
type Turn {
  thread: ThreadIndex,
  bit: u64,
  address: Address,
  steps_left: Int,
  stop: Int,
  place: ProofOnly<ThreadIndex>,
  phase: ProofOnly<Phase> = proof_only(:between),
}

pub spec fn Machine.state(self, layout: Layout, phase: Phase) -> State {
  State {
    phase,
    steps: @steps,
    eager_steps: @eager_steps,
    threads: @threads[..min(@placed, max_machine_threads)],
    awake: @awake,
    yielded: @yielded,
    positions: @positions,
    budgets: @cells[..layout.locks_at],
    holders: @cells[min(layout.locks_at, layout.events_at)..layout.events_at],
    cells: cleared_below(@cells, layout.events_at),
    trace: if @traced <= trace_size { @trace[..@traced] } else { none },
  }
}

// The machine only learns how far a thread has got when its turn ends.
spec fn Machine.state_in(self, layout: Layout, turn: Turn, phase: Phase) -> State {
  require @is_in(layout, turn)

  var positions = @positions
  positions[turn.thread] = turn.address
  steps = turn.stop - turn.steps_left
  budgets =
    @cells[..layout.locks_at].with_item_at(turn.thread, @cells[turn.thread] - (steps - @steps))
  State { ..@state(layout, phase), positions, steps, budgets }
}

spec fn Machine.is_in(self, layout: Layout, turn: Turn) -> Bool {
  turn.thread < layout.locks_at
    and 0 <= @steps
    and 0 <= turn.steps_left <= turn.stop - @steps <= @cells[turn.thread]
}

// Each place that's in use has a different one of the script's threads.
pub spec fn Machine.is_placed(self, layout: Layout) -> Bool {
  @placed <= max_machine_threads and every place in 0..@placed {
    @threads[place] < layout.locks_at
      and every higher in 0..place { @threads[higher] != @threads[place] }
  }
}

// Only places that are in use are ever awake. One that's asleep waits on all that it depends on.
pub spec fn Machine.has_waiters(
  self,
  program: Program,
  positions: [Address; max_machine_threads],
) -> Bool {
  has_only_below(@awake, @placed) and every cell: Cell {
    if cell < program.cells.size {
      has_only_below(@waiters[cell], @placed) and every place: ThreadIndex {
        if place < @placed
            and not has(@awake, place)
            and program.depends(positions[@threads[place]], cell) {
          has(@waiters[cell], place)
        }
      }
    }
  }
}

pub spec fn Machine.is_ready(self, program: Program) -> Bool {
  @is_placed(program.layout) and @has_waiters(program, @positions) and @knows_awaited(program)
}

pub spec fn Machine.knows_awaited(self, program: Program) -> Bool {
  every thread: ThreadIndex { has(@awaited, thread) == program.awaits(@positions, thread) }
}

pub spec fn Machine.phase_at(self, pause: Pause) -> Phase {
  match pause {
    :spent => :spent(@threads[@last_place])
    :failed(kind) => :failed(kind, @threads[@last_place])
    else => :between
  }
}

// Always runs the highest thread that can run, until the foreground threads have finished.
pub fn Machine.run_until(edit self, program: Program, limit: Int) -> Pause {
  spec layout = program.layout
  require 0 <= @steps < limit
  proved require program.is_tidy() and @is_ready(program)
  claim @is_ready(program) and @placed == old @placed and @threads == old @threads

  // It makes only legal moves, and doesn't pause with a thread partway through a step.
  claim (old self).state(layout, :between).leads_to(program, @state(layout, @phase_at(result)))
  claim 0 <= @steps <= limit and match result {
    :at_limit => @steps == limit
    :idle => @awake == 0
    :ended => @awaited == 0
    :spent => @last_place < @placed
    else => true
  }

  spec start = @state(layout, :between)
  proof moves.leads_to_itself(program, start)
  loop {
    invariant 0 <= @steps < limit
      and @is_ready(program)
      and start.leads_to(program, @state(layout, :between))

    if @awaited == 0 { return :ended }
    ready = @awake & ~@yielded
    if ready == 0 {
      proof moves.leads_on(program, start, @state(layout, :between), :end_yields)
      if replace(edit @yielded, 0) == 0 { return :idle }
      continue
    }

    place = ThreadIndex(ready.trailing_zeros())
    prove has(@awake, place) and @state(layout, :between).is_highest(place)
    thread = @threads[place]
    allowed = Budget(min(limit - @steps, @cells[thread]))
    var turn = Turn {
      thread,
      bit: u64(1) << place,
      address: @positions[thread],
      steps_left: allowed,
      stop: @steps + allowed,
      place: proof_only(place),
    }

    prove @state_in(layout, turn, :between) == @state(layout, :between)
    end = @take_turn(program, edit turn, proof_only(start)) catch kind {
      turn.steps_left -= 1
      :failed(kind)
    }

    spec phase: Phase = if end is :failed(kind) { :failed(kind, thread) } else { turn.phase }
    spec stopped = @state_in(layout, turn, phase)
    @positions[thread] = turn.address
    if program.code[turn.address].opcode == :end { @awaited &= ~(u64(1) << thread) }
    taken = allowed - turn.steps_left
    if taken > 0 {
      @steps += taken
      @cells[thread] -= taken
      @last_place = place
    }

    prove @state(layout, phase) == stopped and start.leads_to(program, stopped)
    match end {
      :failed(kind) => return :failed(kind)
      :at_loop(mark) => return :at_loop(mark)
      else => {}
    }

    proof moves.leads_on(program, start, stopped, :check)
    if taken > 0 and @waits_for_itself(program, turn) { return :failed(:lock_cycle) }
    if turn.steps_left == 0 {
      return if @cells[thread] == 0 { :spent } else { :at_limit }
    }
  }
}

// The turn has come here by legal moves.
spec fn Machine.has_come(self, program: Program, turn: Turn, start: State, phase: Phase) -> Bool {
  @is_in(program.layout, turn) and start.leads_to(program, @state_in(program.layout, turn, phase))
}

// The waiters are right once the turn's thread is where the turn has got to.
spec fn Machine.has_waiters_in(self, program: Program, turn: Turn) -> Bool {
  var positions = @positions
  positions[turn.thread] = turn.address
  @has_waiters(program, positions)
}

// An instruction has woken the waiters of a cell, or put its own thread to sleep, or neither.
spec fn Machine.has_waited_as(
  self,
  program: Program,
  turn: Turn,
  before: Machine,
  cell: Cell,
) -> Bool {
  var cleared = before.waiters
  cleared[cell] = 0
  (@awake, @waiters) == (before.awake, before.waiters)
    or (cell < program.cells.size
      and (@awake, @waiters) == (before.awake | before.waiters[cell], cleared))
    or (@awake == before.awake & ~turn.bit and every other: Cell {
      @waiters[other] == before.waiters[other] | turn.bit
        or (@waiters[other] == before.waiters[other] and not program.depends(turn.address, other))
    })
}

proof fn keeps_waiters(
  program: Program,
  before: Machine,
  earlier: Turn,
  after: Machine,
  turn: Turn,
  cell: Cell,
) {
  require before.is_placed(program.layout), before.has_waiters_in(program, earlier)
  require (after.threads, after.placed, after.positions)
    == (before.threads, before.placed, before.positions)
  require turn.place < before.placed, turn.thread == earlier.thread == before.threads[turn.place]
  require turn.bit == bit_of(turn.place), has(before.awake, turn.place)
  require after.has_waited_as(program, turn, before, cell)
  claim after.has_waiters_in(program, turn)

  moves.has_either(before.awake, before.waiters[cell])
  moves.has_all_but(before.awake, turn.place)
  prove every other: Cell {
    every place: ThreadIndex {
      has(before.waiters[other] | turn.bit, place)
        == (has(before.waiters[other], place) or place == turn.place)
    }
  }
}

// A thread can only be left unchecked if it has taken a step, and has to be if it may be in a
// cycle.
spec fn Machine.has_phase_for(self, program: Program, turn: Turn) -> Bool {
  has_stepped = turn.stop - turn.steps_left > @steps
  if turn.phase == :unchecked(turn.thread) { return has_stepped }
  (turn.phase is :between or turn.phase == :in_step(turn.thread))
    and turn.steps_left > 0
    and (not has_stepped or program.opcode_at(turn.address) != :acquire)
}

inline fn Machine.take_turn(
  edit self,
  program: Program,
  edit turn: Turn,
  start: ProofOnly<State>,
) -> TurnEnd {
  proved require program.is_tidy() and @is_placed(program.layout)
  proved require turn.place < @placed
    and turn.thread == @threads[turn.place]
    and turn.bit == bit_of(turn.place)
  proved require @has_come(program, turn, start, :between)
    and @state(program.layout, :between).is_highest(turn.place)
  proved require @has_waiters_in(program, turn) and not program.has_ended(@positions)
  proved require turn.phase is :between and turn.steps_left == turn.stop - @steps > 0
  claim (@threads, @placed, @steps, @positions) == old (@threads, @placed, @steps, @positions)
  claim turn.thread == old turn.thread
    and turn.stop == old turn.stop
    and @cells[turn.thread] == (old @cells)[turn.thread]
  claim @has_waiters_in(program, turn)
  claim program.opcode_at(old turn.address) != :end or turn.address == old turn.address
  claim if fails kind {
    turn.steps_left > 0
      and @is_in(program.layout, turn)
      and @has_come(
        program,
        Turn { ..turn, steps_left: turn.steps_left - 1 },
        start,
        :failed(kind, turn.thread),
      )
  }

  claim if succeeds {
    @has_come(program, turn, start, turn.phase)
      and @has_phase_for(program, turn)
      and turn.ends_with(result)
  }

  loop {
    // The turn has got here by legal moves.
    invariant @has_come(program, turn, start, turn.phase) and @has_phase_for(program, turn)

    // It lasts only while its thread is the highest.
    invariant @has_waiters_in(program, turn)
      and @state(program.layout, :between).is_highest(turn.place)

    instruction = program.code[turn.address]
    spec (machine, earlier) = (self, turn)
    proof moves.leads_on(
      program,
      start,
      @state_in(program.layout, turn, turn.phase),
      :run(turn.place, @waiters[instruction.target]),
    )
    end = @execute(program, instruction, edit turn)
    proof keeps_waiters(program, machine, earlier, self, turn, instruction.target)
    if end is some(reason) { return reason }
  }
}

spec fn Turn.ends_with(self, end: TurnEnd) -> Bool {
  match end {
    :preempted => @phase is not :in_step(_)
    :at_loop(_) => @phase is :between
    :failed(_) => false
  }
}

// Runs one instruction, and returns why the turn ends if it does.
inline fn Machine.execute(
  edit self,
  program: Program,
  instruction: Instruction,
  edit turn: Turn,
) -> TurnEnd? {
  spec layout = program.layout
  spec move = Move.run(old turn.place, (old @waiters)[instruction.target])
  proved require program.is_tidy() and program.code.get(turn.address) == instruction
  proved require @is_placed(layout) and @is_in(layout, turn) and turn.steps_left > 0
  proved require turn.place < @placed
    and turn.thread == @threads[turn.place]
    and turn.bit == bit_of(turn.place)
  proved require @has_waiters_in(program, turn) and @has_phase_for(program, turn)
  proved require @state(layout, :between).is_highest(turn.place)
  proved require not program.has_ended(@positions)
  claim instruction.opcode != :end or turn.address == old turn.address
  claim (@threads, @placed, @steps, @positions) == old (@threads, @placed, @steps, @positions)
  claim (turn.thread, turn.place, turn.bit, turn.stop)
    == old (turn.thread, turn.place, turn.bit, turn.stop)
  claim @is_in(layout, turn) and @cells[turn.thread] == (old @cells)[turn.thread]
  claim if fails kind {
    (@awake, @waiters, turn.address, turn.steps_left)
        == old (@awake, @waiters, turn.address, turn.steps_left)
      and (old self).state_in(layout, old turn, old turn.phase).after(program, move) == @state_in(
        layout,
        Turn { ..turn, steps_left: turn.steps_left - 1 },
        :failed(kind, turn.thread),
      )
  }

  claim if succeeds {
    (old self).state_in(layout, old turn, old turn.phase).after(program, move)
      == @state_in(layout, turn, turn.phase)
  }

  claim if succeeds { @has_waited_as(program, turn, old self, instruction.target) }
  claim if succeeds {
    @has_phase_for(program, turn) and match result {
      some(end) => turn.ends_with(end)
      none => turn.steps_left > 0 and @state(layout, :between).is_highest(turn.place)
    }
  }

  spec before = @state_in(layout, turn, turn.phase)
  prove before.may_run(program, turn.place)
  prove instruction.target >= program.cells.size
    or before.wakes_enough(program, instruction.target, @waiters[instruction.target])
  turn.phase = proof_only(before.after(program, move)?.phase else :between)

  var goes_on = true
  match instruction.opcode {
    :add => goes_on = @compute(:add, instruction, edit turn)
    :subtract => goes_on = @compute(:subtract, instruction, edit turn)
    :multiply => goes_on = @compute(:multiply, instruction, edit turn)
    :divide => goes_on = @compute(:divide, instruction, edit turn)
    :remainder => goes_on = @compute(:remainder, instruction, edit turn)
    :less => {
      (a, b) = @operands(instruction, turn)
      if a < b { turn.follow(instruction.next) } else { turn.follow(instruction.otherwise) }
    }
    :equal => {
      (a, b) = @operands(instruction, turn)
      if a == b { turn.follow(instruction.next) } else { turn.follow(instruction.otherwise) }
    }
    :await_less => {
      (a, b) = @operands(instruction, turn)
      if @await(instruction, a < b, edit turn) { return :preempted }
    }
    :await_equal => {
      (a, b) = @operands(instruction, turn)
      if @await(instruction, a == b, edit turn) { return :preempted }
    }
    :repeat => {
      (passes, times) = @operands(instruction, turn)
      @cells[instruction.left] = if passes < times { passes + 1 } else { 0 }
      if passes < times {
        turn.follow(instruction.next)
      } else {
        turn.follow(instruction.otherwise)
      }
    }
    :loop_head => {
      turn.follow(instruction.next)
      if turn.steps() >= @look_at { return :at_loop(instruction.target) }
    }
    :acquire => {
      if @cells[instruction.target] != no_holder { return @block(instruction.target, turn) }
      @cells[instruction.target] = turn.thread
      turn.follow(instruction.next)
    }
    :release => {
      if @cells[instruction.target] != turn.thread { fail FailureKind.bad_release }
      goes_on = @store(instruction, no_holder, edit turn)
    }
    :yield => {
      goes_on = turn.steps() < @eager_steps
      if goes_on { @record(turn) } else { @yielded |= turn.bit }
      turn.follow(instruction.next)
    }
    :block => {
      turn.follow(instruction.next)
      watch(edit @waiters, program.watched[program.source_of(turn.address)], turn.bit)
      @awake &= ~turn.bit
      return :preempted
    }
    :refute => fail FailureKind.assertion
    :end => {
      @awake &= ~turn.bit
      return :preempted
    }
  }

  if goes_on and turn.steps_left != 0 { none } else { :preempted }
}

inline fn Turn.steps(self) -> Int { @stop - @steps_left }

inline fn Turn.follow(edit self, link: Link) {
  @address = link.to
  @steps_left -= link.steps
}

inline fn Machine.record(edit self, turn: Turn) {
  @trace[Int(@traced % trace_size)] = turn.address
  @traced += 1
}

inline fn Machine.operands(edit self, instruction: Instruction, turn: Turn) -> (Int, Int) {
  @record(turn)
  (@cells[instruction.left], @cells[instruction.right])
}

inline fn Machine.compute(
  edit self,
  opcode: Opcode,
  instruction: Instruction,
  edit turn: Turn,
) -> Bool {
  (a, b) = @operands(instruction, turn)
  @store(instruction, calculate(opcode, a, b), edit turn)
}

// Returns false if it wakes a higher thread. No thread waits for an intermediate result.
inline fn Machine.store(edit self, instruction: Instruction, value: Int, edit turn: Turn) -> Bool {
  target = instruction.target
  turn.follow(instruction.next)
  @cells[target] = value
  woken = @waiters[target]
  if woken == 0 or instruction.next.steps == 0 { return true }

  @waiters[target] = 0
  @awake |= woken
  woken & (turn.bit - 1) == 0
}

// Returns whether the thread blocks.
inline fn Machine.await(edit self, instruction: Instruction, holds: Bool, edit turn: Turn) -> Bool {
  link = if holds { instruction.next } else { instruction.otherwise }
  if link.to != turn.address {
    turn.follow(link)
    return false
  }

  @waiters[instruction.right] |= turn.bit
  _ = @block(instruction.left, turn)
  true
}

inline fn Machine.block(edit self, cell: Cell, turn: Turn) -> TurnEnd {
  @waiters[cell] |= turn.bit
  @awake &= ~turn.bit
  :preempted
}

inline fn watch(edit waiters: [u64; max_cells], cells: [Cell], bit: u64) {
  claim every cell: Cell {
    waiters[cell] == (old waiters)[cell] | if cells.has(cell) { bit } else { 0 }
  }

  for cell in cells { waiters[cell] |= bit }
}

pub fn Machine.last_thread(self) -> ThreadIndex { @threads[@last_place] }

// Returns the holder of the lock that a thread at this address is waiting for, or `no_holder`.
pub inline fn Machine.blocker(self, code: [Instruction], address: Address) -> Int {
  instruction = code[address]
  if instruction.opcode == :acquire { @cells[instruction.target] } else { no_holder }
}

// A new cycle has to include the thread that just moved, and an older one would have ended the run.
// So the chain of holders either ends or comes back to this thread.
inline fn Machine.waits_for_itself(self, program: Program, turn: Turn) -> Bool {
  spec holders = @state(program.layout, :between).holders
  proved require program.is_tidy() and turn.address == @positions[turn.thread]
  claim result == comes_back(program, @positions, holders, turn.thread, turn.thread, holders.size)

  var holder = @blocker(program.code, turn.address)
  if holder == no_holder { return false }

  spec var waiter = turn.thread
  for _cell in program.layout.locks_at..program.layout.events_at {
    invariant holder != no_holder and holder == holder_at(program, holders, @positions[waiter])
    invariant comes_back(program, @positions, holders, turn.thread, turn.thread, holders.size)
      == comes_back(
        program,
        @positions,
        holders,
        turn.thread,
        waiter,
        program.layout.events_at - _cell,
      )

    if holder == turn.thread { return true }
    next = ThreadIndex(holder)
    spec waiter = next
    holder = @blocker(program.code, @positions[next])
    if holder == no_holder { break }
  }

  false
}
