// Runs a compiled script. It takes the same steps as a Scheduler, several times as fast, but can't
// show them one by one.
import ./kernel { Kernel }
import ./outcome { Cause, FailureKind, Outcome }
import ./program { Address, Instruction, Link, Opcode, Program, calculate, no_holder }
import ./run_queue { Rank }
import ./schedule { Schedule, Slot }
import ./scheduler { Run }
import ./script { Script, ThreadId }
import ./skipper { Progress, Skipper, trace_size }

// A thread's slot in the order of priority. Bit n of a set of threads stands for the nth place.
type Place { thread: ThreadId, rank: Rank }

// The thread stays at the instruction that failed, or at its place in the cycle of locks.
type Fault { kind: FailureKind, thread: ThreadId }

pub type Runner {
  program: read Program,
  cells: List<Int>,
  waiters: List<u64>,  // A write to a cell wakes these threads. Waking too many does no harm.
  progress: Progress = Progress {},
  skipper: Skipper,
  places: List<Place> = [],
  last_place: Size = 0,
  slots: List<Slot?> = [],  // This is indexed by rank. A spare rank has none.
  used: List<Int> = [],     // So is this. A slot's count is only stored when its thread leaves it.
  eager_steps: Int = 0,
  fault: Fault? = none,
}

pub fn Runner.new(program: Program) -> Runner {
  Runner {
    program,
    cells: program.cells,
    waiters: List.filled(program.cells.size, 0),
    skipper: Skipper.new(program),
  }
}

pub fn Runner.steps(self) -> Int { @progress.steps }

// Starts a new run, with some spare ranks below the slots for `demote` to fill.
pub fn Runner.load(edit self, slots: [Slot], eager_steps: Int, spare_ranks: Size) {
  end = @program.layout.end
  @cells[..end].copy_from(@program.cells[..end])
  (@progress.steps, @eager_steps, @fault) = (0, eager_steps, none)
  @slots.clear()
  @places.clear()
  var placed: u64 = 0
  for rank, slot in slots {
    @slots.push(slot)
    if placed & bit_of(slot.thread) != 0 { continue }
    placed |= bit_of(slot.thread)
    @places.push(Place { thread: slot.thread, rank: Rank(rank) })
    @budget_left(slot.thread) = allowance(slot)
  }

  @slots.grow_by(spare_ranks, none)
  @used.clear()
  @used.grow_by(@slots.size, 0)
  @wake_all()
}

inline fn bit_of(index: Int) -> u64 { u64(1) << index }

fn allowance(slot: Slot) -> Int { slot.budget else Int.max_value() }

inline fn Runner.budget_left(self, thread: ThreadId) -> edit Int {
  @cells[Int(@program.layout.budgets_at) + thread]
}

fn Runner.wake_all(edit self) {
  @progress.awake = if @places.is_empty() { 0 } else { u64.max_value() >> (64 - @places.size) }
  @progress.yielded = 0
  @waiters.fill(0)
  @skipper.forget(edit @progress)
}

// Goes on until the run has taken `limit` steps, has failed or has no thread to run.
pub fn Runner.run_until(edit self, limit: Int) {
  while @steps() < limit and @fault is none {
    pause = if @skipper.resting > 0 {
      @interpret_plainly(limit)
    } else {
      @interpret_and_skip(limit)
    }

    match pause {
      :at_limit => {}
      :halted => return
      :spent => @reverse(@successor())
    }
  }
}

type Pause = at_limit | halted | spent

fn Runner.interpret_plainly(edit self, limit: Int) -> Pause {
  start = @steps()
  pause = @interpret(start + min(limit - start, @skipper.resting), is_tracing: false)
  @skipper.rest(@steps() - start)
  pause
}

fn Runner.interpret_and_skip(edit self, limit: Int) -> Pause { @interpret(limit, is_tracing: true) }

// The part of a run's state that stays in registers. The running thread's turn lasts until `stop`.
type Turn { progress: Progress, stop: Int = 0, bit: u64 = 0, address: Int = 0 }

inline fn Runner.interpret(edit self, limit: Int, is_tracing: Bool) -> Pause {
  code = @program.code[..]
  budgets_at = Int(@program.layout.budgets_at)
  edit cells = @cells[..]
  edit waiters = @waiters[..cells.size]
  var turn = Turn { progress: @progress }, pause = Pause.at_limit
  while turn.progress.steps < limit {
    ready = turn.progress.awake & ~turn.progress.yielded
    if ready == 0 {
      if replace(edit turn.progress.yielded, 0) != 0 { continue }
      pause = :halted
      break
    }

    place = ready.trailing_zeros()
    thread = Int(@places[place].thread)
    (start, budget) = (turn.progress.steps, cells[budgets_at + thread])
    (turn.bit, turn.address) = (bit_of(place), cells[thread])
    turn.stop = start + min(limit - start, budget)
    var failure: FailureKind? = none
    loop {
      turn.execute(
        code[turn.address],
        thread,
        @eager_steps,
        edit cells,
        edit waiters,
        edit @skipper.trace,
        is_tracing,
      ) catch kind {
        failure = kind
        turn.progress.steps += 1
        break
      }

      if turn.progress.steps >= turn.stop or (is_tracing and code[turn.address].loop_mark != 0) {
        break
      }
    }

    cells[thread] = turn.address
    taken = turn.progress.steps - start
    if taken == 0 { continue }

    cells[budgets_at + thread] = budget - taken
    @last_place = place
    if failure is none and waits_for_itself(code, cells, thread) { failure = :lock_cycle }
    if failure is some(kind) {
      @fault = Fault { kind, thread: ThreadId(thread) }
      pause = :halted
      break
    }

    if taken == budget {
      pause = :spent
      break
    }

    mark = code[turn.address].loop_mark
    if is_tracing and mark != 0 {
      @progress = turn.progress
      @skipper.visit(mark, edit cells, edit @progress, limit, @eager_steps)
      turn.progress = @progress
      if @skipper.resting > 0 { break }
    }
  }

  @progress = turn.progress
  pause
}

inline fn Turn.execute(
  edit self,
  instruction: Instruction,
  thread: Int,
  eager_steps: Int,
  edit cells: [Int],
  edit waiters: [u64],
  edit trace: [Address; trace_size],
  is_tracing: Bool,
) {
  Instruction { opcode, target, left, right, next, otherwise, .. } = instruction
  if is_tracing {
    trace[@progress.traced & (trace_size - 1)] = Address.wrap(@address)
    @progress.traced += Int(Int(opcode) <= Int(Opcode.repeat))
  }

  match opcode {
    :add =>
      @store(instruction, calculate(:add, cells[left], cells[right]), edit cells, edit waiters)
    :subtract =>
      @store(instruction, calculate(:subtract, cells[left], cells[right]), edit cells, edit waiters)
    :multiply =>
      @store(instruction, calculate(:multiply, cells[left], cells[right]), edit cells, edit waiters)
    :divide =>
      @store(instruction, calculate(:divide, cells[left], cells[right]), edit cells, edit waiters)
    :remainder => @store(
      instruction,
      calculate(:remainder, cells[left], cells[right]),
      edit cells,
      edit waiters,
    )
    :less => if cells[left] < cells[right] { @follow(next) } else { @follow(otherwise) }
    :equal => if cells[left] == cells[right] { @follow(next) } else { @follow(otherwise) }
    :repeat => if cells[left] < cells[right] {
      cells[left] += 1
      @follow(next)
    } else {
      cells[left] = 0
      @follow(otherwise)
    }
    :acquire => if cells[target] == no_holder {
      cells[target] = thread
      @follow(next)
    } else {
      waiters[target] |= @bit
      @sleep()
    }
    :release => {
      if cells[target] != thread { fail FailureKind.bad_release }
      @store(instruction, no_holder, edit cells, edit waiters)
    }
    :yield => {
      if @progress.steps >= eager_steps {
        (@progress.yielded, @stop) = (@progress.yielded | @bit, 0)
      } else if is_tracing {
        @progress.traced += 1
      }

      @follow(next)
    }
    :watch => {
      waiters[target] |= @bit
      @follow(next)
    }
    :block => {
      waiters[target] |= @bit
      @follow(next)
      @sleep()
    }
    :refute => fail FailureKind.assertion
    :end => @sleep()
  }
}

inline fn Turn.follow(edit self, link: Link) {
  @address = link.to
  @progress.steps += link.steps
}

inline fn Turn.sleep(edit self) { (@progress.awake, @stop) = (@progress.awake & ~@bit, 0) }

// Only a step's last instruction writes a cell that has waiters, so a step is never split.
inline fn Turn.store(
  edit self,
  instruction: Instruction,
  value: Int,
  edit cells: [Int],
  edit waiters: [u64],
) {
  cells[instruction.target] = value
  woken = waiters[instruction.target]
  if woken != 0 {
    waiters[instruction.target] = 0
    @progress.awake |= woken
    if woken & (@bit - 1) != 0 { @stop = 0 }
  }

  @follow(instruction.next)
}

// Returns the holder of the lock that the thread is waiting for, or `no_holder`.
inline fn blocker(code: [Instruction], cells: [Int], thread: Int) -> Int {
  instruction = code[cells[thread]]
  if instruction.opcode == :acquire { cells[instruction.target] } else { no_holder }
}

// A new cycle has to include the thread that just moved, and an older one would have ended the run.
// So the chain of holders either ends or comes back to this thread.
inline fn waits_for_itself(code: [Instruction], cells: [Int], thread: Int) -> Bool {
  var holder = blocker(code, cells, thread)
  while holder != no_holder and holder != thread { holder = blocker(code, cells, holder) }
  holder == thread
}

// Returns the rank of the next slot of the thread that moved last.
fn Runner.successor(self) -> Rank? {
  Place { thread, rank } = @places[@last_place]
  distance = try @slots[rank + 1..].find_where(slot => slot?.thread == thread)
  Rank(rank + 1 + distance)
}

fn Runner.used_in(self, place: Place) -> Int {
  allowance(@slot(place.rank)) - @budget_left(place.thread)
}

inline fn Runner.slot(self, rank: Rank) -> edit Slot {
  @slots[rank] else panic("a spare rank never runs")
}

// Moves the thread that moved last down to the rank, or else out of the run.
fn Runner.reverse(edit self, successor: Rank?) {
  spent = @places.remove(@last_place)
  @used[spent.rank] = @used_in(spent)
  if successor is some(rank) {
    at = @places.partition_point(place => place.rank < rank)
    @places.insert(at, Place { thread: spent.thread, rank })
    @budget_left(spent.thread) = allowance(@slot(rank))
  }

  @wake_all()
}

// Moves the thread that has just taken a step to a spare rank, as if that step had spent its
// budget. A thread that's already below that rank stays where it is.
pub fn Runner.demote(edit self, spare_rank: Rank) {
  require @slots[spare_rank] is none

  Place { thread, rank } = @places[@last_place]
  if spare_rank < rank { return }

  @slots[spare_rank] = Slot { thread }
  @reverse(spare_rank)
  @slot(rank).budget = @used[rank]
}

pub fn Runner.outcome(self, script: Script) -> Outcome {
  if @fault is some(fault) {
    return :failed(Cause { kind: fault.kind, lines: @lines_of(script, fault) })
  }

  if @has_passed(script) { :passed } else { @kernel(script).verdict(script) }
}

// Most trials pass, and this finds that out without building a Kernel.
fn Runner.has_passed(self, script: Script) -> Bool {
  memory = @cells[@program.layout.memory_at..]
  @cells[..script.threads.size].all(address => address == 0)
    and script.final_checks.all(final => (final.condition.value(memory, 0) != 0) catch _ { false })
}

fn Runner.lines_of(self, script: Script, fault: Fault) -> List<Int> {
  var lines = List<Int>(), thread = Int(fault.thread)
  loop {
    lines.push(script.steps[@program.sources[@cells[thread]]].line)
    if fault.kind != :lock_cycle { break }
    thread = blocker(@program.code, @cells, thread)
    if thread == fault.thread { break }
  }

  lines.sort()
  lines.dedup()
  lines
}

// Returns the state that a Scheduler's kernel would be in.
pub fn Runner.kernel(self, script: Script) -> Kernel {
  layout = @program.layout
  Kernel.at(
    positions: @cells[..script.threads.size].map(address => @program.sources[address]),
    memory: @cells[layout.memory_at..layout.end],
    holders: @cells[layout.locks_at..layout.events_at].map(holder => ThreadId.of(holder)),
    signaled: @cells[layout.events_at..layout.budgets_at].map(event => event != 0),
  )
}

// Returns a schedule that repeats the run so far, with its demotions.
pub fn Runner.schedule(self) -> Schedule {
  Schedule {
    slots: @slots.filter_map(slot => slot),
    max_steps: @steps(),
    eager_steps: @eager_steps,
  }
}

// Runs the schedule from its start.
pub fn Runner.run(edit self, script: Script, schedule: Schedule) -> Run {
  @load(schedule.slots, schedule.eager_steps, 0)
  @run_until(schedule.max_steps)
  var used = @used
  for place in @places { used[place.rank] = @used_in(place) }
  Run { outcome: @outcome(script), steps: @steps(), used }
}
