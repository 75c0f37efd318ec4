// Runs a compiled script. It takes the same steps as a Scheduler, several times as fast, and skips
// those that it can predict.
import ./endings {
  are_lines_of, cycle_from, cycle_of, is_cause, is_ending, is_outcome, is_verdict, line_of,
}
import ./faithful { is_faithful }
import ./kernel { Kernel }
import ./machine { Machine, Pause }
import ./moves { Phase, State }
import ./order { Reversal, Seating }
import ./outcome { Cause, FailureKind, Outcome }
import ./passes { untraced }
import ./program { Layout, Program, ThreadIndex, max_machine_threads }
import ./race { Race, is_run_of }
import ./run_queue { Rank }
import ./schedule { Schedule, Slot, are_among, has_slots }
import ./scheduler { Run }
import ./script { Script, ThreadId }
import ./skipper { Skipper }
import ./sound
import ./world { World }

type Fault { kind: FailureKind, thread: ThreadIndex }

pub type Runner {
  program: read Program,
  machine: Box<Machine>,
  skipper: Skipper,
  ranks: List<Rank> = [],     // This has the rank of the slot in each of the machine's places.
  by_rank: List<Slot?> = [],  // A spare rank has no slot.
  used: List<Int> = [],       // This is by rank too, and is only stored as a thread leaves a slot.
  fault: Fault? = none,
}
  claim @program.is_tidy() and @skipper.program == @program
  claim @machine.is_ready(@program) and @machine.placed == @ranks.size and @machine.steps >= 0
  claim @ranks.is_sorted()
  claim @fault is not none or @skipper.is_anchored_before(@machine.state(@program.layout, :between))
  claim every method { @program == old @program }

pub spec fn Runner.serves(self, script: Script) -> Bool { is_faithful(@program, script) }

spec fn Runner.state(self) -> State {
  phase: Phase = if @fault is some(fault) { :failed(fault.kind, fault.thread) } else { :between }
  untraced(@machine.state(@program.layout, phase))
}

pub spec fn Runner.world(self) -> World { sound.world_of(@program, @state()) }

pub spec fn Runner.is_sound(self, script: Script) -> Bool {
  @serves(script) and sound.is_sound(@program, script, @state())
}

pub spec fn Runner.is_as_sound_as(self, before: Runner) -> Bool {
  every script: Script {
    if before.is_sound(script) { @is_sound(script) }
  }
}

spec fn Runner.seating(self, start: Race) -> Seating {
  Seating { slots: start.slots, ranks: @ranks, used: @used }
}

// This is the run that starts so, with no spare ranks.
spec fn Runner.has_come_to(self, script: Script, start: Race, state: State) -> Bool {
  @is_sound(script)
    and @by_rank == start.slots.map(slot => some(slot))
    and order.follows(@program, script, start, @seating(start), state)
}

spec fn Runner.has_come_from(self, script: Script, start: Race) -> Bool {
  @has_come_to(script, start, @state())
}

// The thread that moved last has spent its budget, and hasn't been reversed yet.
spec fn Runner.spent_state(self) -> State {
  State { ..@state(), phase: :spent(@machine.last_thread()) }
}

spec fn Runner.follows(self, before: Runner) -> Bool {
  every script: Script {
    every start: Race {
      if before.has_come_from(script, start) { @has_come_from(script, start) }
    }
  }
}

pub fn Runner.new(program: Program) -> Runner {
  proved require program.is_tidy()
  claim every script: Script { result.serves(script) == is_faithful(program, script) }

  machine = Box.of(Machine { positions: program.starts, awaited: program.awaited })
  Runner { program, machine, skipper: Skipper.new(program) }
}

pub fn Runner.steps(self) -> Int { @machine.steps }

// Starts a new run. A rank with no slot is spare, for `demote` to fill.
pub fn Runner.load(edit self, by_rank: [Slot?], eager_steps: Int) {
  claim every script: Script {
    if (old self).serves(script) {
      @is_sound(script) and every slots: List<Slot> {
        if has_slots(by_rank, slots) {
          @has_come_from(script, Race.start(script, slots, eager_steps))
        }
      }
    }
  }

  claim @steps() == 0 and are_among(by_rank, @program.layout.locks_at)

  edit machine = @machine
  machine.cells[..@program.cells.size].copy_from(@program.cells)
  (machine.positions, machine.awaited) = (@program.starts, @program.awaited)
  machine.look_at = max(machine.look_at - machine.steps, 0)  // A rest goes on into the next run.
  (machine.steps, machine.eager_steps, @fault) = (0, eager_steps, none)
  @by_rank.clear()
  @by_rank.extend(by_rank)
  @ranks.clear()
  var placed: u64 = 0
  spec start = machine.state(@program.layout, :between)
  for rank, given in by_rank {
    invariant every thread: ThreadIndex {
      moves.has(placed, thread) == machine.threads[..@ranks.size].has(thread)
    }

    invariant are_among(by_rank[..rank], @program.layout.locks_at)
    invariant every place, own in @ranks {
      own < rank and every higher in 0..place {
        @ranks[higher] < own and machine.threads[higher] != machine.threads[place]
      }
    }

    invariant sound.are_alike(start, machine.state(@program.layout, :between))
    invariant every slots: List<Slot> {
      if has_slots(by_rank, slots) {
        order.is_opening(
          slots,
          rank,
          @ranks,
          machine.threads[..@ranks.size],
          machine.cells[..@program.layout.locks_at],
        )
      }
    }

    slot = given else continue
    if slot.thread >= @program.layout.locks_at {
      panic("a schedule names only its script's threads")
    }

    thread = ThreadIndex(slot.thread)
    if placed & (u64(1) << thread) != 0 { continue }
    placed |= u64(1) << thread
    machine.threads[@ranks.size] = thread
    machine.cells[thread] = slot.allowance()
    @ranks.push(Rank(rank))
  }

  @used.clear()
  @used.grow_by(@by_rank.size, 0)
  wake_all(edit @machine, edit @skipper, @ranks.size)
  prove every script: Script {
    if @serves(script) { @is_sound(script) }
  }

  prove every script: Script {
    every slots: List<Slot> {
      if @serves(script) and has_slots(by_rank, slots) {
        @has_come_from(script, Race.start(script, slots, eager_steps))
      }
    }
  } by {
    sound.starts_sound(@program, script, @state())
    order.starts_following(
      @program,
      script,
      Seating { slots, ranks: @ranks, used: @used },
      @state(),
    )
  }
}

// The threads have new places, so what was known about each place no longer holds.
fn wake_all(edit machine: Machine, edit skipper: Skipper, placed: Size) {
  proved require Machine { ..machine, placed }.is_placed(skipper.program.layout)
  proved require machine.knows_awaited(skipper.program)
  claim skipper.program == old skipper.program and machine.is_ready(skipper.program)
  claim every state: State { skipper.is_anchored_before(state) }
  claim machine == Machine {
    ..old machine,
    placed,
    awake: machine.awake,
    yielded: 0,
    waiters: machine.waiters,
    traced: 0,
  }

  claim every place: ThreadIndex { moves.has(machine.awake, place) == (place < placed) }

  machine.placed = placed
  machine.awake = if placed == 0 { 0 } else { u64.max_value() >> (64 - placed) }
  machine.yielded = 0
  machine.waiters[..skipper.program.cells.size].fill(0)
  skipper.forget(edit machine)
}

// Goes on until the run has taken `limit` steps, has failed, has ended or has no thread to run.
pub fn Runner.run_until(edit self, limit: Int) {
  claim @is_as_sound_as(old self) and @follows(old self)
  claim @steps() <= max(limit, old @steps())
    and (@steps() >= limit or @fault is not none or @machine.awake == 0 or @machine.awaited == 0)

  while @steps() < limit and @fault is none {
    invariant @is_as_sound_as(old self)
      and @follows(old self)
      and @steps() <= max(limit, old @steps())

    match @run_machine(limit) {
      :at_limit | :idle | :ended | :failed(_) => return
      :at_loop(mark) => @visit(mark, limit)
      :spent => @reverse(@successor())
    }
  }
}

inline fn Runner.run_machine(edit self, limit: Int) -> Pause {
  proved require @fault is none
  claim @is_as_sound_as(old self)
    and (@fault is none) == (result is not :failed(_))
    and @machine.steps <= limit
  claim match result {
    :at_limit => @steps() == limit
    :idle => @machine.awake == 0
    :ended => @machine.awaited == 0
    :spent => @machine.last_place < @ranks.size
    else => true
  }

  claim every script: Script {
    every start: Race {
      if (old self).has_come_from(script, start) {
        @has_come_to(script, start, if result is :spent { @spent_state() } else { @state() })
      }
    }
  }

  spec before = @machine.state(@program.layout, :between)
  pause = @machine.run_until(@program, limit)
  spec after = @machine.state(@program.layout, @machine.phase_at(pause))
  proof skipper.stays_anchored(@skipper, before, after)
  if pause is :spent { @skipper.forget(edit @machine) }
  if pause is :failed(kind) { @fault = Fault { kind, thread: @machine.last_thread() } }
  prove every script: Script {
    if (old self).is_sound(script) { @is_sound(script) }
  } by {
    sound.ignores_schedule(@program, script, (old self).state(), before)
    sound.stays_sound(@program, script, before, after)
    sound.ignores_schedule(@program, script, after, @state())
  }

  prove every script: Script {
    every start: Race {
      if (old self).has_come_from(script, start) { @has_come_to(script, start, untraced(after)) }
    }
  } by {
    order.ignores_trace(@program, script, start, @seating(start), before)
    order.keeps_following(@program, script, start, @seating(start), before, after)
  }

  pause
}

inline fn Runner.visit(edit self, mark: Int, limit: Int) {
  proved require @fault is none and @machine.steps <= limit
  claim @is_as_sound_as(old self) and @follows(old self) and @steps() <= limit

  @skipper.visit(edit @machine, mark, limit)
  prove every script: Script {
    if (old self).is_sound(script) { @is_sound(script) }
  } by {
    sound.stays_sound(@program, script, (old self).state(), @state())
  }

  prove every script: Script {
    every start: Race {
      if (old self).has_come_from(script, start) { @has_come_from(script, start) }
    }
  } by {
    order.keeps_following(@program, script, start, @seating(start), (old self).state(), @state())
  }
}

spec fn Runner.is_successor(self, start: Race, successor: Rank?) -> Bool {
  @ranks.get(@machine.last_place) is some(rank) and @seating(start).is_successor(rank, successor)
}

// Returns the rank of the next slot of the thread that moved last.
fn Runner.successor(self) -> Rank? {
  claim if result is some(rank) { @ranks[@machine.last_place] < rank }
  claim every script: Script {
    every start: Race {
      if @has_come_to(script, start, @spent_state()) { @is_successor(start, result) }
    }
  }

  next = @ranks[@machine.last_place] + 1
  distance =
    try @by_rank[next..].find_where(slot => slot?.thread == ThreadId(@machine.last_thread()))
  Rank(next + distance)
}

fn Runner.used_in(self, place: Int) -> Int {
  slot_in(@by_rank, @ranks[place]).allowance() - @machine.cells[@machine.threads[place]]
}

inline fn slot_in(by_rank: [Slot?], rank: Rank) -> edit Slot {
  by_rank[rank] else panic("a spare rank never runs")
}

// Moves the thread that moved last down to the rank, or else out of the run.
fn Runner.reverse(edit self, successor: Rank?) {
  proved require if successor is some(rank) { (@ranks.get(@machine.last_place) else 0) <= rank }
  claim @is_as_sound_as(old self) and @fault == old @fault and @machine.steps == old @machine.steps
  claim every script: Script {
    every start: Race {
      if (old self).has_come_to(script, start, (old self).spent_state())
          and (old self).is_successor(start, successor)
          and @fault is none {
        @has_come_from(script, start)
      }
    }
  }

  (place, thread) = (Int(@machine.last_place), @machine.last_thread())
  @used[@ranks[place]] = @used_in(place)
  _ = @ranks.remove(place)
  lower = if successor is some(rank) {
    @ranks.partition_point(other => other <= rank)
  } else {
    @ranks.size
  }

  prove place <= lower <= @ranks.size
  spec threads = @machine.threads
  for at in place..lower {
    invariant every other in 0..max_machine_threads {
      @machine.threads[other] == threads[if place <= other < at { other + 1 } else { other }]
    }

    @machine.threads[at] = @machine.threads[at + 1]
  }

  if successor is some(rank) {
    @ranks.insert(lower, rank)
    @machine.threads[lower] = thread
    @machine.cells[thread] = slot_in(@by_rank, rank).allowance()
  }

  wake_all(edit @machine, edit @skipper, @ranks.size)
  prove every script: Script {
    if (old self).is_sound(script) { @is_sound(script) }
  } by {
    sound.ignores_schedule(@program, script, (old self).state(), @state())
  }

  prove every script: Script {
    every start: Race {
      if (old self).has_come_to(script, start, (old self).spent_state())
          and (old self).is_successor(start, successor)
          and @fault is none {
        @has_come_from(script, start)
      }
    }
  } by {
    order.shows_seats(@program, script, start, (old self).seating(start), (old self).spent_state())
    order.follows_reversal(
      @program,
      script,
      start,
      (old self).seating(start),
      (old self).spent_state(),
      Reversal { place, lower, successor },
      @seating(start),
      @state(),
    )
  }
}

// Moves the thread that has just taken a step to a spare rank, as if that step had spent its
// budget. A thread that's already below that rank stays where it is.
pub fn Runner.demote(edit self, spare_rank: Rank) {
  require @by_rank[spare_rank] is none
  claim @is_as_sound_as(old self)

  rank = @ranks[@machine.last_place]
  if spare_rank < rank { return }

  @by_rank[spare_rank] = Slot { thread: @machine.last_thread() }
  @reverse(spare_rank)
  slot_in(edit @by_rank, rank).budget = @used[rank]
}

pub fn Runner.outcome(self, script: Script) -> Outcome {
  claim if @is_sound(script) { is_ending(@world(), script, @steps(), result) }
  claim if @is_sound(script) {
    is_outcome(@world(), script, order.fault_in(@program, script, @state()), result)
  }

  if @fault is some(fault) { return :failed(@cause_of(script, fault)) }
  if @has_passed(script) { :passed } else { @kernel(script).verdict(script) }
}

// Most trials pass, and this finds that out without building a Kernel.
fn Runner.has_passed(self, script: Script) -> Bool {
  claim if result and @serves(script) { is_verdict(@world(), script, :passed) }

  memory = @machine.cells[@program.layout.memory_at..@program.layout.end]
  @machine.awaited == 0
    and script.final_checks.all(final => (final.condition.value(memory, 0) != 0) catch _ { false })
}

fn Runner.cause_of(self, script: Script, fault: Fault) -> Cause {
  spec is_right = @fault == fault and @is_sound(script)
  claim if is_right {
    is_cause(@world(), script, endings.Fault { kind: fault.kind, thread: fault.thread }, result)
  }

  proof sound.is_reached(@program, script, @state())
  var lines = List<Int>(), thread = Int(fault.thread)
  spec var members: List<ThreadId> = [fault.thread]
  loop {
    invariant if is_right {
      members.first() == fault.thread
        and members.last() is some(last)
        and last == thread
        and lines.size == members.size - 1
        and (every at, line in lines { line == line_of(@world(), script, members[at]) })
        and if fault.kind == :lock_cycle {
          thread < script.threads.size
            and cycle_from(@world(), script, members, script.locks.size + 1 - members.size)
              == cycle_of(@world(), script, fault.thread)
        } else {
          members.size == 1
        }
    }

    address = @machine.positions[thread]
    lines.push(script.steps[@program.sources[address]].line)
    prove if is_right { lines.last() == line_of(@world(), script, ThreadId(thread)) }

    if fault.kind != :lock_cycle { break }
    proof if is_right {
      sound.has_same_blocker(@program, script, @state(), ThreadIndex(thread))
    }

    thread = @machine.blocker(@program.code, address)
    if thread == fault.thread { break }
    spec members = members + [ThreadId.wrap(thread)]
  }

  lines.sort()
  lines.dedup()
  prove if is_right { are_lines_of(@world(), script, lines, members) }
  Cause { kind: fault.kind, lines }
}

// Returns the state that a Scheduler's kernel would be in.
pub fn Runner.kernel(self, script: Script) -> Kernel {
  claim if @serves(script) { result.world() == @world() }

  Layout { locks_at, events_at, memory_at, end, .. } = @program.layout
  cells = @machine.cells[..]
  Kernel.at(
    positions: @machine.positions[..script.threads.size].map(address => @program.sources[address]),
    memory: cells[memory_at..end],
    holders: cells[locks_at..events_at].map(holder => ThreadId.of(holder)),
    signaled: cells[events_at..memory_at].map(event => event != 0),
  )
}

// Returns how many steps each thread has taken.
pub fn Runner.tally(self) -> List<Int> {
  var tally = List.filled(@program.layout.locks_at, 0)
  for rank, place in @by_rank {
    if place is some(slot) { tally[slot.thread] += @used[rank] }
  }

  for place in 0..@ranks.size { tally[@machine.threads[place]] += @used_in(place) }
  tally
}

// Returns a schedule that repeats the run so far, with its demotions.
pub fn Runner.schedule(self) -> Schedule {
  Schedule {
    slots: @by_rank.filter_map(slot => slot),
    max_steps: @steps(),
    eager_steps: @machine.eager_steps,
  }
}

// Runs the schedule from its start.
pub fn Runner.run(edit self, script: Script, schedule: Schedule) -> Run {
  claim if (old self).serves(script) {
    is_run_of(script, schedule, result)
      and every slot in schedule.slots { slot.thread < script.threads.size }
  }

  @load(schedule.by_rank(), schedule.eager_steps)
  @run_until(schedule.max_steps)
  var used = @used
  spec start = Race.start(script, schedule.slots, schedule.eager_steps)
  proof order.shows_seats(@program, script, start, @seating(start), @state())
  for place, rank in @ranks {
    invariant if @has_come_from(script, start) { @seating(start).counts(@state(), place, used) }

    used[rank] = @used_in(place)
  }

  run = Run { outcome: @outcome(script), steps: @steps(), used }
  proof if @has_come_from(script, start) {
    order.ends_rightly(@program, script, schedule, @seating(start), @state(), run)
  }

  run
}
