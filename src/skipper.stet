// Skips the passes of a loop whose effect can be predicted.
//
// Between reversals the priorities are fixed, so the threads soon settle into a cycle: they come
// back to the same positions, with the same locks and events, and only the numbers have changed. A
// pass of that cycle may involve any number of threads. The Skipper notices one by comparing the
// state with an anchor, which is a copy from an earlier visit to the head of the same loop.
import ./forecast { Forecast, Pass }
import ./machine { Machine }
import ./moves { State, trace_size }
import ./passes {
  after_passes, cycle_repeats, is_skipped_to, passes_stay_above, trace_between, trace_is_complete,
  untraced,
}
import ./program { Address, Cell, Program, loop_marks, max_machine_threads }
import ./residue { Reach }

// A shorter skip saves little, and would hide a longer cycle that this one is part of.
const fewest_steps = 48
const fewest_passes = 2

// Looking for cycles costs credit, and skipping earns it, both counted in steps. Without any, the
// Skipper rests. So a script with no cycles is hardly slowed. None of this can change an answer.
const starting_credit = 30_000
const max_credit = 1_000_000
const rest_per_credit = 32
const visit_cost = 3

// An anchor is replaced after `patience` visits, and each lasts longer than the one before, since a
// cycle may take several passes of its loop.
type Anchor {
  steps: Int = 0,
  awake: u64 = 0,
  yielded: u64 = 0,
  traced: Int = 0,
  positions: [Address; max_machine_threads] = [0; max_machine_threads],
  cells: List<Int> = [],
  patience: Int = 0,
  visits: Int = 0,
  due: Int = 0,  // The cycle is expected to close at this visit.
  state: ProofOnly<State?> = proof_only(none),
}

// The anchor is a copy of an earlier state, from which legal moves have led to `now`.
spec fn Anchor.leads_to(self, program: Program, now: State) -> Bool {
  then = @state else return false
  layout = program.layout
  then.leads_to(program, now)
    and (then.positions, then.steps, then.awake, then.yielded)
      == (@positions, @steps, @awake, @yielded)
    and then.phase is :between
    and then.trace?.size == @traced
    and layout.locks_at <= layout.events_at <= @cells.size
    and then.budgets == @cells[..layout.locks_at]
    and then.holders == @cells[layout.locks_at..layout.events_at]
    and every cell: Cell {
      if layout.events_at <= cell < @cells.size { then.cells[cell] == @cells[cell] }
    }
}

// A cycle through several loops is noticed at each of them. So after one forecast has failed, no
// other is made for some `steps`, unless it's for a cycle of more than `period` steps or one that's
// due.
type Setback { since: Int = 0, steps: Int = 0, period: Int = 0 }

const shortest_setback = 64

fn Setback.holds_back(self, anchor: Anchor, now: Int) -> Bool {
  now - @since < @steps and now - anchor.steps <= @period and anchor.visits != anchor.due
}

pub type Skipper {
  pub readonly program: read Program,
  forecast: Box<Forecast>,
  anchors: List<Anchor>,  // This is indexed by a loop's mark.
  anchored: u64 = 0,      // These are the marks whose anchors are in use.
  credit: Int = starting_credit,
  setback: Setback = Setback {},
}

pub spec fn Skipper.is_anchored_before(self, now: State) -> Bool {
  every mark in 0..64 {
    if @anchored & (u64(1) << mark) != 0 {
      @anchors.get(mark) is some(anchor) and anchor.leads_to(@program, now)
    }
  }
}

pub proof fn stays_anchored(skipper: Skipper, before: State, now: State) {
  claim if skipper.is_anchored_before(before) and before.leads_to(skipper.program, now) {
    skipper.is_anchored_before(now)
  }

  prove every anchor in skipper.anchors {
    if anchor.leads_to(skipper.program, before) and before.leads_to(skipper.program, now) {
      anchor.leads_to(skipper.program, now)
    }
  } by {
    if anchor.state is some(then) { moves.leads_through(skipper.program, then, before, now) }
  }
}

pub fn Skipper.new(program: Program) -> Skipper {
  claim result.program == program

  Skipper { program, forecast: Forecast.new(), anchors: List.filled(loop_marks, Anchor {}) }
}

// Call this when the priorities change.
pub fn Skipper.forget(edit self, edit machine: Machine) {
  claim @program == old @program and machine == Machine { ..old machine, traced: 0 }
  claim every state: State { @is_anchored_before(state) }

  (@anchored, @setback, machine.traced) = (0, Setback {}, 0)
}

pub spec fn is_only_advanced(before: Machine, after: Machine, limit: Int) -> Bool {
  before.steps <= after.steps <= limit
    and after == Machine {
      ..before,
      steps: after.steps,
      cells: after.cells,
      look_at: after.look_at,
      traced: after.traced,
    }
}

// Call this when the machine pauses at the head of a loop. It may take any number of further steps,
// short of `limit` and of the last in any thread's budget.
pub fn Skipper.visit(edit self, edit machine: Machine, mark: Int, limit: Int) {
  proved require 0 <= machine.steps <= limit
  proved require @program.is_tidy()
    and @is_anchored_before(machine.state(@program.layout, :between))
  claim @program == old @program and is_only_advanced(old machine, machine, limit)
  claim @is_anchored_before(machine.state(@program.layout, :between))

  // Any steps that it skips could have been taken one by one.
  claim untraced((old machine).state(@program.layout, :between))
    .leads_to(@program, untraced(machine.state(@program.layout, :between)))

  proof moves.leads_to_itself(@program, untraced(machine.state(@program.layout, :between)))
  @credit -= visit_cost
  if machine.traced > trace_size { @forget(edit machine) }
  if @anchored & (u64(1) << mark) == 0 {
    @set_anchor(machine, mark, 1)
  } else {
    @anchors[mark].visits += 1
    if not @setback.holds_back(@anchors[mark], machine.steps)
        and @is_back_at(machine, @anchors[mark])
        and @skip(edit machine, mark, limit) {
      @forget(edit machine)
    } else if @anchors[mark].visits == @anchors[mark].patience {
      @set_anchor(machine, mark, 2 * @anchors[mark].patience)
    }
  }

  if @credit < 0 {
    machine.look_at = machine.steps.saturating_add(rest_per_credit * (starting_credit - @credit))
    @credit = starting_credit
    @forget(edit machine)
  }
}

fn Skipper.set_anchor(edit self, machine: Machine, mark: Int, patience: Int) {
  spec now = machine.state(old @program.layout, :between)
  proved require @program.is_tidy() and machine.traced <= trace_size and @is_anchored_before(now)
  claim @program == old @program and @is_anchored_before(now)

  proof moves.leads_to_itself(@program, now)
  edit anchor = @anchors[mark]
  (anchor.steps, anchor.traced) = (machine.steps, Int(machine.traced))
  (anchor.awake, anchor.yielded) = (machine.awake, machine.yielded)
  anchor.positions = machine.positions
  anchor.cells.clear()
  anchor.cells.extend(machine.cells[..@program.cells.size])
  (anchor.patience, anchor.visits, anchor.due) = (patience, 0, 0)
  anchor.state = proof_only(now)
  @anchored |= u64(1) << mark
  @credit -= anchor.cells.size / 16
}

fn Skipper.is_back_at(self, machine: Machine, anchor: Anchor) -> Bool {
  (first, end) = (@program.layout.locks_at, @program.layout.memory_at)
  anchor.awake == machine.awake
    and anchor.yielded == machine.yielded
    and anchor.positions == machine.positions
    and anchor.cells[first..end] == machine.cells[first..end]
}

// Repeats what has happened since the anchor as often as it can, and returns whether it did.
fn Skipper.skip(edit self, edit machine: Machine, mark: Int, limit: Int) -> Bool {
  spec now = (old machine).state(old @program.layout, :between)
  proved require @program.is_tidy() and machine.traced <= trace_size and @is_anchored_before(now)
  proved require 0 <= machine.steps <= limit
  proved require @anchors.get(mark) is some(own)
    and own.leads_to(@program, now)
    and own.state is some(start)
    and (start.positions, start.holders, start.awake, start.yielded)
      == (now.positions, now.holders, now.awake, now.yielded)
  claim @program == old @program and is_only_advanced(old machine, machine, limit)
  claim if result {
    untraced(now).leads_to(@program, untraced(machine.state(@program.layout, :between)))
  } else {
    machine == old machine and @is_anchored_before(now)
  }

  edit anchor = @anchors[mark]
  period = machine.steps - anchor.steps
  threads = @program.layout.locks_at
  fewest = max(fewest_passes, fewest_steps / period)
  spec then = anchor.state else now
  proof trace_is_complete(@program, then, now)
  most = passes_within(limit, machine, anchor, threads)
  if most < fewest { return false }

  pass = Pass {
    before: anchor.cells,
    after: machine.cells,
    trace: machine.trace[anchor.traced..Int(machine.traced)],
    most_while_eager: (machine.eager_steps - machine.steps) / period,
    first: proof_only(then.cells),
    floor: proof_only(@program.layout.events_at),
  }

  prove pass.trace == trace_between(then, now)
  reach = @forecast.predict(@program.code, pass, fewest, most)
  @credit -= 2 * @forecast.work
  if is_worth_waiting(reach, @forecast.passes)
      and reach.cycle * pass.trace.size < trace_size - anchor.traced {
    anchor.due = anchor.visits * reach.cycle
    anchor.patience = anchor.due
    @setback = Setback {
      since: machine.steps,
      steps: 2 * period * reach.cycle,
      period: Int.max_value(),
    }

    return false
  }

  if reach.passes < fewest {
    @setback = Setback {
      since: machine.steps,
      steps: max(period / 2, shortest_setback),
      period: period + period / 2,
    }

    return false
  }

  prove every thread in 0..Int(threads) {
    used = anchor.cells[thread] - machine.cells[thread]
    used == 0 or 0 < reach.passes * used < machine.cells[thread]
  }

  spec ending = after_passes(@program.code, pass.trace, now.cells, reach.passes)
  proof passes_stay_above(@program.code, pass.trace, now.cells, reach.passes, pass.floor)
  @forecast.apply(edit machine.cells, reach.passes)
  prove machine.state(@program.layout, :between).holders == now.holders
  spend_budgets(edit machine.cells[..threads], anchor, reach.passes)

  machine.steps += reach.passes * period
  proof cycle_repeats(@program, then, now, reach.passes)
  prove machine.state(@program.layout, :between).cells == ending
  prove is_skipped_to(
    @program,
    then,
    now,
    reach.passes,
    untraced(machine.state(@program.layout, :between)),
  )
  @credit += min(reach.passes * period, max_credit - @credit)
  true
}

inline fn spend_budgets(edit budgets: [Int], anchor: Anchor, passes: Int) {
  claim every thread, budget in old budgets {
    anchor.cells.get(thread) is some(earlier)
      and budgets.get(thread) == budget - passes * (earlier - budget)
  }

  for thread, edit budget in budgets { budget -= passes * (anchor.cells[thread] - budget) }
}

// Returns how many more passes fit before the limit, without using up any thread's budget.
fn passes_within(limit: Int, machine: Machine, anchor: Anchor, threads: Size) -> Int {
  spec period = machine.steps - anchor.steps
  proved require period > 0 and threads <= min(anchor.cells.size, machine.cells.size)
  claim result <= 0 or result * period < limit - machine.steps
  claim every thread, budget in machine.cells[..threads] {
    if result > 0 and budget <= limit and budget < anchor.cells[thread] {
      result * (anchor.cells[thread] - budget) < budget
    }
  }

  var most = (limit - 1 - machine.steps) / (machine.steps - anchor.steps)
  for thread, budget in machine.cells[..threads] {
    if budget <= limit and budget < anchor.cells[thread] {
      most = min(most, (budget - 1) / (anchor.cells[thread] - budget))
    }
  }

  most
}

// When a test such as `frames % 60 == 0` cuts a skip short, the passes themselves form a longer
// cycle. It's better to wait for that if it will come around often enough in the passes `ahead`,
// and the less there is to skip now, the less often that has to be.
fn is_worth_waiting(reach: Reach, ahead: Int) -> Bool {
  rounds = if reach.passes < 8 { 3 } else { 8 }
  1 < reach.cycle <= ahead / rounds
}
