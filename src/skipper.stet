// Skips the passes of a loop whose effect can be predicted.
//
// Between reversals the priorities are fixed, so the threads soon settle into a cycle: they come
// back to the same positions, with the same locks and events, and only the numbers have changed. A
// pass of that cycle may involve any number of threads. The Skipper notices one by comparing the
// state with an anchor, which is a copy from an earlier visit to the head of the same loop.
import ./forecast { Forecast, Pass }
import ./machine { Machine }
import ./moves { trace_size }
import ./sound
import ./program { Address, Program, loop_marks, max_threads }
import ./residue { Reach }

// A shorter skip saves little, and would hide a longer cycle that this one is part of.
const fewest_steps = 48
const fewest_passes = 2

// Looking for cycles costs credit, and skipping earns it, both counted in steps. Without any, the
// Skipper rests. So a script with no cycles is hardly slowed. None of this can change an answer.
const starting_credit = 30_000
const max_credit = 1_000_000
const rest_per_credit = 32
const visit_cost = 3

// An anchor is replaced after `patience` visits, and each lasts longer than the one before, since a
// cycle may take several passes of its loop.
type Anchor {
  steps: Int = 0,
  awake: u64 = 0,
  yielded: u64 = 0,
  traced: Int = 0,
  positions: [Address; max_threads] = [0; max_threads],
  cells: List<Int> = [],
  patience: Int = 0,
  visits: Int = 0,
  due: Int = 0,  // The cycle is expected to close at this visit.
}

// A cycle through several loops is noticed at each of them. So after one forecast has failed, no
// other is made for some `steps`, unless it's for a cycle of more than `period` steps or one that's
// due.
type Setback { since: Int = 0, steps: Int = 0, period: Int = 0 }

const shortest_setback = 64

fn Setback.holds_back(self, anchor: Anchor, now: Int) -> Bool {
  now - @since < @steps and now - anchor.steps <= @period and anchor.visits != anchor.due
}

pub type Skipper {
  program: read Program,
  forecast: Box<Forecast>,
  anchors: List<Anchor>,  // This is indexed by a loop's mark.
  anchored: u64 = 0,      // These are the marks whose anchors are in use.
  credit: Int = starting_credit,
  setback: Setback = Setback {},
}

pub fn Skipper.new(program: Program) -> Skipper {
  Skipper { program, forecast: Forecast.new(), anchors: List.filled(loop_marks, Anchor {}) }
}

// Call this when the priorities change.
pub fn Skipper.forget(edit self, edit machine: Machine) {
  (@anchored, @setback, machine.traced) = (0, Setback {}, 0)
}

// Call this when the machine pauses at the head of a loop. It may take any number of further steps,
// up to `limit`, but never the last in a thread's budget.
pub fn Skipper.visit(edit self, edit machine: Machine, mark: Int, limit: Int) {
  @credit -= visit_cost
  if machine.traced > trace_size { @forget(edit machine) }
  if @anchored & (u64(1) << mark) == 0 {
    @set_anchor(machine, mark, 1)
  } else {
    @anchors[mark].visits += 1
    if not @setback.holds_back(@anchors[mark], machine.steps)
        and @is_back_at(machine, @anchors[mark])
        and @skip(edit machine, mark, limit) {
      @forget(edit machine)
    } else if @anchors[mark].visits == @anchors[mark].patience {
      @set_anchor(machine, mark, 2 * @anchors[mark].patience)
    }
  }

  if @credit < 0 {
    machine.look_at = machine.steps.saturating_add(rest_per_credit * (starting_credit - @credit))
    @credit = starting_credit
    @forget(edit machine)
  }
}

fn Skipper.set_anchor(edit self, machine: Machine, mark: Int, patience: Int) {
  edit anchor = @anchors[mark]
  (anchor.steps, anchor.traced) = (machine.steps, Int(machine.traced))
  (anchor.awake, anchor.yielded) = (machine.awake, machine.yielded)
  anchor.positions = machine.positions
  anchor.cells.clear()
  anchor.cells.extend(machine.cells[..@program.cells.size])
  (anchor.patience, anchor.visits, anchor.due) = (patience, 0, 0)
  @anchored |= u64(1) << mark
  @credit -= anchor.cells.size / 16
}

fn Skipper.is_back_at(self, machine: Machine, anchor: Anchor) -> Bool {
  (first, end) = (@program.layout.locks_at, @program.layout.memory_at)
  anchor.awake == machine.awake
    and anchor.yielded == machine.yielded
    and anchor.positions == machine.positions
    and anchor.cells[first..end] == machine.cells[first..end]
}

// Repeats what has happened since the anchor as often as it can, and returns whether it did.
fn Skipper.skip(edit self, edit machine: Machine, mark: Int, limit: Int) -> Bool {
  edit anchor = @anchors[mark]
  period = machine.steps - anchor.steps
  threads = @program.layout.locks_at
  fewest = max(fewest_passes, fewest_steps / period)
  most = passes_within(limit, machine, anchor, threads)
  if most < fewest { return false }

  pass = Pass {
    before: anchor.cells,
    after: machine.cells,
    trace: machine.trace[anchor.traced..Int(machine.traced)],
    most_while_eager: (machine.eager_steps - machine.steps) / period,
  }

  reach = @forecast.predict(@program.code, pass, fewest, most)
  @credit -= 2 * @forecast.work
  if is_worth_waiting(reach, @forecast.passes)
      and reach.cycle * pass.trace.size < trace_size - anchor.traced {
    anchor.due = anchor.visits * reach.cycle
    anchor.patience = anchor.due
    @setback = Setback {
      since: machine.steps,
      steps: 2 * period * reach.cycle,
      period: Int.max_value(),
    }

    return false
  }

  if reach.passes < fewest {
    @setback = Setback {
      since: machine.steps,
      steps: max(period / 2, shortest_setback),
      period: period + period / 2,
    }

    return false
  }

  @forecast.apply(edit machine.cells, reach.passes)
  for thread, edit budget in machine.cells[..threads] {
    budget -= reach.passes * (anchor.cells[thread] - budget)
  }

  machine.steps += reach.passes * period
  @credit += min(reach.passes * period, max_credit - @credit)
  true
}

// Returns how many more passes fit before the limit, without using up any thread's budget.
fn passes_within(limit: Int, machine: Machine, anchor: Anchor, threads: Size) -> Int {
  var most = (limit - machine.steps) / (machine.steps - anchor.steps)
  for thread, budget in machine.cells[..threads] {
    if budget <= limit and budget < anchor.cells[thread] {
      most = min(most, (budget - 1) / (anchor.cells[thread] - budget))
    }
  }

  most
}

// When a test such as `frames % 60 == 0` cuts a skip short, the passes themselves form a longer
// cycle. It's better to wait for that if it will come around often enough in the passes `ahead`,
// and the less there is to skip now, the less often that has to be.
fn is_worth_waiting(reach: Reach, ahead: Int) -> Bool {
  rounds = if reach.passes < 8 { 3 } else { 8 }
  1 < reach.cycle <= ahead / rounds
}
