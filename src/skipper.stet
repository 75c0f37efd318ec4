// Skips the passes of a loop whose effect can be predicted.
//
// Between reversals the priorities are fixed, so the threads soon settle into a cycle: they come
// back to the same positions, with the same locks and events, and only the numbers have changed. A
// pass of that cycle may involve any number of threads. The Skipper notices one by comparing the
// state with an anchor, which is a copy from an earlier visit to the head of the same loop.
import ./forecast { Forecast, Pass }
import ./program { Address, Program, loop_marks }
import ./residue { Reach }

pub const trace_size = 1 << 12

// A shorter skip saves little, and would hide a longer cycle that this one is part of.
const fewest_steps = 48
const fewest_passes = 2

// Looking for cycles costs credit, and skipping earns it, both counted in steps. Without any, the
// Skipper rests. So a script with no cycles is hardly slowed. None of this can change an answer.
const starting_credit = 4_000
const max_credit = 1_000_000
const rest_per_credit = 64
const visit_cost = 3

// What a Runner knows between two steps, apart from its cells.
pub data Progress { steps: Int = 0, awake: u64 = 0, yielded: u64 = 0, traced: Int = 0 }

// An anchor is replaced after `patience` visits, and each lasts longer than the one before, since a
// cycle may take several passes of its loop.
type Anchor {
  cells: List<Int> = [],
  progress: Progress = Progress {},
  patience: Int = 0,
  visits: Int = 0,
  first_try: Int = 0,  // The cycle is expected to take at least this many visits.
}

pub type Skipper {
  program: read Program,
  forecast: Forecast,
  pub trace: Box<[Address; trace_size]>,  // This is a ring, which the Runner fills.
  anchors: List<Anchor>,                  // This is indexed by a loop's mark.
  anchored: u64 = 0,                      // These are the marks whose anchors are in use.
  credit: Int = starting_credit,
  pub readonly resting: Int = 0,  // This counts the steps to take before looking again.
}

pub fn Skipper.new(program: Program) -> Skipper {
  Skipper {
    program,
    forecast: Forecast.new(program),
    trace: Box.of([Address(0); trace_size]),
    anchors: List.filled(loop_marks, Anchor {}),
  }
}

// Call this when the priorities change.
pub fn Skipper.forget(edit self, edit progress: Progress) { (@anchored, progress.traced) = (0, 0) }

pub fn Skipper.rest(edit self, steps: Int) { @resting -= steps }

// Call this when a step has brought a thread to the head of a loop. It may take any number of
// further steps, up to `limit`, but it spends no thread's last step.
pub fn Skipper.visit(
  edit self,
  mark: Int,
  edit cells: [Int],
  edit progress: Progress,
  limit: Int,
  eager_steps: Int,
) {
  @credit -= visit_cost
  if progress.traced > trace_size { @forget(edit progress) }
  if @anchored & (u64(1) << mark) == 0 {
    @set_anchor(mark, cells, progress, 1)
  } else {
    @anchors[mark].visits += 1
    if @is_back_at(@anchors[mark], cells, progress)
        and @skip(mark, edit cells, edit progress, limit, eager_steps) {
      @forget(edit progress)
    } else if @anchors[mark].visits == @anchors[mark].patience {
      @set_anchor(mark, cells, progress, 2 * @anchors[mark].patience)
    }
  }

  if @credit < 0 {
    (@credit, @resting) = (starting_credit, rest_per_credit * (starting_credit - @credit))
    @forget(edit progress)
  }
}

fn Skipper.set_anchor(edit self, mark: Int, cells: [Int], progress: Progress, patience: Int) {
  state = cells[..@program.layout.end]
  edit anchor = @anchors[mark]
  anchor.cells.clear()
  anchor.cells.extend(state)
  (anchor.progress, anchor.patience, anchor.visits, anchor.first_try) = (progress, patience, 0, 0)
  @anchored |= u64(1) << mark
  @credit -= state.size / 16
}

fn Skipper.is_back_at(self, anchor: Anchor, cells: [Int], progress: Progress) -> Bool {
  end = @program.layout.budgets_at
  anchor.visits >= anchor.first_try
    and anchor.progress.awake == progress.awake
    and anchor.progress.yielded == progress.yielded
    and anchor.cells[..end] == cells[..end]
}

// Repeats what has happened since the anchor as often as it can, and returns whether it did.
fn Skipper.skip(
  edit self,
  mark: Int,
  edit cells: [Int],
  edit progress: Progress,
  limit: Int,
  eager_steps: Int,
) -> Bool {
  edit anchor = @anchors[mark]
  layout = @program.layout
  period = progress.steps - anchor.progress.steps
  var most = (limit - progress.steps) / period
  for budget in layout.budgets_at..layout.memory_at {
    spent = anchor.cells[budget] - cells[budget]
    if spent > 0 and cells[budget] <= limit { most = min(most, (cells[budget] - 1) / spent) }
  }

  fewest = max(fewest_passes, fewest_steps / period)
  if most < fewest { return false }

  pass = Pass {
    before: anchor.cells,
    trace: @trace[anchor.progress.traced..progress.traced],
    most_while_eager: (eager_steps - progress.steps) / period,
  }

  Reach { passes, cycle } = @forecast.predict(pass, cells, fewest, most)
  @credit -= 2 * @forecast.work

  // If the passes themselves form a cycle, it's better to wait for that, and skip many of it.
  if 1 < cycle <= @forecast.passes / 8
      and cycle * pass.trace.size < trace_size - anchor.progress.traced {
    anchor.first_try = anchor.visits * cycle
    anchor.patience = max(anchor.patience, anchor.first_try)
    return false
  }

  if passes < fewest { return false }

  @forecast.apply(edit cells, passes)
  for budget in layout.budgets_at..layout.memory_at {
    cells[budget] -= passes * (anchor.cells[budget] - cells[budget])
  }

  progress.steps += passes * period
  @credit += min(passes * period, max_credit - @credit)
  true
}
