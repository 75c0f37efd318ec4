// Shortens a schedule without changing how it ends. The passes only propose edits, and an edit is
// kept if a real run of it ends the same way and is simpler. The result may not be the shortest.
import ./allowance { runs_allowed }
import ./engine { Engine }
import ./onset { onset }
import ./outcome { Outcome }
import ./program { compile }
import ./regroup { regroup }
import ./schedule { Schedule, Slot }
import ./scheduler { Run }
import ./script { Script }

type OutOfRuns {}

type Shortener { script: read Script, engine: Engine, best: Schedule, run: Run, runs_left: Int }
  // Whichever engine made it, this is the plain Scheduler's run, in which no blocked thread moves.
  claim if scheduler.run(@script, @best) returns plain { @run == plain }
  claim @engine.serves(@script)
  claim every slot in @best.slots { slot.thread < @script.threads.size }
  claim every method {
    @script == old @script and @run.outcome == old @run.outcome and @run.steps <= old @run.steps
  }

pub fn shorten(script: Script, schedule: Schedule, outcome: Outcome) -> Schedule {
  claim if scheduler.run(script, result) returns short {
    short.outcome == outcome
      and if scheduler.run(script, schedule) returns long {
        short.outcome == long.outcome and short.steps <= long.steps
      }
  }

  claim every slot in result.slots { slot.thread < script.threads.size }

  program = compile(script)
  var engine = Engine.new(script, program)
  run = engine.run(script, schedule)
  if run.outcome != outcome { panic("a trial's schedule doesn't repeat the trial") }

  var shortener = Shortener { script, engine, best: schedule, run, runs_left: 0 }
  if outcome.is_freeze() { _ = shortener.offer(schedule.slots, schedule.eager_steps) }

  shortener.runs_left = runs_allowed(script, shortener.best, shortener.run.steps)
  shortener.simplify() catch OutOfRuns(_) {}

  // This brings max_steps down to the length of the run.
  _ = shortener.offer(shortener.best.slots, shortener.best.eager_steps)
  shortener.best
}

// Fewer steps matter most, then fewer slots and reversals, then earlier reversals, and then
// whatever shortens the replay code.
fn complexity(schedule: Schedule, run: Run) -> List<Int> {
  budgets = schedule.slots.filter_map(slot => slot.budget)
  [
    run.steps,
    schedule.slots.size,
    budgets.size,
    budgets.sum(),
    schedule.series().size,
    schedule.eager_steps,
    schedule.max_steps,
  ]
}

// Runs a schedule, and keeps it if it's an improvement. Returns whether it was.
fn Shortener.offer(edit self, take slots: List<Slot>, eager_steps: Int) -> Bool {
  var candidate = Schedule { slots, max_steps: @run.steps, eager_steps }

  // A freeze doesn't stop its run, as other failures do.
  if @run.outcome is :failed(cause) and cause.kind == :freeze {
    @engine.load(@script, candidate.by_rank(), eager_steps)
    candidate.max_steps = onset(@script, @engine, @run.steps, cause) else return false
  }

  run = @engine.run(@script, candidate)
  if run.outcome != @run.outcome { return false }
  if complexity(candidate, run) >= complexity(@best, @run) { return false }

  (@best, @run) = (candidate, run)
  true
}

fn Shortener.attempt(edit self, take slots: List<Slot>) -> Bool {
  if @runs_left <= 0 { fail OutOfRuns {} }
  @runs_left -= 1
  @offer(slots, @best.eager_steps)
}

// Small cuts are much the likeliest to work, so larger ones are only tried once nothing else does.
fn Shortener.simplify(edit self) {
  var largest_cut = 8
  loop {
    before = copy @best
    _ = @offer(@best.slots, eager_steps: 0)
    @drop_idle_slots()
    @regroup_slots()
    @drop_slots()
    @drop_budgets()
    @cut_budgets(largest_cut)
    @move_slots()
    if @best == before {
      if largest_cut >= @run.steps { return }
      largest_cut *= 8
    }
  }
}

fn Shortener.drop_idle_slots(edit self) {
  var busy = List<Slot>()
  for at, slot in @best.slots {
    if @run.used[at] > 0 { busy.push(slot) }
  }

  _ = @attempt(busy)
}

fn Shortener.regroup_slots(edit self) {
  regrouped = regroup(@script, copy @best, candidate => @ends_alike(candidate))
  _ = @offer(regrouped.slots, @best.eager_steps)
}

fn Shortener.ends_alike(edit self, candidate: Schedule) -> Bool {
  @runs_left -= 1
  @engine.run(@script, candidate).outcome == @run.outcome
}

// Tries to drop halves of the list, then quarters, and so on.
fn Shortener.drop_slots(edit self) {
  var width = @best.slots.size / 2
  while width > 0 {
    var at = 0
    while at + width <= @best.slots.size {
      var slots = @best.slots
      slots.remove_range(at, at + width)
      if not @attempt(slots) { at += width }
    }

    width /= 2
  }
}

fn Shortener.drop_budgets(edit self) {
  for at in 0..@best.slots.size {
    if @best.slots[at].budget is not none { _ = @attempt_budget(at, none) }
  }
}

fn Shortener.attempt_budget(edit self, at: Int, budget: Int?) -> Bool {
  var slots = @best.slots
  slots[at].budget = budget
  @attempt(slots)
}

fn Shortener.cut_budgets(edit self, largest_cut: Int) {
  for at in 0..@best.slots.size {
    for cut in 1..=min(largest_cut, @run.used[at]) { @repeat_cut(at, cut) }
  }
}

// A thread in a loop often has to stop at one point of it. A cut that works is then a whole number
// of passes, so its multiples are likely to work too.
fn Shortener.repeat_cut(edit self, at: Int, cut: Int) {
  var multiple = cut
  while multiple >= cut {
    budget = @run.used[at] - multiple
    if budget >= 1 and @attempt_budget(at, budget) { multiple *= 2 } else { multiple /= 2 }
  }
}

fn Shortener.move_slots(edit self) {
  for source in 0..@best.slots.size {
    for target in 0..@best.slots.size {
      if source == target { continue }
      var slots = @best.slots
      moved = slots.remove(source)
      slots.insert(target, moved)
      if @attempt(slots) or moved.budget is none { continue }

      // In its new place, the thread may be preempted without needing a reversal.
      slots[target].budget = none
      _ = @attempt(slots)
    }
  }
}
