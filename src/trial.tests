import random
import ./model
import ./samples { each_program, script_of, threads_run }
import ./scheduler { Scheduler }

test "a reversal demotes the running thread, to above or below an earlier one" {
  script = script_of(`thread a * 2 {; assert 1; assert 1; assert 1; }`)
  (ranks, expected) = each(([2, 3], [0, 1, 0, 0, 1, 1]), ([3, 2], [0, 1, 1, 1, 0, 0]))
  plan = Plan {
    by_rank: [Slot { thread: 0 }, Slot { thread: 1 }, none, none],
    reversals: [
      Reversal { step: 1, rank: Rank(ranks[0]) },
      Reversal { step: 2, rank: Rank(ranks[1]) },
    ],
  }

  program = each_program(script)
  var engine = Engine.new(script, program)
  plan.run(script, edit engine, 100)
  expect threads_run(script, engine.schedule()).map(thread => Int(thread)) == expected
}

test "each order of priority and each step is about equally likely" {
  var rng = random.new(1), plan = Plan.new(), counts = Map<(List<ThreadId>, Int), Int>()
  for _ in 0..2400 {
    plan.draw_priorities(edit rng, threads: 3, spare_ranks: 1)
    plan.draw_reversals(edit rng, horizon: 4)
    counts.increment((plan.by_rank.filter_map(slot => slot?.thread), plan.reversals[0].step))
  }

  expect counts.size == 24 and counts.all(((_, step), count) => 1 <= step <= 4 and 60 < count < 140)
}

test "a trial's schedule repeats it, on a new scheduler and in the model" (seed: u64) {
  var rng = random.new(seed)
  game = model.random_game(edit rng)
  script = script_of(game.text())
  program = each_program(script)
  var plan = Plan.new(), reused = Engine.new(script, program)
  for reversals in 0..8 {
    plan.draw_priorities(edit rng, script.threads.size, spare_ranks: reversals)
    if rng.chance(0.5) { plan.scatter_spare_ranks(edit rng, script.threads.size) }
    plan.draw_reversals(edit rng, horizon: 20)
    plan.eager_steps = if rng.chance(0.5) { rng.between(1, 20) } else { 0 }
    plan.run(script, edit reused, rng.between(1, 100))
    schedule = reused.schedule()

    var fresh = Scheduler.following(script, schedule)
    fresh.run_until(script, schedule.max_steps)
    expect fresh.kernel == reused.kernel(script) and fresh.steps == reused.steps()
    expect game.play(schedule) == (threads_run(script, schedule), reused.outcome(script))
  }
}

test "a reversal at the last foreground step, or after it, doesn't restart the run" {
  script = script_of(`thread a {; assert 1; }; background thread b {; assert 0; }`)
  by_rank: List<Slot?> = [Slot { thread: 0 }, Slot { thread: 1 }, none, none]
  reversals = [Reversal { step: 1, rank: 2 }, Reversal { step: 2, rank: 3 }]
  program = each_program(script)
  var engine = Engine.new(script, program)
  Plan { by_rank, reversals }.run(script, edit engine, 100)
  expect engine.steps() == 1 and engine.outcome(script) == :passed
}

test "a second reversal never raises a thread" {
  script = script_of(`thread a {; assert 1; assert 1; assert 1; }`)
  reversals = [Reversal { step: 1, rank: 2 }, Reversal { step: 2, rank: 1 }]
  program = each_program(script)
  var engine = Engine.new(script, program)
  Plan { by_rank: [Slot { thread: 0 }, none, none], reversals }.run(script, edit engine, 100)
  expect engine.schedule().slots == [Slot { thread: 0, budget: 1 }, Slot { thread: 0 }]
}
