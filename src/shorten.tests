import random
import ./model
import ./samples { schedule_of, script_of, threads_run }
import ./script { ThreadId }

fn shortened(code: Str, slots: [(ThreadId, Int?)]) -> Schedule {
  (script, schedule) = (script_of(code), schedule_of(slots, 10_000))
  shorten(script, schedule, scheduler.run(script, schedule).outcome)
}

test "a thread that has nothing to do with the failure is left out" {
  code = `counter n; thread music {; repeat 50 {; }; }; thread writer {; n = 1; repeat 50 {; }; };`
    + `thread reader {; assert n == 0; }`
  expect shortened(code, [(0, 7), (1, none), (0, none), (2, none)])
    == schedule_of([(1, 1), (2, none)], 2)
}

test "a race in a late pass of a loop moves to the first pass" {
  inner_passes = each(0, 20)
  code =
    "counter n; thread writer \{; repeat 99 \{; n = 1; n = 0; repeat {inner_passes} \{; }; }; };"
      + `thread reader {; assert n == 0; }`
  late = 37 * (4 + inner_passes) + 2
  expect shortened(code, [(0, late), (1, none)]) == schedule_of([(0, 2), (1, none)], 3)
}

test "it doesn't slip to a different failure that's quicker to reach" {
  code = `counter n; thread writer {; n = 1; }; thread reader {; assert n == 1; assert 0; }`
  expect shortened(code, [(0, none), (1, none)]) == schedule_of([(0, none), (1, none)], 3)
}

test "it keeps the steps that unblock the failing thread" {
  code = `event go; thread starter {; repeat 5 {; }; signal go; repeat 5 {; }; };`
    + `thread waiter {; wait go; assert 0; }`
  expect shortened(code, [(0, none), (1, none)]) == schedule_of([(1, none), (0, none)], 9)
}

test "in the model too, a shortened schedule fails in the same way" (seed: u64) {
  var rng = random.new(seed)
  game = model.random_game(edit rng)
  script = script_of(game.text())
  schedule = game.random_schedule(edit rng)
  (steps, outcome) = game.play(schedule)
  if outcome is not :failed(_) { return }

  short = shorten(script, schedule, outcome)
  expect game.play(short) == (threads_run(script, short), outcome)
  expect threads_run(script, short).size == short.max_steps and short.max_steps <= steps.size
  for max_steps in 0..short.max_steps {
    expect game.play(Schedule { ..short, max_steps }).1 != outcome
  }
}
