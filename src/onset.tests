import random
import ./model
import ./outcome { Outcome }
import ./samples { each_program, schedule_of, script_of }
import ./schedule { Schedule }
import ./scheduler

test "a cause that holds, stops and holds again begins the first time" {
  // While the second copy holds the lock and can run, `b` is to blame too.
  script = script_of(
    `counter n; lock m; event e;`
      + `thread a * 2 {; if n {; acquire m; repeat 20 {; }; }; n = 1; wait e; };`
      + `thread b {; acquire m; }; thread screen {; while 1 {; }; }`
  )
  schedule = schedule_of([(0, none), (1, none), (2, none), (3, none)], 40)
  program = each_program(script)
  start = Engine.following(script, program, schedule)
  onsets = [List.filled(1, 11), [11, 14], [14]].map(lines => onset(script, start, 40, Cause {
    kind: :freeze,
    lines,
  }))

  expect scheduler.run(script, schedule).outcome == :failed(Cause { kind: :freeze, lines: [11] })
  expect onsets == [2, 4, none]
}

test "a frozen background thread is to blame only once a foreground one queues behind it" {
  script = script_of(
    `lock m; event e; background thread a {; acquire m; wait e; };`
      + `thread game {; repeat 9 {; }; acquire m; }; background thread screen {; while 1 {; }; }`
  )
  program = each_program(script)
  start = Engine.following(script, program, schedule_of([(0, none), (1, none), (2, none)], 40))
  expect onset(script, start, 40, Cause { kind: :freeze, lines: [5] }) == 11
}

// Returns how the schedule would end if it were cut off after each number of steps.
fn outcomes_along(game: model.Game, schedule: Schedule) -> List<Outcome> {
  steps = game.play(schedule).0.size
  List.filled_by(steps + 1, max_steps => game.play(Schedule { ..schedule, max_steps }).1)
}

test "each cause begins where it does in the model, however the run ends" (seed: u64) {
  var rng = random.new(seed)
  game = model.random_game(edit rng)
  (script, schedule) = (script_of(game.text()), game.random_schedule(edit rng))
  program = each_program(script)
  start = Engine.following(script, program, schedule)
  outcomes = outcomes_along(game, schedule)

  // Another schedule may have causes that this one doesn't.
  for outcome in Set.of(outcomes + outcomes_along(game, game.random_schedule(edit rng))) {
    if outcome is :failed(cause) and cause.kind == :freeze {
      expect onset(script, start, schedule.max_steps, cause) == outcomes.find(outcome)
    }
  }
}
