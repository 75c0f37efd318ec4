import random
import ./generated
import ./samples { schedule_of, script_of }
import ./scheduler

test "two pools need only a few series, even if a certain one has to come last" {
  script = script_of(`thread a * 3 {; yield; }; thread b * 3 {; yield; }`)
  shuffled = schedule_of([(4, none), (2, none), (5, none), (0, none), (3, none), (1, none)], 6)
  expect regroup(script, shuffled, _ => true).series().size == 1
  expect regroup(script, shuffled, candidate => candidate.slots[5].thread < 3)
    == schedule_of([(0, none), (2, none), (3, none), (4, none), (5, none), (1, none)], 6)
}

test "renumbering changes nothing in a run, and regrouping keeps what it's asked to" (seed: u64) {
  var rng = random.new(seed)
  script = script_of(generated.random_code(edit rng))
  schedule = generated.random_schedule(edit rng, script, 500)
  run = scheduler.run(script, schedule)
  expect scheduler.run(script, renumber(script, schedule)) == run

  regrouped = regroup(script, schedule, candidate => {
    scheduler.run(script, candidate).outcome == run.outcome
  })

  expect scheduler.run(script, regrouped).outcome == run.outcome
  expect regrouped.slots.size == schedule.slots.size
}
