import random
import ./generated
import ./model
import ./samples { schedule_of, script_of, threads_run }

fn order_of(code: Str, slots: [(ThreadId, Int?)], max_steps: Int = 100) -> List<ThreadId> {
  threads_run(script_of(code), schedule_of(slots, max_steps))
}

const workers = `counter n; thread a * 2 {; n += 1; n += 1; n += 1; }`

test "the highest thread runs until its budget is spent" {
  expect order_of(workers, [(1, none), (0, none)]) == [1, 1, 1, 0, 0, 0]
  expect order_of(workers, [(1, 1), (0, 2), (1, none)]) == [1, 0, 0, 1, 1]
  expect order_of(workers, [(1, none), (0, none)], max_steps: 4) == [1, 1, 1, 0]
}

test "a blocked thread is passed over, and takes over as soon as it can run" {
  code = `lock m; thread a * 2 {; assert 1; acquire m; assert 1; release m; assert 1; }`
  expect order_of(code, [(0, 2), (1, none), (0, none)]) == [0, 0, 1, 0, 0, 1, 1, 1, 1, 0]
}

test "a thread that yields waits for the others, or for a reversal" {
  code =
    `counter n; thread poller {; while n < 2 {; yield; }; }; thread worker {; n += 1; n += 1; }`
  expect order_of(code, [(0, none), (1, none)]) == [0, 0, 1, 1, 0]
  expect order_of(code, [(0, none), (1, 1), (1, none)]) == [0, 0, 1, 0, 0, 1, 0]
}

test "leaving a thread out of the schedule isn't a deadlock" {
  script = script_of(`event go; thread a {; wait go; }; thread b {; signal go; }`)
  expect run(script, Schedule { slots: [Slot { thread: 0 }], max_steps: 9 })
    == Run { outcome: :unfinished, steps: 0, used: [0] }
}

test "a demotion is recorded as a spent budget and a lower slot" {
  script = script_of(workers)
  var scheduler = Scheduler.new(script)
  scheduler.load(script, [Slot { thread: 0 }, Slot { thread: 1 }, none, none], eager_steps: 0)
  scheduler.run_until(script, 2)
  scheduler.demote(3)
  scheduler.run_until(script, 100)
  expect scheduler.outcome(script) == :passed
  expect scheduler.schedule() == Schedule {
    slots: [Slot { thread: 0, budget: 2 }, Slot { thread: 1 }, Slot { thread: 0 }],
    max_steps: 6,
  }
}

test "any schedule of a random game goes as it does in the model" (seed: u64) {
  var rng = random.new(seed)
  game = model.random_game(edit rng)
  script = script_of(game.text())
  for _ in 0..10 {
    schedule = game.random_schedule(edit rng)
    expect (threads_run(script, schedule), run(script, schedule).outcome) == game.play(schedule)
  }
}

test "the random games end in every way that a schedule can affect" {
  var rng = random.new(1), endings = Map<Text, Int>()
  for _ in 0..1000 {
    game = model.random_game(edit rng)
    endings.increment(match game.play(game.random_schedule(edit rng)).1 {
      :passed => "passed"
      :unfinished => "unfinished"
      :failed(cause) => "{cause.kind}"
    })
  }

  expect endings.keys().sorted()
    == ["assertion", "bad_release", "freeze", "lock_cycle", "passed", "stuck", "unfinished"]
  expect endings.all((_, count) => count >= 10)
}

const idle_conditions: List<Text> = ["job > 0", "job or quit", "not quit and job > 2 * spare", "0"]

test "a thread that waits on counters that nobody writes is looked at only once" (seed: u64) {
  var rng = random.new(seed)

  // The busy threads may wait on an idle counter too, along with ones that they write.
  busy = "counter job; counter quit; counter spare;"
    + generated.random_code(edit rng).replace("wait until a >", "wait until quit or a >")
  var code = copy busy
  for pool in 0..rng.between(1, 4) {
    condition = idle_conditions[rng.below(idle_conditions.size)]
    code.add("; background thread idle{pool} * {rng.between(1, 100)} \{;")
    code.add("wait until {condition}; wait until a > b; }")
  }

  (alone, script) = (script_of(busy), script_of(code))
  schedule = generated.random_schedule(edit rng, alone, 3000)
  var crowded = copy schedule
  for thread in alone.threads.size..script.threads.size {
    crowded.slots.insert(rng.below(crowded.slots.size + 1), Slot { thread: ThreadId(thread) })
  }

  extra = Scheduler.after(script, crowded).blocks - Scheduler.after(alone, schedule).blocks
  expect extra <= script.threads.size - alone.threads.size
}
