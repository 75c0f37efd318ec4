import random
import ./model
import ./samples { schedule_of, script_of }
import ./scheduler { Scheduler }

// Runs one step of each of the threads in turn, and returns the threads that are frozen then.
fn frozen_after(code: Str, threads: [ThreadId]) -> List<ThreadId> {
  script = script_of("counter n; counter other; lock m; event e; event f; {code}")
  schedule = schedule_of(threads.map(thread => (thread, some(1))), threads.size)
  frozen_threads(script, Scheduler.after(script, schedule).kernel)
}

test "a thread is alive until the last step that might release it is out of reach" {
  code = `thread a {; wait e; }; thread b {; if n {; signal e; } else {; yield; }; yield; }`
  expect frozen_after(code, []) == [] and frozen_after(code, [1]) == [0]
}

test "a loop is taken either way, whatever its test says" {
  body = each(`while 1 {; }; signal e`, `while 0 {; signal e; }`, `repeat 0 {; signal e; }`)
  expect frozen_after("thread a \{; wait e; }; thread b \{; {body}; }", []) == []
}

test "a step that has been passed can be reached again only in a loop" {
  waiter = `thread a {; wait e; };`
  expect frozen_after(waiter + `thread b {; signal e; reset e; yield; }`, [1, 1]) == [0]
  expect frozen_after(waiter + `thread b {; repeat 1 {; signal e; reset e; }; }`, [1, 1, 1]) == []
}

test "a condition waits for just the counters that it names" {
  waiter = `thread a {; local x = 0; wait until x or 0 and n; };`
  expect frozen_after(waiter + `thread b {; n = 0; }`, [0]) == []
  expect frozen_after(waiter + `thread b {; local x = 1; other = 1; assert n; }`, [0]) == [0]
}

test "only its holder can release a lock, even among copies of a thread" {
  code = `thread a * 3 {; acquire m; if n {; release m; }; yield; }; thread b {; release m; }`
  expect frozen_after(code, [0]) == [] and frozen_after(code, [0, 0]) == [1, 2]
}

test "threads that could only release each other are frozen, unless one of them is alive" {
  pair = `thread a {; wait e; signal f; }; thread b {; wait f; signal e; };`
  expect frozen_after(pair + `thread c {; yield; }`, []) == [0, 1]
  expect frozen_after(pair + `thread c {; wait until n; signal f; }; thread d {; n = 1; }`, [])
    == []
}

test "the frozen threads are those of the model, and none ever runs again" (seed: u64) {
  var rng = random.new(seed)
  game = model.random_game(edit rng)
  script = script_of(game.text())
  for _ in 0..4 {
    ended = Scheduler.after(script, game.random_schedule(edit rng))
    schedule = ended.schedule()
    if not ended.outcome(script).is_cut_off() { continue }
    frozen = frozen_threads(script, ended.kernel)
    expect frozen == game.frozen_after(schedule)
    if not frozen.is_empty() { expect not game.may_run_after(schedule, frozen) }
  }
}
