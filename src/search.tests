import random
import ./generated
import ./model
import ./outcome { Cause }
import ./parser
import ./samples { script_of }
import ./search_settings { Count }

fn settings(trials: Count, max_reversals: u8, seed: u64 = 1) -> Settings {
  Settings { trials, max_reversals, max_steps: 200, seed }
}

fn Findings.failures_at(self, line: Int) -> Int {
  @groups.get(:failed(Cause { kind: :assertion, lines: [line] }))?.trials else 0
}

// The assertion at line 9 fails only just after the writer's 42nd step, in a run of 44.
const narrow_race = `counter n; thread writer {; repeat 40 {; }; n = 1; n = 0; };`
  + `thread reader {; assert n == 0; }`

test "a race that needs one reversal is found as often as the theory says" {
  script = script_of(narrow_race)
  expect search(script, settings(1000, 0)).passed == 1000

  // Of 64 trials, 30 ordinary ones and 13 probes have a reversal that may fall anywhere. One in
  // 2 * 44 of those should fail, which makes 100.
  expect 70 < search(script, settings(13_100, 1)).failures_at(9) < 130
}

test "a late race is found in a game that never ends" {
  script = script_of(narrow_race + `; thread screen {; while 1 {; yield; }; }`)
  findings = search(script, settings(4000, 1))
  expect findings.passed == 0 and findings.failures_at(9) > 0
}

// Returns each order in which threads could take these numbers of steps, with a digit for each
// step.
fn orders_of(lengths: [Int]) -> List<Text> {
  if lengths.all(length => length == 0) { return [""] }
  var orders = List<Text>()
  for thread, length in lengths {
    if length == 0 { continue }
    var left = copy lengths
    left[thread] -= 1
    orders.append(orders_of(left).map(rest => "{thread + 1}{rest}"))
  }

  orders
}

// Returns the orders that no trial takes. Each step adds its thread's digit to `trail`, and each
// order has a `finally` of its own, so that it's a cause.
fn untried_orders(lengths: [Int], others: Str, trials: Count) -> List<Text> {
  orders = orders_of(lengths)
  var code = "counter trail;" + orders.map(order => "finally trail != {order};").join("")
  for thread, length in lengths {
    code.add("thread t{thread} \{; {"trail = trail * 10 + {thread + 1};".repeat(length)} };")
  }

  chosen = Settings { ..settings(trials, 3), max_steps: default_max_steps }
  findings = search(script_of(code + others), chosen)
  var untried = List<Text>()
  for at, order in orders {
    if findings.failures_at(2 + at) == 0 { untried.push(order) }
  }

  untried
}

// No order here goes back to a thread more than three times, so none needs more reversals.
test "every order of a few steps is tried, wherever its switches fall" {
  set_time_limit(120s)
  lengths = each([3, 2], [2, 2, 1], [2, 2, 2], [3, 2, 1], [2, 2, 1, 1], [2, 1, 1, 1, 1])
  expect untried_orders(lengths, "", 300_000) == []
}

test "every order of a few steps is tried beside a thread that makes the run far longer" {
  set_time_limit(120s)
  music = "background thread music \{; repeat {each(500, 50_000)} \{; }; }"
  expect untried_orders(each([2, 2], [2, 1, 1], [2, 2, 1]), music, 300_000) == []
}

test "a race that a thread has to start after fails about 1 trial in 100, with any reversals" {
  script = script_of(
    `counter loaded; counter done;`
      + `thread loader * 2 {; local seen = loaded; loaded = seen + 1; done += 1; };`
      + `thread screen {; if done == 2 {; assert loaded == 2; }; }`
  )
  expect search(script, settings(10_000, each(1, 2, 3, 20, 255))).failures_at(10) > 80
}

test "the seed decides the findings" {
  script = script_of(narrow_race)
  expect search(script, settings(2000, 3)) == search(script, settings(2000, 3))
  expect search(script, settings(2000, 3)) != search(script, settings(2000, 3, seed: 2))
}

test "every trial is counted, and each group's example ends that way" (seed: u64, extra: u8) {
  var rng = random.new(seed)
  game = model.random_game(edit rng)
  trials = 1 + Int(extra)
  findings = search(script_of(game.text()), settings(trials, 3, seed))
  expect findings.passed + findings.groups.values().sum(group => group.trials) == trials
  for outcome, group in findings.groups { expect game.play(group.example).1 == outcome }
}

test "a thread may poll until it times out, though it yields each time" {
  script = script_of(
    `counter done; thread screen {; repeat 30 {; yield; }; assert done; };`
      + `thread loader {; done = 1; }`
  )
  expect search(script, settings(2000, 3)).failures_at(6) > 0
}

test "a polling loop that yields isn't cut off" {
  script = script_of(
    `counter done; thread screen * 2 {; while not done {; yield; }; };`
      + `thread loader {; done = 1; }`
  )
  expect search(script, settings(2000, 3)).passed == 2000
}

test "the findings are those of the plain Scheduler" (seed: u64, max_reversals: u8) {
  var rng = random.new(seed)
  script = script_of(generated.random_code(edit rng))
  chosen = Settings { trials: 1 + rng.below(100), max_reversals, max_steps: 2000, seed }
  expect search(script, chosen) == search_with(script, none, chosen)
}

test "a poll that would end as soon as the loader ran may still time out" {
  script = script_of(
    `counter done; thread game {; local tries = 0;`
      + `while not done and tries < 10 {; tries += 1; yield; }; assert done; };`
      + `thread loader {; done = 1; }`
  )
  expect search(script, Settings { ..settings(10_000, 3), max_steps: 100_000 }).failures_at(8) > 0
}

// The game polls for the loader, and runs `fallback` from line 10 on if it gives up.
fn poller(tries: Int, fallback: Str, others: Str) -> Script {
  script_of(
    "counter done; counter busy; thread game \{; local tries = 0;"
      + "while not done and tries < {tries} \{; tries += 1; yield; }"
      + "; if not done \{; {fallback}; }; }; {others}"
  )
}

const screen = `thread screen {; while 1 {; yield; }; }`

test "a yield doesn't hide a timeout of any length, even in a game that never ends" (seed: u64) {
  var rng = random.new(seed)
  tries = 1 + (rng.below(200) >> rng.below(8))
  loader = "thread loader \{; repeat {rng.below(4)} \{; }; done = 1; };"
  script = poller(tries, "assert 0", loader + if rng.chance(0.5) { screen } else { "" })
  expect search(script, Settings { ..settings(3000, 1, seed), max_steps: 8000 }).failures_at(10) > 0
}

test "a race that can only follow a timeout is found" {
  loader = `thread loader {; assert not busy; done = 1; };`
  script = poller(10, "busy = 1; busy = 0", loader + each(screen, ""))
  expect search(script, Settings { ..settings(50_000, 3), max_steps: 1000 }).failures_at(15) > 0
}

// Returns a step limit above the default, at any scale up to a trillion.
fn high_limit(edit rng: random.Rng, least: Int) -> Int {
  least + (rng.below(1 << 40) >> rng.below(40))
}

test "a high enough limit lets any game finish, however much work a poll makes" (seed: u64) {
  var rng = random.new(seed)
  (load, work) = (rng.below(100_000) >> rng.below(17), rng.between(1, 100))
  script = script_of(
    "counter done; counter queued; thread loader \{; repeat {load} \{; }; done = 1; };"
      + `thread screen {; while not done {; queued += 1; yield; }; };`
      + `thread renderer {; wait until done; while queued > 0 {; queued -= 1;`
      + "repeat {work} \{; }; }; }"
  )

  max_steps = high_limit(edit rng, 100_000 * (work + 3))
  expect search(script, Settings { ..settings(1000, 3, seed), max_steps }).passed == 1000
}

// The game gives up after about `patience` steps, and the loader has `load` more steps afterward.
fn timeouts(patience: Int, load: Int, chosen: Settings) -> Int {
  loader = "thread loader \{; done = 1; repeat {load} \{; }; }"
  search(poller(patience / 3, "assert 0", loader), chosen).failures_at(10)
}

test "a limit above the default doesn't have yields ignored for longer" (seed: u64) {
  var rng = random.new(seed)
  by_default = Settings { ..settings(1000, 3, seed), max_steps: 100_000 }
  higher = Settings { ..by_default, max_steps: high_limit(edit rng, 100_001) }

  // A load that fits within the default has the very same trials.
  (patience, load) = (rng.below(200_000) >> rng.below(8), rng.below(45_000))
  expect timeouts(patience, load, higher) == timeouts(patience, load, by_default)

  // One that doesn't fit can't add to the quarter of the default for which yields are ignored.
  expect timeouts(26_000 + rng.below(74_000), high_limit(edit rng, 100_000), higher) == 0
}

test "a timeout is found just when yields are ignored for long enough" (seed: u64) {
  var rng = random.new(seed)
  tries = 1 + (rng.below(1 << 30) >> rng.below(30))
  load = rng.below(1 << 32) >> rng.below(32)

  // This is the step of the poll's last yield.
  needed = 1 + 3 * tries
  enough = Settings { ..settings(1000, 0, seed), max_steps: 1 << 40, ignore_yields: needed }
  expect timeouts(3 * tries, load, enough) > 0
  expect timeouts(3 * tries, load, Settings { ..enough, ignore_yields: needed - 1 }) == 0
}

test "yields may be ignored for a whole trial" {
  chosen = Settings { ..settings(1000, 3), ignore_yields: each(200, Int.max_value()) }
  expect timeouts(180, 0, chosen) > 0
}

test "no deadlock or freeze is shown unless a foreground thread can never run again" (seed: u64) {
  var rng = random.new(seed)
  game = model.foreground_game(edit rng).with_background(edit rng)
  script = script_of(game.text())
  chosen = Settings { ..settings(40, 3, seed), max_steps: rng.between(1, 40) }
  for outcome, group in search(script, chosen).groups {
    :failed(Cause { kind: :stuck | :freeze, lines }) = outcome else continue
    expect not lines.is_empty()
    expect Engine.after(script, none, group.example)
      .kernel(script)
      .unfinished_threads()
      .any(
        thread => not script.threads[thread].is_background
          and not game.may_run_after(group.example, [thread])
      )
  }
}

test "a frozen thread doesn't change which trials are run" (seed: u64) {
  // The two games take the same steps, but in the second the waiter might yet be released.
  (race, waiter) = (narrow_race + ";", `event e; thread waiter {; wait e; };`)
  frozen = script_of(race + waiter + `thread screen {; while 1 {; yield; }; reset e; }`)
  blocked = script_of(race + waiter + `thread screen {; while 1 {; yield; }; signal e; }`)
  freeze = Outcome.failed(Cause { kind: :freeze, lines: [13] })
  expect search(frozen, settings(500, 3, seed)).groups == Map.of(
    search(blocked, settings(500, 3, seed)).groups.entry_list(),
    entry => (if entry.key is :unfinished { freeze } else { entry.key }, entry.value),
  )
}

const running_game: Str = embed "../examples/engine.threads"

test "a lost update among background threads is found in about 2 trials in 100" {
  set_time_limit(120s)
  script = script_of(running_game.replace("acquire cache", "").replace("release cache", ""))
  findings = search(script, Settings { ..settings(5000, 3), max_steps: default_max_steps })
  expect 70 < findings.failures_at(78) < 140 and findings.groups.size == 1
}

const lost_update: Str = embed "../examples/lost_update.threads"
const loading: Str = embed "../examples/loading.threads"
const lock_cycle: Str = embed "../bench/lock_cycle.threads"
const lost_wakeup: Str = embed "../bench/lost_wakeup.threads"

test "no race in the example and benchmark games gets rarer" {
  set_time_limit(120s)
  (code, trials, usual_counts): (Str, Int, List<Int>) = each(
    (lost_update, 10_000, [3100]),
    (loading, 10_000, [80, 140]),
    (lock_cycle, 50_000, [28]),
    (lost_wakeup, 2000, [550]),
  )

  chosen = Settings { ..settings(trials, 3), max_steps: default_max_steps }
  counts = search(parser.parse(code), chosen).groups.values().map(group => group.trials).sorted()
  expect counts.size == usual_counts.size
  for at, count in counts { expect count * 100 >= usual_counts[at] * 80 }
}
