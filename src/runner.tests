import random
import ./generated { random_code, random_schedule }
import ./model
import ./parser
import ./program { compile }
import ./samples { compare, schedule_of, script_of }

fn compare_at_random(script: Script, edit rng: random.Rng, max_steps: Int) -> List<Outcome> {
  compare(script, List.filled_by(6, _ => random_schedule(edit rng, script, max_steps)))
}

test "a random game goes as it does on the Scheduler" (seed: u64) {
  var rng = random.new(seed)
  game = model.random_game(edit rng)
  _ = compare(script_of(game.text()), List.filled_by(10, _ => game.random_schedule(edit rng)))
}

test "a random script with long loops goes as it does on the Scheduler" (seed: u64) {
  var rng = random.new(seed)
  code = random_code(edit rng)
  trace(code)
  _ = compare_at_random(script_of(code), edit rng, 3000)
}

test "the random scripts end in every way" {
  set_time_limit(120s)
  var rng = random.new(1), endings = Map<Text, Int>()
  for _ in 0..2000 {
    for outcome in compare_at_random(script_of(random_code(edit rng)), edit rng, 3000) {
      endings.increment(if outcome is :failed(cause) { "{cause.kind}" } else { "{outcome}" })
    }
  }

  expect endings.size == FailureKind.all.size + 2 and endings.all((_, count) => count >= 5)
}

const level: Str = embed "../bench/level.threads"
const lock_cycle: Str = embed "../bench/lock_cycle.threads"
const lost_wakeup: Str = embed "../bench/lost_wakeup.threads"

test "a level load goes as it does on the Scheduler" (seed: u64) {
  var rng = random.new(seed)
  _ = compare_at_random(
    parser.parse([level, lock_cycle, lost_wakeup][rng.below(3)]),
    edit rng,
    9000,
  )
}

test "of two parts of a line that fail, the left one counts" {
  (divided, overflowed) = ("1 / 0", "9223372036854775807 + 1")
  operator = each("<", ">", "<=", ">=", "==", "+", "or")
  script = script_of("thread a \{; assert ({divided}) {operator} ({overflowed}); }")
  expect compare(script, [schedule_of([(0, none)], 9)])
    == [Outcome.failed(Cause { kind: :division_by_zero, lines: [2] })]
}

test "the most threads that fit in a word" {
  var rng = random.new(1)
  code =
    `counter n; lock m; thread a * 64 {; acquire m; yield; n += 1; release m; wait until n == 64; }`
  expect compare_at_random(script_of(code), edit rng, 2000).has(:passed)
  expect compile(script_of(code.replace("64", "65"))) is none
}

test "a script whose code or cells don't fit isn't compiled" {
  expect compile(script_of(`thread a * 64 {; local x = 1; }`)) is not none
  expect compile(script_of("thread a * 64 \{; {"repeat 1 \{; };".repeat(15)} }")) is none
  expect compile(script_of("thread a * 64 \{; {"yield;".repeat(1023)} }")) is not none
  expect compile(script_of("thread a * 64 \{; {"yield;".repeat(1024)} }")) is none
}

// Returns the outcome and the number of steps, which have to be the same on both engines.
fn ending_of(code: Str, slots: [(ThreadId, Int?)], max_steps: Int = 99) -> (Outcome, Int) {
  (script, schedule) = (script_of(code), schedule_of(slots, max_steps))
  (compare(script, [schedule])[0], scheduler.run(script, schedule).steps)
}

test "a run ends at the last foreground step, even if it's the last allowed or spends a budget" {
  // Each of these last steps would let the background thread run next.
  last = each("n = 1", "yield", "release m", "signal e", "wait until 1", `if n {; yield; }`)
  code = "counter n; lock m; event e; thread game \{; acquire m; {last}; };"
    + `background thread crash {; assert 0; }`
  expect ending_of(code, [(0, each(none, some(2))), (1, none)], each(2, 99)) == (:passed, 2)
  expect ending_of(code, [(0, 1), (1, none)]).0 is :failed(_)
}

test "it waits for every foreground thread, whichever finishes last" {
  code =
    `background thread b {; yield; }; thread a * 3 {; yield; }; background thread c {; assert 0; }`
  order = each([0, 1, 2, 3, 4], [3, 2, 0, 1, 4], [1, 0, 3, 2, 4])
  expect ending_of(code, order.map(thread => (ThreadId(thread), none))) == (:passed, 4)
}

test "it ends at the start if the foreground threads are empty" {
  code = `counter n; background thread b {; n = 1; }; thread a * 2 {; };`
  expect ending_of(code + "finally n == 0", [(0, none)]) == (:passed, 0)
  expect ending_of(code + "finally n == 1", [(0, none)])
    == (:failed(Cause { kind: :assertion, lines: [7] }), 0)
}
