import ./outcome { Cause, Outcome }
import ./program { compile }
import ./runner { Runner }
import ./samples { compare, schedule_of, script_of }
import ./schedule { Schedule }

const trillion = 1_000_000_000_000

// Only skipping can get through these runs in time. This returns the outcome and the counters.
fn long_run(code: Str, slots: [(u16, Int?)], max_steps: Int) -> (Outcome, List<Int>) {
  script = script_of(code)
  compiled = compile(script) else panic("the script is too large")
  var runner = Runner.new(compiled)
  outcome = runner.run(script, schedule_of(slots, max_steps)).outcome
  (outcome, runner.kernel(script).memory[..script.counters.size].list())
}

test "a loop that polls for ever is skipped up to the step limit" {
  code = `counter frames; counter done; thread screen {; while not done {; frames += 1; yield; }; }`
  expect long_run(code, [(0, none)], 3 * trillion + 2) == (:unfinished, [trillion + 1, 0])
}

test "a cycle through several threads is skipped up to the pass that goes another way" {
  code = `counter made; counter used; lock m;`
    + `thread maker {; while 1 {; wait until made < used + 4;`
    + `acquire m; made += 1; release m; }; };`
    + `thread user {; while 1 {; wait until used < made;`
    + `used += 1; assert used != 999999999999; }; }`
  expect long_run(code, [(0, none), (1, none)], 100 * trillion)
    == (:failed(Cause { kind: :assertion, lines: [16] }), [trillion + 3, trillion - 1])
}

test "a cycle that takes several passes of its loop is skipped, and stops at a budget" {
  code = `counter n; counter fourths;`
    + `thread a {; while 1 {; n += 1; if n % 4 == 0 {; fourths += 1; }; }; }`
  expect long_run(code, [(0, 13 * trillion)], 100 * trillion)
    == (:unfinished, [4 * trillion, trillion])
}

// Runs one thread on both engines. `a` rises from below 0, and `b` falls from above it.
fn compare_loop(body: Str) {
  script = script_of(
    "counter a = -300; counter b = 401; counter c;"
      + "thread t \{; repeat 300 \{; a += 2; b -= 3; {body}; }; }"
  )
  _ = compare(script, [schedule_of([(0, none)], 10_000)])
}

test "skipping stops where any comparison changes" {
  (left, right) = each(("a", "b"), ("b", "a"), ("a", "40"), ("a", "41"), ("40", "a"), ("b", "-1"))
  compare_loop("if {left} {each("<", "<=", ">", ">=", "==", "!=")} {right} \{; c += 1; }")
}

test "skipping follows arithmetic through 0, and up to an overflow" {
  compare_loop(
    each(
      "c += (a * 3 + 1) % 3",
      "c = (b + 1) / 3",
      "c += b % -3",
      "c = a * b",
      "c = 1000 / a",
      "c += a",
      "c = a * 40000000000000000",
      "c = a + 9223372036854775700",
      "c += 40000000000000000",
      "c += a < 9223372036854775807",
    )
  )
}

test "skipping stops where yields start to count" {
  script =
    script_of(`counter n; thread a {; while 1 {; yield; }; }; thread b {; repeat 9 {; n += 1; }; }`)
  schedule = Schedule { ..schedule_of([(0, none), (1, none)], 510), eager_steps: each(498..503) }
  _ = compare(script, [schedule])
}

test "numbers with no closed form are worked out for each pass" {
  compare_loop(
    each(
      "c = (c * 31 + a) % 1000003",
      "c += a * a % 7; assert c < 500",
      "c = c * 3 + 1",
      "local last = 0; c += last; last = a * b",
      "c += 7 / (a * a - 2500)",
      `if a * a % 97 == 5 {; c += 1; }`,
      `if a % 6 == 0 or b % 5 == 0 {; c += b; }`,
    )
  )
}

test "a test of a remainder doesn't stop a long skip" {
  code = `counter n; counter seconds;`
    + `thread a {; while 1 {; n += 1; if n % 60 == 0 {; seconds += 1; }; }; }`
  expect long_run(code, [(0, none)], 181 * trillion) == (:unfinished, [60 * trillion, trillion])
}

const in_order: List<(u16, Int?)> = [(0, none), (1, none), (2, none)]

test "a pass isn't repeated if a thread has yielded since it began" {
  script = script_of(
    `counter n; event go auto; thread high {; while 1 {; wait go; }; };`
      + `thread polite {; while 1 {; n += 1; yield; }; }; thread low {; while 1 {; signal go; }; }`
  )
  expect compare(script, [schedule_of(in_order, 1000)]) == [Outcome.unfinished]
}

test "a pass isn't repeated if it has woken a thread that hasn't run yet" {
  script = script_of(
    `counter n; counter started; event go auto;`
      + `thread high {; while 1 {; wait go; if started {; n += 1; }; started = 1;`
      + `repeat 9 {; repeat 9 {; }; }; }; };`
      + `thread sleeper {; wait until n > 0; assert 0; }; thread low {; while 1 {; signal go; }; }`
  )
  expect compare(script, [schedule_of(in_order, 5000)])[0] is :failed(_)
}

test "a pass that's too long for the trace isn't skipped" {
  script = script_of("counter n; thread a \{; repeat 10 \{; {"n += 1;".repeat(trace_size)} }; }")
  expect compare(script, [schedule_of([(0, none)], 100_000)]) == [Outcome.passed]
}
