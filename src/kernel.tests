import ./samples { compare, schedule_of, script_of }

// Runs one step of each of the threads in turn, and judges the result.
fn outcome_of(code: Str, threads: [ThreadId]) -> Outcome {
  script = script_of(code)
  var kernel = Kernel.new(script)
  for thread in threads {
    if kernel.obstacle(script, thread) is not none { panic("thread {thread} is blocked") }
    _ = kernel.step(script, thread) catch cause { return :failed(cause) }
  }

  kernel.verdict(script)
}

fn failure(kind: FailureKind, lines: [Int]) -> Outcome { :failed(Cause { kind, lines }) }

test "a step that goes wrong names its line" {
  expect outcome_of(`thread a {; assert 1; assert 0; }`, [0, 0]) == failure(:assertion, [3])
  expect outcome_of(`thread a {; wait until 1 / 0; }`, [0]) == failure(:division_by_zero, [2])
  expect outcome_of(`counter n = 9223372036854775807; thread a {; n += 1; }`, [0])
    == failure(:overflow, [3])
  expect outcome_of(`lock m; thread a {; acquire m; }; thread b {; release m; }`, [0, 1])
    == failure(:bad_release, [6])
}

test "a final check waits until every thread has finished" {
  code = `counter n; thread a * 2 {; local seen = n; n = seen + 1; }; finally n == 2`
  expect outcome_of(code, [0, 0]) == :unfinished
  expect outcome_of(code, [0, 0, 1, 1]) == :passed
  expect outcome_of(code, [0, 1, 0, 1]) == failure(:assertion, [6])
}

test "an event stays signaled, unless it's automatic or is reset" {
  threads = `thread a {; signal go; }; thread b * 2 {; wait go; }`
  expect outcome_of("event go; {threads}", [0, 1, 2]) == :passed
  expect outcome_of("event go auto; {threads}", [0, 1]) == failure(:stuck, [6])
  expect outcome_of(`event go; thread a {; signal go; reset go; wait go; }`, [0, 0])
    == failure(:stuck, [5])
}

test "an inner repeat starts again on each pass of the outer one" {
  code = `counter n; thread a {; repeat 2 {; repeat 3 {; n += 1; }; }; }; finally n == 6`
  expect outcome_of(code, [0; 17]) == :passed
}

test "a cycle of locks is a deadlock, even while another thread can run" {
  code = `lock x; lock y; thread a {; acquire x; acquire y; }; thread b {; acquire y; acquire x; };`
    + `thread spinner {; while 1 {; }; }`
  expect outcome_of(code, [0]) == :unfinished
  expect outcome_of(code, [0, 1]) == failure(:lock_cycle, [5, 9])
  expect outcome_of(code, [1, 0]) == failure(:lock_cycle, [5, 9])
  expect outcome_of(`lock x; thread a {; acquire x; acquire x; }`, [0]) == failure(:lock_cycle, [4])
}

test "a thread that's queued behind a stuck one isn't part of the cause" {
  expect outcome_of(`lock m; thread a * 2 {; acquire m; wait until 0; }`, [1])
    == failure(:stuck, [4])
  expect outcome_of(`lock m; thread a * 3 {; acquire m; }`, [1]) == failure(:stuck, [3])
}

test "a freeze blames those who wait for a lock, unless its holder is frozen too" {
  threads = `thread b {; acquire m; }; thread screen {; while 1 {; }; }`
  code = "lock m; event e; thread a \{; acquire m; yield; wait e; }; {threads}"
  expect outcome_of(code, []) == :unfinished
  expect outcome_of(code, [0]) == failure(:freeze, [9])
  expect outcome_of(code, [0, 0]) == failure(:freeze, [6])
  expect outcome_of(code.replace("wait e", "yield"), [0, 0, 0]) == failure(:freeze, [9])
}

const screen = `background thread screen {; while 1 {; }; }`

test "idle background threads neither make a deadlock or a freeze nor add to its cause" {
  idle = `lock m; event job; background thread worker * 2 {; acquire m; wait job; };`
  stuck = idle + `thread game {; yield; wait until 0; };`
  expect outcome_of(idle + `thread game {; yield; }`, [0]) == :unfinished
  expect outcome_of(idle + `thread game {; yield; }`, [0, 2]) == :passed
  expect outcome_of(stuck, [0, 2]) == failure(:stuck, [9])
  expect outcome_of(stuck + screen, [0, 2]) == failure(:freeze, [9])
}

test "the blame follows a foreground thread's queue to its front, and no other" {
  (kind, more) = each((FailureKind.stuck, ""), (FailureKind.freeze, screen))
  code = `lock x; lock y; lock z; event e; background thread a {; acquire x; wait e; };`
    + "{each("", "background")} thread b \{; acquire y; acquire x; };"
    + `background thread c {; acquire z; acquire y; }; background thread d {; acquire x; };`
  expect outcome_of(code + "thread game \{; acquire z; }; {more}", [0, 1, 2]) == failure(kind, [7])
  expect outcome_of(code.replace("wait e", "") + "thread game \{; acquire z; }; {more}", [0, 1, 2])
    == failure(kind, [11])
}

test "a freeze doesn't blame a background holder that's only blocked" {
  code =
    `lock m; event e; background thread a {; acquire m; wait e; }; thread game {; acquire m; };`
      + `background thread screen {; while 1 {; }; signal e; }`
  expect outcome_of(code, [0]) == failure(:freeze, [8])
}

test "a background thread can keep a foreground one alive" {
  code = `event e; thread game {; wait e; }; background thread b {; while 1 {; }; signal e; }`
  expect outcome_of(code, [1]) == :unfinished
}

test "a reset leaves nothing of the last run" {
  script = script_of(
    `counter n = 3; lock m; event e; thread a {; local x = 5; n = 0; acquire m; signal e; }`
  )
  var kernel = Kernel.new(script)
  while kernel.obstacle(script, 0) is none { _ = kernel.step(script, 0) }
  kernel.reset(script)
  expect kernel == Kernel { positions: [1], memory: [3, 0], holders: [none], signaled: [false] }
}

test "`-=` subtracts its whole right side" {
  expect outcome_of(`counter n = 9; thread a {; n -= 3 - 1; }; finally n == 7`, [0]) == :passed
}

// The model's games have two locks, so their cycles have at most two threads.
test "a cycle through every lock is found on both engines, without the threads queued behind it" {
  size = each(3, 4, 7)
  var code = "", lines = List<Int>()
  for lock in 0..size { code.add("lock m{lock};") }
  for lock in 0..size {
    code.add("thread t{lock} \{; acquire m{lock}; acquire m{(lock + 1) % size}; };")
    lines.push(size + 4 * lock + 3)
  }

  script = script_of(code + `thread queued {; acquire m0; }`)
  slots = List.filled_by(size + 1, at => (ThreadId(at), some(1)))

  // One step earlier there's no cycle yet, but the last lock that was taken is never released.
  expect compare(script, [schedule_of(slots, size - 1), schedule_of(slots, 99)])
    == [failure(:freeze, [lines[size - 3]]), failure(:lock_cycle, lines)]
}
