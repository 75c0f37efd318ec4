import random
import ./generated
import ./model
import ./samples { schedule_of, script_of, threads_run }
import ./scheduler { Scheduler }

fn transcript_of(code: Str, slots: [(ThreadId, Int?)], detail: Detail = :brief) -> List<Text> {
  var lines = List<Text>()
  print_steps(script_of(code), schedule_of(slots, 1000), detail, line => lines.push(line))
  print_ending(script_of(code), schedule_of(slots, 1000), detail, line => lines.push(line))
  lines
}

test "an assignment shows its result, unless it's the step that fails" {
  expect transcript_of(`counter n = 2; thread a * 2 {; n = 1 / n; }`, [(1, none), (0, none)]) == [
    "  step  thread  line  action",
    "     1  a.2        3  n = 1 / n  (now 0)",
    "     2  a.1        3  n = 1 / n",
    "  Line 3 fails: n = 1 / n",
    "  Counters: n = 0",
  ]
}

test "a deadlock says who waits for what" {
  code = `lock m; event e; thread a * 2 {; acquire m; }; thread b {; wait e; }`
  expect transcript_of(code, [(0, none)])[2..] == [
    "  a.2 is blocked at line 4: acquire m  (held by a.1, which has finished)",
    "  b is blocked at line 7: wait e",
  ]
}

test "background threads are listed after any `finally` that fails, but not after a step that does" {
  idle = `counter n; event e; background thread b {; wait e; };`
  failing = "finally {each("n", "1 / n")}"
  expect transcript_of(idle + `thread a {; yield; };` + failing, [(1, none)])[2..] == [
    "  Line 9 fails: {failing}",
    "  b (background) is blocked at line 4: wait e",
    "  Counters: n = 0",
  ]

  expect transcript_of(idle + `thread a {; assert n; }`, [(1, none)])[2..]
    == ["  Line 7 fails: assert n", "  Counters: n = 0"]
}

test "a brief transcript leaves out the middle of each long turn, and a full one doesn't" {
  code = `thread a * 2 {; repeat 49 {; }; }`
  full = transcript_of(code, [(0, none), (1, none)], :full)
  gap: List<Text> = ["  ... 42 more, which a replay shows ..."]
  expect full.size == 101
  expect transcript_of(code, [(0, none), (1, none)])
    == full[..5] + gap + full[47..55] + gap + full[97..]
}

test "a brief transcript skips a turn that's too long to take step by step" {
  script =
    script_of(`counter n; thread a {; repeat 1000000000000 {; n += 1; }; }; thread b {; n = 0; }`)
  var lines = List<Text>()
  schedule = schedule_of([(0, 1_000_000_000_000), (1, none)], Int.max_value())
  print_steps(script, schedule, :brief, line => lines.push(line))
  expect lines.size == 11 and lines[5] == omission(999_999_999_992)
  expect lines.last_items(2) == [
    "  1000000000000  a          4  n += 1  (now 500000000000)",
    "  1000000000001  b          8  n = 0  (now 0)",
  ]
}

test "the highlights are around the first and last switches, on either engine" (seed: u64) {
  var rng = random.new(seed)
  script = script_of(generated.random_code(edit rng))
  schedule = generated.random_schedule(edit rng, script, 1000)
  threads = threads_run(script, schedule)
  var switches = List.filled_by(threads.size + 1, at => at)
  switches.retain(at => at == 0 or threads.get(at) != threads[at - 1])
  if switches.size > 16 { switches.remove_range(8, switches.size - 8) }

  program = program_for(script, each(Detail.all))
  start = Engine.following(script, program, schedule)
  expect highlights(script, start, Engine.after(script, program, schedule))
    == switches.map(at => (max(at - 4, 0), min(at + 4, threads.size)))
}

test "a brief transcript stays short with many switches or many threads" {
  lines = transcript_of(`thread a * 99 {; while 1 {; yield; }; }`, [(0, none), (1, none)])
  expect lines.size == 63
  expect lines.filter(line => line.contains("...")) == [omission(964), omission(75)]
}

test "a brief transcript names the deadlocked threads, behind a pool of idle ones" {
  code = `lock a; lock b; event e; thread idle * 30 {; wait e; };`
    + `thread x {; acquire a; acquire b; }; thread y {; acquire b; acquire a; }`
  expect transcript_of(code, [(30, 1), (31, none)]).last_items(3) == [
    omission(6),
    "  x is blocked at line 9: acquire b  (held by y)",
    "  y is blocked at line 13: acquire a  (held by x)",
  ]
}

// Splits a row such as "  a is blocked at line 4: acquire m  (held by b)" into its thread, its
// state and the holder.
fn parts_of(row: Str) -> (Text, Text, Text?) {
  (thread, some(rest)) = row.trim().cut(' ') else panic("a row has several words")
  (state, remark) = rest.cut_text("  (held by ")
  (thread, state, remark.map(holder => "{holder.trim_suffix(")")}"))
}

test "a brief ending shows each state that a thread is in, and each holder it names" (seed: u64) {
  var rng = random.new(seed)
  game = model.random_game(edit rng)
  script = script_of(game.text().replace("thread t0", "thread t0 * {rng.between(1, 60)}"))
  var slots = List.filled_by(script.threads.size, at => (ThreadId(at), some(rng.between(1, 6))))
  rng.shuffle(edit slots)
  kernel = Scheduler.after(script, schedule_of(slots, rng.below(200))).kernel

  var brief = List<(Text, Text, Text?)>(), full = List<(Text, Text, Text?)>()
  print_state(script, kernel, :unfinished, :brief, row => brief.push(parts_of(row)))
  print_state(script, kernel, :unfinished, :full, row => full.push(parts_of(row)))
  for (thread, state, _) in full {
    expect brief.any(shown => shown.1 == state)
    if brief.any(shown => shown.2 == thread) { expect brief.any(shown => shown.0 == thread) }
  }
}
