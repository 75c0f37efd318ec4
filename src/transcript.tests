import ./samples { schedule_of, script_of }

fn transcript_of(code: Str, slots: [(ThreadId, Int?)], detail: Detail = :brief) -> List<Text> {
  var lines = List<Text>()
  print_steps(script_of(code), schedule_of(slots, 1000), detail, line => lines.push(line))
  print_ending(script_of(code), schedule_of(slots, 1000), detail, line => lines.push(line))
  lines
}

test "an assignment shows its result, unless it's the step that fails" {
  expect transcript_of(`counter n = 2; thread a * 2 {; n = 1 / n; }`, [(1, none), (0, none)]) == [
    "  step  thread  line  action",
    "     1  a.2        3  n = 1 / n  (now 0)",
    "     2  a.1        3  n = 1 / n",
    "  Line 3 fails: n = 1 / n",
    "  Counters: n = 0",
  ]
}

test "a deadlock says who waits for what" {
  code = `lock m; event e; thread a * 2 {; acquire m; }; thread b {; wait e; }`
  expect transcript_of(code, [(0, none)])[2..] == [
    "  a.2 is blocked at line 4: acquire m  (held by a.1, which has finished)",
    "  b is blocked at line 7: wait e",
  ]
}

test "a brief transcript leaves out the middle of each long turn, and a full one doesn't" {
  code = `thread a * 2 {; repeat 49 {; }; }`
  full = transcript_of(code, [(0, none), (1, none)], :full)
  gap: List<Text> = ["  ... 42 more, which a replay shows ..."]
  expect full.size == 101
  expect transcript_of(code, [(0, none), (1, none)])
    == full[..5] + gap + full[47..55] + gap + full[97..]
}

test "a brief transcript stays short with many switches or many threads" {
  lines = transcript_of(`thread a * 99 {; while 1 {; yield; }; }`, [(0, none), (1, none)])
  expect lines.size == 63
  expect lines.filter(line => line.contains("...")) == [omission(964), omission(75)]
}

test "a brief transcript names the deadlocked threads, behind a pool of idle ones" {
  code = `lock a; lock b; event e; thread idle * 30 {; wait e; };`
    + `thread x {; acquire a; acquire b; }; thread y {; acquire b; acquire a; }`
  expect transcript_of(code, [(30, 1), (31, none)]).last_items(3) == [
    omission(6),
    "  x is blocked at line 9: acquire b  (held by y)",
    "  y is blocked at line 13: acquire a  (held by x)",
  ]
}
