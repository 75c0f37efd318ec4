import ./samples { schedule_of, script_of }

fn transcript_of(code: Str, slots: [(ThreadId, Int?)], detail: Detail = :brief) -> List<Text> {
  var lines = List<Text>()
  print_steps(script_of(code), schedule_of(slots, 1000), detail, line => lines.push(line))
  print_ending(script_of(code), schedule_of(slots, 1000), detail, line => lines.push(line))
  lines
}

test "an assignment shows its result, unless it's the step that fails" {
  expect transcript_of(`counter n = 2; thread a * 2 {; n = 1 / n; }`, [(1, none), (0, none)]) == [
    "  step  thread  line  action",
    "     1  a.2        3  n = 1 / n  (now 0)",
    "     2  a.1        3  n = 1 / n",
    "  Line 3 fails: n = 1 / n",
    "  Counters: n = 0",
  ]
}

test "a deadlock says who waits for what" {
  code = `lock m; event e; thread a * 2 {; acquire m; }; thread b {; wait e; }`
  expect transcript_of(code, [(0, none)])[2..] == [
    "  a.2 is blocked at line 4: acquire m  (held by a.1, which has finished)",
    "  b is blocked at line 7: wait e",
  ]
}

test "only a brief transcript leaves out the middle of a long run" {
  code = `thread a {; repeat 99 {; }; }`
  full = transcript_of(code, [(0, none)], :full)
  expect full.size == 101
  expect transcript_of(code, [(0, none)])
    == full[..21] + ["  ... 60 more, which a replay shows ..."] + full[81..]
}
