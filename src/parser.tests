import ./samples { script_of }

// Lists each step's line, with the lines that its two links lead to. Line 0 is the thread's end.
fn links(code: Str) -> List<(Int, Int, Int)> {
  steps = script_of(code).steps
  steps[1..].map(step => (step.line, steps[step.next].line, steps[step.otherwise].line))
}

test "blocks become links between steps" {
  expect links(`thread a {; yield; }; thread b {; yield; }`) == [(2, 0, 0), (5, 0, 0)]
  expect links(`thread a {; if 1 {; yield; } else {; yield; }; yield; }`)
    == [(2, 3, 5), (3, 7, 0), (5, 7, 0), (7, 0, 0)]
  expect links(`thread a {; while 1 {; }; }`) == [(2, 2, 0)]
  expect links(`thread a {; repeat 2 {; if 1 {; yield; }; }; yield; }`)
    == [(2, 3, 7), (3, 4, 2), (4, 2, 0), (7, 0, 0)]
}

test "each copy of a thread has its own locals, after all the counters" {
  script = script_of(`thread a * 2 {; local x = 1; }; counter x = -5; thread idle {; }`)
  expect script.counters == [Counter { name: "x", initial: -5 }]
  expect script.threads == [
    Thread { name: "a.1", start: 1, end: 2, locals_at: 1, locals: 1 },
    Thread { name: "a.2", start: 1, end: 2, locals_at: 2, locals: 1 },
    Thread { name: "idle", start: finished, end: finished, locals_at: 3, locals: 0 },
  ]
}

test "every copy of a background thread is one, and `background` is still a name" {
  script = script_of(
    `background   thread background * 2 {; }; thread a {; }; background thread b {; yield; }`
  )
  expect script.threads.map(thread => thread.is_background) == [true, true, false, true]
  expect complaint(`counter background; thread a {; background = background + 1; }`) == "accepted"
  expect complaint(`thread a {; local background = 1; background -= 1; }`) == "accepted"
}

test "comments, spacing and a Windows editor's marks are ignored" {
  expect parse("\u{feff}thread  a \{ # é\r\n\tyield\r\n}\r\n") == script_of(`thread a {; yield; }`)
}

fn complaint(code: Str) -> Text {
  _ = script_of(code) catch error { return "{error.line}: {error.message}" }
  "accepted"
}

test complaint {
  ""                                      => "1: the script has no threads"
  `yield`                                 => "1: expected `counter`, `lock`, `event`, `thread` or `finally`"
  `background thread a * 2 {; yield; }`   => "1: the script has no foreground threads"
  `background lock m`                     => "1: expected `counter`, `lock`, `event`, `thread` or `finally`"
  `lock a; event a`                       => "2: `a` is already declared"
  `counter wait`                          => "1: `wait` is a keyword"
  `counter x = y`                         => "1: expected a number"
  `event go automatic`                    => "1: unexpected `automatic`"
  `thread a`                              => "1: expected `\{`"
  `thread a {; if 1 {; }`                 => "1: this block is never closed"
  `thread a * 0 {; }`                     => "1: a thread needs at least one copy"
  `thread a {; }; thread b * 65536 {; }`  => "3: a script can have at most 65,536 threads"
  `event e; thread a {; acquire e; }`     => "3: `e` isn't a declared lock"
  `lock m; thread a {; wait m; }`         => "3: `m` isn't a declared event"
  `thread a {; local x = x; }`            => "2: `x` isn't a declared counter or local"
  `thread a {; local x = 1; }; finally x` => "4: `x` isn't a declared counter or local"
  `thread a {; repeat -1 {; }; }`         => "2: a repeat's count can't be negative"
  `thread a {; while 1 {; } else {; }; }` => "3: unexpected `else \{`"
}

test "only the counters that a `wait until` reads are watched" {
  script =
    script_of(`counter x; counter y; counter z; thread a {; wait until x < 1 + z; assert y; }`)
  expect script.counters.map(counter => counter.is_watched) == [true, false, true]
}
