import random
import ./model
import ./outcome { Cause }
import ./printed { Printed }
import ./samples { schedule_of, script_of }

// A test that calls this runs twice, and has background threads in the same games the second time.
fn small_games(count: Size) -> List<model.Game> {
  var rng = random.new(1)
  games = List.filled_by(count, _ => model.foreground_game(edit rng))
  if each(false, true) { games.map(game => game.with_background(edit rng)) } else { games }
}

// Neither the search nor the shortening is exhaustive, so this guards how well they do.
test "on small games, nearly every cause is found and reduced to its fewest steps" {
  set_time_limit(120s)
  settings = Settings { trials: 10_000, max_reversals: 8, max_steps: 100, seed: 1 }
  var possible = 0, found = 0, minimal = 0
  for game in small_games(40) {
    script = script_of(game.text())
    shortest = game.shortest_failures()

    // A trial only reports a freeze if it runs to the limit, so most of those are never due.
    possible += shortest.count((outcome, _) => not outcome.is_freeze())
    for failure in Report.new(script, settings, search.search(script, settings)).failures {
      expect shortest.has(failure.outcome)
      if failure.outcome.is_freeze() { continue }
      found += 1
      minimal += Int(shortest.get(failure.outcome) == failure.shortened.max_steps)
    }
  }

  expect possible >= 40 and found * 100 >= possible * 95 and minimal * 100 >= found * 90
}

test "on small games, nearly every freeze that's found is reduced to its fewest steps" {
  set_time_limit(120s)

  // Few of the games are endless, so it takes a low limit to cut their trials off.
  settings = Settings { trials: 300, max_reversals: 3, max_steps: 12, seed: 1 }
  var found = 0, minimal = 0
  for game in small_games(150) {
    script = script_of(game.text())
    report = Report.new(script, settings, search.search(script, settings))
    freezes = report.failures.filter(failure => failure.outcome.is_freeze())
    if freezes.is_empty() { continue }

    shortest = game.shortest_failures(settings.max_steps)
    for failure in freezes {
      expect shortest.has(failure.outcome)
      found += 1
      minimal += Int(shortest.get(failure.outcome) == failure.shortened.max_steps)
    }
  }

  expect found >= 20 and minimal * 100 >= found * 90
}

test "a code stays small when the failure needs a whole pool of threads to finish" {
  script = script_of(`counter n; thread a * 40 {; local seen = n; n = seen + 1; }; finally n == 40`)
  settings = Settings { trials: 100, max_reversals: 3, max_steps: 100, seed: 1 }
  failures = Report.new(script, settings, search.search(script, settings)).failures
  expect failures.size == 1 and replay_code.encode(script, failures[0].shortened).size <= 25
}

test "a failure says how far it was reduced" {
  script = script_of(`thread music {; repeat 9 {; }; }; thread a {; assert 0; }`)
  group = Group { trials: 1, example: schedule_of([(0, none), (1, none)], 11) }
  expect reduce(script, :failed(Cause { kind: :assertion, lines: [6] }), group).length()
    == "The shortest took 11 steps, reduced here to 1."
}

fn codes_in(script: Script, settings: Settings) -> List<Text> {
  var text = ""
  Report.new(script, settings, search.search(script, settings))
    .print(script, line => text.add("{line}\n"))
  Printed.new(text).sections.map(section => section.code)
}

test "a code stays small when two pools have to finish in a certain order" {
  script = script_of(
    `counter last; thread a * 500 {; last = 1; }; thread b * 500 {; last = 2; }; finally last == 2`
  )
  codes = codes_in(script, Settings { trials: 20, max_reversals: 3, max_steps: 1000, seed: 1 })
  expect codes.size == 1 and codes[0].size <= 48
}

test "a cut-off's code stays small beside a pool of threads" {
  script = script_of(`counter n; thread a * 200 {; n += 1; }; thread s {; while 1 {; yield; }; }`)
  codes = codes_in(script, Settings { trials: 20, max_reversals: 3, max_steps: 1000, seed: 1 })
  expect codes.size == 1 and codes[0].size <= 48
}

test "shortening gives up at a fixed point, however little an idle pool really costs" {
  script = script_of(
    `counter n; counter last; counter ready; counter q; counter f; lock m; event go;`
      + `thread t0 * 93 {; if not ready {; n += 1; }; };`
      + `background thread t1 * 88 {; repeat 50 {; f += 1; yield; }; ready = 1; };`
      + `background thread idle * 200 {; wait until q; };`
      + `thread r {; repeat 100 {; f += 1; }; wait until f; };`
      + `finally last == 1; finally n % 2 == 0`
  )
  expect codes_in(script, Settings { trials: 20, max_reversals: 0, max_steps: 3000, seed: 1 })
    == ["QQBQAAAALT6QEAAAZCBJ2FI"]
}

const jobs: List<Text> = [
  "last = ID",
  "local seen = n; n = seen + 1",
  "acquire m; n += 1; release m; last = ID",
  `if not ready {; n += 1; }`,
  "ready = 1",
  "signal go; reset go",
  "wait go; n += 1",
  `while not ready {; yield; }`,
  `while 1 {; acquire m; yield; release m; }`,
]

// Returns a script with a few pools of up to 100 threads, each doing one of the usual jobs.
fn random_pools(edit rng: random.Rng) -> Script {
  var code = "counter n; counter last; counter ready; lock m; event go;"
  for pool in 0..rng.between(1, 4) {
    copies = rng.between(1, if rng.chance(0.5) { 3 } else { 100 })
    job = jobs[rng.below(jobs.size)].replace("ID", "{pool}")
    code.add("thread t{pool} * {copies} \{; {job}; };")
  }

  trace(code)
  script_of(code + "finally last == {rng.below(2)}; finally n % 2 == 0")
}

test "no code is longer than a few lines, whatever the pools do" (seed: u64) {
  set_time_limit(120s)
  var rng = random.new(seed)
  settings = Settings { trials: 8, max_reversals: 3, max_steps: 1000, seed }
  for code in codes_in(random_pools(edit rng), settings) { expect code.size <= 240 }
}

// Returns a healthy game beside a ring of loops that wake each other, and may yield inside a lock.
// In the second version, each loop yields only outside its locks.
fn random_loops(edit rng: random.Rng) -> (Script, Script) {
  loops = rng.between(1, 3)
  var code = "counter n; lock m0; lock m1;"
  for at in 0..loops { code.add("event turn{at} auto;") }
  code.add(`thread game {; signal turn0; repeat 3 {; acquire m0; n += 1; release m0; }; };`)

  var mended = copy code
  for at in 0..loops {
    lock = rng.below(2)
    head = "background thread t{at} \{; while 1 \{; wait turn{at}; acquire m{lock};"
    tail = "release m{lock}; signal turn{(at + 1) % loops};"
    code.add("{head} {if rng.chance(0.5) { "yield;" } else { "" }} {tail} }; };")
    mended.add("{head} {tail} yield; }; };")
  }

  (script_of(code), script_of(mended))
}

test "a game that a `yield` outside the locks would mend is given that advice" (seed: u64) {
  var rng = random.new(seed)
  (script, mended) = random_loops(edit rng)
  settings = Settings { trials: 200, max_reversals: 3, max_steps: 2000, seed }
  expect search.search(mended, settings).passed == settings.trials

  report = Report.new(script, settings, search.search(script, settings))
  var text = ""
  report.print(script, line => text.add(line))
  expect report.outcome() is not :failed(_)
  expect (text.contains("starves") and text.contains("`yield` outside its locks"))
    == (report.outcome() is :unfinished)
}
