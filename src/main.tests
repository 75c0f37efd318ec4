// These tests run the real main on a simulated machine.
import random
import server/scenarios { CommandResult }
import ./end_to_end/tool { all_passed, command_on, failed, refused, replay_on, run_on }
import ./generated
import ./printed { Printed, Section }

with scenarios

const loading: Str = embed "../examples/loading.threads"
const loading_fixed: Str = embed "../examples/loading_fixed.threads"
const lost_update: Str = embed "../examples/lost_update.threads"

const lost_update_steps = """
    step  thread    line  action
       1  player.1     5  local seen = score  (now 0)
       2  player.2     5  local seen = score  (now 0)
       3  player.2     6  score = seen + 1  (now 1)
       4  player.1     6  score = seen + 1  (now 1)
    Line 9 fails: finally score == 2
    Counters: score = 1
  Result: failed assertion, at line 9

  """

test "a replay code shows its steps and its failure" {
  expect replay_on(lost_update, "AQAAAAIBAAAAAOFDV5SA") == failed(lost_update_steps)
}

test "both loading freezes are found, and each code replays what was reported" {
  found = run_on(loading, "-n 1000")
  sections = Printed.new(found.stdout).sections
  expect found.exit_code == 1
  expect sections.map(section => section.cause() else "cut off").sorted() == [
    "deadlock on a cycle of locks, at lines 12, 26",
    "deadlock with no thread able to run, at line 37",
  ]

  for section in sections { expect_replay(loading, section) }
}

// Fills each gap in a section's details with the lines that a replay has there.
fn with_gaps_filled(details: [Text], replayed: [Str]) -> List<Str> {
  var lines = List<Str>()
  for line in details {
    if line.strip_prefix("  ... ") is some(rest) {
      count = rest.cut(' ').0.replace(",", "").to_int() else panic("a gap says how long it is")
      lines.extend(replayed[lines.size..lines.size + count])
    } else {
      lines.push(line)
    }
  }

  lines
}

// The section's code replays exactly the lines that are under it, and ends in its cause.
fn expect_replay(script: Str, section: Section) {
  cause = section.cause() else panic("the section is a cut-off")
  replayed = replay_on(script, section.code)
  shown = replayed.stdout.lines()
  expect section.heading.size == 2
  expect replayed.exit_code == 1 and replayed.stdout.ends_with("\nResult: {cause}\n")
  expect with_gaps_filled(section.details, shown) == shown[..shown.size - 1]
}

// A cut-off's section has no steps, so its lines follow those in the replay.
fn expect_cut_off_replay(script: Str, section: Section, steps: Int) {
  replayed = replay_on(script, section.code)
  expect section.heading.size == 3 and replayed.exit_code == 3
  expect replayed.stdout.lines()[1 + steps..].map(line => "{line}")
    == section.details + ["Result: cut off with no verdict"]
}

test "each code in a random script's report replays exactly its lines" (seed: u64) {
  var rng = random.new(seed)
  script = generated.random_code(edit rng).replace(";", "\n")
  found = run_on(script, "-n 20 --max-steps 200 --seed {seed}")
  for section in Printed.new(found.stdout).sections {
    if section.cause() is none {
      expect_cut_off_replay(script, section, steps: 200)
    } else {
      expect_replay(script, section)
    }
  }
}

test "when nothing fails, the report counts the trials and promises nothing" {
  expect run_on(loading_fixed, "--trials 1200 --seed 7 --reversals 2")
    == all_passed("1,200", seed: 7, reversals: 2)
}

test "a trial that's cut off doesn't count as a pass" {
  script = "counter done\nthread screen \{\nwhile not done \{\nyield\n}\n}"
  found = run_on(script, "-n 5 --max-steps 3")
  Printed { summary, sections } = Printed.new(found.stdout)
  expect found.exit_code == 3 and summary.size == 2 and sections.size == 1
  expect sections[0].heading[0] == "No verdict on 5 trials, cut off after 3 steps."
  expect sections[0].details == ["  screen can still run, at line 4: yield", "  Counters: done = 0"]
  expect_cut_off_replay(script, sections[0], steps: 3)
}

test "bad input is refused" {
  expect run_on("thread a \{\nacquire gpu\n}") == refused("line 2: `gpu` isn't a declared lock")
  expect command_on(lost_update, "run absent") == refused("\"absent\": no such file or folder")
  expect replay_on(loading, "AQAAAAIBAAAAAOFDV5SA")
    == refused("that replay code is mistyped, or was made for a different script")
  for option in [
    "--trials 0", "--max-steps 0", "--reversals 256", "--seed -1", "--ignore-yields -1",
  ] {
    expect run_on(lost_update, option).exit_code == 2
  }
}

const optional_lock = """
  counter jobs = 2
  counter use_lock
  counter loaded
  lock cache

  thread worker * 2 \{
    local done = 0
    while done < jobs \{
      if use_lock \{
        acquire cache
      }
      local seen = loaded
      loaded = seen + 1
      if use_lock \{
        release cache
      }
      done += 1
    }
  }

  finally loaded == 2 * jobs
  """

test "the counters that were set are reported in the script's order" {
  set_time_limit(120s)
  expect run_on(optional_lock, "--set use_lock=1 --set jobs=16")
    == all_passed(set: "jobs = 16, use_lock = 1")
}

const edges = """
  counter low
  counter kept = 5
  counter high = 1
  counter level = 3

  thread game \{
    assert low < -9223372036854775807
    assert high == 9223372036854775807
    low += 1
  }

  finally low + high == 0 and kept == 5 and level == 3
  """

test "a counter can be set to either extreme, or to what it already was" {
  (low, high) = ("-9223372036854775808", "9223372036854775807")
  expect run_on(edges, "--set level=003 --set high={high} --set low={low}")
    == all_passed(set: "low = {low}, high = {high}, level = 3")
}

const queued_jobs = """
  counter queued
  counter loaded

  thread game \{
    wait until loaded == 40
  }

  background thread loader \{
    while 1 \{
      wait until queued > 0
      queued -= 1
      loaded += 1
    }
  }

  finally queued == 0
  """

test "every trial starts from the value that was set, though threads change it" {
  expect run_on(queued_jobs, "-n 500 --set queued=40 --seed 7")
    == all_passed("500", seed: 7, set: "queued = 40")
}

test "a bad --set is refused, by its name" {
  not_a_number = "the value isn't decimal digits, perhaps after a minus sign"
  for (options, message) in [
    ("--set cache=1", "cache: that isn't a counter of the script"),
    ("--set jobs=0 --set seen=1", "seen: that isn't a counter of the script"),
    ("--set jobs=0 --set use_lock=1 --set jobs=0", "jobs: that counter is set twice"),
    ("--set jobs=9223372036854775808", "jobs: the value doesn't fit in 64 bits"),
    ("--set use_lock", "use_lock: expected NAME=VALUE"),
    ("--set -jobs=1", "-jobs: that isn't a counter of the script"),
    ("--set jobs=", "jobs: {not_a_number}"),
    ("--set jobs=1,use_lock=1", "jobs: {not_a_number}"),
  ] {
    expect run_on(optional_lock, options) == refused("--set {message}")
  }

  expect run_on(optional_lock, "--set").exit_code == 2
  expect command_on(lost_update, "replay game AQAAAAIBAAAAAOFDV5SA --set score=1").exit_code == 2
}

test "a --set with a space in it is refused by its name, though that leaves a stray operand" {
  for arguments in [
    "game --set jobs 16",
    "--set jobs 16 game",
    "game --set jobs = 16",
    "game --set=jobs 16",
    "game --set use_lock=1 --set jobs -5",
  ] {
    expect command_on(optional_lock, "run {arguments}")
      == refused("--set jobs: expected NAME=VALUE")
  }

  expect run_on(optional_lock, "--set jobs=1 use_lock=1")
    == refused("too many arguments for SCRIPT: expected 1 (see --help)")
}

test "setting counters is like editing the script, in a report and in its replays" (seed: u64) {
  var rng = random.new(seed)
  script = generated.random_code(edit rng).replace(";", "\n")
  (a, c) = (generated.number(edit rng), generated.number(edit rng))
  edited =
    script.replace("counter a", "counter a = {a}").replace("counter c = -20", "counter c = {c}")
  set_line = "Set a = {a}, c = {c}."
  options = "-n 20 --max-steps 200 --seed {seed}"
  found = run_on(script, "{options} --set c={c} --set a={a}")
  expected = run_on(edited, options)
  (report, expected_report) = (Printed.new(found.stdout), Printed.new(expected.stdout))
  expect found.exit_code == expected.exit_code
  expect report.summary == expected_report.summary[..1] + [set_line] + expected_report.summary[1..]
  expect report.sections.size == expected_report.sections.size

  for at, section in report.sections {
    expected_section = expected_report.sections[at]
    expect section == Section { ..expected_section, code: section.code }

    replayed = replay_on(edited, expected_section.code)
    expect replay_on(script, section.code)
      == CommandResult { exit_code: replayed.exit_code, stdout: "{set_line}\n{replayed.stdout}" }
  }
}
