// Starting counters at other values, with `--set`.
import random
import server/scenarios { CommandResult }
import ../generated
import ../printed { Printed, Section }
import ./tool { all_passed, command_on, refused, replay_on, run_on }

with scenarios

const lost_update: Str = embed "../../examples/lost_update.threads"

const optional_lock = """
  counter jobs = 2
  counter use_lock
  counter loaded
  lock cache

  thread worker * 2 \{
    local done = 0
    while done < jobs \{
      if use_lock \{
        acquire cache
      }
      local seen = loaded
      loaded = seen + 1
      if use_lock \{
        release cache
      }
      done += 1
    }
  }

  finally loaded == 2 * jobs
  """

test "the counters that were set are reported in the script's order" {
  set_time_limit(120s)
  expect run_on(optional_lock, "--set use_lock=1 --set jobs=16")
    == all_passed(set: "jobs = 16, use_lock = 1")
}

const edges = """
  counter low
  counter kept = 5
  counter high = 1
  counter level = 3

  thread game \{
    assert low < -9223372036854775807
    assert high == 9223372036854775807
    low += 1
  }

  finally low + high == 0 and kept == 5 and level == 3
  """

test "a counter can be set to either extreme, or to what it already was" {
  (low, high) = ("-9223372036854775808", "9223372036854775807")
  expect run_on(edges, "--set level=003 --set high={high} --set low={low}")
    == all_passed(set: "low = {low}, high = {high}, level = 3")
}

const queued_jobs = """
  counter queued
  counter loaded

  thread game \{
    wait until loaded == 40
  }

  background thread loader \{
    while 1 \{
      wait until queued > 0
      queued -= 1
      loaded += 1
    }
  }

  finally queued == 0
  """

test "every trial starts from the value that was set, though threads change it" {
  expect run_on(queued_jobs, "-n 500 --set queued=40 --seed 7")
    == all_passed("500", seed: 7, set: "queued = 40")
}

test "a bad --set is refused, by its name" {
  not_a_number = "the value isn't decimal digits, perhaps after a minus sign"
  for (options, message) in [
    ("--set cache=1", "cache: that isn't a counter of the script"),
    ("--set jobs=0 --set seen=1", "seen: that isn't a counter of the script"),
    ("--set jobs=0 --set use_lock=1 --set jobs=0", "jobs: that counter is set twice"),
    ("--set jobs=9223372036854775808", "jobs: the value doesn't fit in 64 bits"),
    ("--set use_lock", "use_lock: expected NAME=VALUE"),
    ("--set -jobs=1", "-jobs: that isn't a counter of the script"),
    ("--set jobs=", "jobs: {not_a_number}"),
    ("--set jobs=1,use_lock=1", "jobs: {not_a_number}"),
  ] {
    expect run_on(optional_lock, options) == refused("--set {message}")
  }

  expect run_on(optional_lock, "--set").exit_code == 2
  expect command_on(lost_update, "replay game AQAAAAIBAAAAAOFDV5SA --set score=1").exit_code == 2
}

test "a --set with a space in it is refused by its name, though that leaves a stray operand" {
  for arguments in [
    "game --set jobs 16",
    "--set jobs 16 game",
    "game --set jobs = 16",
    "game --set=jobs 16",
    "game --set use_lock=1 --set jobs -5",
  ] {
    expect command_on(optional_lock, "run {arguments}")
      == refused("--set jobs: expected NAME=VALUE")
  }

  expect run_on(optional_lock, "--set jobs=1 use_lock=1")
    == refused("too many arguments for SCRIPT: expected 1 (see --help)")
}

test "setting counters is like editing the script, in a report and in its replays" (seed: u64) {
  var rng = random.new(seed)
  script = generated.random_code(edit rng).replace(";", "\n")
  (a, c) = (generated.number(edit rng), generated.number(edit rng))
  edited =
    script.replace("counter a", "counter a = {a}").replace("counter c = -20", "counter c = {c}")
  set_line = "Set a = {a}, c = {c}."
  options = "-n 20 --max-steps 200 --seed {seed}"
  found = run_on(script, "{options} --set c={c} --set a={a}")
  expected = run_on(edited, options)
  (report, expected_report) = (Printed.new(found.stdout), Printed.new(expected.stdout))
  expect found.exit_code == expected.exit_code
  expect report.summary == expected_report.summary[..1] + [set_line] + expected_report.summary[1..]
  expect report.sections.size == expected_report.sections.size

  for at, section in report.sections {
    expected_section = expected_report.sections[at]
    expect section == Section { ..expected_section, code: section.code }

    replayed = replay_on(edited, expected_section.code)
    expect replay_on(script, section.code)
      == CommandResult { exit_code: replayed.exit_code, stdout: "{set_line}\n{replayed.stdout}" }
  }
}
