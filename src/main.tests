// Reports, their replays and bad input, with the real main on a simulated machine. Each other
// subject has a file in end_to_end/.
import random
import server/scenarios
import ./end_to_end/tool { all_passed, command_on, failed, refused, replay_on, run_on }
import ./generated
import ./printed { Printed, Section }

with scenarios

const loading: Str = embed "../examples/loading.threads"
const loading_fixed: Str = embed "../examples/loading_fixed.threads"
const lost_update: Str = embed "../examples/lost_update.threads"

const lost_update_summary = """
  Ran 10,000 trials with seed 1, and up to 3 reversals in each.
  4,238 failed, from 1 cause.

  Cause 1: failed assertion, at line 9
  Seen in 4,238 trials. The shortest took 4 steps.
  Replay code: AQAAAAIBAAAAAOFDV5SA

  """

const lost_update_steps = """
    step  thread    line  action
       1  player.1     5  local seen = score  (now 0)
       2  player.2     5  local seen = score  (now 0)
       3  player.2     6  score = seen + 1  (now 1)
       4  player.1     6  score = seen + 1  (now 1)
    Line 9 fails: finally score == 2
    Counters: score = 1

  """

// These two tests are README.md's first run.
test "a report shows a lost update, with its replay code" {
  expect run_on(lost_update) == failed(lost_update_summary + lost_update_steps)
}

test "a replay code shows its steps and its failure" {
  expect replay_on(lost_update, "AQAAAAIBAAAAAOFDV5SA")
    == failed(lost_update_steps + "Result: failed assertion, at line 9\n")
}

test "both loading freezes are found, and each code replays what was reported" {
  found = run_on(loading, "-n 1000")
  sections = Printed.new(found.stdout).sections
  expect found.exit_code == 1
  expect sections.map(section => section.cause() else "cut off").sorted() == [
    "deadlock on a cycle of locks, at lines 12, 26",
    "deadlock with no thread able to run, at line 37",
  ]

  for section in sections { expect_replay(loading, section) }
}

// Fills each gap in a section's details with the lines that a replay has there.
fn with_gaps_filled(details: [Text], replayed: [Str]) -> List<Str> {
  var lines = List<Str>()
  for line in details {
    if line.strip_prefix("  ... ") is some(rest) {
      count = rest.cut(' ').0.replace(",", "").to_int() else panic("a gap says how long it is")
      lines.extend(replayed[lines.size..lines.size + count])
    } else {
      lines.push(line)
    }
  }

  lines
}

// The section's code replays exactly the lines that are under it, and ends in its cause.
fn expect_replay(script: Str, section: Section) {
  cause = section.cause() else panic("the section is a cut-off")
  replayed = replay_on(script, section.code)
  shown = replayed.stdout.lines()
  expect section.heading.size == 2
  expect replayed.exit_code == 1 and replayed.stdout.ends_with("\nResult: {cause}\n")
  expect with_gaps_filled(section.details, shown) == shown[..shown.size - 1]
}

// A cut-off's section has no steps, so its lines follow those in the replay.
fn expect_cut_off_replay(script: Str, section: Section, steps: Int) {
  replayed = replay_on(script, section.code)
  expect section.heading.size == 3 and replayed.exit_code == 3
  expect replayed.stdout.lines()[1 + steps..].map(line => "{line}")
    == section.details + ["Result: cut off with no verdict"]
}

test "each code in a random script's report replays exactly its lines" (seed: u64) {
  var rng = random.new(seed)
  script = generated.random_code(edit rng).replace(";", "\n")
  found = run_on(script, "-n 20 --max-steps 200 --seed {seed}")
  for section in Printed.new(found.stdout).sections {
    if section.cause() is none {
      expect_cut_off_replay(script, section, steps: 200)
    } else {
      expect_replay(script, section)
    }
  }
}

test "when nothing fails, the report counts the trials and promises nothing" {
  expect run_on(loading_fixed, "--trials 1200 --seed 7 --reversals 2")
    == all_passed("1,200", seed: 7, reversals: 2)
}

test "a trial that's cut off doesn't count as a pass" {
  script = "counter done\nthread screen \{\nwhile not done \{\nyield\n}\n}"
  found = run_on(script, "-n 5 --max-steps 3")
  Printed { summary, sections } = Printed.new(found.stdout)
  expect found.exit_code == 3 and summary.size == 2 and sections.size == 1
  expect sections[0].heading[0] == "No verdict on 5 trials, cut off after 3 steps."
  expect sections[0].details == ["  screen can still run, at line 4: yield", "  Counters: done = 0"]
  expect_cut_off_replay(script, sections[0], steps: 3)
}

test "bad input is refused" {
  expect run_on("thread a \{\nacquire gpu\n}") == refused("line 2: `gpu` isn't a declared lock")
  expect command_on(lost_update, "run absent") == refused("\"absent\": no such file or folder")
  expect replay_on(loading, "AQAAAAIBAAAAAOFDV5SA")
    == refused("that replay code is mistyped, or was made for a different script")
  for option in [
    "--trials 0", "--max-steps 0", "--reversals 256", "--seed -1", "--ignore-yields -1",
  ] {
    expect run_on(lost_update, option).exit_code == 2
  }
}
