// Runs many trials on all cores, and groups those that don't pass by how they ended.
import parallel
import random { Rng }
import ./engine { Engine, is_code_for }
import ./outcome { Outcome }
import ./program { Program, compile }
import ./schedule { Schedule }
import ./script { Script }
import ./trial { Plan }

pub const default_max_steps = 100_000

const parts_per_round = 32

// By default, a stretched trial ignores yields for at most a quarter of the step limit, so that a
// game whose polls have no timeout still has room to finish.
const eager_share = 4

// However long the run is, half of the probes keep their reversals within this many steps.
const few_steps = 32

pub type Count = Int where it >= 1, "has to be at least 1"
pub type Steps = Int where it >= 0, "can't be negative"

pub data Settings {
  trials: Count,
  max_reversals: u8,
  max_steps: Count,
  seed: u64,
  ignore_yields: Steps? = none,
}

// The example is the group's shortest trial, and the earliest of those.
pub data Group { trials: Int, example: Schedule }

pub type Findings {
  pub readonly passed: Int = 0,
  pub readonly groups: Map<Outcome, Group> = Map(),  // These are in order of first appearance.
  longest: Int = 0,  // This is the estimate of how many steps a run can take.
  longest_within_default: Int = 0,  // This leaves out runs that the default limit would cut off.
}
  claim not @groups.has(:passed)

pub spec fn Findings.total(self) -> Int { @passed + @groups.values().sum(group => group.trials) }

pub spec fn Findings.count(self, outcome: Outcome) -> Int {
  if outcome is :passed { @passed } else { @groups.get(outcome)?.trials else 0 }
}

// Reversals should be spread over the whole run, whose length isn't known in advance. So the trials
// go in rounds that double in size, and each round uses the longest run of those before it. A trial
// depends only on the seed and the earlier rounds, so the findings are the same on any machine.
pub fn search(script: Script, settings: Settings) -> Findings {
  claim result.total() == settings.trials

  search_with(script, compile(script), settings)
}

// The findings are the same with or without the program.
fn search_with(script: Script, program: Program?, settings: Settings) -> Findings {
  proved require is_code_for(program, script)
  claim result.total() == settings.trials

  var findings = Findings { longest: script.steps.size, longest_within_default: script.steps.size }
  var done = 0
  while done < settings.trials {
    invariant findings.total() == done and 0 <= done <= settings.trials

    round = min(max(done, 1), settings.trials - done)
    part_size = round.ceil_div(parts_per_round)
    parts = parallel.filled_by(round.ceil_div(part_size), part => {
      skipped = part * part_size
      run_trials(
        script,
        program,
        settings,
        findings,
        done + skipped,
        min(part_size, round - skipped),
      )
    })

    for at, part in parts {
      invariant findings.total() == done + min(at * part_size, round)

      findings.merge(part)
    }

    done += round
  }

  findings
}

fn run_trials(
  script: Script,
  program: Program?,
  settings: Settings,
  earlier: Findings,
  first: Int,
  count: Int,
) -> Findings {
  proved require is_code_for(program, script)
  claim result.total() == max(count, 0)

  // Every trial is a real run of the script, in which no blocked thread took a step, and it ended
  // as it's said to have. That goes for a pass and a cut-off too, though nothing runs those again.
  claim before Findings.record(_, outcome, engine) { engine.bears_out(script, outcome) }

  // Each trial is counted under the way that it ended.
  claim every outcome: Outcome {
    result.count(outcome) == Engine.outcome.calls.count(call => call.result == outcome)
  }

  // No trial ignores yields for longer than was asked, or else than the default limit allows.
  claim before Plan.run(plan, _, _, _) {
    plan.eager_steps <= (settings.ignore_yields else default_max_steps)
  }

  usual = min(earlier.longest, settings.max_steps)
  most_eager = eager_limit(settings, earlier)
  may_be_endless = earlier.groups.any((outcome, _) => outcome.is_cut_off())
  has_yields = script.steps.any(step => step.action is :yield)
  var findings = Findings {}, engine = Engine.new(script, program), plan = Plan.new()
  for trial in first..first + count {
    var rng = random.stream(settings.seed, trial)
    is_eager = has_yields and most_eager > 0 and rng.chance(0.5)
    is_stretched = if may_be_endless { rng.chance(0.5) } else { is_eager and rng.chance(0.25) }
    furthest = if is_eager { max(usual, most_eager) } else { settings.max_steps }
    horizon = if is_stretched { stretch(edit rng, usual, furthest) } else { usual }
    if settings.is_probe(trial) {
      reach = if rng.chance(0.5) { min(horizon, few_steps >> rng.below(4)) } else { horizon }
      plan.draw(edit rng, script.threads.size, settings.max_reversals, reach, has_late_starts: true)
    } else {
      plan.draw(edit rng, script.threads.size, settings.turn_of(trial), horizon)
    }

    if is_eager {
      // A random step is seldom close to the number that was asked for.
      goes_all_the_way = settings.ignore_yields is not none and rng.chance(0.25)
      plan.make_eager(
        if goes_all_the_way { most_eager } else { 1 + rng.below(min(horizon, most_eager)) }
      )
    }

    plan.run(script, edit engine, settings.max_steps)

    outcome = engine.outcome(script)
    if outcome.is_cut_off() and engine.steps() < settings.max_steps {
      panic("a trial stopped though a thread could run")
    }

    findings.record(outcome, engine)

    // A stretched or eager trial may be long only because it let a thread spin.
    if not outcome.is_cut_off() and not is_stretched and not is_eager {
      findings.note_length(engine.steps())
    }
  }

  findings
}

// The trials take turns at planning 0, 1, 2 and so on up to the most reversals.
fn Settings.turn_of(self, trial: Int) -> Int { trial % (Int(@max_reversals) + 1) }

// A probe looks for the shallow races that the other trials miss: those that a thread has to start
// after, and those in the first steps of a long run. It's less likely to find any other, so most
// probes take the turn of a trial with no reversals, which tries nothing that the rest don't.
fn Settings.is_probe(self, trial: Int) -> Bool {
  lap = trial / (Int(@max_reversals) + 1)
  @max_reversals > 0 and if @turn_of(trial) == 0 { lap % 4 != 0 } else { lap % 16 == 15 }
}

// Returns the most steps for which a trial may ignore yields. A poll can make work for the other
// threads all that time, so this mustn't grow with a limit that was raised to let them finish it.
fn eager_limit(settings: Settings, earlier: Findings) -> Int {
  if settings.ignore_yields is some(asked) { return min(asked, settings.max_steps) }
  limit = min(settings.max_steps, default_max_steps)
  earlier.longest_within_default.clamp(limit / eager_share, limit)
}

// The usual runs don't show how late a race may come if a game's main loop never ends, or if a poll
// has a timeout that they never reach. So this picks a horizon at any scale up to the furthest.
fn stretch(edit rng: Rng, usual: Int, furthest: Int) -> Int {
  furthest >> rng.below(u64(furthest / usual).bit_width())
}

fn Findings.note_length(edit self, steps: Int) {
  @longest = max(@longest, steps)
  if steps <= default_max_steps {
    @longest_within_default = max(@longest_within_default, steps)
  }
}

fn Findings.record(edit self, outcome: Outcome, engine: Engine) {
  claim @total() == (old self).total() + 1
  claim every other: Outcome {
    @count(other) == (old self).count(other) + Int(other == outcome)
  }

  if outcome is :passed {
    @passed += 1
  } else if edit @groups.get(outcome) is some(group) and group.example.max_steps <= engine.steps() {
    group.trials += 1
  } else {
    @add(outcome, Group { trials: 1, example: engine.schedule() })
  }
}

fn Findings.add(edit self, outcome: Outcome, later: Group) {
  proved require outcome is not :passed
  claim @total() == (old self).total() + later.trials
  claim every other: Outcome {
    @count(other) == (old self).count(other) + if other == outcome { later.trials } else { 0 }
  }

  edit group = @groups.get(outcome) else {
    @groups[outcome] = later
    return
  }

  group.trials += later.trials
  if later.example.max_steps < group.example.max_steps { group.example = later.example }
}

fn Findings.merge(edit self, later: Findings) {
  claim @total() == (old self).total() + later.total()
  claim every outcome: Outcome {
    @count(outcome) == (old self).count(outcome) + later.count(outcome)
  }

  @passed += later.passed
  @longest = max(@longest, later.longest)
  @longest_within_default = max(@longest_within_default, later.longest_within_default)
  for outcome, group in later.groups { @add(outcome, group) }
}
