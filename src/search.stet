// Runs many trials on all cores, and groups those that don't pass by how they ended.
import parallel
import ./endings { is_ending }
import ./engine { Engine, is_code_for }
import ./mix { Experience, Mix }
import ./outcome { Outcome }
import ./program { Program, compile }
import ./schedule { Schedule }
import ./script { Script }
import ./search_settings { Settings, default_max_steps }
import ./trial { Plan }

const parts_per_round = 32

// The example is the group's shortest trial, and the earliest of those.
pub data Group { trials: Int, example: Schedule }

pub type Findings {
  pub readonly passed: Int = 0,
  pub readonly groups: Map<Outcome, Group> = Map(),  // These are in order of first appearance.
  longest: Int = 0,  // These two are for the next round's Experience.
  longest_within_default: Int = 0,
}
  claim not @groups.has(:passed)

pub spec fn Findings.total(self) -> Int { @passed + @groups.values().sum(group => group.trials) }

pub spec fn Findings.count(self, outcome: Outcome) -> Int {
  if outcome is :passed { @passed } else { @groups.get(outcome)?.trials else 0 }
}

// Reversals should be spread over the whole run, whose length isn't known in advance. So the trials
// go in rounds that double in size, and each round uses the longest run of those before it. A trial
// depends only on the seed and the earlier rounds, so the findings are the same on any machine.
pub fn search(script: Script, settings: Settings) -> Findings {
  claim result.total() == settings.trials

  search_with(script, compile(script), settings)
}

// The findings are the same with or without the program.
fn search_with(script: Script, program: Program?, settings: Settings) -> Findings {
  proved require is_code_for(program, script)
  claim result.total() == settings.trials

  var findings = Findings { longest: script.steps.size, longest_within_default: script.steps.size }
  var done = 0
  while done < settings.trials {
    invariant findings.total() == done and 0 <= done <= settings.trials

    earlier = findings.experience()
    round = min(max(done, 1), settings.trials - done)
    part_size = round.ceil_div(parts_per_round)
    parts = parallel.filled_by(round.ceil_div(part_size), part => {
      skipped = part * part_size
      run_trials(
        script,
        program,
        settings,
        earlier,
        done + skipped,
        min(part_size, round - skipped),
      )
    })

    for at, part in parts {
      invariant findings.total() == done + min(at * part_size, round)

      findings.merge(part)
    }

    done += round
  }

  findings
}

fn run_trials(
  script: Script,
  program: Program?,
  settings: Settings,
  earlier: Experience,
  first: Int,
  count: Int,
) -> Findings {
  proved require is_code_for(program, script)
  claim result.total() == max(count, 0)

  // Every trial is a real run of the script, in which no blocked thread took a step, and it ended
  // as it's said to have. That goes for a pass and a cut-off too, though nothing runs those again.
  claim before Findings.record(_, outcome, engine) {
    is_ending(engine.world(), script, engine.steps(), outcome)
  }

  // Each trial is counted under the way that it ended.
  claim every outcome: Outcome {
    result.count(outcome) == Engine.outcome.calls.count(call => call.result == outcome)
  }

  // No trial ignores yields for longer than was asked, or else than the default limit allows.
  claim before Plan.run(plan, _, _, _) {
    plan.eager_steps <= (settings.ignore_yields else default_max_steps)
  }

  mix = Mix.new(script, settings, earlier)
  var findings = Findings {}, engine = Engine.new(script, program), plan = Plan.new()
  for trial in first..first + count {
    kind = mix.draw(trial, edit plan)
    plan.run(script, edit engine, settings.max_steps)

    outcome = engine.outcome(script)
    if outcome.is_cut_off() and engine.steps() < settings.max_steps {
      panic("a trial stopped though a thread could run")
    }

    findings.record(outcome, engine)
    if kind.has_usual_length() and not outcome.is_cut_off() { findings.note_length(engine.steps()) }
  }

  findings
}

fn Findings.experience(self) -> Experience {
  Experience {
    longest: @longest,
    longest_within_default: @longest_within_default,
    has_cut_off: @groups.any((outcome, _) => outcome.is_cut_off()),
  }
}

fn Findings.note_length(edit self, steps: Int) {
  @longest = max(@longest, steps)
  if steps <= default_max_steps {
    @longest_within_default = max(@longest_within_default, steps)
  }
}

fn Findings.record(edit self, outcome: Outcome, engine: Engine) {
  claim @total() == (old self).total() + 1
  claim every other: Outcome {
    @count(other) == (old self).count(other) + Int(other == outcome)
  }

  if outcome is :passed {
    @passed += 1
  } else if edit @groups.get(outcome) is some(group) and group.example.max_steps <= engine.steps() {
    group.trials += 1
  } else {
    @add(outcome, Group { trials: 1, example: engine.schedule() })
  }
}

fn Findings.add(edit self, outcome: Outcome, later: Group) {
  proved require outcome is not :passed
  claim @total() == (old self).total() + later.trials
  claim every other: Outcome {
    @count(other) == (old self).count(other) + if other == outcome { later.trials } else { 0 }
  }

  edit group = @groups.get(outcome) else {
    @groups[outcome] = later
    return
  }

  group.trials += later.trials
  if later.example.max_steps < group.example.max_steps { group.example = later.example }
}

fn Findings.merge(edit self, later: Findings) {
  claim @total() == (old self).total() + later.total()
  claim every outcome: Outcome {
    @count(outcome) == (old self).count(outcome) + later.count(outcome)
  }

  @passed += later.passed
  @longest = max(@longest, later.longest)
  @longest_within_default = max(@longest_within_default, later.longest_within_default)
  for outcome, group in later.groups { @add(outcome, group) }
}
