// Turns a search's findings into a report, with a short schedule and a replay code for each cause.
import parallel
import ./cut_off { CutOff }
import ./outcome { Outcome }
import ./replay_code
import ./schedule { Schedule }
import ./scheduler
import ./script { Script }
import ./search { Findings, Group }
import ./search_settings { Settings }
import ./shorten { shorten }
import ./transcript

data Failure { outcome: Outcome, group: Group, shortened: Schedule, code: Text }

// The failures go from the commonest to the rarest.
pub type Report { settings: Settings, failures: List<Failure>, cut_off: CutOff? }

pub fn Report.new(script: Script, settings: Settings, findings: Findings) -> Report {
  // Every cause is listed with its own trials, and no trial is lost or counted twice.
  claim every outcome, group in findings.groups {
    if outcome is :failed(_) {
      any failure in result.failures { failure.outcome == outcome and failure.group == group }
    }
  }

  claim result.failures.sum(failure => failure.group.trials) + (result.cut_off?.trials else 0)
    == findings.total() - findings.passed

  // It's a pass just when every trial passed.
  claim (result.outcome() is :passed) == findings.groups.is_empty()

  // It's a failure just when some trial failed, however many others were cut off.
  claim (result.outcome() is :failed(_))
    == any outcome, _ in findings.groups { outcome is :failed(_) }

  // Each code replays the steps that are printed under it, and they end in its cause.
  claim every failure in result.failures {
    replay_code.stands_for(script, failure.code, failure.shortened)
      and if scheduler.run(script, failure.shortened) returns run { run.outcome == failure.outcome }
  }

  claim if result.cut_off is some(cut_off) {
    replay_code.stands_for(script, cut_off.code, cut_off.schedule)
      and if scheduler.run(script, cut_off.schedule) returns run { run.outcome == :unfinished }
  }

  failed = findings.groups.entry_list().filter(entry => entry.key is :failed(_))
  var failures = parallel.map(failed, entry => reduce(script, entry.key, entry.value))
  prove failures.map(failure => failure.group.trials) == failed.map(entry => entry.value.trials)
  failures.sort_by(failure => -failure.group.trials)
  prove failures.sum(failure => failure.group.trials) == failed.sum(entry => entry.value.trials)
  proof adds_up(findings.groups.entry_list(), findings.groups.get(:unfinished)?.trials else 0)

  cut_off = findings.groups.get(:unfinished).map(group => CutOff.new(script, group))
  Report { settings, failures, cut_off }
}

proof fn adds_up(entries: [MapEntry<Outcome, Group>], cut_off: Int) {
  require entries.all_distinct(entry => entry.key)
  require every entry in entries {
    entry.key is :failed(_) or (entry.key is :unfinished and entry.value.trials == cut_off)
  }

  claim entries.sum(entry => entry.value.trials)
    == entries.filter(entry => entry.key is :failed(_)).sum(entry => entry.value.trials)
      + if entries.any(entry => entry.key is :unfinished) { cut_off } else { 0 }

  if entries.size > 0 { adds_up(entries[..entries.size - 1], cut_off) }
}

fn reduce(script: Script, outcome: Outcome, group: Group) -> Failure {
  claim result.outcome == outcome and result.group == group
  claim if scheduler.run(script, result.shortened) returns run { run.outcome == outcome }
  claim replay_code.stands_for(script, result.code, result.shortened)

  shortened = shorten(script, group.example, outcome)
  Failure { outcome, group, shortened, code: replay_code.encode(script, shortened) }
}

// Returns the commonest failure, or else whether any trial was cut off.
pub fn Report.outcome(self) -> Outcome {
  if @failures.first() is some(failure) { return failure.outcome }
  if @cut_off is none { :passed } else { :unfinished }
}

pub fn Report.print(self, script: Script, print: fn(Str)) {
  print(
    "Ran {@settings.trials.with_noun("trial")} with seed {@settings.seed}, and up to "
      + "{Int(@settings.max_reversals).with_noun("reversal")} in each."
  )
  transcript.print_presets(script, print)
  print(@summary())

  for index, failure in @failures {
    print("")
    print("Cause {index + 1}: {transcript.headline(script, failure.outcome)}")
    print("Seen in {failure.group.trials.with_noun("trial")}. {failure.length()}")
    print("Replay code: {failure.code}")
    transcript.print_steps(script, failure.shortened, :brief, print)
    transcript.print_ending(script, failure.shortened, :brief, print)
  }

  if @cut_off is some(cut_off) {
    print("")
    print(
      "No verdict on {cut_off.trials.with_noun("trial")}, cut off after "
        + "{@settings.max_steps.with_noun("step")}."
    )
    print("That may be a freeze, a loop that starves other threads, or too low a --max-steps.")
    print("A loop may need a `yield` outside its locks, even if it already waits.")
    print("Replay code: {cut_off.code}")
    transcript.print_state(script, cut_off.kernel, :unfinished, :brief, print)
  }
}

fn Report.summary(self) -> Text {
  if @failures.is_empty() {
    return "No trial failed. Trials only sample the possible schedules, so others may still fail."
  }

  failed = @failures.sum(failure => failure.group.trials)
  "{failed.with_commas()} failed, from {@failures.size.with_noun("cause")}."
}

fn Failure.length(self) -> Text {
  (before, after) = (@group.example.max_steps, @shortened.max_steps)
  shortest = "The shortest took {before.with_noun("step")}"
  if after < before { "{shortest}, reduced here to {after.with_commas()}." } else { "{shortest}." }
}
