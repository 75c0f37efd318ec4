// The kinds of trial, and how often each comes.
//
// A seed has to go on drawing the same trials, since a report's counts and codes depend on them. So
// they'd change with any number here, or with the order in which the random numbers are drawn.
import random { Rng }
import ./script { Script }
import ./search_settings { Settings, default_max_steps }
import ./trial { Plan }

// An ordinary trial is none of these, and a trial may be several.
pub data Kind {
  // It ignores yields in its first steps, as a real system may, so that a poll can time out.
  is_eager: Bool,

  // It looks beyond the usual length of a run. That doesn't show how late a race may come if a
  // game's main loop never ends, or if a poll has a timeout that the usual runs never reach.
  is_stretched: Bool,

  // It looks for the shallow races that the others miss: those that a thread has to start after,
  // and those in the first steps of a long run.
  is_probe: Bool,
}

// Half of the trials are eager, if there are yields to ignore. A random number of steps is seldom
// close to what `--ignore-yields` asked for, so with that option some of them go all the way.
const eager_chance = 0.5
const all_the_way_chance = 0.25

// Any trial may be stretched once an earlier round has had a cut-off. Until then, only an eager one
// may.
const stretch_chance_after_cut_off = 0.5
const stretch_chance_if_eager = 0.25

// In each lap, the trials take turns at planning 0, 1, 2 and so on up to the most reversals. A
// probe is less likely to find any other kind of race, so most probes take a turn at 0, which tries
// nothing that the rest don't. They take it in 3 laps of 4, and the other turns in 1 lap of 16.
const laps_per_ordinary_zero_turn = 4
const laps_per_lap_of_probes = 16

// However long the run is, half of the probes keep their reversals within one of these horizons.
const early_probe_chance = 0.5
const early_horizons = [32, 16, 8, 4]

// By default, a stretched trial ignores yields for at most a quarter of the step limit, so that a
// game whose polls have no timeout still has room to finish.
const eager_limit_divisor = 4

// What the earlier rounds of trials have shown about the script.
pub data Experience {
  longest: Int,                 // This is the estimate of how many steps a run can take.
  longest_within_default: Int,  // This leaves out runs that the default limit would cut off.
  has_cut_off: Bool,
}

// Draws the trials of one round.
pub type Mix {
  pub readonly settings: Settings,
  threads: Size,
  usual_steps: Int,
  most_eager_steps: Int,
  has_yields: Bool,
  has_cut_off: Bool,
}
  claim @most_eager_steps <= (@settings.ignore_yields else default_max_steps)

pub fn Mix.new(script: Script, settings: Settings, earlier: Experience) -> Mix {
  claim result.settings == settings

  Mix {
    settings,
    threads: script.threads.size,
    usual_steps: min(earlier.longest, settings.max_steps),
    most_eager_steps: eager_limit(settings, earlier),
    has_yields: script.steps.any(step => step.action is :yield),
    has_cut_off: earlier.has_cut_off,
  }
}

// Returns the most steps for which a trial may ignore yields. A poll can make work for the other
// threads all that time, so this mustn't grow with a limit that was raised to let them finish it.
fn eager_limit(settings: Settings, earlier: Experience) -> Int {
  if settings.ignore_yields is some(asked) { return min(asked, settings.max_steps) }
  limit = min(settings.max_steps, default_max_steps)
  earlier.longest_within_default.clamp(limit / eager_limit_divisor, limit)
}

// Fills in the plan of the trial with this number, and returns its kind.
pub fn Mix.draw(self, trial: Int, edit plan: Plan) -> Kind {
  claim plan.eager_steps <= (@settings.ignore_yields else default_max_steps)

  var rng = random.stream(@settings.seed, trial)
  kind = @draw_kind(edit rng, trial)
  horizon = if kind.is_stretched { @stretched_horizon(edit rng, kind) } else { @usual_steps }
  if kind.is_probe {
    reach = probe_horizon(edit rng, horizon)
    plan.draw_priorities(edit rng, @threads, spare_ranks: @settings.max_reversals)
    plan.scatter_spare_ranks(edit rng, @threads)
    plan.draw_reversals(edit rng, reach)
  } else {
    plan.draw_priorities(edit rng, @threads, spare_ranks: trial % @turns())
    plan.draw_reversals(edit rng, horizon)
  }

  plan.eager_steps = if kind.is_eager { @draw_eager_steps(edit rng, horizon) } else { 0 }
  kind
}

fn Mix.turns(self) -> Int { Int(@settings.max_reversals) + 1 }

fn Mix.draw_kind(self, edit rng: Rng, trial: Int) -> Kind {
  is_eager = @has_yields and @most_eager_steps > 0 and rng.chance(eager_chance)
  is_stretched = if @has_cut_off {
    rng.chance(stretch_chance_after_cut_off)
  } else {
    is_eager and rng.chance(stretch_chance_if_eager)
  }

  (lap, turn) = (trial / @turns(), trial % @turns())
  is_probe = @settings.max_reversals > 0
    and if turn == 0 {
      lap % laps_per_ordinary_zero_turn != 0
    } else {
      lap % laps_per_lap_of_probes == laps_per_lap_of_probes - 1
    }

  Kind { is_eager, is_stretched, is_probe }
}

// A horizon is the number of steps that a trial's choices fall within. This picks one at any scale
// from the usual length to the furthest that's of use.
fn Mix.stretched_horizon(self, edit rng: Rng, kind: Kind) -> Int {
  furthest = if kind.is_eager { max(@usual_steps, @most_eager_steps) } else { @settings.max_steps }
  furthest >> rng.below(u64(furthest / @usual_steps).bit_width())
}

fn probe_horizon(edit rng: Rng, horizon: Int) -> Int {
  if not rng.chance(early_probe_chance) { return horizon }
  min(horizon, early_horizons[rng.below(early_horizons.size)])
}

fn Mix.draw_eager_steps(self, edit rng: Rng, horizon: Int) -> Int {
  goes_all_the_way = @settings.ignore_yields is not none and rng.chance(all_the_way_chance)
  if goes_all_the_way { @most_eager_steps } else { 1 + rng.below(min(horizon, @most_eager_steps)) }
}

// A stretched or eager trial may be long only because it let a thread spin.
pub fn Kind.has_usual_length(self) -> Bool { not @is_stretched and not @is_eager }
