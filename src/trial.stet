// One trial of probabilistic concurrency testing (Burckhardt and others, ASPLOS 2010). These are
// the parts that a trial is planned from, and src/mix.stet chooses among them.
import random { Rng }
import ./engine { Engine }
import ./run_queue { Rank }
import ./schedule { Slot }
import ./script { Script, ThreadId }

// The thread that takes the run's step with this number then drops to the rank.
type Reversal { step: Int, rank: Rank }

// A trial's random choices. They're drawn in place, so that a series of trials reuses the lists.
pub type Plan {
  by_rank: List<Slot?> = [],  // A spare rank, for a reversal, has no slot.
  reversals: List<Reversal> = [],
  pub eager_steps: Int = 0,  // The trial ignores the yields in this many of its first steps.
}

pub fn Plan.new() -> Plan { Plan {} }

// Gives the threads random priorities, with a spare rank below them for each reversal.
pub fn Plan.draw_priorities(edit self, edit rng: Rng, threads: Size, spare_ranks: Size) {
  @by_rank.clear()
  for thread in 0..threads { @by_rank.push(Slot { thread: ThreadId(thread) }) }
  rng.shuffle(edit @by_rank)
  @by_rank.grow_by(spare_ranks, none)
}

// A thread can't be demoted before its first step, so it has to start below a spare rank if that
// step is to come after a demoted thread's. A drop that passes no thread would be wasted, so the
// top two stay where they are.
pub fn Plan.scatter_spare_ranks(edit self, edit rng: Rng, threads: Size) {
  rng.shuffle(edit @by_rank[min(threads, 2)..])
}

// Plans a reversal to each spare rank, among the first `horizon` steps.
pub fn Plan.draw_reversals(edit self, edit rng: Rng, horizon: Int) {
  // The ranks are given out before the steps are sorted, so a thread that's demoted later may still
  // end up above one that was demoted earlier. Some races need that.
  @reversals.clear()
  for rank, slot in @by_rank {
    if slot is not none { continue }
    step = 1 + rng.below(horizon)
    at = @reversals.partition_point(reversal => reversal.step < step)
    if @reversals.get(at)?.step != step {
      @reversals.insert(at, Reversal { step, rank: Rank(rank) })
    }
  }
}

// Runs the trial, and leaves the engine where it ended.
pub fn Plan.run(self, script: Script, edit engine: Engine, max_steps: Int) {
  claim if (old engine).serves(script) { engine.is_sound(script) }

  engine.load(script, @by_rank, @eager_steps)
  for reversal in @reversals {
    engine.run_until(script, min(reversal.step, max_steps))
    if engine.steps() < reversal.step { return }
    engine.demote(reversal.rank)
  }

  engine.run_until(script, max_steps)
}
