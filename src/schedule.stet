// A schedule says exactly which steps a run takes, in a size that doesn't grow with the run.
import ./script { ThreadId }

pub type Budget = Int where it >= 1

// A place in the order of priority, which a thread has for `budget` steps, or else for good.
pub data Slot { thread: ThreadId, budget: Budget? = none }

pub inline fn Slot.allowance(self) -> Int { @budget else Int.max_value() }

// The slots go from the highest priority to the lowest. Each thread starts in its first slot, and
// drops to its next when the budget is spent, which is a reversal. A thread with no slot left
// doesn't run. Each step goes to the highest thread that can run, so any list of slots is a legal
// schedule.
//
// A real system may return from a yield at once, so those in the first `eager_steps` do nothing.
pub data Schedule { slots: List<Slot>, max_steps: Int, eager_steps: Int = 0 }

// An engine loads a list that's always called `by_rank`. Unlike a schedule's `slots`, it may have
// spare ranks, for a trial's reversals to fill. This returns one with none.
pub fn Schedule.by_rank(self) -> List<Slot?> { @slots.map(slot => some(slot)) }

// It has just these slots, and no spare rank.
pub spec fn has_slots(by_rank: [Slot?], slots: [Slot]) -> Bool {
  by_rank.size == slots.size and every rank, slot in slots { by_rank[rank] == slot }
}

pub spec fn are_among(by_rank: [Slot?], threads: Int) -> Bool {
  every given in by_rank {
    if given is some(slot) { slot.thread < threads }
  }
}

// A slot, and then `followers` slots with no budget for the threads that come next in the script.
pub data Series { first: Slot, followers: Int = 0 }

pub spec fn Series.slots(self) -> List<Slot> {
  [@first]
    + range_list(0, @followers).map(at => Slot { thread: ThreadId.wrap(@first.thread + 1 + at) })
}

// Groups the slots into as few series as it can, which is how a replay code stores them.
pub fn Schedule.series(self) -> List<Series> {
  claim result.flat_map(series => series.slots()) == @slots
  claim every series in result {
    series.followers >= 0
      and any slot in @slots { slot.thread == series.first.thread + series.followers }
  }

  var all = List<Series>()
  for at, slot in @slots {
    invariant all.flat_map(series => series.slots()) == @slots[..at]
    invariant if at > 0 {
      all.last() is some(last) and last.first.thread + last.followers == @slots[at - 1].thread
    }

    invariant every series in all {
      series.followers >= 0
        and any seen in @slots { seen.thread == series.first.thread + series.followers }
    }

    if at > 0 and slot.budget is none and slot.thread == Int(@slots[at - 1].thread) + 1 {
      all[all.size - 1].followers += 1
    } else {
      all.push(Series { first: slot })
    }
  }

  all
}
