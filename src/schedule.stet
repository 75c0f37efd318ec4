// A schedule says exactly which steps a run takes, in a size that doesn't grow with the run.
import ./script { ThreadId }

pub type Budget = Int where it >= 1

// A place in the order of priority, which a thread has for `budget` steps, or else for good.
pub data Slot { thread: ThreadId, budget: Budget? = none }

// The slots go from the highest priority to the lowest. Each thread starts in its first slot, and
// drops to its next when the budget is spent, which is a reversal. A thread with no slot left
// doesn't run. Each step goes to the highest thread that can run, so any list of slots is a legal
// schedule.
//
// A real system may return from a yield at once, so those in the first `eager_steps` do nothing.
pub data Schedule { slots: List<Slot>, max_steps: Int, eager_steps: Int = 0 }
