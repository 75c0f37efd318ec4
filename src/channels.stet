// Numbers the channels of a RunQueue, on which the Scheduler parks the threads that can't run.
//
// Two come first, and the rest are in rows of three. Row n has the channels for the `wait until` at
// step n, for lock n and for event n. So a channel's number can be worked out without the script,
// and those for which the script has no such wait, lock or event are never used.
import ./kernel { Obstacle }
import ./script { Script }

// A thread that yields stays on this channel until no other is ready, or until the next reversal.
pub const yielded = 0

// A thread that has finished stays on this one for good.
const never_woken = 1

const first_row_at = 2
const row_size = 3

inline fn row_at(row: Size) -> Int { first_row_at + row_size * row }

pub inline fn channel_of(obstacle: Obstacle) -> Size {
  match obstacle {
    :forever => never_woken
    :condition(step) => row_at(step)
    :lock(lock) => row_at(lock) + 1
    :event(event) => row_at(event) + 2
  }
}

pub fn channel_count(script: Script) -> Size {
  // There's a channel for all that a thread of the script can wait for.
  claim yielded < result and every obstacle: Obstacle {
    if is_in(script, obstacle) { channel_of(obstacle) < result }
  }

  row_at(max(script.steps.size, max(script.locks.size, script.events.size)))
}

spec fn is_in(script: Script, obstacle: Obstacle) -> Bool {
  match obstacle {
    :forever => true
    :condition(step) => step < script.steps.size
    :lock(lock) => lock < script.locks.size
    :event(event) => event < script.events.size
  }
}

// So waking a channel wakes only the threads that have that obstacle.
pub proof fn no_channel_is_shared(a: Obstacle, b: Obstacle) {
  claim channel_of(a) != yielded and (channel_of(a) == channel_of(b)) == (a == b)
}
