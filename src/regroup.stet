// Puts a schedule's slots into a few long series, so that its replay code doesn't grow with the
// number of threads. A trial shuffles them all, but only a few of their priorities matter.
import ./schedule { Schedule, Slot }
import ./script { Script, ThreadId }

// Each stretch takes up to 17 tries, and each try may be a whole run.
const max_tries = 200

// Sorts the longest stretch of slots that `ends_alike` accepts, then the longest after that, and so
// on. Every thread stays in the schedule, or is replaced by another copy of itself.
pub fn regroup(script: Script, schedule: Schedule, ends_alike: fn(Schedule) -> Bool) -> Schedule {
  var best = copy schedule, start = 0, tries = 0
  size = schedule.slots.size
  while start < size and tries < max_tries {
    var sorted_to = start + 1, refused = size + 1, end = size
    while end > sorted_to {
      var candidate = best
      candidate.slots[start..end].sort_by(place_in_series)
      tries += 1
      if candidate == best or ends_alike(candidate) {
        (best, sorted_to) = (candidate, end)
      } else {
        refused = end
      }

      end = (sorted_to + refused) / 2
    }

    start = sorted_to
  }

  renumbered = renumber(script, best)
  if renumbered.series().size < best.series().size { renumbered } else { best }
}

// The threads go in the script's order, below those that are due a reversal.
fn place_in_series(slot: Slot) -> Int {
  if slot.budget is none { Int(slot.thread) } else { -1 }
}

// The copies of a thread can't be told apart, so this numbers them in the order of their first
// slots. The run is the same, apart from their names.
fn renumber(script: Script, take schedule: Schedule) -> Schedule {
  var unused = Map<u32, List<ThreadId>>()
  for index, thread in reverse script.threads {
    unused.get_or_insert(thread.start, []).push(ThreadId(index))
  }

  var numbers = List<ThreadId?>.filled(script.threads.size, none)
  for edit slot in schedule.slots {
    edit copies = unused.get(script.threads[slot.thread].start) else panic("each thread is listed")
    number = numbers[slot.thread] else copies.pop() else panic("each copy has a number")
    numbers[slot.thread] = number
    slot.thread = number
  }

  schedule
}
