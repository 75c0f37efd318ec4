// Keeps track of which `wait until` steps a write to each counter has to wake. A step watches a
// counter from when a thread blocks there until a write finds none waiting. So a write takes no
// time for threads that wait on other counters, or for steps where nobody waits.
import ./channels { channel_of, yielded }
import ./form { reads }
import ./run_queue { Place, RunQueue }
import ./script { Script }

// Shortening makes one of these for each run, so a step only gets a list once a thread blocks
// there. From then on, each counter that it names is paired with it in just one of these.
pub type Watches {
  watchers: List<List<u32>>,  // This has the steps that are watching each counter,
  lapsed: List<List<u32>?>,   // and this has the counters that each step isn't watching.
}

spec fn names(script: Script, step: u32, counter: u32) -> Bool {
  script.steps.get(step)?.action is some(:wait_until(condition))
    and reads(condition, :counter(counter))
}

pub spec fn has_waiter(places: [Place], step: u32) -> Bool {
  places.has(:parked(channel_of(:condition(step))))
}

pub spec fn Watches.is_watching(self, step: u32, counter: u32) -> Bool {
  @watchers.get(counter) is some(steps) and steps.has(step)
}

pub spec fn Watches.knows(self, step: u32, counter: u32) -> Bool {
  @is_watching(step, counter)
    or (@lapsed.get(step) is some(listed) and if listed is some(counters) { counters.has(counter) })
}

// No pair has been lost, and a step where a thread is parked is watching all of its counters.
pub spec fn Watches.cover(self, script: Script, places: [Place]) -> Bool {
  every step: u32 {
    every counter: u32 {
      if names(script, step, counter) {
        @knows(step, counter) and if has_waiter(places, step) { @is_watching(step, counter) }
      }
    }
  }
}

pub fn Watches.new(script: Script) -> Watches {
  claim result.cover(script, [])

  Watches {
    watchers: List.filled(script.counters.size, []),
    lapsed: List.filled(script.steps.size, none),
  }
}

// Has the step watch all of its counters.
pub inline fn Watches.renew(edit self, script: Script, step: u32) {
  claim every other: u32 {
    every counter: u32 {
      if names(script, other, counter) and (old self).knows(other, counter) {
        @knows(other, counter)
          and if other == step or (old self).is_watching(other, counter) {
            @is_watching(other, counter)
          }
      }
    }
  }

  if @lapsed[step]?.size != 0 { @watch_lapsed(script, step) }
}

fn Watches.watch_lapsed(edit self, script: Script, step: u32) {
  :wait_until(condition) = script.steps[step].action else panic("only a `wait until` watches")
  var counters = @lapsed[step].take() else condition.counters()
  for at, counter in counters {
    invariant every done in counters[..at] { @is_watching(step, done) }

    @watchers[counter].push(step)
  }

  counters.clear()
  @lapsed[step] = counters
}

// Wakes the threads at each step that's watching the counter.
pub inline fn Watches.wake(edit self, edit queue: RunQueue, counter: u32) {
  claim if (old queue).is_valid() {
    queue.is_valid() and only_wakes(old queue.places, queue.places)
  }

  claim every step: u32 {
    if (old queue).is_valid() and (old self).is_watching(step, counter) {
      not has_waiter(queue.places, step)
    }
  }

  claim @keep_from(old self, counter)

  for at in reverse 0..@watchers[counter].size {
    invariant if (old queue).is_valid() {
      queue.is_valid() and only_wakes(old queue.places, queue.places)
    }

    invariant @watchers.size == old @watchers.size
      and at <= @watchers[counter].size
      and every earlier in 0..at {
        @watchers[counter][earlier] == (old @watchers)[counter][earlier]
      }

    invariant every done, step in (old @watchers)[counter] {
      if done >= at and (old queue).is_valid() { not has_waiter(queue.places, step) }
    }

    step = @watchers[counter][at]
    if queue.wake(channel_of(:condition(step))) { continue }
    _ = @watchers[counter].swap_remove(at)
    edit counters = @lapsed[step] else panic("a step that's watching has a list")
    counters.push(counter)
  }
}

// Some blocked threads may have become ready, and nothing else has changed.
pub spec fn only_wakes(before: [Place], after: [Place]) -> Bool {
  after.size == before.size and every rank, place in before {
    after[rank] == place
      or (after[rank] is :ready and place is :parked(channel) and channel != yielded)
  }
}

// Only watches on that counter have lapsed.
pub spec fn Watches.keep_from(self, before: Watches, written: u32) -> Bool {
  every step: u32 {
    every counter: u32 {
      (if before.knows(step, counter) { @knows(step, counter) })
        and if counter != written and before.is_watching(step, counter) {
          @is_watching(step, counter)
        }
    }
  }
}
