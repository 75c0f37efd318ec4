// Keeps track of which `wait until` steps a write to each counter has to wake. A step watches a
// counter from when a thread blocks there until a write finds none waiting. So a write takes no
// time for threads that wait on other counters, or for steps where nobody waits.
import ./form { reads }
import ./script { Script }

// For each counter that a step names, the pair is in just one of these.
pub type Watches {
  watchers: List<List<u32>>,  // This has the steps that are watching each counter,
  lapsed: List<List<u32>>,    // and this has the counters that each step isn't watching.
}

pub spec fn names(script: Script, step: u32, counter: u32) -> Bool {
  script.steps.get(step)?.action is some(:wait_until(condition))
    and reads(condition, :counter(counter))
}

pub spec fn Watches.is_watching(self, step: u32, counter: u32) -> Bool {
  @watchers.get(counter) is some(steps) and steps.has(step)
}

pub spec fn Watches.knows(self, step: u32, counter: u32) -> Bool {
  @is_watching(step, counter) or (@lapsed.get(step) is some(counters) and counters.has(counter))
}

pub fn Watches.new(script: Script) -> Watches {
  claim every step: u32 {
    every counter: u32 {
      if names(script, step, counter) { result.knows(step, counter) }
    }
  }

  Watches {
    watchers: List.filled(script.counters.size, []),
    lapsed: script.steps.map(step => if step.action is :wait_until(condition) {
      condition.counters()
    } else {
      []
    }),
  }
}

// Has the step watch all of its counters.
pub inline fn Watches.renew(edit self, step: u32) {
  while @lapsed[step].pop() is some(counter) { @watchers[counter].push(step) }
}

// Calls `wake` for each step that's watching the counter. It returns whether any thread was there.
pub inline fn Watches.notify(edit self, counter: u32, wake: fn(u32) -> Bool) {
  for at in reverse 0..@watchers[counter].size {
    step = @watchers[counter][at]
    if wake(step) { continue }
    _ = @watchers[counter].swap_remove(at)
    @lapsed[step].push(counter)
  }
}
