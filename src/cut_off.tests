import random
import ./generated
import ./samples { schedule_of, script_of }
import ./search
import ./search_settings { Settings }

test "a freeze that isn't recognized isn't swapped for a poll that starves the loader" {
  script = script_of(
    `counter ready; event never; thread poller {; while not ready {; }; };`
      + `thread loader {; ready = 1; }; thread game {; wait never; };`
      + `thread screen {; while 1 {; yield; }; signal never; }`
  )
  example = schedule_of([(3, none), (1, none), (2, none), (0, none)], 100)
  cut_off = CutOff.new(script, Group { trials: 1, example })
  expect cut_off.kernel.unfinished_threads() == [2, 3]
  expect cut_off.schedule.series().size < example.series().size
}

test "a background thread stays frozen if it was in the trial" {
  // In the script's order, the game would poll in its first loop, and might yet release the loader.
  script = script_of(
    `counter cached; event job; background thread loader {; wait job; };`
      + `thread game {; if not cached {; while 1 {; yield; }; signal job; }; while 1 {; yield; }; };`
      + `thread cache {; cached = 1; }`
  )
  example = schedule_of([(2, none), (1, none), (0, none)], 100)
  expect frozen_threads(script, CutOff.new(script, Group { trials: 1, example }).kernel) == [0]
}

test "no thread is left out of a cut-off's schedule" (seed: u64) {
  var rng = random.new(seed)
  script = script_of(generated.random_code(edit rng))
  settings = Settings { trials: 8, max_reversals: 8, max_steps: 100, seed }
  group = search.search(script, settings).groups.get(:unfinished) else return
  slots = CutOff.new(script, group).schedule.slots
  expect Set.of(slots.filter(slot => slot.budget is none).map(slot => slot.thread)).size
    == script.threads.size
}
