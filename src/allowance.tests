// Reports depend on these numbers, so they mustn't change with the engines.
import ./samples { script_of }
import ./schedule { Slot }
import ./script { ThreadId }

// Returns the work of a run in which the threads' priorities are in the script's order.
fn work_in(code: Str, enough: Int = 1_000_000) -> Int {
  script = script_of(code)
  slots = List.filled_by(script.threads.size, thread => Slot { thread: ThreadId(thread) })
  work_of(script, Schedule { slots, max_steps: 10_000 }, enough)
}

// Ten threads wait for `job`, and one for `frames`, while the last writes a counter 5 times.
fn idle_pool(written: Str) -> Text {
  `counter job; counter frames; counter unwatched;`
    + `background thread idle * 10 {; wait until job; };`
    + `background thread screen {; wait until frames < 0; };`
    + "thread game \{; repeat 5 \{; {written} += 1; }; }"
}

test "work is the threads, the steps and each time that a thread is found blocked" {
  expect work_in(idle_pool("unwatched")) == 12 + 11 + 11
}

test "a write to any watched counter counts as waking every `wait until`" {
  expect work_in(idle_pool("frames")) == 12 + 11 + 11 + 5 * 11
}

test "work is only counted until there's enough" {
  expect work_in(idle_pool("frames"), enough: 30) == 12 + 3 + 2 * 11
}
