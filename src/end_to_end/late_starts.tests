// Races that only show if a thread takes its first step after them.
import server/scenarios { CommandResult }
import ./tool { all_passed, failed, replay_on, run_on }

with scenarios

const late_screen = """
  counter loaded
  counter done
  thread loader * 2 \{
    local seen = loaded
    loaded = seen + 1
    done += 1
  }
  thread screen \{
    if done == 2 \{
      assert loaded == 2
    }
  }
  """

const late_pair = """
  counter loaded
  counter done
  counter shown
  thread loader * 2 \{
    local seen = loaded
    loaded = seen + 1
    done += 1
  }
  thread screen \{
    shown = done
  }
  thread audio \{
    if shown == 2 \{
      assert loaded == 2
    }
  }
  """

// Returns the title of each cause in a report of failures.
fn causes_in(found: CommandResult) -> List<Text> {
  expect found.exit_code == 1
  found.stdout.lines().filter(line => line.starts_with("Cause ")).map(line => "{line}")
}

test "a race is found though a thread's first step has to come after it" {
  expect causes_in(run_on(late_screen)) == ["Cause 1: failed assertion, at line 10"]
  expect causes_in(run_on(late_screen.replace("assert", "wait until"), "--seed 2"))
    == ["Cause 1: deadlock with no thread able to run, at line 10"]
}

test "a race is found though two threads have to start after it" {
  set_time_limit(120s)
  expect causes_in(run_on(late_pair, "-n 1000000 --reversals 5"))
    == ["Cause 1: failed assertion, at line 14"]
}

test "a lock mends a race that a thread has to start after" {
  locked = late_screen
    .replace("counter done", "counter done\nlock cache")
    .replace("local seen", "acquire cache\nlocal seen")
    .replace("done += 1", "release cache\ndone += 1")
  expect run_on(locked, "-n 100000 --reversals 5") == all_passed("100,000", reversals: 5)
}

const late_screen_steps = """
    step  thread    line  action
       1  loader.1     4  local seen = loaded  (now 0)
       2  loader.2     4  local seen = loaded  (now 0)
       3  loader.2     5  loaded = seen + 1  (now 1)
       4  loader.2     6  done += 1  (now 1)
       5  loader.1     5  loaded = seen + 1  (now 1)
       6  loader.1     6  done += 1  (now 2)
       7  screen       9  if done == 2 \{
       8  screen      10  assert loaded == 2
    Line 10 fails: assert loaded == 2
    Counters: loaded = 1, done = 2
  Result: failed assertion, at line 10

  """

test "a code can have a thread start below one that was demoted" {
  expect replay_on(late_screen, "BAAAAAIAAEAAAAAAAABAAAGRGJJ4A") == failed(late_screen_steps)
}
