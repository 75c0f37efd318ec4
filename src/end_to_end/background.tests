// Background threads, which a run doesn't wait for.
import server/scenarios
import ./tool { all_passed, failed, no_verdict, passed, refused, replay_on, run_on }

with scenarios

const engine: Str = embed "../../examples/engine.threads"

test "a healthy load passes, though its background threads never end" {
  set_time_limit(120s)
  expect run_on(engine) == all_passed()
}

const streamer = """
  counter loaded
  lock cache
  event reply
  event job auto
  background thread streamer \{
    acquire cache
    loaded = 1
    wait reply
    release cache
  }
  thread game \{
    wait until loaded
    acquire cache
    release cache
  }
  background thread worker * 2 \{
    while 1 \{
      wait job
    }
  }
  background thread renderer \{
    while 1 \{
      yield
    }
  }
  """

const streamer_report = """
  Ran 10,000 trials with seed 1, and up to 3 reversals in each.
  10,000 failed, from 1 cause.

  Cause 1: freeze while other threads run, at line 8
  Seen in 10,000 trials. The shortest took 100,000 steps, reduced here to 3.
  Replay code: AMAAAAABI26BTEI
    step  thread    line  action
       1  streamer     6  acquire cache
       2  streamer     7  loaded = 1  (now 1)
       3  game        12  wait until loaded
    streamer (background) is frozen at line 8: wait reply
    game is frozen at line 13: acquire cache  (held by streamer)
    worker.1 (background) can still run, at line 17: while 1 \{
    worker.2 (background) can still run, at line 17: while 1 \{
    renderer (background) can still run, at line 22: while 1 \{
    Counters: loaded = 1

  """

test "a background thread is to blame for the lock that it holds, and idle ones aren't" {
  expect run_on(streamer) == failed(streamer_report)
}

const unfinished_job = """
  counter decoded
  counter bytes
  event job auto
  thread game \{
    signal job
    wait until decoded == 1
  }
  background thread worker * 2 \{
    while 1 \{
      wait job
      decoded += 1
      bytes += 64
    }
  }
  finally bytes == 64
  """

const unfinished_job_steps = """
    step  thread    line  action
       1  game         5  signal job
       2  worker.2     9  while 1 \{
       3  worker.1     9  while 1 \{
       4  worker.1    10  wait job
       5  worker.1    11  decoded += 1  (now 1)
       6  game         6  wait until decoded == 1
    Line 15 fails: finally bytes == 64
    worker.1 (background) can still run, at line 12: bytes += 64
    worker.2 (background) is blocked at line 10: wait job
    Counters: decoded = 1, bytes = 0
  Result: failed assertion, at line 15

  """

test "a `finally` is checked wherever the background threads stand" {
  expect replay_on(unfinished_job, "GIAAAAAAAIAQAAIAADGN7TOP") == failed(unfinished_job_steps)
}

const quit = """
  counter background = 1
  lock gpu
  background thread renderer \{
    while 1 \{
      acquire gpu
      assert background
      release gpu
      yield
    }
  }
  thread game \{
    background = 0
  }
  finally not background
  """

const quit_steps = """
    step  thread    line  action
       1  renderer     4  while 1 \{
       2  renderer     5  acquire gpu
       3  game        12  background = 0  (now 0)
    renderer (background) can still run, at line 6: assert background
    Counters: background = 0
  Result: every foreground thread finished

  """

test "nothing runs after the last foreground step" {
  expect replay_on(quit, "AMAAAAQAAEAAAAAAAC7WUHFL") == passed(quit_steps)
}

const lock_chain = """
  lock disk
  lock cache
  event reply
  event job auto
  event ready
  background thread reader \{
    acquire disk
    wait reply
    release disk
  }
  background thread streamer \{
    acquire cache
    acquire disk
    release disk
    release cache
  }
  background thread worker \{
    wait job
  }
  thread game \{
    acquire cache
    release cache
  }
  thread menu \{
    wait ready
  }
  """

const lock_chain_steps = """
    step  thread    line  action
       1  reader       7  acquire disk
       2  streamer    12  acquire cache
    reader (background) is blocked at line 8: wait reply
    streamer (background) is blocked at line 13: acquire disk  (held by reader)
    worker (background) is blocked at line 18: wait job
    game is blocked at line 21: acquire cache  (held by streamer)
    menu is blocked at line 25: wait ready
  Result: deadlock with no thread able to run, at lines 8, 25

  """

test "a deadlock is blamed on the front of each foreground thread's queue" {
  expect replay_on(lock_chain, "AIAAAAAELUBQTNQ") == failed(lock_chain_steps)
}

const poll = """
  counter loaded
  event job
  thread game \{
    signal job
    while not loaded \{
      yield
    }
  }
  background thread loader \{
    while 1 \{
      reset job
      wait job
      loaded = 1
    }
  }
  """

const poll_steps = """
    step  thread  line  action
       1  game       4  signal job
       2  game       5  while not loaded \{
       3  game       6  yield
       4  loader    10  while 1 \{
       5  loader    11  reset job
       6  game       5  while not loaded \{
       7  game       6  yield
    game can still run, at line 5: while not loaded \{
    loader (background) is frozen at line 12: wait job
    Counters: loaded = 0
  Result: cut off with no verdict

  """

test "a cut-off with only a background thread frozen has no verdict, but says so" {
  expect replay_on(poll, "A4AAAAABANQN4RQ") == no_verdict(poll_steps)
}

const cycle = """
  lock cache
  lock gpu
  background thread uploader \{
    acquire cache
    acquire gpu
    release gpu
    release cache
  }
  background thread renderer \{
    acquire gpu
    acquire cache
    release cache
    release gpu
  }
  thread game \{
    yield
  }
  """

const cycle_steps = """
    step  thread    line  action
       1  uploader     4  acquire cache
       2  renderer    10  acquire gpu
    uploader (background) is blocked at line 5: acquire gpu  (held by renderer)
    renderer (background) is blocked at line 11: acquire cache  (held by uploader)
    game can still run, at line 16: yield
  Result: deadlock on a cycle of locks, at lines 5, 11

  """

test "a cycle of locks among background threads is a failure" {
  expect replay_on(cycle, "AIAAAAIBE7I3TZA") == failed(cycle_steps)
}

test "a script with only background threads is refused" {
  expect run_on("background thread audio \{\n  while 1 \{\n    yield\n  }\n}\n")
    == refused("line 1: the script has no foreground threads")
}
