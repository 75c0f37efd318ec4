// Loops that yield: trials that ignore their yields, and games that they starve.
import server/scenarios
import ./tool { all_passed, failed, no_verdict, run_on }

with scenarios

// The screen queues a frame on each poll, and the renderer has to draw them all.
const frames = """
  counter done
  counter queued
  counter drawn
  counter stopped
  lock gpu
  thread loader \{
    repeat 5 \{
      acquire gpu
      release gpu
    }
    done = 1
  }
  thread screen \{
    while not done \{
      queued += 1
      yield
    }
    stopped = 1
  }
  thread renderer \{
    while not stopped or queued > 0 \{
      wait until stopped or queued > 0
      if queued > 0 \{
        acquire gpu
        queued -= 1
        repeat 3 \{
          drawn += 1
        }
        release gpu
      }
    }
  }
  """

test "a higher step limit lets a game finish, though its work piles up in a poll" {
  expect run_on(frames, "--max-steps 1000000") == all_passed()
}

test "ignoring yields for fewer steps lets a game finish, though its work piles up in a poll" {
  expect run_on(frames, "--ignore-yields 100") == all_passed()
}

const timeout = """
  counter done
  thread loader \{
    done = 1
  }
  thread game \{
    local tries = 0
    while not done and tries < 10 \{
      tries += 1
      yield
    }
    assert done
  }
  """

test "a poll doesn't time out if yields are never ignored" {
  expect run_on(timeout).exit_code == 1
  expect run_on(timeout, "--ignore-yields 0") == all_passed()
}

const splash = """
  counter done
  counter busy
  thread game \{
    local tries = 0
    while not done and tries < 6 \{
      tries += 1
      yield
    }
    if not done \{
      busy = 1
      busy = 0
    }
  }
  thread loader \{
    assert not busy
    done = 1
  }
  thread screen \{
    while 1 \{
      yield
    }
  }
  """

const splash_report = """
  Ran 20,000 trials with seed 3, and up to 3 reversals in each.
  14 failed, from 1 cause.

  Cause 1: failed assertion, at line 15
  Seen in 14 trials. The shortest took 23 steps.
  Replay code: C4LQAFQBEB5QB7A
    step  thread  line  action
       1  game       4  local tries = 0  (now 0)
       2  game       5  while not done and tries < 6 \{
       3  game       6  tries += 1  (now 1)
       4  game       7  yield
       5  game       5  while not done and tries < 6 \{
       6  game       6  tries += 1  (now 2)
       7  game       7  yield
       8  game       5  while not done and tries < 6 \{
       9  game       6  tries += 1  (now 3)
      10  game       7  yield
      11  game       5  while not done and tries < 6 \{
      12  game       6  tries += 1  (now 4)
      13  game       7  yield
      14  game       5  while not done and tries < 6 \{
      15  game       6  tries += 1  (now 5)
      16  game       7  yield
      17  game       5  while not done and tries < 6 \{
      18  game       6  tries += 1  (now 6)
      19  game       7  yield
      20  game       5  while not done and tries < 6 \{
      21  game       9  if not done \{
      22  game      10  busy = 1  (now 1)
      23  loader    15  assert not busy
    Line 15 fails: assert not busy
    Counters: done = 0, busy = 1

  No verdict on 19,986 trials, cut off after 2,000 steps.
  That may be a freeze, a loop that starves other threads, or too low a --max-steps.
  A loop may need a `yield` outside its locks, even if it already waits.
  Replay code: 2AHQAAAAALPLEU22
    screen can still run, at line 19: while 1 \{
    Counters: done = 1, busy = 0

  """

test "a race that follows a timeout is found, and the trials that were cut off are reported too" {
  expect run_on(splash, "-n 20000 --max-steps 2000 --ignore-yields 40 --seed 3")
    == failed(splash_report)
}

const scene_lock = """
  lock scene
  counter x
  thread game \{
    acquire scene
    x = 1
    release scene
  }
  background thread renderer \{
    while 1 \{
      acquire scene
      yield
      release scene
    }
  }
  """

const scene_lock_report = """
  Ran 1,000 trials with seed 1, and up to 0 reversals in each.
  No trial failed. Trials only sample the possible schedules, so others may still fail.

  No verdict on 482 trials, cut off after 100,000 steps.
  That may be a freeze, a loop that starves other threads, or too low a --max-steps.
  A loop may need a `yield` outside its locks, even if it already waits.
  Replay code: UCGQMAABAAAAAAAACNCCUHQ
    game can still run, at line 4: acquire scene
    renderer (background) can still run, at line 9: while 1 \{
    Counters: x = 0

  """

test "a game that's starved of a lock is told where to yield, and that mends it" {
  expect run_on(scene_lock, "-n 1000 --reversals 0") == no_verdict(scene_lock_report)
  expect run_on(scene_lock.replace("    release scene", "release scene\nyield")) == all_passed()
}

const ping_pong = """
  event ping auto
  event pong auto
  counter x
  thread game \{
    x = 1
    x = 2
    x = 3
  }
  background thread a \{
    while 1 \{
      signal ping
      wait pong
    }
  }
  background thread b \{
    while 1 \{
      wait ping
      signal pong
    }
  }
  """

const ping_pong_report = """
  Ran 1,000 trials with seed 1, and up to 0 reversals in each.
  No trial failed. Trials only sample the possible schedules, so others may still fail.

  No verdict on 331 trials, cut off after 100,000 steps.
  That may be a freeze, a loop that starves other threads, or too low a --max-steps.
  A loop may need a `yield` outside its locks, even if it already waits.
  Replay code: UCGQMAABAAAQAAAA22R7EEI
    game can still run, at line 5: x = 1
    a (background) is blocked at line 12: wait pong
    b (background) can still run, at line 18: signal pong
    Counters: x = 0

  """

test "a game that's starved by two threads that wake each other is told how to mend that" {
  expect run_on(ping_pong, "-n 1000 --reversals 0") == no_verdict(ping_pong_report)
  expect run_on(ping_pong.replace("wait pong", "wait pong\nyield")) == all_passed()
}
