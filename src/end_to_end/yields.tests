// Loops that yield: trials that ignore their yields, and games that they starve.
import server/scenarios
import ./tool { all_passed, no_verdict, run_on }

with scenarios

// The screen queues a frame on each poll, and the renderer has to draw them all.
const frames = """
  counter done
  counter queued
  counter drawn
  counter stopped
  lock gpu
  thread loader \{
    repeat 5 \{
      acquire gpu
      release gpu
    }
    done = 1
  }
  thread screen \{
    while not done \{
      queued += 1
      yield
    }
    stopped = 1
  }
  thread renderer \{
    while not stopped or queued > 0 \{
      wait until stopped or queued > 0
      if queued > 0 \{
        acquire gpu
        queued -= 1
        repeat 3 \{
          drawn += 1
        }
        release gpu
      }
    }
  }
  """

test "a higher step limit lets a game finish, though its work piles up in a poll" {
  expect run_on(frames, "--max-steps 1000000") == all_passed()
}

test "ignoring yields for fewer steps lets a game finish, though its work piles up in a poll" {
  expect run_on(frames, "--ignore-yields 100") == all_passed()
}

const timeout = """
  counter done
  thread loader \{
    done = 1
  }
  thread game \{
    local tries = 0
    while not done and tries < 10 \{
      tries += 1
      yield
    }
    assert done
  }
  """

test "a poll doesn't time out if yields are never ignored" {
  expect run_on(timeout).exit_code == 1
  expect run_on(timeout, "--ignore-yields 0") == all_passed()
}

const scene_lock = """
  lock scene
  counter x
  thread game \{
    acquire scene
    x = 1
    release scene
  }
  background thread renderer \{
    while 1 \{
      acquire scene
      yield
      release scene
    }
  }
  """

const scene_lock_report = """
  Ran 1,000 trials with seed 1, and up to 0 reversals in each.
  No trial failed. Trials only sample the possible schedules, so others may still fail.

  No verdict on 482 trials, cut off after 100,000 steps.
  That may be a freeze, a loop that starves other threads, or too low a --max-steps.
  A loop may need a `yield` outside its locks, even if it already waits.
  Replay code: UCGQMAABAAAAAAAACNCCUHQ
    game can still run, at line 4: acquire scene
    renderer (background) can still run, at line 9: while 1 \{
    Counters: x = 0

  """

test "a game that's starved of a lock is told where to yield, and that mends it" {
  expect run_on(scene_lock, "-n 1000 --reversals 0") == no_verdict(scene_lock_report)
  expect run_on(scene_lock.replace("    release scene", "release scene\nyield")) == all_passed()
}

const ping_pong = """
  event ping auto
  event pong auto
  counter x
  thread game \{
    x = 1
    x = 2
    x = 3
  }
  background thread a \{
    while 1 \{
      signal ping
      wait pong
    }
  }
  background thread b \{
    while 1 \{
      wait ping
      signal pong
    }
  }
  """

const ping_pong_report = """
  Ran 1,000 trials with seed 1, and up to 0 reversals in each.
  No trial failed. Trials only sample the possible schedules, so others may still fail.

  No verdict on 331 trials, cut off after 100,000 steps.
  That may be a freeze, a loop that starves other threads, or too low a --max-steps.
  A loop may need a `yield` outside its locks, even if it already waits.
  Replay code: UCGQMAABAAAQAAAA22R7EEI
    game can still run, at line 5: x = 1
    a (background) is blocked at line 12: wait pong
    b (background) can still run, at line 18: signal pong
    Counters: x = 0

  """

test "a game that's starved by two threads that wake each other is told how to mend that" {
  expect run_on(ping_pong, "-n 1000 --reversals 0") == no_verdict(ping_pong_report)
  expect run_on(ping_pong.replace("wait pong", "wait pong\nyield")) == all_passed()
}
