// Freezes: a foreground thread can never run again, while others go on.
import server/scenarios
import ./tool { failed, no_verdict, replay_on, run_on }

with scenarios

const yielding_screen = """
  counter done
  event ready
  thread loader \{
    signal ready
  }
  thread game \{
    reset ready
    wait ready
    done = 1
  }
  thread screen \{
    while not done \{
      yield
    }
  }
  """

const yielding_screen_report = """
  Ran 10,000 trials with seed 1, and up to 0 reversals in each.
  5,052 failed, from 1 cause.

  Cause 1: freeze while other threads run, at line 8
  Seen in 5,052 trials. The shortest took 100,000 steps, reduced here to 2.
  Replay code: AIAAAAAB77NQLVI
    step  thread  line  action
       1  loader     4  signal ready
       2  game       7  reset ready
    game is frozen at line 8: wait ready
    screen can still run, at line 12: while not done \{
    Counters: done = 0

  """

test "a lost wake-up behind a loading screen is a failure" {
  expect run_on(yielding_screen, "--reversals 0") == failed(yielding_screen_report)
}

const spinning_screen = """
  counter done
  counter frames
  event ready
  thread loader \{
    signal ready
  }
  thread game \{
    reset ready
    wait ready
    done = 1
  }
  thread screen \{
    while not done \{
      frames += 1
    }
  }
  """

const spinning_screen_report = """
  Ran 600 trials with seed 2, and up to 0 reversals in each.
  98 failed, from 1 cause.

  Cause 1: freeze while other threads run, at line 9
  Seen in 98 trials. The shortest took 100,000 steps, reduced here to 2.
  Replay code: AIAAAAABX5WMTFI
    step  thread  line  action
       1  loader     5  signal ready
       2  game       8  reset ready
    game is frozen at line 9: wait ready
    screen can still run, at line 13: while not done \{
    Counters: done = 0, frames = 0

  No verdict on 397 trials, cut off after 100,000 steps.
  That may be a freeze, a loop that starves other threads, or too low a --max-steps.
  A loop may need a `yield` outside its locks, even if it already waits.
  Replay code: UCGQMAACAAAAAAABXCCUNOQ
    loader can still run, at line 5: signal ready
    game can still run, at line 8: reset ready
    screen can still run, at line 13: while not done \{
    Counters: done = 0, frames = 50000

  """

test "a freeze isn't hidden by the trials that a spinning screen has cut off" {
  expect run_on(spinning_screen, "-n 600 --reversals 0 --seed 2") == failed(spinning_screen_report)
}

const abandoned_lock = """
  counter loaded
  lock cache
  thread loader \{
    acquire cache
    loaded = 1
  }
  thread game \{
    wait until loaded
    acquire cache
  }
  thread screen \{
    while 1 \{
      yield
    }
  }
  """

const abandoned_lock_report = """
  Ran 10,000 trials with seed 1, and up to 3 reversals in each.
  10,000 failed, from 1 cause.

  Cause 1: freeze while other threads run, at line 9
  Seen in 10,000 trials. The shortest took 1,000,000,000,000 steps, reduced here to 3.
  Replay code: AMAAAAABOJC4XCY
    step  thread  line  action
       1  loader     4  acquire cache
       2  loader     5  loaded = 1  (now 1)
       3  game       8  wait until loaded
    game is frozen at line 9: acquire cache  (held by loader, which has finished)
    screen can still run, at line 12: while 1 \{
    Counters: loaded = 1

  """

test "a freeze is reduced from a trial of a trillion steps" {
  expect run_on(abandoned_lock, "--max-steps 1000000000000") == failed(abandoned_lock_report)
}

const frozen_and_blocked = """
  counter loaded
  counter ticks
  lock cache
  event asked
  event beat
  thread loader \{
    acquire cache
    wait asked
    loaded = 1
    release cache
  }
  thread game \{
    wait until loaded == 1
    signal asked
  }
  thread streamer \{
    acquire cache
    release cache
  }
  thread audio \{
    wait until ticks > 100
    signal beat
  }
  thread music \{
    wait beat
  }
  thread screen \{
    loaded = 0
    while 1 \{
      ticks += 1
      yield
    }
  }
  """

const frozen_and_blocked_steps = """
    step  thread    line  action
       1  loader       7  acquire cache
       2  screen      28  loaded = 0  (now 0)
       3  screen      29  while 1 \{
       4  screen      30  ticks += 1  (now 1)
       5  screen      31  yield
    loader is frozen at line 8: wait asked
    game is frozen at line 13: wait until loaded == 1
    streamer is frozen at line 17: acquire cache  (held by loader)
    audio is blocked at line 21: wait until ticks > 100
    music is blocked at line 25: wait beat
    screen can still run, at line 29: while 1 \{
    Counters: loaded = 0, ticks = 1
  Result: freeze while other threads run, at lines 8, 13

  """

test "a replay tells the frozen threads from those that are only blocked" {
  expect replay_on(frozen_and_blocked, "AUAAAAAFJRCT4II") == failed(frozen_and_blocked_steps)
}

const cancel = """
  counter cancelled
  event ready
  thread game \{
    wait ready
  }
  thread screen \{
    while 1 \{
      if cancelled \{
        signal ready
      }
      yield
    }
  }
  """

const cancel_steps = """
    step  thread  line  action
       1  screen     7  while 1 \{
       2  screen     8  if cancelled \{
       3  screen    11  yield
       4  screen     7  while 1 \{
       5  screen     8  if cancelled \{
    game is blocked at line 4: wait ready
    screen can still run, at line 11: yield
    Counters: cancelled = 0
  Result: cut off with no verdict

  """

test "there's no verdict while a running loop might release the blocked thread" {
  expect replay_on(cancel, "AUAAAAABGHJ5T4I") == no_verdict(cancel_steps)
}

const idle_pool = """
  counter frames
  counter queued
  counter loaded
  event ready
  thread loader \{
    signal ready
  }
  thread game \{
    wait until frames >= 2
    reset ready
    wait ready
    queued = 3
    wait until loaded == 3
  }
  background thread worker * 200 \{
    while 1 \{
      wait until queued > 0
      queued -= 1
      loaded += 1
    }
  }
  background thread renderer \{
    while 1 \{
      frames += 1
      yield
    }
  }
  """

const idle_pool_opening = """
  Ran 2,000 trials with seed 1, and up to 0 reversals in each.
  1,859 failed, from 1 cause.

  Cause 1: freeze while other threads run, at line 11
  Seen in 1,859 trials. The shortest took 100,000 steps, reduced here to 8.
  Replay code: BAAAAAABZIAQAAHQAJYS4
    step  thread    line  action
       1  loader       6  signal ready
       2  renderer    23  while 1 \{
       3  renderer    24  frames += 1  (now 1)
       4  renderer    25  yield
       5  renderer    23  while 1 \{
       6  renderer    24  frames += 1  (now 2)
       7  game         9  wait until frames >= 2
       8  game        10  reset ready
    game is frozen at line 11: wait ready

  """

const idle_pool_ending = """
    ... 177 more, which a replay shows ...
    renderer (background) can still run, at line 25: yield
    Counters: frames = 2, queued = 0, loaded = 0

  """

test "a freeze beside an idle pool is reported" {
  set_time_limit(120s)
  workers = List.filled_by(
    23,
    at => "  worker.{at + 1} (background) can still run, at line 16: while 1 \{\n",
  )
  expect run_on(idle_pool, "-n 2000 --reversals 0")
    == failed(idle_pool_opening + workers.join("") + idle_pool_ending)
}
