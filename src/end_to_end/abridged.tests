// Reports that leave out some of a schedule's steps, or some of its threads.
import server/scenarios
import ./tool { failed, run_on }

with scenarios

const long_load = """
  counter loaded
  counter shown
  thread loader \{
    repeat 30 \{
      loaded += 1
    }
  }
  thread screen \{
    wait until loaded == 30
    assert shown
  }
  """

const long_load_report = """
  Ran 100 trials with seed 1, and up to 3 reversals in each.
  100 failed, from 1 cause.

  Cause 1: failed assertion, at line 10
  Seen in 100 trials. The shortest took 62 steps.
  Replay code: HYAACAAAAAAAAUZZBKMA
    step  thread  line  action
       1  loader     4  repeat 30 \{
       2  loader     5  loaded += 1  (now 1)
       3  loader     4  repeat 30 \{
       4  loader     5  loaded += 1  (now 2)
    ... 52 more, which a replay shows ...
      57  loader     4  repeat 30 \{
      58  loader     5  loaded += 1  (now 29)
      59  loader     4  repeat 30 \{
      60  loader     5  loaded += 1  (now 30)
      61  screen     9  wait until loaded == 30
      62  screen    10  assert shown
    Line 10 fails: assert shown
    Counters: loaded = 30, shown = 0

  """

test "a report leaves out the middle of a long turn" {
  expect run_on(long_load, "-n 100") == failed(long_load_report)
}

const loading: Str = embed "../../examples/loading.threads"

const loading_report = """
  Ran 10,000 trials with seed 1, and up to 3 reversals in each.
  361 failed, from 2 causes.

  Cause 1: deadlock with no thread able to run, at line 37
  Seen in 195 trials. The shortest took 63 steps.
  Replay code: H4AAEAIAAAAAEH6JRADA
    step  thread    line  action
       1  game        35  if loaded < 3 \{
       2  loader      10  repeat 3 \{
       3  loader      11  acquire cache
       4  loader      12  acquire gpu
       5  loader      13  loaded += 1  (now 1)
    ... 12 more, which a replay shows ...
      18  loader      14  release gpu
      19  loader      15  release cache
      20  loader      10  repeat 3 \{
      21  loader      17  if sleeping \{
      22  renderer    23  repeat 8 \{
      23  renderer    24  acquire gpu
      24  renderer    25  if loaded == 2 \{
      25  renderer    29  frames += 1  (now 1)
    ... 33 more, which a replay shows ...
      59  renderer    25  if loaded == 2 \{
      60  renderer    29  frames += 1  (now 8)
      61  renderer    30  release gpu
      62  renderer    23  repeat 8 \{
      63  game        36  sleeping = 1  (now 1)
    game is blocked at line 37: wait wake
    Counters: loaded = 3, sleeping = 1, frames = 8

  Cause 2: deadlock on a cycle of locks, at lines 12, 26
  Seen in 166 trials. The shortest took 17 steps.
  Replay code: CEAAADQBOUDU4EI
    step  thread    line  action
       1  loader      10  repeat 3 \{
       2  loader      11  acquire cache
       3  loader      12  acquire gpu
       4  loader      13  loaded += 1  (now 1)
       5  loader      14  release gpu
       6  loader      15  release cache
       7  loader      10  repeat 3 \{
       8  loader      11  acquire cache
       9  loader      12  acquire gpu
      10  loader      13  loaded += 1  (now 2)
      11  loader      14  release gpu
      12  loader      15  release cache
      13  loader      10  repeat 3 \{
      14  loader      11  acquire cache
      15  renderer    23  repeat 8 \{
      16  renderer    24  acquire gpu
      17  renderer    25  if loaded == 2 \{
    loader is blocked at line 12: acquire gpu  (held by renderer)
    renderer is blocked at line 26: acquire cache  (held by loader)
    game can still run, at line 35: if loaded < 3 \{
    Counters: loaded = 2, sleeping = 0, frames = 0

  """

test "the commonest cause comes first, and each shows the steps around its switches" {
  expect run_on(loading) == failed(loading_report)
}

const crowd = """
  counter n
  counter last
  counter ready
  counter q
  counter f
  thread t0 * 93 \{
    if not ready \{
      n += 1
    }
  }
  background thread t1 * 88 \{
    repeat 50 \{
      f += 1
      yield
    }
    ready = 1
  }
  background thread idle * 200 \{
    wait until q
  }
  thread r \{
    repeat 100 \{
      f += 1
    }
    wait until f
  }
  finally last == 1
  """

const crowd_opening = """
  Ran 20 trials with seed 1, and up to 0 reversals in each.
  20 failed, from 1 cause.

  Cause 1: failed assertion, at line 27
  Seen in 20 trials. The shortest took 643 steps, reduced here to 388.
  Replay code: QQBQAAAALT6QEAAALWLGJUY
    step  thread  line  action
       1  t0.1       7  if not ready \{
       2  t0.1       8  n += 1  (now 1)
       3  t0.2       7  if not ready \{
       4  t0.2       8  n += 1  (now 2)
       5  t0.3       7  if not ready \{
       6  t0.3       8  n += 1  (now 3)
       7  t0.4       7  if not ready \{
       8  t0.4       8  n += 1  (now 4)
       9  t0.5       7  if not ready \{
      10  t0.5       8  n += 1  (now 5)
      11  t0.6       7  if not ready \{
      12  t0.6       8  n += 1  (now 6)
      13  t0.7       7  if not ready \{
      14  t0.7       8  n += 1  (now 7)
      15  t0.8       7  if not ready \{
      16  t0.8       8  n += 1  (now 8)
      17  t0.9       7  if not ready \{
      18  t0.9       8  n += 1  (now 9)
    ... 152 more, which a replay shows ...
     171  t0.86      7  if not ready \{
     172  t0.86      8  n += 1  (now 86)
     173  t0.87      7  if not ready \{
     174  t0.87      8  n += 1  (now 87)
     175  t0.88      7  if not ready \{
     176  t0.88      8  n += 1  (now 88)
     177  t0.89      7  if not ready \{
     178  t0.89      8  n += 1  (now 89)
     179  t0.90      7  if not ready \{
     180  t0.90      8  n += 1  (now 90)
     181  t0.91      7  if not ready \{
     182  t0.91      8  n += 1  (now 91)
     183  t0.92      7  if not ready \{
     184  t0.92      8  n += 1  (now 92)
     185  t0.93      7  if not ready \{
     186  t0.93      8  n += 1  (now 93)
     187  r         22  repeat 100 \{
     188  r         23  f += 1  (now 1)
     189  r         22  repeat 100 \{
     190  r         23  f += 1  (now 2)
    ... 194 more, which a replay shows ...
     385  r         22  repeat 100 \{
     386  r         23  f += 1  (now 100)
     387  r         22  repeat 100 \{
     388  r         25  wait until f
    Line 27 fails: finally last == 1

  """

const crowd_ending = """
    ... 64 more, which a replay shows ...
    idle.1 (background) is blocked at line 19: wait until q
    ... 199 more, which a replay shows ...
    Counters: n = 93, last = 0, ready = 0, q = 0, f = 100

  """

test "a crowd's report shows its first and last switches, and only some of its threads" {
  listed =
    List.filled_by(24, at => "  t1.{at + 1} (background) can still run, at line 12: repeat 50 \{\n")
  expect run_on(crowd, "-n 20 --reversals 0 --max-steps 3000")
    == failed(crowd_opening + listed.join("") + crowd_ending)
}
