#!/bin/sh
# Tries the built program at full size: many trials, a long run and the most threads.
set -eu

# Runs the program, and checks its exit code. Its output goes to the file `out`.
expect_exit() {
  expect_exit_within 0 "$@"
}

# Does the same, but stops the program after $1 seconds, unless that's 0.
expect_exit_within() {
  seconds=$1
  expected=$2
  shift 2
  code=0
  timeout "$seconds" "$PROGRAM" "$@" > out || code=$?
  [ "$code" = "$expected" ] || { echo "$*: exit code $code, not $expected"; exit 1; }
}

expect_line() {
  grep -qE -- "$1" out || { echo "no line matches '$1' in:"; head -c 2000 out; exit 1; }
}

first_code() {
  sed -n 's/^Replay code: //p' out | head -n 1
}

# Writes a script in which $1 threads each add 1 to a counter $2 times, with no lock.
write_race() {
  cat > race <<END
counter n
thread worker * $1 {
  repeat $2 {
    local seen = n
    n = seen + 1
  }
}
finally n == $1 * $2
END
}

# A million trials on real cores give the same report each time.
write_race 3 2
expect_exit 1 run race --trials 1000000
expect_line '^Ran 1,000,000 trials'
mv out first
expect_exit 1 run race --trials 1000000
cmp first out

# The code stays small, and replays every step, for a long run and for the most threads.
for size in "2 100000" "65536 1"; do
  set -- $size
  write_race "$1" "$2"
  expect_exit 1 run race --trials 40 --max-steps 1000000
  expect_line '^Replay code: [A-Z2-7]{1,48}$'
  expect_exit 1 replay race "$(first_code)"
  expect_line "^ *$(($1 * (3 * $2 + 1)))  worker"
  expect_line '^Result: failed assertion, at line 8$'
done

# A loop that polls for ever is skipped, however high the step limit is.
cat > spin <<END
counter frames
thread screen {
  while 1 {
    frames += 1
    yield
  }
}
END
expect_exit 3 run spin --trials 100 --max-steps 3000000000000
expect_line '^  Counters: frames = 1000000000000$'

# So is a long load that ends in a freeze, both in shortening and in the report.
cat > late <<END
event ready
thread game {
  repeat 100000000000 {
  }
  wait ready
}
thread screen {
  while 1 {
    yield
  }
}
END
expect_exit 1 run late --trials 100 --max-steps 3000000000000
expect_line 'took 3,000,000,000,000 steps, reduced here to 100,000,000,001.$'
expect_line '^  game is frozen at line 5: wait ready$'

# A freeze among the most threads has a code that fits on a command line, even if the screen's
# last step, $1, keeps it from being recognized.
write_freeze() {
  cat > freeze <<END
counter loaded
event ready
thread worker * 65534 {
  loaded += 1
}
thread game {
  wait ready
}
thread screen {
  while 1 {
    yield
  }
  $1
}
END
}

write_freeze 'yield'
expect_exit 1 run freeze --trials 10
expect_exit 1 replay freeze "$(first_code)"
expect_line '^  game is frozen at line 7: wait ready$'

write_freeze 'signal ready'
expect_exit 3 run freeze --trials 10
expect_exit 3 replay freeze "$(first_code)"
expect_line '^  game is blocked at line 7: wait ready$'

# A run ends with its foreground threads, even among the most threads, in any mix.
for size in "1 65535" "65535 1" "32768 32768"; do
  set -- $size
  printf '%s\n' 'counter n' 'event job' "thread game * $1 {" 'n += 1' '}' \
    "background thread worker * $2 {" 'wait job' '}' 'finally n == 0' > idle
  expect_exit 1 run idle --trials 10
  expect_line '^10 failed, from 1 cause.$'
  expect_exit 1 replay idle "$(first_code)"
  expect_line "^  Counters: n = $1$"
  [ "$(grep -c '(background) is blocked at line 7' out)" = "$2" ]
done

# A long load is skipped right up to its last step, and no further.
cat > long <<END
counter frames
thread game {
  repeat 100000000000 {
    yield
  }
}
background thread screen {
  while 1 {
    frames += 1
    yield
  }
}
finally frames < 99999000000
END
expect_exit 1 run long --trials 1 --ignore-yields 0 --max-steps 3000000000000
expect_line '^  Line 13 fails'
expect_line '^  screen \(background\) can still run'

# Thousands of counters can be set, which takes the plain engine, and a code carries them all.
seq 10000 | sed 's/.*/counter c& = 7/' > many
printf '%s\n' 'counter kept = 5' 'thread game {' 'c1 += 1' '}' 'finally c1 != 0' >> many
expect_exit 1 run many --trials 100 $(seq 10000 -1 1 | sed 's/.*/--set c&=-&/')
expect_line '^100 failed, from 1 cause.$'
values=$(seq 2 10000 | sed 's/.*/, c& = -&/' | tr -d '\n')
[ "$(sed -n 2p out)" = "Set c1 = -1$values." ]
expect_exit 1 replay many "$(first_code)"
[ "$(sed -n 1p out)" = "Set c1 = -1$values." ]
[ "$(grep '^  Counters' out)" = "  Counters: c1 = 0$values, kept = 5" ]

# Shortening takes about a second, even if each step wakes a crowd that then blocks again. $1
# names the script, and the rest are the crowd's steps.
expect_quick_failure() {
  crowd=$1
  shift
  printf '%s\n' 'counter n' 'lock m' 'event turn auto' 'thread first {' 'signal turn' '}' \
    'thread worker * 700 {' "$@" '}' 'finally n == 0' > "$crowd"
  expect_exit_within 12 1 run "$crowd" --trials 1 --seed 2
}

expect_quick_failure counter_crowd 'n += 1' 'wait until n == 700'
expect_quick_failure lock_crowd 'acquire m' 'yield' 'n += 1' 'release m'
expect_quick_failure event_crowd 'wait turn' 'yield' 'n += 1' 'signal turn'

# A freeze takes a few seconds, though 200 workers wait for a job while the frames are counted.
cat > pool <<END
counter frames
counter queued
counter loaded
event ready
thread loader {
  signal ready
}
thread game {
  wait until frames >= 2
  reset ready
  wait ready
  queued = 3
  wait until loaded == 3
}
background thread worker * 200 {
  while 1 {
    wait until queued > 0
    queued -= 1
    loaded += 1
  }
}
background thread renderer {
  while 1 {
    frames += 1
    yield
  }
}
END
expect_exit_within 40 1 run pool
expect_line '^Cause 1: freeze while other threads run, at line 11$'

# Output that's lost gives a message and 101, whatever the verdict and however much there was.
printf '%s\n' 'counter turns' 'counter is_ok = 1' 'thread game {' 'while turns {' 'turns -= 1' \
  '}' 'assert is_ok' '}' > verdicts

expect_lost() {
  code=0
  "$PROGRAM" "$@" > /dev/full 2> out || code=$?
  [ "$code" = 101 ] || { echo "$* to a full disk: exit code $code, not 101"; exit 1; }
  [ "$(cat out)" = "The program couldn't write its standard output." ]
}

expect_lost run verdicts
for set in is_ok=0 turns=-1; do
  "$PROGRAM" run verdicts --set $set > out || true
  replay_code=$(first_code)
  expect_lost run verdicts --set $set
  expect_lost replay verdicts "$replay_code"
done

# A reader that stops early gets no message, and the exit code isn't a verdict. One that's only slow
# gets all 100,000 steps.
replay_long() { "$PROGRAM" replay verdicts "$replay_code" 2> errors || echo $? > status; }
replay_long | head -n 1 > out
[ "$(cat status errors)" = 141 ]
replay_long | { sleep 3; cat; } > out
[ "$(cat status errors)" = 3 ]
expect_line '^Result: cut off with no verdict$'

# Nor does a reader that's gone before a short report is written, even if SIGPIPE is ignored.
{
  trap '' PIPE
  while echo 2> /dev/null; do :; done
  "$PROGRAM" run verdicts --set is_ok=0 2> errors || echo $? > status
} | true
[ "$(cat status errors)" = 141 ]
