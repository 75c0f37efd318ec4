# Reviews

## 2027-01-08, of commit abca1cb

One bug was found, which is about speed. No wrong answer or panic was.

### Bug: a freeze in a game with an idle pool takes minutes, once it has over 64 threads

Run this with the default options:

    counter frames
    counter queued
    counter loaded
    event ready
    thread loader {
      signal ready
    }
    thread game {
      wait until frames >= 2
      reset ready
      wait ready
      queued = 3
      wait until loaded == 3
    }
    background thread worker * 200 {
      while 1 {
        wait until queued > 0
        queued -= 1
        loaded += 1
      }
    }
    background thread renderer {
      while 1 {
        frames += 1
        yield
      }
    }

**It should report the freeze at line 11 in seconds.** This is SPEC.md's own case, a loading freeze,
at a size that NOTES.md calls real: "a few hundred threads at most". NOTES.md excuses a script in
which "each step wakes a crowd", but here nothing writes `queued` in a trial that freezes. So no
worker ever has a reason to wake.

**It gives the right report after 3 minutes,** and prints nothing until then. On four cores:

| Script | Time |
|-|-|
| As above | 183 s |
| With 62 workers, which makes 65 threads | 61 s |
| With 61 workers | 0.02 s |
| With 200 workers, and `yield` in place of `wait until frames >= 2` | 1.8 s |

### For the owner to decide

These all follow README.md or NOTES.md, but could hurt a tester. Each was tried.

1. **A race with the last foreground step is missed, with exit 0.** If the game's last step is
   `freed = 1` and a background loop has `assert not freed`, no trial fails. With a `yield` after
   that step, 1,390 of 10,000 do. Freeing something on the way out is a common race, and the report
   gives no hint that it couldn't be tried.
2. **One mistake that's made in many places gives a cause for nearly every trial.** Each set of
   waiting lines is a cause of its own. Take 30 events, each with one thread that signals it and one
   that does `reset` and then `wait`, and add a background screen that yields for ever. That gives
   10,000 causes from 10,000 trials, in 738,309 lines and 87 s. Ten events give 1,023 causes.
3. **A long timeout is missed, with exit 0.** A poll that gives up after 8,000 tries passes, though
   its 24,000 steps are within the default 25,000. One of 7,000 tries was found with 7 seeds of 8.
   `--ignore-yields 30000` finds one of 9,000, but the report doesn't suggest that option.
4. **Some real freezes get no verdict, with exit 3.** One is a game that polls for a background
   loader that lost its wake-up. The report then says "No trial failed", though it also shows the
   loader as frozen. Another is a `wait` whose only `signal` is in a branch that's never taken.
5. **A code can be too long to replay.** With 7,000 counters set to the largest value, the system
   refuses the `replay` command line. That's unlikely to matter.

### What was tried

- **About 45,000 random scripts** were checked against a separate model, written from README.md.
  They had background threads, extreme numbers, `--set`, 0 to 255 reversals and step limits from 1
  to 3,000. Up to 12 codes from each report were replayed. Every step and value, the cause, the
  frozen threads, the counters and the first step of a freeze matched. Each script gave the same
  report on both engines.
- **Shortening** was compared across three seeds, on about 11,700 causes. Two came out far longer
  with some seeds: 2,104 steps against 15, and 1,616 against 7. README.md allows that.
- **The command line:** some 25 odd forms of `--set`, and the options at their limits. A script was
  read through a pipe and a link, and replayed with a byte-order mark, CR LF and tabs.
- **Size:** expressions of nearly 500 parts, 20,000 nested blocks, a cycle of 200 locks, a trillion
  steps, and the example games with up to 200 workers. README.md's times hold.
- **Output to a full disk** exits with 101 and a message if nothing failed. If a trial failed, it
  exits with 1 and doesn't say that the report was lost.

## 2027-01-08, second review, of commit 5f32dd2

The code is the same as in the review above. One more bug was found: a kind of race that no number
of trials finds. No panic or false failure was.

### Bug: a race is never found if a thread's first step has to come after it

Run this with any options:

    counter loaded
    counter done
    thread loader * 2 {
      local seen = loaded
      loaded = seen + 1
      done += 1
    }
    thread screen {
      if done == 2 {
        assert loaded == 2
      }
    }

**It should report the failed assertion at line 10, and exit with 1.** This is README.md's own lost
update, and it takes 8 steps: both loaders read 0 and finish, and then the screen looks. The program
agrees that this can happen. A code that I wrote by hand for that schedule, which has one reversal,
replays to that failure: `BAAAAAIAAEAAAAAAAABAAAGRGJJ4A`.

**It prints "No trial failed", and exits with 0.**

| Script | Trials | Failed |
|-|-|-|
| As above | 100,000,000 | 0 |
| As above, with `--reversals` of 1, 2, 3, 5, 10, 20 and 255, and seeds 1 to 3 | 3,000,000 each | 0 |
| With `local unused = 0` as the screen's first line | 10,000 | 113 |

The report does say that trials only sample the schedules, but this isn't bad luck. SPEC.md asks for
probabilistic concurrency testing, whose point is that a race this shallow has a fair chance in each
trial. README.md says that deeper races need more reversals, and neither it nor NOTES.md names this
limit. A line that does nothing shouldn't decide whether a race can be found.

Deadlocks are missed in the same way. Of 33,441 small random scripts, 15 had a failure that 300,000
trials with up to 20 reversals didn't find. In all 15, every failure was found once each thread
began with a line that does nothing.

### For the owner to decide

These follow README.md or NOTES.md, but could hurt a tester. Each was tried.

1. **A healthy game can exit with 3, though it has no loop that lacks a wait or a `yield`.** Two
   background threads that wake each other for ever, with `signal` and `wait` on two `auto` events,
   starve a game of three steps in 3,123 of 10,000 trials. A billion steps don't help. A renderer
   that yields only while it holds a lock starves a game that needs that lock in 1,219. The report
   blames a freeze, a polling loop or the step limit, and doesn't mention starving.
2. **Only a trial's first false `finally` is reported.** If one always fails, a lost update that a
   later one checks for isn't listed until the first is mended.

### What was tried

- **What the trials miss.** The 33,441 scripts were searched by a separate model, which covered
  every schedule for 25,314 of them. In those, each reported cause other than a freeze was real.
  Apart from the bug, every failure of under 40 steps was found, though 29 scripts needed more than
  the default trials and reversals. Of some 20,800 causes, 73 weren't shortened to the fewest steps.
- **Reports against replays,** at the default step limit and with pools of up to 70 copies: 14,867
  codes from 13,849 scripts. Every row, count of omitted rows, thread and counter matched.
- **Step limits up to the largest number,** with extreme counters and `repeat` counts. About 6,000
  scripts ended with no panic. Another 1,829 were stopped after half a second, so they say nothing.
- **Reading:** about 10,000 expressions with few parentheses and names like `order` and `note`,
  against Python's precedence; 15,000 damaged copies of the examples; UTF-16 and Latin-1 files; and
  1,779 codes with one character wrong, added or missing, which were all refused.
- **Speed** at the default options: a chain of 200 events, a cycle of 200 locks beside a screen, 200
  workers queued behind a frozen holder, and scripts with 200 to 300 causes. None took over 8 s.
