# Reviews

## 2027-01-08, of commit abca1cb

One bug was found, which is about speed. No wrong answer or panic was.

### Bug: a freeze in a game with an idle pool takes minutes, once it has over 64 threads

Run this with the default options:

    counter frames
    counter queued
    counter loaded
    event ready
    thread loader {
      signal ready
    }
    thread game {
      wait until frames >= 2
      reset ready
      wait ready
      queued = 3
      wait until loaded == 3
    }
    background thread worker * 200 {
      while 1 {
        wait until queued > 0
        queued -= 1
        loaded += 1
      }
    }
    background thread renderer {
      while 1 {
        frames += 1
        yield
      }
    }

**It should report the freeze at line 11 in seconds.** This is SPEC.md's own case, a loading freeze,
at a size that NOTES.md calls real: "a few hundred threads at most". NOTES.md excuses a script in
which "each step wakes a crowd", but here nothing writes `queued` in a trial that freezes. So no
worker ever has a reason to wake.

**It gives the right report after 3 minutes,** and prints nothing until then. On four cores:

| Script | Time |
|-|-|
| As above | 183 s |
| With 62 workers, which makes 65 threads | 61 s |
| With 61 workers | 0.02 s |
| With 200 workers, and `yield` in place of `wait until frames >= 2` | 1.8 s |

### For the owner to decide

These all follow README.md or NOTES.md, but could hurt a tester. Each was tried.

1. **A race with the last foreground step is missed, with exit 0.** If the game's last step is
   `freed = 1` and a background loop has `assert not freed`, no trial fails. With a `yield` after
   that step, 1,390 of 10,000 do. Freeing something on the way out is a common race, and the report
   gives no hint that it couldn't be tried.
2. **One mistake that's made in many places gives a cause for nearly every trial.** Each set of
   waiting lines is a cause of its own. Take 30 events, each with one thread that signals it and one
   that does `reset` and then `wait`, and add a background screen that yields for ever. That gives
   10,000 causes from 10,000 trials, in 738,309 lines and 87 s. Ten events give 1,023 causes.
3. **A long timeout is missed, with exit 0.** A poll that gives up after 8,000 tries passes, though
   its 24,000 steps are within the default 25,000. One of 7,000 tries was found with 7 seeds of 8.
   `--ignore-yields 30000` finds one of 9,000, but the report doesn't suggest that option.
4. **Some real freezes get no verdict, with exit 3.** One is a game that polls for a background
   loader that lost its wake-up. The report then says "No trial failed", though it also shows the
   loader as frozen. Another is a `wait` whose only `signal` is in a branch that's never taken.
5. **A code can be too long to replay.** With 7,000 counters set to the largest value, the system
   refuses the `replay` command line. That's unlikely to matter.

### What was tried

- **About 45,000 random scripts** were checked against a separate model, written from README.md.
  They had background threads, extreme numbers, `--set`, 0 to 255 reversals and step limits from 1
  to 3,000. Up to 12 codes from each report were replayed. Every step and value, the cause, the
  frozen threads, the counters and the first step of a freeze matched. Each script gave the same
  report on both engines.
- **Shortening** was compared across three seeds, on about 11,700 causes. Two came out far longer
  with some seeds: 2,104 steps against 15, and 1,616 against 7. README.md allows that.
- **The command line:** some 25 odd forms of `--set`, and the options at their limits. A script was
  read through a pipe and a link, and replayed with a byte-order mark, CR LF and tabs.
- **Size:** expressions of nearly 500 parts, 20,000 nested blocks, a cycle of 200 locks, a trillion
  steps, and the example games with up to 200 workers. README.md's times hold.
- **Output to a full disk** exits with 101 and a message if nothing failed. If a trial failed, it
  exits with 1 and doesn't say that the report was lost.
