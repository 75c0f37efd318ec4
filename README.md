# provoke

Some bugs in a game show only when its threads happen to run in an unlucky order. A tester sees the
loading screen freeze once, and then nobody can make it happen again. Such a bug is called a *race*.

provoke is a command that looks for races. You describe the game's threads in a short script, and it
runs them in thousands of different orders. For each failure that it finds, it prints a short list
of the steps that lead there, and a code that lets anyone repeat exactly those steps.

## A first run

Build the program with `stet build`, which writes tmp/main. Run all of these commands from the top
of the project.

In this script, two players each add 1 to a shared score, so it should end at 2:

    $ cat examples/lost_update.threads
    # Each line is atomic, so an increment that can race is written as a read and a write.
    counter score

    thread player * 2 {
      local seen = score
      score = seen + 1
    }

    finally score == 2

A `counter` is a number that all threads share, and a `local` belongs to one thread. Each line in a
thread is one *step*. A step is *atomic*, which means that other threads can run before or after it,
but never in the middle. The `finally` line says what has to be true at the end.

The `run` command looks for a failure, and prints a report:

    $ tmp/main run examples/lost_update.threads
    Ran 10,000 trials with seed 1, and up to 3 reversals in each.
    4,238 failed, from 1 cause.

    Cause 1: failed assertion, at line 9
    Seen in 4,238 trials. The shortest took 4 steps.
    Replay code: AQAAAAIBAAAAAOFDV5SA
      step  thread    line  action
         1  player.1     5  local seen = score  (now 0)
         2  player.2     5  local seen = score  (now 0)
         3  player.2     6  score = seen + 1  (now 1)
         4  player.1     6  score = seen + 1  (now 1)
      Line 9 fails: finally score == 2
      Counters: score = 1

Both players read 0 before either of them wrote, so a point was lost. That's called a *lost update*.
The report uses these terms:

- A *trial* is one run of the script. It gives the threads random priorities, and always runs the
  highest thread that can take a step. The resulting order of steps is its *schedule*.
- A *reversal* interrupts the running thread at a random step, by lowering its priority.
- The *seed* decides the random choices, so the same command always prints the same report.
- A *cause* is a kind of failure at certain lines. Failed trials are grouped by cause, and one
  schedule of each is *shortened*, by removing steps that the failure doesn't need.
- A *replay code* stores that shortened schedule.

Put the script and the code in your bug report. The `replay` command then shows the same failure to
whoever reads it:

    $ tmp/main replay examples/lost_update.threads AQAAAAIBAAAAAOFDV5SA
      step  thread    line  action
         1  player.1     5  local seen = score  (now 0)
         2  player.2     5  local seen = score  (now 0)
         3  player.2     6  score = seen + 1  (now 1)
         4  player.1     6  score = seen + 1  (now 1)
      Line 9 fails: finally score == 2
      Counters: score = 1
    Result: failed assertion, at line 9

A replay prints every step, while a report leaves out parts of a long schedule. For a larger
example, run examples/loading.threads, which hangs while it loads for two different reasons.
examples/loading_fixed.threads mends both.

When nothing fails, the report says how many trials ran. **That doesn't mean that the game is
safe,** since the trials only sample the possible schedules.

## Scripts

**Each line in a thread is one atomic step,** so write an update that can race as a read and a
write. Declare a name before you use it. `#` starts a comment. A thread is *blocked* while its next
step has to wait.

| Declaration | Meaning |
|-|-|
| `counter NAME`, `counter NAME = 5` | A shared 64-bit integer, which starts at 0 by default |
| `lock NAME` | A lock that one thread can hold at a time. Acquiring it twice is a deadlock (see below) |
| `event NAME`, `event NAME auto` | A flag that threads can wait for, which starts unsignaled. A wait resets an `auto` one |
| `thread NAME {`, `thread NAME * 4 {` | A thread, or several copies of one, up to the matching `}` |
| `background thread NAME {`, also with `* 4` | A thread that needn't finish. The others are *foreground* threads, and a script needs one |
| `finally CONDITION` | An assertion that's checked once every foreground thread has finished |

| Step | Meaning |
|-|-|
| `x = VALUE`, `x += VALUE`, `x -= VALUE` | Changes a counter or a local |
| `local x = VALUE` | Declares and sets a variable that belongs to this thread |
| `acquire LOCK`, `release LOCK` | `acquire` blocks while the lock is held |
| `signal EVENT`, `reset EVENT`, `wait EVENT` | `wait` blocks while the event isn't signaled |
| `wait until CONDITION` | Blocks while the condition is false |
| `assert CONDITION` | Fails if the condition is false |
| `yield` | Gives the other threads a chance. Put one, outside any locks, in each loop that *polls*, or keeps testing for a change |
| `if CONDITION {`, `} else {`, `while CONDITION {`, `repeat 10 {` | Each test is a step |

Expressions have `+ - * / %`, `== != < <= > >=`, `and`, `or`, `not` and parentheses. Any number but
0 is true.

A trial fails if any of these happens:

- An `assert` or a `finally` is false.
- There's a *deadlock*. Either threads wait for each other's locks, which is a *cycle of locks*, or
  a foreground thread is blocked and no thread can run.
- There's a *freeze*, in which other threads go on but a foreground thread can never run again.
- A thread releases a lock that it doesn't hold.
- A number overflows, or is divided by zero.

A trial that reaches the step limit, `--max-steps`, is *cut off*. Unless that's a freeze, it has
*no verdict*: it has neither passed nor failed.

### Background threads

A game's renderer, audio and idle workers never end, so declare them as background threads:

    counter queued
    counter loaded
    counter frames

    thread game {
      queued = 3
      wait until loaded == 3
    }

    background thread loader {
      while 1 {
        wait until queued > 0
        queued -= 1
        loaded += 1
      }
    }

    background thread renderer {
      while 1 {
        frames += 1
        yield
      }
    }

    finally queued == 0

examples/engine.threads is a whole level load in such a game. Without its cache lock, about 2 trials
in 100 find a lost update.

Background threads are scheduled like any others, and may finish. Their false assertions, bad
releases, arithmetic errors and cycles of locks are failures too. But a trial or replay ends at the
step that finishes its last foreground thread. Every `finally` is checked right then, wherever the
background threads stand and whatever locks they hold.

Waiting is normal for a background thread. So apart from a cycle of locks, a deadlock or a freeze
needs a *stuck* foreground thread. In a deadlock that's a blocked one, and in a freeze it's a
*frozen* one, which can never run again (see "Freezes"). To find the cause's lines, start from each
of those. While it's queued for a lock that a stuck thread holds, move on to that holder, background
or not. The thread where you stop is to blame, and no other is.

There are three limits:

- **A foreground thread that polls gets no verdict when a background thread loses its wake-up,** by
  missing the signal that it waits for. So it should use `wait until`. The cut-off does show the
  background thread as frozen.
- **Nothing runs after the last foreground step,** so a race with that step needs another step after
  it, such as a `yield`.
- **A loop can starve a healthy game, even if it waits or yields.** The highest thread that can run
  always does, so two threads that wake each other can keep the game from running, and one that
  yields only while it holds a lock can keep the game from that lock. Those trials are cut off with
  no verdict, at any `--max-steps`. Give the loop a `yield` outside all of its locks. If several
  loops yield while they hold the same lock, move those yields out too.

### Freezes

A trial or replay that would be cut off fails as a freeze if a foreground thread is frozen, as when
a wake-up is lost while a loading screen polls. All threads count in deciding who is alive.

- A thread can *reach* every step on any path from its next one, taking each `if`, `while` and
  `repeat` either way.
- A thread is *alive* if it can run, or if an alive thread can reach a step that might release it.
  That's a `signal` of its event, its lock's `release` by the holder, or an assignment to a counter
  that its `wait until` names.
- Every other blocked thread is *frozen*, including threads that could only release each other.

The cause is "freeze while other threads run", at the lines where the threads to blame wait. Its
schedule stops at the first step where that cause holds, and "The shortest took" gives the step
limit.

**A freeze isn't recognized if the stuck thread itself polls, or if a running loop has a step that
might release it and never does.** Those trials are cut off with no verdict.

## Options and exit codes

| Option of `run` | Default | Meaning |
|-|-|-|
| `-n`, `--trials` | 10000 | How many schedules to try |
| `--reversals` | 3 | The most reversals in one trial, up to 255. A race that takes more switches between threads needs more |
| `--max-steps` | 100000 | A trial is cut off after this many steps. It has no verdict unless a foreground thread is frozen |
| `--ignore-yields` | See below | The most steps for which a trial ignores yields. 0 means never |
| `--seed` | 1 | Another seed tries other schedules |
| `--set NAME=VALUE` | As declared | Starts a counter at VALUE in every trial. Repeat it for other counters |

`replay` has no options. Both commands use these exit codes:

| Exit code | Meaning |
|-|-|
| 0 | Nothing failed, and nothing was cut off |
| 1 | A trial or the replay failed |
| 2 | The script, an option or the replay code was bad input |
| 3 | Nothing failed, but a trial or the replay was cut off |
| 101 | The output couldn't be written, as on a full disk. This overrides any verdict, and comes with a message on standard error |
| 141 | The output's reader closed the pipe early. There's no message |

### Setting counters

With `--set jobs=16 --set use_lock=0`, the report's second line is `Set jobs = 16, use_lock = 0.`,
in the order that the script declares them. VALUE is any 64-bit number in decimal digits, perhaps
after a minus sign. Any other value, a name that isn't a counter, or one that's set twice is bad
input. The report's codes carry the values, so replay one with just the unedited script.

### Ignoring yields

A real system may return from a `yield` at once, so half of the trials ignore yields in their first
steps. By default that's for up to 25,000 steps, or the length of a usual trial if that's longer and
within 100,000. A lower `--max-steps` shrinks that, but a higher one doesn't add to it.

- **Raise `--ignore-yields`** to find a timeout that ends more steps into the run than that. Some
  trials go all the way to it, so keep `--max-steps` high enough for the game to finish afterward.
- **Lower it,** or raise `--max-steps`, if a healthy game is cut off because work piles up while a
  thread polls. A timeout that takes more steps than you allow may then be missed.

## How it works

Random priorities with a few reversals are known as probabilistic concurrency testing. By default,
about a quarter of the trials are *probes* for the short races that this would miss. A probe may
start threads below the priorities that others drop to, so that they begin only after a race. Half
of the probes also keep their reversals within the first 32 steps, however long the run is.
src/mix.stet has every kind of trial, and how often each comes.

A schedule is stored as an order of priority in which a thread may appear several times, each with a
budget of steps (src/schedule.stet). Shortening edits that list, and a replay code holds it, so a
code stays small however long the run is. Threads whose priorities don't matter are put in the
script's order, which a code stores as one series (src/regroup.stet). So a large *pool*, or set of
copies of a thread, adds little to it.

Two *engines* can run a script, and they take exactly the same steps. The *plain* one
(src/scheduler.stet) runs every replay. Trials, shortening and reports use the *fast* one
(src/runner.stet), which compiles the script and skips most of its loops' passes:

- Between reversals, the threads soon settle into a cycle (src/skipper.stet).
- One pass of it shows which numbers change steadily, and for how many passes each comparison keeps
  its answer (src/forecast.stet). Those passes are taken at once.
- Only numbers with no such pattern, like a checksum, are worked out for each pass
  (src/residue.stet).

A script with more than 64 threads, about 1,000 variables and constants, or 65,536 instructions uses
the plain engine throughout. Each copy of a thread counts separately. That engine skips nothing, so
10,000 trials that freeze take a few seconds. But a write to a counter wakes only the threads whose
`wait until` names it (src/watches.stet), so an idle pool adds little more.

bench/ has a level load with 13 threads and some 6,000 steps a trial. These times are on four cores,
and the program needs under 3 MB for each.

| Script | Trials | Time |
|-|-|-|
| bench/level.threads | 100,000 | 0.5 s |
| bench/lock_cycle.threads, including its shortening | 100,000 | 0.5 s |
| bench/lost_wakeup.threads, where 3 trials in 10 freeze, including its shortening | 10,000 | 0.1 s |
| examples/loading_fixed.threads | 3,000,000 | 0.5 s |

A load whose branches follow no pattern can't be skipped, and takes about three times as long.

## What's proved, and what's only tested

What's *proved* has been shown to hold for every input, by `stet prove`. What's only *tested* has
been tried on examples and on random input, by `stet test --scripts`.

The proofs start from a parsed script and end at what a report contains. **Reading the script and
the options, all that's printed, and which exit code a verdict gets are only tested.** The proofs
don't rule out a panic or a hang, or say that the trials will find a failure.

### Proved

- **A blocked thread never runs.** Every trial, replay and run of a shortening, on either engine,
  ends in a state that the script can reach in that many steps, with none from a thread that's
  finished or blocked. That includes skipped steps, so a skip never passes over a false assertion,
  a bad release or an arithmetic error.
- **No step is taken after the last foreground thread finishes,** in any of those runs.
- **Every trial ended as it's said to have.** It passed only if all its foreground threads finished
  and every `finally` then held. A failure has the right kind and lines: a cycle of locks is a real
  one, and in any other deadlock no thread of the script can run. That a trial never runs on past a
  cycle of locks is only tested.
- **A run that's cut off is a freeze just when a foreground thread is frozen,** by the rule under
  "Freezes", and its cause has just the lines that the rule gives.
- **A frozen thread never takes another step,** whichever steps follow.
- **A freeze, or a deadlock with no thread able to run, has a frozen foreground thread and names a
  line** in every report and replay (src/blame.stet).
- **Every trial starts with the values that were set,** and with every other counter as declared.
  Once a `--set` has been read as NAME=VALUE, it's refused just when NAME isn't a counter or is set
  twice.
- **No trial is planned to ignore yields for more steps than `--ignore-yields`,** or without it for
  more than 100,000. That a trial follows its plan is only tested.
- **The engines agree on every schedule:** on the outcome, the number of steps, and how many each
  place in the order of priority took.
- **Shortening keeps the cause, and adds no steps.** That it removes any is only tested. It usually
  finds the fewest steps, but doesn't promise to.
- **A code brings back its failure.** Each code in a report is accepted for that script. It decodes
  to exactly the values that were set and the shortened schedule, which ends in the code's cause. A
  cut-off's code is accepted too. Even a forged code can name only the script's own threads and
  counters.
- **Every trial is counted.** Trials run in batches, and each batch counts them under the ways that
  they ended. Merging batches keeps those counts, and they add up to the number asked for. The
  report has every cause with its count. It's a pass just when every trial passed, and a failure
  just when one failed.
- **An exit code of 0, 1 or 3 means that all of the output was written.** It's only given once the
  system has accepted a flush, and nothing is printed after that. The message and exit code for
  lost output are only tested.
- **On the plain engine,** a thread's step never takes another thread's lock or moves another thread
  on, a cycle of locks is noticed at the step that closes it, and starting a new run doesn't
  allocate memory for the threads, counters, locks and events (src/kernel.stet).

The rules that a frozen thread never runs and that a freeze or deadlock names a line assume a
well-formed script (src/form.stet): each thread keeps to its own steps and locals, every counter in
a `wait until` is marked as waited for, and there are at most 65,536 threads. That the parser makes
only such scripts is only tested.

The proofs start from four definitions, which have to be read: what a step does (src/world.stet),
when a thread is blocked and how a run ends (src/endings.stet), when one is alive (src/alive.stet),
and which thread a schedule runs next (src/race.stet). For the fast engine, src/moves.stet says what
its instructions mean, and src/faithful.stet, src/sound.stet and src/order.stet tie them to those.

### Checked at run time

- The fast engine's compiler isn't proved. Its code for each script goes through a checker that is
  (src/validate.stet), and a script whose code is refused runs on the plain engine.
- It isn't proved that the schedule recorded for a trial repeats that trial. So the trial that each
  cause is reduced from is run again from its schedule, and the program stops unless it ends in the
  same cause.
- It also stops if a trial is cut off before the step limit, or if the schedule in a cut-off's code
  isn't cut off at that limit.

### Only tested

Besides the gaps that are named above, it's only tested that:

- the right threads are read as background ones, and the right ones are printed as frozen
- the rows in a report or a replay are the steps of its code
- a code is small, and is refused if it's mistyped or the script has changed
- a cut-off's code leaves its threads as its trial did
- a freeze's schedule stops at the first step where its cause holds
- the plans are random as described, and both engines follow them alike
- every order of a few steps gets tried, wherever its switches fall
- a `--max-steps` above the default doesn't have yields ignored for longer
- the same command prints the same report
- idle threads add little time
- the checker accepts the compiler's code, so that the fast engine is used

The engines are compared on random games, on random scripts with arithmetic and long loops, and on
the load in bench/. The scheduler, trials, freezes and shortening are compared with a slow model on
random games, and with an exhaustive search of small ones (src/model.tests). Reports and replays
with `--set` are compared with those of the same random script, edited to declare those values. The
tests of whole commands are in src/main.tests and src/end_to_end/, and test/run.sh tries the built
program at full size.
