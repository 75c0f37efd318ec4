# Notes

## Rules that must always hold
1. A replay code shows me exactly the steps and the failure that it was printed with, even for a
   freeze or a run with `--set`. If I mistype it or the script has changed, it's refused.
2. A shortened schedule ends in the same cause as the trial that it came from, whether that's a
   failed assertion, a deadlock or a freeze, and is never longer.
3. A blocked thread never runs, whether in a trial, while shortening or in a replay.
4. Every failure that I'm shown can really happen. Apart from a cycle of locks, I'm shown a deadlock
   or freeze only if a foreground thread can never take another step, and its cause always names a
   line. Threads that were merely left out of a schedule aren't a deadlock.
5. A thread that I'm told is frozen can never take another step, under any schedule.
6. Every failed trial is counted under its cause. That includes each one that stops with a frozen
   foreground thread, whatever other trials were cut off.
7. The same command prints the same report.
8. When nothing fails, I'm told how many trials ran, and never that my program is safe.
9. A trial passes only if every foreground thread finished and every `finally` then held, and no
   step is ever taken after the last of them finishes.
10. A `--set` is never silently ignored. Either it's refused, or it's shown in the report and every
    trial starts with that value. Every other counter starts as the script declares it.
11. A failure that takes few steps and few switches between threads has a fair chance in the trials,
    wherever in its threads those switches fall.
12. Threads that sit idle, waiting on counters that nobody writes, add little to a run's time. This
    allows for the change of engine above 64 threads, idle ones included. A freeze may then take a
    few seconds to report, and longer with a higher `--max-steps`.
13. An exit code of 0, 1 or 3 means that all of the output was written.

## Other rules that a user would notice
- The trials take turns at planning 0, 1, 2 and so on up to `--reversals` reversals, spread over the
  length of the earlier trials. Probes take 3 in 4 of the turns at 0 reversals, and 1 in 16 of the
  others, and each plans the most reversals. There are none with `--reversals 0`.
- A reversal never raises a thread.
- A thread that yields waits until no other can run, or until the next reversal.
- A trial that ignores yields does so up to a random step. That's within the length of the earlier
  trials, or in some within a quarter of `--max-steps`. For this, a `--max-steps` above the default
  counts as the default, and an earlier trial that's longer than the default doesn't count. With
  `--ignore-yields`, a quarter of those trials ignore them for just that many steps.
- A cycle of locks fails at once. Any other deadlock fails only once no thread can run, so its
  schedule includes the other threads' work, and a thread that never ends turns it into a freeze
  or a cut-off.
- Only a trial or replay that would be cut off is a freeze. One that ends in another failure keeps
  that cause, even if a thread was frozen by then.
- A foreground thread may be empty. If they all are, every run ends at its start.
- `background` can be used as a name.
- A list of unfinished threads marks the background ones, but rows of steps and "held by" don't. A
  frozen one is called frozen in a freeze and in a cut-off with no verdict, and otherwise blocked.
  They're listed once the foreground threads have finished too, after any `finally` that fails.
- A freeze's trials all ran to the step limit, so it's reduced from the earliest of them. Its
  schedule has no steps if the cause holds from the start.
- A waiter can miss a `signal` that's reset before it runs, since it may not have begun to wait.
- Finishing with a lock held isn't itself a failure.
- Real scripts have a few hundred threads at most, so larger ones may be slow. If each step wakes a
  crowd, a trial's time grows with the square of the threads. A replay is run one step at a time.
- Causes are listed from the commonest to the rarest, each reduced from its shortest trial.
- In shortening, fewer steps matter more than a smaller code. It gives up after a fixed amount of
  work, which doesn't depend on the machine, but it's allowed 300 runs however slow they are.
- A report lists the first 24 unfinished threads. After those it lists only the ones that hold a
  lock, or are the first to be blocked or able to run at their line.
- The first trial that's cut off with no verdict gets a code too. It keeps every thread and step,
  but priorities are reordered to make it small, as long as each `thread` of the script still has
  copies in the same states: finished, able to run, or blocked or frozen at a given line.
- A code may be typed in either case. It survives changes to comments, blank lines, indentation and
  the number of spaces in a gap, and no others. The check is a CRC-32, so it catches accidents and
  not forgeries.
- `replay` takes no `--set`, and its output begins with the report's "Set" line. Each value adds
  from 3 to about 20 characters to a code, so with over 6,000 of them it may be too long for the
  system's command line.
- A `--set` has no spaces, and `-0` is 0. If several are bad, one of them is named.
- A local is 0 until it's set, and can be named from its declaration to the end of its thread.
- Division rounds toward 0, and `and` and `or` skip their right side when the left decides.
- A script can have 65,536 threads, since the kernel's ids have 16 bits. An expression can have 500
  parts, which keeps it within the stack.
