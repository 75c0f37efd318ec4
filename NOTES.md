# Notes

## Open questions about the spec
- It gives no script language, so README.md defines one. Each line is one atomic step. Is that as
  fine as the testers need? They have to write `x += 1` as a read and a write to make it race.
- It doesn't say when two deadlocks have the same cause. Here they do if the threads that are to
  blame wait at the same lines of the script.
- It doesn't say what a trial that never ends is. A thread that polls for ever can't be told from a
  slow one, so the trial is cut off, and reported as neither passed nor failed.
- Should a freeze behind a loading screen be a failure? While the screen polls, a lost wake-up is
  only a cut-off, and so is a wait for a lock whose holder has finished. All cut-offs share one
  code, so a poll with no `yield` that starves the loader can hide a real freeze, until it's mended
  or another seed is tried. They could be grouped by the lines that threads are blocked at, or a
  script could mark the threads that never end.
- Should a signal release the threads that are already waiting, as some real systems do? Here a
  waiter that doesn't run before a `reset` misses it, so a game on such a system may be shown a
  deadlock that it can't have.
- Should finishing while holding a lock be a failure? Here it's one only if another thread then
  waits for that lock.
- How large do scripts get? If each step wakes a crowd, a trial's time grows with the square of the
  threads, to about a second for 10,000. A failure or a replay is run one step at a time, so one
  that's billions of steps long takes minutes or more, even if the trials skipped to it at once.
- Which matters more, few steps or a small code? Here it's the steps, so a failure that's
  shortest with a reversal in each of 60 threads gets a code of 300 characters.

## Rules that must always hold
1. A replay code shows me exactly the steps and the failure that it was printed with. If I mistype
   it or the script has changed, it's refused.
2. A shortened schedule ends in the same failed assertion or deadlock as the trial that it came
   from, and is never longer.
3. A blocked thread never runs, whether in a trial, while shortening or in a replay.
4. Every failure that I'm shown can really happen. Threads that were merely left out of a schedule
   aren't a deadlock.
5. Every failed trial is counted under its cause, and the same command prints the same report.
6. When nothing fails, I'm told how many trials ran, and never that my program is safe.

## Other rules that a user would notice
- The trials take turns at planning 0, 1, 2 and so on up to `--reversals` reversals, spread over the
  length of the earlier trials. A reversal never raises a thread.
- A thread that yields waits until no other can run, or until the next reversal. Half of the trials
  ignore yields up to a random step, as a real system may. That's within the length of the earlier
  trials, or in some within a quarter of `--max-steps`. For this, a `--max-steps` above the default
  counts as the default, and so an earlier trial that's longer than the default doesn't count. With
  `--ignore-yields`, a quarter of that half ignore them for just that many steps, and none for more.
- A cycle of locks fails at once. Any other deadlock fails only once no thread can run, so its
  schedule includes the other threads' work, and a thread that never ends turns it into a cut-off.
- A thread that's only queued for a stuck thread's lock isn't part of a deadlock's cause.
- Causes are listed from the commonest to the rarest, each reduced from its shortest trial.
  Shortening gives up after a fixed amount of work, which doesn't depend on the machine, but it's
  allowed 300 runs however slow they are.
- A report lists the first 24 unfinished threads. After those it lists only the ones that hold a
  lock, or are the first to be blocked or able to run at their line.
- The first trial that's cut off gets a code too. It keeps every thread and step, but priorities are
  reordered to make it small, as long as each `thread` of the script still has copies in the same
  states: finished, able to run, or blocked at a given line.
- A code may be typed in either case. It survives changes to comments, blank lines, indentation and
  the number of spaces in a gap, and no others. The check is a CRC-32, so it catches accidents and
  not forgeries.
- A local is 0 until it's set, and can be named from its declaration to the end of its thread.
- Division rounds toward 0, and `and` and `or` skip their right side when the left decides.
- A script can have 65,536 threads, since the kernel's ids have 16 bits. An expression can have 500
  parts, which keeps it within the stack.
