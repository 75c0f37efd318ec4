# Notes

## Open questions about the spec
- It gives no script language, so README.md defines one. Each line is one atomic step. Is that as
  fine as the testers need? They have to write `x += 1` as a read and a write to make it race.
- It doesn't say when two deadlocks have the same cause. Here they do if the threads that are to
  blame wait at the same lines of the script.
- It doesn't say what a trial that never ends is. A thread that polls for ever can't be told from a
  slow one, so the trial is cut off, and reported as neither passed nor failed.

## Rules that must always hold
1. A replay code shows me exactly the steps and the failure that it was printed with. If I mistype
   it or the script has changed, it's refused.
2. A shortened schedule ends in the same failed assertion or deadlock as the trial that it came
   from, and is never longer.
3. A blocked thread never runs, whether in a trial, while shortening or in a replay.
4. Every failure that I'm shown can really happen. Threads that were merely left out of a schedule
   aren't a deadlock.
5. Every failed trial is counted under its cause, and the same command prints the same report.
6. When nothing fails, I'm told how many trials ran, and never that my program is safe.

## Other rules that a user would notice
- The trials take turns at planning 0, 1, 2 and so on up to `--reversals` reversals, spread over the
  length of the earlier trials. A reversal never raises a thread.
- A thread that yields waits until no other can run, or until the next reversal. Half of the trials
  ignore yields up to a random step, as a real system may. Some ignore them for up to a quarter of
  `--max-steps`, so a poll's timeout is found if it takes fewer steps than that.
- A signal only sets its event. A waiter that doesn't run before a `reset` misses it.
- A cycle of locks fails at once. Any other deadlock fails only once no thread can run, so its
  schedule includes the other threads' work, and a thread that never ends turns it into a cut-off.
- A thread that's only queued for a stuck thread's lock isn't part of a deadlock's cause.
- Finishing while holding a lock isn't a failure, unless another thread then waits for it.
- Causes are listed from the commonest to the rarest, each reduced from its shortest trial.
  Shortening gives up after a fixed amount of work, which doesn't depend on the machine, but it's
  allowed 300 runs however slow they are.
- A report lists the first 24 unfinished threads. After those it lists only the ones that hold a
  lock, or are the first to be blocked or able to run at their line.
- The first trial that's cut off gets a code too. It keeps every thread and step, but priorities are
  reordered to make it small, as long as each `thread` of the script still has copies in the same
  states: finished, able to run, or blocked at a given line.
- A code may be typed in either case. It survives changes to comments, blank lines, indentation and
  the number of spaces in a gap, and no others. The check is a CRC-32, so it catches accidents and
  not forgeries.
- A local is 0 until it's set, and can be named from its declaration to the end of its thread.
- Division rounds toward 0, and `and` and `or` skip their right side when the left decides.
- A script can have 65,536 threads, since the kernel's ids have 16 bits. An expression can have 500
  parts, which keeps it within the stack.
