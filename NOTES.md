# Notes

## Open questions about the spec
- It gives no script language, so README.md defines one. Each line is one atomic step. Is that as
  fine as the testers need? They have to write `x += 1` as a read and a write to make it race.
- It doesn't say when two deadlocks have the same cause. Here they do if the threads that are to
  blame wait at the same lines of the script.
- It doesn't say what a trial that never ends is. A thread that polls for ever can't be told from a
  slow one, so the trial is cut off, and reported as neither passed nor failed.

## Rules that must always hold
1. A replay code shows me exactly the steps and the failure that it was printed with. If I mistype
   it or the script has changed, it's refused.
2. A shortened schedule ends in the same failed assertion or deadlock as the trial that it came
   from, and is never longer.
3. A blocked thread never runs, whether in a trial, while shortening or in a replay.
4. Every failure that I'm shown can really happen. Threads that were merely left out of a schedule
   aren't a deadlock.
5. Every failed trial is counted under its cause, and the same command prints the same report.
6. When nothing fails, I'm told how many trials ran, and never that my program is safe.
