// The ways that a run can end.

pub table FailureKind | is_deadlock: Bool | title: Str {
  assertion           | false             | "failed assertion"
  lock_cycle          | true              | "deadlock on a cycle of locks"
  stuck               | true              | "deadlock with no thread able to run"
  freeze              | true              | "freeze while other threads run"
  bad_release         | false             | "release of a lock that the thread doesn't hold"
  overflow            | false             | "overflow"
  division_by_zero    | false             | "division by zero"
}

// Two failures are the same if their causes are equal. The lines are in order, without repeats, so
// it doesn't matter which copies of a thread were involved.
pub data Cause { kind: FailureKind, lines: List<Int> }

// A run is unfinished if it was stopped while some thread could still take a step, and no
// foreground thread was frozen.
pub type Outcome = passed | unfinished | failed(Cause)

pub fn Outcome.is_freeze(self) -> Bool { self is :failed(cause) and cause.kind == :freeze }

// The run could have gone on.
pub fn Outcome.is_cut_off(self) -> Bool { self is :unfinished or @is_freeze() }
