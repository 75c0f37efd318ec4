// A script in the form that the kernel runs: names are indexes, and blocks are links between steps.
import ./expression { Expression, Variable }

// The index of the step that every thread ends at.
pub const finished: u32 = 0

pub type ThreadId = u16

pub type Action =
  | end
  | assign(Variable, Expression)
  | assert(Expression)
  | branch(Expression)
  | repeat(passes: Variable, times: Int)
  | acquire(lock: u32)
  | release(lock: u32)
  | signal(event: u32)
  | reset(event: u32)
  | wait(event: u32)
  | wait_until(Expression)
  | yield

// A thread goes on to `otherwise` if a branch is false or a repeat is done, and else to `next`.
pub data Step { action: Action, line: Int, next: u32 = finished, otherwise: u32 = finished }

// The copies of a thread share their steps, which go from `start` to `end`, but not their locals.
// A run doesn't wait for a background thread to finish. The others are foreground threads.
pub data Thread {
  name: Text,
  start: u32,
  end: u32,
  locals_at: Size,
  locals: u32,
  is_background: Bool = false,
}

// A counter is watched if some `wait until` reads it. Writing any other can't unblock a thread.
// It's preset if `initial` came from a `--set`, and not from its declaration.
pub data Counter { name: Text, initial: Int, is_watched: Bool = false, is_preset: Bool = false }

pub fn Counter.preset(self, value: Int) -> Counter {
  Counter { ..self, initial: value, is_preset: true }
}

// An automatic event is reset by the wait that it lets through.
pub data Event { name: Text, is_automatic: Bool }

// An assertion about the counters once every foreground thread has finished.
pub data FinalCheck { condition: Expression, line: Int }

pub data Script {
  lines: List<Text>,  // These have no comments or extra spaces.
  steps: List<Step> = [Step { action: :end, line: 0 }],
  threads: List<Thread> = [],
  counters: List<Counter> = [],
  locks: List<Text> = [],
  events: List<Event> = [],
  final_checks: List<FinalCheck> = [],
  local_count: Size = 0,  // This counts the locals of all the threads.
}

// It differs from the declared script only in the counters that are preset.
pub spec fn Script.is_preset_from(self, declared: Script) -> Bool {
  self == Script { ..declared, counters: @counters }
    and @counters.size == declared.counters.size
    and every index, counter in @counters {
      counter
        == if counter.is_preset {
          Counter { ..declared.counters[index], initial: counter.initial, is_preset: true }
        } else {
          declared.counters[index]
        }
    }
}

pub fn Script.code_at(self, line: Int) -> Text { @lines[line - 1] }
