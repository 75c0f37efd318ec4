// Describes a run for people: each of its steps, and the state that it ended in.
import ./kernel { Kernel }
import ./outcome { Cause, Outcome }
import ./schedule { Schedule }
import ./scheduler { Scheduler }
import ./script { Script, ThreadId, finished }

// A brief transcript shows only this many items at each end of a long list.
const brief_items = 20

pub type Detail = brief | full

pub fn headline(outcome: Outcome) -> Text {
  match outcome {
    :passed => "every thread finished"
    :unfinished => "cut off with no verdict"
    :failed(Cause { kind, lines }) => {
      noun = if lines.size == 1 { "line" } else { "lines" }
      "{kind.title}, at {noun} {lines.map(line => "{line}").join(", ")}"
    }
  }
}

// Runs the schedule, and prints each step as it's taken.
pub fn print_steps(script: Script, schedule: Schedule, detail: Detail, print: fn(Str)) {
  run = scheduler.run(script, schedule)
  var name_width = "thread".size
  for slot in schedule.slots {
    name_width = max(name_width, script.threads[slot.thread].name.size)
  }

  columns = Columns { step_width: max("step".size, "{run.steps}".size), name_width }
  print(columns.row("step", "thread", "line", "action"))

  var playback = Scheduler.following(script, schedule), index = 0
  playback.watch_until(script, schedule.max_steps, (thread, step, kernel) => {
    print_item(index, run.steps, detail, print, () => {
      var action = script.code_at(step.line)
      is_failing =
        index == run.steps - 1 and run.outcome is :failed(cause) and cause.lines.has(step.line)
      if step.action is :assign(target, _) and not is_failing {
        action += "  (now {kernel.memory[target.address(script.threads[thread].locals_at)]})"
      }

      columns.row("{index + 1}", script.threads[thread].name, "{step.line}", action)
    })

    index += 1
  })
}

type Columns { step_width: Int, name_width: Int }

fn Columns.row(self, step: Str, thread: Str, line: Str, action: Str) -> Text {
  "  {step.pad_start(@step_width)}  {thread.pad_end(@name_width)}  {line.pad_start(4)}  {action}"
}

// Runs the schedule, and prints the line that failed or the threads that are left, and the
// counters.
pub fn print_ending(script: Script, schedule: Schedule, detail: Detail, print: fn(Str)) {
  var playback = Scheduler.following(script, schedule)
  playback.run_until(script, schedule.max_steps)
  kernel = playback.kernel

  if playback.outcome(script) is :failed(cause) and not cause.kind.is_deadlock {
    for line in cause.lines { print("  Line {line} fails: {script.code_at(line)}") }
  } else {
    threads = kernel.unfinished_threads()
    for index, thread in threads {
      print_item(
        index,
        threads.size,
        detail,
        print,
        () => "  {whereabouts(script, kernel, thread)}",
      )
    }
  }

  if script.counters.is_empty() { return }
  values =
    List.filled_by(script.counters.size, at => "{script.counters[at].name} = {kernel.memory[at]}")
  print("  Counters: {values.join(", ")}")
}

fn whereabouts(script: Script, kernel: Kernel, thread: ThreadId) -> Text {
  name = script.threads[thread].name
  line = kernel.next_step(script, thread).line
  place = "at line {line}: {script.code_at(line)}"
  if kernel.obstacle(script, thread) is none { return "{name} can still run, {place}" }

  holder = kernel.lock_blocker(script, thread) else return "{name} is blocked {place}"
  remark = if kernel.positions[holder] == finished { ", which has finished" } else { "" }
  "{name} is blocked {place}  (held by {script.threads[holder].name}{remark})"
}

// Prints one of a list's `count` items, unless it's in the middle that a brief transcript leaves
// out.
fn print_item(index: Int, count: Int, detail: Detail, print: fn(Str), item: fn() -> Text) {
  if detail == :full or index < brief_items or index >= count - brief_items {
    print(item())
  } else if index == brief_items {
    print("  ... {(count - 2 * brief_items).with_commas()} more, which a replay shows ...")
  }
}
