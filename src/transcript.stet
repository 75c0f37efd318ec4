// Describes a run for people: each of its steps, and the state that it ended in.
import ./engine { Engine, is_code_for }
import ./freeze { frozen_threads }
import ./kernel { Kernel }
import ./outcome { Cause, Outcome }
import ./program { Program, compile }
import ./schedule { Schedule }
import ./script { Script, ThreadId, finished }

// A brief transcript shows a run of up to `brief_rows` steps whole. Of a longer one, it shows a few
// steps around each of the first and last switches between threads, since that's where a race is.
const brief_rows = 24
const brief_switches = 8
const context_steps = 4

pub type Detail = brief | full

pub fn headline(script: Script, outcome: Outcome) -> Text {
  match outcome {
    :passed if script.threads.any(thread => thread.is_background) =>
      "every foreground thread finished"
    :passed => "every thread finished"
    :unfinished => "cut off with no verdict"
    :failed(Cause { kind, lines }) => {
      noun = if lines.size == 1 { "line" } else { "lines" }
      "{kind.title}, at {noun} {lines.map(line => "{line}").join(", ")}"
    }
  }
}

// Prints a line of the counters that were set, if there are any.
pub fn print_presets(script: Script, print: fn(Str)) {
  set = script.counters.filter(counter => counter.is_preset)
  if set.is_empty() { return }
  print("Set {set.map(counter => "{counter.name} = {counter.initial}").join(", ")}.")
}

// Runs the schedule, and prints each step as it's taken.
pub fn print_steps(script: Script, schedule: Schedule, detail: Detail, print: fn(Str)) {
  program = program_for(script, detail)
  ended = Engine.after(script, program, schedule)
  (steps, outcome) = (ended.steps(), ended.outcome(script))
  var name_width = "thread".size
  for slot in schedule.slots {
    name_width = max(name_width, script.threads[slot.thread].name.size)
  }

  columns = Columns { step_width: max("step".size, "{steps}".size), name_width }
  print(columns.row("step", "thread", "line", "action"))

  var playback = Engine.following(script, program, schedule)
  is_whole = detail == :full or steps <= brief_rows
  shown: List<(Int, Int)> = if is_whole {
    [(0, steps)]
  } else {
    highlights(script, playback, ended)
  }

  for (start, end) in shown {
    if start > playback.steps() { print(omission(start - playback.steps())) }
    playback.run_until(script, start)
    var number = playback.steps()
    playback.watch_until(script, end, (thread, step, kernel) => {
      number += 1
      var action = script.code_at(step.line)
      is_failing = number == steps and outcome is :failed(cause) and cause.lines.has(step.line)
      if step.action is :assign(target, _) and not is_failing {
        action += "  (now {kernel.memory[target.address(script.threads[thread].locals_at)]})"
      }

      print(columns.row("{number}", script.threads[thread].name, "{step.line}", action))
    })
  }
}

// A run may be far too long to take step by step, so a brief transcript skips what it leaves out.
fn program_for(script: Script, detail: Detail) -> Program? {
  claim is_code_for(result, script)

  if detail == :brief { compile(script) } else { none }
}

// Returns the ranges of steps that a brief transcript shows, in order. They may overlap.
fn highlights(script: Script, start: Engine, end: Engine) -> List<(Int, Int)> {
  steps = end.steps()
  var first: List<Int> = [0], playback = copy start
  while first.size < brief_switches and playback.steps() < steps {
    before = playback.tally()
    playback.run_while(script, steps, later => is_one_turn(before, later.tally()))
    first.push(playback.steps())
  }

  var last = List<Int>()
  playback = end
  while last.size < brief_switches and playback.steps() > first[first.size - 1] {
    (switch, after) = (playback.steps(), playback.tally())
    last.push(switch)
    playback = start
    playback.run_while(script, switch, earlier => not is_one_turn(earlier.tally(), after))
    playback.run_until(script, playback.steps() + 1)
  }

  (first + last.reversed()).map(at => (max(at - context_steps, 0), min(at + context_steps, steps)))
}

fn is_one_turn(before: [Int], after: [Int]) -> Bool { engine.movers(before, after).size <= 1 }

type Columns { step_width: Int, name_width: Int }

fn Columns.row(self, step: Str, thread: Str, line: Str, action: Str) -> Text {
  "  {step.pad_start(@step_width)}  {thread.pad_end(@name_width)}  {line.pad_start(4)}  {action}"
}

// Runs the schedule, and prints the line that failed, the threads that are left, and the counters.
// The threads aren't listed after a step that failed.
pub fn print_ending(script: Script, schedule: Schedule, detail: Detail, print: fn(Str)) {
  program = program_for(script, detail)
  ended = Engine.after(script, program, schedule)
  print_state(script, ended.kernel(script), ended.outcome(script), detail, print)
}

// Does the same for a run that has already been made.
pub fn print_state(
  script: Script,
  kernel: Kernel,
  outcome: Outcome,
  detail: Detail,
  print: fn(Str),
) {
  failing: List<Int> = if outcome is :failed(cause) and not cause.kind.is_deadlock {
    cause.lines
  } else {
    []
  }

  for line in failing { print("  Line {line} fails: {script.code_at(line)}") }
  if failing.is_empty() or kernel.has_ended(script) {
    frozen = if outcome.is_cut_off() { frozen_threads(script, kernel) } else { List<ThreadId>() }
    print_threads(script, kernel, Set.of(frozen), detail, print)
  }

  if script.counters.is_empty() { return }
  values =
    List.filled_by(script.counters.size, at => "{script.counters[at].name} = {kernel.memory[at]}")
  print("  Counters: {values.join(", ")}")
}

// Past its first rows, a brief list leaves out a thread that holds no lock and is in the same state
// as an earlier one. So a pool of workers can't hide the threads that are frozen.
fn print_threads(
  script: Script,
  kernel: Kernel,
  frozen: Set<ThreadId>,
  detail: Detail,
  print: fn(Str),
) {
  holders = Set.of(kernel.holders.filter_map(holder => holder))
  var states = Set<(u32, Bool)>(), omitted = 0
  for row, thread in kernel.unfinished_threads() {
    is_new = states.add((kernel.positions[thread], kernel.obstacle(script, thread) is none))
    if detail == :full or row < brief_rows or is_new or holders.has(thread) {
      if omitted > 0 { print(omission(replace(edit omitted, 0))) }
      print("  {whereabouts(script, kernel, thread, frozen.has(thread))}")
    } else {
      omitted += 1
    }
  }

  if omitted > 0 { print(omission(omitted)) }
}

fn whereabouts(script: Script, kernel: Kernel, thread: ThreadId, is_frozen: Bool) -> Text {
  own = script.threads[thread]
  name: Text = if own.is_background { "{own.name} (background)" } else { own.name }
  line = kernel.next_step(script, thread).line
  place = "at line {line}: {script.code_at(line)}"
  if kernel.obstacle(script, thread) is none { return "{name} can still run, {place}" }

  state = if is_frozen { "frozen" } else { "blocked" }
  holder = kernel.lock_blocker(script, thread) else return "{name} is {state} {place}"
  remark = if kernel.positions[holder] == finished { ", which has finished" } else { "" }
  "{name} is {state} {place}  (held by {script.threads[holder].name}{remark})"
}

fn omission(count: Int) -> Text { "  ... {count.with_commas()} more, which a replay shows ..." }
