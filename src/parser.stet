// Turns a script's text into a Script, in one pass over its lines.
import ./expression { Expression, Variable }
import ./line { Line, Meaning, Names, ScriptError }
import ./script { Action, Counter, Event, FinalCheck, Script, Step, Thread, finished }

const max_script_threads = 1 << 16  // A ThreadId has 16 bits.

const keywords: List<Text> = [
  "acquire", "and", "assert", "auto", "counter", "else", "event", "finally", "if", "local", "lock",
  "not", "or", "release", "repeat", "reset", "signal", "thread", "until", "wait", "while", "yield",
]

// A link out of a step, whose target hasn't been read yet.
type Exit = next(step: u32) | otherwise(step: u32)

// A block whose `}` hasn't been read yet.
type Block { line: Int, kind: BlockKind }

type BlockKind =
  | thread(name: Text, copies: Int, start: u32, is_background: Bool)
  | conditional(skipping: List<Exit>, allows_else: Bool)
  | looping(head: u32)

type Parser {
  script: Script,
  names: Names = Map(),
  blocks: List<Block> = [],
  exits: List<Exit> = [],  // These lead to the next step that's read.
  thread_locals: u32 = 0,  // This includes the unnamed one that each `repeat` counts in.
  local_names: List<Text> = [],
}

pub fn parse(text: Str) -> Script {
  lines = text.trim_prefix("\u{feff}").lines().map(code_of)
  var parser = Parser { script: Script { lines } }
  for index, code in lines {
    if code.is_empty() { continue }
    var line = Line.new(index + 1, code)
    if parser.blocks.is_empty() {
      parser.declaration(edit line)
    } else {
      parser.statement(edit line)
    }

    line.need_end()
  }

  parser.finish()
}

fn code_of(line: Str) -> Text { line.cut('#').0.words().list().join(" ") }

fn Parser.finish(take self) -> Script {
  if @blocks.last() is some(block) {
    fail ScriptError { line: block.line, message: "this block is never closed" }
  }

  if @script.threads.is_empty() {
    fail ScriptError { line: 1, message: "the script has no threads" }
  }

  if @script.threads.all(thread => thread.is_background) {
    fail ScriptError { line: 1, message: "the script has no foreground threads" }
  }

  // The locals come after the counters, whose number is only known now.
  for edit thread in @script.threads { thread.locals_at += @script.counters.size }
  @script
}

fn Parser.declaration(edit self, edit line: Line) {
  if line.eat("counter") {
    name = @declare(edit line, :variable(:counter(u32(@script.counters.size))))
    @script.counters.push(Counter { name, initial: if line.eat("=") { line.integer() } else { 0 } })
  } else if line.eat("lock") {
    name = @declare(edit line, :lock(u32(@script.locks.size)))
    @script.locks.push(name)
  } else if line.eat("event") {
    name = @declare(edit line, :event(u32(@script.events.size)))
    @script.events.push(Event { name, is_automatic: line.eat("auto") })
  } else if line.eat("finally") {
    @script.final_checks.push(FinalCheck { condition: line.expression(@names), line: line.number })
  } else if line.eat("thread") {
    @open_thread(edit line, is_background: false)
  } else if line.eat("background thread") {
    @open_thread(edit line, is_background: true)
  } else {
    fail line.error("expected `counter`, `lock`, `event`, `thread` or `finally`")
  }
}

// Reads a name that doesn't stand for anything yet.
fn Parser.new_name(self, edit line: Line) -> Text {
  name = line.name()
  if keywords.has(name) { fail line.error("`{name}` is a keyword") }
  if @names.has(name) { fail line.error("`{name}` is already declared") }
  name
}

fn Parser.declare(edit self, edit line: Line, meaning: Meaning) -> Text {
  name = @new_name(edit line)
  @names[name] = meaning
  name
}

fn Parser.open_thread(edit self, edit line: Line, is_background: Bool) {
  name = @declare(edit line, :thread)
  copies = if line.eat("*") { line.integer() } else { 1 }
  if copies < 1 { fail line.error("a thread needs at least one copy") }
  if copies > max_script_threads - @script.threads.size {
    fail line.error("a script can have at most {max_script_threads.with_commas()} threads")
  }

  @open(edit line, :thread(name, copies, u32(@script.steps.size), is_background))
}

fn Parser.close_thread(edit self, name: Str, copies: Int, start: u32, is_background: Bool) {
  is_empty = start == @script.steps.size
  for number in 1..=copies {
    @script.threads.push(Thread {
      name: if copies == 1 { name } else { "{name}.{number}" },
      start: if is_empty { finished } else { start },
      end: if is_empty { finished } else { u32(@script.steps.size) },
      locals_at: @script.local_count,
      locals: @thread_locals,
      is_background,
    })

    @script.local_count += @thread_locals
  }

  @exits.clear()  // A link that's never set ends the thread.
  @thread_locals = 0
  while @local_names.pop() is some(local) { @names.swap_remove(local) }
}

fn Parser.statement(edit self, edit line: Line) {
  if line.eat("}") {
    @close(edit line)
  } else if line.eat("if") {
    head = @add_step(:branch(line.expression(@names)), line.number)
    @open(edit line, :conditional([:otherwise(head)], true))
  } else if line.eat("while") {
    head = @add_step(:branch(line.expression(@names)), line.number)
    @open(edit line, :looping(head))
  } else if line.eat("repeat") {
    times = line.integer()
    if times < 0 { fail line.error("a repeat's count can't be negative") }
    passes = @new_local()
    head = @add_step(:repeat(passes, times), line.number)
    @open(edit line, :looping(head))
  } else {
    action = @action(edit line)
    _ = @add_step(action, line.number)
  }
}

fn Parser.action(edit self, edit line: Line) -> Action {
  if line.eat("acquire") { return :acquire(line.lock(@names)) }
  if line.eat("release") { return :release(line.lock(@names)) }
  if line.eat("signal") { return :signal(line.event(@names)) }
  if line.eat("reset") { return :reset(line.event(@names)) }
  if line.eat("wait until") {
    condition = line.expression(@names)
    for index in condition.counters() { @script.counters[index].is_watched = true }
    return :wait_until(condition)
  }

  if line.eat("wait") { return :wait(line.event(@names)) }
  if line.eat("assert") { return :assert(line.expression(@names)) }
  if line.eat("yield") { return :yield }
  if line.eat("local") { return @local(edit line) }

  target = line.variable(@names)
  current = Expression.variable(target)
  if line.eat("+=") {
    return :assign(target, :binary(:add, current, line.expression(@names)))
  }

  if line.eat("-=") {
    return :assign(target, :binary(:subtract, current, line.expression(@names)))
  }

  line.need("=")
  :assign(target, line.expression(@names))
}

fn Parser.local(edit self, edit line: Line) -> Action {
  name = @new_name(edit line)
  line.need("=")
  initial = line.expression(@names)
  variable = @new_local()
  @names[name] = :variable(variable)
  @local_names.push(name)
  :assign(variable, initial)
}

fn Parser.new_local(edit self) -> Variable {
  @thread_locals += 1
  :local(@thread_locals - 1)
}

fn Parser.add_step(edit self, take action: Action, line: Int) -> u32 {
  step = u32(@script.steps.size)
  @script.steps.push(Step { action, line })
  @link_exits(step)
  @exits.push(:next(step))
  step
}

fn Parser.link_exits(edit self, target: u32) {
  while @exits.pop() is some(exit) {
    match exit {
      :next(step) => @script.steps[step].next = target
      :otherwise(step) => @script.steps[step].otherwise = target
    }
  }
}

fn Parser.open(edit self, edit line: Line, take kind: BlockKind) {
  line.need("\{")
  @blocks.push(Block { line: line.number, kind })
}

fn Parser.close(edit self, edit line: Line) {
  block = @blocks.pop() else panic("a statement is always inside a block")
  match block.kind {
    :thread(name, copies, start, is_background) => @close_thread(name, copies, start, is_background)
    :conditional(skipping, allows_else) => if allows_else and line.eat("else") {
      leaving = replace(edit @exits, skipping)
      @open(edit line, :conditional(leaving, false))
    } else {
      @exits.extend(skipping)
    }
    :looping(head) => {
      @link_exits(head)
      @exits.push(:otherwise(head))
    }
  }
}
