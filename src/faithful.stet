// What one step's instructions do from start to finish, beside what the script says that step does.
import ./endings { error_of, is_foreground }
import ./expression { Expression }
import ./form { is_well_formed, reads }
import ./moves { answer, applied, fault_at, has }
import ./outcome { FailureKind }
import ./program { Address, Cell, Cells, Layout, Link, Program, ThreadIndex, max_cells }
import ./script { Script, finished }
import ./world { address_of, value_of }

// One thread's copy of a step, whose first instruction is at `start`.
pub data Site { program: read Program, thread: ThreadIndex, locals_at: Size, start: Address }

// After `goes`, the thread is at that step of the script, and `data` has the cells up to `end`.
pub spec type Ending =
  | goes(step: u32, data: List<Int>)
  | acquires(lock: Int, step: u32)
  | releases(lock: Int, step: u32)
  | yields(step: u32)
  | waits
  | faults(FailureKind)
  | invalid

// Until its last instruction, a step stays in its own code and writes only intermediate results.
pub fn Site.allows(self, address: Address) -> Bool {
  instruction = @program.code.get(address) else return false
  (next, otherwise) = (instruction.next, instruction.otherwise)
  (target, end) = (instruction.target, @program.layout.end)
  is_first = address == @start
  @program.sources.get(address) == @program.sources.get(@start) and match instruction.opcode {
    :add | :subtract | :multiply | :divide | :remainder => @goes_on(address, next)
      and if next.steps > 0 {
        target < end
      } else {
        target >= end and @program.temporaries.has(target)
      }
    :less | :equal => @goes_on(address, next) and @goes_on(address, otherwise)
    :await_less | :await_equal => is_first and @awaits(next) and @awaits(otherwise)
    :repeat => target < end and @completes(next) and @completes(otherwise)
    :loop_head => is_first and next.steps == 0 and @goes_on(address, next)
    :acquire | :release => is_first and @completes(next)
    :yield => @completes(next)
    :block => next == Link { to: @start }
    :refute => true
    :end => is_first
  }
}

fn Site.completes(self, link: Link) -> Bool {
  link.steps > 0 and @program.starts_step(@thread, link.to)
}

// Apart from its first, a step's instructions run from the highest address to the lowest.
fn Site.goes_on(self, address: Address, link: Link) -> Bool {
  @completes(link)
    or (link.steps == 0 and link.to != @start and (address == @start or link.to < address))
}

fn Site.awaits(self, link: Link) -> Bool {
  if link.to == @start { link.steps == 0 } else { @goes_on(@start, link) }
}

pub spec fn Site.ending_from(self, address: Address, cells: Cells) -> Ending {
  decreases if address == @start { 1 << 20 } else { 2 * address + 1 }

  if not @allows(address) { return :invalid }
  instruction = @program.code[address]
  lock = instruction.target - @program.layout.locks_at
  match instruction.opcode {
    :acquire => :acquires(lock, @program.source_of(instruction.next.to))
    :release => :releases(lock, @program.source_of(instruction.next.to))
    :yield => :yields(@program.source_of(instruction.next.to))
    :refute => :faults(:assertion)
    :end => :waits
    else => {
      holds = answer(instruction, cells) else return :faults(fault_at(instruction, cells))
      @ending_along(
        if holds { instruction.next } else { instruction.otherwise },
        applied(instruction, cells),
      )
    }
  }
}

pub spec fn Site.ending_along(self, link: Link, cells: Cells) -> Ending {
  decreases if link.steps > 0 or link.to == @start { 0 } else { 2 * link.to + 2 }

  if link.steps > 0 {
    return :goes(@program.source_of(link.to), cells[..@program.layout.end])
  }

  if link.to == @start { :waits } else { @ending_from(link.to, cells) }
}

pub spec fn Site.value(self, expression: Expression, cells: Cells) -> Int? {
  value_of(expression, @program.layout.memory_in(cells), @locals_at)
}

pub spec fn Site.error(self, expression: Expression, cells: Cells) -> FailureKind {
  error_of(expression, @program.layout.memory_in(cells), @locals_at)
}

// This is `World.after`, for the cells.
pub spec fn Site.meaning(self, script: Script, cells: Cells) -> Ending {
  step = script.steps.get(@program.source_of(@start)) else return :invalid
  layout = @program.layout
  data = cells[..layout.end]
  match step.action {
    :end => :waits
    :assign(variable, value) => {
      number = @value(value, cells) else return :faults(@error(value, cells))
      written(step.next, data, layout.memory_at + address_of(variable, @locals_at), number)
    }
    :assert(condition) | :branch(condition) | :wait_until(condition) => {
      value = @value(condition, cells) else return :faults(@error(condition, cells))
      if value != 0 { return :goes(step.next, data) }
      match step.action {
        :assert(_) => :faults(:assertion)
        :branch(_) => :goes(step.otherwise, data)
        else => :waits
      }
    }
    :repeat(variable, times) => {
      cell = layout.memory_at + address_of(variable, @locals_at)
      passes = data.get(cell) else return :invalid
      if passes < times {
        written(step.next, data, cell, passes + 1)
      } else {
        written(step.otherwise, data, cell, 0)
      }
    }
    :acquire(lock) => :acquires(lock, step.next)
    :release(lock) => :releases(lock, step.next)
    :signal(event) | :reset(event) | :wait(event) if event >= script.events.size => :invalid
    :signal(event) => written(step.next, data, layout.events_at + event, 1)
    :reset(event) => written(step.next, data, layout.events_at + event, 0)
    :wait(event) if data.get(layout.events_at + event) == 0 => :waits
    :wait(event) if script.events[event].is_automatic =>
      written(step.next, data, layout.events_at + event, 0)
    :wait(_) => :goes(step.next, data)
    :yield => :yields(step.next)
  }
}

spec fn written(step: u32, data: [Int], cell: Int, value: Int) -> Ending {
  if 0 <= cell < data.size { :goes(step, data.with_item_at(cell, value)) } else { :invalid }
}

// A thread that's blocked here is woken by whatever could unblock it.
pub spec fn Site.awaits_as(self, script: Script) -> Bool {
  step = script.steps.get(@program.source_of(@start)) else return false
  first = @program.code.get(@start) else return false
  Layout { locks_at, events_at, memory_at, .. } = @program.layout
  (first.opcode == :acquire) == (step.action is :acquire(_)) and match step.action {
    :acquire(lock) => first.target == locks_at + lock and first.target < events_at
    :wait(event) => @depends(events_at + event)
    :wait_until(condition) => every index: u32 {
      if reads(condition, :counter(index)) { @depends(memory_at + index) }
    }
    else => true
  }
}

pub spec fn Site.depends(self, cell: Int) -> Bool {
  0 <= cell < max_cells and @program.depends(@start, Cell(cell))
}

pub spec fn Site.is_faithful(self, script: Script) -> Bool {
  @awaits_as(script) and every cells: Cells {
    if @program.has_constants(cells) {
      @ending_from(@start, cells) == @meaning(script, cells)
        and @ending_from(@start, cells) is not :invalid
    }
  }
}

// Every step of every thread does what the script says, and a run starts as the script does.
pub spec fn is_faithful(program: Program, script: Script) -> Bool {
  is_well_formed(script)
    and program.is_tidy()
    and starts_as(program, script)
    and every thread: ThreadIndex {
      every start: Address {
        if thread < script.threads.size and program.starts_step(thread, start) {
          Site { program, thread, locals_at: script.threads[thread].locals_at, start }.is_faithful(
            script
          )
        }
      }
    }
}

pub spec fn starts_as(program: Program, script: Script) -> Bool {
  layout = program.layout
  program.source_of(0) == finished
    and (every address: Address {
      (program.source_of(address) == finished) == (program.opcode_at(address) == :end)
    })
    and (every thread: ThreadIndex {
      has(program.foreground, thread) == is_foreground(script, thread)
    })
    and layout.locks_at == script.threads.size <= program.starts.size
    and layout.events_at == layout.locks_at + script.locks.size
    and layout.memory_at == layout.events_at + script.events.size
    and layout.locals_at == layout.memory_at + script.counters.size
    and layout.end == layout.locals_at + script.local_count
    and layout.end <= program.cells.size
    and (every cell in layout.locks_at..layout.events_at { program.cells[cell] == -1 })
    and (every cell in layout.events_at..layout.end {
      program.cells[cell] == (script.counters.get(cell - layout.memory_at)?.initial else 0)
    })
    and every index, thread in script.threads {
      program.starts_step(ThreadIndex(index), program.starts[index])
        and program.source_of(program.starts[index]) == thread.start
    }
}
