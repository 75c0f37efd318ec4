// Checks a compiled script against its source, so that the compiler needs no proof of its own. It
// follows each step's instructions as it walks that step's expressions.
import ./endings { is_foreground }
import ./expression { Expression, Variable }
import ./form
import ./moves { error_in, has }
import ./outcome { FailureKind }
import ./program {
  Address, Cell, Cells, Instruction, Link, Opcode, Program, ThreadIndex, arithmetic_of, max_cells,
  max_machine_threads, no_holder, result_of,
}
import ./script { Script, Step, finished }
import ./faithful { Site, is_faithful, starts_as }

type Mismatch {}

inline fn need(holds: Bool) {
  if not holds { fail Mismatch {} }
}

pub fn is_valid(program: Program, script: Script) -> Bool {
  claim if result { is_faithful(program, script) }

  {
    need(form.check(script))
    check_start(program, script)
    for index in 0..script.threads.size { check_thread(program, script, ThreadIndex(index)) }
  } catch Mismatch(_) {
    return false
  }

  true
}

spec fn is_checked(program: Program, script: Script, thread: ThreadIndex) -> Bool {
  own = script.threads.get(thread) else return false
  every start: Address {
    if program.starts_step(thread, start) {
      Site { program, thread, locals_at: own.locals_at, start }.is_faithful(script)
    }
  }
}

fn check_start(program: Program, script: Script) {
  claim if succeeds { program.is_tidy() and starts_as(program, script) }

  layout = program.layout
  need(
    0 < layout.locks_at
      and layout.locks_at == script.threads.size
      and script.threads.size <= max_machine_threads
  )
  need(program.source_of(0) == finished)
  need(layout.events_at == Int(layout.locks_at) + script.locks.size)
  need(layout.memory_at == Int(layout.events_at) + script.events.size)
  need(layout.locals_at == Int(layout.memory_at) + script.counters.size)
  need(layout.end == Int(layout.locals_at) + script.local_count)
  need(layout.end <= program.cells.size <= max_cells)
  need(program.code.all(instruction => program.suits(instruction)))
  check_ends(program)
  check_foreground(program, script)
  for cell in layout.locks_at..layout.events_at { need(program.cells[cell] == no_holder) }
  for cell in layout.events_at..layout.end {
    need(program.cells[cell] == (script.counters.get(Int(cell) - layout.memory_at)?.initial else 0))
  }

  for index, thread in script.threads {
    start = program.starts[index]
    need(
      program.starts_step(ThreadIndex(index), start) and program.source_of(start) == thread.start
    )
  }
}

fn check_ends(program: Program) {
  claim if succeeds {
    every address: Address {
      (program.source_of(address) == finished) == (program.opcode_at(address) == :end)
    }
  }

  need(program.sources.size == program.code.size)
  for at, source in program.sources {
    need((source == finished) == (program.code[at].opcode == :end))
  }
}

fn check_foreground(program: Program, script: Script) {
  claim if succeeds {
    every thread: ThreadIndex {
      has(program.foreground, thread) == is_foreground(script, thread)
        and has(program.awaited, thread) == program.awaits(program.starts, thread)
    }
  }

  for thread in 0..max_machine_threads {
    bit = u64(1) << thread
    is_listed = script.threads.get(thread)?.is_background == false
    has_steps = program.opcode_at(program.starts[thread]) != :end
    need((program.foreground & bit != 0) == is_listed)
    need((program.awaited & bit != 0) == (is_listed and has_steps))
  }
}

fn check_thread(program: Program, script: Script, thread: ThreadIndex) {
  proved require program.is_tidy() and starts_as(program, script)
  claim if succeeds { is_checked(program, script, thread) }

  locals_at = script.threads[thread].locals_at
  check_step(Site { program, thread, locals_at, start: 0 }, script)
  for start in Int(program.starts[thread])..program.ends[thread] {
    check_step(Site { program, thread, locals_at, start: Address(start) }, script)
  }
}

fn check_step(site: Site, script: Script) {
  proved require site.program.is_tidy() and starts_as(site.program, script)
  claim if succeeds { site.is_faithful(script) }

  step = script.steps.get(site.program.source_of(site.start)) else fail Mismatch {}
  first = fetch(site, site.start)
  at = if first.opcode == :loop_head { first.next.to } else { site.start }

  check_action(site, script, step, at)

  layout = site.program.layout
  need((first.opcode == :acquire) == (step.action is :acquire(_)))
  match step.action {
    :acquire(lock) =>
      need(first.target == Int(layout.locks_at) + lock and first.target < layout.events_at)
    :wait(event) => check_woken_by(site, Int(layout.events_at) + event)
    :wait_until(condition) => check_watched(site, condition)
    else => {}
  }
}

fn check_woken_by(site: Site, cell: Int) {
  claim if succeeds { site.depends(cell) }

  need(Cell.of(cell) is some(own) and site.program.depends(site.start, own))
}

fn check_watched(site: Site, condition: Expression) {
  claim if succeeds {
    every index: u32 {
      if form.reads(condition, :counter(index)) {
        site.depends(site.program.layout.memory_at + index)
      }
    }
  }

  match condition {
    :number(_) | :variable(:local(_)) => {}
    :variable(:counter(index)) => check_woken_by(site, Int(site.program.layout.memory_at) + index)
    :binary(_, left, right) => {
      check_watched(site, left)
      check_watched(site, right)
    }
  }
}

fn check_action(site: Site, script: Script, step: Step, at: Address) {
  proved require site.program.is_tidy() and starts_as(site.program, script)
  proved require script.steps.get(site.program.source_of(site.start)) == step
  claim if succeeds {
    every cells: Cells {
      if site.program.has_constants(cells) {
        site.ending_from(at, cells) == site.meaning(script, cells)
          and site.ending_from(at, cells) is not :invalid
      }
    }
  }

  (instruction, floor) = (fetch(site, at), Int(site.program.layout.end))
  Instruction { opcode, target, left, right, next, otherwise } = instruction
  match step.action {
    :end => need(opcode == :end)
    :assign(variable, value) => check_store(site, cell_of(site, variable), value, at, step.next)
    :assert(condition) => {
      (yes, no) = check_test(site, condition, at, floor)
      need(ends_at(site, yes, step.next) and fetch(site, within(site, no)).opcode == :refute)
    }
    :branch(condition) => {
      (yes, no) = check_test(site, condition, at, floor)
      need(ends_at(site, yes, step.next) and ends_at(site, no, step.otherwise))
    }
    :wait_until(condition) => {
      (yes, no) = check_test(site, condition, at, floor)
      need(ends_at(site, yes, step.next))
      need(no == Link { to: site.start } or fetch(site, within(site, no)).opcode == :block)
    }
    :repeat(passes, times) => {
      need(opcode == :repeat and left == cell_of(site, passes) and right == constant(site, times))
      need(ends_at(site, next, step.next) and ends_at(site, otherwise, step.otherwise))
    }
    :acquire(lock) | :release(lock) => {
      need(opcode == if step.action is :acquire(_) { :acquire } else { :release })
      need(target == Int(site.program.layout.locks_at) + lock and ends_at(site, next, step.next))
    }
    :signal(event) => check_store(site, event_cell(site, event), :number(1), at, step.next)
    :reset(event) => check_store(site, event_cell(site, event), :number(0), at, step.next)
    :wait(event) => {
      need(
        opcode == :await_equal and left == event_cell(site, event) and right == constant(site, 0)
      )
      need(next == Link { to: site.start })
      if script.events[event].is_automatic {
        check_store(site, left, :number(0), within(site, otherwise), step.next)
      } else {
        need(ends_at(site, otherwise, step.next))
      }
    }
    :yield => need(opcode == :yield and ends_at(site, next, step.next))
  }
}

fn check_store(site: Site, cell: Cell, value: Expression, at: Address, step: u32) {
  proved require site.program.is_tidy() and cell < site.program.layout.end
  claim if succeeds {
    every cells: Cells {
      if site.program.has_constants(cells) {
        site.ending_from(at, cells) == match site.value(value, cells) {
          some(number) => :goes(step, cells[..site.program.layout.end].with_item_at(cell, number))
          none => :faults(site.error(value, cells))
        }
      }
    }
  }

  (target, next) = check_assignment(site, value, at, site.program.layout.end)
  need(target == cell and ends_at(site, next, step))
}

// Returns why one of two operands has no value, or else `otherwise`.
spec fn first_error(
  site: Site,
  a: Expression,
  b: Expression,
  cells: Cells,
  otherwise: FailureKind,
) -> FailureKind {
  if site.value(a, cells) is none { return site.error(a, cells) }
  if site.value(b, cells) is none { site.error(b, cells) } else { otherwise }
}

spec fn stores(site: Site, before: Cells, after: Cells, floor: Int, target: Cell) -> Bool {
  every cell: Cell {
    after[cell] == before[cell]
      or cell == target
      or (cell >= floor and site.program.temporaries.has(cell))
  }
}

// Nothing has changed but the intermediate results from `floor` up.
spec fn keeps(site: Site, before: Cells, after: Cells, floor: Int) -> Bool {
  every cell: Cell {
    after[cell] == before[cell] or (cell >= floor and site.program.temporaries.has(cell))
  }
}

proof fn keeps_values(site: Site, before: Cells, after: Cells, floor: Int) {
  about keeps(site, before, after, floor)

  require site.program.is_tidy(),
    floor >= site.program.layout.end,
    keeps(site, before, after, floor)

  claim if site.program.has_constants(before) { site.program.has_constants(after) }
  claim after[..site.program.layout.end] == before[..site.program.layout.end]
  claim site.program.layout.memory_in(after) == site.program.layout.memory_in(before)
}

// Returns the cell that the code writes the value to, and the link that it then follows.
fn check_assignment(site: Site, value: Expression, at: Address, floor: Int) -> (Cell, Link) {
  proved require site.program.is_tidy() and floor >= site.program.layout.end
  claim if succeeds {
    every cells: Cells {
      if site.program.has_constants(cells) {
        match site.value(value, cells) {
          none => site.ending_from(at, cells) == :faults(site.error(value, cells))
          some(number) => any after: Cells {
            stores(site, cells, after, floor, result.0)
              and after[result.0] == number
              and site.ending_from(at, cells) == site.ending_along(result.1, after)
          }
        }
      }
    }
  }

  :binary(operator, a, b) =
    value else return check_arithmetic(site, :add, value, :number(0), at, floor)
  if arithmetic_of(operator) is some(opcode) {
    return check_arithmetic(site, opcode, a, b, at, floor)
  }

  (yes, no) = check_test(site, value, at, floor)
  one = check_assignment(site, :number(1), within(site, yes), floor)
  need(check_assignment(site, :number(0), within(site, no), floor) == one)
  one
}

fn check_arithmetic(
  site: Site,
  opcode: Opcode,
  a: Expression,
  b: Expression,
  at: Address,
  floor: Int,
) -> (Cell, Link) {
  proved require site.program.is_tidy()
    and floor >= site.program.layout.end
    and opcode.is_arithmetic()
  claim if succeeds {
    every cells: Cells {
      if site.program.has_constants(cells) {
        if site.value(a, cells) is some(x)
            and site.value(b, cells) is some(y)
            and result_of(opcode, x, y) is some(number) {
          any after: Cells {
            stores(site, cells, after, floor, result.0)
              and after[result.0] == number
              and site.ending_from(at, cells) == site.ending_along(result.1, after)
          }
        } else {
          site.ending_from(at, cells) == :faults(
            first_error(site, a, b, cells, error_in(opcode, site.value(b, cells) else 0))
          )
        }
      }
    }
  }

  (first, second, last) = check_operands(site, a, b, at, floor)
  instruction = fetch(site, last)
  need(instruction.opcode == opcode and (instruction.left, instruction.right) == (first, second))
  (instruction.target, instruction.next)
}

// Returns the links that the code follows if the condition is true, and if it's false.
fn check_test(site: Site, condition: Expression, at: Address, floor: Int) -> (Link, Link) {
  proved require site.program.is_tidy() and floor >= site.program.layout.end
  claim if succeeds {
    every cells: Cells {
      if site.program.has_constants(cells) {
        match site.value(condition, cells) {
          none => site.ending_from(at, cells) == :faults(site.error(condition, cells))
          some(number) =>
            branches(site, at, cells, floor, if number != 0 { result.0 } else { result.1 })
        }
      }
    }
  }

  match condition {
    :binary(:either, a, b) => {
      (yes, no) = check_test(site, a, at, floor)
      exits = check_test(site, b, within(site, no), floor)
      need(exits.0 == yes)
      exits
    }
    :binary(:both, a, b) => {
      (yes, no) = check_test(site, a, at, floor)
      exits = check_test(site, b, within(site, yes), floor)
      need(exits.1 == no)
      exits
    }
    :binary(:equal, a, :number(0)) => negated(check_test(site, a, at, floor))
    :binary(:equal, a, b) => check_comparison(site, :equal, a, b, at, floor)
    :binary(:unequal, a, b) => negated(check_comparison(site, :equal, a, b, at, floor))
    :binary(:less, a, b) => check_comparison(site, :less, a, b, at, floor)
    :binary(:at_least, a, b) => negated(check_comparison(site, :less, a, b, at, floor))
    :binary(:greater, a, b) => check_comparison(site, :greater, a, b, at, floor)
    :binary(:at_most, a, b) => negated(check_comparison(site, :greater, a, b, at, floor))
    else => negated(check_comparison(site, :equal, condition, :number(0), at, floor))
  }
}

spec fn branches(site: Site, at: Address, cells: Cells, floor: Int, link: Link) -> Bool {
  any after: Cells {
    keeps(site, cells, after, floor)
      and site.ending_from(at, cells) == site.ending_along(link, after)
  }
}

fn negated(exits: (Link, Link)) -> (Link, Link) { (exits.1, exits.0) }

type Comparison = equal | less | greater

fn check_comparison(
  site: Site,
  comparison: Comparison,
  a: Expression,
  b: Expression,
  at: Address,
  floor: Int,
) -> (Link, Link) {
  proved require site.program.is_tidy() and floor >= site.program.layout.end
  claim if succeeds {
    every cells: Cells {
      if site.program.has_constants(cells) {
        if site.value(a, cells) is some(x) and site.value(b, cells) is some(y) {
          holds = match comparison {
            :equal => x == y
            :less => x < y
            :greater => x > y
          }

          branches(site, at, cells, floor, if holds { result.0 } else { result.1 })
        } else {
          site.ending_from(at, cells) == :faults(first_error(site, a, b, cells, :overflow))
        }
      }
    }
  }

  (first, second, last) = check_operands(site, a, b, at, floor)
  Instruction { opcode, left, right, next, otherwise, .. } = fetch(site, last)
  need(
    if comparison == :equal {
      opcode is :equal | :await_equal
    } else {
      opcode is :less | :await_less
    }
  )
  need((left, right) == if comparison == :greater { (second, first) } else { (first, second) })
  (next, otherwise)
}

// Returns the cells that have the two values, and the instruction that comes after working them
// out.
fn check_operands(
  site: Site,
  a: Expression,
  b: Expression,
  at: Address,
  floor: Int,
) -> (Cell, Cell, Address) {
  proved require site.program.is_tidy() and floor >= site.program.layout.end
  claim if succeeds {
    every cells: Cells {
      if site.program.has_constants(cells) {
        if site.value(a, cells) is some(x) and site.value(b, cells) is some(y) {
          any after: Cells {
            keeps(site, cells, after, floor)
              and (after[result.0], after[result.1]) == (x, y)
              and site.ending_from(at, cells) == site.ending_from(result.2, after)
          }
        } else {
          site.ending_from(at, cells) == :faults(first_error(site, a, b, cells, :overflow))
        }
      }
    }
  }

  (first, middle) = check_operand(site, a, at, floor)
  above = if site.program.temporaries.has(first) { max(floor, Int(first) + 1) } else { floor }
  (second, last) = check_operand(site, b, middle, above)
  (first, second, last)
}

fn check_operand(site: Site, operand: Expression, at: Address, floor: Int) -> (Cell, Address) {
  proved require site.program.is_tidy() and floor >= site.program.layout.end
  claim if succeeds {
    every cells: Cells {
      if site.program.has_constants(cells) {
        match site.value(operand, cells) {
          none => site.ending_from(at, cells) == :faults(site.error(operand, cells))
          some(number) => any after: Cells {
            keeps(site, cells, after, floor)
              and after[result.0] == number
              and site.ending_from(at, cells) == site.ending_from(result.1, after)
          }
        }
      }
    }
  }

  match operand {
    :number(number) => (constant(site, number), at)
    :variable(variable) => (cell_of(site, variable), at)
    :binary(_, _, _) => {
      (cell, next) = check_assignment(site, operand, at, floor)
      need(cell >= floor and site.program.temporaries.has(cell))
      (cell, within(site, next))
    }
  }
}

fn constant(site: Site, number: Int) -> Cell {
  claim if succeeds {
    every cells: Cells {
      if site.program.has_constants(cells) { cells[result] == number }
    }
  }

  for cell in Int(site.program.layout.end)..min(site.program.cells.size, max_cells) {
    if site.program.cells[cell] == number and not site.program.temporaries.has(Cell(cell)) {
      return Cell(cell)
    }
  }

  fail Mismatch {}
}

fn cell_of(site: Site, variable: Variable) -> Cell {
  cell = site.program.layout.memory_at + variable.address(site.locals_at)
  need(cell < site.program.layout.end)
  Cell(cell)
}

fn event_cell(site: Site, event: u32) -> Cell {
  cell = Int(site.program.layout.events_at) + event
  need(cell < site.program.layout.memory_at)
  Cell(cell)
}

fn fetch(site: Site, address: Address) -> Instruction {
  need(site.allows(address))
  site.program.code[address]
}

// Returns where a link leads that stays within the step.
fn within(site: Site, link: Link) -> Address {
  need(link.steps == 0 and link.to != site.start)
  link.to
}

fn ends_at(site: Site, link: Link, step: u32) -> Bool {
  link.steps > 0 and site.program.source_of(link.to) == step
}
