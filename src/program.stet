// Compiles a script to flat instructions on one list of cells. Each copy of a thread has its own
// instructions, so every operand is a fixed cell, and a step is usually one instruction.
import ./expression { Expression, Operator, Variable }
import ./faithful { is_faithful }
import ./moves { error_in, has }
import ./outcome { FailureKind }
import ./script { Action, Script, finished }
import ./validate
import ./world { combine }

// A Machine keeps a set of threads in one word, and its cells in an array.
pub const max_machine_threads = 64
pub const max_cells = 1024

pub type ThreadIndex = u8 where it < max_machine_threads
pub type Cell = u16 where it < max_cells
pub type Address = u16
pub type Cells = [Int; max_cells]

// Each loop has a mark below this, which it shares with others if there are many.
pub const loop_marks = 32

// A shorter `repeat` isn't worth skipping, so it gets no mark.
const fewest_repeats = 10

// An arithmetic instruction sets `target` from `left` and `right`, and a comparison goes to
// `otherwise` if it's false. A lock is the `target`. The arithmetic ones come first, which
// `Residue.run` relies on.
pub type Opcode =
  | add
  | subtract
  | multiply
  | divide
  | remainder
  | less
  | equal
  | await_less  // These two are for a wait with one comparison. It blocks if it leads to itself.
  | await_equal
  | repeat     // Counts `left` up to `right`, and then sets it to 0 and goes to `otherwise`.
  | loop_head  // Does nothing, but can pause. Its `target` is the loop's mark.
  | acquire
  | release
  | yield
  | block   // Waits for a write to a cell that its step watches. `next` leads back to that step.
  | refute  // Fails an assertion.
  | end

pub fn Opcode.is_arithmetic(self) -> Bool {
  self is :add | :subtract | :multiply | :divide | :remainder
}

pub fn Opcode.reads_cells(self) -> Bool {
  @is_arithmetic() or self is :less | :equal | :await_less | :await_equal | :repeat
}

pub spec fn result_of(opcode: Opcode, a: Int, b: Int) -> Int? {
  match opcode {
    :add => combine(:add, a, b)
    :subtract => combine(:subtract, a, b)
    :multiply => combine(:multiply, a, b)
    :divide => combine(:divide, a, b)
    :remainder => combine(:remainder, a, b)
    else => none
  }
}

// Works out an arithmetic instruction's result.
pub inline fn calculate(opcode: Opcode, a: Int, b: Int) -> Int {
  claim result_of(opcode, a, b) == if succeeds { some(result) } else { none }
  claim if fails kind { kind == error_in(opcode, b) }

  match opcode {
    :add => a.checked_add(b) else fail FailureKind.overflow
    :subtract => a.checked_sub(b) else fail FailureKind.overflow
    :multiply => a.checked_mul(b) else fail FailureKind.overflow
    :divide | :remainder if b == 0 => fail FailureKind.division_by_zero
    :divide => a.checked_div(b) else fail FailureKind.overflow
    :remainder => if b == -1 { 0 } else { a % b }  // The lowest number over -1 would overflow.
    else => panic("that instruction isn't arithmetic")
  }
}

// `steps` is 1 if following the link completes one of the script's steps, and otherwise 0.
pub data Link { to: Address = 0, steps: u16 = 0 }

pub data Instruction {
  opcode: Opcode,
  target: Cell = 0,
  left: Cell = 0,
  right: Cell = 0,
  next: Link = Link {},
  otherwise: Link = Link {},
}

// A run's cells start with the steps that are left in each thread's budget. A lock holds
// `no_holder` or its holder's index. Constants and intermediate results come after `end`.
pub data Layout { locks_at: Cell, events_at: Cell, memory_at: Cell, locals_at: Cell, end: Cell }

pub spec fn Layout.memory_in(self, cells: Cells) -> [Int] { cells[min(@memory_at, @end)..@end] }

pub const no_holder = -1

pub data Program {
  code: List<Instruction>,
  sources: List<u32>,  // This has the step that each instruction is part of.
  cells: List<Int>,    // These are the values that a run starts with.
  layout: Layout,
  temporaries: List<Cell> = [],
  watched: List<List<Cell>>,  // This has the counters that each step waits for.

  // The first instructions of a thread's steps are side by side, between these two addresses.
  starts: [Address; max_machine_threads] = [0; max_machine_threads],
  ends: [Int; max_machine_threads] = [0; max_machine_threads],

  foreground: u64 = 0,  // Bit n stands for thread n.
  awaited: u64 = 0,     // These are the foreground threads that have any steps.
}

pub spec fn Program.awaits(
  self,
  positions: [Address; max_machine_threads],
  thread: ThreadIndex,
) -> Bool {
  has(@foreground, thread) and @opcode_at(positions[thread]) != :end
}

pub spec fn Program.has_ended(self, positions: [Address; max_machine_threads]) -> Bool {
  every thread: ThreadIndex { not @awaits(positions, thread) }
}

// Every thread ends at address 0.
pub fn Program.starts_step(self, thread: ThreadIndex, address: Address) -> Bool {
  address == 0 or @starts[thread] <= address < @ends[thread]
}

pub fn Program.source_of(self, address: Address) -> u32 { @sources.get(address) else finished }

pub spec fn Program.has_constants(self, cells: Cells) -> Bool {
  every cell: Cell {
    if @layout.end <= cell < @cells.size and not @temporaries.has(cell) {
      cells[cell] == @cells[cell]
    }
  }
}

// A thread that's blocked at the address has to be woken when the cell is written.
pub fn Program.depends(self, address: Address, cell: Cell) -> Bool {
  instruction = @code.get(address) else return false
  match instruction.opcode {
    :end => false
    :acquire => cell == instruction.target
    :await_less | :await_equal => cell == instruction.left or cell == instruction.right
    else => @watched.get(@source_of(address)) is some(cells) and cells.has(cell)
  }
}

pub fn Program.opcode_at(self, address: Address) -> Opcode { @code.get(address)?.opcode else :end }

// Only `acquire` and `release` touch a lock's cell, and no instruction touches a budget.
pub fn Program.suits(self, instruction: Instruction) -> Bool {
  Instruction { opcode, target, left, right, next, otherwise } = instruction
  Layout { locks_at, events_at, locals_at, .. } = @layout
  (not opcode.reads_cells() or min(left, right) >= events_at) and match opcode {
    :add | :subtract | :multiply | :divide | :remainder =>
      events_at <= target < @cells.size and @may_follow(next)
    :less | :equal | :await_less | :await_equal => @may_follow(next) and @may_follow(otherwise)
    :repeat => target == left and left >= locals_at and next.steps == 1 and otherwise.steps == 1
    :loop_head => next.steps == 0 and @may_follow(next)
    :acquire | :release => locks_at <= target < events_at and next.steps == 1
    :yield => next.steps == 1
    :block => next.steps == 0 and @opcode_at(next.to) is not :acquire | :await_less | :await_equal
    :refute | :end => true
  }
}

// An `acquire` is a whole step.
fn Program.may_follow(self, link: Link) -> Bool {
  link.steps == 1 or (link.steps == 0 and @opcode_at(link.to) != :acquire)
}

pub spec fn Program.is_tidy(self) -> Bool {
  Layout { locks_at, events_at, memory_at, locals_at, end } = @layout
  0 < locks_at <= events_at <= memory_at <= locals_at <= end <= @cells.size <= max_cells
    and (every instruction in @code { @suits(instruction) })
    and every thread: ThreadIndex { has(@awaited, thread) == @awaits(@starts, thread) }
}

type TooLarge {}

type Compiler {
  program: Program,
  constants: Map<Int, Cell> = Map(),
  locals_at: Size = 0,
  step: u32 = finished,
  loops: Int = 0,
}

// Returns none if the script has too many threads, cells or instructions, or if a fault in the
// compiler has made code that doesn't match it.
pub fn compile(script: Script) -> Program? {
  claim if result is some(program) { is_faithful(program, script) }

  if not 0 < script.threads.size <= max_machine_threads { return none }
  program = compile_threads(script) catch TooLarge(_) { return none }
  if validate.is_valid(program, script) { program } else { none }
}

fn compile_threads(script: Script) -> Program {
  layout = layout_of(script)
  var cells = List.filled(layout.end, 0)
  cells[layout.locks_at..layout.events_at].fill(no_holder)
  for index, counter in script.counters { cells[layout.memory_at + index] = counter.initial }

  code: List<Instruction> = [Instruction { opcode: :end }]
  watched = script.steps.map(step => watched_by(step.action, layout))
  var compiler = Compiler { program: Program { code, sources: [finished], cells, layout, watched } }
  for index, thread in script.threads {
    bit: u64 = if thread.is_background { 0 } else { u64(1) << index }
    compiler.program.foreground |= bit
    if thread.start == finished { continue }
    compiler.program.awaited |= bit
    compiler.program.starts[index] = address_at(compiler.program.code.size)
    compiler.locals_at = thread.locals_at
    compiler.program.ends[index] = compiler.program.code.size + (thread.end - thread.start)
    compiler.add_thread(script, thread.start, thread.end)
  }

  compiler.program
}

fn address_at(index: Int) -> Address { Address.of(index) else fail TooLarge {} }

fn cell_at(index: Int) -> Cell { Cell.of(index) else fail TooLarge {} }

fn layout_of(script: Script) -> Layout {
  locks_at = script.threads.size
  events_at = locks_at + script.locks.size
  memory_at = events_at + script.events.size
  Layout {
    locks_at: cell_at(locks_at),
    events_at: cell_at(events_at),
    memory_at: cell_at(memory_at),
    locals_at: cell_at(memory_at + script.counters.size),
    end: cell_at(memory_at + script.counters.size + script.local_count),
  }
}

// The steps' first instructions are side by side, so links to them are known in advance. Any others
// follow. Each step is compiled from its last instruction back to its first.
fn Compiler.add_thread(edit self, script: Script, first: u32, end: u32) {
  offset = @program.code.size - first
  for step in first..end {
    @step = step
    _ = @emit(Instruction { opcode: :end })
  }

  var heads = Set<u32>()
  for index in reverse first..end {
    step = script.steps[index]
    for following in [step.next, step.otherwise] {
      if following <= index { heads.add(following) }
    }

    @step = index
    start = Link { to: address_at(offset + index) }
    (next, otherwise) = (link_to(step.next, offset), link_to(step.otherwise, offset))
    action = @add_step(script, step.action, start, next, otherwise)
    if heads.has(index) and not (step.action is :repeat(_, times) and times < fewest_repeats) {
      _ = @emit(Instruction { opcode: :loop_head, target: Cell(@loops % loop_marks), next: action })
      @loops += 1
    }

    @program.code[start.to] = @program.code[@program.code.size - 1]
    @truncate(@program.code.size - 1)
  }
}

fn link_to(step: u32, offset: Int) -> Link {
  Link { to: if step == finished { 0 } else { address_at(offset + step) }, steps: 1 }
}

fn Compiler.add_step(
  edit self,
  script: Script,
  action: Action,
  start: Link,
  next: Link,
  otherwise: Link,
) -> Link {
  Layout { locks_at, events_at, .. } = @program.layout
  match action {
    :end => panic("the last step belongs to no thread")
    :assign(variable, value) => @assign(@cell_of(variable), value, next, 0)
    :assert(condition) => @test(condition, next, @emit(Instruction { opcode: :refute }), 0)
    :branch(condition) => @test(condition, next, otherwise, 0)
    :repeat(passes, times) => {
      (left, right) = (@cell_of(passes), @constant(times))
      @emit(Instruction { opcode: :repeat, target: left, left, right, next, otherwise })
    }
    :acquire(lock) => @emit(Instruction { opcode: :acquire, target: Cell(locks_at + lock), next })
    :release(lock) => @emit(Instruction { opcode: :release, target: Cell(locks_at + lock), next })
    :signal(event) => @assign(Cell(events_at + event), :number(1), next, 0)
    :reset(event) => @assign(Cell(events_at + event), :number(0), next, 0)
    :wait(event) => {
      cell = Cell(events_at + event)
      is_automatic = script.events[event].is_automatic
      through = if is_automatic { @assign(cell, :number(0), next, 0) } else { next }
      right = @constant(0)
      @emit(Instruction {
        opcode: :await_equal,
        left: cell,
        right,
        next: start,
        otherwise: through,
      })
    }
    :wait_until(condition) => @wait_until(condition, start, next)
    :yield => @emit(Instruction { opcode: :yield, next })
  }
}

fn Compiler.wait_until(edit self, condition: Expression, start: Link, next: Link) -> Link {
  size = @program.code.size
  simple = @test(condition, next, start, 0)
  if @program.code.size == size + 1 {
    edit only = @program.code[size]
    only.opcode = if only.opcode == :less { :await_less } else { :await_equal }
    return simple
  }

  @truncate(size)
  @test(condition, next, @emit(Instruction { opcode: :block, next: start }), 0)
}

fn Compiler.truncate(edit self, size: Size) {
  @program.code.truncate(size)
  @program.sources.truncate(size)
}

fn watched_by(action: Action, layout: Layout) -> List<Cell> {
  :wait_until(condition) = action else return []
  condition.counters().map(index => Cell(layout.memory_at + index))
}

pub table arithmetic_of(operator: Operator) -> Opcode? {
  :add       => :add
  :subtract  => :subtract
  :multiply  => :multiply
  :divide    => :divide
  :remainder => :remainder
  else       => none
}

// Only the last instruction writes the target. `depth` counts the temporaries that are in use.
fn Compiler.assign(edit self, target: Cell, value: Expression, next: Link, depth: Size) -> Link {
  :binary(operator, left, right) =
    value else return @operate(Instruction { opcode: :add, target, next }, value, :number(0), depth)

  if arithmetic_of(operator) is some(opcode) {
    return @operate(Instruction { opcode, target, next }, left, right, depth)
  }

  yes = @assign(target, :number(1), next, depth)
  no = @assign(target, :number(0), next, depth)
  @test(value, yes, no, depth)
}

fn Compiler.test(edit self, condition: Expression, yes: Link, no: Link, depth: Size) -> Link {
  match condition {
    :binary(:either, a, b) => @test(a, yes, @test(b, yes, no, depth), depth)
    :binary(:both, a, b) => @test(a, @test(b, yes, no, depth), no, depth)
    :binary(:equal, a, :number(0)) => @test(a, no, yes, depth)
    :binary(:equal, a, b) => @operate(comparison(:equal, yes, no), a, b, depth)
    :binary(:unequal, a, b) => @operate(comparison(:equal, no, yes), a, b, depth)
    :binary(:less, a, b) => @operate(comparison(:less, yes, no), a, b, depth)
    :binary(:at_least, a, b) => @operate(comparison(:less, no, yes), a, b, depth)
    :binary(:greater, a, b) => @operate(comparison(:less, yes, no), a, b, depth, is_swapped: true)
    :binary(:at_most, a, b) => @operate(comparison(:less, no, yes), a, b, depth, is_swapped: true)
    else => @operate(comparison(:equal, no, yes), condition, :number(0), depth)
  }
}

fn comparison(opcode: Opcode, next: Link, otherwise: Link) -> Instruction {
  Instruction { opcode, next, otherwise }
}

// Gives the instruction its operands. `a` is always worked out first, since both might fail.
fn Compiler.operate(
  edit self,
  instruction: Instruction,
  a: Expression,
  b: Expression,
  depth: Size,
  is_swapped: Bool = false,
) -> Link {
  (first, second) = (@operand(a, depth), @operand(b, depth + 1))
  (left, right) = if is_swapped { (second, first) } else { (first, second) }
  var start = @emit(Instruction { ..instruction, left, right })
  if b is :binary(_, _, _) { start = @assign(second, b, start, depth + 1) }
  if a is :binary(_, _, _) { start = @assign(first, a, start, depth) }
  start
}

fn Compiler.operand(edit self, expression: Expression, depth: Size) -> Cell {
  match expression {
    :number(number) => @constant(number)
    :variable(variable) => @cell_of(variable)
    :binary(_, _, _) => {
      while @program.temporaries.size <= depth {
        cell = @new_cell(0)
        @program.temporaries.push(cell)
      }

      @program.temporaries[depth]
    }
  }
}

fn Compiler.cell_of(self, variable: Variable) -> Cell {
  Cell(@program.layout.memory_at + variable.address(@locals_at))
}

fn Compiler.constant(edit self, number: Int) -> Cell {
  if @constants.get(number) is some(known) { return known }
  cell = @new_cell(number)
  @constants[number] = cell
  cell
}

fn Compiler.new_cell(edit self, initial: Int) -> Cell {
  @program.cells.push(initial)
  cell_at(@program.cells.size - 1)
}

fn Compiler.emit(edit self, instruction: Instruction) -> Link {
  @program.code.push(instruction)
  @program.sources.push(@step)
  Link { to: address_at(@program.code.size - 1) }
}
