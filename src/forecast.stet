// Works out what further passes of a loop would do, from the instructions that one pass ran.
//
// It guesses that each cell changes by as much in every pass as it did in that one, and follows
// those slopes through the instructions. If they come out as they went in, the guess holds by
// induction, for as long as every comparison has the same answer. A cell whose guess is wrong is
// carried from pass to pass instead, and whatever depends on it goes into the residue.
part proofs/forecast

import ./moves { answer, applied }
import ./passes { after_passes, after_trace, goes_alike, has_yield, is_above, repeats, stays_above }
import ./program { Address, Cell, Cells, Instruction, Opcode, calculate, max_cells, result_of }
import ./residue { OutOfRegisters, Reach, Register, Registers, Residue, Role }

// With these limits, a value that changes steadily can't overflow in any of the passes.
const max_passes = 1 << 30
const max_slope = 1 << 30
const max_changing_value = 1 << 61

// Carrying one cell can spoil the guess for another, so it may take a few tries to find them all.
const max_tries = 4

// Only the cells that a pass touches are looked at, and the others stay unseen.
type Shape = steady | irregular | unseen

// This is `value` in the recorded pass. In the nth pass after that, it's `value + n * slope` if
// it's steady, and in the residue's register if it's irregular.
type Trend { value: Int = 0, slope: i32 = 0, register: Register = 0, shape: Shape = :steady }

inline fn steady_trend(value: Int, slope: Int?) -> Trend? {
  change = try slope
  if change == 0 { return Trend { value } }
  if not -max_slope <= change <= max_slope { return none }
  if not -max_changing_value <= value <= max_changing_value { return none }
  Trend { value, slope: i32(change) }
}

inline fn are_steady(a: Trend, b: Trend) -> Bool { a.shape == :steady and b.shape == :steady }

// The register has the cell's value between two passes.
type Carried { cell: Cell, register: Register }

pub type Forecast {
  trends: [Trend; max_cells] = [Trend { shape: :unseen }; max_cells],
  seen: List<Cell> = [],
  guessed: List<Cell> = [],    // These were read before they were written, and taken as steady.
  misjudged: List<Cell> = [],  // These turned out not to be, in an earlier try.
  carried: List<Carried> = [],
  residue: Residue = Residue.new(),
  // The steady comparisons keep their answers for this many more passes.
  pub readonly passes: Int = 0,
  pub readonly work: Int = 0,  // This is roughly how many instructions the last forecast looked at.
}
  claim every cell: Cell { @trends[cell].shape == :unseen or @seen.has(cell) }

pub fn Forecast.new() -> Box<Forecast> { Box.of(Forecast {}) }

// One pass of a loop, which took the cells from `before` to `after`. `trace` has the instructions
// that it ran on counters, locals and events, and the yields that it ignored.
pub data Pass {
  before: [Int],
  after: [Int],
  trace: [Address],
  most_while_eager: Int,
  first: ProofOnly<Cells>,  // From `floor` on, this is `before` at its full size.
  floor: ProofOnly<Int>,    // The cells below this are for budgets and locks.
}

pub spec fn Pass.is_recorded(self, code: [Instruction]) -> Bool {
  stays_above(code, @trace, @floor) and @after.size == max_cells and every cell: Cell {
    if cell >= @floor {
      @after[cell] == after_trace(code, @trace, @first)[cell]
        and (@before.get(cell) else @first[cell]) == @first[cell]
    }
  }
}

// `apply` would turn the pass's cells into those that this many further passes would leave.
pub spec fn Forecast.foresees(self, code: [Instruction], pass: Pass, passes: Int) -> Bool {
  ending = after_passes(code, pass.trace, after_trace(code, pass.trace, pass.first), passes)
  @is_ready(passes) and every cell: Cell {
    pass.after.get(cell) is some(start)
      and @cell_after(cell, passes, start) == if cell < pass.floor { start } else { ending[cell] }
  }
}

pub spec fn Forecast.cell_after(self, cell: Cell, passes: Int, start: Int) -> Int {
  @foretells(cell, @residue.history, passes, start)
}

pub spec fn Forecast.is_ready(self, passes: Int) -> Bool {
  passes > 0
    and @lists_seen(0)
    and (every cell: Cell {
      @trends[cell].shape != :irregular or any entry in @carried { entry.cell == cell }
    })
    and every entry in @carried {
      if @trends[entry.cell].shape == :irregular {
        @residue.history.get(passes - 1) is some(last)
          and @residue.values[entry.register] == last[@trends[entry.cell].register]
      }
    }
}

// Returns how many more passes would go as that one did, up to `most`. It gives up early, with 0,
// if they'd be fewer than `fewest`.
pub fn Forecast.predict(
  edit self,
  code: [Instruction],
  pass: Pass,
  fewest: Int,
  most: Int,
) -> Reach {
  proved require pass.is_recorded(code)

  // Those passes really would go as this one did, with nothing failing.
  claim if result.passes > 0 {
    result.passes <= most
      and repeats(code, pass.trace, pass.first, result.passes)
      and @foresees(code, pass, result.passes)
  }

  claim if result.passes > 0 and has_yield(code, pass.trace) {
    result.passes <= pass.most_while_eager
  }

  @misjudged.clear()
  @work = 0
  {
    for _ in 0..max_tries {
      @start_over(most)
      @work += pass.trace.size
      for done, address in pass.trace {
        invariant if has_yield(code, pass.trace[..done]) { @passes <= pass.most_while_eager }
        invariant @is_tidy(pass)
          and @passes <= most
          and @has_followed(code, pass, pass.trace[..done])

        @follow(code[address], pass, proof_only(after_trace(code, pass.trace[..done], pass.first)))
        if @passes < fewest { return Reach { passes: 0 } }
      }

      if @check_guesses(pass) { return @run_residue(proof_only(code), pass) }
    }
  } catch OutOfRegisters(_) {}

  Reach { passes: 0 }
}

// Brings the counters and locals forward by the number of passes that `predict` has just returned.
pub fn Forecast.apply(self, edit cells: [Int], passes: Int) {
  proved require @is_ready(passes) and cells.size == max_cells
  claim every cell: Cell { cells[cell] == @cell_after(cell, passes, (old cells)[cell]) }

  for done, cell in @seen {
    invariant every other: Cell {
      cells[other]
        == (old cells)[other]
          + if @seen[..done].has(other) { passes * @trends[other].slope } else { 0 }
    }

    cells[cell] += passes * @trends[cell].slope
  }

  for done, entry in @carried {
    invariant every cell: Cell {
      if @trends[cell].shape != :irregular
          or any earlier in @carried[..done] { earlier.cell == cell } {
        cells[cell] == @cell_after(cell, passes, (old cells)[cell])
      }
    }

    if @trends[entry.cell].shape == :irregular {
      cells[entry.cell] = @residue.values[entry.register]
    }
  }
}

fn Forecast.start_over(edit self, most: Int) {
  claim @seen.is_empty()
    and @guessed.is_empty()
    and @carried.is_empty()
    and @passes == min(most, max_passes)

  for cell in @seen { @trends[cell].shape = :unseen }
  @seen.clear()
  @guessed.clear()
  @carried.clear()
  @residue.clear()
  @passes = min(most, max_passes)
}

// Returns whether every guess was right, and notes those that weren't.
fn Forecast.check_guesses(edit self, pass: Pass) -> Bool {
  proved require every cell in @guessed {
    (pass.before.get(cell) else pass.first[cell]) == pass.first[cell]
  }

  claim identical(self, Forecast { ..old self, misjudged: @misjudged })
  claim if result { @has_guessed_right(pass) }

  known = @misjudged.size
  for cell in @guessed {
    trend = @trends[cell]
    if trend.shape != :steady or trend.slope != pass.after[cell] - pass.before[cell] {
      @misjudged.push(cell)
    }
  }

  @misjudged.size == known
}

fn Forecast.run_residue(edit self, code: ProofOnly<List<Instruction>>, pass: Pass) -> Reach {
  proved require pass.is_recorded(code) and @is_tidy(pass)
  proved require @has_followed(code, pass, pass.trace) and @has_guessed_right(pass)
  claim if succeeds and result.passes > 0 {
    result.passes <= old @passes
      and repeats(code, pass.trace, pass.first, result.passes)
      and @foresees(code, pass, result.passes)
  }

  if @residue.is_empty() {
    proof if @passes > 0 {
      holds_by_induction(
        self,
        code,
        pass,
        range_list(0, @passes).map(_ => @residue.values),
        @passes,
      )
    }

    return Reach { passes: @passes }
  }

  @carry_results(pass)
  @close_carries(pass)
  spec closed = self
  reach = @residue.run(@passes)
  proof if reach.passes > 0 {
    holds_by_induction(closed, code, pass, @residue.history, reach.passes)
  }

  @work += reach.passes * @residue.size() / 4
  reach
}

// A cell that's written before it's read needs a register too, for its last value.
inline fn Forecast.carry_results(edit self, pass: Pass) {
  proved require @is_tidy(pass)
  claim (@trends, @seen, @guessed, @passes) == old (@trends, @seen, @guessed, @passes)
  claim if succeeds {
    @is_tidy(pass) and (old @carried).is_prefix_of(@carried) and @residue.extends(old @residue)
  }

  claim if succeeds {
    every cell: Cell {
      @trends[cell].shape != :irregular or any entry in @carried { entry.cell == cell }
    }
  }

  inputs = @carried.size
  for at in 0..@seen.size {
    invariant every entry in @carried[inputs..] { @seen[..at].has(entry.cell) }

    cell = @seen[at]
    if @trends[cell].shape == :irregular
        and not @carried[..inputs].any(input => input.cell == cell) {
      _ = @carry(cell, pass)
    }
  }
}

// Has each pass start with the values that the one before it ended with.
inline fn Forecast.close_carries(edit self, pass: Pass) {
  proved require @is_tidy(pass)
  claim identical(self, Forecast { ..old self, residue: @residue })
  claim every entry in @carried { @closes(entry, pass) }
  claim every earlier: Int {
    every registers: Registers {
      @residue.allows(earlier, registers) == (old @residue).allows(earlier, registers)
    }
  }

  for done, entry in @carried {
    invariant every register: Register {
      @residue.roles.get(register) == (old @residue).roles.get(register)
        or any closed in @carried[..done] { closed.register == register }
    }

    (register, ending) = (entry.register, @trends[entry.cell])
    if ending.shape == :steady {
      @residue.carry(register, register, ending.slope)
    } else {
      @residue.carry(register, ending.register)
    }
  }
}

fn Forecast.carry(edit self, cell: Cell, pass: Pass) -> Register {
  register = @residue.input(pass.after[cell])
  @carried.push(Carried { cell, register })
  register
}

// The recorded pass came to this instruction with the cells in `recorded`.
inline fn Forecast.follow(
  edit self,
  instruction: Instruction,
  pass: Pass,
  recorded: ProofOnly<Cells>,
) {
  proved require pass.starts_right() and is_above(instruction, pass.floor)
  proved require @is_tidy(pass) and @tracks(pass, recorded)
  claim if instruction.opcode == :yield { @passes <= pass.most_while_eager }
  claim if succeeds {
    @is_tidy(pass) and @passes <= old @passes and @tracks(pass, applied(instruction, recorded))
  }

  claim if succeeds {
    every outlook: Outlook {
      if @admits(pass, outlook) {
        (old self).admits(pass, outlook) and every cells: Cells {
          if (old self).describes(outlook, cells) {
            @describes(outlook, applied(instruction, cells))
              and answer(instruction, cells) == answer(instruction, recorded)
          }
        }
      }
    }
  }

  Instruction { opcode, target, left, right, .. } = instruction
  if opcode == :yield {
    @passes = min(@passes, pass.most_while_eager)
    return
  }

  @read(right, pass, is_irregular: false)

  // This saves a try for a running total of something irregular.
  @read(left, pass, is_irregular: target == left and @trends[right].shape == :irregular)
  @follow_known(instruction, pass, recorded)
}

inline fn Forecast.follow_known(
  edit self,
  instruction: Instruction,
  pass: Pass,
  recorded: ProofOnly<Cells>,
) {
  proved require instruction.opcode != :yield and is_above(instruction, pass.floor)
  proved require @is_tidy(pass) and @tracks(pass, recorded)
  proved require @trends[instruction.left].shape != :unseen
    and @trends[instruction.right].shape != :unseen
  claim if succeeds {
    @is_tidy(pass) and @passes <= old @passes and @tracks(pass, applied(instruction, recorded))
  }

  claim if succeeds {
    every outlook: Outlook {
      if @admits(pass, outlook) {
        (old self).admits(pass, outlook) and every cells: Cells {
          if (old self).describes(outlook, cells) {
            @describes(outlook, applied(instruction, cells))
              and answer(instruction, cells) == answer(instruction, recorded)
          }
        }
      }
    }
  }

  Instruction { opcode, target, left, right, .. } = instruction
  (a, b) = (@trends[left], @trends[right])
  match opcode {
    :less | :await_less => _ = @keep_less(a, b)
    :equal | :await_equal => @keep_equal(a, b)
    :repeat => @write(
      target,
      if @keep_less(a, b) { @compute(:add, a, Trend { value: 1 }) } else { Trend {} },
    )
    :add => @write(target, @compute(:add, a, b))
    else => @write(target, @compute(opcode, a, b))
  }
}

// Gives the cell a trend, if it has none yet.
inline fn Forecast.read(edit self, cell: Cell, pass: Pass, is_irregular: Bool) {
  proved require pass.starts_right() and cell >= pass.floor and @is_tidy(pass)
  claim if succeeds {
    @is_tidy(pass) and @passes == old @passes and @reads_on_from(old self, pass)
  }

  claim if succeeds {
    every other: Cell {
      if other == cell or (old @trends)[other].shape != :unseen { @trends[other].shape != :unseen }
    }
  }

  if @trends[cell].shape != :unseen { return }
  value = pass.before[cell]
  @seen.push(cell)
  if not is_irregular
      and not @misjudged.has(cell)
      and steady_trend(value, pass.after[cell].checked_sub(value)) is some(trend) {
    @guessed.push(cell)
    @trends[cell] = trend
  } else {
    register = @carry(cell, pass)
    @trends[cell] = Trend { value, register, shape: :irregular }
  }
}

inline fn Forecast.write(edit self, cell: Cell, trend: Trend) {
  if @trends[cell].shape == :unseen { @seen.push(cell) }
  @trends[cell] = trend
}

inline fn Forecast.compute(edit self, opcode: Opcode, a: Trend, b: Trend) -> Trend {
  proved require a.is_valid(@residue) and b.is_valid(@residue) and @passes <= max_passes
  claim if succeeds { @narrows(old self) and result.is_new(@residue) }
  claim if succeeds { result_of(opcode, a.value, b.value) == result.value }
  claim if succeeds {
    every earlier: Int {
      every registers: Registers {
        if @allows(earlier, registers) {
          result_of(opcode, a.in_pass(earlier, registers), b.in_pass(earlier, registers))
            == result.in_pass(earlier, registers)
        }
      }
    }
  }

  value = calculate(opcode, a.value, b.value) catch _ { panic("the recorded pass didn't fail") }
  if are_steady(a, b) and steady_trend(value, @slope_of(opcode, a, b)) is some(trend) {
    prove every passes in 1..=@passes {
      result_of(opcode, a.value + passes * a.slope, b.value + passes * b.slope)
        == value + passes * trend.slope
    }

    prove every earlier in 0..@passes {
      result_of(opcode, a.value + (earlier + 1) * a.slope, b.value + (earlier + 1) * b.slope)
        == value + (earlier + 1) * trend.slope
    }

    return trend
  }

  (left, right) = (@register_of(a), @register_of(b))
  Trend { value, register: @residue.compute(opcode, left, right), shape: :irregular }
}

// Returns none if the result doesn't change by the same amount in each pass.
inline fn Forecast.slope_of(edit self, opcode: Opcode, a: Trend, b: Trend) -> Int? {
  proved require result_of(opcode, a.value, b.value) is not none and @passes <= max_passes
  claim identical(self, Forecast { ..old self, passes: @passes }) and @passes <= old @passes
  claim if result is some(slope) {
    (opcode is not :divide | :remainder or b.slope == 0) and every passes in 1..=@passes {
      exactly(opcode, a.value + passes * a.slope, b.value + passes * b.slope)
        == exactly(opcode, a.value, b.value) + passes * slope
    }
  }

  (a_slope, b_slope) = (Int(a.slope), Int(b.slope))
  match opcode {
    :add => a_slope + b_slope
    :subtract => a_slope - b_slope
    :multiply if b_slope == 0 => a_slope.checked_mul(b.value)
    :multiply if a_slope == 0 => b_slope.checked_mul(a.value)
    :divide | :remainder if a_slope == 0 and b_slope == 0 => 0
    :divide | :remainder if b_slope == 0 and a_slope % b.value == 0 => {
      // Division rounds toward 0, so the pattern changes with the sign.
      zero = Trend { value: 0 }
      if a.value < 0 { @keep_apart(a, zero, 0) } else { @keep_apart(zero, a, 0) }
      prove every passes in 1..=@passes {
        later = a.value + passes * a.slope
        later / b.value == a.value / b.value + passes * (a.slope / b.value)
          and later % b.value == a.value % b.value
      }

      if opcode == :divide { a_slope / b.value } else { 0 }
    }
    else => none
  }
}

fn Forecast.compare_in_residue(edit self, opcode: Opcode, a: Trend, b: Trend, holds: Bool) {
  proved require opcode is :less | :equal and a.is_valid(@residue) and b.is_valid(@residue)
  claim if succeeds {
    @narrows(old self) and every earlier: Int {
      every registers: Registers {
        (x, y) = (a.in_pass(earlier, registers), b.in_pass(earlier, registers))
        if @allows(earlier, registers) {
          holds == if opcode == :less { x < y } else { x == y }
        }
      }
    }
  }

  (left, right) = (@register_of(a), @register_of(b))
  @residue.compare(opcode, left, right, holds)
}

inline fn Forecast.register_of(edit self, trend: Trend) -> Register {
  proved require trend.is_valid(@residue)
  claim if succeeds {
    @narrows(old self) and result < @residue.roles.size and every earlier: Int {
      every registers: Registers {
        if @allows(earlier, registers) { registers[result] == trend.in_pass(earlier, registers) }
      }
    }
  }

  if trend.shape == :steady {
    @residue.steady(trend.value + trend.slope, trend.slope)
  } else {
    trend.register
  }
}

// Allows only the passes in which `a < b` has the answer that it had, and returns that answer.
inline fn Forecast.keep_less(edit self, a: Trend, b: Trend) -> Bool {
  proved require a.is_valid(@residue) and b.is_valid(@residue) and @passes <= max_passes
  claim if succeeds {
    @narrows(old self) and result == (a.value < b.value) and every earlier: Int {
      every registers: Registers {
        if @allows(earlier, registers) {
          result == (a.in_pass(earlier, registers) < b.in_pass(earlier, registers))
        }
      }
    }
  }

  holds = a.value < b.value
  if not are_steady(a, b) {
    @compare_in_residue(:less, a, b, holds)
  } else if holds {
    @keep_apart(a, b, 1)
  } else {
    @keep_apart(b, a, 0)
  }

  holds
}

inline fn Forecast.keep_equal(edit self, a: Trend, b: Trend) {
  proved require a.is_valid(@residue) and b.is_valid(@residue) and @passes <= max_passes
  claim if succeeds {
    @narrows(old self) and every earlier: Int {
      every registers: Registers {
        if @allows(earlier, registers) {
          (a.value == b.value) == (a.in_pass(earlier, registers) == b.in_pass(earlier, registers))
        }
      }
    }
  }

  if not are_steady(a, b) {
    @compare_in_residue(:equal, a, b, a.value == b.value)
  } else if a.slope == b.slope {
    return
  } else if a.value == b.value {
    @passes = min(@passes, 0)
  } else if a.value < b.value {
    @keep_apart(a, b, 1)
  } else {
    @keep_apart(b, a, 1)
  }
}

// Allows only the passes in which `low + gap <= high`, as it is in the recorded one.
inline fn Forecast.keep_apart(edit self, low: Trend, high: Trend, gap: Int) {
  proved require 0 <= gap <= 1 and low.value + gap <= high.value and @passes <= max_passes
  claim identical(self, Forecast { ..old self, passes: @passes }) and @passes <= old @passes
  claim every passes in 1..=@passes {
    low.value + passes * low.slope + gap <= high.value + passes * high.slope
  }

  closing = Int(low.slope) - high.slope

  // Values whose distance overflows are too far apart to meet.
  if closing > 0 and high.value.checked_sub(low.value) is some(distance) {
    if closing * @passes > distance - gap { @passes = (distance - gap) / closing }
  }
}
