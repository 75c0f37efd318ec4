// Works out what further passes of a loop would do, from the instructions that one pass ran.
//
// It guesses that each cell changes by as much in every pass as it did in that one, and follows
// those slopes through the instructions. If they come out as they went in, the guess holds by
// induction, for as long as every comparison has the same answer. A cell whose guess is wrong is
// carried from pass to pass instead, and whatever depends on it goes into the residue.
import ./program { Address, Cell, Instruction, Opcode, calculate, max_cells }
import ./residue { OutOfRegisters, Reach, Register, Residue }

// With these limits, a value that changes steadily can't overflow in any of the passes.
const max_passes = 1 << 30
const max_slope = 1 << 30
const max_changing_value = 1 << 61

// Carrying one cell can spoil the guess for another, so it may take a few tries to find them all.
const max_tries = 4

// Only the cells that a pass touches are looked at, and the others stay unseen.
type Shape = steady | irregular | unseen

// This is `value` in the recorded pass. In the nth pass after that, it's `value + n * slope` if
// it's steady, and in the residue's register if it's irregular.
type Trend { value: Int = 0, slope: i32 = 0, register: Register = 0, shape: Shape = :steady }

inline fn steady_trend(value: Int, slope: Int?) -> Trend? {
  change = try slope
  if change == 0 { return Trend { value } }
  if not -max_slope <= change <= max_slope { return none }
  if not -max_changing_value <= value <= max_changing_value { return none }
  Trend { value, slope: i32(change) }
}

inline fn are_steady(a: Trend, b: Trend) -> Bool { a.shape == :steady and b.shape == :steady }

// The register has the cell's value between two passes.
type Carried { cell: Cell, register: Register }

pub type Forecast {
  trends: [Trend; max_cells] = [Trend { shape: :unseen }; max_cells],
  seen: List<Cell> = [],
  guessed: List<Cell> = [],    // These were read before they were written, and taken as steady.
  misjudged: List<Cell> = [],  // These turned out not to be, in an earlier try.
  carried: List<Carried> = [],
  residue: Residue = Residue.new(),
  // The steady comparisons keep their answers for this many more passes.
  pub readonly passes: Int = 0,
  pub readonly work: Int = 0,  // This is roughly how many instructions the last forecast looked at.
}

pub fn Forecast.new() -> Box<Forecast> { Box.of(Forecast {}) }

// One pass of a loop, which took the cells from `before` to `after`. `trace` has the instructions
// that it ran on counters, locals and events, and the yields that it ignored.
pub data Pass { before: [Int], after: [Int], trace: [Address], most_while_eager: Int }

// Returns how many more passes would go as that one did, up to `most`. It gives up early, with 0,
// if they'd be fewer than `fewest`.
pub fn Forecast.predict(
  edit self,
  code: [Instruction],
  pass: Pass,
  fewest: Int,
  most: Int,
) -> Reach {
  @misjudged.clear()
  @work = 0
  {
    for _ in 0..max_tries {
      @start_over(most)
      @work += pass.trace.size
      for address in pass.trace {
        @follow(code[address], pass)
        if @passes < fewest { return Reach { passes: 0 } }
      }

      if @check_guesses(pass) { return @run_residue(pass) }
    }
  } catch OutOfRegisters(_) {}

  Reach { passes: 0 }
}

// Brings the counters and locals forward by the number of passes that `predict` has just returned.
pub fn Forecast.apply(self, edit cells: [Int], passes: Int) {
  for cell in @seen { cells[cell] += passes * @trends[cell].slope }
  for Carried { cell, register } in @carried {
    if @trends[cell].shape == :irregular { cells[cell] = @residue.values[register] }
  }
}

fn Forecast.start_over(edit self, most: Int) {
  for cell in @seen { @trends[cell].shape = :unseen }
  @seen.clear()
  @guessed.clear()
  @carried.clear()
  @residue.clear()
  @passes = min(most, max_passes)
}

// Returns whether every guess was right, and notes those that weren't.
fn Forecast.check_guesses(edit self, pass: Pass) -> Bool {
  known = @misjudged.size
  for cell in @guessed {
    trend = @trends[cell]
    if trend.shape != :steady or trend.slope != pass.after[cell] - pass.before[cell] {
      @misjudged.push(cell)
    }
  }

  @misjudged.size == known
}

fn Forecast.run_residue(edit self, pass: Pass) -> Reach {
  if @residue.size() == 0 { return Reach { passes: @passes } }

  // A cell that's written before it's read needs a register too, for its last value.
  inputs = @carried.size
  for at in 0..@seen.size {
    cell = @seen[at]
    if @trends[cell].shape == :irregular
        and not @carried[..inputs].any(input => input.cell == cell) {
      _ = @carry(cell, pass)
    }
  }

  for Carried { cell, register } in @carried {
    ending = @trends[cell]
    if ending.shape == :steady {
      @residue.carry(register, register, ending.slope)
    } else {
      @residue.carry(register, ending.register)
    }
  }

  reach = @residue.run(@passes)
  @work += reach.passes * @residue.size() / 4
  reach
}

fn Forecast.carry(edit self, cell: Cell, pass: Pass) -> Register {
  register = @residue.input(pass.after[cell])
  @carried.push(Carried { cell, register })
  register
}

inline fn Forecast.follow(edit self, instruction: Instruction, pass: Pass) {
  Instruction { opcode, target, left, right, .. } = instruction
  if opcode == :yield {
    @passes = min(@passes, pass.most_while_eager)
    return
  }

  if @trends[right].shape == :unseen { @first_read(right, pass, is_irregular: false) }
  if @trends[left].shape == :unseen {
    // This saves a try for a running total of something irregular.
    @first_read(left, pass, is_irregular: target == left and @trends[right].shape == :irregular)
  }

  (a, b) = (@trends[left], @trends[right])
  match opcode {
    :less | :await_less => _ = @keep_less(a, b)
    :equal | :await_equal => @keep_equal(a, b)
    :repeat => @write(
      target,
      if @keep_less(a, b) { @compute(:add, a, Trend { value: 1 }) } else { Trend {} },
    )
    :add => @write(target, @compute(:add, a, b))
    else => @write(target, @compute(opcode, a, b))
  }
}

inline fn Forecast.first_read(edit self, cell: Cell, pass: Pass, is_irregular: Bool) {
  value = pass.before[cell]
  @seen.push(cell)
  if not is_irregular
      and not @misjudged.has(cell)
      and steady_trend(value, pass.after[cell].checked_sub(value)) is some(trend) {
    @guessed.push(cell)
    @trends[cell] = trend
  } else {
    register = @carry(cell, pass)
    @trends[cell] = Trend { value, register, shape: :irregular }
  }
}

inline fn Forecast.write(edit self, cell: Cell, trend: Trend) {
  if @trends[cell].shape == :unseen { @seen.push(cell) }
  @trends[cell] = trend
}

inline fn Forecast.compute(edit self, opcode: Opcode, a: Trend, b: Trend) -> Trend {
  value = calculate(opcode, a.value, b.value) catch _ { panic("the recorded pass didn't fail") }
  if are_steady(a, b) and steady_trend(value, @slope_of(opcode, a, b)) is some(trend) {
    return trend
  }

  (left, right) = (@register_of(a), @register_of(b))
  Trend { value, register: @residue.compute(opcode, left, right), shape: :irregular }
}

// Returns none if the result doesn't change by the same amount in each pass.
inline fn Forecast.slope_of(edit self, opcode: Opcode, a: Trend, b: Trend) -> Int? {
  (a_slope, b_slope) = (Int(a.slope), Int(b.slope))
  match opcode {
    :add => a_slope + b_slope
    :subtract => a_slope - b_slope
    :multiply if b_slope == 0 => a_slope.checked_mul(b.value)
    :multiply if a_slope == 0 => b_slope.checked_mul(a.value)
    :divide | :remainder if a_slope == 0 and b_slope == 0 => 0
    :divide | :remainder if b_slope == 0 and a_slope % b.value == 0 => {
      // Division rounds toward 0, so the pattern changes with the sign.
      zero = Trend { value: 0 }
      if a.value < 0 { @keep_apart(a, zero, 0) } else { @keep_apart(zero, a, 0) }
      if opcode == :divide { a_slope / b.value } else { 0 }
    }
    else => none
  }
}

fn Forecast.compare_in_residue(edit self, opcode: Opcode, a: Trend, b: Trend, holds: Bool) {
  (left, right) = (@register_of(a), @register_of(b))
  @residue.compare(opcode, left, right, holds)
}

inline fn Forecast.register_of(edit self, trend: Trend) -> Register {
  if trend.shape == :steady {
    @residue.steady(trend.value + trend.slope, trend.slope)
  } else {
    trend.register
  }
}

// Allows only the passes in which `a < b` has the answer that it had, and returns that answer.
inline fn Forecast.keep_less(edit self, a: Trend, b: Trend) -> Bool {
  holds = a.value < b.value
  if not are_steady(a, b) {
    @compare_in_residue(:less, a, b, holds)
  } else if holds {
    @keep_apart(a, b, 1)
  } else {
    @keep_apart(b, a, 0)
  }

  holds
}

inline fn Forecast.keep_equal(edit self, a: Trend, b: Trend) {
  if not are_steady(a, b) {
    @compare_in_residue(:equal, a, b, a.value == b.value)
  } else if a.slope == b.slope {
    return
  } else if a.value == b.value {
    @passes = 0
  } else if a.value < b.value {
    @keep_apart(a, b, 1)
  } else {
    @keep_apart(b, a, 1)
  }
}

// Allows only the passes in which `low + gap <= high`, as it is in the recorded one.
inline fn Forecast.keep_apart(edit self, low: Trend, high: Trend, gap: Int) {
  closing = Int(low.slope) - high.slope

  // Values whose distance overflows are too far apart to meet.
  if closing > 0 and high.value.checked_sub(low.value) is some(distance) {
    if closing * @passes > distance - gap { @passes = (distance - gap) / closing }
  }
}
