// Works out what further passes of a loop would do, from the instructions that one pass ran.
//
// It guesses that each cell changes by as much in every pass as it did in that one, and follows
// those slopes through the instructions. If they come out as they went in, the guess holds by
// induction, for as long as every comparison has the same answer. A cell whose guess is wrong is
// carried from pass to pass instead, and whatever depends on it goes into the residue.
import ./program { Address, Cell, Instruction, Opcode, Program, calculate }
import ./residue { Reach, Register, Residue, no_register }

// With these limits, a value that changes steadily can't overflow in any of the passes.
const max_passes = 1 << 30
const max_slope = 1 << 30
const max_changing_value = 1 << 61

// Carrying one cell can spoil the guess for another, so it may take a few tries to find them all.
const max_tries = 4

// This is `value` in the recorded pass. In the nth pass after that, it's `value + n * slope` if
// it's steady, and otherwise it's in the residue's register.
type Trend { value: Int, slope: i32 = 0, register: Register = no_register }

inline fn Trend.is_steady(self) -> Bool { @register == no_register }

inline fn steady_trend(value: Int, slope: Int?) -> Trend? {
  change = try slope
  if change == 0 { return Trend { value } }
  if not -max_slope <= change <= max_slope { return none }
  if not -max_changing_value <= value <= max_changing_value { return none }
  Trend { value, slope: i32(change) }
}

pub type Forecast {
  program: read Program,
  trends: List<Trend>,  // This is indexed by cell.
  carried: List<Cell> = [],
  residue: Residue = Residue.new(),
  // The steady comparisons keep their answers for this many more passes.
  pub readonly passes: Int = 0,
  pub readonly work: Int = 0,  // This is roughly how many instructions the last forecast looked at.
}

pub fn Forecast.new(program: Program) -> Forecast {
  Forecast { program, trends: program.cells.map(value => Trend { value }) }
}

// One pass of a loop, which took the cells from `before` to their present values. `trace` has the
// instructions that it ran on counters, locals and events, and the yields that it ignored.
pub data Pass { before: [Int], trace: [Address], most_while_eager: Int }

// Returns how many more passes would go as that one did, up to `most`. It gives up early, with 0,
// if they'd be fewer than `fewest`.
pub fn Forecast.predict(edit self, pass: Pass, cells: [Int], fewest: Int, most: Int) -> Reach {
  @carried.clear()
  @work = 0
  for _ in 0..max_tries {
    @passes = min(most, max_passes)
    @guess(pass, cells)
    @work += pass.trace.size + pass.before.size / 4
    for address in pass.trace {
      @follow(@program.code[address], pass.most_while_eager)
      if @passes < fewest { return Reach { passes: 0 } }
    }

    if @check_guesses(pass, cells) { return @run_residue() }
  }

  Reach { passes: 0 }
}

// Brings the counters and locals forward by the number of passes that `predict` has just returned.
pub fn Forecast.apply(self, edit cells: [Int], passes: Int) {
  for cell in @program.layout.memory_at..@program.layout.end {
    cells[cell] += passes * @trends[cell].slope
  }

  for index, cell in @carried {
    if not @trends[cell].is_steady() { cells[cell] = @residue.values[carried_register(index)] }
  }
}

fn carried_register(index: Int) -> Register { Register(index + 1) }

fn Forecast.guess(edit self, pass: Pass, cells: [Int]) {
  layout = @program.layout
  for cell in layout.events_at..layout.memory_at { @trends[cell] = Trend { value: cells[cell] } }
  for cell in layout.memory_at..layout.end {
    value = pass.before[cell]
    @trends[cell] = steady_trend(value, cells[cell].checked_sub(value)) else {
      _ = @carried.push_unique(Cell(cell))
      continue
    }
  }

  @residue.clear()
  for cell in @carried {
    @trends[cell] = Trend { value: pass.before[cell], register: @residue.input(cells[cell]) }
  }
}

// Returns whether every guess was right, and from now on carries the cells whose guess wasn't.
fn Forecast.check_guesses(edit self, pass: Pass, cells: [Int]) -> Bool {
  known = @carried.size
  for cell in @program.layout.memory_at..@program.layout.end {
    trend = @trends[cell]
    is_right = trend.is_steady() and cells[cell].checked_sub(pass.before[cell]) == Int(trend.slope)
    if not is_right { _ = @carried.push_unique(Cell(cell)) }
  }

  @work += @carried.size * @carried.size / 8
  @carried.size == known
}

fn Forecast.run_residue(edit self) -> Reach {
  if @residue.size() == 0 { return Reach { passes: @passes } }

  for index, cell in @carried {
    (register, ending) = (carried_register(index), @trends[cell])
    if ending.is_steady() {
      @residue.carry(register, register, ending.slope)
    } else {
      @residue.carry(register, ending.register)
    }
  }

  reach = @residue.run(@passes)
  @work += reach.passes * @residue.size() / 4
  reach
}

inline fn Forecast.follow(edit self, instruction: Instruction, most_while_eager: Int) {
  Instruction { opcode, target, left, right, .. } = instruction
  (a, b) = (@trends[left], @trends[right])
  match opcode {
    :less | :await_less => _ = @keep_less(a, b)
    :equal | :await_equal => @keep_equal(a, b)
    :repeat => {
      one = Trend { value: 1 }
      @trends[target] = if @keep_less(a, b) { @compute(:add, a, one) } else { Trend { value: 0 } }
    }
    :yield => @passes = min(@passes, most_while_eager)
    :add => @trends[target] = @compute(:add, a, b)
    else => @trends[target] = @compute(opcode, a, b)
  }
}

inline fn Forecast.compute(edit self, opcode: Opcode, a: Trend, b: Trend) -> Trend {
  value = calculate(opcode, a.value, b.value) catch _ { panic("the recorded pass didn't fail") }
  if a.is_steady()
      and b.is_steady()
      and steady_trend(value, @slope_of(opcode, a, b)) is some(trend) {
    return trend
  }

  Trend { value, register: @compute_in_residue(opcode, a, b) }
}

// Returns none if the result doesn't change by the same amount in each pass.
inline fn Forecast.slope_of(edit self, opcode: Opcode, a: Trend, b: Trend) -> Int? {
  (a_slope, b_slope) = (Int(a.slope), Int(b.slope))
  match opcode {
    :add => a_slope + b_slope
    :subtract => a_slope - b_slope
    :multiply if b_slope == 0 => a_slope.checked_mul(b.value)
    :multiply if a_slope == 0 => b_slope.checked_mul(a.value)
    :divide | :remainder if a_slope == 0 and b_slope == 0 => 0
    :divide | :remainder if b_slope == 0 and a_slope % b.value == 0 => {
      // Division rounds toward 0, so the pattern changes with the sign.
      zero = Trend { value: 0 }
      if a.value < 0 { @keep_apart(a, zero, 0) } else { @keep_apart(zero, a, 0) }
      if opcode == :divide { a_slope / b.value } else { 0 }
    }
    else => none
  }
}

fn Forecast.compute_in_residue(edit self, opcode: Opcode, a: Trend, b: Trend) -> Register {
  is_cyclic =
    opcode == :remainder and a.is_steady() and b.is_steady() and b.slope == 0 and b.value > 0
  cycle: Int? = if is_cyclic { b.value / b.value.gcd(a.slope) } else { none }
  (left, right) = (@register_of(a), @register_of(b))
  @residue.compute(opcode, left, right, cycle)
}

fn Forecast.compare_in_residue(edit self, opcode: Opcode, a: Trend, b: Trend, holds: Bool) {
  (left, right) = (@register_of(a), @register_of(b))
  @residue.compare(opcode, left, right, holds)
}

fn Forecast.register_of(edit self, trend: Trend) -> Register {
  if trend.is_steady() {
    @residue.steady(trend.value + trend.slope, trend.slope)
  } else {
    trend.register
  }
}

// Allows only the passes in which `a < b` has the answer that it had, and returns that answer.
inline fn Forecast.keep_less(edit self, a: Trend, b: Trend) -> Bool {
  holds = a.value < b.value
  if not (a.is_steady() and b.is_steady()) {
    @compare_in_residue(:less, a, b, holds)
  } else if holds {
    @keep_apart(a, b, 1)
  } else {
    @keep_apart(b, a, 0)
  }

  holds
}

inline fn Forecast.keep_equal(edit self, a: Trend, b: Trend) {
  if not (a.is_steady() and b.is_steady()) {
    @compare_in_residue(:equal, a, b, a.value == b.value)
  } else if a.slope == b.slope {
    return
  } else if a.value == b.value {
    @passes = 0
  } else if a.value < b.value {
    @keep_apart(a, b, 1)
  } else {
    @keep_apart(b, a, 1)
  }
}

// Allows only the passes in which `low + gap <= high`, as it is in the recorded one.
inline fn Forecast.keep_apart(edit self, low: Trend, high: Trend, gap: Int) {
  closing = Int(low.slope) - high.slope

  // Values whose distance overflows are too far apart to meet.
  if closing > 0 and high.value.checked_sub(low.value) is some(distance) {
    @passes = min(@passes, (distance - gap) / closing)
  }
}
