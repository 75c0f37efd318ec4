// Works out what further passes of a loop would do, from the instructions that one pass ran.
//
// It guesses that each cell changes by as much in every pass as it did in that one, and follows
// those slopes through the instructions. If they come out as they went in, the guess holds by
// induction, for as long as every comparison has the same answer.
import ./program { Address, Instruction, Opcode, Program, calculate }

// With these limits, a value that's changing can't overflow in any of the passes.
pub const max_passes = 1 << 30
const max_slope = 1 << 30
const max_changing_value = 1 << 61

// This is `value` in the recorded pass, and `value + n * slope` in the nth pass after it.
type Trend { value: Int, slope: Int = 0 }

// The passes can't be predicted, or too few of them can.
type NoForecast {}

pub type Forecast {
  program: read Program,
  trends: List<Trend>,  // This is indexed by cell.
  passes: Int = 0,      // This many more passes are known to go as the recorded one did.
}

pub fn Forecast.new(program: Program) -> Forecast {
  Forecast { program, trends: program.cells.map(value => Trend { value }) }
}

// One pass of a loop, which took the cells from `before` to their present values. `trace` has the
// instructions that it ran on counters, locals and events, and the yields that it ignored.
pub data Pass { before: [Int], trace: [Address], most_while_eager: Int }

// Brings the counters and locals forward by up to `most` passes, and returns how many. It does
// nothing if that would be fewer than `fewest`.
pub fn Forecast.advance(edit self, pass: Pass, edit cells: [Int], fewest: Int, most: Int) -> Int {
  @passes = min(most, max_passes)
  @predict(pass, cells, fewest) catch NoForecast(_) { return 0 }

  for cell in @program.layout.memory_at..@program.layout.end {
    cells[cell] += @passes * @trends[cell].slope
  }

  @passes
}

fn Forecast.predict(edit self, pass: Pass, cells: [Int], fewest: Int) {
  layout = @program.layout
  for cell in layout.events_at..layout.budgets_at { @trends[cell] = Trend { value: cells[cell] } }
  for cell in layout.memory_at..layout.end {
    @trends[cell] = trend_of(pass.before[cell], cells[cell].checked_sub(pass.before[cell]))
  }

  for address in pass.trace {
    @follow(@program.code[address], pass.most_while_eager)
    if @passes < fewest { fail NoForecast {} }
  }

  if @passes < fewest { fail NoForecast {} }
  for cell in layout.memory_at..layout.end {
    if @trends[cell].slope != cells[cell] - pass.before[cell] { fail NoForecast {} }
  }
}

inline fn trend_of(value: Int, slope: Int?) -> Trend {
  change = slope else fail NoForecast {}
  is_small =
    -max_slope <= change <= max_slope and -max_changing_value <= value <= max_changing_value
  if change != 0 and not is_small { fail NoForecast {} }
  Trend { value, slope: change }
}

inline fn Forecast.follow(edit self, instruction: Instruction, most_while_eager: Int) {
  (a, b) = (@trends[instruction.left], @trends[instruction.right])
  match instruction.opcode {
    :less => if a.value < b.value { @keep_apart(a, b, 1) } else { @keep_apart(b, a, 0) }
    :equal => if a.value == b.value {
      if a.slope != b.slope { @passes = 0 }
    } else if a.value < b.value {
      @keep_apart(a, b, 1)
    } else {
      @keep_apart(b, a, 1)
    }
    :repeat => if a.value < b.value {
      @keep_apart(a, b, 1)
      @trends[instruction.target] = trend_of(a.value + 1, a.slope)
    } else {
      @keep_apart(b, a, 0)
      @trends[instruction.target] = Trend { value: 0 }
    }
    :yield => @passes = min(@passes, most_while_eager)
    else => {
      value = calculate(instruction.opcode, a.value, b.value) catch _ {
        panic("the recorded pass didn't fail")
      }

      @trends[instruction.target] = trend_of(value, @slope_of(instruction.opcode, a, b))
    }
  }
}

// Returns none if the result doesn't change by the same amount in each pass.
inline fn Forecast.slope_of(edit self, opcode: Opcode, a: Trend, b: Trend) -> Int? {
  if a.slope == 0 and b.slope == 0 { return 0 }
  match opcode {
    :add => a.slope + b.slope
    :subtract => a.slope - b.slope
    :multiply if b.slope == 0 => a.slope.checked_mul(b.value)
    :multiply if a.slope == 0 => b.slope.checked_mul(a.value)
    :divide | :remainder if b.slope == 0 and a.slope % b.value == 0 => {
      // Division rounds toward 0, so the pattern changes with the sign.
      zero = Trend { value: 0 }
      if a.value < 0 { @keep_apart(a, zero, 0) } else { @keep_apart(zero, a, 0) }
      if opcode == :divide { a.slope / b.value } else { 0 }
    }
    else => none
  }
}

// Allows only the passes in which `low + gap <= high`, as it is in the recorded one.
inline fn Forecast.keep_apart(edit self, low: Trend, high: Trend, gap: Int) {
  closing = low.slope - high.slope

  // Values whose distance overflows are too far apart to meet.
  if closing > 0 and high.value.checked_sub(low.value) is some(distance) {
    @passes = min(@passes, (distance - gap) / closing)
  }
}
