// The part of a loop's pass that has no closed form, such as a checksum or a test of a remainder.
// It has to be worked out for each pass, but that needs no scheduling and none of the other steps.
import ./program { Opcode, calculate }

const max_registers = 1024

pub type Register = u16 where it < max_registers

pub data OutOfRegisters {}

// A comparison writes nothing, and has to give the answer in `holds`.
type Operation {
  opcode: Opcode,
  holds: Bool = true,
  target: Register = 0,
  left: Register,
  right: Register,
}

// After each pass, `target` becomes `source + change`.
type Carry { target: Register, source: Register, change: i32 }

// An operation never writes a register that's carried, so a pass that's abandoned changes no
// result.
pub type Residue {
  pub readonly values: [Int; max_registers] = [0; max_registers],
  registers: Size = 0,
  operations: List<Operation> = [],
  carries: List<Carry> = [],
}

pub fn Residue.new() -> Residue { Residue {} }

pub fn Residue.clear(edit self) {
  @registers = 0
  @operations.clear()
  @carries.clear()
}

pub fn Residue.size(self) -> Int { @operations.size }

// Returns a new register that has this value in the first pass.
pub inline fn Residue.input(edit self, value: Int) -> Register {
  register = Register.of(@registers) else fail OutOfRegisters {}
  @registers += 1
  @values[register] = value
  register
}

// Returns one that then changes by the same amount in each pass.
pub inline fn Residue.steady(edit self, value: Int, slope: i32) -> Register {
  register = @input(value)
  if slope != 0 { @carry(register, register, slope) }
  register
}

pub inline fn Residue.carry(edit self, target: Register, source: Register, change: i32 = 0) {
  @carries.push(Carry { target, source, change })
}

pub inline fn Residue.compute(
  edit self,
  opcode: Opcode,
  left: Register,
  right: Register,
) -> Register {
  target = @input(0)
  @operations.push(Operation { opcode, target, left, right })
  target
}

pub fn Residue.compare(edit self, opcode: Opcode, left: Register, right: Register, holds: Bool) {
  @operations.push(Operation { opcode, holds, left, right })
}

// If a comparison stopped the run, `cycle` is the number of passes after which its answers repeat.
// That's only a hint, and is 0 if it isn't known.
pub data Reach { passes: Int, cycle: Int = 0 }

// Runs up to `most` passes. It stops before one that would fail, or go another way.
pub fn Residue.run(edit self, most: Int) -> Reach {
  for passes in 0..most {
    for operation in @operations {
      Operation { opcode, holds, target, left, right } = operation
      (a, b) = (@values[left], @values[right])
      if opcode == :add {
        @values[target] = a.checked_add(b) else return Reach { passes }
      } else if Int(opcode) < Int(Opcode.less) {
        @values[target] = calculate(opcode, a, b) catch _ { return Reach { passes } }
      } else if holds != if opcode == :less { a < b } else { a == b } {
        return Reach { passes, cycle: @cycle_of(operation) }
      }
    }

    for Carry { target, source, change } in @carries { @values[target] = @values[source] + change }
  }

  Reach { passes: most }
}

// A constant has a cycle of 1. The remainder of a steady value has one too, which whatever is
// computed from it shares.
fn Residue.cycle_of(self, comparison: Operation) -> Int {
  var cycles = List.filled(@registers, 1), slopes = List.filled(@registers, 0)
  for Carry { target, change, .. } in @carries { (cycles[target], slopes[target]) = (0, change) }
  for Operation { opcode, target, left, right, .. } in @operations {
    if opcode is :less | :equal { continue }
    divisor = @values[right]
    cycles[target] = if opcode == :remainder
        and slopes[left] != 0
        and cycles[right] == 1
        and divisor > 0 {
      divisor / divisor.gcd(slopes[left])
    } else {
      common_cycle(cycles[left], cycles[right])
    }
  }

  common_cycle(cycles[comparison.left], cycles[comparison.right])
}

fn common_cycle(a: Int, b: Int) -> Int {
  if a <= 1 or b <= 1 { a * b } else { (a / a.gcd(b)).checked_mul(b) else 0 }
}
