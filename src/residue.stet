// The part of a loop's pass that has no closed form, such as a checksum or a test of a remainder.
// It has to be worked out for each pass, but that needs no scheduling and none of the other steps.
import ./program { Opcode, calculate }

pub type Register = u32

// This isn't a register. It marks a value that needs none.
pub const no_register: Register = 0

// A comparison writes nothing, and has to give the answer in `holds`.
type Operation {
  opcode: Opcode,
  holds: Bool = true,
  target: Register,
  left: Register,
  right: Register,
}

// After each pass, `target` becomes `source + change`.
type Carry { target: Register, source: Register, change: Int }

// Only one operation writes each register, so a pass that's abandoned spoils nothing that's
// carried.
pub type Residue {
  pub readonly values: List<Int> = [0],
  cycles: List<Int> = [0],  // A register repeats after this many passes, or 0 if that isn't known.
  operations: List<Operation> = [],
  carries: List<Carry> = [],
}

pub fn Residue.new() -> Residue { Residue {} }

pub fn Residue.clear(edit self) {
  @values.truncate(1)
  @cycles.truncate(1)
  @operations.clear()
  @carries.clear()
}

pub fn Residue.size(self) -> Int { @operations.size }

// Returns a register that has this value in the first pass.
pub fn Residue.input(edit self, value: Int, cycle: Int = 0) -> Register {
  @values.push(value)
  @cycles.push(cycle)
  Register(@values.size - 1)
}

// Returns a register that has this value in the first pass, and then changes steadily.
pub fn Residue.steady(edit self, value: Int, slope: Int) -> Register {
  register = @input(value, cycle: Int(slope == 0))
  if slope != 0 { @carry(register, register, slope) }
  register
}

// Carries are made in order.
pub fn Residue.carry(edit self, target: Register, source: Register, change: Int = 0) {
  @carries.push(Carry { target, source, change })
}

pub fn Residue.compute(
  edit self,
  opcode: Opcode,
  left: Register,
  right: Register,
  cycle: Int?,
) -> Register {
  target = @input(0, cycle else @common_cycle(left, right))
  @operations.push(Operation { opcode, target, left, right })
  target
}

pub fn Residue.compare(edit self, opcode: Opcode, left: Register, right: Register, holds: Bool) {
  @operations.push(Operation { opcode, holds, target: no_register, left, right })
}

fn Residue.common_cycle(self, left: Register, right: Register) -> Int {
  (a, b) = (@cycles[left], @cycles[right])
  if a <= 1 or b <= 1 { a * b } else { (a / a.gcd(b)).checked_mul(b) else 0 }
}

// If a comparison stopped the run, `cycle` is the number of passes after which its answers repeat.
// That's only a hint, and is 0 if it isn't known.
pub data Reach { passes: Int, cycle: Int = 0 }

// Runs up to `most` passes. It stops before one that would fail, or go another way.
pub fn Residue.run(edit self, most: Int) -> Reach {
  edit values = @values[..]
  for passes in 0..most {
    for Operation { opcode, holds, target, left, right } in @operations {
      (a, b) = (values[left], values[right])
      match opcode {
        :add => values[target] = calculate(:add, a, b)
        :subtract => values[target] = calculate(:subtract, a, b)
        :multiply => values[target] = calculate(:multiply, a, b)
        :divide => values[target] = calculate(:divide, a, b)
        :remainder => values[target] = calculate(:remainder, a, b)
        else => if holds != if opcode == :less { a < b } else { a == b } {
          return Reach { passes, cycle: @common_cycle(left, right) }
        }
      } catch _ {
        return Reach { passes }
      }
    }

    for Carry { target, source, change } in @carries { values[target] = values[source] + change }
  }

  Reach { passes: most }
}
