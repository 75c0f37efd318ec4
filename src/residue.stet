// The part of a loop's pass that has no closed form, such as a checksum or a test of a remainder.
// It has to be worked out for each pass, but that needs no scheduling and none of the other steps.
import ./program { Opcode, calculate, result_of }

const max_registers = 1024

pub type Register = u16 where it < max_registers
pub type Registers = [Int; max_registers]

pub data OutOfRegisters {}

// A comparison writes nothing, and has to give the answer in `holds`.
type Operation {
  opcode: Opcode,
  holds: Bool = true,
  target: Register = 0,
  left: Register,
  right: Register,
}

// After each pass, `target` becomes `source + change`.
type Carry { target: Register, source: Register, change: i32 }

// How a register gets its value in each pass. One that's open has yet to be told.
pub type Role = computed | steady(slope: i32) | open | carried(source: Register, change: i32)

// An operation never writes a register that's carried, so a pass that's abandoned changes no
// result.
pub type Residue {
  pub readonly values: Registers = [0; max_registers],
  registers: Size = 0,
  operations: List<Operation> = [],
  carries: List<Carry> = [],
  pub readonly roles: ProofOnly<List<Role>> = proof_only([]),

  // This has the registers in each pass of the last run, once its operations were done.
  pub readonly history: ProofOnly<List<Registers>> = proof_only([]),
}
  claim @roles.size == @registers <= max_registers
  claim every operation in @operations {
    operation.highest() < @registers
      and if operation.opcode.is_arithmetic() {
        max(operation.left, operation.right) < operation.target
          and @roles[operation.target] is :computed
      } else {
        operation.opcode is :less | :equal
      }
  }
  // An operation doesn't write a register that an earlier one has used.
  claim every later, operation in @operations {
    every earlier in 0..later {
      if operation.opcode.is_arithmetic() { @operations[earlier].highest() < operation.target }
    }
  }
  claim every carry in @carries {
    @roles.get(carry.target) is some(role)
      and carry_for(carry.target, role) == carry
      and (carry.source == carry.target or @roles.get(carry.source) is some(:computed))
  }
  claim every later in 0..@carries.size {
    every earlier in 0..later { @carries[earlier].target != @carries[later].target }
  }
  claim every register: Register {
    if @roles.get(register) is some(role) and carry_for(register, role) is some(carry) {
      @carries.has(carry)
    }
  }

spec fn Operation.highest(self) -> Int { max(@target, max(@left, @right)) }

spec fn carry_for(target: Register, role: Role) -> Carry? {
  match role {
    :steady(slope) if slope != 0 => Carry { target, source: target, change: slope }
    :carried(source, change) => Carry { target, source, change }
    else => none
  }
}

spec fn Operation.is_done_in(self, registers: Registers) -> Bool {
  (a, b) = (registers[@left], registers[@right])
  match @opcode {
    :less => @holds == (a < b)
    :equal => @holds == (a == b)
    else => result_of(@opcode, a, b) == registers[@target]
  }
}

// These could be the registers of the pass that comes after `earlier` others.
pub spec fn Residue.allows(self, earlier: Int, registers: Registers) -> Bool {
  (every operation in @operations { operation.is_done_in(registers) })
    and every register: Register {
      if @roles.get(register) is some(:steady(slope)) {
        registers[register] == @values[register] + earlier * slope
      }
    }
}

pub spec fn Residue.extends(self, before: Residue) -> Bool {
  before.roles.is_prefix_of(@roles)
    and before.operations.is_prefix_of(@operations)
    and every register: Register {
      register >= before.roles.size or @values[register] == before.values[register]
    }
}

pub proof fn allows_less(before: Residue, after: Residue, earlier: Int, registers: Registers) {
  about after.extends(before), after.allows(earlier, registers)
  claim if after.extends(before) and after.allows(earlier, registers) {
    before.allows(earlier, registers)
  }
}

// `registers` has the values that are carried into the pass after those in `history`.
pub spec fn Residue.carries_into(self, history: [Registers], registers: Registers) -> Bool {
  every register: Register {
    if @roles.get(register) is some(:carried(source, change)) {
      registers[register]
        == if history.last() is some(last) { last[source] + change } else { @values[register] }
    }
  }
}

pub fn Residue.new() -> Residue { Residue {} }

pub fn Residue.clear(edit self) {
  claim @roles.is_empty()

  (@registers, @roles) = (0, proof_only([]))
  @operations.clear()
  @carries.clear()
}

pub fn Residue.size(self) -> Int { @operations.size }

pub fn Residue.is_empty(self) -> Bool {
  claim result == @roles.is_empty()
  claim if result {
    every earlier: Int { @allows(earlier, @values) }
  }

  @registers == 0
}

// Returns a new register that has this value in the first pass.
pub inline fn Residue.input(edit self, value: Int) -> Register {
  claim if succeeds { @extends(old self) and @roles == old @roles + [:open] }
  claim if succeeds { result == old @roles.size and @values[result] == value }
  claim @operations == old @operations and @carries == old @carries

  register = Register.of(@registers) else fail OutOfRegisters {}
  (@registers, @roles) = (@registers + 1, proof_only(@roles + [:open]))
  @values[register] = value
  register
}

// Returns one that then changes by the same amount in each pass.
pub inline fn Residue.steady(edit self, value: Int, slope: i32) -> Register {
  claim if succeeds {
    @extends(old self) and @roles.get(result) == :steady(slope) and @values[result] == value
  }

  register = @input(value)
  @roles = proof_only(@roles.with_item_at(register, :steady(slope)))
  if slope != 0 {
    @carries.push(Carry { target: register, source: register, change: slope })
  }

  register
}

pub inline fn Residue.carry(edit self, target: Register, source: Register, change: i32 = 0) {
  proved require @roles.get(target) is some(:open)
  proved require source == target or @roles.get(source) is some(:computed)
  claim @roles == (old @roles).with_item_at(target, :carried(source, change))
    and @values == old @values
  claim every earlier: Int {
    every registers: Registers {
      @allows(earlier, registers) == (old self).allows(earlier, registers)
    }
  }

  @roles = proof_only(@roles.with_item_at(target, :carried(source, change)))
  @carries.push(Carry { target, source, change })
}

pub inline fn Residue.compute(
  edit self,
  opcode: Opcode,
  left: Register,
  right: Register,
) -> Register {
  proved require opcode.is_arithmetic() and max(left, right) < @roles.size
  claim if succeeds { @extends(old self) and @roles.get(result) is some(:computed) }
  claim if succeeds {
    every earlier: Int {
      every registers: Registers {
        if @allows(earlier, registers) {
          result_of(opcode, registers[left], registers[right]) == registers[result]
        }
      }
    }
  }

  target = @input(0)
  @roles = proof_only(@roles.with_item_at(target, :computed))
  @operations.push(Operation { opcode, target, left, right })
  target
}

pub fn Residue.compare(edit self, opcode: Opcode, left: Register, right: Register, holds: Bool) {
  proved require opcode is :less | :equal and max(left, right) < @roles.size
  claim @extends(old self)
  claim every earlier: Int {
    every registers: Registers {
      (a, b) = (registers[left], registers[right])
      if @allows(earlier, registers) {
        holds == if opcode == :less { a < b } else { a == b }
      }
    }
  }

  @operations.push(Operation { opcode, holds, left, right })
}

// If a comparison stopped the run, `cycle` is the number of passes after which its answers repeat.
// That's only a hint, and is 0 if it isn't known.
pub data Reach { passes: Int, cycle: Int = 0 }

pub spec fn Residue.has_run(self, history: [Registers]) -> Bool {
  every earlier, registers in history {
    @allows(earlier, registers) and @carries_into(history[..earlier], registers)
  }
}

spec fn Residue.starts_pass(self, history: [Registers], registers: Registers) -> Bool {
  @carries_into(history, registers) and every register: Register {
    if @roles.get(register) is some(:steady(slope)) {
      registers[register] == @values[register] + history.size * slope
    }
  }
}

// Runs up to `most` passes. It stops before one that would fail, or go another way.
pub fn Residue.run(edit self, most: Int) -> Reach {
  claim @history.size == max(result.passes, 0) and result.passes <= most and @roles == old @roles
  claim (old self).has_run(@history) and (old self).carries_into(@history, @values)

  @history = proof_only([])
  for passes in 0..most {
    // The history has the registers as each pass so far left them.
    invariant @history.size == passes and (old self).has_run(@history)

    for done, operation in @operations {
      invariant (old self).starts_pass(@history, @values)
      invariant every at in 0..done { @operations[at].is_done_in(@values) }

      Operation { opcode, holds, target, left, right } = operation
      (a, b) = (@values[left], @values[right])

      // The second test below means `is_arithmetic`, but with a call of that, this hot loop has
      // about 30% more instructions. It relies on the opcodes' order, which is checked here.
      prove (Int(opcode) < Int(Opcode.less)) == opcode.is_arithmetic()

      if opcode == :add {
        @values[target] = a.checked_add(b) else return Reach { passes }
      } else if Int(opcode) < Int(Opcode.less) {
        @values[target] = calculate(opcode, a, b) catch _ { return Reach { passes } }
      } else if holds != if opcode == :less { a < b } else { a == b } {
        return Reach { passes, cycle: @cycle_of(operation) }
      }
    }

    spec ending = @values
    @history = proof_only(@history + [ending])
    for done, carry in @carries {
      invariant every earlier in @carries[..done] {
        @values[earlier.target] == ending[earlier.source] + earlier.change
      }

      invariant every register: Register {
        @values[register] == ending[register]
          or any earlier in @carries[..done] { earlier.target == register }
      }

      @values[carry.target] = @values[carry.source] + carry.change
    }
  }

  Reach { passes: most }
}

// A constant has a cycle of 1. The remainder of a steady value has one too, which whatever is
// computed from it shares.
fn Residue.cycle_of(self, comparison: Operation) -> Int {
  var cycles = List.filled(@registers, 1), slopes = List.filled(@registers, 0)
  for Carry { target, change, .. } in @carries { (cycles[target], slopes[target]) = (0, change) }
  for Operation { opcode, target, left, right, .. } in @operations {
    if opcode is :less | :equal { continue }
    divisor = @values[right]
    cycles[target] = if opcode == :remainder
        and slopes[left] != 0
        and cycles[right] == 1
        and divisor > 0 {
      divisor / divisor.gcd(slopes[left])
    } else {
      common_cycle(cycles[left], cycles[right])
    }
  }

  common_cycle(cycles[comparison.left], cycles[comparison.right])
}

fn common_cycle(a: Int, b: Int) -> Int {
  if a <= 1 or b <= 1 { a * b } else { (a / a.gcd(b)).checked_mul(b) else 0 }
}
