// The arithmetic and conditions in a script. A condition is a number, which is true unless it's 0.
import ./endings { error_of }
import ./form { reads }
import ./world { value_of }

pub table Operator | symbol: Str {
  either           | "or"
  both             | "and"
  equal            | "=="
  unequal          | "!="
  at_most          | "<="
  at_least         | ">="
  less             | "<"
  greater          | ">"
  add              | "+"
  subtract         | "-"
  multiply         | "*"
  divide           | "/"
  remainder        | "%"
}

// All threads share a counter, and each has its own locals.
pub type Variable = counter(u32) | local(u32)

pub type Expression = number(Int) | variable(Variable) | binary(Operator, Expression, Expression)

pub type ArithmeticError = overflow | division_by_zero

// Returns the variable's position in the kernel's memory, for the thread whose locals start at
// `locals_at`. The counters come first.
pub inline fn Variable.address(self, locals_at: Size) -> Int {
  match self {
    :counter(index) => Int(index)
    :local(index) => locals_at + index
  }
}

// Returns the counters that it reads, without repeats.
pub fn Expression.counters(self) -> List<u32> {
  claim every index: u32 { result.has(index) == reads(self, :counter(index)) }

  match self {
    :number(_) | :variable(:local(_)) => []
    :variable(:counter(index)) => [index]
    :binary(_, left, right) => {
      first = left.counters()
      first + right.counters().filter(index => not first.has(index))
    }
  }
}

// Most operands are leaves, so those are read inline, and only an operator costs a call.
pub inline fn Expression.value(self, memory: [Int], locals_at: Size) -> Int {
  claim value_of(self, memory, locals_at) == if succeeds { some(result) } else { none }
  claim if fails error {
    (error == :overflow) == (error_of(self, memory, locals_at) == :overflow)
  }

  match self {
    :number(number) => number
    :variable(variable) => memory[variable.address(locals_at)]
    :binary(operator, left, right) => binary_value(operator, left, right, memory, locals_at)
  }
}

fn binary_value(
  operator: Operator,
  left: Expression,
  right: Expression,
  memory: [Int],
  locals_at: Size,
) -> Int {
  claim value_of(:binary(operator, left, right), memory, locals_at)
    == if succeeds { some(result) } else { none }
  claim if fails error {
    (error == :overflow)
      == (error_of(:binary(operator, left, right), memory, locals_at) == :overflow)
  }

  a = left.value(memory, locals_at)
  if operator == :either and a != 0 { return 1 }
  if operator == :both and a == 0 { return 0 }

  b = right.value(memory, locals_at)
  match operator {
    :either | :both => Int(b != 0)
    :equal => Int(a == b)
    :unequal => Int(a != b)
    :at_most => Int(a <= b)
    :at_least => Int(a >= b)
    :less => Int(a < b)
    :greater => Int(a > b)
    :add => a.checked_add(b) else fail ArithmeticError.overflow
    :subtract => a.checked_sub(b) else fail ArithmeticError.overflow
    :multiply => a.checked_mul(b) else fail ArithmeticError.overflow
    :divide | :remainder if b == 0 => fail ArithmeticError.division_by_zero
    :divide => a.checked_div(b) else fail ArithmeticError.overflow
    :remainder => if b == -1 { 0 } else { a % b }  // The lowest number over -1 would overflow.
  }
}
