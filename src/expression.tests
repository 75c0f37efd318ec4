fn calculate(a: Int, operator: Operator, b: Int) -> Int {
  Expression.binary(operator, :number(a), :number(b)).value([], 0)
}

test calculate {
  7, :add, 2        => 9
  7, :subtract, 9   => -2
  7, :multiply, -2  => -14
  -7, :divide, 2    => -3
  -7, :remainder, 2 => -1
  0, :either, 5     => 1
  0, :either, 0     => 0
  3, :both, 5       => 1
  3, :both, 0       => 0
}

test "each comparison, below, at and above its boundary" {
  for (operator, expected) in [
    (Operator.equal, [0, 1, 0]),
    (:unequal, [1, 0, 1]),
    (:at_most, [1, 1, 0]),
    (:at_least, [0, 1, 1]),
    (:less, [1, 0, 0]),
    (:greater, [0, 0, 1]),
  ] {
    expect [4, 5, 6].map(a => calculate(a, operator, 5)) == expected
  }
}

test "arithmetic that has no answer fails" {
  expect calculate(Int.max_value(), :add, 1) fails :overflow
  expect calculate(Int.min_value(), :subtract, 1) fails :overflow
  expect calculate(Int.min_value(), each(Operator.multiply, :divide), -1) fails :overflow
  expect calculate(1, each(Operator.divide, :remainder), 0) fails :division_by_zero
  expect calculate(Int.min_value(), :remainder, -1) == 0
}

test "`and` and `or` skip an operand that can't matter" {
  broken = Expression.binary(:divide, :number(1), :number(0))
  expect Expression.binary(:both, :number(0), broken).value([], 0) == 0
  expect Expression.binary(:either, :number(2), broken).value([], 0) == 1
}

test "a local is found in its own thread's memory" {
  expect Expression.variable(:counter(1)).value([10, 11, 12, 13], 2) == 11
  expect Expression.variable(:local(1)).value([10, 11, 12, 13], 2) == 13
}
