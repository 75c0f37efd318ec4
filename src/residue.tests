// Adds up n % 4 for n from 1, for as long as that's not `stop`.
fn sum_until(stop: Int) -> (Reach, Int) {
  var residue = Residue.new()
  total = residue.input(0)
  (n, four, stop_at) = (residue.steady(1, 1), residue.steady(4, 0), residue.steady(stop, 0))
  remainder = residue.compute(:remainder, n, four)
  sum = residue.compute(:add, total, remainder)
  residue.compare(:equal, remainder, stop_at, holds: false)
  residue.carry(total, sum)
  reach = residue.run(10)
  (reach, residue.values[total])
}

expect sum_until(9) == (Reach { passes: 10 }, 15)

// The pass that's abandoned adds nothing.
expect sum_until(3) == (Reach { passes: 2, cycle: 4 }, 3)
