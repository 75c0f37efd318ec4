import ./samples { script_of }
import ./script { Counter }

expect parse("jobs=16") == Preset { name: "jobs", value: 16 }
expect parse("jobs=-0").value == 0
expect parse("jobs=-{"0".repeat(40)}17").value == -17

test "any number that a counter can hold is read" (drawn: Int) {
  value = each(drawn, Int.min_value(), Int.max_value())
  expect parse("jobs={value}") == Preset { name: "jobs", value }
}

test "a value that isn't a 64-bit number in decimal digits is refused" {
  expect parse("jobs") fails BadPreset { name: "jobs", problem: :no_value }
  for value in ["", "-", "+1", "--1", "1-", " 1", "1 ", "1,000", "1_000", "0x1", "1.0", "=1", "٣"] {
    expect parse("jobs={value}") fails BadPreset { name: "jobs", problem: :not_a_number }
  }

  for value in ["9223372036854775808", "-9223372036854775809", "18446744073709551617"] {
    expect parse("jobs={value}") fails BadPreset { name: "jobs", problem: :too_large }
  }
}

const game = `counter a = 1; counter b = 2; counter c = 3; lock m; event e;`
  + `thread t {; local seen = b; wait until c; }`

fn counters_with(options: [Str]) -> List<Counter> {
  apply(script_of(game), options.map(parse)).counters
}

test "just the counters that are named are preset, even to the value that they had" {
  expect counters_with(["c=-7", "a=1"]) == [
    Counter { name: "a", initial: 1, is_preset: true },
    Counter { name: "b", initial: 2 },
    Counter { name: "c", initial: -7, is_watched: true, is_preset: true },
  ]
}

test "only a counter can be set" {
  name = each("m", "e", "t", "seen", "absent", "A", "a ", "")
  expect counters_with(["b=1", "{name}=1"]) fails BadPreset { name, problem: :not_a_counter }
}

test "a counter can't be set twice, even to the same value" {
  again = each("a=1", "a=2")
  expect counters_with(["a=1", "b=1", again]) fails BadPreset { name: "a", problem: :repeated }
}
