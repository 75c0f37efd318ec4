// Starts a script's counters at the values that `--set` gives, in place of their declarations'.
import ./script { Script }

pub data Preset { name: Text, value: Int }

pub table Problem | message: Str {
  no_value        | "expected NAME=VALUE"
  not_a_number    | "the value isn't decimal digits, perhaps after a minus sign"
  too_large       | "the value doesn't fit in 64 bits"
  not_a_counter   | "that isn't a counter of the script"
  repeated        | "that counter is set twice"
}

pub data BadPreset { name: Text, problem: Problem }

pub fn BadPreset.message(self) -> Text { "--set {@name}: {@problem.message}" }

// Reads NAME=VALUE.
pub fn parse(option: Str) -> Preset {
  (name, rest) = option.cut('=')
  written = rest else fail BadPreset { name, problem: :no_value }
  digits = written.trim_prefix("-")
  if digits.is_empty() or not digits.bytes.all(byte => byte.is_digit()) {
    fail BadPreset { name, problem: :not_a_number }
  }

  Preset { name, value: written.to_int() else fail BadPreset { name, problem: :too_large } }
}

pub fn apply(declared: Script, presets: [Preset]) -> Script {
  names = Set.of(declared.counters.map(counter => counter.name))
  var values = Map<Text, Int>()
  for Preset { name, value } in presets {
    if not names.has(name) { fail BadPreset { name, problem: :not_a_counter } }
    if values.has(name) { fail BadPreset { name, problem: :repeated } }
    values[name] = value
  }

  var script = declared
  for edit counter in script.counters {
    if values.get(counter.name) is some(value) { counter.preset(value) }
  }

  script
}
