// Starts a script's counters at the values that `--set` gives, in place of their declarations'.
import ./script { Counter, Script }

pub data Preset { name: Text, value: Int }

pub table Problem | message: Str {
  no_value        | "expected NAME=VALUE"
  not_a_number    | "the value isn't decimal digits, perhaps after a minus sign"
  too_large       | "the value doesn't fit in 64 bits"
  not_a_counter   | "that isn't a counter of the script"
  repeated        | "that counter is set twice"
}

pub data BadPreset { name: Text, problem: Problem }

pub fn BadPreset.message(self) -> Text { "--set {@name}: {@problem.message}" }

// Reads NAME=VALUE.
pub fn parse(option: Str) -> Preset {
  (name, rest) = option.cut('=')
  written = rest else fail BadPreset { name, problem: :no_value }
  digits = written.trim_prefix("-")
  if digits.is_empty() or not digits.bytes.all(byte => byte.is_digit()) {
    fail BadPreset { name, problem: :not_a_number }
  }

  Preset { name, value: written.to_int() else fail BadPreset { name, problem: :too_large } }
}

pub fn apply(declared: Script, presets: [Preset]) -> Script {
  // They're refused just when one isn't a counter's, or two have the same name.
  claim succeeds
    == (presets.all_distinct(preset => preset.name) and every preset in presets {
      any counter in declared.counters { counter.name == preset.name }
    })

  // Each counter that's named starts at its value, and nothing else changes.
  claim if succeeds {
    result.is_preset_from(declared) and every index, counter in declared.counters {
      every preset in presets {
        if preset.name == counter.name {
          result.counters[index] == Counter { ..counter, initial: preset.value, is_preset: true }
        }
      }
        and if every preset in presets { preset.name != counter.name } {
          result.counters[index] == counter
        }
    }
  }

  names = Set.of(declared.counters.map(counter => counter.name))
  var values = Map<Text, Int>()
  for at, Preset { name, value } in presets {
    invariant presets[..at].all_distinct(preset => preset.name)
    invariant every preset in presets[..at] {
      names.has(preset.name) and values.get(preset.name) == preset.value
    }

    invariant every key, _ in values {
      any preset in presets[..at] { preset.name == key }
    }

    if not names.has(name) { fail BadPreset { name, problem: :not_a_counter } }
    if values.has(name) { fail BadPreset { name, problem: :repeated } }
    values[name] = value
  }

  counters = declared.counters.map(counter => if values.get(counter.name) is some(value) {
    counter.preset(value)
  } else {
    counter
  })

  Script { ..declared, counters }
}
