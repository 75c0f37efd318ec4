import ./presets { Preset }
import ./samples { schedule_of, script_of }

const crowd = `thread a * 300 {; assert 1; }`

// This was worked out with Python's zlib and base64. Testers keep codes in bug reports, so the
// format mustn't drift.
const known_code = "VQBAAAIFAEGP4XED"

test "a known code, in either case" {
  schedule = schedule_of([(1, 5), (2, none)], 300)
  expect encode(script_of(crowd), schedule) == known_code
  expect decode(script_of(crowd), known_code.lower_ascii()).schedule == schedule
}

test "any schedule comes back from its code" (
  slots: List<Slot>,
  max_steps: Size,
  eager_steps: Size,
) {
  script = script_of(crowd)
  schedule = Schedule {
    slots: slots.map(slot => Slot { ..slot, thread: slot.thread % 300 }),
    max_steps,
    eager_steps,
  }

  expect decode(script, encode(script, schedule)) == Replay { script, schedule }
}

test "a code with any one character wrong, or cut short, is refused" {
  script = script_of(crowd)
  code = encode(script, schedule_of([(1, 5), (200, none)], 300))
  for at in 0..code.size {
    expect decode(script, code[..at]) fails BadCode {}
    for wrong in "ABCDEFGHIJKLMNOPQRSTUVWXYZ0123456789".bytes {
      if wrong == code[at] { continue }
      expect decode(script, "{code[..at]}{Char(wrong)}{code[at + 1..]}") fails BadCode {}
    }
  }
}

test "a code survives a new comment, but not a change to a step" {
  expect decode(script_of("# a note;; {crowd}"), known_code) succeeds
  expect decode(script_of(`thread a * 300 {; assert 2; }`), known_code) fails BadCode {}
}

test "a forged code with a good checksum is still checked" {
  script = script_of(crowd)
  unknown_thread: List<u8> = [9, 0, 0xac, 2, 0, 0]
  unknown_follower: List<u8> = [9, 0, 0xab, 2, 0, 1]
  no_budget: List<u8> = [9, 0, 1]
  too_many_steps = List.filled(9, u8(0xff)) + [1, 0]
  for bytes in [unknown_thread, unknown_follower, no_budget, too_many_steps, []] {
    expect decode(script, seal(fingerprint(script), bytes)) fails BadCode {}
  }
}

const counted = "counter x = 1; counter y; counter z; {crowd}"

// This was worked out in the same way, with x = 16 and the lowest z.
const known_preset_code = "VQBABLACECXAF77777777777777QCAIFAHTS46JP"

test "a known code with presets" {
  given = [Preset { name: "z", value: Int.min_value() }, Preset { name: "x", value: 16 }]
  script = presets.apply(script_of(counted), given)
  schedule = schedule_of([(1, 5), (2, none)], 300)
  expect encode(script, schedule) == known_preset_code
  expect decode(script_of(counted), known_preset_code) == Replay { script, schedule }
}

test "any presets come back from a code, even with no slots after them" (values: List<Int?>) {
  declarations = List.filled_by(values.size, at => "counter c{at} = {at};").join("")
  declared = script_of(declarations + each(crowd, `thread a {; }`))
  var script = declared
  for at, drawn in values {
    if drawn is some(value) { script.counters[at] = declared.counters[at].preset(value) }
  }

  last = u16(script.threads.size - 1)
  schedule = if each(false, true) { schedule_of([(last, 2)], 9) } else { schedule_of([], 0) }
  expect decode(declared, encode(script, schedule)) == Replay { script, schedule }
}

test "a code with presets is refused if it's mistyped, or a declaration has changed" {
  script = script_of(counted)
  code = known_preset_code
  for at in 0..code.size {
    expect decode(script, code[..at]) fails BadCode {}
    for wrong in "ABCDEFGHIJKLMNOPQRSTUVWXYZ234567".bytes {
      if wrong == code[at] { continue }
      expect decode(script, "{code[..at]}{Char(wrong)}{code[at + 1..]}") fails BadCode {}
    }
  }

  expect decode(script_of(counted.replace("x = 1", "x = 16")), code) fails BadCode {}
}

test "a forged preset is still checked" {
  script = script_of(`counter x; counter y; thread a {; }`)
  expect decode(script, seal(fingerprint(script), [9, 0, 1, 4, 2, 4, 0, 0, 0])) succeeds

  unknown_counter: List<u8> = [9, 0, 3, 4, 0]
  no_value: List<u8> = [9, 0, 1]
  twice: List<u8> = [9, 0, 1, 4, 1, 4, 0]
  out_of_order: List<u8> = [9, 0, 2, 4, 1, 4, 0]
  after_a_series: List<u8> = [9, 0, 0, 0, 0, 1, 4, 0]
  for bytes in [unknown_counter, no_value, twice, out_of_order, after_a_series] {
    expect decode(script, seal(fingerprint(script), bytes)) fails BadCode {}
  }
}
