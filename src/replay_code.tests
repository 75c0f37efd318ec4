import ./samples { schedule_of, script_of }

const crowd = `thread a * 300 {; assert 1; }`

// This was worked out with Python's zlib and base64. Testers keep codes in bug reports, so the
// format mustn't drift.
const known_code = "VQBAAAIFAEGP4XED"

test "a known code, in either case" {
  schedule = schedule_of([(1, 5), (2, none)], 300)
  expect encode(script_of(crowd), schedule) == known_code
  expect decode(script_of(crowd), known_code.lower_ascii()) == schedule
}

test "any schedule comes back from its code" (
  slots: List<Slot>,
  max_steps: Size,
  eager_steps: Size,
) {
  script = script_of(crowd)
  schedule = Schedule {
    slots: slots.map(slot => Slot { ..slot, thread: slot.thread % 300 }),
    max_steps,
    eager_steps,
  }

  expect decode(script, encode(script, schedule)) == schedule
}

test "a code with any one character wrong, or cut short, is refused" {
  script = script_of(crowd)
  code = encode(script, schedule_of([(1, 5), (200, none)], 300))
  for at in 0..code.size {
    expect decode(script, code[..at]) fails BadCode {}
    for wrong in "ABCDEFGHIJKLMNOPQRSTUVWXYZ0123456789".bytes {
      if wrong == code[at] { continue }
      expect decode(script, "{code[..at]}{Char(wrong)}{code[at + 1..]}") fails BadCode {}
    }
  }
}

test "a code survives a new comment, but not a change to a step" {
  expect decode(script_of("# a note;; {crowd}"), known_code) succeeds
  expect decode(script_of(`thread a * 300 {; assert 2; }`), known_code) fails BadCode {}
}

test "a forged code with a good checksum is still checked" {
  script = script_of(crowd)
  unknown_thread: List<u8> = [9, 0, 0xac, 2, 0, 0]
  unknown_follower: List<u8> = [9, 0, 0xab, 2, 0, 1]
  no_budget: List<u8> = [9, 0, 1]
  too_many_steps = List.filled(9, u8(0xff)) + [1, 0]
  for bytes in [unknown_thread, unknown_follower, no_budget, too_many_steps, []] {
    expect decode(script, seal(fingerprint(script), bytes)) fails BadCode {}
  }
}
