// Random scripts for comparing the Runner with the Scheduler. Unlike the model's games, they have
// any arithmetic, copies of threads and long loops.
import random { Rng }
import ./schedule { Schedule, Slot }
import ./script { Script, ThreadId }

const declarations = `counter a; counter b = 3; counter c = -20; counter d;`
  + `lock m0; lock m1; lock m2; event e0; event e1 auto;`

const variables: List<Text> = ["a", "b", "c", "d", "x", "y"]
const arithmetic: List<Text> = ["+", "+", "-", "*", "/", "%", "%"]
const comparisons: List<Text> = ["<", "<=", ">", ">=", "==", "!="]
const rare_steps: List<Text> = ["reset e0", "reset e1", "acquire m0", "release m0"]

// These are near the points where a loop's arithmetic overflows, or needs more care.
const large_numbers: List<Int> = [
  9223372036854775807,
  -9223372036854775808,
  9223372036854775700,
  -9223372036854775700,
  1 << 62,
  1 << 60,
  (1 << 60) - 50,
  1 << 56,
  1 << 31,
  (1 << 30) - 1,
  -(1 << 29),
]

fn pick(edit rng: Rng, choices: [Text]) -> Text { choices[rng.below(choices.size)] }

pub fn number(edit rng: Rng) -> Int {
  match rng.below(24) {
    0 => large_numbers[rng.below(large_numbers.size)]
    1..=3 => rng.between(-3, 0)
    4..=8 => rng.between(-100, 300)
    else => rng.between(1, 8)
  }
}

fn value(edit rng: Rng, depth: Int) -> Text {
  match rng.below(if depth > 0 { 12 } else { 4 }) {
    0 => "{number(edit rng)}"
    1..=3 => pick(edit rng, variables)
    4..=8 => "({value(edit rng, depth - 1)} {pick(edit rng, arithmetic)} {number(edit rng)})"
    9..=10 =>
      "({value(edit rng, depth - 1)} {pick(edit rng, arithmetic)} {value(edit rng, depth - 1)})"
    else => "({condition(edit rng, depth - 1)})"
  }
}

fn condition(edit rng: Rng, depth: Int) -> Text {
  match rng.below(if depth > 0 { 10 } else { 7 }) {
    0..=3 => "{value(edit rng, depth)} {pick(edit rng, comparisons)} {number(edit rng)}"
    4..=5 => "{value(edit rng, depth)} {pick(edit rng, comparisons)} {value(edit rng, depth)}"
    6 => value(edit rng, depth)
    7 => "not ({condition(edit rng, depth - 1)})"
    8 => "({condition(edit rng, depth - 1)}) and ({condition(edit rng, depth - 1)})"
    else => "({condition(edit rng, depth - 1)}) or ({condition(edit rng, depth - 1)})"
  }
}

fn block(edit rng: Rng, depth: Int) -> Text {
  var code = ""
  for _ in 0..rng.between(1, 4) { code.add(statement(edit rng, depth) + ";") }
  code
}

fn statement(edit rng: Rng, depth: Int) -> Text {
  variable = pick(edit rng, variables)
  match rng.below(if depth > 0 { 40 } else { 29 }) {
    0..=7 => "{variable} += {number(edit rng)}"
    8..=9 => "{variable} -= {value(edit rng, 1)}"
    10..=11 => "{variable} += {value(edit rng, 2)}"
    12..=15 => "{variable} = {value(edit rng, 2)}"
    16 => "assert ({condition(edit rng, 1)}) or {variable} < 150"
    17 => "wait until {condition(edit rng, 1)}"
    18 => "wait until a > d; d += 1"
    19 => "wait until a < d + 4; a += 1"
    20..=22 => "signal e{rng.below(2)}"
    23 => "wait e{rng.below(2)}"
    24 => "if {variable} == {rng.below(40)} \{; {pick(edit rng, rare_steps)}; }"
    25..=28 => "yield"
    29..=33 => critical_section(edit rng)
    34..=35 => "if {condition(edit rng, 1)} \{; {block(edit rng, depth - 1)} }"
    36 => "if {condition(edit rng, 1)} \{; {block(edit rng, depth - 1)} } "
      + "else \{; {block(edit rng, depth - 1)} }"
    else => looping(edit rng, depth - 1)
  }
}

fn critical_section(edit rng: Rng) -> Text {
  (outer, inner) = (rng.below(2), rng.below(3))
  nested = if inner == outer { "" } else { "yield; acquire m{inner}; release m{inner};" }
  "acquire m{outer}; {block(edit rng, 0)} {nested} release m{outer}"
}

fn looping(edit rng: Rng, depth: Int) -> Text {
  head = match rng.below(6) {
    0 => "while {condition(edit rng, 1)}"
    1 => "while {pick(edit rng, variables)} < {rng.below(400)}"
    2 => "repeat {rng.below(5)}"
    else => "repeat {rng.below(200)}"
  }

  "{head} \{; {block(edit rng, depth)} }"
}

// Returns a script with a semicolon for each line break.
pub fn random_code(edit rng: Rng) -> Text {
  var code: Text = declarations
  threads = rng.between(1, 4)

  // In half of the scripts, all but one of these may be in the background.
  always_foreground: Int? = if rng.chance(0.5) { rng.below(threads) } else { none }
  for index in 0..threads {
    if always_foreground is some(kept) and index != kept and rng.chance(0.7) {
      code.add("background ")
    }

    code.add("thread t{index} * {rng.between(1, 2)} \{; local x = {number(edit rng)}; local y = a;")
    for _ in 0..rng.between(1, 2) { code.add(looping(edit rng, rng.below(3)) + ";") }
    code.add("};")
  }

  code + "thread idle \{; }; finally a / {rng.below(9)} != b"
}

// It may leave threads out, and give a thread slots that it can never reach.
pub fn random_schedule(edit rng: Rng, script: Script, max_steps: Int) -> Schedule {
  var slots = List.filled_by(script.threads.size, thread => Slot { thread: ThreadId(thread) })
  rng.shuffle(edit slots)
  if rng.chance(0.1) { slots.truncate(rng.below(slots.size)) }
  for _ in 0..rng.below(6) {
    thread = ThreadId(rng.below(script.threads.size))
    budget = 1 + (rng.below(max_steps) >> rng.below(8))
    slots.insert(rng.below(slots.size + 1) / 2, Slot { thread, budget })
  }

  Schedule {
    slots,
    max_steps: rng.below(max_steps),
    eager_steps: rng.below(2) * rng.below(max_steps),
  }
}
