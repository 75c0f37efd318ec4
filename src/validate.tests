import random
import ./generated { random_code }
import ./program { compile }
import ./samples { script_of }

// A script whose code is refused would silently run on the plain engine.
test "the compiler's code for a random script is accepted" (seed: u64) {
  var rng = random.new(seed)
  expect compile(script_of(random_code(edit rng))) is not none
}

test "the compiler's code for the deepest expressions is accepted" {
  nested = "{"(n + 1) * (".repeat(120)}n{")".repeat(120)}"
  condition = each(nested, "n" + " or n < 2".repeat(240), "not ".repeat(499) + "n")
  step = each("wait until", "assert", "n =")
  expect compile(script_of("counter n; thread a \{; {step} {condition}; }")) is not none
}

test "code is refused once its script has changed" {
  code = `counter n = 1; lock m; lock k; event e; thread a {; acquire m; wait e;`
    + `wait until n < 2 or n * 3 > n + 4; repeat 10 {; n += 1; }; release k; }; thread b {; }`
  compiled = compile(script_of(code)) else panic("the script is too large")
  (before, after) = each(
    ("n = 1", "n = 2"),
    ("acquire m", "acquire k"),
    ("release k", "acquire k"),
    ("event e", "event e auto"),
    ("wait e", "reset e"),
    ("thread a", "background thread a"),
    ("wait until", "assert"),
    (" or ", " and "),
    ("n < 2", "n <= 2"),
    ("> n + 4", "< n + 4"),
    ("repeat 10", "repeat 4"),
    ("n += 1", "n -= 1"),
  )
  expect is_valid(compiled, script_of(code))
  expect not is_valid(compiled, script_of(code.replace(before, after)))
}
