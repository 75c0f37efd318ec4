// Reads and evaluates an expression in which `notes` is 7.
fn value_of(code: Str) -> Int {
  var line = Line.new(1, code), names = Map<Text, Meaning>()
  names["notes"] = :variable(:counter(0))
  names["door"] = :lock(0)
  parsed = line.expression(names)
  line.need_end()
  parsed.value([7], 1)
}

test value_of {
  "1 + 2 * 3"            => 7
  "(1 + 2) * 3"          => 9
  "10-3-2"               => 5
  "notes / 2 % 2"        => 1
  "-notes + 1"           => -6
  "notes <= 7"           => 1
  "not notes == 3"       => 1
  "not 0 and 0"          => 0
  "1 or 1 and 0"         => 1
  "1 < 2 and 3 != 4"     => 1
  "-9223372036854775808" => Int.min_value()
}

fn complaint(code: Str) -> Text {
  _ = value_of(code) catch ScriptError(error) { return error.message }
  "accepted"
}

test complaint {
  "1 +"                 => "expected a name"
  "(1"                  => "expected `)`"
  "notes = 7"           => "unexpected `= 7`"
  "0 < notes < 9"       => "join two comparisons with `and`"
  "door"                => "`door` isn't a declared counter or local"
  "9223372036854775808" => "9223372036854775808 doesn't fit in 64 bits"
}

test "an expression can't be deep enough to overflow the stack" {
  expect value_of("1" + "+1".repeat(499)) == 500
  expect complaint(each("(", "1+", "not ").repeat(10_000) + "1")
    == "an expression can have at most 500 parts"
}
