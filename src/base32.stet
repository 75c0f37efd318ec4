// RFC 4648's base32, without padding. std's codec has it too, but claims nothing about decoding.

type Digit = Int where 0 <= it < 32

pub fn encode(bytes: [u8]) -> Text {
  claim spells(result, bytes)

  var text = ""
  for at in 0..(8 * bytes.size).ceil_div(5) {
    invariant text.size == at and every i in 0..at { text[i] == letter_of(digit_at(bytes, i)) }

    text.push(letter_of(digit_at(bytes, at)))
  }

  text
}

// Accepts just what `encode` writes, in either case.
pub fn decode(text: Str) -> List<u8>? {
  claim every bytes: List<u8> {
    if spells(text, bytes) { result == bytes }
  }

  found = List.filled_by(5 * text.size / 8, at => byte_at(text, at))
  prove every bytes: List<u8> {
    if spells(text, bytes) { found == bytes }
  } by {
    prove every at in 0..bytes.size { found[at] == bytes[at] } by { reads_back(text, bytes, at) }
  }

  if encode(found) == text.upper_ascii() { found } else { none }
}

pub spec fn spells(text: [u8], bytes: [u8]) -> Bool {
  text.size == (8 * bytes.size + 4) / 5
    and every at in 0..text.size { text[at].upper_ascii() == letter_of(digit_at(bytes, at)) }
}

fn letter_of(digit: Digit) -> u8 {
  u8(if digit < 26 { digit + 'A' } else { digit - 26 + '2' })
}

// Any other byte counts as 0, and `decode` then refuses the text.
fn digit_of(letter: u8) -> Digit {
  match letter.upper_ascii() {
    'A'..='Z' => letter.upper_ascii() - 'A'
    '2'..='7' => letter - '2' + 26
    else => 0
  }
}

// Returns the five bits from bit `5 * at` on. Those past the end are 0.
fn digit_at(bytes: [u8], at: Size) -> Digit {
  first = 5 * at / 8
  window = Int(bytes.get(first) else 0) * 256 + (bytes.get(first + 1) else 0)
  (window >> (11 - 5 * at % 8)) % 32
}

// Returns the eight bits from bit `8 * at` on.
fn byte_at(text: [u8], at: Size) -> u8 {
  first = 8 * at / 5
  window = digit_in(text, first) * 1024 + digit_in(text, first + 1) * 32 + digit_in(text, first + 2)
  u8((window >> (7 - 8 * at % 5)) % 256)
}

fn digit_in(text: [u8], at: Int) -> Digit { digit_of(text.get(at) else 'A') }

proof fn reads_back(text: [u8], bytes: [u8], at: Size) {
  require spells(text, bytes), at < bytes.size
  claim byte_at(text, at) == bytes[at]

  first = 8 * at / 5
  prove digit_in(text, first) == digit_at(bytes, first)
  prove digit_in(text, first + 1) == digit_at(bytes, first + 1)
  prove digit_in(text, first + 2) == digit_at(bytes, first + 2)
}
