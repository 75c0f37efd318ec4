import codec

const unpadded = codec.Base32Options { hex: false, padded: false }

test "it writes what std does" (bytes: List<u8>) {
  expect encode(bytes) == codec.base32_with(bytes, unpadded)
}

test "it accepts and refuses what std does" (bytes: List<u8>, at: u8, letter: Char) {
  text = encode(bytes).lower_ascii()
  cut = at % (text.size + 1)
  for damaged in [text, text[..cut], "{text[..cut]}{letter}{text[min(cut + 1, text.size)..]}"] {
    expect decode(damaged) == codec.from_base32_exact(damaged.upper_ascii(), unpadded)
  }
}
