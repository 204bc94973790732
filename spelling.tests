fn bits_of(bytes: [u8]) -> List<Bool> {
  var bits = List<Bool>()
  for byte in bytes { put_bits(edit bits, byte, 8) }
  bits
}

// This is the check value in the catalog of CRCs.
expect checksum(bits_of("123456789"), 0) == 0x059e

test "bits are read back, with their padding" (bits: List<Bool>, seed: Seed) {
  padding = List.filled(bits.size.round_up(5) - bits.size, false)
  expect unspell(spell(bits, seed), seed) == bits + padding
}

test "case, separators and letters that look like digits don't matter" {
  bits = bits_of([0x00, 0x42, 0xaf, 0x80, 0x1f])
  code = spell(bits, 7)
  expect code.starts_with("011A-Z00Z-")

  for typed in ["oIlaz00z", " 0 1 1 A\tZ00Z\n", "011A\u{2013}Z00Z\u{a0}"] {
    expect unspell(typed + code[10..].lower_ascii(), 7) == bits
  }
}

test "other characters are named, and a code that's too short is refused" {
  expect unspell("12U4", 0) fails :bad_character('U')
  expect unspell("12\u{130}4", 0) fails :bad_character('\u{130}')
  expect unspell(each("", "-", "00"), 0) fails :no_match
  expect "{DecodeError.bad_character('?')}" == "a code can't have '?' in it"
  expect "{DecodeError.bad_character('\u{1b}')}" == "a code can't have U+001b in it"
}

type Payload = List<u8> where it.size <= 12

test "one wrong character, or two that are swapped, is caught" (payload: Payload, seed: Seed) {
  code = spell(bits_of(payload), seed).replace("-", "").into_bytes()
  for at in 0..code.size {
    for wrong in alphabet.bytes {
      var typed = copy code
      typed[at] = wrong
      if typed != code { expect unspell(typed.utf8_lossy(), seed) fails :no_match }
    }

    for other in max(at - 2, 0)..at {
      var typed = copy code
      typed.swap(at, other)
      if typed != code { expect unspell(typed.utf8_lossy(), seed) fails :no_match }
    }
  }
}

test "a code is refused under any other seed" (bits: List<Bool>, seed: Seed, other: Seed) {
  if other != seed { expect unspell(spell(bits, seed), other) fails :no_match }
}
