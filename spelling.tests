import random
import unicode
import ./bits { bits_in, writer_of }

fn bits_in_bytes(bytes: [u8]) -> List<Bool> { bytes.flat_map(byte => bits_in(byte, 8)) }

fn bits_spelled(code: Str, seed: Seed) -> List<Bool> {
  unspell(code, seed).flat_map(symbol => bits_in(symbol, symbol_bits))
}

// This is the check value in the catalog of CRCs. Zeros in front fill the symbols, and don't change
// it.
expect checksum(writer_of(bits_in(0, 3) + bits_in_bytes("123456789")).into_symbols(), 0) == 0x059e

test "bits are read back, with their padding" (sent: List<Bool>, seed: Seed) {
  padding = List.filled((sent.size + check_bits).round_up(10) - check_bits - sent.size, false)
  expect bits_spelled(spell(writer_of(sent), seed), seed) == sent + padding
}

test "case, separators and letters that look like digits don't matter" {
  sent = bits_in_bytes([0x00, 0x42, 0xaf, 0x80, 0x1f])
  code = spell(writer_of(sent), 7)
  expect code.starts_with("011A-Z00Z-")

  for typed in ["oIlaz00z", " 0 1 1 A\tZ00Z\n", "011A\u{2013}Z00Z\u{a0}"] {
    expect bits_spelled(typed + code[10..].lower_ascii(), 7) == sent + bits_in(0, 5)
  }
}

test "other characters are named, and a code that's too short is refused" {
  expect unspell("12U4", 0) fails :bad_character('U')
  expect unspell("12\u{130}4", 0) fails :bad_character('\u{130}')
  expect unspell(each("", "-", "00"), 0) fails :no_match
  expect "{DecodeError.bad_character('?')}" == "a code can't have '?' in it"
  expect "{DecodeError.bad_character('\u{1b}')}" == "a code can't have U+001b in it"
}

type Payload = List<u8> where it.size <= 12

test "one wrong character, or two that are swapped, is caught" (payload: Payload, seed: Seed) {
  code = spell(writer_of(bits_in_bytes(payload)), seed).replace("-", "").into_bytes()
  for at in 0..code.size {
    for wrong in alphabet.bytes {
      var typed = copy code
      typed[at] = wrong
      if typed != code { expect unspell(typed.utf8_lossy(), seed) fails :no_match }
    }

    for other in max(at - 2, 0)..at {
      var typed = copy code
      typed.swap(at, other)
      if typed != code { expect unspell(typed.utf8_lossy(), seed) fails :no_match }
    }
  }
}

test "so is a slip in a code of hundreds of characters, even across a hyphen" {
  var rng = random.new(1)
  code = spell(writer_of(List.filled_by(each(300, 2_001), _ => rng.below(2) == 1)), 7).into_bytes()
  places = List.filled_by(code.size, at => at).filter(at => code[at] != '-')
  for nth, at in places {
    var misheard = copy code, swapped = copy code
    misheard[at] = rng.choice(alphabet.bytes.filter(letter => letter != code[at])) else '?'
    expect unspell(misheard.utf8_lossy(), 7) fails :no_match

    swapped.swap(at, places[max(nth - 1, 0)])
    if swapped != code { expect unspell(swapped.utf8_lossy(), 7) fails :no_match }
  }
}

fn points_with(property: Str) -> List<Int> {
  ranges = unicode.property_ranges(property) else panic("Unicode has this property")
  ranges.chunks(2).map(ends => List.filled_by(ends[1] - ends[0] + 1, at => ends[0] + at)).flatten()
}

// The claims share their table of characters with the code, so this says what's in it. A separator
// is whatever Unicode calls a space, a dash or invisible.
test "each character is a symbol, a separator or a mistake" {
  properties = ["White_Space", "Dash", "Default_Ignorable_Code_Point"]
  separators = Set.of(properties.flat_map(property => points_with(property)))
  for point in 0..=0x10_ffff {
    c = Char.of(u32(point)) else continue
    typed = "{c}".upper_ascii().replace("O", "0").replace("I", "1").replace("L", "1")
    if "0123456789ABCDEFGHJKMNPQRSTVWXYZ".find_bytes(typed) is some(symbol) {
      code = spell(writer_of(bits_in(symbol, symbol_bits)), 0)
      expect unspell("{c}{code[1..]}", 0) == [Symbol(symbol)]
    } else if separators.has(point) {
      expect unspell("0{c}000", 0) == [0]
    } else {
      expect unspell("0{c}000", 0) fails :bad_character(c)
    }
  }
}

test "a code is refused under any other seed" (sent: List<Bool>, seed: Seed, other: Seed) {
  if other != seed {
    expect unspell(spell(writer_of(sent), seed), other) fails :no_match
  }
}
