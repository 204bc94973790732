// Spells bits in a form that can be read out over the phone, such as "7K2M-Q0X".
//
// Each character is five bits, in Crockford's base 32. The last three are a CRC of the rest, which
// catches every mistake that's confined to three characters in a row. It starts from a seed that
// stands for the build, so it catches most codes from other builds too.

const alphabet = "0123456789ABCDEFGHJKMNPQRSTVWXYZ"
const group_size = 4
internal const symbol_bits = 5
internal const check_bits = 15

// CRC-15/CAN's polynomial, with its highest term.
const polynomial = 0xc599

internal type Seed = Int where 0 <= it < 1 << check_bits

// `no_match` means that the code was misheard, or is from another build.
pub type DecodeError = bad_character(Char) | no_match

DecodeError is Shown {
  fn text(self) -> Text {
    match self {
      :bad_character(c) if c.is_unsafe_to_print() => "a code can't have U+{Int(c).hex(4)} in it"
      :bad_character(c) => "a code can't have '{c}' in it"
      :no_match => "the code has a mistake in it, or is from another build"
    }
  }
}

// Appends the low `width` bits of a number, highest first.
internal fn put_bits(edit bits: List<Bool>, number: Int, width: Int) {
  require 0 <= width <= 63

  for place in reverse 0..width { bits.push((number >> place) & 1 == 1) }
}

internal fn number_in(bits: [Bool]) -> Int {
  require bits.size <= 63

  var number = 0
  for bit in bits { number = 2 * number + Int(bit) }
  number
}

fn checksum(bits: [Bool], seed: Seed) -> Int {
  var remainder: Int = seed
  for bit in bits {
    remainder = (remainder << 1) ^ (Int(bit) << check_bits)
    if remainder >> check_bits == 1 { remainder ^= polynomial }
  }

  remainder
}

// Pads the bits with zeros, to fill the last character before the check.
internal fn spell(take bits: List<Bool>, seed: Seed) -> Text {
  bits.grow_to(bits.size.round_up(symbol_bits), false)
  put_bits(edit bits, checksum(bits, seed), check_bits)

  var code = ""
  for at in 0..bits.size / symbol_bits {
    if at > 0 and at % group_size == 0 { code.push('-') }
    code.push(alphabet[number_in(bits[at * symbol_bits..(at + 1) * symbol_bits])])
  }

  code
}

// Returns the bits that were spelled, with their padding.
internal fn unspell(code: Str, seed: Seed) -> List<Bool> fails DecodeError {
  var bits = List<Bool>()
  for c in code.chars {
    if is_separator(c) { continue }
    put_bits(edit bits, symbol_of(c) else fail DecodeError.bad_character(c), symbol_bits)
  }

  if bits.size < check_bits { fail DecodeError.no_match }
  check = bits.split_off(bits.size - check_bits)
  if number_in(check) != checksum(bits, seed) { fail DecodeError.no_match }
  bits
}

// Mail and ticket programs turn hyphens into dashes, and spaces into ones that don't break.
fn is_separator(c: Char) -> Bool {
  c.is_space() or c is '-' | '\u{a0}' | '\u{2010}'..='\u{2015}'
}

// The alphabet leaves out O, I and L, since people take them for digits.
fn symbol_of(c: Char) -> Int? {
  match (try u8.of(Int(c))).upper_ascii() {
    'O' => 0
    'I' | 'L' => 1
    byte => alphabet.bytes.find(byte)
  }
}
