// Spells bits in a form that can be read out over the phone, such as "7K2M-Q0".
//
// Each character is five bits, in Crockford's base 32. The last three are a CRC of the rest, which
// catches every mistake that's confined to three characters in a row. It starts from a seed that
// stands for the build, so it catches most codes from other builds too.
//
// A CRC can miss a character that's dropped or added, so every code has an even number of them.
//
// A numbered plan's code has a tag after the CRC.
part proofs/spelling

import unicode
import ./bits { Symbol, Writer, bits_of, field_splits, is_padded, low_symbol, symbol_bits }
import ./release_tag { Release, add_tag, read_tag, release_in, tag_size }

const alphabet = "0123456789ABCDEFGHJKMNPQRSTVWXYZ"
const group_size = 4
const check_size = 3
internal const check_bits = check_size * symbol_bits

// CRC-15/CAN's polynomial, with its highest term.
const polynomial = 0xc599

internal type Seed = Int where 0 <= it < 1 << check_bits

// `no_match` means that the code was misheard, or is from another build.
pub type DecodeError = bad_character(Char) | no_match

DecodeError is Shown {
  fn text(self) -> Text {
    match self {
      :bad_character(c) if c.is_unsafe_to_print() => "a code can't have U+{Int(c).hex(4)} in it"
      :bad_character(c) => "a code can't have '{c}' in it"
      :no_match => "the code has a mistake in it, or is from another build"
    }
  }
}

// Why a code's release number couldn't be read.
pub type ReleaseError = bad_character(Char) | misheard

ReleaseError is Shown {
  fn text(self) -> Text {
    match self {
      :bad_character(c) => "{DecodeError.bad_character(c)}"
      :misheard => "the code was misheard, so ask for it again"
    }
  }
}

internal data BadCharacter { character: Char }

// Pads the bits with zeros, so that with the check they fill an even number of characters.
internal fn spell(take written: Writer, seed: Seed, release: Release? = none) -> Text {
  claim never panics
  claim is_accepted(result, seed, release)
  claim is_padded(bits_of(payload_of(result, release)), written.bits())

  spec bits = written.bits()
  var symbols = written.into_symbols()
  proof field_splits(0, bits_of(symbols).size - bits.size, symbol_bits)
  if (symbols.size + check_size) % 2 == 1 { symbols.push(0) }
  spec payload = symbols
  check = checksum(symbols, seed)
  for place in reverse 0..check_size { symbols.push(low_symbol(check >> (place * symbol_bits))) }
  proof check_leaves_nothing(payload, seed)
  if release is some(number) { add_tag(edit symbols, number) }
  in_groups(symbols)
}

fn in_groups(symbols: [Symbol]) -> Text {
  claim never panics
  claim is_legible(result) and symbols_in(result) == symbols

  var code = List.filled(symbols.size + (symbols.size - 1) / group_size, Ascii('-'))
  for at, symbol in symbols {
    // The symbols so far are in their groups, and every other place still has a hyphen.
    invariant every place, byte in code { byte == byte_at(symbols[..at], place) }

    code[at + at / group_size] = letters[symbol]
  }

  proof groups_are_read(symbols, code)
  Text.of(code)
}

// Returns the symbols that were spelled, without their check and tag.
internal fn unspell(code: Str, seed: Seed, release: Release? = none) -> List<Symbol>
    fails DecodeError {
  claim never panics
  claim succeeds == is_accepted(code, seed, release)
  claim if succeeds { result == payload_of(code, release) }
  claim if fails and is_legible(code) { fails :no_match }

  var symbols = read_symbols(code) catch e { fail DecodeError.bad_character(e.character) }
  if release is not none {
    if read_tag(symbols) != release { fail DecodeError.no_match }
    symbols.truncate(symbols.size - tag_size)
  }

  if not is_code_size(symbols.size) { fail DecodeError.no_match }

  // A CRC is 0 just when what it has read ends with its own check.
  if checksum(symbols, seed) != 0 { fail DecodeError.no_match }
  symbols.truncate(symbols.size - check_size)
  symbols
}

internal fn release_of(code: Str) -> Release fails ReleaseError {
  claim never panics
  claim if not is_legible(code) {
    fails :bad_character(_)
  } else if number_in(code) is some(number) {
    succeeds and result == number
  } else {
    fails :misheard
  }

  symbols = read_symbols(code) catch e { fail ReleaseError.bad_character(e.character) }
  read_release(symbols) else fail ReleaseError.misheard
}

// Returns none if the code that has these symbols was misheard.
internal fn read_release(symbols: [Symbol]) -> Release? {
  if is_code_size(symbols.size - tag_size) { read_tag(symbols) } else { none }
}

// The CRC of a text's first `size` symbols, under every seed at once. A CRC is what the symbols
// leave with no seed, plus the seed shifted past them.
internal type RunningCrc { internal readonly size: Size = 0, unseeded: Seed = 0, shift: Seed = 1 }

internal fn RunningCrc.new() -> RunningCrc { RunningCrc {} }

// Takes a longer beginning of the same text, and reads only the symbols that are new.
internal fn RunningCrc.catch_up(edit self, beginning: [Symbol]) {
  @unseeded = checksum(beginning[@size..], @unseeded)
  for _ in @size..beginning.size { @shift = divide(@shift, 0) }
  @size = beginning.size
}

// If the symbols so far end with their own check under this seed, returns how many come before it.
internal fn RunningCrc.payload_size(self, seed: Seed) -> Size? {
  if not is_code_size(@size) or @unseeded != multiply(seed, @shift) { return none }
  @size - check_size
}

// Whether a code can have this many symbols, apart from any tag.
fn is_code_size(size: Int) -> Bool { size >= check_size and size % 2 == 0 }

internal fn read_symbols(code: Str) -> List<Symbol> fails BadCharacter {
  claim never panics
  claim succeeds == is_legible(code)
  claim if succeeds { result == symbols_in(code) }

  var symbols = List<Symbol>()
  symbols.reserve_exact(code.size)
  for c in code.chars {
    invariant symbols + symbols_in(_rest) == symbols_in(code)
    invariant is_legible(_rest) == is_legible(code)

    if symbol_by_ascii.get(Int(c)) is some(some(symbol)) {
      symbols.push(symbol)
    } else if not is_separator(c) {
      fail BadCharacter { character: c }
    }
  }

  symbols
}

fn checksum(symbols: [Symbol], seed: Seed) -> Seed {
  claim never panics
  claim result == crc(symbols, seed)

  var remainder = seed
  for symbol in symbols { remainder = divide(remainder, symbol) }
  remainder
}

inline fn divide(remainder: Seed, symbol: Symbol) -> Seed {
  claim never panics
  claim result == divided(remainder, symbol)

  leaving = Int(symbol) ^ (remainder >> (check_bits - symbol_bits))
  ((remainder << symbol_bits) % (1 << check_bits)) ^ remainders[leaving]
}

// Returns what their product leaves, as polynomials.
fn multiply(a: Seed, b: Seed) -> Seed {
  var product: Seed = 0
  for place in reverse 0..check_bits {
    product = if product >> (check_bits - 1) == 1 {
      (product << 1) ^ polynomial
    } else {
      product << 1
    }

    if (b >> place) & 1 == 1 { product ^= a }
  }

  product
}

// What each symbol leaves when it's divided a bit at a time.
const remainders: List<Seed> = List.filled_by(alphabet.size, symbol => {
  var remainder = symbol << (check_bits - symbol_bits)
  for _ in 0..symbol_bits {
    remainder <<= 1
    if remainder >> check_bits == 1 { remainder ^= polynomial }
  }

  remainder
})

const letters: List<Ascii> = alphabet.bytes.map(byte => Ascii(byte))
const symbol_by_ascii: List<Symbol?> = List.filled_by(128, byte => symbol_of(u8(byte)))

// Mail and ticket programs turn hyphens into dashes and spaces into ones that don't break, and add
// invisible marks, such as where a line may wrap.
fn is_separator(c: Char) -> Bool {
  if c == '-' { return true }  // The usual one needs no table.
  c.is_space() or is_dash(c) or unicode.is_default_ignorable(c)
}

// The swung dash and the minus signs are dashes too, though they're in other categories.
fn is_dash(c: Char) -> Bool {
  unicode.category(c) == :dash_punctuation or c is '\u{2053}' | '\u{207b}' | '\u{208b}' | '\u{2212}'
}

// The alphabet leaves out O, I and L, since people take them for digits.
fn symbol_of(typed: u8) -> Symbol? {
  match typed.upper_ascii() {
    'O' => 0
    'I' | 'L' => 1
    byte => Symbol(try alphabet.bytes.find(byte))
  }
}

// The claims above are written in terms of these definitions.

// The symbols that a code's characters stand for, including its check.
internal spec fn symbols_in(code: [u8]) -> [Symbol] {
  utf8_chars(code).flat_map(point => symbols_for(point))
}

spec fn symbols_for(point: Int) -> [Symbol] {
  if 0 <= point < symbol_by_ascii.size and symbol_by_ascii[point] is some(symbol) {
    [symbol]
  } else {
    []
  }
}

internal spec fn is_legible(code: [u8]) -> Bool {
  every point in utf8_chars(code) { is_allowed(point) }
}

spec fn is_allowed(point: Int) -> Bool {
  symbols_for(point).size > 0
    or (0 <= point <= u32.max_value() and Char.of(u32(point)) is some(c) and is_separator(c))
}

internal spec fn is_accepted(code: [u8], seed: Seed, release: Release?) -> Bool {
  is_legible(code)
    and (release is none or release_in(symbols_in(code)) == release)
    and untagged(code, release).size >= check_size
    and untagged(code, release).size % 2 == 0
    and crc(untagged(code, release), seed) == 0
}

internal spec fn payload_of(code: [u8], release: Release?) -> [Symbol] {
  untagged(code, release)[..max(untagged(code, release).size - check_size, 0)]
}

internal spec fn untagged(code: [u8], release: Release?) -> [Symbol] {
  symbols = symbols_in(code)
  if release is none { symbols } else { symbols[..max(symbols.size - tag_size, 0)] }
}

spec fn number_in(code: [u8]) -> Release? {
  size = symbols_in(code).size
  if size >= check_size + tag_size and size % 2 == 0 { release_in(symbols_in(code)) } else { none }
}

// The CRC, a bit at a time and with no table.
spec fn crc(symbols: [Symbol], seed: Seed) -> Seed {
  last = symbols.last() else return seed
  divided(crc(symbols[..symbols.size - 1], seed), last)
}

spec fn divided(remainder: Seed, symbol: Symbol) -> Seed {
  opaque
  doubled(
    doubled(doubled(doubled(doubled(remainder ^ (Int(symbol) << (check_bits - symbol_bits))))))
  )
}

spec fn doubled(remainder: Seed) -> Seed {
  if remainder >> (check_bits - 1) == 1 { (remainder << 1) ^ polynomial } else { remainder << 1 }
}

// Whether `heard` is `said` with one symbol wrong, or with two different neighbors swapped.
internal spec fn is_slip(said: [Symbol], heard: [Symbol], at: Int) -> Bool {
  0 <= at < said.size
    and heard.size == said.size
    and heard[at] != said[at]
    and (heard == said.with_item_at(at, heard[at])
      or (at + 1 < said.size
        and heard == said.with_item_at(at, said[at + 1]).with_item_at(at + 1, said[at])))
}
