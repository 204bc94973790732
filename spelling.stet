// Spells bits in a form that can be read out over the phone, such as "7K2M-Q0X".
//
// Each character is five bits, in Crockford's base 32. The last three are a CRC of the rest, which
// catches every mistake that's confined to three characters in a row. It starts from a seed that
// stands for the build, so it catches most codes from other builds too.
import ./bits { Symbol, Writer, low_symbol, symbol_bits }

const alphabet = "0123456789ABCDEFGHJKMNPQRSTVWXYZ"
const group_size = 4
const check_size = 3
internal const check_bits = check_size * symbol_bits

// CRC-15/CAN's polynomial, with its highest term.
const polynomial = 0xc599

internal type Seed = Int where 0 <= it < 1 << check_bits

// `no_match` means that the code was misheard, or is from another build.
pub type DecodeError = bad_character(Char) | no_match

DecodeError is Shown {
  fn text(self) -> Text {
    match self {
      :bad_character(c) if c.is_unsafe_to_print() => "a code can't have U+{Int(c).hex(4)} in it"
      :bad_character(c) => "a code can't have '{c}' in it"
      :no_match => "the code has a mistake in it, or is from another build"
    }
  }
}

// Pads the bits with zeros, to fill the last character before the check.
internal fn spell(take written: Writer, seed: Seed) -> Text {
  var symbols = written.into_symbols()
  check = checksum(symbols, seed)
  for place in reverse 0..check_size { symbols.push(low_symbol(check >> (place * symbol_bits))) }

  var code = List.filled(symbols.size + (symbols.size - 1) / group_size, Ascii('-'))
  for at, symbol in symbols { code[at + at / group_size] = letters[symbol] }
  Text.of(code)
}

// Returns the symbols that were spelled, without their check.
internal fn unspell(code: Str, seed: Seed) -> List<Symbol> fails DecodeError {
  var symbols = List<Symbol>()
  symbols.reserve_exact(code.size)
  for c in code.chars {
    if symbol_by_ascii.get(Int(c)) is some(some(symbol)) {
      symbols.push(symbol)
    } else if not is_separator(c) {
      fail DecodeError.bad_character(c)
    }
  }

  // A CRC is 0 just when what it has read ends with its own check.
  if symbols.size < check_size or checksum(symbols, seed) != 0 { fail DecodeError.no_match }
  symbols.truncate(symbols.size - check_size)
  symbols
}

fn checksum(symbols: [Symbol], seed: Seed) -> Seed {
  var remainder = seed
  for symbol in symbols {
    leaving = Int(symbol) ^ (remainder >> (check_bits - symbol_bits))
    remainder = ((remainder << symbol_bits) % (1 << check_bits)) ^ remainders[leaving]
  }

  remainder
}

// What each symbol leaves when it's divided a bit at a time.
const remainders: List<Seed> = List.filled_by(alphabet.size, symbol => {
  var remainder = symbol << (check_bits - symbol_bits)
  for _ in 0..symbol_bits {
    remainder <<= 1
    if remainder >> check_bits == 1 { remainder ^= polynomial }
  }

  remainder
})

const letters: List<Ascii> = alphabet.bytes.map(byte => Ascii(byte))
const symbol_by_ascii: List<Symbol?> = List.filled_by(128, byte => symbol_of(u8(byte)))

// Mail and ticket programs turn hyphens into dashes, and spaces into ones that don't break.
fn is_separator(c: Char) -> Bool {
  c.is_space() or c is '-' | '\u{a0}' | '\u{2010}'..='\u{2015}'
}

// The alphabet leaves out O, I and L, since people take them for digits.
fn symbol_of(typed: u8) -> Symbol? {
  match typed.upper_ascii() {
    'O' => 0
    'I' | 'L' => 1
    byte => Symbol(try alphabet.bytes.find(byte))
  }
}
