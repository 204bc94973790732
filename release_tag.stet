// The four symbols that end a numbered plan's code. They say which release it's from, and show a
// slip anywhere in the code with no plan at hand.
//
// Their 20 bits have room for 104 checks for each release, and 103 is the largest prime that fits.
// So the tag is 103 times the release, plus a check. A 1 and then all of the code's symbols make a
// number in base 32, and the check is whatever gives that a remainder of 1. A wrong symbol or a
// swap changes the number by a product of factors that are below 103, and so changes its remainder.
// The two 1s are there so that zeros count at either end.
//
// A tag is read before anything says which version made the code, so its form can never change.
part proofs/release_tag

import ./bits { Symbol, low_symbol, symbol_bits }
import ./spelling { is_slip }

pub type Release = Int where 1 <= it <= 9_999

internal const tag_size = 4
const base = 1 << symbol_bits
const modulus = 103

type Remainder = Int where 0 <= it < modulus

internal fn add_tag(edit symbols: List<Symbol>, release: Release) {
  claim never panics
  claim symbols.size == (old symbols).size + tag_size and (old symbols).is_prefix_of(symbols)
  claim release_in(symbols) == release

  unchecked = remainder_of(symbols) << (tag_size * symbol_bits)
  tag = release * modulus + (1 - unchecked).floor_mod(modulus)
  for place in reverse 0..tag_size { symbols.push(low_symbol(tag >> (place * symbol_bits))) }
  prove symbols == old symbols + tag_symbols(tag)
  proof tag_is_read(old symbols, tag)
}

// Returns none unless the symbols end with a tag, and pass its check.
internal fn read_tag(symbols: [Symbol]) -> Release? {
  claim never panics
  claim result == release_in(symbols)

  RunningTag { remainder: remainder_of(symbols) }.read(symbols)
}

// A tag's check of all the symbols that have been added.
internal type RunningTag { remainder: Remainder = 1 }

internal fn RunningTag.new() -> RunningTag { RunningTag {} }

internal inline fn RunningTag.add(edit self, symbol: Symbol) {
  @remainder = divide(@remainder, symbol)
}

// Returns what `read_tag` would for those symbols, in constant time.
internal inline fn RunningTag.read(self, added: [Symbol]) -> Release? {
  if @remainder != 1 or added.size < tag_size { return none }

  var tag = 0
  for symbol in added.last_items(tag_size) { tag = tag * base + symbol }
  Release.of(tag / modulus)
}

fn remainder_of(symbols: [Symbol]) -> Remainder {
  claim never panics
  claim result == long_division(symbols)

  var remainder: Remainder = 1
  for symbol in symbols { remainder = divide(remainder, symbol) }
  remainder
}

inline fn divide(remainder: Remainder, symbol: Symbol) -> Remainder {
  (remainder * base + symbol) % modulus
}

// The claims above are written in terms of these definitions.

internal spec fn release_in(symbols: [Symbol]) -> Release? {
  if symbols.size < tag_size or long_division(symbols) != 1 { return none }
  tag = symbols[symbols.size - tag_size..]
  Release.of((((Int(tag[0]) * base + tag[1]) * base + tag[2]) * base + tag[3]) / modulus)
}

internal spec fn long_division(symbols: [Symbol]) -> Remainder {
  last = symbols.last() else return 1
  (long_division(symbols[..symbols.size - 1]) * base + last) % modulus
}
