// The four symbols that end a numbered plan's code. They say which release it's from, and show a
// slip anywhere in the code with no plan at hand.
//
// Their 20 bits have room for 104 checks for each release, and 103 is the largest prime that fits.
// So the tag is 103 times the release, plus a check. A 1 and then all of the code's symbols make a
// number in base 32, and the check is whatever gives that a remainder of 1. A wrong symbol or a
// swap changes the number by a product of factors that are below 103, and so changes its remainder.
// The two 1s are there so that zeros count at either end.
//
// A tag is read before anything says which version made the code, so its form can never change.
import ./bits { Symbol, low_symbol, symbol_bits }

pub type Release = Int where 1 <= it <= 9_999

internal const tag_size = 4
const base = 1 << symbol_bits
const modulus = 103

internal fn add_tag(edit symbols: List<Symbol>, release: Release) {
  unchecked = remainder_of(symbols) << (tag_size * symbol_bits)
  tag = release * modulus + (1 - unchecked).floor_mod(modulus)
  for place in reverse 0..tag_size { symbols.push(low_symbol(tag >> (place * symbol_bits))) }
}

// Returns none unless the symbols end with a tag, and pass its check.
internal fn read_tag(symbols: [Symbol]) -> Release? {
  if symbols.size < tag_size or remainder_of(symbols) != 1 { return none }

  var tag = 0
  for symbol in symbols.last_items(tag_size) { tag = tag * base + symbol }
  Release.of(tag / modulus)
}

fn remainder_of(symbols: [Symbol]) -> Int {
  var remainder = 1
  for symbol in symbols { remainder = (remainder * base + symbol) % modulus }
  remainder
}
