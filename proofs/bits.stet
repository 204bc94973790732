// What shifts and masks do to a field's bits.
part of bits

internal proof fn field_splits(number: Int, high_width: Int, low_width: Int) {
  require 0 <= number <= Int.max_value(), high_width >= 0, 0 <= low_width <= 63
  decreases low_width

  claim field(number, high_width + low_width)
    == field(number >> low_width, high_width) + field(number, low_width)
  claim field(number, low_width) == field(low_bits(number, low_width), low_width)

  if low_width > 0 {
    field_splits(number / 2, high_width, low_width - 1)
    prove low_bits(number, low_width) / 2 == low_bits(number / 2, low_width - 1)
    prove low_bits(number, low_width) % 2 == number % 2
  }
}

internal proof fn fields_join(high: Int, high_width: Int, low: Int, low_width: Int) {
  require fits(high, high_width), fits(low, low_width), high_width + low_width <= 63

  spec joined = (high << low_width) | low
  claim fits(joined, high_width + low_width)
  claim field(joined, high_width + low_width) == field(high, high_width) + field(low, low_width)

  prove fits(joined, high_width + low_width) by bits
  prove joined >> low_width == high and low_bits(joined, low_width) == low by bits
  field_splits(joined, high_width, low_width)
}

internal proof fn fields_differ(a: Int, b: Int, width: Int) {
  require fits(a, width), fits(b, width), field(a, width) == field(b, width)
  decreases width

  claim a == b

  if width > 0 { fields_differ(a / 2, b / 2, width - 1) }
}

proof fn symbols_have_bits(symbols: [Symbol]) {
  claim symbols.flat_map(symbol => field(symbol, symbol_bits)).size == symbol_bits * symbols.size

  if symbols.size > 0 { symbols_have_bits(symbols[1..]) }
}
