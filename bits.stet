// Writes and reads fields of any width, highest bit first, in symbols of five bits.

internal const symbol_bits = 5

internal type Symbol = u8 where it < 1 << symbol_bits
internal type Width = Int where 0 <= it <= 63

internal inline fn low_symbol(number: Int) -> Symbol { Symbol(number & ((1 << symbol_bits) - 1)) }

// A field that's wider than this goes in two parts, so that it fits in an Int with the bits that
// are waiting.
const max_part = 56

inline fn low_bits(number: Int, width: Width) -> Int { number & (Int.max_value() >> (63 - width)) }

// `waiting` has the bits that don't fill a symbol yet.
internal type Writer { symbols: List<Symbol> = [], waiting: Int = 0, waiting_width: Int = 0 }

internal fn Writer.new() -> Writer {
  var writer = Writer {}
  writer.symbols.reserve(128)  // Few codes are longer.
  writer
}

internal inline fn Writer.put(edit self, number: Int, width: Width) {
  require number >> width == 0

  if width > max_part { @put_part(number >> max_part, width - max_part) }
  @put_part(low_bits(number, max_part), min(width, max_part))
}

fn Writer.put_part(edit self, number: Int, width: Width) {
  all = (@waiting << width) | number
  var left = @waiting_width + width
  while left >= symbol_bits {
    left -= symbol_bits
    @symbols.push(low_symbol(all >> left))
  }

  (@waiting, @waiting_width) = (low_bits(all, left), left)
}

// Pads the last symbol with zeros.
internal fn Writer.into_symbols(take self) -> List<Symbol> {
  var writer = take self
  if writer.waiting_width > 0 { writer.put_part(0, symbol_bits - writer.waiting_width) }
  take writer.symbols
}

// `waiting` has the bits that are left of the latest symbol.
internal type Reader { rest: [Symbol], waiting: Int = 0, waiting_width: Int = 0 }

internal fn Reader.new(symbols: [Symbol]) -> Reader { Reader { rest: symbols } }

// Returns none if the symbols run out.
internal inline fn Reader.read(edit self, width: Width) -> Int? {
  high = if width > max_part { try @read_part(width - max_part) } else { 0 }
  (high << max_part) | try @read_part(min(width, max_part))
}

fn Reader.read_part(edit self, width: Width) -> Int? {
  var all = @waiting, all_width = @waiting_width
  while all_width < width {
    all = (all << symbol_bits) | Int(try @rest.first())
    all_width += symbol_bits
    @rest = @rest[1..]
  }

  @waiting_width = all_width - width
  @waiting = low_bits(all, @waiting_width)
  all >> @waiting_width
}

// Whether all that's left is what a Writer pads with.
internal fn Reader.is_at_end(self) -> Bool { @rest.is_empty() and @waiting == 0 }
