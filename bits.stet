// Writes and reads fields of any width, highest bit first, in symbols of five bits.
part proofs/bits

internal const symbol_bits = 5

internal type Symbol = u8 where it < 1 << symbol_bits
internal type Width = Int where 0 <= it <= 63

internal inline fn low_symbol(number: Int) -> Symbol { Symbol(number & ((1 << symbol_bits) - 1)) }

// A field that's wider than this goes in two parts, so that it fits in an Int with the bits that
// are waiting.
const max_part = 56

inline fn low_bits(number: Int, width: Width) -> Int { number & (Int.max_value() >> (63 - width)) }

// `waiting` has the bits that don't fill a symbol yet.
internal type Writer { symbols: List<Symbol> = [], waiting: Int = 0, waiting_width: Int = 0 }
  claim 0 <= @waiting_width < symbol_bits and fits(@waiting, @waiting_width)

internal fn Writer.new() -> Writer {
  claim result.bits() == []

  var writer = Writer {}
  writer.symbols.reserve(128)  // Few codes are longer.
  writer
}

internal inline fn Writer.put(edit self, number: Int, width: Width) {
  require number >> width == 0

  claim never panics
  claim @bits() == (old self).bits() + field(number, width)

  proof if width > max_part { field_splits(number, width - max_part, max_part) }
  if width > max_part { @put_part(number >> max_part, width - max_part) }
  @put_part(low_bits(number, max_part), min(width, max_part))
}

fn Writer.put_part(edit self, number: Int, width: Width) {
  proved require width <= max_part, fits(number, width)

  claim never panics
  claim @bits() == (old self).bits() + field(number, width)

  proof fields_join(@waiting, @waiting_width, number, width)
  all = (@waiting << width) | number
  var left = @waiting_width + width
  while left >= symbol_bits {
    invariant bits_of(@symbols) + field(all, left) == (old self).bits() + field(number, width)

    left -= symbol_bits
    proof {
      field_splits(all, symbol_bits, left)
      field_splits(all >> left, 0, symbol_bits)
    }

    @symbols.push(low_symbol(all >> left))
  }

  proof field_splits(all, 0, left)
  (@waiting, @waiting_width) = (low_bits(all, left), left)
}

// Pads the last symbol with zeros.
internal fn Writer.into_symbols(take self) -> List<Symbol> {
  claim never panics
  claim is_padded(bits_of(result), @bits()) and bits_of(result).size < @bits().size + symbol_bits

  var writer = take self
  if writer.waiting_width > 0 { writer.put_part(0, symbol_bits - writer.waiting_width) }
  take writer.symbols
}

// `waiting` has the bits that are left of the latest symbol.
internal type Reader { internal readonly rest: [Symbol], waiting: Int = 0, waiting_width: Int = 0 }
  claim 0 <= @waiting_width < symbol_bits and fits(@waiting, @waiting_width)

internal fn Reader.new(symbols: [Symbol]) -> Reader {
  claim result.bits() == bits_of(symbols)

  Reader { rest: symbols }
}

// Returns none if the symbols run out.
internal inline fn Reader.read(edit self, width: Width) -> Int? {
  claim never panics
  claim (result is none) == ((old self).bits().size < width)
  claim if result is some(number) {
    fits(number, width) and (old self).bits() == field(number, width) + @bits()
  }

  high = if width > max_part { try @read_part(width - max_part) } else { 0 }
  low = try @read_part(min(width, max_part))
  proof if width > max_part { fields_join(high, width - max_part, low, max_part) }
  (high << max_part) | low
}

fn Reader.read_part(edit self, width: Width) -> Int? {
  proved require width <= max_part

  claim never panics
  claim (result is none) == ((old self).bits().size < width)
  claim if result is some(number) {
    fits(number, width) and (old self).bits() == field(number, width) + @bits()
  }

  var all = @waiting, all_width = @waiting_width
  while all_width < width {
    invariant 0 <= all_width < width + symbol_bits and fits(all, all_width)
    invariant field(all, all_width) + bits_of(@rest) == (old self).bits()

    symbol = Int(try @rest.first())
    proof fields_join(all, all_width, symbol, symbol_bits)
    all = (all << symbol_bits) | symbol
    all_width += symbol_bits
    @rest = @rest[1..]
  }

  proof field_splits(all, width, all_width - width)
  @waiting_width = all_width - width
  @waiting = low_bits(all, @waiting_width)
  all >> @waiting_width
}

// Whether all that's left is what a code is padded with.
internal fn Reader.is_at_end(self) -> Bool {
  claim result == is_padded(@bits(), [])

  proof if field(@waiting, @waiting_width) == field(0, @waiting_width) {
    fields_differ(@waiting, 0, @waiting_width)
  }

  proof if @rest.size == 1 and field(@rest[0], symbol_bits) == field(0, symbol_bits) {
    fields_differ(@rest[0], 0, symbol_bits)
  }

  proof field_splits(0, @waiting_width, symbol_bits)
  @waiting == 0 and (@rest.is_empty() or @rest == [0])
}

// The claims above are written in terms of these definitions.

// A number's lowest bits, highest first.
internal spec fn field(number: Int, width: Int) -> [Bool] {
  decreases width

  claim result.size == max(width, 0)

  if width <= 0 { [] } else { field(number / 2, width - 1) + [number % 2 == 1] }
}

internal spec fn fits(number: Int, width: Int) -> Bool {
  0 <= width <= 63 and 0 <= number < 1 << width
}

internal spec fn bits_of(symbols: [Symbol]) -> [Bool] {
  claim result.size == symbol_bits * symbols.size

  proof symbols_have_bits(symbols)

  symbols.flat_map(symbol => field(symbol, symbol_bits))
}

// All that has been written.
internal spec fn Writer.bits(self) -> [Bool] { bits_of(@symbols) + field(@waiting, @waiting_width) }

// All that's left to read.
internal spec fn Reader.bits(self) -> [Bool] { field(@waiting, @waiting_width) + bits_of(@rest) }

internal spec fn Reader.has_next(self, bits: [Bool]) -> Bool { bits.is_prefix_of(@bits()) }

// Whether `all` is these bits, and then too few zeros to fill two symbols.
internal spec fn is_padded(all: [Bool], bits: [Bool]) -> Bool {
  all.size < bits.size + 2 * symbol_bits and all == bits + field(0, all.size - bits.size)
}
