// The tests of spelling and packing use these two, to work a bit at a time.
pub fn writer_of(all: [Bool]) -> Writer {
  var writer = Writer.new()
  for bit in all { writer.put(Int(bit), 1) }
  writer
}

pub fn bits_in(number: Int, width: Int) -> List<Bool> {
  List.filled_by(width, at => (number >> (width - 1 - at)) & 1 == 1)
}

test "fields are written as their bits, and read back" (fields: List<(Int, Width)>) {
  var writer = Writer.new()
  for (number, width) in fields { writer.put(low_bits(number, width), width) }
  symbols = writer.into_symbols()
  expect symbols
    == writer_of(fields.flat_map(((number, width)) => bits_in(number, width))).into_symbols()

  var reader = Reader.new(symbols)
  for (number, width) in fields { expect reader.read(width) == low_bits(number, width) }
  expect reader.is_at_end() and reader.read(symbol_bits) is none
}
