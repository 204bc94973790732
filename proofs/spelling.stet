// Why a code reads back, and why its check catches a slip.
part of spelling

spec fn check_symbols(check: Seed) -> [Symbol] {
  [low_symbol(check >> (2 * symbol_bits)), low_symbol(check >> symbol_bits), low_symbol(check)]
}

proof fn check_leaves_nothing(payload: [Symbol], seed: Seed) {
  spec check = crc(payload, seed)
  claim crc(payload + check_symbols(check), seed) == 0

  check_divides(check)
}

proof fn check_divides(check: Seed) {
  claim divided(
    divided(divided(check, low_symbol(check >> 10)), low_symbol(check >> 5)),
    low_symbol(check),
  ) == 0 by bits
}

proof fn differences_last(a: Seed, b: Seed, x: Symbol, y: Symbol) {
  claim if a != b { divided(a, x) != divided(b, x) } by bits
  claim if x != y { divided(a, x) != divided(a, y) } by bits
  claim if x != y { divided(divided(a, x), y) != divided(divided(a, y), x) } by bits
}

internal proof fn slip_changes_crc(said: [Symbol], heard: [Symbol], at: Int, seed: Seed) {
  require is_slip(said, heard, at)
  decreases said.size

  claim crc(said, seed) != crc(heard, seed)

  last = said.size - 1
  if said[last] == heard[last] {
    slip_changes_crc(said[..last], heard[..last], at, seed)
    differences_last(crc(said[..last], seed), crc(heard[..last], seed), said[last], said[last])
  } else {
    before = crc(said[..at], seed)
    differences_last(before, before, said[at], heard[at])
  }
}

// What a code has at this place, where it's all hyphens after these symbols.
spec fn byte_at(symbols: [Symbol], place: Int) -> u8 {
  at = place - place / (group_size + 1)
  if place % (group_size + 1) < group_size and 0 <= at < symbols.size {
    letters[symbols[at]]
  } else {
    '-'
  }
}

proof fn letter_is_read(symbol: Symbol) { claim symbols_for(letters[symbol]) == [symbol] }

proof fn groups_are_read(symbols: [Symbol], code: [u8]) {
  spec count = code.size - code.size / (group_size + 1)

  require count <= symbols.size, every place, byte in code { byte == byte_at(symbols, place) }
  decreases code.size

  claim is_legible(code) and symbols_in(code) == symbols[..count]

  if code.last() is some(last) {
    before = code[..code.size - 1]
    groups_are_read(symbols, before)
    utf8_ascii(before)
    utf8_chars_join(before, [last])
    prove code == before + [last]
    prove utf8_chars(code) == utf8_chars(before) + [Int(last)]
    prove symbols_in(code) == symbols_in(before) + symbols_for(last)
    letter_is_read(symbols[count - 1])
    prove is_allowed(last)
  }
}
