// Why a tag reads back, and why its check catches a slip.
part of release_tag

spec fn tag_symbols(tag: Size) -> [Symbol] {
  [low_symbol(tag >> 15), low_symbol(tag >> 10), low_symbol(tag >> 5), low_symbol(tag)]
}

proof fn tag_is_read(before: [Symbol], tag: Size) {
  require tag < 1 << 20, (long_division(before) * (1 << 20) + tag) % modulus == 1

  claim release_in(before + tag_symbols(tag)) == Release.of(tag / modulus)

  (a, b, c, d) =
    (low_symbol(tag >> 15), low_symbol(tag >> 10), low_symbol(tag >> 5), low_symbol(tag))
  prove ((Int(a) * base + b) * base + c) * base + d == tag by bits

  // The division takes in the tag two symbols at a time.
  pair_is_divided(before, a, b)
  pair_is_divided(before + [a, b], c, d)
}

proof fn pair_is_divided(before: [Symbol], a: Symbol, b: Symbol) {
  claim long_division(before + [a, b]) == ((long_division(before) * base + a) * base + b) % modulus
}

internal proof fn slip_changes_remainder(said: [Symbol], heard: [Symbol], at: Int) {
  require is_slip(said, heard, at)
  decreases said.size

  claim long_division(said) != long_division(heard)

  last = said.size - 1
  if said[last] == heard[last] { slip_changes_remainder(said[..last], heard[..last], at) }
}
