// A list of texts that share one buffer, so that each costs four bytes more than its own.

// Only the low bits of where each text ends are stored. The rest count the carries up to it.
internal type Texts<low_bits> {
  joined: Text = "",
  low_ends: List<u32> = [],
  carries: List<Size> = [],  // The position of the text that made each one.
}

internal fn Texts.new() -> Texts<low_bits> { Texts {} }
internal inline fn Texts.count(self) -> Size { @low_ends.size }

internal fn Texts.push(edit self, text: Str) {
  @joined.add(text)
  @carries.grow_to(@joined.size >> low_bits, @low_ends.size)
  @low_ends.push(u32(@joined.size % (1 << low_bits)))
}

internal inline fn Texts.get(self, at: Int) -> Str {
  @joined[if at == 0 { 0 } else { @end_of(at - 1) }..@end_of(at)]
}

inline fn Texts.end_of(self, at: Int) -> Int {
  if @carries.is_empty() { return @low_ends[at] }
  (@carries.partition_point(carry => carry <= at) << low_bits) + @low_ends[at]
}
