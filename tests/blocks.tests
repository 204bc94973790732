// Reads a description's text back into its lines and their counts.

// A line that's listed, or some lines and their count.
pub data Block { lines: List<Text>, times: Int = 1 }

// Reads a description, innermost first.
pub fn blocks_in(description: Str) -> List<Block> {
  var blocks = List<Block>()
  for line in description.lines() {
    (what, count) = (line.strip_prefix("  (the ") else "").cut_text(" above, ")
    times = count?.cut(' ').0.to_int() else {
      blocks.push(Block { lines: [line] })
      continue
    }

    size = if what == "line" { 1 } else { what.trim_suffix(" lines").to_int() else panic("a size") }
    trip = blocks.split_off(blocks.size - size)
    expect times >= 2 and trip.all(block => block.times == 1)
    blocks.push(Block { lines: trip.flat_map(block => block.lines), times })
  }

  blocks
}

pub fn unfolded(blocks: [Block]) -> List<Text> {
  blocks.flat_map(block => block.lines.repeat(block.times))
}
