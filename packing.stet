// Packs a chain's segments into as few bits as it can, and unpacks them.
//
// Each field is just wide enough for the choices that the fields before it leave. First comes the
// entry's position in the list of entries. Then each segment has:
// - its number
// - the callee, if it ends at an unexpected call
// - how many times it's taken in a row, if it leads back to its own start
//
// A segment that doesn't end at a cut call is the last, so no count is needed.
import ./call_graph { FunctionId }
import ./encoder { Segment }
import ./numbering { Exit, Numbering }
import ./spelling { DecodeError, number_in, put_bits, symbol_bits }

// A count of repeats is a Size.
const max_count_width = 56

internal fn pack(numbering: Numbering, entries: [FunctionId], segments: [Segment]) -> List<Bool> {
  var bits = List<Bool>()
  entry = entries.find(segments[0].start) else panic("the encoder is from another plan")
  put_choice(edit bits, entry, entries.size)
  for segment in segments {
    start = Int(segment.start)
    cut = cut_at_end(numbering.path(start, segment.number))
    if (cut is none) != (segment.next is none) { panic("the encoder's calls aren't a chain") }

    put_choice(edit bits, segment.number, numbering.nodes[start].path_count)
    if cut is some(exit) and segment.next is some(next) {
      if exit.callee is none { put_choice(edit bits, Int(next), numbering.nodes.size) }
      if next == segment.start { put_count(edit bits, segment.times) }
    }
  }

  bits
}

// The bits may have up to a character's worth of padding.
internal fn unpack(numbering: Numbering, entries: [FunctionId], bits: [Bool]) -> List<Segment>
    fails DecodeError {
  var reader = Reader { rest: bits }, segments = List<Segment>()
  var start = entries[reader.choice(entries.size)]
  loop {
    number = reader.choice(numbering.nodes[Int(start)].path_count)
    cut = cut_at_end(numbering.path(Int(start), number)) else {
      if reader.rest.size >= symbol_bits or reader.rest.has(true) { fail DecodeError.no_match }
      segments.push(Segment { start, number, next: none })
      return segments
    }

    next = FunctionId(cut.callee else reader.choice(numbering.nodes.size))
    times = if next == start { reader.count() } else { 1 }
    segments.push(Segment { start, number, next, times })
    start = next
  }
}

fn cut_at_end(path: [Exit]) -> Exit? {
  last = try path.last()
  if last.is_cut { last } else { none }
}

// How many bits it takes to choose one of `options` things.
fn width_of(options: Int) -> Int { (options - 1).bit_width() }

fn put_choice(edit bits: List<Bool>, choice: Int, options: Int) {
  require 0 <= choice < options

  put_bits(edit bits, choice, width_of(options))
}

// This is Elias's gamma code, in which 1 takes one bit and a million takes 39.
fn put_count(edit bits: List<Bool>, count: Size) {
  require count >= 1

  bits.grow_by(count.bit_width() - 1, false)
  put_bits(edit bits, count, count.bit_width())
}

type Reader { rest: [Bool] }

fn Reader.number(edit self, width: Int) -> Int {
  if width > @rest.size { fail DecodeError.no_match }
  number = number_in(@rest[..width])
  @rest = @rest[width..]
  number
}

fn Reader.choice(edit self, options: Int) -> Int {
  choice = @number(width_of(options))
  if choice >= options { fail DecodeError.no_match }
  choice
}

fn Reader.count(edit self) -> Size {
  zeros = @rest.first_items(max_count_width).find(true) else fail DecodeError.no_match
  @rest = @rest[zeros..]
  @number(zeros + 1)
}
