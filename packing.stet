// Packs a chain's segments into a few bits, and unpacks them.
//
// Each field is just wide enough for the choices that the fields before it leave. First comes the
// entry's position in the list of entries. Then each segment has:
// - its path, as a number or as turns
// - the callee, if it ends at an unexpected call
// - how many times it's taken in a row, if it leads back to its own start
//
// A segment that doesn't end at a cut call is the last, so no count is needed.
//
// A number is as wide as all the paths from its start need, which in a large program is 40 to 63
// bits even for a path of two calls. So where it's shorter, the path is given as turns: which exit
// it takes from each function, or that it stops there.
import ./call_graph { FunctionId }
import ./segments { Segment, cut_at_end }
import ./numbering { Exit, Node, Number, Numbering, exit_owning }
import ./spelling { DecodeError, number_in, put_bits, symbol_bits }

// This goes into each build's seed. Raise it if the format changes, so that old codes are refused
// and not misread.
internal const format_version = 1

// A count of repeats is a Size.
const max_count_width = 56

internal fn pack(numbering: Numbering, entries: [FunctionId], segments: [Segment]) -> List<Bool> {
  var bits = List<Bool>()
  entry = entries.find(segments[0].start) else panic("the encoder is from another plan")
  put_choice(edit bits, entry, entries.size)
  for segment in segments {
    start = Int(segment.start)
    path = numbering.path(start, segment.number)
    cut = cut_at_end(path)
    if (cut is none) != (segment.next is none) { panic("the encoder's calls aren't a chain") }

    put_path(edit bits, numbering, start, path)
    if cut is some(exit) and segment.next is some(next) {
      if exit.callee() is none { put_choice(edit bits, Int(next), numbering.nodes.size) }
      if next == segment.start { put_count(edit bits, segment.times) }
    }
  }

  bits
}

// The bits may have up to a character's worth of padding.
internal fn unpack(numbering: Numbering, entries: [FunctionId], bits: [Bool]) -> List<Segment>
    fails DecodeError {
  var reader = Reader { rest: bits }, segments = List<Segment>()
  var start = entries[reader.choice(entries.size)]
  loop {
    number = reader.path_number(numbering, Int(start))
    cut = cut_at_end(numbering.path(Int(start), number)) else {
      if reader.rest.size >= symbol_bits or reader.rest.has(true) { fail DecodeError.no_match }
      segments.push(Segment { start, number, next: none })
      return segments
    }

    next = FunctionId(cut.callee() else u32(reader.choice(numbering.nodes.size)))
    times = if next == start { reader.count() } else { 1 }
    segments.push(Segment { start, number, next, times })
    start = next
  }
}

// Where this holds, a bit says whether the path is given as turns. Elsewhere even its first turn
// would cost about as much as its number.
fn may_use_turns(start: Node) -> Bool {
  width_of(start.path_count) > 1 + width_of(turn_count(start))
}

// Turn 0 stops, and turn n takes exit n - 1.
fn turn_count(node: Node) -> Int { Int(node.end - node.first) + 1 }

fn put_path(edit bits: List<Bool>, numbering: Numbering, start: Size, path: [Exit]) {
  node = numbering.nodes[start]
  if may_use_turns(node) {
    turns = turns_of(numbering, start, path)
    is_shorter = turns.size < width_of(node.path_count)
    bits.push(is_shorter)
    if is_shorter {
      bits.extend(turns)
      return
    }
  }

  put_choice(edit bits, path.sum(exit => Int(exit.addend)), node.path_count)
}

fn turns_of(numbering: Numbering, start: Size, path: [Exit]) -> List<Bool> {
  var bits = List<Bool>(), function = start
  for exit in path {
    node = numbering.nodes[function]
    put_choice(edit bits, 1 + exit_owning(numbering.exits_of(node), exit.addend), turn_count(node))
    function = exit.continues_in() else return bits
  }

  put_choice(edit bits, 0, turn_count(numbering.nodes[function]))
  bits
}

// How many bits it takes to choose one of `options` things.
fn width_of(options: Int) -> Int { (options - 1).bit_width() }

fn put_choice(edit bits: List<Bool>, choice: Int, options: Int) {
  require 0 <= choice < options

  put_bits(edit bits, choice, width_of(options))
}

// This is Elias's gamma code, in which 1 takes one bit and a million takes 39.
fn put_count(edit bits: List<Bool>, count: Size) {
  require count >= 1

  bits.grow_by(count.bit_width() - 1, false)
  put_bits(edit bits, count, count.bit_width())
}

type Reader { rest: [Bool] }

fn Reader.number(edit self, width: Int) -> Int {
  if width > @rest.size { fail DecodeError.no_match }
  number = number_in(@rest[..width])
  @rest = @rest[width..]
  number
}

fn Reader.choice(edit self, options: Int) -> Int {
  choice = @number(width_of(options))
  if choice >= options { fail DecodeError.no_match }
  choice
}

fn Reader.path_number(edit self, numbering: Numbering, start: Size) -> Number {
  has_turns = may_use_turns(numbering.nodes[start]) and @number(1) == 1
  if not has_turns { return @choice(numbering.nodes[start].path_count) }

  var number = 0, function = start
  loop {
    node = numbering.nodes[function]
    turn = @choice(turn_count(node))
    if turn == 0 { return number }
    exit = numbering.exits_of(node)[turn - 1]
    number += exit.addend
    function = exit.continues_in() else return number
  }
}

fn Reader.count(edit self) -> Size {
  zeros = @rest.first_items(max_count_width).find(true) else fail DecodeError.no_match
  @rest = @rest[zeros..]
  @number(zeros + 1)
}
