// Packs a chain's segments into a few bits, and unpacks them.
//
// Each field is just wide enough for the choices that the fields before it leave. First comes the
// entry's position in the list of entries. Then each segment has:
// - its path, as a number or as turns
// - the callee, if it ends at an unexpected call
// - how many times it's taken in a row, if it leads back to its own start
//
// A segment that doesn't end at a cut call is the last, so no count is needed.
//
// A number is as wide as all the paths from its start need, which in a large program is 40 to 63
// bits even for a path of two calls. So where it's shorter, the path is given as turns: which exit
// it takes from each function, or that it stops there.
import ./backtrace { Backtrace }
import ./bits { Reader, Symbol, Writer, field }
import ./call_graph { FunctionId }
import ./encoder { Encoder }
import ./segments { Segment, cut_at_end, Segments }
import ./numbering { Exit, Node, Numbering, exit_owning, function_after }
import ./spelling { DecodeError }

// This goes into each build's seed. Raise it if the format changes, so that old codes are refused
// and not misread.
internal const format_version = 1

// A count of repeats is a Size.
const max_count_width = 56

internal fn pack(numbering: Numbering, entries: [FunctionId], running: Encoder) -> Writer {
  var out = Writer.new(), rest = Segments.of(running)
  entry = entries.find(running.entry) else panic("the encoder is from another plan")
  put_choice(edit out, entry, entries.size)
  loop {
    segment = rest.advance(numbering)
    put_segment(edit out, numbering, segment, rest.path)
    if segment.next is none { return out }
  }
}

internal fn unpack(numbering: Numbering, entries: [FunctionId], symbols: [Symbol]) -> Backtrace
    fails DecodeError {
  proved require are_entries(entries, numbering)

  claim never panics
  claim terminates

  var reader = Reader.new(symbols), path = List<Exit>()
  var start = entries[read_choice(edit reader, entries.size)]
  var chain = Backtrace.at(start)
  loop {
    invariant Int(start) < numbering.nodes.size
    decreases reader.bits().size

    path = read_path(edit reader, numbering, Int(start), take path)
    cut = cut_at_end(path) else break
    next = FunctionId(cut.callee() else u32(read_choice(edit reader, numbering.nodes.size)))
    chain.add(path, next, if next == start { read_count(edit reader) } else { 1 })
    start = next
  }

  if not reader.is_at_end() { fail DecodeError.no_match }
  chain.add(path, none, 1)
  chain
}

// Where this holds, a bit says whether the path is given as turns. Elsewhere even its first turn
// would cost about as much as its number.
fn may_use_turns(start: Node) -> Bool {
  width_of(start.path_count) > 1 + width_of(turn_count(start))
}

// Turn 0 stops, and turn n takes exit n - 1.
fn turn_count(node: Node) -> Int { Int(node.end - node.first) + 1 }

inline fn put_segment(edit out: Writer, numbering: Numbering, segment: Segment, path: [Exit]) {
  put_path(edit out, numbering, segment, path)
  if cut_at_end(path) is some(cut) and segment.next is some(next) {
    if cut.callee() is none { put_choice(edit out, Int(next), numbering.nodes.size) }
    if next == segment.start { put_count(edit out, segment.times) }
  }
}

fn put_path(edit out: Writer, numbering: Numbering, segment: Segment, path: [Exit]) {
  node = numbering.nodes[Int(segment.start)]
  if may_use_turns(node) {
    turns = turns_of(numbering, node, path)
    out.put(Int(turns is not none), 1)
    if turns is some((number, width)) { return out.put(number, width) }
  }

  put_choice(edit out, segment.number, node.path_count)
}

// Returns the turns as one field and its width, unless the path's number is as short.
fn turns_of(numbering: Numbering, start: Node, path: [Exit]) -> (Int, Int)? {
  var turns = 0, width = 0, node = start
  for at in 0..=path.size {
    turn_width = width_of(turn_count(node))
    width += turn_width
    if width >= width_of(start.path_count) { return none }

    turns <<= turn_width
    exit = path.get(at) else break
    turns |= 1 + exit_owning(numbering.exits_of(node), exit.addend)
    node = numbering.nodes[exit.continues_in() else break]
  }

  (turns, width)
}

// How many bits it takes to choose one of `options` things.
fn width_of(options: Int) -> Int { (options - 1).bit_width() }

fn put_choice(edit out: Writer, choice: Int, options: Int) {
  require 0 <= choice < options

  out.put(choice, width_of(options))
}

// This is Elias's gamma code, in which 1 takes one bit and a million takes 39.
fn put_count(edit out: Writer, count: Size) {
  require count >= 1

  out.put(0, count.bit_width() - 1)
  out.put(count, count.bit_width())
}

inline fn read_field(edit reader: Reader, width: Int) -> Int {
  reader.read(width) else fail DecodeError.no_match
}

inline fn read_choice(edit reader: Reader, options: Int) -> Int {
  proved require options >= 1

  claim never panics
  claim if succeeds {
    0 <= result < options and (old reader).bits() == choice_bits(result, options) + reader.bits()
  }

  choice = read_field(edit reader, width_of(options))
  if choice >= options { fail DecodeError.no_match }
  choice
}

// It reuses `spare`'s memory.
fn read_path(
  edit reader: Reader,
  numbering: Numbering,
  start: Size,
  take spare: List<Exit>,
) -> List<Exit> {
  proved require start < numbering.nodes.size

  claim never panics
  claim terminates
  claim if succeeds {
    numbering.is_path(start, result)
      and reader.bits().size + Int(result.size > 0) <= (old reader).bits().size
  }

  var node = numbering.nodes[start]
  has_turns = may_use_turns(node) and read_field(edit reader, 1) == 1
  if not has_turns {
    return numbering.path(start, read_choice(edit reader, node.path_count), spare)
  }

  var path = take spare
  path.clear()
  loop {
    invariant numbering.is_path(start, path) and reader.bits().size < (old reader).bits().size
    invariant function_after(start, path) is some(function)
      and numbering.nodes.get(function) == node
    decreases reader.bits().size

    turn = read_choice(edit reader, turn_count(node))
    if turn == 0 { return path }
    exit = numbering.exits_of(node)[turn - 1]
    path.push(exit)
    node = numbering.nodes[exit.continues_in() else return path]
  }
}

fn read_count(edit reader: Reader) -> Size {
  claim never panics
  claim if succeeds {
    result >= 1 and reader.bits().size <= (old reader).bits().size
  }

  for zeros in 0..max_count_width {
    if read_field(edit reader, 1) == 1 { return (1 << zeros) | read_field(edit reader, zeros) }
  }

  fail DecodeError.no_match
}

// The claims above are written in terms of these definitions.

internal spec fn are_entries(entries: [FunctionId], numbering: Numbering) -> Bool {
  entries.size > 0 and every entry in entries { Int(entry) < numbering.nodes.size }
}

spec fn choice_bits(choice: Int, options: Int) -> [Bool] {
  field(choice, width_of(max(options, 1)))
}
