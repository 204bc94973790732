// Packs a chain's segments into a few bits, and unpacks them.
//
// Each field is just wide enough for the choices that the fields before it leave. First comes the
// entry's position in the list of entries. Then each segment has:
// - its path, as a number or as turns
// - the callee, if it ends at an unexpected call
// - how many times it's taken in a row, if it leads back to its own start
//
// A segment that doesn't end at a cut call is the last, so no count is needed. But an empty
// one may stand for a repeat, which therefore costs other chains nothing. It has:
// - one more than the repeat's period, or just 1 if the chain does end here
// - the width of the repeat's length, and then that length
//
// A number is as wide as all the paths from its start need, which in a large program is 40 to 63
// bits even for a path of two calls. So where it's shorter, the path is given as turns: which exit
// it takes from each function, or that it stops there.
part proofs/packing

import ./backtrace { Backtrace, Call, innermost }
import ./bits {
  Reader, Symbol, Width, Writer, bits_of, field, fields_differ, fields_join, fits, is_padded,
}
import ./build_hash { Build }
import ./call_graph { FunctionId }
import ./encoder { Encoder }
import ./numbering { Exit, Node, Numbering, exit_owning, function_after, number_of }
import ./pieces { Piece, are_whole, calls_of_pieces, max_count_width, pieces_of, segment_leads_on }
import ./rounds { max_round_calls }
import ./segments { Segment, calls_in, cut_at_end, ends_unexpectedly, is_chain }
import ./spelling { DecodeError }

// This goes into each build's seed. A new format needs a new version here and in envelope.stet, and
// has to leave this one in place for the plans that were saved with it.
internal const format_version = 2

internal fn pack(numbering: Numbering, entries: [FunctionId], running: Encoder) -> Writer {
  spec calls = calls_in(numbering, running.state())
  claim if can_be_packed(numbering, running) {
    any packed: Packed {
      packed.is_whole(numbering, entries)
        and packed.entry == running.entry
        and packed.calls(numbering) == calls
        and packed.bits(numbering, entries) == result.bits()
    }
  }

  var out = Writer.new(), path = List<Exit>()
  entry = entries.find(running.entry) else panic("the encoder is from another plan")
  put_choice(edit out, entry, entries.size)
  pieces = pieces_of(numbering, running)
  for at, piece in pieces {
    invariant if can_be_packed(numbering, running) {
      out.bits() == choice_bits(entry, entries.size) + bits_of_pieces(numbering, pieces[..at])
    }

    prove if can_be_packed(numbering, running) { piece.is_valid(numbering) }
    put_piece(edit out, numbering, piece, edit path)
  }

  // This is the packed chain that the claim says there is.
  spec done = Packed { entry: running.entry, pieces }
  prove if can_be_packed(numbering, running) {
    done.is_whole(numbering, entries) and done.bits(numbering, entries) == out.bits()
  }

  out
}

internal fn unpack(
  numbering: Numbering,
  entries: [FunctionId],
  build: Build,
  symbols: [Symbol],
) -> Backtrace fails DecodeError {
  proved require are_entries(entries, numbering)

  claim never panics
  claim terminates
  claim if succeeds { result.build == build }
  claim every packed: Packed {
    if packed.is_in(bits_of(symbols), numbering, entries) {
      succeeds and result.entry == packed.entry and result.unfolded() == packed.calls(numbering)
    }
  }

  var reader = Reader.new(symbols)
  chain = read_chain(edit reader, numbering, entries, build)
  if not reader.is_at_end() { fail DecodeError.no_match }
  chain
}

// Returns how many symbols the chain at the start of these reaches into, whatever follows it.
internal fn packed_size(
  numbering: Numbering,
  entries: [FunctionId],
  build: Build,
  symbols: [Symbol],
) -> Int fails DecodeError {
  proved require are_entries(entries, numbering)

  claim never panics
  claim terminates

  var reader = Reader.new(symbols)
  _ = read_chain(edit reader, numbering, entries, build)
  symbols.size - reader.rest.size
}

// Stops after the chain's last piece.
inline fn read_chain(
  edit reader: Reader,
  numbering: Numbering,
  entries: [FunctionId],
  build: Build,
) -> Backtrace {
  proved require are_entries(entries, numbering)

  spec all = (old reader).bits()
  claim never panics
  claim terminates
  claim if succeeds { result.build == build }
  claim every packed: Packed {
    if packed.is_in(all, numbering, entries) {
      succeeds
        and result.entry == packed.entry
        and result.unfolded() == packed.calls(numbering)
        and is_padded(reader.bits(), [])
    }
  }

  var start = entries[read_choice(edit reader, entries.size)]
  var chain = Backtrace.at(start, build), path = List<Exit>()
  spec var done = 0
  loop {
    invariant every packed: Packed {
      if packed.is_in(all, numbering, entries) {
        chain.entry == packed.entry
          and packed.is_read_to(done, numbering, start, chain.unfolded(), reader.bits())
      }
    }

    decreases reader.bits().size

    spec (calls, bits) = (chain.unfolded(), reader.bits())
    prove every packed: Packed {
      if packed.is_in(all, numbering, entries) {
        packed.goes_on(done, numbering, start, calls, bits)
      }
    } by {
      next_piece_is_there(packed, done, numbering, start, calls, bits)
    }

    next = read_piece(edit reader, numbering, start, edit chain, edit path)
    spec done += 1
    prove every packed: Packed {
      if packed.is_in(all, numbering, entries) {
        packed.is_read_to(done, numbering, next, chain.unfolded(), reader.bits())
      }
    }

    start = next else break
  }

  chain
}

// Where this holds, a bit says whether the path is given as turns. Elsewhere even its first turn
// would cost about as much as its number.
fn may_use_turns(start: Node) -> Bool {
  width_of(start.path_count) > 1 + width_of(turn_count(start))
}

// Turn 0 stops, and turn n takes exit n - 1.
fn turn_count(node: Node) -> Int { Int(node.end - node.first) + 1 }

// `path` is only there so that its memory is reused.
inline fn put_piece(edit out: Writer, numbering: Numbering, piece: Piece, edit path: List<Exit>) {
  claim if piece.is_valid(numbering) {
    out.bits() == (old out).bits() + piece_bits(numbering, piece)
  }

  segment = match piece {
    :segment(own) => own
    :repeat(repeat) => Segment.empty(repeat.start)
  }

  path = numbering.path(Int(segment.start), segment.number, path.take())
  put_segment(edit out, numbering, segment, path)
  if piece is :repeat(repeat) {
    put_count(edit out, repeat.period + 1)
    put_count(edit out, repeat.length.bit_width())
    out.put(repeat.length, repeat.length.bit_width())
  } else if path.is_empty() {
    put_count(edit out, 1)
  }
}

inline fn put_segment(edit out: Writer, numbering: Numbering, segment: Segment, path: [Exit]) {
  proved require numbering.has_path(Int(segment.start), segment.number)
  proved require path == segment.path(numbering)

  claim if segment.is_valid(numbering) {
    out.bits() == (old out).bits() + segment_bits(numbering, segment)
  }

  put_path(edit out, numbering, segment, path)
  if cut_at_end(path) is some(cut) and segment.next is some(next) {
    if cut.callee() is none { put_choice(edit out, Int(next), numbering.nodes.size) }
    if next == segment.start { put_count(edit out, segment.times) }
  }
}

fn put_path(edit out: Writer, numbering: Numbering, segment: Segment, path: [Exit]) {
  proved require numbering.has_path(Int(segment.start), segment.number)
  proved require path == segment.path(numbering)

  claim never panics
  claim out.bits() == (old out).bits() + path_bits(numbering, Int(segment.start), segment.number)

  node = numbering.nodes[Int(segment.start)]
  if may_use_turns(node) {
    turns = turns_of(numbering, node, path)
    out.put(Int(turns is not none), 1)
    if turns is some((number, width)) { return out.put(number, width) }
  }

  put_choice(edit out, segment.number, node.path_count)
}

// Returns the turns as one field and its width, unless the path's number is as short.
fn turns_of(numbering: Numbering, start: Node, path: [Exit]) -> (Int, Int)? {
  spec all = turn_bits(numbering, start, path)
  claim if result is some((turns, width)) {
    fits(turns, width) and field(turns, width) == all and all.size < width_of(start.path_count)
  } else {
    all.size >= width_of(start.path_count)
  }

  var turns = 0, width = 0, node = start
  for at in 0..=path.size {
    invariant at <= path.size and fits(turns, width)
    invariant field(turns, width) + turn_bits(numbering, node, path[at..]) == all

    turn_width = width_of(turn_count(node))
    width += turn_width
    if width >= width_of(start.path_count) { return none }

    turn = first_turn(numbering, node, path[at..])
    proof fields_join(turns, width - turn_width, turn, turn_width)
    turns = (turns << turn_width) | turn
    exit = path.get(at) else break
    node = numbering.nodes[exit.continues_in() else break]
  }

  (turns, width)
}

inline fn first_turn(numbering: Numbering, node: Node, path: [Exit]) -> Int {
  exit = path.first() else return 0
  1 + exit_owning(numbering.exits_of(node), exit.addend)
}

// How many bits it takes to choose one of `options` things.
fn width_of(options: Int) -> Int { (options - 1).bit_width() }

fn put_choice(edit out: Writer, choice: Int, options: Int) {
  require 0 <= choice < options

  claim out.bits() == (old out).bits() + choice_bits(choice, options)

  out.put(choice, width_of(options))
}

// This is Elias's gamma code, in which 1 takes one bit and a million takes 39.
fn put_count(edit out: Writer, count: Size) {
  require count >= 1

  claim out.bits() == (old out).bits() + count_bits(count)

  out.put(0, count.bit_width() - 1)
  out.put(count, count.bit_width())
}

inline fn read_field(edit reader: Reader, width: Width) -> Int {
  claim never panics
  claim if succeeds {
    fits(result, width) and (old reader).bits() == field(result, width) + reader.bits()
  }

  claim every number: Int {
    if fits(number, width) and (old reader).has_next(field(number, width)) {
      succeeds and result == number
    }
  }

  found = reader.read(width) else fail DecodeError.no_match
  prove every number: Int {
    if fits(number, width) and (old reader).has_next(field(number, width)) { found == number }
  } by {
    fields_differ(found, number, width)
  }

  found
}

inline fn read_choice(edit reader: Reader, options: Int) -> Int {
  proved require options >= 1

  claim never panics
  claim if succeeds {
    0 <= result < options and (old reader).bits() == choice_bits(result, options) + reader.bits()
  }

  claim every choice in 0..options {
    if (old reader).has_next(choice_bits(choice, options)) { succeeds and result == choice }
  }

  choice = read_field(edit reader, width_of(options))
  if choice >= options { fail DecodeError.no_match }
  choice
}

// Adds a piece to the chain, and returns where the next one starts, if there is one.
fn read_piece(
  edit reader: Reader,
  numbering: Numbering,
  start: FunctionId,
  edit chain: Backtrace,
  edit path: List<Exit>,
) -> FunctionId? {
  proved require Int(start) < numbering.nodes.size, stay_among(chain.unfolded(), numbering)

  spec calls = (old chain).unfolded()
  claim never panics
  claim terminates
  claim chain.entry == old chain.entry and chain.build == old chain.build
  claim if succeeds and result is some(next) {
    Int(next) < numbering.nodes.size
      and stay_among(chain.unfolded(), numbering)
      and reader.bits().size < (old reader).bits().size
  }

  claim every piece: Piece {
    bits = piece_bits(numbering, piece)
    if piece.follows(numbering, chain.entry, calls)
        and piece.start() == start
        and piece.is_countable()
        and (old reader).has_next(bits) {
      succeeds
        and chain.unfolded() == piece.added_to(numbering, calls)
        and result == start_after(piece, chain.entry, chain.unfolded())
        and (old reader).bits() == bits + reader.bits()
    }
  }

  prove every segment: Segment {
    if segment.is_valid(numbering) and segment.next is some(callee) {
      innermost(chain.entry, calls + segment.calls(numbering)) == callee
    }
  } by {
    segment_leads_on(numbering, segment)
  }

  (next, times) = read_segment(edit reader, numbering, start, edit path)
  if not path.is_empty() {
    chain.add(path, next, times)
    return next
  }

  (period, length) = try read_repeat(edit reader)
  if not chain.repeat(period, length) { fail DecodeError.no_match }
  chain.innermost()
}

// Returns its period and its length, or none if the chain ends here.
fn read_repeat(edit reader: Reader) -> (Size, Size)? {
  claim never panics
  claim if succeeds { reader.bits().size < (old reader).bits().size }
  claim if succeeds and result is some((period, _)) { period >= 1 }
  claim if (old reader).has_next(count_bits(1)) {
    succeeds and result is none and (old reader).bits() == count_bits(1) + reader.bits()
  }

  claim every period in 1..=max_round_calls {
    every length in 1..1 << max_count_width {
      bits = repeat_bits(period, length)
      if (old reader).has_next(bits) {
        succeeds
          and result is some(found)
          and found.0 == period
          and found.1 == length
          and (old reader).bits() == bits + reader.bits()
      }
    }
  }

  period = read_count(edit reader) - 1
  if period == 0 { return none }

  // A trip is written out in full, so without a limit a forged code could fill the memory.
  width = read_count(edit reader)
  if period > max_round_calls or width > max_count_width { fail DecodeError.no_match }
  length = read_field(edit reader, width)
  if length.bit_width() != width { fail DecodeError.no_match }
  (period, length)
}

// Returns the segment's `next` and `times`, and leaves its path in `path`.
inline fn read_segment(
  edit reader: Reader,
  numbering: Numbering,
  start: FunctionId,
  edit path: List<Exit>,
) -> (FunctionId?, Size) {
  proved require Int(start) < numbering.nodes.size

  claim every segment: Segment {
    bits = segment_bits(numbering, segment)
    if segment.is_valid(numbering)
        and segment.start == start
        and fits(segment.times, max_count_width)
        and (old reader).has_next(bits) {
      succeeds
        and result == (segment.next, segment.times)
        and path == segment.path(numbering)
        and (old reader).bits() == bits + reader.bits()
    }
  }

  path = read_path(edit reader, numbering, Int(start), path.take())
  cut = cut_at_end(path) else return (none, 1)
  next = FunctionId(cut.callee() else u32(read_choice(edit reader, numbering.nodes.size)))
  (next, if next == start { read_count(edit reader) } else { 1 })
}

// It reuses `spare`'s memory.
fn read_path(
  edit reader: Reader,
  numbering: Numbering,
  start: Size,
  take spare: List<Exit>,
) -> List<Exit> {
  proved require start < numbering.nodes.size

  claim never panics
  claim terminates
  claim if succeeds {
    numbering.is_path(start, result)
      and reader.bits().size + Int(result.size > 0) <= (old reader).bits().size
  }

  claim every number in 0..numbering.nodes[start].path_count {
    bits = path_bits(numbering, start, number)
    if (old reader).has_next(bits) {
      succeeds
        and result == numbering.path_of(start, number)
        and (old reader).bits() == bits + reader.bits()
    }
  }

  node = numbering.nodes[start]
  has_turns = may_use_turns(node) and read_field(edit reader, 1) == 1
  if has_turns { return read_turns(edit reader, numbering, start, spare) }
  numbering.path(start, read_choice(edit reader, node.path_count), spare)
}

inline fn read_turns(
  edit reader: Reader,
  numbering: Numbering,
  start: Size,
  take spare: List<Exit>,
) -> List<Exit> {
  proved require start < numbering.nodes.size

  claim never panics
  claim terminates
  claim if succeeds {
    numbering.is_path(start, result) and reader.bits().size <= (old reader).bits().size
  }

  claim every number in 0..numbering.nodes[start].path_count {
    bits = turn_bits(numbering, numbering.nodes[start], numbering.path_of(start, number))
    if (old reader).has_next(bits) {
      succeeds
        and result == numbering.path_of(start, number)
        and (old reader).bits() == bits + reader.bits()
    }
  }

  var path = take spare, node = numbering.nodes[start]
  path.clear()
  spec var taken = List<Bool>()
  loop {
    invariant numbering.is_path(start, path) and (old reader).bits() == taken + reader.bits()
    invariant function_after(start, path) is some(function)
      and numbering.nodes.get(function) == node
    invariant every number in 0..numbering.nodes[start].path_count {
      bits = turn_bits(numbering, numbering.nodes[start], numbering.path_of(start, number))
      if (old reader).has_next(bits) { has_turned(numbering, start, number, path, taken) }
    }

    decreases reader.bits().size

    prove every number in 0..numbering.nodes[start].path_count {
      bits = turn_bits(numbering, numbering.nodes[start], numbering.path_of(start, number))
      if (old reader).has_next(bits) {
        turns_next(numbering, start, number, path, taken, node, reader.bits())
      }
    } by {
      next_turn_is_there(numbering, start, number, path, taken, node, reader.bits())
    }

    turn = read_choice(edit reader, turn_count(node))
    spec taken += choice_bits(turn, turn_count(node))
    if turn == 0 { return path }
    exit = numbering.exits_of(node)[turn - 1]
    path.push(exit)
    node = numbering.nodes[exit.continues_in() else return path]
  }
}

fn read_count(edit reader: Reader) -> Size {
  claim never panics
  claim if succeeds {
    result >= 1 and reader.bits().size < (old reader).bits().size
  }

  claim every count in 1..1 << max_count_width {
    if (old reader).has_next(count_bits(count)) {
      succeeds and result == count and (old reader).bits() == count_bits(count) + reader.bits()
    }
  }

  for zeros in 0..max_count_width {
    invariant (old reader).bits() == field(0, zeros) + reader.bits()
    invariant every count in 1..1 << max_count_width {
      if (old reader).has_next(count_bits(count)) { zeros < count.bit_width() }
    }

    prove every count in 1..1 << max_count_width {
      if (old reader).has_next(count_bits(count)) { count_goes_on(count, zeros, reader.bits()) }
    } by {
      next_bit_is_there(count, zeros, reader.bits())
    }

    if read_field(edit reader, 1) == 1 { return (1 << zeros) | read_field(edit reader, zeros) }
  }

  fail DecodeError.no_match
}

// The claims above are written in terms of these definitions.

internal spec fn are_entries(entries: [FunctionId], numbering: Numbering) -> Bool {
  entries.size > 0 and every entry in entries { Int(entry) < numbering.nodes.size }
}

spec fn choice_bits(choice: Int, options: Int) -> [Bool] {
  field(choice, width_of(max(options, 1)))
}

spec fn count_bits(count: Int) -> [Bool] {
  require count >= 0

  field(0, count.bit_width() - 1) + field(count, count.bit_width())
}

spec fn turn_bits(numbering: Numbering, node: Node, path: [Exit]) -> [Bool] {
  decreases path.size

  has_exits = node.first <= node.end <= numbering.exits.size
  if path.is_empty() or not has_exits { return choice_bits(0, turn_count(node)) }

  exit = path[0]
  turn = choice_bits(1 + exit_owning(numbering.exits_of(node), exit.addend), turn_count(node))
  callee = exit.continues_in() else return turn
  next = numbering.nodes.get(callee) else return turn
  turn + turn_bits(numbering, next, path[1..])
}

spec fn path_bits(numbering: Numbering, start: Int, number: Int) -> [Bool] {
  node = numbering.nodes.get(start) else return []
  as_number = choice_bits(number, node.path_count)
  if not may_use_turns(node) { return as_number }

  as_turns = turn_bits(numbering, node, numbering.path_of(start, number))
  if as_turns.size < as_number.size { field(1, 1) + as_turns } else { field(0, 1) + as_number }
}

spec fn segment_bits(numbering: Numbering, segment: Segment) -> [Bool] {
  path = path_bits(numbering, Int(segment.start), segment.number)
  next = segment.next else return path
  is_unexpected = ends_unexpectedly(segment.path(numbering))
  callee = if is_unexpected { choice_bits(Int(next), numbering.nodes.size) } else { [] }
  path + callee + if next == segment.start { count_bits(segment.times) } else { [] }
}

spec fn repeat_bits(period: Size, length: Size) -> [Bool] {
  count_bits(period + 1) + count_bits(length.bit_width()) + field(length, length.bit_width())
}

spec fn piece_bits(numbering: Numbering, piece: Piece) -> [Bool] {
  opaque
  match piece {
    :segment(segment) => segment_bits(numbering, segment)
      + if segment.number == 0 { count_bits(1) } else { [] }
    :repeat(repeat) => segment_bits(numbering, Segment.empty(repeat.start))
      + repeat_bits(repeat.period, repeat.length)
  }
}

spec fn bits_of_pieces(numbering: Numbering, pieces: [Piece]) -> [Bool] {
  pieces.flat_map(piece => piece_bits(numbering, piece))
}

// Where the next piece has to start, or none if the chain ends with this one.
spec fn start_after(piece: Piece, entry: FunctionId, calls: [Call]) -> FunctionId? {
  if piece.is_last() { none } else { some(innermost(entry, calls)) }
}

spec fn stay_among(calls: [Call], numbering: Numbering) -> Bool {
  every call in calls { Int(call.callee) < numbering.nodes.size }
}

// A whole chain, as it's packed.
internal spec data Packed { entry: FunctionId, pieces: List<Piece> }

internal spec fn Packed.calls(self, numbering: Numbering) -> [Call] {
  calls_of_pieces(numbering, @pieces)
}

internal spec fn Packed.bits(self, numbering: Numbering, entries: [FunctionId]) -> [Bool] {
  choice_bits(entries.find(@entry) else 0, entries.size) + bits_of_pieces(numbering, @pieces)
}

spec fn Packed.is_joined(self, numbering: Numbering) -> Bool {
  are_whole(numbering, @entry, @pieces) and every piece in @pieces { piece.is_countable() }
}

internal spec fn Packed.is_whole(self, numbering: Numbering, entries: [FunctionId]) -> Bool {
  entries.has(@entry) and @is_joined(numbering)
}

internal spec fn Packed.is_in(
  self,
  bits: [Bool],
  numbering: Numbering,
  entries: [FunctionId],
) -> Bool {
  @is_whole(numbering, entries) and is_padded(bits, @bits(numbering, entries))
}

internal spec fn can_be_packed(numbering: Numbering, running: Encoder) -> Bool {
  is_chain(numbering, running.state()) and fits(running.closed().size, max_count_width)
}
