// How far each of the readers' loops has got, and what it will find next.
part of packing

spec fn starts_with(all: [Bool], first: [Bool]) -> Bool { first.is_prefix_of(all) }

// This many pieces have given these calls, and `rest` has the others.
spec fn Packed.is_read_to(
  self,
  done: Int,
  numbering: Numbering,
  start: FunctionId?,
  calls: [Call],
  rest: [Bool],
) -> Bool {
  opaque
  0 <= done <= @pieces.size
    and start == (if done == @pieces.size { none } else { some(innermost(@entry, calls)) })
    and calls == calls_of_pieces(numbering, @pieces[..done])
    and is_padded(rest, bits_of_pieces(numbering, @pieces[done..]))
}

spec fn Packed.goes_on(
  self,
  done: Int,
  numbering: Numbering,
  start: FunctionId,
  calls: [Call],
  rest: [Bool],
) -> Bool {
  piece = @pieces.get(done) else return false
  (bits, after) = (piece_bits(numbering, piece), piece.added_to(numbering, calls))
  piece.follows(numbering, @entry, calls)
    and piece.start() == start
    and piece.is_countable()
    and starts_with(rest, bits)
    and @is_read_to(
      done + 1,
      numbering,
      start_after(piece, @entry, after),
      after,
      rest[bits.size..],
    )
}

proof fn next_piece_is_there(
  packed: Packed,
  done: Int,
  numbering: Numbering,
  start: FunctionId,
  calls: [Call],
  rest: [Bool],
) {
  require packed.is_joined(numbering)
  require packed.is_read_to(done, numbering, start, calls, rest)

  claim packed.goes_on(done, numbering, start, calls, rest)

  piece = packed.pieces[done]
  (bits, after) = (piece_bits(numbering, piece), piece.added_to(numbering, calls))
  prove bits_of_pieces(numbering, packed.pieces[done..])
    == bits + bits_of_pieces(numbering, packed.pieces[done + 1..])
}

// The path with this number begins with these exits, whose turns are `taken`.
spec fn has_turned(
  numbering: Numbering,
  start: Size,
  number: Int,
  path: [Exit],
  taken: [Bool],
) -> Bool {
  opaque
  function = function_after(start, path) else return false
  (whole, rest) =
    (numbering.path_of(start, number), numbering.path_of(function, number - number_of(path)))
  numbering.has_path(start, number)
    and numbering.has_path(function, number - number_of(path))
    and whole == path + rest
    and turn_bits(numbering, numbering.nodes[start], whole)
      == taken + turn_bits(numbering, numbering.nodes[function], rest)
}

spec fn turns_next(
  numbering: Numbering,
  start: Size,
  number: Int,
  path: [Exit],
  taken: [Bool],
  node: Node,
  rest: [Bool],
) -> Bool {
  require start < numbering.nodes.size, numbering.nodes.has(node)

  whole = numbering.path_of(start, number)
  turn = if whole.get(path.size) is some(exit) {
    1 + exit_owning(numbering.exits_of(node), exit.addend)
  } else {
    0
  }

  bits = choice_bits(turn, turn_count(node))
  longer = if turn == 0 { path } else { path + [numbering.exits_of(node)[turn - 1]] }
  0 <= turn < turn_count(node)
    and starts_with(rest, bits)
    and if turn > 0 and function_after(start, longer) is not none {
      has_turned(numbering, start, number, longer, taken + bits)
    } else {
      whole == longer and turn_bits(numbering, numbering.nodes[start], whole) == taken + bits
    }
}

proof fn next_turn_is_there(
  numbering: Numbering,
  start: Size,
  number: Int,
  path: [Exit],
  taken: [Bool],
  node: Node,
  rest: [Bool],
) {
  require start < numbering.nodes.size, has_turned(numbering, start, number, path, taken)
  require function_after(start, path) is some(function) and numbering.nodes.get(function) == node
  require starts_with(
    taken + rest,
    turn_bits(numbering, numbering.nodes[start], numbering.path_of(start, number)),
  )

  claim turns_next(numbering, start, number, path, taken, node, rest)

  unfold has_turned(numbering, start, number, path, taken)
  (function, left) = (function_after(start, path) else 0, number - number_of(path))
  onward = numbering.path_of(function, left)
  prove starts_with(rest, turn_bits(numbering, node, onward))
  if left > 0 {
    exits = numbering.exits_of(node)
    at = exit_owning(exits, left)
    prove onward[0] == exits[at]
    prove exit_owning(exits, exits[at].addend) == at
    prove numbering.path_of(start, number).get(path.size) == exits[at]
    unfold has_turned(
      numbering,
      start,
      number,
      path + [exits[at]],
      taken + choice_bits(at + 1, turn_count(node)),
    )
  }
}

// After some of a count's zeros comes another, or else its highest bit and then the others.
spec fn count_goes_on(count: Int, zeros: Width, rest: [Bool]) -> Bool {
  require count >= 1

  if zeros + 1 < count.bit_width() { return starts_with(rest, field(0, 1)) }
  low = count - (1 << zeros)
  fits(low, zeros)
    and (1 << zeros) | low == count
    and starts_with(rest, field(1, 1) + field(low, zeros))
    and count_bits(count) == field(0, zeros) + field(1, 1) + field(low, zeros)
}

proof fn next_bit_is_there(count: Int, zeros: Width, rest: [Bool]) {
  require 1 <= count < 1 << max_count_width, zeros < count.bit_width()
  require starts_with(field(0, zeros) + rest, count_bits(count))

  claim count_goes_on(count, zeros, rest)

  if zeros + 1 < count.bit_width() {
    fields_join(0, zeros + 1, 0, count.bit_width() - zeros - 2)
  } else {
    fields_join(1, 1, count - (1 << zeros), zeros)
  }
}
