// Folds a chain's rounds, so that a runaway recursion takes little more room than its first trip.
part proofs/pieces

import ./backtrace {
  Call, calls_of, continued, copies_are_cycled, ends_with_trip, innermost, last_trip_splits,
  trips_have_calls,
}
import ./bits { fits }
import ./call_graph { FunctionId }
import ./encoder { Encoder }
import ./numbering { Exit, Numbering }
import ./rounds { Stretch, max_round_calls, rounds_in }
import ./segments { Segment, Segments, calls_in, is_chain }

// The last `period` calls, which led to `start`, go on in a cycle for `length` more calls. That
// needn't be whole trips, so it costs the same wherever a round begins and ends.
internal data Repeat { start: FunctionId, period: Size, length: Size }

internal type Piece = segment(Segment) | repeat(Repeat)

// A count is a Size.
internal const max_count_width = 56

// Returns the chain's segments, with a repeat in place of all but the first trip of each round.
internal fn pieces_of(numbering: Numbering, running: Encoder) -> List<Piece> {
  spec is_sound = is_chain(numbering, running.state())
  claim if is_sound {
    are_whole(numbering, running.entry, result)
      and calls_of_pieces(numbering, result) == calls_in(numbering, running.state())
  }

  claim if is_sound and fits(running.closed().size, max_count_width) {
    every piece in result { piece.is_countable() }
  }

  segments = segments_of(numbering, running)

  // A round's first trip may have a shorter round in it, which is then folded too.
  var rounds = rounds_in(segments[..segments.size - 1])
  rounds.sort_by(round => round.start + round.period)

  var pieces = List<Piece>(), done: Size = 0
  for round in rounds {
    invariant if is_sound {
      stand_for(numbering, running.entry, pieces, segments[..done])
    }

    invariant if are_countable(segments) {
      every piece in pieces { piece.is_countable() }
    }

    from = max(done, round.start + round.period)
    if from >= round.end { continue }
    period =
      count_calls(numbering, segments[from - round.period..from], max_round_calls) else continue
    length =
      count_calls(numbering, segments[from..round.end], (1 << max_count_width) - 1) else continue
    repeat = Repeat { start: segments[from].start, period, length }
    spec earlier = pieces
    add_segments(edit pieces, segments[done..from])
    proof if is_sound {
      segments_are_added(numbering, running.entry, earlier, segments, done, from)
      repeat_is_added(numbering, running.entry, pieces, segments, round, from, repeat)
    }

    pieces.push(:repeat(repeat))
    done = round.end
  }

  proof if is_sound {
    segments_are_added(numbering, running.entry, pieces, segments, done, segments.size)
  }

  add_segments(edit pieces, segments[done..])
  pieces
}

fn segments_of(numbering: Numbering, running: Encoder) -> List<Segment> {
  spec is_sound = is_chain(numbering, running.state())
  claim result.size >= 1
  claim if is_sound {
    are_linked(numbering, running.entry, result)
      and calls_of_segments(numbering, result) == calls_in(numbering, running.state())
  }

  claim if is_sound and fits(running.closed().size, max_count_width) { are_countable(result) }

  var segments = List<Segment>(), rest = Segments.of(running)
  segments.reserve(32)  // Few chains have more.
  loop {
    invariant if is_sound {
      is_chain(numbering, rest.state())
        and rest.state().closed.size <= running.closed().size
        and rest.state().entry == start_of(running.entry, segments, segments.size)
        and calls_of_segments(numbering, segments) + calls_in(numbering, rest.state())
          == calls_in(numbering, running.state())
    }

    invariant if is_sound {
      every at, segment in segments {
        segment.is_valid(numbering) and start_of(running.entry, segments, at) == segment.start
      }
    }

    segment = rest.advance(numbering)
    segments.push(segment)
    if segment.next is none { return segments }
  }
}

// Returns none if there are more than `limit`.
fn count_calls(numbering: Numbering, segments: [Segment], limit: Size) -> Size? {
  spec are_valid = every segment in segments { segment.is_valid(numbering) }
  claim if result is some(count) {
    count <= limit and (not are_valid or count == calls_of_segments(numbering, segments).size)
  }

  var count: Size = 0, path = List<Exit>()
  for at, segment in segments {
    invariant count <= limit
    invariant if are_valid { count == calls_of_segments(numbering, segments[..at]).size }

    path = numbering.path(Int(segment.start), segment.number, path)
    proof trips_have_calls(calls_of(path, segment.next), segment.times)
    calls = try path.size.checked_mul(segment.times)
    if calls > limit - count { return none }
    count += calls
  }

  count
}

fn add_segments(edit pieces: List<Piece>, segments: [Segment]) {
  claim pieces == old pieces + as_pieces(segments)

  pieces.reserve(segments.size + 1)
  for segment in segments { pieces.push(:segment(segment)) }
}

// The claims above are written in terms of these definitions.

// The chain's calls once this piece is added to those before it.
internal spec fn Piece.added_to(self, numbering: Numbering, before: [Call]) -> [Call] {
  match self {
    :segment(segment) => before + segment.calls(numbering)
    :repeat(repeat) => continued(before, repeat.period, repeat.length)
  }
}

internal spec fn calls_of_pieces(numbering: Numbering, pieces: [Piece]) -> [Call] {
  last = pieces.last() else return []
  last.added_to(numbering, calls_of_pieces(numbering, pieces[..pieces.size - 1]))
}

// Whether it can come after these calls.
internal spec fn Piece.follows(
  self,
  numbering: Numbering,
  entry: FunctionId,
  before: [Call],
) -> Bool {
  @start() == innermost(entry, before)
    and @is_valid(numbering)
    and if self is :repeat(repeat) { ends_with_trip(entry, before, repeat.period) } else { true }
}

internal spec fn Piece.start(self) -> FunctionId {
  match self {
    :segment(segment) => segment.start
    :repeat(repeat) => repeat.start
  }
}

internal spec fn Piece.is_valid(self, numbering: Numbering) -> Bool {
  match self {
    :segment(segment) => segment.is_valid(numbering)
    :repeat(Repeat { start, period, length }) => {
      Int(start) < numbering.nodes.size and 1 <= period <= max_round_calls and length >= 1
    }
  }
}

internal spec fn Piece.is_countable(self) -> Bool {
  match self {
    :segment(segment) => fits(segment.times, max_count_width)
    :repeat(repeat) => fits(repeat.length, max_count_width)
  }
}

internal spec fn Piece.is_last(self) -> Bool { self is :segment(segment) and segment.next is none }

internal spec fn are_joined(numbering: Numbering, entry: FunctionId, pieces: [Piece]) -> Bool {
  every at, piece in pieces {
    piece.follows(numbering, entry, calls_of_pieces(numbering, pieces[..at]))
      and (at + 1 == pieces.size or not piece.is_last())
  }
}

internal spec fn are_whole(numbering: Numbering, entry: FunctionId, pieces: [Piece]) -> Bool {
  are_joined(numbering, entry, pieces) and pieces.last() is some(last) and last.is_last()
}

spec fn as_pieces(segments: [Segment]) -> [Piece] {
  segments.map(segment => Piece.segment(segment))
}

spec fn calls_of_segments(numbering: Numbering, segments: [Segment]) -> [Call] {
  segments.flat_map(segment => segment.calls(numbering))
}

// Where the segment at this position has to start, or none if the chain has ended.
spec fn start_of(entry: FunctionId, segments: [Segment], at: Int) -> FunctionId? {
  if segments.get(at - 1) is some(before) { before.next } else { some(entry) }
}

spec fn are_linked(numbering: Numbering, entry: FunctionId, segments: [Segment]) -> Bool {
  start_of(entry, segments, segments.size) is none and every at, segment in segments {
    segment.is_valid(numbering) and start_of(entry, segments, at) == segment.start
  }
}

spec fn are_countable(segments: [Segment]) -> Bool {
  every segment in segments { fits(segment.times, max_count_width) }
}
