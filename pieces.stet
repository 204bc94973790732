// Folds a chain's rounds, so that a runaway recursion takes little more room than its first trip.
part proofs/pieces

import ./backtrace { Call, continued, innermost }
import ./call_graph { FunctionId }
import ./encoder { Encoder }
import ./numbering { Exit, Numbering }
import ./rounds { Stretch, max_round_calls, rounds_in }
import ./segments { Segment, Segments, calls_in, is_chain }

// The last `period` calls, which led to `start`, go on in a cycle for `length` more calls. That
// needn't be whole trips, so it costs the same wherever a round begins and ends.
internal data Repeat { start: FunctionId, period: Size, length: Size }

internal type Piece = segment(Segment) | repeat(Repeat)

// A count is a Size.
internal const max_count_width = 56

// Returns the chain's segments, with a repeat in place of all but the first trip of each round.
internal fn pieces_of(numbering: Numbering, running: Encoder) -> List<Piece> {
  segments = segments_of(numbering, running)

  // A round's first trip may have a shorter round in it, which is then folded too.
  var rounds = rounds_in(segments[..segments.size - 1])
  rounds.sort_by(round => round.start + round.period)

  var pieces = List<Piece>(), done: Size = 0
  for round in rounds {
    from = max(done, round.start + round.period)
    if from >= round.end { continue }
    period =
      count_calls(numbering, segments[from - round.period..from], max_round_calls) else continue
    length =
      count_calls(numbering, segments[from..round.end], (1 << max_count_width) - 1) else continue
    add_segments(edit pieces, segments[done..from])
    pieces.push(:repeat(Repeat { start: segments[from].start, period, length }))
    done = round.end
  }

  add_segments(edit pieces, segments[done..])
  pieces
}

fn segments_of(numbering: Numbering, running: Encoder) -> List<Segment> {
  var segments = List<Segment>(), rest = Segments.of(running)
  segments.reserve(32)  // Few chains have more.
  loop {
    segment = rest.advance(numbering)
    segments.push(segment)
    if segment.next is none { return segments }
  }
}

// Returns none if there are more than `limit`.
fn count_calls(numbering: Numbering, segments: [Segment], limit: Size) -> Size? {
  var count: Size = 0, path = List<Exit>()
  for segment in segments {
    path = numbering.path(Int(segment.start), segment.number, path)
    calls = try path.size.checked_mul(segment.times)
    if calls > limit - count { return none }
    count += calls
  }

  count
}

fn add_segments(edit pieces: List<Piece>, segments: [Segment]) {
  pieces.reserve(segments.size + 1)
  for segment in segments { pieces.push(:segment(segment)) }
}
