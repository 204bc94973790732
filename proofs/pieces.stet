// Why a chain's pieces stand for the same calls as its segments.
part of pieces

spec fn stand_for(
  numbering: Numbering,
  entry: FunctionId,
  pieces: [Piece],
  segments: [Segment],
) -> Bool {
  are_joined(numbering, entry, pieces)
    and calls_of_pieces(numbering, pieces) == calls_of_segments(numbering, segments)
    and (pieces.last() is some(last) and last.is_last())
      == (start_of(entry, segments, segments.size) is none)
}

internal proof fn segment_leads_on(numbering: Numbering, segment: Segment) {
  require segment.is_valid(numbering)

  claim if segment.next is some(next) { segment.calls(numbering).last()?.callee == next }

  last_trip_splits(calls_of(segment.path(numbering), segment.next), segment.times)
}

proof fn segment_follows(numbering: Numbering, entry: FunctionId, segments: [Segment], at: Int) {
  require are_linked(numbering, entry, segments), 0 <= at < segments.size

  claim segments[at].start == innermost(entry, calls_of_segments(numbering, segments[..at]))

  if at > 0 { segment_leads_on(numbering, segments[at - 1]) }
}

proof fn calls_split(numbering: Numbering, segments: [Segment], from: Int, to: Int) {
  require 0 <= from <= to <= segments.size

  claim calls_of_segments(numbering, segments[..to])
    == calls_of_segments(numbering, segments[..from])
      + calls_of_segments(numbering, segments[from..to])
}

proof fn piece_is_added(numbering: Numbering, entry: FunctionId, pieces: [Piece], piece: Piece) {
  spec calls = calls_of_pieces(numbering, pieces)

  require are_joined(numbering, entry, pieces), piece.follows(numbering, entry, calls)
  require not (pieces.last() is some(last) and last.is_last())

  claim are_joined(numbering, entry, pieces + [piece])
  claim calls_of_pieces(numbering, pieces + [piece]) == piece.added_to(numbering, calls)
}

proof fn segments_are_added(
  numbering: Numbering,
  entry: FunctionId,
  pieces: [Piece],
  segments: [Segment],
  from: Int,
  to: Int,
) {
  require are_linked(numbering, entry, segments), 0 <= from <= to <= segments.size
  require stand_for(numbering, entry, pieces, segments[..from])
  decreases to

  claim stand_for(numbering, entry, pieces + as_pieces(segments[from..to]), segments[..to])

  if from < to {
    segments_are_added(numbering, entry, pieces, segments, from, to - 1)
    segment_follows(numbering, entry, segments, to - 1)
  }
}

// Segments that each equal the one `period` before them have calls that do too.
proof fn calls_repeat(numbering: Numbering, segments: [Segment], period: Int) {
  require 0 <= period <= segments.size, segments[period..] == segments[..segments.size - period]

  spec copied = calls_of_segments(numbering, segments[period..])
  claim copied.is_prefix_of(calls_of_segments(numbering, segments[..period]) + copied)

  calls_split(numbering, segments, segments.size - period, segments.size)
}

proof fn closed_have_calls(numbering: Numbering, segments: [Segment]) {
  require segments.size >= 1, segments[0].is_valid(numbering), segments[0].next is not none

  claim calls_of_segments(numbering, segments).size >= 1
}

proof fn repeat_is_added(
  numbering: Numbering,
  entry: FunctionId,
  pieces: [Piece],
  segments: [Segment],
  round: Stretch,
  from: Int,
  repeat: Repeat,
) {
  require are_linked(numbering, entry, segments), round.repeats_in(segments[..segments.size - 1])
  require round.start + round.period <= from < round.end
  require stand_for(numbering, entry, pieces, segments[..from])

  spec trip = calls_of_segments(numbering, segments[from - round.period..from])
  spec copied = calls_of_segments(numbering, segments[from..round.end])

  require repeat.start == segments[from].start, repeat.length == copied.size
  require repeat.period == trip.size <= max_round_calls

  claim stand_for(numbering, entry, pieces + [Piece.repeat(repeat)], segments[..round.end])

  (first, calls) = (from - round.period, calls_of_pieces(numbering, pieces))
  closed_have_calls(numbering, segments[first..from])
  closed_have_calls(numbering, segments[from..round.end])
  calls_split(numbering, segments, from, round.end)
  segment_follows(numbering, entry, segments, from)
  prove calls[..calls.size - trip.size] == calls_of_segments(numbering, segments[..first])
  piece_is_added(numbering, entry, pieces, :repeat(repeat))
  both = segments[first..round.end]
  calls_repeat(numbering, both, round.period)
  copies_are_cycled(trip, copied)
}
