// How an encoder's levels and streaks follow from the State that it stands for.
part of encoder

proof fn streak_is_unfolded(streaks: [Streak], at: Int) {
  require are_folded(streaks), 0 <= at < streaks.size
  decreases streaks.size

  claim streaks[at].end <= unfolded(streaks).size
  claim every i in end_before(streaks, at)..streaks[at].end {
    unfolded(streaks)[i] == streaks[at].number
  }

  if at + 1 < streaks.size { streak_is_unfolded(streaks[..streaks.size - 1], at) }
}

// There's only one way to fold some numbers, so more numbers leave the earlier streaks alone.
proof fn streak_is_kept(outer: [Streak], inner: [Streak], at: Int) {
  require are_folded(outer), are_folded(inner), unfolded(outer).is_prefix_of(unfolded(inner))
  require 0 <= at < outer.size
  decreases at

  claim at < inner.size
    and inner[at].number == outer[at].number
    and inner[at].end >= outer[at].end
    and (at + 1 == outer.size or inner[at].end == outer[at].end)

  if at > 0 { streak_is_kept(outer, inner, at - 1) }
  streak_is_unfolded(outer, at)
  streak_is_unfolded(inner, at)
  prove unfolded(inner)[end_before(outer, at)] == outer[at].number
  if inner[at].end < outer[at].end {
    streak_is_unfolded(inner, at + 1)
    prove unfolded(inner)[inner[at].end] == outer[at].number
  }

  if at + 1 < outer.size {
    streak_is_unfolded(outer, at + 1)
    prove unfolded(inner)[outer[at].end] == outer[at + 1].number
  }
}

proof fn closed_are_kept(inner: Encoder, outer: Encoder) {
  require inner.state().is_below(outer.state())

  claim inner.goes_on_from(outer)

  if outer.deep.size > 0 { streak_is_kept(outer.deep, inner.deep, outer.deep.size - 1) }
}

internal proof fn state_decides(a: Encoder, b: Encoder) {
  require a.state() == b.state(), a.build == b.build

  claim a == b

  closed_are_kept(a, b)
  closed_are_kept(b, a)
}

internal proof fn mark_is_accepted(inner: Encoder, outer: Encoder) {
  require inner.state().is_below(outer.state())

  claim inner.goes_on_from(outer)

  spec (end, at) = (end_before(outer.deep, outer.deep.size), outer.deep.size)
  claim if outer.level < top_level {
    outer.number <= inner.numbers[outer.level]
  } else if at > 0 and end < inner.deep[at - 1].end {
    outer.number <= inner.deep[at - 1].number
  } else {
    outer.number <= if at < inner.deep.size { inner.deep[at].number } else { inner.number }
  }

  closed_are_kept(inner, outer)
  if at > 0 { streak_is_unfolded(inner.deep, at - 1) }
  if at < inner.deep.size { streak_is_unfolded(inner.deep, at) }
}
