// How the calls that a State stands for change, as segments leave its front and calls join its end.
part of segments

proof fn repeats_are_folded(numbering: Numbering, state: State, segment: Segment, rest: State) {
  spec strays = if ends_unexpectedly(segment.path(numbering)) { Int(segment.times) } else { 0 }

  require is_chain(numbering, state), segment.start == state.entry, segment.next == rest.entry
  require segment.times == 1 or (segment.times > 1 and rest.entry == state.entry)
  require state.closed == copies(Int(segment.number), segment.times) + rest.closed
  require state.unexpected == copies(rest.entry, strays) + rest.unexpected
  require strays > 0
    or (segment.path(numbering).last() is some(cut) and cut.leads_to(u32(rest.entry)))
  require state.number == rest.number
  decreases segment.times

  claim segment.is_valid(numbering) and is_chain(numbering, rest)
  claim calls_in(numbering, state) == segment.calls(numbering) + calls_in(numbering, rest)

  prove first_path(numbering, state) == segment.path(numbering)
  second = after_first(numbering, state)
  prove is_chain(numbering, second)
  prove second.entry == rest.entry
  if segment.times == 1 {
    prove second == rest
  } else {
    repeats_are_folded(numbering, second, Segment { ..segment, times: segment.times - 1 }, rest)
  }
}
