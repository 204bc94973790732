// How the calls that a State stands for change, as segments leave its front and calls join its end.
part of segments

proof fn repeats_are_folded(numbering: Numbering, state: State, segment: Segment, rest: State) {
  spec strays = if ends_unexpectedly(segment.path(numbering)) { Int(segment.times) } else { 0 }

  require is_chain(numbering, state), segment.start == state.entry, segment.next == rest.entry
  require segment.times == 1 or (segment.times > 1 and rest.entry == state.entry)
  require state.closed == copies(Int(segment.number), segment.times) + rest.closed
  require state.unexpected == copies(rest.entry, strays) + rest.unexpected
  require strays > 0
    or (segment.path(numbering).last() is some(cut) and cut.leads_to(u32(rest.entry)))
  require state.number == rest.number
  decreases segment.times

  claim segment.is_valid(numbering) and is_chain(numbering, rest)
  claim calls_in(numbering, state) == segment.calls(numbering) + calls_in(numbering, rest)

  prove first_path(numbering, state) == segment.path(numbering)
  second = after_first(numbering, state)
  if segment.times == 1 {
    prove second == rest
  } else {
    repeats_are_folded(numbering, second, Segment { ..segment, times: segment.times - 1 }, rest)
  }
}

// Adding an exit's addend to a path's number gives the number of the longer path.
proof fn exit_is_appended(numbering: Numbering, start: Size, number: Int, exit: Exit) {
  spec path = numbering.path_of(start, number)

  require numbering.has_path(start, number)
  require function_after(start, path) is some(function)
    and numbering.nodes.get(function) is some(node)
    and numbering.exits_of(node).has(exit)
  decreases number

  claim numbering.has_path(start, number + exit.addend)
  claim numbering.path_of(start, number + exit.addend) == path + [exit]

  exits = numbering.exits_of(numbering.nodes[start])
  if number > 0 {
    first = exits[exit_owning(exits, number)]
    if first.continues_in() is some(callee) {
      exit_is_appended(numbering, callee, number - first.addend, exit)
    }

    prove number + exit.addend < numbering.nodes[start].path_count
    prove exit_owning(exits, number + exit.addend) == exit_owning(exits, number)
  } else {
    prove exits[exit_owning(exits, exit.addend)] == exit
  }
}

// A step from the running function adds just its call to the chain.
internal proof fn call_is_appended(numbering: Numbering, state: State, exit: Exit, step: Step) {
  spec calls = calls_in(numbering, state)

  require is_chain(numbering, state), is_step_of(step, exit, step.callee)
  require numbering.nodes.get(Int(innermost(state.entry, calls))) is some(node)
    and numbering.exits_of(node).has(exit)
  require Int(step.callee) < numbering.nodes.size,
    exit.callee() is none or exit.leads_to(u32(step.callee))
  decreases state.closed.size

  claim is_chain(numbering, state.after(step))
  claim state.number + step.addend < Int.max_value()
  claim any node in numbering.nodes { state.number + step.addend < node.path_count }
  claim calls_in(numbering, state.after(step))
    == calls + [Call { site: SiteId(exit.site), callee: step.callee }]

  (path, after) = (first_path(numbering, state), state.after(step))
  if state.closed.is_empty() {
    prove every each in path { each.is_among(numbering.nodes.size) }
    exit_is_appended(numbering, Int(state.entry), state.number, exit)
    prove first_path(numbering, after) == path + [exit]
    if step.starts_segment {
      prove after_first(numbering, after) == State { entry: step.callee }
      prove calls_in(numbering, State { entry: step.callee }) == []
      prove is_chain(numbering, State { entry: step.callee })
    }
  } else {
    rest = after_first(numbering, state)
    call_is_appended(numbering, rest, exit, step)
    prove after_first(numbering, after) == rest.after(step)
  }
}
