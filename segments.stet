// Works out the segments of an encoder's chain, from the numbers that it keeps.
part proofs/segments

import ./backtrace { Call, calls_of, innermost, repeated }
import ./call_graph { FunctionId, SiteId }
import ./encoder { ClosedSegments, Encoder, State, Step, copies }
import ./numbering { Exit, Number, Numbering, exit_owning, function_after }
import ./steps { is_step_of }

// A path from `start`, taken some times in a row. It ends with a call to `next`, unless it's the
// last of its chain.
internal data Segment { start: FunctionId, number: Number, next: FunctionId?, times: Size = 1 }

internal inline fn Segment.empty(start: FunctionId) -> Segment {
  Segment { start, number: 0, next: none }
}

// Goes through a chain's segments, outermost first, with each run of equal ones folded into one.
internal type Segments {
  start: FunctionId,

  // The next few closed segments have this number, and `closed` has those after them.
  number: Number = 0,
  left: Size = 0,
  closed: ClosedSegments,
  last_number: Number,
  unexpected: [FunctionId],

  // The path of the latest segment.
  internal readonly path: List<Exit> = [],
}

internal inline fn Segments.of(running: Encoder) -> Segments {
  claim result.state() == running.state()

  Segments {
    start: running.entry,
    closed: running.each_closed(),
    last_number: running.number,
    unexpected: running.unexpected,
  }
}

// Stop at the segment that has no `next`.
internal inline fn Segments.advance(edit self, numbering: Numbering) -> Segment {
  claim numbering.has_path(Int(result.start), result.number) and @path == result.path(numbering)
  claim if is_chain(numbering, (old self).state()) {
    result.is_valid(numbering)
      and result.start == (old self).state().entry
      and if result.next is some(next) {
        @state().entry == next
          and @state().closed.size + result.times == (old self).state().closed.size
          and is_chain(numbering, @state())
          and calls_in(numbering, (old self).state())
            == result.calls(numbering) + calls_in(numbering, @state())
      } else {
        calls_in(numbering, (old self).state()) == result.calls(numbering)
      }
  }

  if @left == 0 { (@number, @left) = @closed.next() else (@last_number, 0) }
  prove @state() == (old self).state()
  (start, number) = (@start, @number)
  @path = numbering.path(Int(start), number, @path.take())
  if @left == 0 {
    if cut_at_end(@path) is not none or not @unexpected.is_empty() { not_a_chain() }
    return Segment { start, number, next: none }
  }

  cut = cut_at_end(@path) else not_a_chain()
  next = callee_of(cut, @unexpected) else not_a_chain()

  // Equal numbers are the same path only if they have the same start.
  var times = if next == start { @left } else { 1 }
  if cut.callee() is none {
    callees = @unexpected.first_items(times)
    times = callees.find_where(callee => callee != next) else callees.size
    @unexpected = @unexpected[times..]
  }

  (@start, @left) = (next, @left - times)
  segment = Segment { start, number, next, times }
  proof if is_chain(numbering, (old self).state()) {
    repeats_are_folded(numbering, (old self).state(), segment, @state())
  }

  segment
}

fn not_a_chain() -> never { panic("the encoder's calls aren't a chain") }

internal inline fn cut_at_end(path: [Exit]) -> Exit? {
  last = try path.last()
  if last.is_cut() { last } else { none }
}

inline fn callee_of(cut: Exit, unexpected: [FunctionId]) -> FunctionId? {
  if cut.callee() is some(callee) { FunctionId(callee) } else { unexpected.first() }
}

// The claims above are written in terms of these definitions.

// The part of the chain that's still to come.
internal spec fn Segments.state(self) -> State {
  closed = copies(Int(@number), @left) + @closed.remaining()
  State { entry: @start, closed, unexpected: @unexpected, number: @last_number }
}

// Whether each closed number is a path to a cut call, whose callee the next path starts from.
internal spec fn is_chain(numbering: Numbering, state: State) -> Bool {
  decreases state.closed.size

  (start, number) = (Int(state.entry), state.closed.first() else state.number)
  path = first_path(numbering, state)
  numbering.has_path(start, number)
    and if state.closed.is_empty() {
      not ends_at_cut(path) and state.unexpected.is_empty()
    } else {
      ends_at_cut(path)
        and (state.unexpected.size > 0 or not ends_unexpectedly(path))
        and is_chain(numbering, after_first(numbering, state))
    }
}

// The calls that a state stands for, a segment at a time and with no folding.
internal spec fn calls_in(numbering: Numbering, state: State) -> [Call] {
  decreases state.closed.size

  if state.closed.is_empty() { return calls_of(first_path(numbering, state), none) }
  rest = after_first(numbering, state)
  calls_of(first_path(numbering, state), rest.entry) + calls_in(numbering, rest)
}

spec fn first_path(numbering: Numbering, state: State) -> [Exit] {
  numbering.path_of(Int(state.entry), state.closed.first() else state.number)
}

spec fn after_first(numbering: Numbering, state: State) -> State {
  require state.closed.size > 0

  closed = state.closed[1..]
  if first_path(numbering, state).last() is some(cut) and cut.callee() is some(callee) {
    State { ..state, closed, entry: FunctionId(callee) }
  } else if state.unexpected.first() is some(callee) {
    State { ..state, closed, entry: callee, unexpected: state.unexpected[1..] }
  } else {
    State { ..state, closed }
  }
}

internal spec fn ends_at_cut(path: [Exit]) -> Bool { path.last() is some(last) and last.is_cut() }

internal spec fn ends_unexpectedly(path: [Exit]) -> Bool {
  path.last() is some(last) and last.callee() is none
}

internal spec fn Segment.path(self, numbering: Numbering) -> [Exit] {
  numbering.path_of(Int(@start), @number)
}

internal spec fn Segment.calls(self, numbering: Numbering) -> [Call] {
  repeated(calls_of(@path(numbering), @next), @times)
}

internal spec fn Segment.is_valid(self, numbering: Numbering) -> Bool {
  path = @path(numbering)
  numbering.has_path(Int(@start), @number)
    and (if @next == @start { @times >= 1 } else { @times == 1 })
    and if @next is some(next) {
      ends_at_cut(path)
        and Int(next) < numbering.nodes.size
        and (ends_unexpectedly(path) or path[path.size - 1].leads_to(u32(next)))
    } else {
      not ends_at_cut(path)
    }
}
