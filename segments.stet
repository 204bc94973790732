// Works out the segments of an encoder's chain, from the numbers that it keeps.
import ./call_graph { FunctionId }
import ./encoder { Encoder }
import ./numbering { Exit, Number, Numbering }

// A path from `start`, taken some times in a row. It ends with a call to `next`, unless it's the
// last of its chain.
internal data Segment { start: FunctionId, number: Number, next: FunctionId?, times: Size = 1 }

// Visits the chain's segments and their paths, outermost first, with each run of equal segments
// folded into one.
internal inline fn each_segment(
  running: Encoder,
  numbering: Numbering,
  visit: fn(Segment, [Exit]),
) {
  var start = running.entry, unexpected = running.unexpected[..], path = List<Exit>()
  var closed = running.each_closed()
  while closed.next() is some((number, count)) {
    // Equal numbers are the same path only if they have the same start.
    var left = count
    while left > 0 {
      path = numbering.path(Int(start), number, path.take())
      cut = cut_at_end(path) else not_a_chain()
      next = if cut.callee() is some(callee) {
        FunctionId(callee)
      } else {
        unexpected.first() else not_a_chain()
      }

      var times = if next == start { left } else { 1 }
      if cut.callee() is none {
        callees = unexpected.first_items(times)
        times = callees.find_where(callee => callee != next) else callees.size
        unexpected = unexpected[times..]
      }

      visit(Segment { start, number, next, times }, path)
      (start, left) = (next, left - times)
    }
  }

  path = numbering.path(Int(start), running.number, path.take())
  if cut_at_end(path) is not none or not unexpected.is_empty() { not_a_chain() }
  visit(Segment { start, number: running.number, next: none }, path)
}

fn not_a_chain() -> never { panic("the encoder's calls aren't a chain") }

internal inline fn cut_at_end(path: [Exit]) -> Exit? {
  last = try path.last()
  if last.is_cut() { last } else { none }
}
