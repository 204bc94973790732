// Writes a backtrace out as text, with a count in place of the calls that repeat.
//
// A backtrace's runs follow its segments, which can begin in the middle of a trip or before the
// first. So the counts are worked out from the calls. A line shows only a call's site.
import ./backtrace { Backtrace }
import ./call_graph { CallGraph, SiteId }
import ./rounds { Stretch, max_round_calls }

internal fn describe(chain: Backtrace, graph: CallGraph) -> Text {
  var outline = Outline.of(chain)
  var text = "in {graph.name(chain.innermost())}", end = outline.sites.size
  for counted in reverse outline.stretches_to_count() {
    times = counted.trips() + outline.take_omitted(counted) / counted.period
    lines = if counted.period == 1 { "line" } else { "{counted.period} lines" }
    add_lines(edit text, graph, outline.sites[counted.end..end])
    add_lines(edit text, graph, outline.sites[counted.start..][..counted.period])
    text.add("\n  (the {lines} above, {times} times in all)")
    end = counted.start
  }

  if not outline.omissions.is_empty() { panic("the middle of a long run is always counted") }
  add_lines(edit text, graph, outline.sites[..end])
  text
}

fn add_lines(edit text: Text, graph: CallGraph, sites: [SiteId]) {
  for site in reverse sites {
    text.add("\n  from {graph.name(graph.caller(site))} at {graph.label(site)}")
  }
}

// A chain's sites, outermost first. It may be of any depth, so the middle of each long run is left
// out. `runs` has where those that repeat are.
type Outline { sites: List<SiteId> = [], runs: List<Stretch> = [], omissions: List<Omission> = [] }

// A forged code can stand for more calls than an Int holds.
data Omission { at: Size, calls: i128 }

fn Outline.of(chain: Backtrace) -> Outline {
  var outline = Outline {}
  outline.sites.reserve(64)  // Few chains are longer.
  for run in chain.runs {
    // Two different repeats overlap by less than a trip of each. So with this many trips at each
    // end, whichever way the ends are counted, the middle is in the run's own count.
    (start, period) = (outline.sites.size, run.calls.size)
    margin = 4 + max_round_calls / period
    kept = min(run.times, 2 * margin)
    for _ in 0..kept {
      for call in run.calls { outline.sites.push(call.site) }
    }

    if kept > 1 {
      outline.runs.push(Stretch { start, end: outline.sites.size, period })
    }

    if kept < run.times {
      calls = i128(run.times - kept) * period
      outline.omissions.push(Omission { at: start + margin * period, calls })
    }
  }

  outline
}

// Returns how many calls were left out of this stretch. Ask for the innermost one first.
fn Outline.take_omitted(edit self, counted: Stretch) -> i128 {
  var calls: i128 = 0
  while @omissions.last() is some(last) and counted.start < last.at < counted.end {
    calls += last.calls
    @omissions.pop()
  }

  calls
}

// They're in order, don't overlap, and have only whole trips.
fn Outline.stretches_to_count(self) -> List<Stretch> {
  var counted = List<Stretch>(), is_free = List.filled(@sites.size, true)
  for run in @runs {
    stretch = @widened(run, is_free) else continue
    is_free[stretch.start..stretch.end].fill(false)
    counted.push(stretch)
  }

  counted.sort_by(stretch => stretch.start)
  counted
}

// Returns all the whole trips in and around a stretch that aren't counted yet, if there are two.
fn Outline.widened(self, stretch: Stretch, is_free: [Bool]) -> Stretch? {
  period = stretch.period
  var start = stretch.start + try is_free[stretch.start..stretch.end].find(true)
  var end = start + period
  if end > stretch.end or is_free[start..end].has(false) { return none }

  while start > 0 and is_free[start - 1] and @sites[start - 1] == @sites[start - 1 + period] {
    start -= 1
  }

  while end < @sites.size and is_free[end] and @sites[end] == @sites[end - period] { end += 1 }
  wider = Stretch { start, end, period }
  if wider.trips() >= 2 { wider.first(wider.trips()) } else { none }
}
