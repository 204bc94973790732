// Writes a backtrace out as text, with a count in place of the calls that repeat.
//
// A backtrace's runs follow its segments, which can begin in the middle of a trip or before the
// first. So the counts are worked out from the calls. A line shows only a call's site.
import ./backtrace { Backtrace }
import ./call_graph { CallGraph, SiteId }
import ./lines { EndLines, Line, is_whole, shortened }
import ./rounds { Stretch, max_round_calls, rounds_in }

internal fn describe(chain: Backtrace, graph: CallGraph, end_lines: EndLines?) -> Text {
  var lines = lines_of(chain)
  if end_lines is some(kept) { lines = shortened(lines, kept) }

  var text = "in {graph.name(chain.innermost())}"
  for line in lines {
    match line {
      :call(site) => text.add("\n  from {graph.name(graph.caller(site))} at {graph.label(site)}")
      :count(1, times) => text.add("\n  (the line above, {times} times in all)")
      :count(period, times) => text.add("\n  (the {period} lines above, {times} times in all)")
      :left_out(count) => text.add("\n  ({count} lines left out)")
    }
  }

  text
}

fn lines_of(chain: Backtrace) -> List<Line> {
  claim is_whole(result)

  var outline = Outline.of(chain)
  var lines = List<Line>(), end = outline.sites.size
  lines.reserve(end)
  for counted in reverse outline.stretches_to_count() {
    invariant is_whole(lines)

    times = counted.trips() + outline.take_omitted(counted) / counted.period
    add_calls(edit lines, outline.sites[counted.end..end])
    add_calls(edit lines, outline.sites[counted.start..][..counted.period])
    lines.push(:count(counted.period, times))
    end = counted.start
  }

  if not outline.omissions.is_empty() { panic("the middle of a long run is always counted") }
  add_calls(edit lines, outline.sites[..end])
  lines
}

fn add_calls(edit lines: List<Line>, sites: [SiteId]) {
  claim lines.size == (old lines).size + sites.size and (old lines).is_prefix_of(lines)
  claim every at in (old lines).size..lines.size { lines[at] is :call(_) }

  for site in reverse sites { lines.push(:call(site)) }
}

// A chain's sites, outermost first. It may be of any depth, so the middle of each long run is left
// out. `runs` has where those that repeat are.
type Outline { sites: List<SiteId> = [], runs: List<Stretch> = [], omissions: List<Omission> = [] }

// A forged code can stand for more calls than an Int holds.
data Omission { at: Size, calls: i128 }

fn Outline.of(chain: Backtrace) -> Outline {
  var outline = Outline {}
  outline.sites.reserve(64)  // Few chains are longer.
  for run in chain.runs {
    // Two different repeats overlap by less than a trip of each. So with this many trips at each
    // end, whichever way the ends are counted, the middle is in the run's own count.
    (start, period) = (outline.sites.size, run.calls.size)
    margin = 4 + max_round_calls / period
    kept = min(run.times, 2 * margin)
    for _ in 0..kept {
      for call in run.calls { outline.sites.push(call.site) }
    }

    if kept > 1 {
      outline.runs.push(Stretch { start, end: outline.sites.size, period })
    }

    if kept < run.times {
      calls = i128(run.times - kept) * period
      outline.omissions.push(Omission { at: start + margin * period, calls })
    }
  }

  outline
}

// Returns how many calls were left out of this stretch. Ask for the innermost one first.
fn Outline.take_omitted(edit self, counted: Stretch) -> i128 {
  var calls: i128 = 0
  while @omissions.last() is some(last) and counted.start < last.at < counted.end {
    calls += last.calls
    @omissions.pop()
  }

  calls
}

// They're in order, don't overlap, and have only whole trips.
fn Outline.stretches_to_count(self) -> List<Stretch> {
  var rounds = rounds_in(@sites)
  rounds.sort_by(round => (round.start, -round.end))
  var counted = shared_out(outermost(rounds)), is_free = List.filled(@sites.size, true)
  for stretch in counted { is_free[stretch.start..stretch.end].fill(false) }

  // An unfinished trip may have an inner round in it, and a run may be too short to be a round.
  for candidate in rounds + @runs {
    stretch = @widened(candidate, is_free) else continue
    is_free[stretch.start..stretch.end].fill(false)
    counted.push(stretch)
  }

  counted.sort_by(stretch => stretch.start)
  counted
}

fn outermost(rounds: [Stretch]) -> List<Stretch> {
  var outer = List<Stretch>()
  for round in rounds {
    if round.end > (outer.last()?.end else 0) { outer.push(round) }
  }

  outer
}

// One way to count a round's trips. `before` is which of the previous round's choices it follows,
// and `total` is how many calls are counted so far.
data Choice { counted: Stretch, before: Size, total: Int }

// Where two rounds meet, some calls may fit either. Giving them all to the first could leave the
// second a trip short, so this shares them out to leave the fewest calls uncounted.
fn shared_out(rounds: [Stretch]) -> List<Stretch> {
  var choices = List<List<Choice>>()
  for at, round in rounds {
    next_start = rounds.get(at + 1)?.start else round.end
    choices.push(choices_for(round, choices.last() else [no_choice], next_start))
  }

  var counted = List<Stretch>()
  var best = choices.last()?.find_max_by(choice => choice.total) else return []
  for options in reverse choices {
    counted.push(options[best].counted)
    best = options[best].before
  }

  counted
}

const no_choice = Choice { counted: Stretch { start: 0, end: 0, period: 1 }, before: 0, total: 0 }

// Returns the best choice for each place where a round's count could end.
fn choices_for(round: Stretch, earlier: [Choice], next_start: Size) -> List<Choice> {
  var choices = List<Choice>()
  for before, previous in earlier {
    rest = Stretch { ..round, start: max(round.start, previous.counted.end) }
    for trips in reverse 2..=rest.trips() {
      counted = rest.first(trips)
      choice = Choice { counted, before, total: previous.total + trips * round.period }
      if edit choices.first_where(other => other.counted.end == counted.end) is some(other) {
        if choice.total > other.total { other = choice }
      } else {
        choices.push(choice)
      }

      if counted.end <= next_start { break }
    }
  }

  if choices.is_empty() { panic("rounds overlap too little to crowd one out") }
  choices
}

// Returns all the whole trips in and around a stretch that aren't counted yet, if there are two.
fn Outline.widened(self, stretch: Stretch, is_free: [Bool]) -> Stretch? {
  period = stretch.period
  var start = stretch.start + try is_free[stretch.start..stretch.end].find(true)
  var end = start + period
  if end > stretch.end or is_free[start..end].has(false) { return none }

  while start > 0 and is_free[start - 1] and @sites[start - 1] == @sites[start - 1 + period] {
    start -= 1
  }

  while end < @sites.size and is_free[end] and @sites[end] == @sites[end - period] { end += 1 }
  wider = Stretch { start, end, period }
  if wider.trips() >= 2 { wider.first(wider.trips()) } else { none }
}
