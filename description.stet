// Writes a backtrace out as text, with a count in place of the calls that repeat.
//
// A backtrace's runs follow its segments, which can begin in the middle of a trip or before the
// first. So the counts are worked out from the calls. A line shows only a call's site.
import ./backtrace { Backtrace }
import ./call_graph { CallGraph, SiteId }
import ./lines { EndLines, Line, is_whole, shortened }
import ./rounds { Stretch, max_round_calls, rounds_in }

internal fn describe(chain: Backtrace, graph: CallGraph, end_lines: EndLines?) -> Text {
  var lines = lines_of(chain)
  if end_lines is some(kept) { lines = shortened(lines, kept) }

  var text = "in {graph.name(chain.innermost())}"
  for line in lines {
    match line {
      :call(site) => text.add("\n  from {graph.name(graph.caller(site))} at {graph.label(site)}")
      :count(1, times) => text.add("\n  (the line above, {times} times in all)")
      :count(period, times) => text.add("\n  (the {period} lines above, {times} times in all)")
      :left_out(count) => text.add("\n  ({count} lines left out)")
    }
  }

  text
}

fn lines_of(chain: Backtrace) -> List<Line> {
  claim is_whole(result)

  var outline = Outline.of(chain)
  var lines = List<Line>(), end = outline.sites.size
  lines.reserve(end)
  for counted in reverse outline.stretches_to_count() {
    times = counted.trips() + outline.take_omitted(counted) / counted.period
    add_calls(edit lines, outline.sites[counted.end..end])
    add_calls(edit lines, outline.sites[counted.start..][..counted.period])
    lines.push(:count(counted.period, times))
    end = counted.start
  }

  if not outline.omissions.is_empty() { panic("the middle of a long run is always counted") }
  add_calls(edit lines, outline.sites[..end])
  lines
}

fn add_calls(edit lines: List<Line>, sites: [SiteId]) {
  claim lines.size == (old lines).size + sites.size and (old lines).is_prefix_of(lines)
  claim every at in (old lines).size..lines.size { lines[at] is :call(_) }

  for site in reverse sites { lines.push(:call(site)) }
}

// A chain's sites, outermost first. It may be of any depth, so the middle of each long run is left
// out. `runs` has where those that repeat are.
type Outline { sites: List<SiteId> = [], runs: List<Stretch> = [], omissions: List<Omission> = [] }

// A forged code can stand for more calls than an Int holds.
data Omission { at: Size, calls: i128 }

fn Outline.of(chain: Backtrace) -> Outline {
  var outline = Outline {}
  outline.sites.reserve(64)  // Few chains are longer.
  for run in chain.runs {
    // Two different repeats overlap by less than a trip of each. So with this many trips at each
    // end, whichever way the ends are counted, the middle is in the run's own count.
    (start, period) = (outline.sites.size, run.calls.size)
    margin = 4 + max_round_calls / period
    kept = min(run.times, 2 * margin)
    for _ in 0..kept {
      for call in run.calls { outline.sites.push(call.site) }
    }

    if kept > 1 {
      outline.runs.push(Stretch { start, end: outline.sites.size, period })
    }

    if kept < run.times {
      calls = i128(run.times - kept) * period
      outline.omissions.push(Omission { at: start + margin * period, calls })
    }
  }

  outline
}

// Returns how many calls were left out of this stretch. Ask for the innermost one first.
fn Outline.take_omitted(edit self, counted: Stretch) -> i128 {
  var calls: i128 = 0
  while @omissions.last() is some(last) and counted.start < last.at < counted.end {
    calls += last.calls
    @omissions.pop()
  }

  calls
}

// They're in order, don't overlap, and have only whole trips.
fn Outline.stretches_to_count(self) -> List<Stretch> {
  var counted = List<Stretch>(), done: Size = 0
  for round in reverse @shared_out() {
    counted.append(@runs_between(done, round.start))
    counted.push(round)
    done = round.end
  }

  counted.append(@runs_between(done, @sites.size))
  counted
}

// `is_inner` says that it's inside another round. Its calls from `shared_from` on also fit a round
// that ends later.
data Round { calls: Stretch, is_inner: Bool, shared_from: Size }

// A round comes before those inside it, so that they can have only what it leaves.
fn rounds_in_order(sites: [SiteId]) -> List<Round> {
  var found = rounds_in(sites), rounds = List<Round>(), furthest: Size = 0
  found.sort_by(calls => (calls.start, -calls.end))
  for at, calls in found {
    next = found[at + 1..].first_where(other => other.end > calls.end)
    shared_from = min(next?.start else calls.end, calls.end)
    rounds.push(Round { calls, is_inner: calls.end <= furthest, shared_from })
    furthest = max(furthest, calls.end)
  }

  rounds
}

// What's left of it once the calls before `start` are taken.
fn Round.rest(self, start: Size) -> Stretch {
  Stretch { ..@calls, start: max(@calls.start, start) }
}

// It needn't be counted if its neighbors' counts can leave it under two trips.
fn Round.may_go_uncounted(self, start: Size) -> Bool {
  Stretch { ..@rest(start), end: @shared_from }.trips() < 2
}

// Listing the fewest calls comes first, and then taking the fewest lines. `minor` breaks a tie, and
// is how many calls are counted as runs or as inner rounds.
data Cost { listed: Int = 0, lines: Int = 0, minor: Int = 0 }

Cost is Ordered

// One way to count the rounds so far, with its latest count and its cost up to that count's end.
// `before` is which earlier choice it follows.
data Choice { counted: Stretch, before: Size? = none, cost: Cost = Cost {} }

const no_choice = Choice { counted: Stretch { start: 0, end: 0, period: 1 } }

// Returns the rounds' counts, innermost first. Where rounds overlap, giving all the calls to the
// first could leave the second a trip short, so this shares them out at the least cost.
fn Outline.shared_out(self) -> List<Stretch> {
  rounds = rounds_in_order(@sites)
  if rounds.is_empty() { return [] }  // Most chains have none, and so need no costs.

  var choices: List<Choice> = [no_choice], earlier = List<Choice>()
  for round in rounds {
    counting = @choices_for(round, choices, edit earlier)
    choices.retain(choice => round.may_go_uncounted(choice.counted.end))
    choices.append(counting)
  }

  var best = choices.min_by(choice => @cost_to(choice, @sites.size))
    else panic("a round that has to be counted always can be")
  var counted = List<Stretch>()
  while best.before is some(before) {
    counted.push(best.counted)
    best = earlier[before]
  }

  counted
}

// Returns the best choice for each place where a round's count could end. Those that they follow
// are added to `earlier`.
fn Outline.choices_for(
  self,
  round: Round,
  so_far: [Choice],
  edit earlier: List<Choice>,
) -> List<Choice> {
  var choices = List<Choice>()
  for previous in so_far {
    rest = round.rest(previous.counted.end)
    if rest.trips() < 2 { continue }
    spent = @cost_to(previous, rest.start)
    for trips in reverse 2..=rest.trips() {
      counted = rest.first(trips)
      minor = spent.minor + if round.is_inner { trips * rest.period } else { 0 }
      cost = Cost { listed: spent.listed, lines: spent.lines + rest.period + 1, minor }
      choice = Choice { counted, before: earlier.size, cost }
      if edit choices.first_where(other => other.counted.end == counted.end) is some(other) {
        if choice.cost < other.cost { other = choice }
      } else {
        choices.push(choice)
      }

      if counted.end <= round.shared_from { break }
    }

    earlier.push(previous)
  }

  choices
}

// What a choice costs if no other round is counted before `end`.
fn Outline.cost_to(self, choice: Choice, end: Size) -> Cost {
  runs = @runs_between(choice.counted.end, end)
  in_runs = runs.sum(run => run.end - run.start)
  listed = end - choice.counted.end - in_runs
  Cost {
    listed: choice.cost.listed + listed,
    lines: choice.cost.lines + listed + runs.sum(run => run.period + 1),
    minor: choice.cost.minor + in_runs,
  }
}

// A run that isn't a round is still counted, wherever the rounds' counts leave room.
fn Outline.runs_between(self, start: Size, end: Size) -> List<Stretch> {
  var counted = List<Stretch>()
  for run in @runs[@runs.partition_point(run => run.end <= start)..] {
    if run.start >= end { break }
    counted.push(@widened(run, counted.last()?.end else start, end) else continue)
  }

  counted
}

// Returns all the whole trips in and around a run that are within these limits, if there are two.
fn Outline.widened(self, run: Stretch, min_start: Size, max_end: Size) -> Stretch? {
  period = run.period
  var start = max(run.start, min_start), end = start + period
  if end > min(run.end, max_end) { return none }

  while start > min_start and @sites[start - 1] == @sites[start - 1 + period] { start -= 1 }
  while end < max_end and @sites[end] == @sites[end - period] { end += 1 }
  wider = Stretch { start, end, period }
  if wider.trips() >= 2 { wider.first(wider.trips()) } else { none }
}
