// Chooses which of an outline's calls a description counts. It lists all the others.
import ./call_graph { SiteId }
import ./outline { Outline }
import ./rounds { Stretch, rounds_in }

// They're in order, don't overlap, and have only whole trips.
internal fn stretches_to_count(outline: Outline) -> List<Stretch> {
  var counted = List<Stretch>(), done: Size = 0
  for round in reverse shared_out(outline) {
    counted.append(runs_between(outline, done, round.start))
    counted.push(round)
    done = round.end
  }

  counted.append(runs_between(outline, done, outline.sites.size))
  counted
}

// `is_inner` says that it's inside another round. Its calls from `shared_from` on also fit a round
// that ends later.
data Round { calls: Stretch, is_inner: Bool, shared_from: Size }

// A round comes before those inside it, so that they can have only what it leaves.
fn rounds_in_order(sites: [SiteId]) -> List<Round> {
  var found = rounds_in(sites), rounds = List<Round>(), furthest: Size = 0
  found.sort_by(calls => (calls.start, -calls.end))
  for at, calls in found {
    next = found[at + 1..].first_where(other => other.end > calls.end)
    shared_from = min(next?.start else calls.end, calls.end)
    rounds.push(Round { calls, is_inner: calls.end <= furthest, shared_from })
    furthest = max(furthest, calls.end)
  }

  rounds
}

// What's left of it once the calls before `start` are taken.
fn Round.rest(self, start: Size) -> Stretch {
  Stretch { ..@calls, start: max(@calls.start, start) }
}

// It needn't be counted if its neighbors' counts can leave it under two trips.
fn Round.may_go_uncounted(self, start: Size) -> Bool {
  Stretch { ..@rest(start), end: @shared_from }.trips() < 2
}

// Listing the fewest calls comes first, and then taking the fewest lines. `minor` breaks a tie, and
// is how many calls are counted as runs or as inner rounds.
data Cost { listed: Int = 0, lines: Int = 0, minor: Int = 0 }

Cost is Ordered

// One way to count the rounds so far, with its latest count and its cost up to that count's end.
// `before` is which earlier choice it follows.
data Choice { counted: Stretch, before: Size? = none, cost: Cost = Cost {} }

const no_choice = Choice { counted: Stretch { start: 0, end: 0, period: 1 } }

// Returns the rounds' counts, innermost first. Where rounds overlap, giving all the calls to the
// first could leave the second a trip short, so this shares them out at the least cost.
fn shared_out(outline: Outline) -> List<Stretch> {
  rounds = rounds_in_order(outline.sites)
  if rounds.is_empty() { return [] }  // Most chains have none, and so need no costs.

  var choices: List<Choice> = [no_choice], earlier = List<Choice>()
  for round in rounds {
    counting = choices_for(outline, round, choices, edit earlier)
    choices.retain(choice => round.may_go_uncounted(choice.counted.end))
    choices.append(counting)
  }

  var best = choices.min_by(choice => cost_to(outline, choice, outline.sites.size))
    else panic("a round that has to be counted always can be")
  var counted = List<Stretch>()
  while best.before is some(before) {
    counted.push(best.counted)
    best = earlier[before]
  }

  counted
}

// Returns the best choice for each place where a round's count could end. Those that they follow
// are added to `earlier`.
fn choices_for(
  outline: Outline,
  round: Round,
  so_far: [Choice],
  edit earlier: List<Choice>,
) -> List<Choice> {
  var choices = List<Choice>()
  for previous in so_far {
    rest = round.rest(previous.counted.end)
    if rest.trips() < 2 { continue }
    spent = cost_to(outline, previous, rest.start)
    for trips in reverse 2..=rest.trips() {
      counted = rest.first(trips)
      minor = spent.minor + if round.is_inner { trips * rest.period } else { 0 }
      cost = Cost { listed: spent.listed, lines: spent.lines + rest.period + 1, minor }
      choice = Choice { counted, before: earlier.size, cost }
      if edit choices.first_where(other => other.counted.end == counted.end) is some(other) {
        if choice.cost < other.cost { other = choice }
      } else {
        choices.push(choice)
      }

      if counted.end <= round.shared_from { break }
    }

    earlier.push(previous)
  }

  choices
}

// What a choice costs if no other round is counted before `end`.
fn cost_to(outline: Outline, choice: Choice, end: Size) -> Cost {
  runs = runs_between(outline, choice.counted.end, end)
  in_runs = runs.sum(run => run.end - run.start)
  listed = end - choice.counted.end - in_runs
  Cost {
    listed: choice.cost.listed + listed,
    lines: choice.cost.lines + listed + runs.sum(run => run.period + 1),
    minor: choice.cost.minor + in_runs,
  }
}

// A run that isn't a round is still counted, wherever the rounds' counts leave room.
fn runs_between(outline: Outline, start: Size, end: Size) -> List<Stretch> {
  var counted = List<Stretch>()
  for run in outline.runs[outline.runs.partition_point(run => run.end <= start)..] {
    if run.start >= end { break }
    counted.push(widened(outline, run, counted.last()?.end else start, end) else continue)
  }

  counted
}

// Returns all the whole trips in and around a run that are within these limits, if there are two.
fn widened(outline: Outline, run: Stretch, min_start: Size, max_end: Size) -> Stretch? {
  period = run.period
  var start = max(run.start, min_start), end = start + period
  if end > min(run.end, max_end) { return none }

  while start > min_start and outline.sites[start - 1] == outline.sites[start - 1 + period] {
    start -= 1
  }

  while end < max_end and outline.sites[end] == outline.sites[end - period] { end += 1 }
  wider = Stretch { start, end, period }
  if wider.trips() >= 2 { wider.first(wider.trips()) } else { none }
}
