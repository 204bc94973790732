// Chooses which of an outline's calls a description counts. It lists all the others.
//
// Where rounds overlap, giving all the calls to the first could leave the second a trip short. So a
// search goes through the rounds from the outermost, and keeps the cheapest way to reach each place
// where a round's count could end. The runs are then counted in whatever room is left.
import ./call_graph { SiteId }
import ./outline { Outline }
import ./rounds { Stretch, rounds_in }

// They're innermost first, as a description is. They don't overlap, and have only whole trips.
internal fn stretches_to_count(outline: Outline) -> List<Stretch> {
  rounds = rounds_to_count(outline)
  var counted = runs_to_count(outline, rounds.first()?.end else 0, outline.sites.size)
  for at, round in rounds {
    counted.push(round)
    counted.append(runs_to_count(outline, rounds.get(at + 1)?.end else 0, round.start))
  }

  counted
}

// Returns them innermost first. They're found the other way, so that each count begins at the
// earliest call that it can.
inline fn runs_to_count(outline: Outline, start: Size, end: Size) -> List<Stretch> {
  var runs = runs_between(outline, start, end)
  runs.reverse()
  runs
}

// `is_inner` says that it's inside another round. Its calls from `shared_from` on also fit a round
// that ends later.
data Round { calls: Stretch, is_inner: Bool, shared_from: Size }

// A round comes before those inside it, so that they can have only what it leaves.
fn rounds_in_order(sites: [SiteId]) -> List<Round> {
  var found = rounds_in(sites), rounds = List<Round>(), furthest: Size = 0
  found.sort_by(calls => (calls.start, -calls.end))
  for at, calls in found {
    next = found[at + 1..].first_where(other => other.end > calls.end)
    shared_from = min(next?.start else calls.end, calls.end)
    rounds.push(Round { calls, is_inner: calls.end <= furthest, shared_from })
    furthest = max(furthest, calls.end)
  }

  rounds
}

// What's left of it once the calls before `start` are taken.
fn Round.rest(self, start: Size) -> Stretch {
  Stretch { ..@calls, start: max(@calls.start, start) }
}

// It needn't be counted if its neighbors' counts can leave it under two trips.
fn Round.may_go_uncounted(self, start: Size) -> Bool {
  Stretch { ..@rest(start), end: @shared_from }.trips() < 2
}

// The fields are compared in order. Listing the fewest calls comes first, and then taking the
// fewest lines. `in_lesser_counts` is how many calls are counted as runs or as inner rounds. It
// breaks a tie so that a round never gives those a trip for no gain.
data Cost { listed: Int = 0, lines: Int = 0, in_lesser_counts: Int = 0 }

Cost is Ordered

fn Cost.with_count(self, counted: Stretch, is_lesser: Bool) -> Cost {
  Cost {
    listed: @listed,
    lines: @lines + counted.period + 1,
    in_lesser_counts: @in_lesser_counts + if is_lesser { counted.end - counted.start } else { 0 },
  }
}

// One way to describe the calls before `end`, which is where its last count ends. `last_count` is a
// position in the search's list of counts. The defaults are for the start, before any call.
data Choice { end: Size = 0, cost: Cost = Cost {}, last_count: Size? = none }

// One way to count a round. Its cost covers all the calls up to its end, and `previous` is the
// `last_count` of the choice that it follows.
data Count { calls: Stretch, cost: Cost, previous: Size? }

// Returns the calls that each counted round gets, innermost first.
fn rounds_to_count(outline: Outline) -> List<Stretch> {
  rounds = rounds_in_order(outline.sites)
  if rounds.is_empty() { return [] }  // Most chains have none, and so need no costs.

  var choices: List<Choice> = [Choice {}], counts = List<Count>()
  for round in rounds {
    found = cheapest_counts(outline, round, choices)
    choices.retain(choice => round.may_go_uncounted(choice.end))
    for count in found {
      choices.push(Choice { end: count.calls.end, cost: count.cost, last_count: counts.size })
      counts.push(count)
    }
  }

  best = choices.min_by(choice => cost_to(outline, choice, outline.sites.size))
    else panic("a round that has to be counted always can be")
  var counted = List<Stretch>(), next = best.last_count
  while next is some(at) {
    counted.push(counts[at].calls)
    next = counts[at].previous
  }

  counted
}

// Tries the round after each choice. Returns its cheapest count for each place where one could end.
fn cheapest_counts(outline: Outline, round: Round, choices: [Choice]) -> List<Count> {
  var cheapest = List<Count>()
  for choice in choices {
    rest = round.rest(choice.end)
    if rest.trips() < 2 { continue }
    spent = cost_to(outline, choice, rest.start)
    for trips in reverse 2..=rest.trips() {
      calls = rest.first(trips)
      cost = spent.with_count(calls, is_lesser: round.is_inner)
      count = Count { calls, cost, previous: choice.last_count }
      if edit cheapest.first_where(other => other.calls.end == calls.end) is some(other) {
        if count.cost < other.cost { other = count }
      } else {
        cheapest.push(count)
      }

      // A round gives up trips only for a later round's sake, and that now has all that it can use.
      if calls.end <= round.shared_from { break }
    }
  }

  cheapest
}

// What a choice costs if no other round is counted before `end`.
fn cost_to(outline: Outline, choice: Choice, end: Size) -> Cost {
  runs = runs_between(outline, choice.end, end)
  var cost = choice.cost
  for run in runs { cost = cost.with_count(run, is_lesser: true) }
  cost.listed += end - choice.end - runs.sum(run => run.end - run.start)
  cost
}

// A run that isn't a round is still counted, wherever the rounds' counts leave room.
fn runs_between(outline: Outline, start: Size, end: Size) -> List<Stretch> {
  var counted = List<Stretch>()
  for run in outline.runs[outline.runs.partition_point(run => run.end <= start)..] {
    if run.start >= end { break }
    counted.push(widened(outline, run, counted.last()?.end else start, end) else continue)
  }

  counted
}

// Returns all the whole trips in and around a run that are within these limits, if there are two.
fn widened(outline: Outline, run: Stretch, min_start: Size, max_end: Size) -> Stretch? {
  period = run.period
  var start = max(run.start, min_start), end = start + period
  if end > min(run.end, max_end) { return none }

  while start > min_start and outline.sites[start - 1] == outline.sites[start - 1 + period] {
    start -= 1
  }

  while end < max_end and outline.sites[end] == outline.sites[end - period] { end += 1 }
  wider = Stretch { start, end, period }
  if wider.trips() >= 2 { wider.first(wider.trips()) } else { none }
}
