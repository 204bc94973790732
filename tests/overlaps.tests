// How a description shares out the calls that fit more than one round.
import random
import ./blocks { Block, blocks_in, unfolded }
import ./plain { Stretch }
import ./walk { described, rounds_up_to, summary }

test "any two short rounds are shown as just their counts" {
  set_time_limit(120s)
  rounds = rounds_up_to(7)
  expect rounds.size * (rounds.size - 1) == 53_592
  for a in rounds {
    for b in rounds.filter(b => b != a) {
      expect summary("m" + a.repeat(10) + b.repeat(10)) == "m({a})10({b})10"
    }
  }
}

fn any_turns(edit rng: random.Rng) -> Text {
  List.filled_by(rng.below(3), _ => ["l", "r"][rng.below(2)]).join("")
}

// Each round is made from the latest turns, so that it overlaps those before it.
fn overlapping_rounds(edit rng: random.Rng) -> Text {
  var turns = "l"
  for _ in 0..2 + rng.below(4) {
    recent = turns.last_bytes(1 + rng.below([2, 10, 40][rng.below(3)]))
    trip = any_turns(edit rng).repeat(rng.below(2)) + recent + any_turns(edit rng)
    turns += trip.repeat(7 + rng.below(6)) + trip[..rng.below(2) * rng.below(trip.size)]
    turns += any_turns(edit rng).repeat(rng.below(2))
  }

  "m" + if rng.below(2) == 0 { turns } else { turns.bytes.reversed().utf8_lossy() }
}

fn Stretch.holds(self, other: Stretch) -> Bool { @start <= other.start and other.end <= @end }
fn Stretch.has_count(self, count: Stretch) -> Bool { @holds(count) and @period == count.period }

// Returns the fewest calls that can be listed, and then the fewest lines, by trying every way to
// count two or more trips of these rounds.
fn least_cost(rounds: [Stretch], size: Int) -> (Int, Int) {
  var costs: List<(Int, Int)> = [(0, 0)]
  for end in 1..=size {
    var least = (costs[end - 1].0 + 1, costs[end - 1].1 + 1)
    for round in rounds.filter(round => end <= round.end) {
      for trips in 2..=(end - round.start) / round.period {
        (listed, lines) = costs[end - trips * round.period]
        if (listed, lines + round.period + 1) < least { least = (listed, lines + round.period + 1) }
      }
    }

    costs.push(least)
  }

  costs[size]
}

// Where each count's calls are in the chain.
fn counts_in(blocks: [Block]) -> List<Stretch> {
  var counts = List<Stretch>(), start = 0
  for block in reverse blocks {
    end = start + block.lines.size * block.times
    if block.times > 1 {
      counts.push(Stretch { start, end, period: block.lines.size })
    }

    start = end
  }

  counts
}

test "rounds that overlap list the fewest calls, and then take the fewest lines" (seed: u32) {
  set_time_limit(120s)
  var rng = random.new(seed)
  for _ in 0..20 {
    calls = overlapping_rounds(edit rng)
    description = described(calls)
    blocks = copy blocks_in(description)[1..]
    expect unfolded(blocks).reversed().map(line => line.last_bytes(1)).join("") == calls

    // Inner rounds and short streaks may be counted too, so a description can do better.
    rounds = plain.stretches_in(calls.bytes)
    outer = rounds.filter(round => rounds.count(other => other.holds(round)) == 1)
    listed = blocks.count(block => block.times == 1)
    expect (listed, description.lines().size - 1) <= least_cost(outer, calls.size)

    // A round has one count, unless the other rounds' counts leave it under two trips.
    counts = counts_in(blocks).filter(count => outer.any(round => round.has_count(count)))
    for round in outer {
      taken = counts.sum(count => max(min(count.end, round.end) - max(count.start, round.start), 0))
      own = counts.count(count => round.has_count(count))
      expect own == 1 or (own == 0 and round.end - round.start - taken < 2 * round.period)
    }
  }
}
