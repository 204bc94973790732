// A round is a few calls that are made again and again, and each time through them is a trip.

internal const max_round_calls = 100

// Ten trips of calls are always eight whole trips of segments, since one at each end may share a
// segment with other calls.
const min_trips = 8

// Part of a list, in which the first `period` items come again and again. It may end in mid-trip.
internal data Stretch { start: Size, end: Size, period: Size } where period >= 1

internal fn Stretch.trips(self) -> Int { (@end - @start) / @period }

// Returns its first few trips.
internal fn Stretch.first(self, trips: Int) -> Stretch {
  Stretch { ..self, end: @start + trips * @period }
}

// Finds every round among some calls or segments, with all its trips and its shortest period. They
// may overlap, or be inside each other.
internal fn rounds_in<T: Equal>(items: [T]) -> List<Stretch> {
  claim never panics
  claim every round in result { round.repeats_in(items) }

  var rounds = List<Stretch>(), ends_by_start = Map<Int, Size>()
  for period in 1..=min(max_round_calls, items.size / min_trips) {
    var start: Size = 0
    while start + min_trips * period <= items.size {
      // Looking from the far end, one difference rules out nearly eight trips' worth of starts.
      var end = start + min_trips * period, from = end - period
      while from > start and items[from - 1] == items[from - 1 + period] {
        invariant every at in from + period..end { items[at] == items[at - period] }

        from -= 1
      }

      if from > start {
        start = from
        continue
      }

      if ends_by_start.get(start) is some(known) and known >= end {
        end = known  // It's a shorter round, taken a few trips at a time.
      } else {
        while end < items.size and items[end] == items[end - period] { end += 1 }

        rounds.push(Stretch { start, end, period })
        ends_by_start[start] = end
      }

      start = end - period + 1
    }
  }

  rounds
}

// The claims above are written in terms of this definition.

internal spec fn Stretch.repeats_in<T: Exact + Equal>(self, items: [T]) -> Bool {
  @start + @period <= @end <= items.size
    and every at in @start + @period..@end { items[at] == items[at - @period] }
}
