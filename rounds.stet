// A round is a few calls that are made again and again, and each time through them is a trip.

internal const max_round_calls = 100

// Part of a list, in which the first `period` items come again and again. It may end in mid-trip.
internal data Stretch { start: Size, end: Size, period: Size } where period >= 1

internal fn Stretch.trips(self) -> Int { (@end - @start) / @period }

// Returns its first few trips.
internal fn Stretch.first(self, trips: Int) -> Stretch {
  Stretch { ..self, end: @start + trips * @period }
}
