// How whole trips and cycles of calls fit together.
part of backtrace

internal proof fn last_trip_splits(calls: [Call], times: Int) {
  require times >= 1
  decreases times

  claim repeated(calls, times) == repeated(calls, times - 1) + calls

  if times > 1 { last_trip_splits(calls, times - 1) }
}

internal proof fn trips_have_calls(calls: [Call], times: Int) {
  require times >= 0
  decreases times

  claim repeated(calls, times).size == calls.size * times

  if times > 0 { trips_have_calls(calls, times - 1) }
}

proof fn cycle_is_trips(trip: [Call], length: Int) {
  require trip.size >= 1, length >= 0
  decreases length

  claim cycled(trip, length) == repeated(trip, length / trip.size) + trip[..length % trip.size]

  if length >= trip.size { cycle_is_trips(trip, length - trip.size) }
}

// Calls that each equal the one a trip before them go round and round that trip.
internal proof fn copies_are_cycled(trip: [Call], copied: [Call]) {
  require trip.size >= 1, copied.is_prefix_of(trip + copied)
  decreases copied.size

  claim copied == cycled(trip, copied.size)

  if copied.size >= trip.size { copies_are_cycled(trip, copied[trip.size..]) }
}
