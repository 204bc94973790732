// A call chain that has been expanded into its calls.
part proofs/backtrace

import ./build_hash { Build }
import ./call_graph { FunctionId, SiteId }
import ./numbering { Exit }

pub data Call { site: SiteId, callee: FunctionId }

// Some calls, outermost first, that were made one or more times in a row.
pub data Run { calls: List<Call>, times: Size } where calls.size >= 1, times >= 1

// Recursion stays folded, so a short code can't fill the memory by standing for a very deep chain.
pub type Backtrace {
  pub readonly entry: FunctionId,
  pub readonly runs: List<Run>,
  internal readonly build: Build,
}

Backtrace is Equal

internal fn Backtrace.at(entry: FunctionId, build: Build) -> Backtrace {
  Backtrace { entry, runs: [], build }
}

// Adds the calls of the next segment inward.
internal fn Backtrace.add(edit self, path: [Exit], next: FunctionId?, times: Size) {
  claim @entry == old @entry and @build == old @build
  claim @unfolded() == (old self).unfolded() + repeated(calls_of(path, next), times)

  if path.is_empty() { return }
  calls = path.map(exit => Call { site: SiteId(exit.site), callee: callee_of(exit, next) })
  prove calls == calls_of(path, next)
  @runs.push(Run { calls, times })
}

// Goes on with the last `period` calls in a cycle, for `length` more calls. Returns false, and adds
// nothing, unless there are that many and they end in the function where they began.
internal fn Backtrace.repeat(edit self, period: Size, length: Size) -> Bool {
  require period >= 1

  spec calls = (old self).unfolded()
  claim never panics
  claim @entry == old @entry and @build == old @build
  claim result == ends_with_trip(@entry, calls, period)
  claim if result { @unfolded() == continued(calls, period, length) }

  recent = @last_calls(period + 1)
  if recent.size < period { return false }
  (before, trip) = (recent[..recent.size - period], recent[recent.size - period..])
  if (before.last()?.callee else @entry) != trip[period - 1].callee { return false }

  prove trip == calls[calls.size - period..]
  proof cycle_is_trips(trip, length)
  if length >= period { @runs.push(Run { calls: trip, times: length / period }) }
  if length % period > 0 { @runs.push(Run { calls: trip[..length % period], times: 1 }) }
  true
}

// Returns at least this many, unless the chain has fewer.
fn Backtrace.last_calls(self, count: Int) -> List<Call> {
  spec all = @unfolded()
  claim never panics
  claim min(count, all.size) <= result.size <= all.size and result == all[all.size - result.size..]

  var calls = List<Call>()
  for at, run in reverse @runs {
    invariant calls_in_runs(@runs[..at]) + calls == all

    for done in 0..run.times {
      invariant calls_in_runs(@runs[..at]) + repeated(run.calls, run.times - done) + calls == all

      if calls.size >= count { return calls }
      proof last_trip_splits(run.calls, run.times - done)
      calls = run.calls + calls
    }
  }

  calls
}

// An unexpected callee isn't in the number, but it's where the next segment starts.
inline fn callee_of(exit: Exit, next: FunctionId?) -> FunctionId {
  if exit.callee() is some(callee) { return FunctionId(callee) }
  next else panic("a cut call ends its segment")
}

// The function that was running.
pub fn Backtrace.innermost(self) -> FunctionId {
  claim result == innermost(@entry, @unfolded())

  run = @runs.last() else return @entry
  proof last_trip_splits(run.calls, run.times)
  run.calls[run.calls.size - 1].callee
}

// Goes through every call, outermost first, with recursion unfolded.
pub fn Backtrace.calls(self) -> Calls {
  claim result.remaining() == @unfolded()

  Calls { runs: @runs }
}

pub type Calls { runs: [Run], repeat: Size = 0, at: Size = 0 }
  claim if @runs.first() is some(run) { @repeat < run.times and @at < run.calls.size }

pub Calls is Iterator {
  fn next(edit self) -> Call? {
    claim never panics
    claim (old self).remaining() == if result is some(call) { [call] + @remaining() } else { [] }

    run = try @runs.first()
    call = run.calls[@at]
    @at += 1
    if @at == run.calls.size { (@at, @repeat) = (0, @repeat + 1) }
    if @repeat == run.times { (@repeat, @runs) = (0, @runs[1..]) }
    call
  }
}

// The claims above are written in terms of these definitions.

// Every call, outermost first.
internal spec fn Backtrace.unfolded(self) -> [Call] { calls_in_runs(@runs) }

internal spec fn Calls.remaining(self) -> [Call] {
  run = @runs.first() else return []
  run.calls[@at..] + repeated(run.calls, run.times - @repeat - 1) + calls_in_runs(@runs[1..])
}

spec fn calls_in_runs(runs: [Run]) -> [Call] {
  runs.flat_map(run => repeated(run.calls, run.times))
}

internal spec fn repeated(calls: [Call], times: Int) -> [Call] {
  decreases times

  claim if calls.is_empty() { result.is_empty() }
  claim every call in result { calls.has(call) }

  if times <= 0 { [] } else { calls + repeated(calls, times - 1) }
}

// A path's calls. Only its last can be unexpected, and then there's a `next`.
internal spec fn calls_of(path: [Exit], next: FunctionId?) -> [Call] {
  path.map(exit => Call {
    site: SiteId(exit.site),
    callee: if exit.callee() is some(callee) {
      FunctionId(callee)
    } else {
      next else FunctionId(0)
    },
  })
}

// The function that's running after these calls.
internal spec fn innermost(entry: FunctionId, calls: [Call]) -> FunctionId {
  calls.last()?.callee else entry
}

// Whether the last `period` calls end in the function where they began.
internal spec fn ends_with_trip(entry: FunctionId, calls: [Call], period: Int) -> Bool {
  1 <= period <= calls.size
    and innermost(entry, calls[..calls.size - period]) == innermost(entry, calls)
}

// These calls, and then `length` more that go round and round the last `period` of them.
internal spec fn continued(calls: [Call], period: Int, length: Int) -> [Call] {
  if 1 <= period <= calls.size {
    calls + cycled(calls[calls.size - period..], length)
  } else {
    calls
  }
}

internal spec fn cycled(trip: [Call], length: Int) -> [Call] {
  decreases length

  claim every call in result { trip.has(call) }

  if length <= 0 or trip.is_empty() { return [] }
  if length < trip.size { trip[..length] } else { trip + cycled(trip, length - trip.size) }
}
