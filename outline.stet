// Lays out a chain's calls one by one, so that a description can look for those that repeat.
//
// A backtrace's runs follow its segments, which can begin in the middle of a trip or before the
// first, so they aren't the counts to show. A line shows only a call's site, so that's all that's
// kept of it.
import ./backtrace { Backtrace }
import ./call_graph { SiteId }
import ./rounds { Stretch, max_round_calls }

// Each list is outermost first. A chain may be of any depth, so `sites` has only the two ends of a
// long run. `runs` says where in `sites` the runs that repeat are.
internal type Outline {
  internal readonly sites: List<SiteId> = [],
  internal readonly runs: List<Stretch> = [],
  internal readonly middles: List<Middle> = [],
}

// How many calls come between a long run's two ends, which meet at `at`. A description always adds
// them to the run's count. A forged code can stand for more calls than an Int holds.
internal data Middle { at: Size, calls: i128 }

internal fn Outline.of(chain: Backtrace) -> Outline {
  var outline = Outline {}
  outline.sites.reserve(64)  // Few chains are longer.
  for run in chain.runs {
    // Two different repeats overlap by less than a trip of each. So with this many trips at each
    // end, whichever way the ends are counted, the middle is in the run's own count.
    (start, period) = (outline.sites.size, run.calls.size)
    margin = 4 + max_round_calls / period
    kept = min(run.times, 2 * margin)
    for _ in 0..kept {
      for call in run.calls { outline.sites.push(call.site) }
    }

    if kept > 1 {
      outline.runs.push(Stretch { start, end: outline.sites.size, period })
    }

    if kept < run.times {
      calls = i128(run.times - kept) * period
      outline.middles.push(Middle { at: start + margin * period, calls })
    }
  }

  outline
}

// Removes the middles that are inside a stretch, and returns how many calls they have. Ask for the
// innermost stretch first.
internal fn Outline.take_middles(edit self, counted: Stretch) -> i128 {
  var calls: i128 = 0
  while @middles.last() is some(last) and counted.start < last.at < counted.end {
    calls += last.calls
    @middles.pop()
  }

  calls
}
