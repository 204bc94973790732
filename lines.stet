// A description's lines, and which of them are left out to show just its ends.
import ./call_graph { SiteId }

// How many lines to keep at each end of a description, besides its first.
pub type EndLines = Int where it >= 1

// A line after the first. It's one line even if a name or a label has a line break in it.
internal type Line = call(SiteId) | count(period: Size, times: i128) | left_out(Size)

// A count this large may be a runaway recursion, so it's never left out.
const large_count = 10

// Puts a note in place of each stretch of lines that needn't stay.
internal fn shortened(whole: [Line], kept: EndLines) -> List<Line> {
  proved require is_whole(whole)

  claim never panics

  // Putting back what each note counts gives the whole list, and just the right lines are left out.
  claim span(result) == whole.size
  claim every at, line in result { is_shown_at(line, span(result[..at]), whole, kept) }

  // No count of ten or more is lost, and each count is directly below all of its own lines.
  claim result.filter(is_ten_or_more) == whole.filter(is_ten_or_more)
  claim every at in 0..result.size { ends_with_own_lines(result[..at + 1], whole) }

  stays = lines_that_stay(whole, kept)
  var shown = List<Line>(), done: Size = 0
  spec var unbroken = 0  // How many lines in a row have stayed, up to `done`.
  for at, line in whole {
    invariant done <= at and span(shown) == done and (done == 0 or stays[done - 1])
    invariant every skipped in done..at { not stays[skipped] }
    invariant every place, earlier in shown {
      is_shown_at(earlier, span(shown[..place]), whole, kept)
    }

    invariant shown.filter(is_ten_or_more) == whole[..at].filter(is_ten_or_more)

    // A count's lines all stay with it, so they're among the unbroken ones.
    invariant unbroken == done or (0 <= unbroken < done and not stays[done - unbroken - 1])
    invariant ends_as_in(shown, whole, unbroken)

    if not stays[at] { continue }

    // A note has to stand for two lines or more.
    if at > done {
      shown.push(if at - done == 1 { whole[done] } else { :left_out(at - done) })
    }

    prove if at - done == 1 { whole[done] is :call(_) }
    shown.push(line)
    spec unbroken = if at > done { 1 } else { unbroken + 1 }
    prove ends_as_in(shown, whole, unbroken)
    prove ends_with_own_lines(shown, whole)
    done = at + 1
  }

  shown
}

fn lines_that_stay(whole: [Line], kept: EndLines) -> List<Bool> {
  proved require is_whole(whole)

  claim never panics
  claim result.size == whole.size
  claim every at, stays in result { stays == must_stay(whole, kept, at) }

  var stays = List.filled_by(whole.size, at => at < kept or at >= whole.size - kept)
  for at, line in whole {
    :count(period, times) = line else continue
    if times >= large_count or at - period < kept or at >= whole.size - kept {
      stays[at - period..at + 1].fill(true)
    }
  }

  stays
}

// The claims above are written in terms of these definitions.

// Whether nothing has been left out, and each count is below as many calls as it says.
internal spec fn is_whole(lines: [Line]) -> Bool {
  every at, line in lines {
    match line {
      :call(_) => true
      :count(period, _) => 1 <= period <= at
        and every above in at - period..at { lines[above] is :call(_) }
      :left_out(_) => false
    }
  }
}

spec fn is_ten_or_more(line: Line) -> Bool { line is :count(_, times) and times >= 10 }

// Whether any line from `first` to `last` is among the `kept` at either end.
spec fn reaches_an_end(whole: [Line], kept: Int, first: Int, last: Int) -> Bool {
  first < kept or last >= whole.size - kept
}

spec fn must_stay(whole: [Line], kept: Int, at: Int) -> Bool {
  reaches_an_end(whole, kept, at, at)
    or any count in 0..whole.size { is_kept_by(whole, kept, at, count) }
}

// Whether a line is the one at `count` or among those that it counts, and they all stay.
spec fn is_kept_by(whole: [Line], kept: Int, at: Int, count: Int) -> Bool {
  whole.get(count) is some(:count(period, _))
    and count - period <= at <= count
    and (is_ten_or_more(whole[count]) or reaches_an_end(whole, kept, count - period, count))
}

// How many of the whole list's lines these stand for.
spec fn span(shown: [Line]) -> Int {
  shown.sum(line => if line is :left_out(count) { Int(count) } else { 1 })
}

// Whether it's the right line to show for the whole list's lines from `at` on.
spec fn is_shown_at(line: Line, at: Int, whole: [Line], kept: Int) -> Bool {
  if line is :left_out(count) {
    count >= 2 and is_gap(whole, kept, at, at + count)
  } else {
    whole.get(at) == line and (must_stay(whole, kept, at) or is_gap(whole, kept, at, at + 1))
  }
}

// Whether none of these lines has to stay, and those on both sides do.
spec fn is_gap(whole: [Line], kept: Int, start: Int, end: Int) -> Bool {
  must_stay(whole, kept, start - 1)
    and must_stay(whole, kept, end)
    and every at in start..end { not must_stay(whole, kept, at) }
}

// If the last line is a count, whether the lines above it are those above it in the whole list.
spec fn ends_with_own_lines(shown: [Line], whole: [Line]) -> Bool {
  some(:count(period, _)) = shown.last() else return true
  ends_as_in(shown, whole, period + 1)
}

// Whether the last `size` lines are the ones that the whole list has there.
spec fn ends_as_in(shown: [Line], whole: [Line], size: Int) -> Bool {
  size <= shown.size and every at in shown.size - size..shown.size {
    whole.get(at + span(shown) - shown.size) == shown[at]
  }
}
