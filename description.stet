// Writes a backtrace out as text, with a count in place of the calls that repeat.
import ./backtrace { Backtrace }
import ./call_graph { CallGraph, SiteId }
import ./counts { stretches_to_count }
import ./lines { EndLines, Line, is_whole, shortened }
import ./outline { Outline }

internal fn describe(chain: Backtrace, graph: CallGraph, end_lines: EndLines?) -> Text {
  var lines = lines_of(chain)
  if end_lines is some(kept) { lines = shortened(lines, kept) }

  var text = "in {graph.name(chain.innermost())}"
  for line in lines {
    match line {
      :call(site) => text.add("\n  from {graph.name(graph.caller(site))} at {graph.label(site)}")
      :count(1, times) => text.add("\n  (the line above, {times} times in all)")
      :count(period, times) => text.add("\n  (the {period} lines above, {times} times in all)")
      :left_out(count) => text.add("\n  ({count} lines left out)")
    }
  }

  text
}

fn lines_of(chain: Backtrace) -> List<Line> {
  claim is_whole(result)

  var outline = Outline.of(chain)
  var lines = List<Line>(), end = outline.sites.size
  lines.reserve(end)
  for counted in stretches_to_count(outline) {
    times = counted.trips() + outline.take_middles(counted) / counted.period
    add_calls(edit lines, outline.sites[counted.end..end])
    add_calls(edit lines, outline.sites[counted.start..][..counted.period])
    lines.push(:count(counted.period, times))
    end = counted.start
  }

  if not outline.middles.is_empty() { panic("the middle of a long run is always counted") }
  add_calls(edit lines, outline.sites[..end])
  lines
}

fn add_calls(edit lines: List<Line>, sites: [SiteId]) {
  claim lines.size == (old lines).size + sites.size and (old lines).is_prefix_of(lines)
  claim every at in (old lines).size..lines.size { lines[at] is :call(_) }

  for site in reverse sites { lines.push(:call(site)) }
}
