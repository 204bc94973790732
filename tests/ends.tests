// Descriptions that show just their ends.
import callchain { CallGraph, EndLines, Plan, Release, SiteId }
import ./blocks { blocks_in }
import ./helpers { archive_of, encoder_after }
import ./slips { slips_of }
import ./walk { sites_of, walk_plan }

// Each function calls the next, f0 at s0 and so on. The sites in `broken` have a line break.
fn corridor(size: Size = 10, release: Release? = none, broken: [Int] = []) -> Plan {
  var graph = CallGraph.new()
  functions = List.filled_by(size, at => graph.add_function("f{at}"))
  for at in 0..size - 1 {
    label = if broken.has(at) { "s\n{at}" } else { "s{at}" }
    _ = graph.add_call(functions[at], functions[at + 1], label)
  }

  Plan.new(graph, [functions[0]], release: release)
}

fn code_in(plan: Plan, function: Size) -> Text {
  plan.code(encoder_after(plan, List.filled_by(function, at => SiteId(at))))
}

fn described_in(plan: Plan, function: Size, end_lines: EndLines? = none) -> Text {
  plan.describe(plan.decode(code_in(plan, function)), end_lines)
}

test "a note stands for the lines between the ends" {
  expect described_in(corridor(), 9, end_lines: 2) == """
    in f9
      from f8 at s8
      from f7 at s7
      (5 lines left out)
      from f1 at s1
      from f0 at s0
    """
  expect described_in(corridor(), 9, end_lines: 1)
    == "in f9\n  from f8 at s8\n  (7 lines left out)\n  from f0 at s0"
  expect described_in(corridor(), 9, end_lines: 3).contains("s6\n  (3 lines left out)\n  from f2")
}

test "nothing is left out if the ends meet, or are one line apart" {
  whole = described_in(corridor(), 9)
  expect whole.lines().size == 10
  expect described_in(corridor(), 9, end_lines: each(4, 5, Int.max_value())) == whole
  expect described_in(corridor(), 0, end_lines: 1) == "in f0"
}

test "two lines are worth a note" {
  expect described_in(corridor(), 8, end_lines: 3)
    == described_in(corridor(), 8).replace("from f4 at s4\n  from f3 at s3", "(2 lines left out)")
}

test "at least one line is kept at each end" {
  expect EndLines.of(1) is not none
  expect EndLines.of(each(0, -1, Int.min_value())) is none
}

test "a line break in a label doesn't make another line" {
  expect described_in(corridor(broken: [8, 4]), 9, end_lines: 2)
    == described_in(corridor(), 9, end_lines: 2).replace("s8", "s\n8")
}

test "a recursion with no pattern is shortened too" {
  var graph = CallGraph.new()
  (main, walk) = (graph.add_function("main"), graph.add_function("walk"))
  m = graph.add_call(main, walk, "m")
  a = graph.add_call(walk, walk, "a")
  b = graph.add_call(walk, walk, "b")
  c = graph.add_call(walk, walk, "c")
  plan = Plan.new(graph, [main])
  chain = plan.backtrace(encoder_after(plan, [m, a, b, c, a, c, b]))
  expect plan.describe(chain, end_lines: 2) == """
    in walk
      from walk at b
      from walk at c
      (3 lines left out)
      from walk at a
      from main at m
    """
}

test "a corridor of 100,000 functions takes eight lines" {
  set_time_limit(120s)
  text = described_in(corridor(100_000), 99_999, end_lines: 3)
  expect text.lines().size == 8 and text.lines()[4] == "  (99993 lines left out)"
}

fn walk_ends(sites: [SiteId], end_lines: EndLines? = none) -> Text {
  plan = walk_plan()
  plan.describe(plan.backtrace(encoder_after(plan, sites)), end_lines)
}

test "a runaway recursion is shown with its count" {
  set_time_limit(120s)
  sites = sites_of(
    each(
      "mrr" + "llr".repeat(1_000_000),
      "m" + "l".repeat(500) + "rlr",
      "m" + "lrlrr".repeat(1_000),
    )
  )

  expect walk_ends(sites, end_lines: 2) == walk_ends(sites)
}

test "a count of ten stays between two notes, and one of nine is left out" {
  expect walk_ends(sites_of("mrlr" + "l".repeat(10) + "rlr"), end_lines: 1) == """
    in walk
      from walk at r
      (2 lines left out)
      from walk at l
      (the line above, 10 times in all)
      (3 lines left out)
      from main at m
    """
  expect walk_ends(sites_of("mrlr" + "l".repeat(9) + "rlr"), end_lines: 1)
    == "in walk\n  from walk at r\n  (7 lines left out)\n  from main at m"
}

test "each stretch around two large counts has its own note" {
  sites = sites_of("mrlr" + "l".repeat(10) + "rlrl" + "r".repeat(12) + "lrl")
  expect walk_ends(sites, end_lines: 1) == """
    in walk
      from walk at l
      (2 lines left out)
      from walk at r
      (the line above, 12 times in all)
      (4 lines left out)
      from walk at l
      (the line above, 10 times in all)
      (3 lines left out)
      from main at m
    """
}

test "one line between two large counts stays" {
  sites = sites_of("mrlr" + "l".repeat(10) + "r" + "l".repeat(12) + "rlr")
  expect walk_ends(sites, end_lines: 1) == """
    in walk
      from walk at r
      (2 lines left out)
      from walk at l
      (the line above, 12 times in all)
      from walk at r
      from walk at l
      (the line above, 10 times in all)
      (3 lines left out)
      from main at m
    """
}

test "seven trips are listed and so left out, and eight are counted and stay" {
  (seven, eight) = (sites_of("m" + "lr".repeat(7)), sites_of("m" + "lr".repeat(8)))
  expect walk_ends(seven).lines().size == 16 and not walk_ends(seven).contains("times in all")
  expect walk_ends(seven, end_lines: 1)
    == "in walk\n  from walk at r\n  (13 lines left out)\n  from main at m"
  expect walk_ends(eight, end_lines: 1) == walk_ends(eight)
  expect walk_ends(eight) == """
    in walk
      from walk at r
      from walk at l
      (the 2 lines above, 8 times in all)
      from main at m
    """
}

test "a small count and its lines all stay if any of them is at an end" {
  expect walk_ends(sites_of("mlllrlrl"), end_lines: 2) == """
    in walk
      from walk at l
      from walk at r
      (2 lines left out)
      from walk at l
      (the line above, 3 times in all)
      from main at m
    """
  expect walk_ends(sites_of("mrlrlll"), end_lines: 1) == """
    in walk
      from walk at l
      (the line above, 3 times in all)
      (3 lines left out)
      from main at m
    """
}

test "a plan and an archive both show an interpreter's runaway recursion" {
  var graph = CallGraph.new()
  [main, run, load, eval, apply, report, log] = [
    "main", "run", "load", "eval", "apply", "report", "log",
  ].map(name => graph.add_function(name)) else return
  before = [
    graph.add_call(main, run, "main:3"),
    graph.add_call(run, load, "run:8"),
    graph.add_call(load, eval, "load:5"),
  ]

  trip = [graph.add_call(eval, apply, "eval:20"), graph.add_call(apply, eval, "apply:7")]
  after = [graph.add_call(eval, report, "eval:2"), graph.add_call(report, log, "report:4")]
  plan = Plan.new(graph, [main], release: 7)
  code = plan.code(encoder_after(plan, before + trip.repeat(50_000) + after))
  chain = plan.decode(code)
  expect plan.describe(chain).lines().size == 9
  expect plan.describe(chain, end_lines: 2) == plan.describe(chain)
  expect plan.describe(chain, end_lines: 1) == """
    in log
      from report at report:4
      from eval at eval:2
      from apply at apply:7
      from eval at eval:20
      (the 2 lines above, 50000 times in all)
      (2 lines left out)
      from main at main:3
    """
  expect archive_of([plan]).expand(code, end_lines: 1).description
    == plan.describe(chain, end_lines: 1)
}

test "an archive shortens the description, and gives the whole backtrace" {
  plan = corridor(release: 7)
  code = code_in(plan, 9)
  found = archive_of([plan]).expand(code, end_lines: 2)
  expect found.release == 7
  expect found.backtrace == plan.decode(code) and found.backtrace.calls().count() == 9
  expect found.description == described_in(corridor(), 9, end_lines: 2)
}

test "an archive that's asked for the ends fails in the same ways" {
  plan = corridor(release: 7)
  (archive, code) = (archive_of([plan]), code_in(plan, 9))
  for heard in slips_of(code) { expect archive.expand(heard, end_lines: 2) fails :misheard }
  expect archive.expand(code + "U", end_lines: 2) fails :bad_character('U')
  expect archive.expand(code_in(corridor(release: 8), 9), end_lines: 2) fails :unknown_release(8)
  expect archive.expand(code_in(corridor(11, release: 7), 9), end_lines: 2) fails :another_build(7)
}

// The plain version, for a description whose names and labels have no line breaks.
fn plain_ends(whole: Str, kept: Int) -> Text {
  lines = whole.lines()
  var shown: List<Text> = [lines[0]], hidden = List<Text>(), at = 1
  for block in blocks_in(whole)[1..] {
    end = at + block.lines.size + Int(block.times > 1)
    if block.times >= 10 or at <= kept or end > lines.size - kept {
      if hidden.size >= 2 { hidden = ["  ({hidden.size} lines left out)"] }
      shown.append(hidden.take())
      for line in lines[at..end] { shown.push(line) }
    } else {
      for line in lines[at..end] { hidden.push(line) }
    }

    at = end
  }

  shown.join("\n")
}

// Some turns, and how many times to make them.
type Turn = l | r
data Burst { turns: List<Turn>, trips: Int } where turns.size <= 6, 1 <= trips <= 12
type Bursts = List<Burst> where it.size <= 5

fn sites_in(bursts: Bursts) -> List<SiteId> {
  turns = bursts.flat_map(burst => burst.turns.repeat(burst.trips))
  sites_of("m" + turns.map(turn => turn.name).join(""))
}

test "any description's ends are the plain version's, whatever its names are" (bursts: Bursts) {
  suffix = each("", "\n", "\r\n\u{e9}", "\n  from walk at l", "\n  (2 lines left out)")
  (marked, plan) = (walk_plan(suffix: "#"), walk_plan(suffix: suffix))
  sites = sites_in(bursts)
  whole = marked.describe(marked.backtrace(encoder_after(marked, sites)))
  chain = plan.backtrace(encoder_after(plan, sites))
  for kept in 1..=whole.lines().size {
    expect plan.describe(chain, kept) == plain_ends(whole, kept).replace("#", suffix)
  }
}

// How many lines it stands for, if it's a note.
fn left_out_by(line: Str) -> Int? {
  line.strip_prefix("  (")?.strip_suffix(" lines left out)")?.to_int()
}

test "no large count is lost, no count loses a line, and the rest can be put back" (
  bursts: Bursts,
) {
  whole = walk_ends(sites_in(bursts))
  (lines, blocks) = (whole.lines(), blocks_in(whole))
  for kept in 1..=lines.size {
    ends = walk_ends(sites_in(bursts), kept)
    counts = blocks_in(ends).filter(block => block.times > 1)
    expect counts.all(count => blocks.has(count))
    expect counts.filter(count => count.times >= 10) == blocks.filter(block => block.times >= 10)

    var at = 0
    for line in ends.lines() {
      expect left_out_by(line) is not none or line == lines[at]
      at += left_out_by(line) else 1
    }

    expect at == lines.size
  }
}
