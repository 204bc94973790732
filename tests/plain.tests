// A slow, obvious version of the package, from numbering the paths to rounds and release tags. The
// two have to agree. It shares no code with the package, so don't change it unless the codes
// change.
import callchain { Call, DecodeError, FunctionId, Run, SiteId }
import graph
import leb128
import xxh

// A direct site has one callee. An indirect one lists those that it expects, in any order.
pub data Site { caller: Int, callees: List<Int>, is_indirect: Bool, label: Text }

pub data Source {
  names: List<Text>,
  sites: List<Site>,
  entries: List<Int>,
  max_paths: Int,
  release: Int? = none,
}

data Edge { site: Int, callee: Int? }
data Exit { site: Int, callee: Int?, addend: Int, is_cut: Bool }
data Node { path_count: Int, exits: List<Exit> }

fn Exit.continues_in(self) -> Int? {
  if @is_cut { none } else { @callee }
}

pub type Plan { source: Source, nodes: List<Node>, seed: Int }

pub fn Plan.new(source: Source) -> Plan {
  var edges = List.filled(source.names.size, List<Edge>())
  for id, site in source.sites {
    edit leaving = edges[site.caller]
    for callee in Set.of(site.callees).keys().sorted() { leaving.push(Edge { site: id, callee }) }
    if site.is_indirect { leaving.push(Edge { site: id, callee: none }) }
  }

  calls = graph.Graph.of_lists(edges.map(leaving => leaving.filter_map(edge => edge.callee)))
  var nodes = List.filled(edges.size, Node { path_count: 0, exits: [] })
  for function in calls.postorder(source.entries + List.filled_by(edges.size, each => each)) {
    nodes[function] = number_exits(edges[function], nodes, source.max_paths)
  }

  Plan { source, seed: seed_of(source, nodes), nodes }
}

fn paths_below(edge: Edge, nodes: [Node]) -> Int {
  if edge.callee is some(callee) { nodes[callee].path_count } else { 0 }
}

fn number_exits(edges: [Edge], nodes: [Node], max_paths: Int) -> Node {
  needed = 1 + edges.sum(edge => i128(max(paths_below(edge, nodes), 1)))
  widest = if needed <= max_paths { max_paths } else { max(max_paths.isqrt() / edges.size, 1) }
  var exits = List<Exit>(), next = 1
  for edge in edges {
    below = paths_below(edge, nodes)
    is_cut = below == 0 or below > widest
    exits.push(Exit { site: edge.site, callee: edge.callee, addend: next, is_cut })
    next += if is_cut { 1 } else { below }
  }

  Node { path_count: next, exits }
}

fn seed_of(source: Source, nodes: [Node]) -> Int {
  var bytes: List<u8> = [2]
  for texts in [source.names, source.sites.map(site => site.label)] {
    leb128.put(edit bytes, u64(texts.size))
    for text in texts {
      leb128.put(edit bytes, u64(text.size))
      bytes.extend(text)
    }
  }

  for node in nodes {
    leb128.put(edit bytes, u64(node.exits.size))
    for exit in node.exits {
      for field in [exit.site, exit.callee else -1, exit.addend, Int(exit.is_cut)] {
        leb128.put_signed(edit bytes, field)
      }
    }
  }

  for entry in source.entries { leb128.put(edit bytes, u64(entry)) }
  Int(xxh.xxh64(bytes, u64(source.release else 0)) >> 49)
}

fn Node.exit_owning(self, number: Int) -> Int { @exits.count(exit => exit.addend <= number) - 1 }

fn Plan.path(self, start: Int, number: Int) -> List<Exit> {
  var path = List<Exit>(), function = start, left = number
  while left > 0 {
    exit = @nodes[function].exits[@nodes[function].exit_owning(left)]
    path.push(exit)
    left -= exit.addend
    function = exit.continues_in() else break
  }

  path
}

// A path from `start`, taken some times in a row. It ends with a call to `next`, unless it's the
// last of its chain.
pub data Segment { start: Int, number: Int, next: Int?, times: Int = 1 }

// Returns the segments that these calls make, with each run of equal ones folded into one.
pub fn Plan.segments(self, entry: Int, calls: [Call]) -> List<Segment> {
  var segments = List<Segment>(), start = entry, number = 0
  for call in calls {
    (site, callee) = (Int(call.site), Int(call.callee))
    exit = @nodes[@source.sites[site].caller].exits.first_where(exit => {
      exit.site == site and (exit.callee else callee) == callee
    }) else panic("a direct call has one callee")

    number += exit.addend
    if not exit.is_cut { continue }

    segment = Segment { start, number, next: callee }
    if segments.last() is some(last) and segment == Segment { ..last, times: 1 } {
      segments[segments.size - 1].times += 1
    } else {
      segments.push(segment)
    }

    (start, number) = (callee, 0)
  }

  segments + [Segment { start, number, next: none }]
}

// A repeat goes round the last `period` calls for `length` more.
pub data Repeat { start: Int, period: Int, length: Int }
pub type Piece = segment(Segment) | repeat(Repeat)

fn Plan.call_count(self, segments: [Segment]) -> Int {
  segments.sum(segment => @path(segment.start, segment.number).size * segment.times)
}

// Once a round of up to 100 calls has made its first trip, a repeat takes it to its end.
pub fn Plan.pieces(self, segments: [Segment]) -> List<Piece> {
  var pieces = List<Piece>(), done = 0
  for round in stretches_in(segments).sorted_by(round => round.start + round.period) {
    period = @call_count(segments[round.start..][..round.period])
    if period > 100 or round.end <= done { continue }
    while done < round.start + round.period {
      pieces.push(:segment(segments[done]))
      done += 1
    }

    length = @call_count(segments[done..round.end])
    pieces.push(:repeat(Repeat { start: segments[done].start, period, length }))
    done = round.end
  }

  pieces + segments[done..].map(segment => Piece.segment(segment))
}

// At least the last 100, if there are that many.
fn last_calls(runs: [Run]) -> List<Call> {
  runs.last_items(100).flat_map(run => run.calls.repeat(min(run.times, 100)))
}

pub fn Plan.runs(self, pieces: [Piece]) -> List<Run> {
  var runs = List<Run>()
  for piece in pieces {
    match piece {
      :segment(segment) => {
        calls = @path(segment.start, segment.number).map(exit => {
          callee = exit.callee else segment.next else panic("a cut call ends its segment")
          Call { site: SiteId(exit.site), callee: FunctionId(callee) }
        })

        if not calls.is_empty() { runs.push(Run { calls, times: segment.times }) }
      }
      :repeat(Repeat { period, length, .. }) => {
        trip = copy last_calls(runs).last_items(period)
        if length >= period { runs.push(Run { calls: trip, times: length / period }) }
        if length % period > 0 { runs.push(Run { calls: trip[..length % period], times: 1 }) }
      }
    }
  }

  runs
}

pub fn entry_of(pieces: [Piece]) -> Int {
  :segment(first) = pieces[0] else panic("a chain begins with a segment")
  first.start
}

pub fn Plan.describe(self, pieces: [Piece]) -> Text {
  runs = @runs(pieces)
  innermost = if runs.last()?.calls.last() is some(call) {
    Int(call.callee)
  } else {
    entry_of(pieces)
  }

  var text = "in {@source.names[innermost]}"
  for run in reverse runs {
    for call in reverse run.calls {
      site = @source.sites[Int(call.site)]
      text.add("\n  from {@source.names[site.caller]} at {site.label}")
    }

    if run.times > 1 {
      lines = if run.calls.size == 1 { "line" } else { "{run.calls.size} lines" }
      text.add("\n  (the {lines} above, {run.times} times in all)")
    }
  }

  text
}

fn width_of(options: Int) -> Int { (options - 1).bit_width() }

fn put_bits(edit bits: List<Bool>, number: Int, width: Int) {
  for place in reverse 0..width { bits.push((number >> place) & 1 == 1) }
}

fn number_in(bits: [Bool]) -> Int {
  var number = 0
  for bit in bits { number = 2 * number + Int(bit) }
  number
}

fn Node.turn_count(self) -> Int { @exits.size + 1 }
fn Node.may_use_turns(self) -> Bool { width_of(@path_count) > 1 + width_of(@turn_count()) }

fn Plan.turns_of(self, start: Int, path: [Exit]) -> List<Bool> {
  var bits = List<Bool>(), function = start
  for exit in path {
    node = @nodes[function]
    put_bits(edit bits, 1 + node.exit_owning(exit.addend), width_of(node.turn_count()))
    function = exit.continues_in() else return bits
  }

  put_bits(edit bits, 0, width_of(@nodes[function].turn_count()))
  bits
}

fn put_count(edit bits: List<Bool>, count: Int) {
  put_bits(edit bits, 0, count.bit_width() - 1)
  put_bits(edit bits, count, count.bit_width())
}

fn Plan.put_segment(self, edit bits: List<Bool>, segment: Segment) {
  (node, path) = (@nodes[segment.start], @path(segment.start, segment.number))
  turns = @turns_of(segment.start, path)
  has_turns = node.may_use_turns() and turns.size < width_of(node.path_count)
  if node.may_use_turns() { bits.push(has_turns) }
  if has_turns {
    bits.extend(turns)
  } else {
    put_bits(edit bits, segment.number, width_of(node.path_count))
  }

  next = segment.next else return
  if path[path.size - 1].callee is none { put_bits(edit bits, next, width_of(@nodes.size)) }
  if next == segment.start { put_count(edit bits, segment.times) }
}

pub fn Plan.pack(self, pieces: [Piece]) -> List<Bool> {
  var bits = List<Bool>()
  entry = @source.entries.find(entry_of(pieces)) else panic("a chain begins at an entry")
  put_bits(edit bits, entry, width_of(@source.entries.size))
  for piece in pieces {
    match piece {
      :segment(segment) => {
        @put_segment(edit bits, segment)
        if segment.number == 0 { put_count(edit bits, 1) }
      }
      :repeat(Repeat { start, period, length }) => {
        @put_segment(edit bits, Segment { start, number: 0, next: none })
        put_count(edit bits, period + 1)
        put_count(edit bits, length.bit_width())
        put_bits(edit bits, length, length.bit_width())
      }
    }
  }

  bits
}

// How many characters an entry, its segments and a check would take alone, with no repeats or tag.
pub fn Plan.bare_size(self, segments: [Segment]) -> Int {
  var bits = List<Bool>()
  for segment in segments { @put_segment(edit bits, segment) }
  (width_of(@source.entries.size) + bits.size).ceil_div(5) + 3
}

pub data Stretch { start: Int, end: Int, period: Int }

// Every stretch of eight or more trips of up to 100 items, with its shortest period.
pub fn stretches_in<T: Equal>(items: [T]) -> List<Stretch> {
  var found = List<Stretch>()
  for period in 1..=min(100, items.size / 8) {
    var start = 0
    for end in period..=items.size {
      if end < items.size and items[end] == items[end - period] { continue }
      if end - start >= 8 * period
          and not found.any(other => (other.start, other.end) == (start, end)) {
        found.push(Stretch { start, end, period })
      }

      start = end - period + 1
    }
  }

  found
}

type Reader { rest: [Bool] }

fn Reader.number(edit self, width: Int) -> Int {
  if width > @rest.size { fail DecodeError.no_match }
  number = number_in(@rest[..width])
  @rest = @rest[width..]
  number
}

fn Reader.choice(edit self, options: Int) -> Int {
  choice = @number(width_of(options))
  if choice >= options { fail DecodeError.no_match }
  choice
}

fn Reader.path_number(edit self, nodes: [Node], start: Int) -> Int {
  has_turns = nodes[start].may_use_turns() and @number(1) == 1
  if not has_turns { return @choice(nodes[start].path_count) }

  var number = 0, function = start
  loop {
    turn = @choice(nodes[function].turn_count())
    if turn == 0 { return number }
    exit = nodes[function].exits[turn - 1]
    number += exit.addend
    function = exit.continues_in() else return number
  }
}

fn Reader.count(edit self) -> Int {
  zeros = @rest.first_items(56).find(true) else fail DecodeError.no_match
  @rest = @rest[zeros..]
  @number(zeros + 1)
}

// Returns none if the chain ends here.
fn Reader.repeat(edit self, start: Int) -> Repeat? {
  period = @count() - 1
  if period == 0 { return none }
  width = @count()
  if period > 100 or width > 56 or @rest.first() != true { fail DecodeError.no_match }
  Repeat { start, period, length: @number(width) }
}

// Takes the bits that a code spells, without its check.
pub fn Plan.unpack(self, bits: [Bool]) -> List<Piece> fails DecodeError {
  var reader = Reader { rest: bits }, pieces = List<Piece>()
  var start = @source.entries[reader.choice(@source.entries.size)]
  loop {
    number = reader.path_number(@nodes, start)
    if number == 0 and reader.repeat(start) is some(repeat) {
      trip = copy last_calls(@runs(pieces)).last_items(repeat.period)
      if trip.size < repeat.period or @source.sites[Int(trip[0].site)].caller != start {
        fail DecodeError.no_match
      }

      pieces.push(:repeat(repeat))
      start = Int(trip[(repeat.length - 1) % repeat.period].callee)
      continue
    }

    path = @path(start, number)
    cut = path.last_items(1).first_where(exit => exit.is_cut) else {
      if reader.rest.size >= 10 or reader.rest.has(true) { fail DecodeError.no_match }
      return pieces + [Piece.segment(Segment { start, number, next: none })]
    }

    next = cut.callee else reader.choice(@nodes.size)
    times = if next == start { reader.count() } else { 1 }
    pieces.push(:segment(Segment { start, number, next, times }))
    start = next
  }
}

// With the check's 15 bits, they fill an even number of characters.
pub fn padded(bits: List<Bool>) -> List<Bool> {
  bits + List.filled((bits.size + 15).round_up(10) - 15 - bits.size, false)
}

// Tries each of the release's 103 tags.
fn tagged(bits: List<Bool>, release: Int) -> List<Bool> {
  before = remainder_after(1, bits)
  for check in 0..103 {
    var tag = List<Bool>()
    put_bits(edit tag, 103 * release + check, 20)
    if remainder_after(before, tag) == 1 { return bits + tag }
  }

  panic("one tag gives each remainder")
}

fn remainder_after(start: Int, bits: [Bool]) -> Int {
  var remainder = start
  for bit in bits { remainder = (2 * remainder + Int(bit)) % 103 }
  remainder
}

pub fn Plan.spell(self, payload: List<Bool>) -> Text {
  var bits = padded(payload), remainder = @seed
  for bit in bits {
    remainder = (remainder << 1) ^ (Int(bit) << 15)
    if remainder >> 15 == 1 { remainder ^= 0xc599 }
  }

  put_bits(edit bits, remainder, 15)
  if @source.release is some(release) { bits = tagged(bits, release) }
  var code = ""
  for at in 0..bits.size / 5 {
    if at > 0 and at % 4 == 0 { code.push('-') }
    code.push("0123456789ABCDEFGHJKMNPQRSTVWXYZ"[number_in(bits[at * 5..(at + 1) * 5])])
  }

  code
}
