// Chains that have any rounds, with any calls around them, in programs that are full of cycles.
import callchain { Call, Encoder, FunctionId, Plan, SiteId }
import random
import ./blocks { blocks_in, unfolded }
import ./helpers { characters_in }
import ./plain { Repeat, Segment, Site, Source }
import ./sources { expect_same_reading, plan_of }

// Function 0 is the entry, and each function calls the next, in a ring.
fn any_knot(edit rng: random.Rng) -> Source {
  size = 1 + rng.below([3, 8, 40][rng.below(3)])
  ring = List.filled_by(size, caller => (caller, (caller + 1) % size))
  calls = ring + List.filled_by(rng.below(2 * size + 1), _ => (rng.below(size), rng.below(size)))
  sites = List.filled_by(calls.size, id => {
    (caller, callee) = calls[id]
    Site { caller, callees: [callee], is_indirect: rng.below(4) == 0, label: "{id}" }
  })

  tight = 2 + 2 * sites.size
  max_paths = [tight, Int.max_value()][rng.below(2)]
  Source { names: List.filled(size, "f"), sites, entries: [0], max_paths }
}

fn running_after(calls: [Call]) -> FunctionId { calls.last()?.callee else FunctionId(0) }

// A function that calls itself often does so several times.
fn wander(source: Source, from: FunctionId, count: Int, edit rng: random.Rng) -> List<Call> {
  var calls = List<Call>(), running = Int(from)
  while calls.size < count {
    ids = List
      .filled_by(source.sites.size, id => id)
      .filter(id => source.sites[id].caller == running)
    id = ids[rng.below(ids.size)]
    site = source.sites[id]
    callee = if site.is_indirect { rng.below(source.names.size) } else { site.callees[0] }
    times = if callee == running and rng.below(4) == 0 { 1 + rng.below(14) } else { 1 }
    calls.grow_by(times, Call { site: SiteId(id), callee: FunctionId(callee) })
    running = callee
  }

  copy calls[..count]
}

// It's empty if the calls never happened to come back.
fn any_round(source: Source, from: FunctionId, edit rng: random.Rng) -> List<Call> {
  calls = wander(source, from, [3, 12, 100][rng.below(3)], edit rng)
  copy calls[..(calls.find_last_where(call => call.callee == from) else -1) + 1]
}

// Adds some calls and a round, either of which may be left out. Its last trip may be unfinished.
fn add_any(edit calls: List<Call>, source: Source, edit rng: random.Rng) {
  calls.extend(wander(source, running_after(calls), [0, 2, 60][rng.below(3)], edit rng))
  round = any_round(source, running_after(calls), edit rng)
  calls.extend(round.repeat([0, 2, 7, 8, 9, 10, 30][rng.below(7)]))
  if rng.below(2) == 0 { calls.extend(round[..rng.below(round.size + 1)]) }
}

data Sample { source: Source, plan: Plan, before: List<Call>, round: List<Call>, after: List<Call> }

fn Sample.new(seed: u32) -> Sample {
  var rng = random.new(seed), calls = List<Call>()
  source = any_knot(edit rng)
  add_any(edit calls, source, edit rng)
  before = copy calls
  round = any_round(source, running_after(before), edit rng)
  add_any(edit calls, source, edit rng)
  Sample { plan: plan_of(source), source, round, after: copy calls[before.size..], before }
}

fn Sample.calls(self, trips: Int) -> List<Call> { @before + @round.repeat(trips) + @after }

fn Sample.encoder(self, trips: Int) -> Encoder {
  var encoder = @plan.encoder(FunctionId(0))
  for call in @calls(trips) { encoder.enter(@plan.step_to(call.site, call.callee)) }
  encoder
}

fn Sample.characters(self, trips: Int) -> Int {
  code = @plan.code(@encoder(trips))
  expect @plan.decode(code).calls().list() == @calls(trips)
  expect @plan.decode(code) == @plan.backtrace(@encoder(trips))
  characters_in(code)
}

fn lines_of(calls: [Call]) -> List<Text> {
  calls.reversed().map(call => "  from f at {Int(call.site)}")
}

// Whether this many of its ten trips also fit another round, whose last trip needn't be finished.
fn Sample.shares_trips(self, trips: Int) -> Bool {
  (sites, start) = (@calls(10).map(call => call.site), @before.size)
  end = start + 10 * @round.size
  own_periods = plain.stretches_in(sites[start..end]).map(stretch => stretch.period)
  others = plain.stretches_in(sites).filter(stretch => not own_periods.has(stretch.period))
  others.any(other => min(other.end, end) - max(other.start, start) >= trips * @round.size)
}

fn Sample.is_inside_another(self) -> Bool { @shares_trips(10) }

test "more trips add little to a code, whatever the round and its neighbors are" (seed: u32) {
  set_time_limit(120s)
  sample = Sample.new(seed)
  if sample.is_inside_another() { return }
  expect sample.characters(200) <= sample.characters(10) + 6
}

test "no code is over two characters longer than its bare segments" (seed: u32, trips: u8) {
  set_time_limit(120s)
  (sample, few) = (Sample.new(seed), Int(trips) % 13)
  slow = plain.Plan.new(sample.source)
  segments = slow.segments(0, sample.calls(few))
  expect sample.characters(few) <= slow.bare_size(segments) + 2
  expect sample.plan.code(sample.encoder(few)) == slow.spell(slow.pack(slow.pieces(segments)))
}

test "a forged code with rounds is refused or read as the plain version has it" (seed: u32) {
  set_time_limit(120s)
  var rng = random.new(seed)
  sample = Sample.new(seed)
  slow = plain.Plan.new(sample.source)
  bits = slow.pack(slow.pieces(slow.segments(0, sample.calls(10))))
  for _ in 0..20 {
    var forged = copy bits
    edit bit = forged[rng.below(forged.size)]
    bit = not bit
    expect_same_reading(sample.plan, slow, forged)
  }
}

test "from ten trips on, a round is shown once with its count" (seed: u32) {
  set_time_limit(120s)
  (sample, trips) = (Sample.new(seed), each(10, 300))
  blocks = blocks_in(sample.plan.describe(sample.plan.backtrace(sample.encoder(trips))))
  expect unfolded(blocks[1..]) == lines_of(sample.calls(trips))
  if sample.round.is_empty() or (trips == 10 and sample.is_inside_another()) { return }

  // A trip may begin at any of its calls, and a round that's a shorter one twice is that one.
  twice = lines_of(sample.round.repeat(2))
  expect blocks.any(block => {
    block.times > 1 and sample.round.size % block.lines.size == 0 and {
      trip = block.lines.repeat(sample.round.size / block.lines.size)
      List.filled_by(trip.size, at => at).any(at => twice[at..][..trip.size] == trip)
    }
  })

  // What's listed is no more than the calls around the round, and a part of a trip at each end.
  listed = blocks[1..].count(block => block.times == 1)
  expect listed <= sample.before.size + sample.after.size + 2 * sample.round.size
}

// Makes a few calls, and then goes on round the ring until it's back where it began.
fn any_cycle(source: Source, from: FunctionId, edit rng: random.Rng) -> List<Call> {
  var calls = wander(source, from, 1 + rng.below(3), edit rng)
  while running_after(calls) != from {
    id = Int(running_after(calls))
    calls.push(Call { site: SiteId(id), callee: FunctionId(source.sites[id].callees[0]) })
  }

  calls
}

// Each of its trips is a detour, and then some trips of `round`.
fn any_neighbor(detour: List<Call>, round: [Call], edit rng: random.Rng) -> List<Call> {
  (detour + round.repeat([1, 5, 8, 9, 9, 10][rng.below(6)])).repeat([0, 7, 7, 8, 30][rng.below(5)])
}

// Up to all ten of its trips also fit the round before it, or the one after.
fn Sample.overlapping(edit rng: random.Rng) -> Sample {
  source = any_knot(edit rng)
  lead = wander(source, FunctionId(0), rng.below(4), edit rng)
  round = any_cycle(source, running_after(lead), edit rng)
  first = any_cycle(source, running_after(lead), edit rng)
  last = any_cycle(source, running_after(lead), edit rng)
  before = lead + any_neighbor(first, round, edit rng) + first
  Sample {
    plan: plan_of(source),
    source,
    before,
    after: any_neighbor(last, round, edit rng),
    round,
  }
}

// Making a million trips is too slow for a drawn test. After a thousand, each one just adds to a
// number in one piece, so this has the plain version pack that.
fn Sample.characters_for_a_million(self) -> Int {
  slow = plain.Plan.new(@source)
  var pieces = slow.pieces(slow.segments(0, @calls(1_000)))
  expect slow.spell(slow.pack(pieces)) == @plan.code(@encoder(1_000))
  one_more = slow.pieces(slow.segments(0, @calls(1_001)))
  [at] = List.filled_by(pieces.size, each => each).filter(each => pieces[each] != one_more[each])
    else panic("one more trip changes one piece")
  pieces[at] = match (pieces[at], one_more[at]) {
    (:segment(a), :segment(b)) =>
      :segment(Segment { ..a, times: a.times + 999_000 * (b.times - a.times) })
    (:repeat(a), :repeat(b)) =>
      :repeat(Repeat { ..a, length: a.length + 999_000 * (b.length - a.length) })
    else => panic("one more trip changes only a number")
  }

  characters_in(slow.spell(slow.pack(pieces)))
}

test "a million trips add little to a code, even where rounds overlap" (seed: u32) {
  set_time_limit(120s)
  var rng = random.new(seed)
  for _ in 0..20 {
    sample = Sample.overlapping(edit rng)
    if sample.round.size > 10 { continue }  // Its neighbors would be too long to be rounds.
    million = sample.characters_for_a_million()
    expect million <= sample.characters(1_000) + 6
    if not sample.shares_trips(9) { expect million <= sample.characters(10) + 10 }
  }
}
