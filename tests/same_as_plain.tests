// Compares the package with its plain version, on programs that have wide indirect calls, paths
// that overflow and deep recursion.
import callchain { Call, Encoder, FunctionId, Plan, SiteId }
import random
import ./helpers { characters_in }
import ./plain { Source }
import ./sources { any_source, expect_same_lines, expect_same_reading, plan_of }

// `frames` has the encoder as it was before each of the calls.
type Pair {
  source: Source,
  slow: plain.Plan,
  fast: Plan,
  sites_by_caller: Map<Int, List<Int>>,
  entry: Int,
  encoder: Encoder,
  calls: List<Call> = [],
  frames: List<Encoder> = [],
}

fn Pair.new(edit rng: random.Rng) -> Pair {
  source = any_source(edit rng)
  (fast, entry) = (plan_of(source), source.entries[rng.below(source.entries.size)])
  sites_by_caller =
    List.filled_by(source.sites.size, id => id).group_by(id => source.sites[id].caller)
  encoder = fast.encoder(FunctionId(entry))
  Pair { slow: plain.Plan.new(source), source, fast, sites_by_caller, entry, encoder }
}

fn Pair.running(self) -> Int {
  if @calls.last() is some(call) { Int(call.callee) } else { @entry }
}

fn Pair.enter(edit self, call: Call) {
  step = @fast.step_to(call.site, call.callee)
  expect step.callee == call.callee
  @frames.push(@encoder)
  @encoder.enter(step)
  @calls.push(call)
}

// Makes any call, and now and then goes around the cycle that it closes many times.
fn Pair.descend(edit self, edit rng: random.Rng) {
  id = rng.choice(@sites_by_caller[@running()]) else return
  site = @source.sites[id]
  is_stray = site.is_indirect and (site.callees.is_empty() or rng.below(4) == 0)
  callee = if is_stray {
    rng.below(@source.names.size)
  } else {
    site.callees[rng.below(site.callees.size)]
  }

  @enter(Call { site: SiteId(id), callee: FunctionId(callee) })

  start = @calls.find_last_where(call => @source.sites[Int(call.site)].caller == callee) else return
  cycle = copy @calls[start..]
  if cycle.size <= 3 and rng.below(6) == 0 {
    for call in cycle.repeat(rng.below([4, 40][rng.below(2)])) { @enter(call) }
  }
}

fn Pair.return_to(edit self, depth: Int) {
  while @calls.size > depth {
    call = @calls.remove(@calls.size - 1)
    @encoder.leave(@fast.step_to(call.site, call.callee))
    expect @encoder == @frames.remove(@calls.size)
  }
}

fn Pair.unwind_to(edit self, depth: Int) {
  frame = @frames.get(depth) else return
  @encoder.unwind(frame.mark())
  expect @encoder == frame
  @calls.truncate(depth)
  @frames.truncate(depth)
}

fn Pair.compare(self) {
  segments = @slow.segments(@entry, @calls)
  expect @encoder.number == segments[segments.size - 1].number
  expect @encoder.segment_count() == segments.sum(segment => segment.times)

  (code, pieces) = (@fast.code(@encoder), @slow.pieces(segments))
  expect code == @slow.spell(@slow.pack(pieces))
  for_number = if @source.release is none { 0 } else { 4 }
  expect characters_in(code) <= @slow.bare_size(segments) + 2 + for_number
  chain = @fast.decode(code)
  expect chain == @fast.backtrace(@encoder)
  expect chain.entry == FunctionId(@entry) and chain.runs == @slow.runs(pieces)
  expect chain.calls().list() == @calls
  expect_same_lines(@fast.describe(chain), @slow.describe(pieces))
}

test "codes and descriptions are the plain version's" (seed: u32) {
  set_time_limit(120s)
  var rng = random.new(seed)
  var pair = Pair.new(edit rng)
  for _ in 0..12 {
    for _ in 0..rng.below([4, 20, 100][rng.below(3)]) { pair.descend(edit rng) }
    pair.compare()
    depth = pair.calls.size - rng.below(pair.calls.size + 1) / (1 + rng.below(4))
    if rng.below(2) == 0 { pair.return_to(depth) } else { pair.unwind_to(depth) }
    pair.compare()
  }
}

test "and so are a loaded plan's" (seed: u32) {
  set_time_limit(120s)
  var rng = random.new(seed)
  var pair = Pair.new(edit rng)
  saved = pair.fast.save()
  pair.fast = Plan.load(saved)
  expect pair.fast.save() == saved
  for _ in 0..4 {
    for _ in 0..rng.below(20) { pair.descend(edit rng) }
    pair.compare()
  }
}

test "a forged code is refused or read as the plain version has it" (seed: u32) {
  set_time_limit(120s)
  var rng = random.new(seed)
  var pair = Pair.new(edit rng)
  for _ in 0..40 {
    pair.descend(edit rng)
    var bits = pair.slow.pack(pair.slow.pieces(pair.slow.segments(pair.entry, pair.calls)))
    bits.grow_by(rng.below(2) * rng.below(70), false)
    bits.truncate(max(bits.size - rng.below(2) * rng.below(8), 0))
    if edit bits.get(rng.below(bits.size + 1)) is some(bit) { bit = not bit }
    expect_same_reading(pair.fast, pair.slow, bits)
  }
}
