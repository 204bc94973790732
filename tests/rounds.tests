// Runaway recursions, which make one round of calls again and again.
import callchain { Call, CallGraph, Encoder, FunctionId, Plan, SiteId }
import random
import ./helpers { characters_in, encoder_after }
import ./walk { sites_of, walk_plan }

fn expect_decodes_to(plan: Plan, code: Str, sites: [SiteId]) {
  expect plan.decode(code).calls().map(call => call.site) == sites
}

test "a walk that zigzags has a short code, and one count" {
  (plan, trips) = (walk_plan(), each(1_000, 500_000))
  sites = sites_of("m" + "lr".repeat(trips))
  code = plan.code(encoder_after(plan, sites))
  expect characters_in(code) <= 24
  expect_decodes_to(plan, code, sites)
  expect plan.describe(plan.decode(code)) == """
    in walk
      from walk at r
      from walk at l
      (the 2 lines above, {trips} times in all)
      from main at m
    """
}

test "a code says how far into its last trip a recursion got" {
  var graph = CallGraph.new()
  [main, eval, apply, body] =
    ["main", "eval", "apply", "body"].map(name => graph.add_function(name)) else return
  first = graph.add_call(main, eval, "main:1")
  trip = [(eval, apply), (apply, body), (body, eval), (eval, eval)].map(((caller, callee)) => {
    graph.add_call(caller, callee, "line")
  })

  plan = Plan.new(graph, [main])
  codes = List.filled_by(4, extra => {
    sites = [first] + trip.repeat(2_500) + trip[..extra]
    code = plan.code(encoder_after(plan, sites))
    expect characters_in(code) <= 24 and sites.size == 10_001 + extra
    expect_decodes_to(plan, code, sites)
    code
  })

  expect Set.of(codes).size == 4
}

test "a round of unexpected calls is counted too" {
  var graph = CallGraph.new()
  (main, a, b) = (graph.add_function("main"), graph.add_function("a"), graph.add_function("b"))
  first = Call { site: graph.add_call(main, a, "main:1"), callee: a }
  there = Call { site: graph.add_indirect_call(a, [], "a:1"), callee: b }
  back = Call { site: graph.add_indirect_call(b, [], "b:1"), callee: a }
  plan = Plan.new(graph, [main])

  var encoder = plan.encoder(main)
  calls = [first] + [there, back].repeat(5_000)
  for call in calls { encoder.enter(plan.step_to(call.site, call.callee)) }
  code = plan.code(encoder)
  expect characters_in(code) <= 24 and plan.decode(code).calls().list() == calls
  expect plan.describe(plan.decode(code)) == """
    in a
      from b at b:1
      from a at a:1
      (the 2 lines above, 5000 times in all)
      from main at main:1
    """
}

test "a chain can have two rounds, and be unwound to the middle of a trip" {
  plan = walk_plan()
  sites = sites_of("m" + "lrlrl".repeat(100_000) + "rrl".repeat(100_000))
  var encoder = encoder_after(plan, sites[..3])
  (mark, marked) = (encoder.mark(), plan.code(encoder))
  for site in sites[3..] { encoder.enter(plan.step(site)) }

  code = plan.code(encoder)
  expect characters_in(code) <= 48 and sites.size == 800_001
  expect_decodes_to(plan, code, sites)
  encoder.unwind(mark)
  expect plan.code(encoder) == marked
}

fn characters_after(plan: Plan, before: [SiteId], trip: [SiteId], trips: Int) -> Int {
  var encoder = encoder_after(plan, before)
  steps = trip.map(site => plan.step(site))
  for _ in 0..trips {
    for step in steps { encoder.enter(step) }
  }

  characters_in(plan.code(encoder))
}

test "a million trips take at most 10 characters more than ten, however deep they begin" {
  set_time_limit(120s)
  var rng = random.new(1)
  turns = List.filled_by(each(0, 50_000), _ => SiteId(1 + rng.below(2)))
  (plan, before) = (walk_plan(), [SiteId(0)] + turns)
  trip = sites_of(each("l", "lr", "lrl", "l".repeat(12) + "r"))
  expect characters_after(plan, before, trip, 1_000_000)
    <= characters_after(plan, before, trip, 10) + 10
}

test "ten trips that nearly all fit a neighboring round take far less than a thousand" {
  set_time_limit(120s)
  var graph = CallGraph.new()
  [main, eval, apply] = ["main", "eval", "apply"].map(name => graph.add_function(name)) else return
  m = graph.add_call(main, eval, "m")
  a = graph.add_call(eval, apply, "a")
  b = graph.add_call(eval, apply, "b")
  c = graph.add_call(apply, eval, "c")
  _ = graph.add_call(eval, eval, "d")
  plan = Plan.new(graph, [main])

  before = [m, a, c] + ([b, c] + [a, c].repeat(9)).repeat(7) + [b]
  codes = [10, 1_000, 1_000_000].map(trips => {
    sites = before + [c, a].repeat(trips)
    code = plan.code(encoder_after(plan, sites))
    expect_decodes_to(plan, code, sites)
    code
  })

  expect codes == [
    "7514-0N24-C40J-9P", "7516-A2CM-4S89-JGK5-16A2-CM03-WWGH-Y8",
    "7516-A2CM-4S89-JGK5-16A2-CM00-03T2-7WGS-8G",
  ]
  expect codes.map(code => characters_in(code)) == [14, 30, 34]
  expect characters_in(codes[2]) <= characters_in(codes[1]) + 6
}

// Each function in the ring has one way on, so a call takes a single bit if it's cut.
fn ring(size: Size, max_paths: Int) -> Plan {
  var graph = CallGraph.new()
  functions = List.filled_by(size, _ => graph.add_function("f"))
  for at, caller in functions {
    _ = graph.add_call(caller, functions[(at + 1) % size], "{at}")
  }

  Plan.new(graph, [functions[0]], max_paths)
}

test "a repeat is no longer than the cheapest trips that it could stand for" {
  size = each(2, 3, 100)
  plan = ring(size, 2)
  for depth in 0..12 * size {
    calls = List.filled_by(depth, at => SiteId(at % size))

    // With no repeats, each call and the end would take one bit, and the check three characters.
    expect characters_after(plan, calls, [], 0) <= (depth + 1).ceil_div(5) + 3 + 2
  }
}

test "a segment that's too long to be a round is still counted" {
  plan = ring(150, Int.max_value())
  trip = List.filled_by(150, at => SiteId(at))
  lines = plan.describe(plan.backtrace(encoder_after(plan, trip.repeat(1_000)))).lines()
  expect lines.size == 152 and lines[151] == "  (the 150 lines above, 1000 times in all)"
}
