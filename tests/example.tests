// README.md's example, where main calls walk, and walk calls itself.
import callchain { CallGraph, Encoder, FunctionId, PathLimit, Plan, Release, SiteId }

pub fn example(release: Release? = none, line: Int = 3) -> Plan {
  var graph = CallGraph.new()
  main = graph.add_function("main")
  walk = graph.add_function("walk")
  _ = graph.add_call(main, walk, "main.src:{line}")
  _ = graph.add_call(walk, walk, "walk.src:9")
  Plan.new(graph, [main], release: release) catch e { panic("{e}") }
}

// In each release, main's call has moved to the line of that number.
pub fn release_plan(number: Release) -> Plan { example(number, line: number) }

// The plan of README.md's saving program, in which walk doesn't call itself.
pub fn shipped_plan(
  release: Release?,
  line: Int = 3,
  max_paths: PathLimit = Int.max_value(),
) -> Plan {
  var graph = CallGraph.new()
  (main, walk) = (graph.add_function("main"), graph.add_function("walk"))
  _ = graph.add_call(main, walk, "main.src:{line}")
  Plan.new(graph, [main], max_paths, release)
}

// Returns an encoder with 499 recursive calls open.
pub fn deep_in(plan: Plan) -> Encoder {
  var encoder = plan.encoder(FunctionId(0))
  encoder.enter(plan.step(SiteId(0)))
  for _ in 0..499 { encoder.enter(plan.step(SiteId(1))) }
  encoder
}

pub fn deep_code(plan: Plan) -> Text { plan.code(deep_in(plan)) }
