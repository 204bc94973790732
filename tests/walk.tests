// The walk is a program where main calls walk at the site m, and walk calls itself at l and at r.
import callchain { CallGraph, Encoder, FunctionId, Plan, Release, SiteId }

const labels = "mlr"

pub fn walk_plan(release: Release? = none) -> Plan {
  var graph = CallGraph.new()
  main = graph.add_function("main")
  walk = graph.add_function("walk")
  _ = graph.add_call(main, walk, "m")
  for label in ["l", "r"] { _ = graph.add_call(walk, walk, label) }
  Plan.new(graph, [main], release: release)
}

// Takes a letter for each call, as in "mllr".
pub fn sites_of(calls: Str) -> List<SiteId> {
  calls.bytes.map(label => SiteId(labels.find(label) else panic("the walk has three sites")))
}

pub fn encoder_after(plan: Plan, sites: [SiteId]) -> Encoder {
  var encoder = plan.encoder(FunctionId(0))
  for site in sites { encoder.enter(plan.step(site)) }
  encoder
}
