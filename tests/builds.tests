// A plan that's given another build's encoder or backtrace.
import callchain { CallGraph, Encoder, FunctionId, Plan, SiteId }
import sim
import tasks

// main calls the first function at main:1, and the second at main:2.
fn shop(first: Str, second: Str) -> Plan {
  var graph = CallGraph.new()
  main = graph.add_function("main")
  for line, name in [first, second] {
    _ = graph.add_call(main, graph.add_function(name), "main:{line + 1}")
  }

  Plan.new(graph, [main])
}

fn in_first_callee(plan: Plan) -> Encoder {
  var encoder = plan.encoder(FunctionId(0))
  encoder.enter(plan.step(SiteId(0)))
  encoder
}

fn expect_is_refused(maker: Plan, encoder: Encoder, other: Plan) {
  sim.allow_panics(3)
  chain = maker.backtrace(encoder)
  expect tasks.isolated(() => other.code(encoder)) fails tasks.StopReport { .. }
  expect tasks.isolated(() => other.backtrace(encoder)) fails tasks.StopReport { .. }
  expect tasks.isolated(() => other.describe(chain)) fails tasks.StopReport { .. }
}

test "a plan panics on another build's encoder or backtrace" {
  plan = shop("pay", "refund")
  expect_is_refused(plan, in_first_callee(plan), shop("refund", "pay"))
}

test "it does so even if the two builds have the same check" {
  var builds = Map<Text, Int>()
  for build in 0..=32_768 {
    plan = shop("pay", "refund {build}")
    encoder = in_first_callee(plan)
    if builds.put(plan.code(encoder), build) is some(earlier) {
      return expect_is_refused(plan, encoder, shop("pay", "refund {earlier}"))
    }
  }

  panic("there are only 32,768 checks")
}

test "two plans of one build accept each other's" {
  (plan, twin) = (shop("pay", "refund"), shop("pay", "refund"))
  encoder = in_first_callee(plan)
  expect twin.code(encoder) == plan.code(encoder)
  expect twin.backtrace(encoder) == plan.backtrace(encoder)
  expect twin.describe(plan.backtrace(encoder)) == "in pay\n  from main at main:1"
}
