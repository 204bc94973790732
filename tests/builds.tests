// A plan that's given another build's encoder or backtrace.
import callchain { CallGraph, Encoder, FunctionId, Plan, SiteId }
import random
import sim
import tasks
import ./example { shipped_plan }
import ./plain { Source }
import ./sources { any_source, plan_of }

// main calls the first function at main:1, and the second at main:2.
fn shop(first: Str, second: Str) -> Plan {
  var graph = CallGraph.new()
  main = graph.add_function("main")
  for line, name in [first, second] {
    _ = graph.add_call(main, graph.add_function(name), "main:{line + 1}")
  }

  Plan.new(graph, [main])
}

fn in_first_callee(plan: Plan) -> Encoder {
  var encoder = plan.encoder(FunctionId(0))
  encoder.enter(plan.step(SiteId(0)))
  encoder
}

fn expect_is_refused(maker: Plan, encoder: Encoder, other: Plan) {
  sim.allow_panics(3)
  chain = maker.backtrace(encoder)
  expect tasks.isolated(() => other.code(encoder)) fails tasks.StopReport { .. }
  expect tasks.isolated(() => other.backtrace(encoder)) fails tasks.StopReport { .. }
  expect tasks.isolated(() => other.describe(chain)) fails tasks.StopReport { .. }
}

test "a plan panics on another build's encoder or backtrace" {
  plan = shop("pay", "refund")
  expect_is_refused(plan, in_first_callee(plan), shop("refund", "pay"))
}

test "it does so even if the two builds have the same check" {
  var builds = Map<Text, Int>()
  for build in 0..=32_768 {
    plan = shop("pay", "refund {build}")
    encoder = in_first_callee(plan)
    if builds.put(plan.code(encoder), build) is some(earlier) {
      return expect_is_refused(plan, encoder, shop("pay", "refund {earlier}"))
    }
  }

  panic("there are only 32,768 checks")
}

test "two plans of one build accept each other's" {
  (plan, twin) = (shop("pay", "refund"), shop("pay", "refund"))
  encoder = in_first_callee(plan)
  expect twin.code(encoder) == plan.code(encoder)
  expect twin.backtrace(encoder) == plan.backtrace(encoder)
  expect twin.describe(plan.backtrace(encoder)) == "in pay\n  from main at main:1"
}

test "a loaded plan is the same build, and so is one whose limit only changes its bytes" {
  plan = shipped_plan(7)
  limited = shipped_plan(7, max_paths: 99)
  expect limited.save() != plan.save()
  for same in [Plan.load(plan.save()), limited] {
    expect plan.is_same_build(same) and same.is_same_build(plan)
  }
}

test "a plan with another number, no number or a moved call isn't" {
  plan = shipped_plan(7)
  for other in [shipped_plan(8), shipped_plan(none), shipped_plan(7, line: 4)] {
    expect not plan.is_same_build(other) and not other.is_same_build(plan)
  }
}

type Change = name | label | caller | callee | indirectness | function | site | entry | release

fn changed(take source: Source, change: Change, edit rng: random.Rng) -> Source {
  var other = take source
  (function, spare) = (rng.below(other.names.size), other.names.size - 1)
  at = rng.below(other.sites.size)
  match change {
    :name => other.names[function].add("2")
    :label => other.sites[at].label.add("2")
    :caller => other.sites[at].caller = spare
    :callee => other.sites[at].callees.insert(0, spare)
    :indirectness => {
      other.sites[at].is_indirect = not other.sites[at].is_indirect
      other.sites[at].callees.push(other.sites[at].callees.first() else 0)
    }
    :function => other.names.push("")
    :site => other.sites.pop()
    :entry => other.entries.push(function)
    :release => other.release = (other.release else 0) % 9_999 + 1
  }

  other
}

test "any one change to a program makes another build" (seed: u32, change: Change) {
  var rng = random.new(seed)
  var source = Source { ..any_source(edit rng), max_paths: Int.max_value() }
  source.names.push("spare")
  plan = plan_of(source)
  encoder = plan.encoder(FunctionId(source.entries[0]))
  expect plan_of(source).describe(plan.backtrace(encoder)).starts_with("in ")
  expect plan_of(source).code(encoder) == plan.code(encoder)
  expect_is_refused(plan, encoder, plan_of(changed(source, change, edit rng)))
}

test "so does a limit that cuts other calls, but not one that cuts the same" {
  var graph = copy shop("pay", "refund").graph
  _ = graph.add_call(FunctionId(1), FunctionId(2), "pay:1")
  plan = Plan.new(graph, [FunctionId(0)])
  encoder = in_first_callee(plan)
  expect Plan.new(graph, [FunctionId(0)], 4).code(encoder) == plan.code(encoder)
  expect_is_refused(plan, encoder, Plan.new(graph, [FunctionId(0)], 3))
}

// In a hash of bare lists, the second's spare entries would read as the first's spare function.
test "builds aren't confused by where one list ends and the next begins" {
  plan = plan_of(Source { names: ["main", ""], sites: [], entries: [0], max_paths: 9 })
  other = plan_of(Source { names: ["main"], sites: [], entries: [0, 0, 0], max_paths: 9 })
  expect_is_refused(plan, plan.encoder(FunctionId(0)), other)
}
