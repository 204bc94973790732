// The walk is a program where main calls walk at the site m, and walk calls itself at l and at r.
import callchain { CallGraph, FunctionId, Plan, Release, SiteId }
import ./blocks { blocks_in }
import ./helpers { encoder_after }

const labels = "mlr"

// `suffix` goes after each name and label.
pub fn walk_plan(release: Release? = none, suffix: Str = "") -> Plan {
  var graph = CallGraph.new()
  main = graph.add_function("main{suffix}")
  walk = graph.add_function("walk{suffix}")
  _ = graph.add_call(main, walk, "m{suffix}")
  for label in ["l", "r"] { _ = graph.add_call(walk, walk, "{label}{suffix}") }
  Plan.new(graph, [main], release: release)
}

// Takes a letter for each call, as in "mllr".
pub fn sites_of(calls: Str) -> List<SiteId> {
  calls.bytes.map(label => SiteId(labels.find(label) else panic("the walk has three sites")))
}

// Every round of up to this many turns that isn't a shorter one repeated.
pub fn rounds_up_to(max_turns: Int) -> List<Text> {
  var rounds = List<Text>()
  for size in 1..=max_turns {
    for turns in 0..1 << size {
      round = turns.to_radix(2, size).replace("0", "l").replace("1", "r")
      if not round.repeat(2)[1..2 * size - 1].contains(round) { rounds.push(round) }
    }
  }

  rounds
}

fn is_a_walk(calls: Str) -> Bool {
  calls.starts_with("m") and calls.bytes[1..].all(call => call is 'l' | 'r')
}

// Describes a chain of the walk's at the desk, from its code.
pub fn described(calls: Str) -> Text {
  require is_a_walk(calls)

  plan = walk_plan()
  plan.describe(plan.decode(plan.code(encoder_after(plan, sites_of(calls)))))
}

// Writes a description of the walk outermost first, as in "m(lr)10r".
pub fn summary(calls: Str) -> Text {
  require is_a_walk(calls)

  blocks = blocks_in(described(calls))
  blocks[1..].reversed()
    .map(block => {
      trip = block.lines.reversed().map(line => line.last_bytes(1)).join("")
      if block.times == 1 { trip } else { "({trip}){block.times}" }
    })
    .join("")
}
