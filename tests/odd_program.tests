// A program with something of everything that a saved plan has to keep.
import callchain { Call, CallGraph, Encoder, FunctionId, Plan, Release, SiteId }

const names = [
  "main", "worker", "dispatch", "library", "", "leaf", "leaf", "a", "b", "c", "d", "e", "f",
]

// Its limit cuts main's and worker's calls of dispatch.
pub fn odd_plan(release: Release?) -> Plan {
  var graph = CallGraph.new()
  functions = names.map(name => graph.add_function(name))
  [main, worker, dispatch, library, nameless, ..] = functions else panic("each name has a function")
  for label in ["main:1", "main:2"] { _ = graph.add_call(main, dispatch, label) }
  for label in ["worker:1", "worker:2"] { _ = graph.add_call(worker, dispatch, label) }
  _ = graph.add_indirect_call(dispatch, functions[4..], "caf\u{e9}\n\"4\"")
  _ = graph.add_indirect_call(library, [], "")
  _ = graph.add_call(nameless, library, "nameless:1")
  Plan.new(graph, [worker, main], max_paths: 20, release: release)
}

pub data Chain { entry: FunctionId, calls: List<Call> }

fn call(site: Int, callee: Int) -> Call { Call { site: SiteId(site), callee: FunctionId(callee) } }

// From each entry: no calls, a call of each function from dispatch, and 1,000 trips of a round.
pub fn odd_chains() -> List<Chain> {
  var chains = List<Chain>()
  for entry in [FunctionId(0), FunctionId(1)] {
    first = call(3 * Int(entry), 2)
    chains.push(Chain { entry, calls: [] })
    for callee in 0..names.size {
      chains.push(Chain { entry, calls: [first, call(4, callee)] })
    }

    trips = [call(4, 4), call(6, 3), call(5, 2)].repeat(1_000)
    chains.push(Chain { entry, calls: [first] + trips + [call(4, 6)] })
  }

  chains
}

pub fn Chain.run_in(self, plan: Plan) -> Encoder {
  var encoder = plan.encoder(@entry)
  for made in @calls { encoder.enter(plan.step_to(made.site, made.callee)) }
  encoder
}
