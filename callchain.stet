// Keeps the current call chain in one running integer, so that a short error code can be expanded
// into a full backtrace.
//
// Describe the program in a CallGraph, and make a Plan of it. Each thread then has an Encoder,
// which is given a Step at each call and return.

pub module

import ./backtrace
import ./call_graph
import ./encoder
import ./numbering { Edge, Numbering }

pub type CallGraph = call_graph.CallGraph
pub type FunctionId = call_graph.FunctionId
pub type SiteId = call_graph.SiteId
pub type Encoder = encoder.Encoder
pub type Step = encoder.Step
pub type Backtrace = backtrace.Backtrace
pub type Run = backtrace.Run
pub type Call = backtrace.Call
pub type Calls = backtrace.Calls
pub type PathLimit = numbering.PathLimit

// A function needs one number for itself, and at least one for each call that it can make.
pub data TooManyCalls { function: Text, max_paths: Int }

TooManyCalls is Shown {
  fn text(self) -> Text {
    "{@function} makes too many calls for a max_paths of {@max_paths}"
  }
}

// The numbering of one build. It never changes, so threads can share it.
pub type Plan {
  graph: CallGraph,
  entries: List<FunctionId>,
  numbering: Numbering,
  steps: List<Step>,  // There's one for each site.
}

// `entries` are the functions where a chain can begin, such as main and those that threads start
// in. The running integer stays below `max_paths`.
pub fn Plan.new(
  take graph: CallGraph,
  entries: [FunctionId],
  max_paths: PathLimit = Int.max_value(),
) -> Plan fails TooManyCalls {
  require not entries.is_empty(), entries.all(entry => graph.has(entry))

  edges = edges_by_caller(graph)
  if edges.find_where(leaving => leaving.size >= max_paths) is some(function) {
    fail TooManyCalls { function: graph.names[function], max_paths }
  }

  numbered = Numbering.new(edges, entries.map(entry => Int(entry)), max_paths)
  Plan { graph, entries, steps: steps_by_site(numbered), numbering: numbered }
}

fn edges_by_caller(graph: CallGraph) -> List<List<Edge>> {
  var edges = List.filled(graph.names.size, List<Edge>())
  for id, site in graph.sites {
    edges[Int(site.caller)].push(Edge { site: id, callee: Int(site.callee) })
  }

  edges
}

fn steps_by_site(numbered: Numbering) -> List<Step> {
  var exits = numbered.nodes.flat_map(node => node.exits)
  exits.sort_by_int(exit => exit.site)
  exits.map(exit => Step.of(exit))
}

// Returns an encoder for a thread that's starting in one of the plan's entries.
pub fn Plan.encoder(self, entry: FunctionId) -> Encoder {
  require @entries.has(entry)

  Encoder.at(entry)
}

// Returns the step for a direct call. It's always the same, so it can be kept in a `const`.
pub inline fn Plan.step(self, site: SiteId) -> Step { @steps[Int(site)] }

// Returns the chain that one of this plan's encoders is in now.
pub fn Plan.backtrace(self, running: Encoder) -> Backtrace {
  Backtrace.of(@numbering, running.segments())
}
