// Saves a plan as what `Plan.new` was given, and loads it by planning again.
//
// A loaded plan is therefore as sound as any other, whatever its bytes were. The build's hash is
// saved too, so a plan that didn't come out the same is refused, and never misreads a code.
import bytes { Bytes }
import ./build_hash { Build }
import ./call_graph { CallGraph, FunctionId }
import ./callchain { Plan }
import ./envelope { LoadError }
import ./numbering { PathLimit, max_graph_size }
import ./release_tag { Release }

data SavedPlan is Bytes {
  build: Build,
  release: Release?,
  max_paths: PathLimit,
  entries: List<FunctionId>,
  names: List<Str>,
  sites: List<SavedSite>,
}

data SavedSite { caller: FunctionId, callees: List<FunctionId>, is_indirect: Bool, label: Str }

internal fn save(plan: Plan) -> List<u8> {
  graph = plan.graph
  var sites = List<SavedSite>(), unsaved = graph.each_site()
  sites.reserve_exact(graph.callers.size)
  while unsaved.next() is some(site) {
    label = graph.label(site.id)
    sites.push(SavedSite {
      caller: site.caller,
      callees: site.callees,
      is_indirect: site.is_indirect,
      label,
    })
  }

  envelope.wrap(bytes.encode(SavedPlan {
    build: plan.build,
    release: plan.release,
    max_paths: plan.max_paths,
    entries: plan.entries,
    names: List.filled_by(graph.names.count(), function => graph.names.get(function)),
    sites,
  }))
}

internal fn load(wrapped: [u8]) -> Plan fails LoadError {
  saved = bytes.try_decode<SavedPlan>(envelope.unwrap(wrapped)) else fail LoadError.damaged
  if not saved.is_a_program() { fail LoadError.damaged }

  plan = Plan.new(saved.graph(), saved.entries, saved.max_paths, saved.release) catch _ {
    fail LoadError.damaged
  }

  if plan.build != saved.build { fail LoadError.damaged }
  plan
}

// Anyone can forge a CRC, so this tests for all that would make a graph or a plan panic.
fn SavedPlan.is_a_program(self) -> Bool {
  @names.size <= max_graph_size
    and @sites.sum(site => site.callees.size) <= max_graph_size
    and @sites.sum(site => site.callees.size + Int(site.is_indirect)) <= u32.max_value()
    and not @entries.is_empty()
    and @has_all(@entries)
    and @sites.all(site => {
      @has_all([site.caller])
        and @has_all(site.callees)
        and (site.is_indirect or site.callees.size == 1)
    })
}

fn SavedPlan.has_all(self, functions: [FunctionId]) -> Bool {
  functions.all(function => Int(function) < @names.size)
}

fn SavedPlan.graph(self) -> CallGraph {
  var graph = CallGraph.new()
  for name in @names { _ = graph.add_function(name) }
  for site in @sites {
    if site.is_indirect {
      _ = graph.add_indirect_call(site.caller, site.callees, site.label)
    } else {
      _ = graph.add_call(site.caller, site.callees[0], site.label)
    }
  }

  graph
}
