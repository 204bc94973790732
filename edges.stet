// Lists a graph's ways to call, in the form that a numbering takes.
part proofs/edges

import ./call_graph { CallGraph, FunctionId, Site, SiteId, are_valid }
import ./numbering { Edge, Edges, Function, Numbering, are_for, are_grouped, has_owner }
import ./steps { takes_exit }

// Each site's edges are together, and an indirect call's last one is for unexpected callees.
internal fn edges_by_caller(graph: CallGraph) -> Edges {
  claim result.function_count() == graph.names.count()
  claim every caller in 0..graph.names.count() {
    result.starts[caller] <= result.starts[caller + 1] <= result.all.size
      and result.leaving(caller) == edges_from(graph.sites(), caller)
  }

  // This is a counting sort. A caller's cursor is in the place after its own, and so ends up as the
  // start of the next caller's edges.
  var starts = count_edges(graph), total: u32 = 0
  for caller in 0..graph.names.count() {
    invariant starts.size == graph.names.count() + 1 and starts[0] == 0
    invariant total == edges_before(graph.sites(), caller)
    invariant every other in 0..graph.names.count() {
      starts[other + 1]
        == if other < caller {
          edges_before(graph.sites(), other)
        } else {
          edges_from(graph.sites(), other).size
        }
    }

    total += replace(edit starts[caller + 1], total)
  }

  var all = List.filled(total, Edge { site: 0, callee: none }), sites = graph.each_site()
  while sites.next() is some(site) {
    invariant sites.all == graph.sites()
      and starts.size == graph.names.count() + 1
      and starts[0] == 0
    invariant every caller in 0..graph.names.count() {
      is_placed(graph.sites(), sites.at, caller, all, starts[caller + 1])
    }

    spec (before, cursors) = (all, starts)
    from = starts[Int(site.caller) + 1]
    to = from + edge_count(site)
    write_edges(edit all[from..to], site)
    starts[Int(site.caller) + 1] = to
    prove every caller in 0..graph.names.count() {
      is_placed(graph.sites(), sites.at, caller, all, starts[caller + 1])
    } by {
      stays_placed(graph.sites(), sites.at - 1, caller, before, all, cursors[caller + 1], from)
    }
  }

  Edges { all, starts }
}

// Returns how many edges each caller has, in the place after its own.
fn count_edges(graph: CallGraph) -> List<u32> {
  claim result.size == graph.names.count() + 1 and result[0] == 0
  claim every caller in 0..graph.names.count() {
    result[caller + 1] == edges_from(graph.sites(), caller).size
  }

  var counts = List.filled(graph.names.count() + 1, u32(0)), sites = graph.each_site()
  while sites.next() is some(site) {
    invariant every caller in 0..graph.names.count() {
      counts[caller + 1] == edges_from(graph.sites()[..sites.at], caller).size
    }

    counts[Int(site.caller) + 1] += edge_count(site)
  }

  counts
}

inline fn edge_count(site: Site) -> u32 { u32(site.callees.size + Int(site.is_indirect)) }

inline fn write_edges(edit edges: [Edge], site: Site) {
  proved require edges.size == edges_of(site).size

  claim edges == edges_of(site)

  for at in 0..edges.size {
    edges[at] = Edge {
      site: u32(site.id),
      callee: site.callees.get(at).map(id => Function(u32(id))),
    }
  }
}

// The claims above are written in terms of these definitions.

spec fn edges_of(site: Site) -> [Edge] {
  expected = site.callees.map(id => Edge { site: u32(site.id), callee: Function.of(u32(id)) })
  if site.is_indirect { expected + [Edge { site: u32(site.id), callee: none }] } else { expected }
}

internal spec fn edges_from(sites: [Site], caller: Int) -> [Edge] {
  last = sites.last() else return []
  edges_from(sites[..sites.size - 1], caller)
    + if Int(last.caller) == caller { edges_of(last) } else { [] }
}

// Each function's exits are its sites' edges, and there are no others.
internal spec fn is_numbering_of(numbering: Numbering, sites: [Site]) -> Bool {
  are_valid(sites, numbering.nodes.size)
    and (every caller, node in numbering.nodes {
      are_for(numbering.exits_of(node), edges_from(sites, caller))
    })
    and every at in 0..numbering.exits.size { has_owner(at, numbering.nodes) }
}
