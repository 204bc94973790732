// Why the counting sort puts each edge in its place, and what that says about the exits.
part of edges

spec fn edges_before(sites: [Site], caller: Int) -> Int {
  decreases caller

  claim result >= 0

  if caller <= 0 {
    0
  } else {
    edges_before(sites, caller - 1) + edges_from(sites, caller - 1).size
  }
}

// The caller's edges, from the sites that are done, lie just before its cursor.
spec fn is_placed(sites: [Site], done: Int, caller: Int, all: [Edge], cursor: Int) -> Bool {
  0 <= done <= sites.size
    and edges_before(sites, caller) <= cursor <= all.size
    and all[edges_before(sites, caller)..cursor] == edges_from(sites[..done], caller)
}

proof fn callers_are_in_order(sites: [Site], first: Int, second: Int) {
  about edges_before(sites, first), edges_before(sites, second)

  decreases second

  claim if 0 <= first < second {
    edges_before(sites, first) + edges_from(sites, first).size <= edges_before(sites, second)
  }

  if 0 <= first < second { callers_are_in_order(sites, first, second - 1) }
}

proof fn edges_only_grow(sites: [Site], done: Int, caller: Int) {
  require 0 <= done <= sites.size
  decreases sites.size

  claim edges_from(sites[..done], caller).size <= edges_from(sites, caller).size

  if done < sites.size { edges_only_grow(sites[..sites.size - 1], done, caller) }
}

// Writing one site's edges doesn't overwrite another caller's.
proof fn stays_placed(
  sites: [Site],
  done: Int,
  caller: Int,
  before: [Edge],
  after: [Edge],
  cursor: Int,
  from: Int,
) {
  require 0 <= done < sites.size

  spec (writer, edges) = (Int(sites[done].caller), edges_of(sites[done]))

  require caller >= 0,
    is_placed(sites, done, caller, before, cursor),
    is_placed(sites, done, writer, before, from)
  require from + edges.size <= before.size,
    after == before[..from] + edges + before[from + edges.size..]

  claim is_placed(
    sites,
    done + 1,
    caller,
    after,
    if caller == writer { from + edges.size } else { cursor },
  )

  edges_only_grow(sites, done + 1, writer)
}

spec fn has_edge(sites: [Site], caller: Int, edge: Edge) -> Bool {
  sites.get(Int(edge.site)) is some(site)
    and Int(site.caller) == caller
    and edges_of(site).has(edge)
}

spec fn are_in_order(edges: [Edge]) -> Bool {
  every j in 0..edges.size {
    every i in 0..j { edges[i].comes_before(edges[j]) }
  }
}

proof fn edges_are_in_order(sites: [Site], function_count: Int, caller: Int) {
  require are_valid(sites, function_count), function_count <= 1 << 30
  decreases sites.size

  claim every edge in edges_from(sites, caller) { has_edge(sites, caller, edge) }
  claim are_in_order(edges_from(sites, caller))

  if sites.last() is some(last) {
    edges_are_in_order(sites[..sites.size - 1], function_count, caller)
  }
}

proof fn exit_is_in_graph(numbering: Numbering, sites: [Site], at: Int) {
  require is_numbering_of(numbering, sites), 0 <= at < numbering.exits.size

  spec edge = numbering.exits[at].edge()
  claim sites.get(Int(edge.site)) is some(site)
    and edges_of(site).has(edge)
    and numbering.nodes.get(Int(site.caller)) is some(node)
    and node.first <= at < node.end
    and edges_from(sites, Int(site.caller)).get(at - node.first) == edge

  caller = numbering.nodes.find_where(node => node.first <= at < node.end) else 0
  edges_are_in_order(sites, numbering.nodes.size, caller)
}

internal proof fn exits_are_grouped(numbering: Numbering, sites: [Site]) {
  require is_numbering_of(numbering, sites)

  claim are_grouped(numbering.exits)

  exits = numbering.exits
  prove every j in 0..exits.size {
    every i in 0..j {
      if exits[i].site == exits[j].site {
        exits[i + 1].site == exits[j].site
          and exits[j - 1].site == exits[j].site
          and exits[i].edge().comes_before(exits[j].edge())
      }
    }
  } by {
    two_are_grouped(numbering, sites, i, j)
  }
}

proof fn two_are_grouped(numbering: Numbering, sites: [Site], i: Int, j: Int) {
  spec exits = numbering.exits

  require is_numbering_of(numbering, sites), 0 <= i < j < exits.size, exits[i].site == exits[j].site

  claim exits[i + 1].site == exits[j].site
    and exits[j - 1].site == exits[j].site
    and exits[i].edge().comes_before(exits[j].edge())

  exit_is_in_graph(numbering, sites, i)
  exit_is_in_graph(numbering, sites, j)
  caller = Int(sites[exits[i].site].caller)
  edges_are_in_order(sites, numbering.nodes.size, caller)
}

proof fn edge_is_listed(sites: [Site], id: Int, edge: Edge) {
  require 0 <= id < sites.size, edges_of(sites[id]).has(edge)
  decreases sites.size

  claim edges_from(sites, Int(sites[id].caller)).has(edge)

  if id + 1 < sites.size { edge_is_listed(sites[..sites.size - 1], id, edge) }
}

spec fn edge_for(site: Site, callee: FunctionId) -> Edge {
  Edge {
    site: u32(site.id),
    callee: if site.callees.has(callee) { Function.of(u32(callee)) } else { none },
  }
}

// The position of the exit that a call takes.
internal spec fn exit_for(
  numbering: Numbering,
  sites: [Site],
  id: SiteId,
  callee: FunctionId,
) -> Int {
  opaque
  site = sites.get(Int(id)) else return -1
  node = numbering.nodes.get(Int(site.caller)) else return -1
  node.first + (edges_from(sites, Int(site.caller)).find(edge_for(site, callee)) else -1)
}

internal proof fn call_has_exit(
  numbering: Numbering,
  sites: [Site],
  id: SiteId,
  callee: FunctionId,
) {
  require is_numbering_of(numbering, sites),
    Int(id) < sites.size,
    Int(callee) < numbering.nodes.size

  spec (site, at) = (sites[Int(id)], exit_for(numbering, sites, id, callee))

  require site.is_indirect or site.callees == [callee]

  claim takes_exit(id, callee, numbering.exits, at)
    and numbering.exits_of(numbering.nodes[Int(site.caller)]).has(numbering.exits[at])
  claim (numbering.exits[at].callee() is none) == (not site.callees.has(callee))
  claim site.is_indirect
    or every exit in numbering.exits { exit.site != u32(id) or exit.leads_to(u32(callee)) }
  claim if site.is_indirect {
    any exit in numbering.exits { exit.site == u32(id) and exit.callee() is none }
  }

  edge = edge_for(site, callee)
  prove edges_of(site)[site.callees.find(callee) else site.callees.size] == edge
  edge_has_exit(numbering, sites, Int(id), edge)
  prove every other, exit in numbering.exits {
    exit.site != u32(id) or edges_of(site).has(exit.edge())
  } by {
    exit_is_in_graph(numbering, sites, other)
  }

  if site.is_indirect {
    edge_has_exit(numbering, sites, Int(id), Edge { site: u32(id), callee: none })
  }
}

proof fn edge_has_exit(numbering: Numbering, sites: [Site], id: Int, edge: Edge) {
  require is_numbering_of(numbering, sites), 0 <= id < sites.size, edges_of(sites[id]).has(edge)

  spec node = numbering.nodes[Int(sites[id].caller)]
  claim edges_from(sites, Int(sites[id].caller)).find(edge) is some(at)
    and node.first + at < node.end
    and numbering.exits[node.first + at].edge() == edge

  edge_is_listed(sites, id, edge)
}
