// Why the counting sort puts each edge in its place.
part of edges

spec fn edges_before(sites: [Site], caller: Int) -> Int {
  decreases caller

  claim result >= 0

  if caller <= 0 {
    0
  } else {
    edges_before(sites, caller - 1) + edges_from(sites, caller - 1).size
  }
}

// The caller's edges, from the sites that are done, lie just before its cursor.
spec fn is_placed(sites: [Site], done: Int, caller: Int, all: [Edge], cursor: Int) -> Bool {
  0 <= done <= sites.size
    and edges_before(sites, caller) <= cursor <= all.size
    and all[edges_before(sites, caller)..cursor] == edges_from(sites[..done], caller)
}

proof fn callers_are_in_order(sites: [Site], first: Int, second: Int) {
  about edges_before(sites, first), edges_before(sites, second)

  decreases second

  claim if 0 <= first < second {
    edges_before(sites, first) + edges_from(sites, first).size <= edges_before(sites, second)
  }

  if 0 <= first < second { callers_are_in_order(sites, first, second - 1) }
}

proof fn edges_only_grow(sites: [Site], done: Int, caller: Int) {
  require 0 <= done <= sites.size
  decreases sites.size

  claim edges_from(sites[..done], caller).size <= edges_from(sites, caller).size

  if done < sites.size { edges_only_grow(sites[..sites.size - 1], done, caller) }
}

// Writing one site's edges doesn't overwrite another caller's.
proof fn stays_placed(
  sites: [Site],
  done: Int,
  caller: Int,
  before: [Edge],
  after: [Edge],
  cursor: Int,
  from: Int,
) {
  require 0 <= done < sites.size

  spec (writer, edges) = (Int(sites[done].caller), edges_of(sites[done]))

  require caller >= 0,
    is_placed(sites, done, caller, before, cursor),
    is_placed(sites, done, writer, before, from)
  require from + edges.size <= before.size,
    after == before[..from] + edges + before[from + edges.size..]

  claim is_placed(
    sites,
    done + 1,
    caller,
    after,
    if caller == writer { from + edges.size } else { cursor },
  )

  edges_only_grow(sites, done, caller)
  edges_only_grow(sites, done + 1, writer)
  prove sites[..done + 1][..done] == sites[..done]
}
