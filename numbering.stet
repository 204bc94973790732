// Numbers the paths through a call graph, in the manner of Ball and Larus.
//
// The paths that begin at a function are numbered from 0, which is the path that makes no call.
// Each call that the function can make owns the next range of numbers, with one for each path that
// begins at its callee. Where that range starts is the call's addend, so a path's number is the sum
// of its calls' addends.
//
// A recursive call would need an endless range, so it's cut. It owns just one number, and the path
// ends there. So is a call whose range would make the numbers overflow, and one whose callee isn't
// known. A chain that goes on past a cut is a list of paths, which are its segments.
import graph

// Functions and call sites are both numbered from 0. An edge with no callee stands for all the
// functions that an indirect call isn't expected to reach.
internal data Edge { site: Size, callee: Size? }

internal type Number = Int where it >= 0
internal type PathLimit = Int where it >= 1

// An edge, with the addend that it was given.
internal data Exit { site: Size, callee: Size?, addend: Number, is_cut: Bool }

// The function that a path is in after this exit, unless the exit ends the path.
internal fn Exit.continues_in(self) -> Size? {
  if @is_cut { none } else { @callee }
}

// A function, with its exits in order of their addends.
internal data Node { path_count: Number, exits: List<Exit> }

internal type Numbering { internal readonly nodes: List<Node> }

// Takes the edges that leave each function, and gives no function more than `max_paths` paths.
// Cycles are cut where they close, as seen from the entries, so the first trip into a recursion
// stays in its segment.
internal fn Numbering.new(edges: [List<Edge>], entries: [Int], max_paths: PathLimit) -> Numbering {
  require edges.all(leaving => leaving.size < max_paths)

  calls = graph.Graph.of(edges, (edit out, leaving) => {
    for edge in leaving {
      if edge.callee is some(callee) { out.add(callee) }
    }
  })

  var starts = copy entries
  for function in 0..edges.size { starts.push(function) }

  // A count of 0 marks a function that hasn't been numbered yet.
  var nodes = List.filled(edges.size, Node { path_count: 0, exits: [] })

  // allow(slow-guard): It checks each start once, which costs less than the search.
  order = calls.postorder(starts)
  for function in order {
    widest = widest_range(edges[function], nodes, max_paths)
    nodes[function] = number_exits(edges[function], nodes, widest)
  }

  Numbering { nodes }
}

// Returns the most numbers that one of a function's calls may own.
//
// If they don't all fit, it leaves the function with about the square root of the limit. Cutting
// only what's needed would leave it nearly full, so that each of its callers overflowed in turn.
fn widest_range(edges: [Edge], nodes: [Node], max_paths: PathLimit) -> Int {
  needed = 1 + edges.sum(edge => i128(max(paths_below(edge, nodes), 1)))
  if needed <= max_paths { max_paths } else { max(max_paths.isqrt() / edges.size, 1) }
}

// Returns 0 for an edge that has to be cut. Callees are numbered before their callers, so one that
// has no count yet closes a cycle.
fn paths_below(edge: Edge, nodes: [Node]) -> Number {
  if edge.callee is some(callee) { nodes[callee].path_count } else { 0 }
}

fn number_exits(edges: [Edge], nodes: [Node], widest: Int) -> Node {
  var exits = List<Exit>(), next: Number = 1
  for edge in edges {
    below = paths_below(edge, nodes)
    is_cut = below == 0 or below > widest
    exits.push(Exit { site: edge.site, callee: edge.callee, addend: next, is_cut })
    next += if is_cut { 1 } else { below }
  }

  Node { path_count: next, exits }
}

// Returns the position of the exit whose range has this number.
internal fn Node.exit_owning(self, number: Number) -> Int {
  @exits.partition_point(exit => exit.addend <= number) - 1
}

// Returns the path that begins at `start` and has this number.
internal fn Numbering.path(self, start: Size, number: Number) -> List<Exit> {
  require start < @nodes.size, number < @nodes[start].path_count

  var path = List<Exit>(), function = start, left = number
  while left > 0 {
    exit = @nodes[function].exits[@nodes[function].exit_owning(left)]
    path.push(exit)
    left -= exit.addend
    function = exit.continues_in() else break
  }

  path
}
