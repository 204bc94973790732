// Numbers the paths through a call graph, in the manner of Ball and Larus.
//
// The paths that begin at a function are numbered from 0, which is the path that makes no call.
// Each call that the function can make owns the next range of numbers, with one for each path that
// begins at its callee. Where that range starts is the call's addend, so a path's number is the sum
// of its calls' addends.
//
// A recursive call would need an endless range, so it's cut. It owns just one number, and the path
// ends there. So is a call whose range would make the numbers overflow, and one whose callee isn't
// known. A chain that goes on past a cut is a list of paths, which are its segments.
import graph

// Functions and call sites are both numbered from 0. An edge with no callee stands for all the
// functions that an indirect call isn't expected to reach.
internal data Edge { site: Size, callee: Size? }

internal type Number = Int where it >= 0
internal type PathLimit = Int where it >= 1

// An edge, with the addend that it was given.
internal data Exit { site: Size, callee: Size?, addend: Number, is_cut: Bool }

// The function that a path is in after this exit, unless the exit ends the path.
internal fn Exit.continues_in(self) -> Size? {
  if @is_cut { none } else { @callee }
}

// A function, with its exits in order of their addends.
internal data Node { path_count: Number, exits: List<Exit> }

internal type Numbering { internal readonly nodes: List<Node> }
  claim every node in @nodes { is_sound(node, @nodes) }

// Takes the edges that leave each function, and gives no function more than `max_paths` paths.
// Cycles are cut where they close, as seen from the entries, so the first trip into a recursion
// stays in its segment.
internal fn Numbering.new(edges: [List<Edge>], entries: [Int], max_paths: PathLimit) -> Numbering {
  require edges.all(leaving => leaving.size < max_paths)

  claim result.nodes.size == edges.size
  claim every function, node in result.nodes {
    node.path_count <= max_paths and are_for(node.exits, edges[function])
  }

  calls = graph.Graph.of(edges, (edit out, leaving) => {
    for edge in leaving {
      if edge.callee is some(callee) { out.add(callee) }
    }
  })

  var starts = copy entries
  starts.append(List.filled_by(edges.size, function => function))

  // A count of 0 marks a function that hasn't been numbered yet.
  var nodes = List.filled(edges.size, Node { path_count: 0, exits: [] })

  // allow(slow-guard): It checks each start once, which costs less than the search.
  order = calls.postorder(starts)
  for at, function in order {
    invariant nodes.size == edges.size
    invariant every node in nodes { node.path_count == 0 or is_sound(node, nodes) }
    invariant every numbered, node in nodes {
      node.path_count == 0
        or (node.path_count <= max_paths and are_for(node.exits, edges[numbered]))
    }

    invariant every done in order[..at] { nodes[done].path_count > 0 }

    if nodes[function].path_count > 0 { panic("a postorder has each function once") }
    widest = widest_range(edges[function], nodes, max_paths)
    spec before = nodes
    nodes[function] = number_exits(edges[function], nodes, widest)
    prove every node in nodes { node.path_count == 0 or is_sound(node, nodes) } by {
      stays_sound(node, before, nodes)
    }
  }

  prove every function in 0..nodes.size { starts[entries.size + function] == function }
  Numbering { nodes }
}

// Returns the most numbers that one of a function's calls may own.
//
// If they don't all fit, it leaves the function with about the square root of the limit. Cutting
// only what's needed would leave it nearly full, so that each of its callers overflowed in turn.
fn widest_range(edges: [Edge], nodes: [Node], max_paths: PathLimit) -> Int {
  needed = 1 + edges.sum(edge => i128(max(paths_below(edge, nodes), 1)))
  if needed <= max_paths { max_paths } else { max(max_paths.isqrt() / edges.size, 1) }
}

// Returns 0 for an edge that has to be cut. Callees are numbered before their callers, so one that
// has no count yet closes a cycle.
fn paths_below(edge: Edge, nodes: [Node]) -> Number {
  if edge.callee is some(callee) { nodes[callee].path_count } else { 0 }
}

fn number_exits(edges: [Edge], nodes: [Node], widest: Int) -> Node {
  require widest >= 1

  claim is_sound(result, nodes) and are_for(result.exits, edges)
  claim result.path_count <= 1 + edges.size * widest
  claim result.path_count <= 1 + edges.sum(edge => i128(max(paths_below(edge, nodes), 1)))

  var exits = List<Exit>(), next: Number = 1
  for at, edge in edges {
    // Each exit's range starts where the last one's ended.
    invariant are_sound(exits, next, nodes) and are_for(exits, edges[..at])
    invariant next <= 1 + edges[..at].sum(done => i128(max(paths_below(done, nodes), 1)))

    below = paths_below(edge, nodes)
    is_cut = below == 0 or below > widest
    exits.push(Exit { site: edge.site, callee: edge.callee, addend: next, is_cut })
    next += if is_cut { 1 } else { below }
  }

  Node { path_count: next, exits }
}

// Returns the position of the exit whose range has this number.
internal fn Node.exit_owning(self, number: Number) -> Int {
  @exits.partition_point(exit => exit.addend <= number) - 1
}

// Returns the path that begins at `start` and has this number.
internal fn Numbering.path(self, start: Size, number: Number) -> List<Exit> {
  require start < @nodes.size, number < @nodes[start].path_count

  claim never panics
  claim @is_path(start, result) and number_of(result) == number

  var path = List<Exit>(), function = start, left = number
  while left > 0 {
    invariant function < @nodes.size and left < @nodes[function].path_count
    invariant @is_path(start, path) and function_after(start, path) == function
    invariant number_of(path) + left == number
    decreases left

    exit = @nodes[function].exits[@nodes[function].exit_owning(left)]
    path.push(exit)
    left -= exit.addend
    function = exit.continues_in() else break
  }

  path
}

// The claims above are written in terms of these definitions.

// Each edge has its exit, and there are no others.
spec fn are_for(exits: [Exit], edges: [Edge]) -> Bool {
  exits.size == edges.size and every i, exit in exits {
    exit.site == edges[i].site and exit.callee == edges[i].callee
  }
}

// How many numbers an exit owns. It's 0 if the exit leads to a function that isn't numbered.
internal spec fn range_size(exit: Exit, nodes: [Node]) -> Int {
  callee = exit.continues_in() else return 1
  if callee < nodes.size { nodes[callee].path_count } else { 0 }
}

// The exits' ranges are in order, and fill the numbers from 1 up to `end` with no gap or overlap.
internal spec fn are_sound(exits: [Exit], end: Int, nodes: [Node]) -> Bool {
  (if exits.size == 0 { end } else { exits[0].addend }) == 1 and every i, exit in exits {
    range_size(exit, nodes) >= 1
      and exit.addend >= 1
      and exit.addend + range_size(exit, nodes) <= end
      and exit.addend + range_size(exit, nodes)
        == (if i + 1 < exits.size { exits[i + 1].addend } else { end })
      and every j in i + 1..exits.size { exit.addend + range_size(exit, nodes) <= exits[j].addend }
  }
}

internal spec fn is_sound(node: Node, nodes: [Node]) -> Bool {
  are_sound(node.exits, node.path_count, nodes)
}

// Numbering another function doesn't disturb one that's done.
proof fn stays_sound(node: Node, before: [Node], after: [Node]) {
  require after.size == before.size
  require every i, each in before {
    each.path_count == 0 or after[i].path_count == each.path_count
  }

  claim if is_sound(node, before) { is_sound(node, after) }
}

// Where a path has got to, or none if it has been cut.
internal spec fn function_after(start: Size, path: [Exit]) -> Size? {
  if path.size == 0 { start } else { path[path.size - 1].continues_in() }
}

// Each exit leaves the function that the exits before it lead to.
internal spec fn Numbering.is_path(self, start: Size, path: [Exit]) -> Bool {
  every i, exit in path {
    (if i == 0 { some(start) } else { path[i - 1].continues_in() }) is some(function)
      and function < @nodes.size
      and @nodes[function].exits.has(exit)
  }
}

internal spec fn number_of(path: [Exit]) -> Int { path.sum(exit => exit.addend) }
