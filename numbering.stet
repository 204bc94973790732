// Numbers the paths through a call graph, in the manner of Ball and Larus.
//
// The paths that begin at a function are numbered from 0, which is the path that makes no call.
// Each call that the function can make owns the next range of numbers, with one for each path that
// begins at its callee. Where that range starts is the call's addend, so a path's number is the sum
// of its calls' addends.
//
// A recursive call would need an endless range, so it's cut. It owns just one number, and the path
// ends there. So is a call whose range would make the numbers overflow, and one whose callee isn't
// known. A chain that goes on past a cut is a list of paths, which are its segments.
//
// A saved plan is numbered again when it's loaded, so it relies on these same choices of cuts.
import graph

// The graph library takes this many functions, and this many edges that have a callee.
internal const max_graph_size = 1 << 30

// Functions and call sites are both numbered from 0.
internal type Function = u32 where it < max_graph_size

// An edge with no callee stands for all the functions that an indirect call isn't expected to
// reach.
internal data Edge { site: u32, callee: Function? }

// All the edges, in order of their callers. `starts` has where each caller's begin, and then their
// total.
internal data Edges { all: List<Edge>, starts: List<u32> } where starts.size >= 1

internal fn Edges.function_count(self) -> Size { @starts.size - 1 }

internal inline fn Edges.leaving(self, function: Int) -> [Edge] {
  @all[@starts[function]..@starts[function + 1]]
}

internal type Number = Int where it >= 0
internal type PathLimit = Int where it >= 1

// An edge, with the addend that it was given. To fit in 16 bytes, `link` holds four times the
// callee, plus 1 if the exit is cut, plus 2 if it has no callee.
internal data Exit { addend: Number, site: u32, link: u32 }

inline fn Exit.of(edge: Edge, addend: Number, is_cut: Bool) -> Exit {
  target = if edge.callee is some(callee) { 4 * Int(callee) } else { 2 }
  Exit { addend, site: edge.site, link: u32(target + Int(is_cut)) }
}

internal inline fn Exit.is_cut(self) -> Bool { @link % 2 == 1 }

internal inline fn Exit.callee(self) -> Function? {
  if @link % 4 >= 2 { none } else { Function(@link / 4) }
}

// These two are for searches, where each compiles to one comparison.
internal inline fn Exit.leads_to(self, callee: u32) -> Bool { @link / 2 == 2 * Int(callee) }
internal inline fn Exit.is_before(self, callee: u32) -> Bool { @link < 4 * Int(callee) }

// The function that a path is in after this exit, unless the exit ends the path.
internal inline fn Exit.continues_in(self) -> Function? {
  if @link % 4 == 0 { Function(@link / 4) } else { none }
}

// A function, and where its exits are in the list of them all. They're in order of their addends.
internal data Node { path_count: Number, first: u32, end: u32 }

internal type Numbering { internal readonly nodes: List<Node>, internal readonly exits: List<Exit> }
  claim every node in @nodes { is_sound(node, @exits, @nodes) }
  claim every exit in @exits { exit.is_among(@nodes.size) }
  claim @nodes.size <= 1 << 30

internal inline fn Numbering.exits_of(self, node: Node) -> [Exit] { @exits[node.first..node.end] }

// Gives no function more than `max_paths` paths. Cycles are cut where they close, as seen from the
// entries, so the first trip into a recursion stays in its segment.
internal fn Numbering.new(edges: Edges, entries: [Int], max_paths: PathLimit) -> Numbering {
  require every function in 0..edges.function_count() { edges.leaving(function).size < max_paths }

  claim result.nodes.size == edges.function_count()
  claim every function, node in result.nodes {
    node.path_count <= max_paths and are_for(result.exits_of(node), edges.leaving(function))
  }

  claim every at in 0..result.exits.size { has_owner(at, result.nodes) }

  order = callees_first(edges, entries)

  // A count of 0 marks a function that hasn't been numbered yet.
  var nodes = List.filled(edges.function_count(), Node { path_count: 0, first: 0, end: 0 })
  var exits = List<Exit>()
  exits.reserve_exact(edges.all.size)
  for at, function in order {
    invariant nodes.size == edges.function_count()
    invariant every node in nodes { node.path_count == 0 or is_sound(node, exits, nodes) }
    invariant every numbered, node in nodes {
      node.path_count == 0
        or (node.path_count <= max_paths
          and are_for(exits[node.first..node.end], edges.leaving(numbered)))
    }

    invariant every exit in exits { exit.is_among(nodes.size) }
    invariant every exit in 0..exits.size { has_owner(exit, nodes) }
    invariant every done in order[..at] { nodes[done].path_count > 0 }

    if nodes[function].path_count > 0 { panic("a postorder has each function once") }
    leaving = edges.leaving(function)
    widest = widest_range(leaving, nodes, max_paths)
    spec before = nodes
    nodes[function] = number_exits(leaving, nodes, widest, edit exits)
    prove every node in nodes { node.path_count == 0 or is_sound(node, exits, nodes) } by {
      stays_sound(node, exits, before, nodes)
    }

    // The earlier exits keep their owners. Without this step, the proof takes a long search.
    prove every exit in 0..exits.size {
      if has_owner(exit, before) { has_owner(exit, nodes) }
    }
  }

  Numbering { nodes, exits }
}

fn callees_first(edges: Edges, entries: [Int]) -> List<u32> {
  claim edges.function_count() <= 1 << 30
  claim every function in 0..edges.function_count() {
    any each in result { each == function }
  }

  calls = graph.Graph.filled_by(edges.function_count(), (edit out, function) => {
    for edge in edges.leaving(function) {
      if edge.callee is some(callee) { out.add(callee) }
    }
  })

  var starts = copy entries
  starts.append(List.filled_by(edges.function_count(), function => function))

  // allow(slow-guard): It checks each start once, which costs less than the search.
  calls.postorder(starts)
}

// Returns the most numbers that one of a function's calls may own.
//
// If they don't all fit, it leaves the function with about the square root of the limit. Cutting
// only what's needed would leave it nearly full, so that each of its callers overflowed in turn.
fn widest_range(edges: [Edge], nodes: [Node], max_paths: PathLimit) -> Int {
  needed = 1 + edges.sum(edge => i128(max(paths_below(edge, nodes), 1)))
  if needed <= max_paths { max_paths } else { max(max_paths.isqrt() / edges.size, 1) }
}

// Returns 0 for an edge that has to be cut. Callees are numbered before their callers, so one that
// has no count yet closes a cycle.
fn paths_below(edge: Edge, nodes: [Node]) -> Number {
  if edge.callee is some(callee) { nodes[callee].path_count } else { 0 }
}

// Appends a function's exits, and returns its node.
fn number_exits(edges: [Edge], nodes: [Node], widest: Int, edit exits: List<Exit>) -> Node {
  require widest >= 1

  claim is_sound(result, exits, nodes) and are_for(exits[result.first..result.end], edges)
  claim exits.size >= (old exits).size and exits[..(old exits).size] == old exits
  claim result.first == (old exits).size and result.end == exits.size
  claim every exit in exits[(old exits).size..] { exit.is_among(nodes.size) }
  claim result.path_count <= 1 + edges.size * widest
  claim result.path_count <= 1 + edges.sum(edge => i128(max(paths_below(edge, nodes), 1)))

  first = exits.size
  var next: Number = 1
  for at, edge in edges {
    // Each exit's range starts where the last one's ended.
    invariant are_sound(exits[first..], next, nodes) and are_for(exits[first..], edges[..at])

    below = paths_below(edge, nodes)
    is_cut = below == 0 or below > widest
    exits.push(Exit.of(edge, next, is_cut))
    next += if is_cut { 1 } else { below }
  }

  Node { path_count: next, first: u32(first), end: u32(exits.size) }
}

// Returns the position, among a function's exits, of the one whose range has this number.
internal inline fn exit_owning(exits: [Exit], number: Number) -> Int {
  exits.partition_point(exit => exit.addend <= number) - 1
}

// Returns the path that begins at `start` and has this number. It reuses `spare`'s memory.
internal fn Numbering.path(
  self,
  start: Size,
  number: Number,
  take spare: List<Exit> = [],
) -> List<Exit> {
  require start < @nodes.size, number < @nodes[start].path_count

  claim never panics
  claim @is_path(start, result) and number_of(result) == number
  claim result == @path_of(start, number)

  var path = take spare, function = start, left = number
  path.clear()
  while left > 0 {
    invariant function < @nodes.size and left < @nodes[function].path_count
    invariant @is_path(start, path) and function_after(start, path) == function
    invariant number_of(path) + left == number
    invariant path + @path_of(function, left) == @path_of(start, number)
    decreases left

    exits = @exits_of(@nodes[function])
    exit = exits[exit_owning(exits, left)]
    path.push(exit)
    left -= exit.addend
    function = exit.continues_in() else break
  }

  path
}

// The claims above are written in terms of these definitions.

// Each edge has its exit, and there are no others.
internal spec fn are_for(exits: [Exit], edges: [Edge]) -> Bool {
  exits.size == edges.size and every i, exit in exits {
    exit.site == edges[i].site and exit.callee() == edges[i].callee
  }
}

// The exit at this position is among those of a function that has been numbered.
internal spec fn has_owner(at: Int, nodes: [Node]) -> Bool {
  any node in nodes { node.path_count > 0 and node.first <= at < node.end }
}

// Each site's exits are in a row, in order of their callees, and one with no callee comes last.
internal spec fn are_grouped(exits: [Exit]) -> Bool {
  every j in 0..exits.size {
    every i in 0..j {
      if exits[i].site == exits[j].site {
        exits[i + 1].site == exits[j].site
          and exits[j - 1].site == exits[j].site
          and exits[i].edge().comes_before(exits[j].edge())
      }
    }
  }
}

internal spec fn Exit.edge(self) -> Edge { Edge { site: @site, callee: @callee() } }

internal spec fn Edge.comes_before(self, other: Edge) -> Bool {
  if @site != other.site { return @site < other.site }
  @callee is some(first) and if other.callee is some(second) { first < second } else { true }
}

// It leads to one of this many functions, or else it's cut.
internal spec fn Exit.is_among(self, function_count: Int) -> Bool {
  if @callee() is some(callee) { callee < function_count } else { @is_cut() }
}

// How many numbers an exit owns. It's 0 if the exit leads to a function that isn't numbered.
internal spec fn range_size(exit: Exit, nodes: [Node]) -> Int {
  callee = exit.continues_in() else return 1
  if callee < nodes.size { nodes[callee].path_count } else { 0 }
}

// The exits' ranges are in order, and fill the numbers from 1 up to `end` with no gap or overlap.
internal spec fn are_sound(exits: [Exit], end: Int, nodes: [Node]) -> Bool {
  (if exits.size == 0 { end } else { exits[0].addend }) == 1 and every i, exit in exits {
    range_size(exit, nodes) >= 1
      and exit.addend >= 1
      and exit.addend + range_size(exit, nodes) <= end
      and exit.addend + range_size(exit, nodes)
        == (if i + 1 < exits.size { exits[i + 1].addend } else { end })
      and every j in i + 1..exits.size { exit.addend + range_size(exit, nodes) <= exits[j].addend }
  }
}

internal spec fn is_sound(node: Node, exits: [Exit], nodes: [Node]) -> Bool {
  node.first <= node.end <= exits.size
    and are_sound(exits[node.first..node.end], node.path_count, nodes)
}

// Numbering another function doesn't disturb one that's done.
proof fn stays_sound(node: Node, exits: [Exit], before: [Node], after: [Node]) {
  require after.size == before.size
  require every i, each in before {
    each.path_count == 0 or after[i].path_count == each.path_count
  }

  claim if is_sound(node, exits, before) { is_sound(node, exits, after) }
}

// Where a path has got to, or none if it has been cut.
internal spec fn function_after(start: Size, path: [Exit]) -> Size? {
  last = path.last() else return start
  Size(try last.continues_in())
}

// Each exit leaves the function that the exits before it lead to.
internal spec fn Numbering.is_path(self, start: Size, path: [Exit]) -> Bool {
  every i, exit in path {
    function_after(start, path[..i]) is some(function)
      and function < @nodes.size
      and @exits_of(@nodes[function]).has(exit)
  }
}

internal spec fn number_of(path: [Exit]) -> Int { path.sum(exit => exit.addend) }

internal spec fn Numbering.has_path(self, start: Int, number: Int) -> Bool {
  0 <= start < @nodes.size and 0 <= number < @nodes[start].path_count
}

// What `path` returns, in a form that other definitions can use.
internal spec fn Numbering.path_of(self, start: Int, number: Int) -> [Exit] {
  decreases number

  claim every at, exit in result {
    exit.is_among(@nodes.size) and (at + 1 == result.size or not exit.is_cut())
  }

  if number == 0 or not @has_path(start, number) { return [] }
  exits = @exits_of(@nodes[start])
  exit = exits[exit_owning(exits, number)]
  callee = exit.continues_in() else return [exit]
  [exit] + @path_of(callee, number - exit.addend)
}
