// Takes each call as (caller, callee). Function 0 is the entry.
fn numbered(
  function_count: Size,
  calls: [(Int, Int)],
  max_paths: PathLimit = Int.max_value(),
) -> Numbering {
  var edges = List.filled(function_count, List<Edge>())
  for site, (caller, callee) in calls {
    edges[caller].push(Edge { site: u32(site), callee: Function(u32(callee)) })
  }

  starts = List.filled_by(function_count + 1, end => u32(edges[..end].sum(leaving => leaving.size)))
  Numbering.new(Edges { all: edges.flatten(), starts }, [0], max_paths)
}

fn sites_by_number(numbering: Numbering, start: Size) -> List<List<Int>> {
  List.filled_by(numbering.nodes[start].path_count, number => {
    numbering.path(start, number).map(exit => Int(exit.site))
  })
}

fn cut_sites(numbering: Numbering) -> List<Int> {
  numbering.exits.filter(exit => exit.is_cut()).map(exit => Int(exit.site)).sorted()
}

test "a diamond's paths are numbered in depth-first order" {
  numbering = numbered(4, [(0, 1), (0, 2), (1, 3), (2, 3)])
  expect sites_by_number(numbering, 0) == [[], [0], [0, 2], [1], [1, 3]]
  expect cut_sites(numbering).is_empty()
}

test "two calls to one function are different paths" {
  expect sites_by_number(numbered(2, [(0, 1), (0, 1)]), 0) == [[], [0], [1]]
}

test "a cycle is cut only at the call that closes it" {
  numbering = numbered(3, [(0, 2), (2, 1), (1, 2), (1, 1)])
  expect cut_sites(numbering) == [2, 3]
  expect sites_by_number(numbering, 0) == [[], [0], [0, 1], [0, 1, 2], [0, 1, 3]]
}

test "a function that no entry reaches is numbered too" {
  expect sites_by_number(numbered(3, [(1, 2)]), 1) == [[], [0]]
}

// Each function calls the next from two places, so the paths double at every rung.
fn numbered_ladder(rungs: Size, max_paths: PathLimit) -> Numbering {
  numbered(rungs + 1, List.filled_by(2 * rungs, site => (site / 2, site / 2 + 1)), max_paths)
}

test "paths that just fit aren't cut" {
  expect cut_sites(numbered_ladder(3, 15)).is_empty()
  expect cut_sites(numbered_ladder(3, 14)) == [0, 1]

  tallest = numbered_ladder(62, Int.max_value())
  expect tallest.nodes[0].path_count == Int.max_value() and cut_sites(tallest).is_empty()
  expect tallest.path(0, Int.max_value() - 1).map(exit => Int(exit.site))
    == List.filled_by(62, rung => 2 * rung + 1)
}

test "an overflow makes room for the callers above it" {
  expect cut_sites(numbered_ladder(200, Int.max_value())) == [26, 27, 150, 151, 274, 275]
}

test "a call to a small helper isn't cut when its caller overflows" {
  rungs = List.filled_by(126, site => (site / 2, site / 2 + 1))
  expect cut_sites(numbered(65, rungs + [(0, 64)])) == [0, 1]
}

type OneOfFive = Int where 0 <= it < 5
type Calls = List<(OneOfFive, OneOfFive)> where it.size <= 14

// Lists the paths by walking the graph, and knows nothing of addends.
fn all_paths(calls: Calls, cut: [Int], start: Int) -> List<List<Int>> {
  var paths: List<List<Int>> = [[]]
  for site, (caller, callee) in calls {
    if caller != start { continue }
    if cut.has(site) {
      paths.push([site])
    } else {
      for rest in all_paths(calls, cut, callee) { paths.push([site] + rest) }
    }
  }

  paths
}

test "every path has its own number, and no number is wasted" (calls: Calls, start: OneOfFive) {
  max_paths = each(calls.size + 1, 30, Int.max_value())
  numbering = numbered(5, calls.map(((caller, callee)) => (Int(caller), Int(callee))), max_paths)
  expect numbering.nodes[start].path_count <= max_paths
  expect sites_by_number(numbering, start) == all_paths(calls, cut_sites(numbering), start)
  for number in 0..numbering.nodes[start].path_count {
    expect numbering.path(start, number).sum(exit => Int(exit.addend)) == number
  }
}
