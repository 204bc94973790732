// How a description counts the calls that are made again and again.
import callchain { CallGraph, Plan }
import ./walk { encoder_after, sites_of, walk_plan }

// Describes the chain at the desk, from its code.
fn described(plan: Plan, calls: Str) -> Text {
  plan.describe(plan.decode(plan.code(encoder_after(plan, sites_of(calls)))))
}

test "a count includes the first trip into a recursion" {
  var graph = CallGraph.new()
  main = graph.add_function("main")
  walk = graph.add_function("walk")
  _ = graph.add_call(main, walk, "main.src:3")
  _ = graph.add_call(walk, walk, "walk.src:9")
  expect described(Plan.new(graph, [main]), "m" + "l".repeat(499)) == """
    in walk
      from walk at walk.src:9
      (the line above, 499 times in all)
      from main at main.src:3
    """
}

test "a short streak is counted once a segment repeats" {
  expect described(walk_plan(), "mllrrlrlr") == """
    in walk
      from walk at r
      from walk at l
      from walk at r
      from walk at l
      from walk at r
      (the line above, 2 times in all)
      from walk at l
      from walk at l
      from main at m
    """
}
