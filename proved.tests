import ./callchain { CallGraph }

// Thread's claims would say nothing if no run could meet their conditions, so here's one that does.
test "a Thread can make every kind of call, return and unwind" {
  var graph = CallGraph.new()
  main = graph.add_function("main")
  walk = graph.add_function("walk")
  first = Call { site: graph.add_call(main, walk, "main:1"), callee: walk }
  hook = graph.add_indirect_call(walk, [walk], "walk:1")
  (again, stray) = (Call { site: hook, callee: walk }, Call { site: hook, callee: main })

  var thread = Thread.start(Plan.new(graph, [main]), main), codes = List<Text>()
  calls = [first] + List.filled(100, again) + [stray, first]
  for call in calls {
    codes.push(thread.code())
    thread.call(call, uses_step: call == first)
  }

  expect thread.calls() == calls and Set.of(codes).size == calls.size
  thread.leave()
  expect thread.code() == codes[102]
  for depth in [80, 80, 3, 0] {
    thread.unwind(depth)
    expect thread.code() == codes[depth]
  }
}
