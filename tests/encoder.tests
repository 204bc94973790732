import callchain { Call, CallGraph, Encoder, FunctionId, Plan, TooManyCalls }
import ./helpers { encoder_after }
import ./programs { Machine, Program }
import ./walk { sites_of, walk_plan }

test "a chain with no recursion is one number" {
  var graph = CallGraph.new()
  main = graph.add_function("main")
  load = graph.add_function("load")
  read = graph.add_function("read")
  _ = graph.add_call(main, load, "main:1")
  reload = graph.add_call(main, load, "main:2")
  reading = graph.add_call(load, read, "load:1")
  plan = Plan.new(graph, [main])

  var encoder = plan.encoder(main)
  expect plan.backtrace(encoder).calls().count() == 0
  encoder.enter(plan.step(reload))
  encoder.enter(plan.step(reading))
  expect encoder.number == 4 and encoder.segment_count() == 1
  expect plan.backtrace(encoder).calls().list()
    == [Call { site: reload, callee: load }, Call { site: reading, callee: read }]
}

test "each trip around a recursion starts a segment, and the backtrace folds them" {
  var graph = CallGraph.new()
  main = graph.add_function("main")
  even = graph.add_function("even")
  odd = graph.add_function("odd")
  start = graph.add_call(main, even, "main:1")
  down = graph.add_call(even, odd, "even:1")
  back = graph.add_call(odd, even, "odd:1")
  plan = Plan.new(graph, [main])

  var encoder = plan.encoder(main)
  sites = [start] + List.filled_by(200, at => if at % 2 == 0 { down } else { back })
  for site in sites { encoder.enter(plan.step(site)) }
  expect encoder.segment_count() == 101

  backtrace = plan.backtrace(encoder)
  expect backtrace.calls().map(call => call.site) == sites
  expect backtrace.runs.map(run => (run.calls.size, run.times)) == [(3, 1), (2, 99)]
}

test "an indirect call starts a segment only if its callee wasn't expected" {
  var graph = CallGraph.new()
  main = graph.add_function("main")
  card = graph.add_function("card")
  plugin = graph.add_function("plugin")
  cash = graph.add_function("cash")
  pay = graph.add_indirect_call(main, [cash, card, cash], "main:1")
  fallback = graph.add_call(plugin, cash, "plugin:1")
  plan = Plan.new(graph, [main])
  expect [main, card, plugin, cash].map(callee => plan.step_to(pay, callee).starts_segment)
    == [true, false, true, false]

  var encoder = plan.encoder(main)
  encoder.enter(plan.step_to(pay, plugin))
  encoder.enter(plan.step_to(fallback, cash))
  expect encoder.segment_count() == 2
  expect plan.backtrace(encoder).calls().list()
    == [Call { site: pay, callee: plugin }, Call { site: fallback, callee: cash }]
}

test "a limit that's too small for one function's calls is refused" {
  var graph = CallGraph.new()
  main = graph.add_function("main")
  for _ in 0..3 { _ = graph.add_call(main, main, "main:1") }
  expect Plan.new(graph, [main], 3) fails TooManyCalls { function: "main", max_paths: 3 }
  expect Plan.new(graph, [main], 4) succeeds
  expect "{TooManyCalls { function: "main", max_paths: 3 }}"
    == "main makes too many calls for a max_paths of 3"
}

test "unwinding crosses segments, and the surviving frame can call and return again" {
  plan = walk_plan()
  var encoder = encoder_after(plan, sites_of("ml"))
  mark = encoder.mark()
  for _ in 0..2 {
    for site in sites_of("lrr") { encoder.enter(plan.step(site)) }
    encoder.unwind(mark)
    expect plan.backtrace(encoder).calls().map(call => call.site) == sites_of("ml")
  }

  for site in sites_of("lm") { encoder.leave(plan.step(site)) }
  expect encoder == plan.encoder(FunctionId(0))
}

// The number after `unwind` picks the frame that survives.
type Move = call(u8) | call_twice(u8) | leave | unwind(u8)

test "the encoder and its codes agree with a plain stack" (program: Program, moves: List<Move>) {
  var machine = Machine.new(program)

  // The encoder as it was when each frame on the stack began.
  var frames: List<Encoder> = [machine.encoder]
  for move in moves {
    match move {
      :call(pick) => machine.pick(pick)
      :call_twice(pick) => {
        machine.pick(pick)
        if machine.stack.size == frames.size { frames.push(machine.encoder) }
        machine.pick(pick)
      }
      :leave => machine.leave()
      :unwind(pick) => {
        depth = Int(pick) % frames.size
        machine.encoder.unwind(frames[depth].mark())
        machine.stack.truncate(depth)
      }
    }

    if machine.stack.size == frames.size { frames.push(machine.encoder) }
    frames.truncate(machine.stack.size + 1)
    expect machine.encoder == frames[machine.stack.size]

    backtrace = machine.plan.decode(machine.plan.code(machine.encoder))
    expect backtrace == machine.plan.backtrace(machine.encoder)
    expect backtrace.entry == FunctionId(program.entry)
    expect backtrace.calls().list() == machine.stack
  }
}
