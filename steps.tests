import ./callchain { Call, CallGraph, Plan }

const function_count = 1_000

// Has one indirect call, in function 0, and tries it with every callee.
fn try_every_callee(expected: [FunctionId]) {
  var graph = CallGraph.new()
  for _ in 0..function_count { _ = graph.add_function("f") }
  site = graph.add_indirect_call(FunctionId(0), expected, "first")

  // This one's exits come next, and mustn't be taken for the first's.
  _ = graph.add_indirect_call(FunctionId(0), List.filled_by(8, at => FunctionId(at)), "second")
  plan = Plan.new(graph, [FunctionId(0)])
  for function in 0..function_count {
    callee = FunctionId(function)
    step = plan.step_to(site, callee)
    expect step.starts_segment == (function == 0 or not expected.has(callee))

    var encoder = plan.encoder(FunctionId(0))
    encoder.enter(step)
    expect plan.backtrace(encoder).calls().list() == [Call { site, callee }]
  }
}

test "an indirect call finds each callee, however many it expects" {
  try_every_callee(List.filled_by(each(0, 1, 7, 8, 9, 100), at => FunctionId(1 + 3 * at)))
}

test "callees that share a tag are told apart" {
  all = List.filled_by(function_count, at => FunctionId(at))
  tag = tag_of(each(u32(0), 5))
  alike = all.filter(callee => tag_of(u32(callee)) == tag)
  expect alike.size >= 3
  try_every_callee(alike[1..])
}

// A wrong tag gives no wrong answer, since the search takes over. It only makes the call slow.
test "the tags lead straight to each expected callee" {
  count = each(1..=max_tags)
  exits = List.filled_by(count, at => Exit { addend: 1 + at, site: 0, link: u32(4 * (7 + at)) })
  for at in 0..count { expect place_of(tag_of(u32(7 + at)), tags_of(exits)) == at }
}
