import callchain { CallGraph, Encoder, FunctionId, Plan, SiteId }
import ./example { example }
import ./helpers { characters_in }
import ./programs { Machine, Program, Room, Site }

// Visits every chain that goes on from this one by up to `depth` calls, while `codes` has room.
fn visit_chains(edit machine: Machine, depth: Int, edit codes: Set<Text>, max_codes: Int) {
  if codes.size >= max_codes { return }
  code = machine.plan.code(machine.encoder)
  expect not codes.has(code)
  codes.add(code)

  backtrace = machine.plan.decode(code)
  expect backtrace.entry == FunctionId(machine.program.entry)
  expect backtrace.calls().list() == machine.stack
  if depth == 0 { return }
  for call in machine.choices() {
    machine.enter(call)
    visit_chains(edit machine, depth - 1, edit codes, max_codes)
    machine.leave()
  }
}

test "no two chains share a code, in a program with every kind of call" {
  sites = [
    Site { caller: 0, target: :direct(1) },
    Site { caller: 0, target: :direct(1) },
    Site { caller: 1, target: :direct(2) },
    Site { caller: 1, target: :direct(1) },
    Site { caller: 2, target: :direct(0) },
    Site { caller: 2, target: :indirect([3]) },
    Site { caller: 4, target: :indirect([]) },
  ]

  room = each(Room.all)
  var codes = Set<Text>()
  for entry in 0..=1 {
    var machine = Machine.new(Program { sites, room, entry })
    visit_chains(edit machine, 6, edit codes, Int.max_value())
  }

  expect codes.size == 1671  // That is how many chains have up to six calls.
}

test "no two chains share a code, in any program" (program: Program) {
  var codes = Set<Text>()
  for entry in 0..=1 {
    var machine = Machine.new(Program { ..program, entry })
    visit_chains(edit machine, 4, edit codes, 100 * (entry + 1))
  }

  expect codes.size >= 2
}

test "a deep recursion has a short code, which still says how deep it was" {
  plan = example()
  var encoder = plan.encoder(FunctionId(0))
  encoder.enter(plan.step(SiteId(0)))
  for _ in 0..100_000 { encoder.enter(plan.step(SiteId(1))) }

  code = plan.code(encoder)
  expect characters_in(code) == 12
  expect plan.decode(code).calls().count() == 100_001
  expect plan.describe(plan.decode(code)) == """
    in walk
      from walk at walk.src:9
      (the line above, 100000 times in all)
      from main at main.src:3
    """
}

test "a build in which only a line has moved refuses the code" {
  code = example().code(example().encoder(FunctionId(0)))
  expect example().decode(code) succeeds
  expect example(line: 4).decode(code) fails :no_match
}

test "a pasted code is read, whatever its hyphen has turned into" {
  plan = example()
  var encoder = plan.encoder(FunctionId(0))
  for site in [0] + [1].repeat(500) { encoder.enter(plan.step(SiteId(site))) }

  // A full-width hyphen, a minus sign, a soft hyphen, and a hyphen with a zero-width space.
  code = plan.code(encoder)
  pasted = code.replace("-", each("\u{ff0d}", "\u{2212}", "\u{ad}", "-\u{200b}"))
  expect pasted != code and plan.decode(pasted) == plan.backtrace(encoder)
}

test "a program with no calls has one code, which is all padding and check" {
  var graph = CallGraph.new()
  main = graph.add_function("main")
  plan = Plan.new(graph, [main])
  code = plan.code(plan.encoder(main))
  expect code.size == 4 and plan.describe(plan.decode(code)) == "in main"
}

// Each rung has two calls of the next, which are sites 2 * rung and 2 * rung + 1.
fn ladder(height: Size) -> Plan {
  var graph = CallGraph.new()
  rungs = List.filled_by(height + 1, rung => graph.add_function("rung {rung}"))
  for rung in 0..height {
    for label in ["first", "second"] { _ = graph.add_call(rungs[rung], rungs[rung + 1], label) }
  }

  Plan.new(graph, [rungs[0]])
}

// Goes down a ladder by the second call at every third rung, and checks the code there.
fn descend(plan: Plan, depth: Size) -> Encoder {
  sites = List.filled_by(depth, rung => SiteId(2 * rung + Int(rung % 3 == 0)))
  var encoder = plan.encoder(FunctionId(0))
  for site in sites { encoder.enter(plan.step(site)) }
  expect plan.decode(plan.code(encoder)).calls().map(call => call.site) == sites
  encoder
}

test "a chain in a graph with 2^200 paths takes four segments" {
  plan = ladder(200)
  for depth in 0..200 { _ = descend(plan, depth) }
  expect descend(plan, 200).segment_count() == 4
}

test "a shallow chain has a short code, and no code of one segment is over 16 characters" {
  plan = ladder(62)
  sizes = List.filled_by(63, depth => characters_in(plan.code(descend(plan, depth))))
  expect sizes[3] == 6 and sizes.is_sorted() and sizes[62] == 16
}

test "a long code is refused if a character is wrong, swapped, cut off or added at the end" {
  plan = ladder(200)
  code = plan.code(descend(plan, 200)).replace("-", "")
  expect code.size > 40
  for at in 0..code.size {
    wrong = if code[at] == '0' { "Z" } else { "0" }
    expect plan.decode(code[..at] + wrong + code[at + 1..]) fails :no_match
    expect plan.decode(code[..at]) fails :no_match

    var swapped = copy code.bytes
    swapped.swap(at, max(at - 1, 0))
    if swapped != code.bytes { expect plan.decode(swapped.utf8_lossy()) fails :no_match }
  }

  // A CRC can't see these, so it's the padding that has to refuse them.
  for zeros in 1..=8 { expect plan.decode(code + "0".repeat(zeros)) fails :no_match }
}
