// How a description counts the calls that are made again and again.
import callchain { CallGraph, Plan }
import ./blocks { Block, blocks_in, unfolded }
import ./example { deep_code, example }
import ./programs { Machine, Program }
import ./walk { described, rounds_up_to, summary }

test "a count includes the first trip into a recursion" {
  plan = example()
  expect plan.describe(plan.decode(deep_code(plan))) == """
    in walk
      from walk at walk.src:9
      (the line above, 499 times in all)
      from main at main.src:3
    """
}

test "a short streak is counted once a segment repeats" {
  expect described("mllrrlrlr") == """
    in walk
      from walk at r
      from walk at l
      from walk at r
      from walk at l
      from walk at r
      (the line above, 2 times in all)
      from walk at l
      from walk at l
      from main at m
    """
}

test "a round is counted from its first call, and the rest of a trip is listed" {
  expect summary("mr" + "lrr".repeat(10) + "l") == "m(rlr)10rl"
  expect summary("m" + "lrlrl".repeat(1_000) + "rrl".repeat(999)) == "m(lrlrl)1000(rrl)999"
}

test "a round of 100 calls is shown once, whatever repeats inside it" {
  trip = each("l".repeat(99) + "r", "l".repeat(50) + "r".repeat(50), "lr".repeat(49) + "rr")
  trips = each(10, 11, 300)
  expect summary("m" + trip.repeat(trips)) == "m({trip}){trips}"
}

test "a round is counted in an unfinished trip, or in what's too long to be a round" {
  trip = "lr".repeat(12) + "r"
  expect summary("m" + trip.repeat(10) + "lr".repeat(10)) == "m({trip})10(lr)10"
  expect summary("m" + ("lr".repeat(50) + "r").repeat(10)).count(")50") == 10
}

fn are_one_round(a: Str, b: Str) -> Bool { a.size == b.size and a.repeat(2).contains(b) }

test "rounds that meet each get their own trips" {
  set_time_limit(120s)
  rounds = rounds_up_to(4)
  expect rounds.size == 22
  for a in rounds {
    for b in rounds {
      if are_one_round(a, b) { continue }
      two = "m" + a.repeat(10) + b.repeat(300)
      expect summary(two) == "m({a})10({b})300"

      // Three can sometimes be read in another way that lists no call.
      for c in ["l", "rl", "rrl", "lrll"].filter(c => not are_one_round(b, c)) {
        expect blocks_in(described(two + c.repeat(10))).size == 5
      }
    }
  }
}

test "a streak where two rounds meet takes no trip from either" {
  expect summary("m" + "rllll".repeat(1_000) + "llllrr".repeat(1_000)) == "m(rllll)1000(llllrr)1000"
  expect summary("m" + "rllllll".repeat(10) + "llllllr".repeat(10)) == "m(rllllll)10(llllllr)10"
}

test "nor does one at a round's start or end" {
  expect summary("m" + "rlllllll".repeat(1_000) + "l") == "m(rlllllll)1000l"
  expect summary("ml" + "lllllllr".repeat(1_000)) == "ml(lllllllr)1000"
  trip = "rlrrlrrrlrrrrlllllll"
  expect summary("m" + trip.repeat(1_000) + "l") == "m({trip})1000l"
  expect summary("m" + trip.repeat(1_000) + "ll") == "m({trip})1000(l)2"
}

test "a round in an unfinished trip shares its calls with the next round" {
  trip = "l".repeat(12) + "r"
  expect summary("m" + trip.repeat(10) + "l".repeat(10) + "rl".repeat(10))
    == "m({trip})10(l)10(rl)10"
}

test "a round gives up a trip where that lists fewer calls" {
  expect summary("ml" + "lllllllr".repeat(1_000) + "r") == "m(l)8(rlllllll)999(r)2"
  expect summary("m" + "r".repeat(10) + "rl".repeat(1_000) + "l") == "m(r)11(lr)999(l)2"
}

test "a round keeps a trip where giving it up gains nothing" {
  expect summary("m" + "r".repeat(10) + "rl".repeat(1_000) + "ll") == "m(r)10(rl)1000(l)2"
}

test "a round keeps its start and its trips from the rounds inside it" {
  trip = "l".repeat(10) + "r".repeat(10) + "l".repeat(10)
  expect summary("m" + trip.repeat(1_000) + "l") == "m({trip})1000l"
  expect summary("mlll" + trip.repeat(1_000)) == "m(lll{trip[..27]})1000(l)3"
}

test "the innermost call joins its site's count, even if it reached another function" {
  var graph = CallGraph.new()
  (main, last) = (graph.add_function("main"), graph.add_function("last"))
  hook = graph.add_indirect_call(main, [], "main:1")
  plan = Plan.new(graph, [main])
  var encoder = plan.encoder(main)
  for callee in [main, main, main, last] { encoder.enter(plan.step_to(hook, callee)) }
  expect plan.describe(plan.backtrace(encoder))
    == "in last\n  from main at main:1\n  (the line above, 4 times in all)"
}

// The description has every call in order, and no count has a whole trip of its own beside it.
fn checked_blocks(machine: Machine) -> List<Block> {
  blocks = blocks_in(machine.plan.describe(machine.plan.backtrace(machine.encoder)))
  expect unfolded(blocks[1..]) == machine.stack.reversed().map(call => {
    "  from f{machine.program.sites[Int(call.site)].caller} at site {Int(call.site)}"
  })

  for at, block in blocks {
    if block.times == 1 { continue }
    trip = block.lines.map(line => Block { lines: [line] })
    expect blocks[..at].last_items(trip.size) != trip
    expect blocks[at + 1..].first_items(trip.size) != trip
    expect blocks.get(at + 1)?.lines != block.lines
  }

  blocks
}

// Some calls to pick, and how many more times to make those that form a cycle.
type Picks = List<u8> where it.size <= 6
type Cycles = List<(Picks, u8)> where it.size <= 5

fn after_cycles(program: Program, cycles: Cycles) -> Machine {
  var machine = Machine.new(program)
  for (picks, trips) in cycles {
    for pick in picks { machine.pick(pick) }
    recent = machine.stack.last_items(picks.size)
    start = recent.find_where(call => machine.choices().has(call)) else continue
    for call in recent[start..].repeat(trips) { machine.enter(call) }
  }

  machine
}

test "a description is exact, and counts every whole trip" (program: Program, cycles: Cycles) {
  _ = checked_blocks(after_cycles(program, cycles))
}
