// These tests forge codes with a correct check, as only a very unlucky or hostile caller would.
import ./bits { bits_in, writer_of }

// Returns a plan with recursion, an indirect call and three entries. Only main has enough paths for
// its codes to use turns.
fn sample() -> Plan {
  var graph = CallGraph.new()
  main = graph.add_function("main")
  walk = graph.add_function("walk")
  hook = graph.add_function("hook")
  _ = graph.add_call(main, walk, "main:1")
  _ = graph.add_call(walk, walk, "walk:1")
  _ = graph.add_indirect_call(walk, [hook], "walk:2")
  _ = graph.add_call(hook, main, "hook:1")
  _ = graph.add_call(main, walk, "main:2")
  _ = graph.add_call(main, walk, "main:3")
  Plan.new(graph, [main, walk, hook])
}

fn forge(plan: Plan, digits: Str) -> Text {
  spelling.spell(writer_of(digits.replace(" ", "").bytes.map(digit => digit == '1')), plan.seed)
}

fn is_a_chain(plan: Plan, chain: Backtrace) -> Bool {
  var running = chain.entry
  for run in chain.runs {
    for call in if run.times > 1 { run.calls + run.calls } else { run.calls } {
      var is_possible = false, sites = plan.graph.each_site()
      while sites.next() is some(site) {
        is_possible |= site.caller == running
          and site.id == call.site
          and (site.is_indirect or site.callees.has(call.callee))
      }

      if not is_possible or not plan.graph.has(call.callee) { return false }
      running = call.callee
    }
  }

  plan.entries.has(chain.entry)
}

test "every short forged code is refused, or is a chain that the program can make" {
  plan = sample()
  var accepted = 0
  for size in [0, 5, 10, 15] {
    for number in 0..1 << size {
      code = spelling.spell(writer_of(bits_in(number, size)), plan.seed)
      chain = plan.decode(code) catch :no_match { continue }
      expect is_a_chain(plan, chain) and plan.describe(chain).starts_with("in ")
      accepted += 1
    }
  }

  expect accepted > 100
}

test "and so is any longer one" (forged: List<Bool>) {
  plan = sample()
  chain = plan.decode(spelling.spell(writer_of(forged), plan.seed)) catch :no_match { return }
  expect is_a_chain(plan, chain)
}

test "a forged depth takes no memory, and one that no machine could reach is refused" {
  plan = sample()
  deepest = plan.decode(forge(plan, "01 001 {"0".repeat(55)} {"1".repeat(56)} 000 1"))
  expect deepest.runs.map(run => Int(run.times)) == [(1 << 56) - 1]
  expect plan.describe(deepest).ends_with("(the line above, {(1 << 56) - 1} times in all)")
  expect plan.decode(forge(plan, "01 001 {"0".repeat(56)} {"1".repeat(57)} 000 1")) fails :no_match
}

test "nothing may follow the last segment" {
  plan = sample()
  expect plan.decode(forge(plan, "10 0 1")) succeeds
  expect plan.decode(forge(plan, each("10 0 1 1", "10 0 1 0 00000 00000"))) fails :no_match
}

test "a path means the same as a number and as turns" {
  plan = sample()
  as_number = plan.decode(forge(plan, "00 0 0110"))
  expect as_number.calls().map(call => Int(call.site)) == [4]
  expect plan.decode(forge(plan, "00 1 10 00")) == as_number
}

fn count(number: Int) -> Text { "0".repeat(number.bit_width() - 1) + number.to_radix(2, 1) }

// This is for a chain that's in walk.
fn repeat(period: Int, length: Int) -> Text {
  "000 {count(period + 1)} {count(length.bit_width())} {length.to_radix(2, 1)}"
}

test "a forged repeat needs a whole trip of up to 100 calls, which ends where it began" {
  plan = sample()
  expect plan.decode(forge(plan, "01 001 {count(200)} {repeat(100, 150)} 000 1")).calls().count()
    == 350
  expect plan.decode(forge(plan, "01 001 {count(200)} {repeat(101, 150)} 000 1")) fails :no_match
  expect plan.decode(forge(plan, "01 001 {count(2)} {repeat(3, 3)} 000 1")) fails :no_match

  // Here main calls walk, which calls itself once.
  expect plan.decode(forge(plan, "00 0 0010 {repeat(1, 4)} 000 1")).calls().count() == 6
  expect plan.decode(forge(plan, "00 0 0010 {repeat(2, 4)} 000 1")) fails :no_match
}

test "forged repeats can add up to more calls than an Int holds" {
  (plan, longest) = (sample(), (1 << 56) - 1)
  chain = plan.decode(forge(plan, "01 001 1 {repeat(1, longest).repeat(256)} 000 1"))
  expect plan.describe(chain)
    == "in walk\n  from walk at walk:1\n  (the line above, {1 + 256 * i128(longest)} times in all)"
  expect plan.decode(forge(plan, "01 001 1 {repeat(1, longest + 1)} 000 1")) fails :no_match
}
