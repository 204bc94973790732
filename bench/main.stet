// Times the package on an invented program, and checks its codes against a plain stack.
//
// The argument is how many functions the program has.
import callchain { Call, CallGraph, FunctionId, Plan, SiteId, Step }
import random

const calls_per_function = 6
const layer_count = 40
const chains_per_depth = 2_000
const deepest_recursion = 10_000_000

// `reach` has the callees that each site really has, and a function's sites are numbered in a row.
data Program { graph: CallGraph, reach: List<List<FunctionId>> }

data Mismatch { code: Text }
data BadArguments {}

BadArguments is Shown {
  fn text(self) -> Text {
    "give a number of functions, which is at least {layer_count}"
  }
}

// The functions are in layers, and mostly call the next few layers down. One call in 50 goes back
// up a layer, and one in 10 is indirect, with three callees that are expected and one that isn't.
fn invent(function_count: Int, edit rng: random.Rng) -> Program {
  var graph = CallGraph.new(), reach = List<List<FunctionId>>()
  layer_size = function_count / layer_count
  for function in 0..function_count { _ = graph.add_function("f{function}") }
  for function in 0..function_count {
    for line in 0..calls_per_function {
      is_indirect = rng.below(10) == 0
      callees = List.filled_by(if is_indirect { 4 } else { 1 }, _ => {
        layer = function / layer_size + if rng.below(50) == 0 { -1 } else { 1 + rng.below(3) }
        FunctionId(layer.clamp(0, layer_count - 1) * layer_size + rng.below(layer_size))
      })

      (caller, label) = (FunctionId(function), "f{function}.src:{line}")
      if is_indirect {
        _ = graph.add_indirect_call(caller, callees[..3], label)
      } else {
        _ = graph.add_call(caller, callees[0], label)
      }

      reach.push(callees)
    }
  }

  Program { graph, reach }
}

fn random_chain(program: Program, depth: Int, edit rng: random.Rng) -> List<Call> {
  var running = FunctionId(0)
  List.filled_by(depth, _ => {
    site = Int(running) * calls_per_function + rng.below(calls_per_function)
    running = program.reach[site][rng.below(program.reach[site].size)]
    Call { site: SiteId(site), callee: running }
  })
}

// Returns the chain's code, once it has been seen to decode.
fn checked_code(plan: Plan, chain: [Call]) -> Text {
  var encoder = plan.encoder(FunctionId(0))
  for call in chain { encoder.enter(plan.step_to(call.site, call.callee)) }
  code = plan.code(encoder)
  if plan.decode(code).calls().list() != chain { fail Mismatch { code } }
  code
}

fn characters_in(code: Str) -> Int { code.size - code.count("-") }

fn report_codes(program: Program, plan: Plan, depth: Int, edit rng: random.Rng) {
  chains = List.filled_by(chains_per_depth, _ => random_chain(program, depth, edit rng))
  start = Clock.monotonic()
  sizes = chains.map(chain => characters_in(checked_code(plan, chain))).sorted()
  each_took = (Clock.monotonic() - start) / chains.size
  Console.print(
    "{depth} calls deep: {sizes[sizes.size / 2]} characters, "
      + "{sizes[sizes.size - 1]} at most, and {each_took} to make and decode"
  )
}

// The time is the best of three, since test/large.sh checks it on a machine that may be busy.
fn report_saving(program: Program, plan: Plan, edit rng: random.Rng) {
  saved = plan.save()
  var fastest = 24h
  for _ in 0..3 {
    start = Clock.monotonic()
    loaded = Plan.load(saved)
    fastest = min(fastest, Clock.monotonic() - start)
    for _ in 0..chains_per_depth {
      code = checked_code(plan, random_chain(program, 20, edit rng))
      (chain, expected) = (loaded.decode(code), plan.decode(code))
      if chain != expected or loaded.describe(chain) != plan.describe(expected) {
        fail Mismatch { code }
      }
    }
  }

  Console.print("saved as {saved.size} bytes, and loaded in {fastest.ms()} ms")
}

// Goes down a chain and back up, many times.
fn report_calls(plan: Plan, chain: [Call]) {
  passes = 5_000_000
  steps: List<Step> = chain.map(call => plan.step_to(call.site, call.callee))
  var encoder = plan.encoder(FunctionId(0)), digest = 0
  start = Clock.monotonic()
  for _ in 0..passes {
    for step in steps { encoder.enter(step) }
    digest +%= encoder.number
    for step in reverse steps { encoder.leave(step) }
  }

  nanoseconds = (Clock.monotonic() - start).float_seconds() * 1e9 / F64(passes * steps.size)
  Console.print("a call and its return: {nanoseconds.to_fixed(2)}ns (digest {digest})")
}

type Way = left | zigzag | random

// A tree walk that always goes left, one that goes left and right in turn, and one that turns at
// random.
fn report_recursion(edit rng: random.Rng) {
  var graph = CallGraph.new()
  walk = graph.add_function("walk")
  turns =
    ["left", "right"].map(label => Call { site: graph.add_call(walk, walk, label), callee: walk })
  plan = Plan.new(graph, [walk])
  for way in Way.all {
    chain = List.filled_by(deepest_recursion, depth => match way {
      :left => turns[0]
      :zigzag => turns[depth % 2]
      :random => turns[rng.below(2)]
    })

    start = Clock.monotonic()
    size = characters_in(checked_code(plan, chain))
    Console.print(
      "{chain.size} recursive calls, {way.name}: {size} characters, "
        + "and {Clock.monotonic() - start} to make and decode"
    )
  }
}

fn main() {
  [argument] = Env.args() else fail BadArguments {}
  function_count = argument.to_int() else fail BadArguments {}
  if function_count < layer_count { fail BadArguments {} }

  var rng = random.new(1)
  program = invent(function_count, edit rng)
  start = Clock.monotonic()
  plan = Plan.new(program.graph, [FunctionId(0)])
  Console.print("planned {program.reach.size} call sites in {Clock.monotonic() - start}")

  for depth in [3, 10, 20, 40] { report_codes(program, plan, depth, edit rng) }
  report_calls(plan, random_chain(program, 16, edit rng))
  report_recursion(edit rng)
  report_saving(program, plan, edit rng)
}
