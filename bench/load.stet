// A large program's whole life: it's planned once and makes its calls, some of which fail, and then
// the support desk expands each failure's code.
//
// The argument is how many millions of calls it makes. It prints a digest of the codes and their
// descriptions, and logs how long each part took.
import callchain { CallGraph, Encoder, FunctionId, Plan, SiteId, Step }
import random
import xxh

const function_count = 100_000
const sites_per_function = 6
const layer_size = 1_600
const last_layer = function_count / layer_size - 1

// One function in each group is busy, and calls only other busy ones.
const group_size = 32

const calls_per_script = 1_000_000
const scripts_per_recursion = 200
const recursion_depth = 1_000_000

data BadArguments {}

BadArguments is Shown {
  fn text(self) -> Text { "give the number of calls, in millions" }
}

// `busy_sites` has what each busy function's sites reach. `recursive` is main's call of itself.
data Program { graph: CallGraph, busy_sites: List<BusySite>, recursive: SiteId }
data BusySite { id: SiteId, is_indirect: Bool, callees: List<FunctionId> }

// Its place varies, since evenly spaced ones would crowd into a few of the cache's sets.
fn busy_in_group_of(function: Int) -> Int {
  group = function / group_size
  group * group_size + Int((u32(group) *% 0x9e37_79b1) >> 16) % group_size
}

fn is_busy(function: Int) -> Bool { function == busy_in_group_of(function) }

// Picks a function in the next layer down, or now and then in the one above.
fn pick_callee(caller: Int, edit rng: random.Rng) -> FunctionId {
  layer = caller / layer_size + if rng.below(100) == 0 { -1 } else { 1 }
  callee = layer.clamp(0, last_layer) * layer_size + rng.below(layer_size)
  FunctionId(if is_busy(caller) { busy_in_group_of(callee) } else { callee })
}

// One site in ten is indirect, and one in five is a function's call of itself.
fn invent(edit rng: random.Rng) -> Program {
  var graph = CallGraph.new(), busy_sites = List<BusySite>()
  for function in 0..function_count { _ = graph.add_function("f{function}") }
  for function in 0..function_count {
    for line in 0..sites_per_function {
      (caller, label, kind) = (FunctionId(function), "f{function}.src:{line}", rng.below(10))
      is_indirect = kind == 0
      callees = List.filled_by(if is_indirect { 1 + rng.below(8) } else { 1 }, _ => {
        if kind is 1 | 2 { caller } else { pick_callee(function, edit rng) }
      })

      id = if is_indirect {
        graph.add_indirect_call(caller, callees, label)
      } else {
        graph.add_call(caller, callees[0], label)
      }

      if is_busy(function) { busy_sites.push(BusySite { id, is_indirect, callees }) }
    }
  }

  recursive = graph.add_call(FunctionId(0), FunctionId(0), "f0.src:again")
  Program { graph, busy_sites, recursive }
}

// What the program does is worked out beforehand, so that little but the package is timed.
// `return_or_fail` goes back to the marked frame, one way or the other.
type Event =
  | call(SiteId)
  | call_indirectly(SiteId, FunctionId)
  | return_from(u8)
  | mark
  | return_or_fail(u8)

// `stack` has the functions that are running, from main on.
type Writer { events: List<Event> = [], stack: List<FunctionId>, calls: Int = 0 }

// One indirect call in a hundred reaches a callee that it probably doesn't expect.
fn Writer.call(edit self, program: Program, edit rng: random.Rng) {
  running = Int(@stack[@stack.size - 1])
  first_site = running / group_size * sites_per_function
  site = program.busy_sites[first_site + rng.below(sites_per_function)]
  callee = if site.is_indirect and rng.below(100) == 0 {
    pick_callee(running, edit rng)
  } else {
    site.callees[rng.below(site.callees.size)]
  }

  @events.push(if site.is_indirect { :call_indirectly(site.id, callee) } else { :call(site.id) })
  @stack.push(callee)
  @calls += 1
}

// Makes a few calls and then a few returns, over and over, between 10 and 50 deep.
fn write_script(program: Program, edit rng: random.Rng) -> List<Event> {
  var writer = Writer { stack: [FunctionId(0)] }
  while writer.calls < calls_per_script {
    for _ in 0..min(1 + rng.below(8), 51 - writer.stack.size) {
      writer.call(program, edit rng)
      if rng.below(95) == 0 {
        frames = 3 + rng.below(5)
        writer.events.push(:mark)
        for _ in 0..frames { writer.call(program, edit rng) }
        writer.events.push(:return_or_fail(u8(frames)))
        writer.stack.truncate(writer.stack.size - frames)
      }
    }

    // About once in a thousand calls, it goes all the way back to main.
    frames = if rng.below(200) == 0 {
      writer.stack.size - 1
    } else {
      max(min(1 + rng.below(8), writer.stack.size - 11), 0)
    }

    writer.events.push(:return_from(u8(frames)))
    writer.stack.truncate(writer.stack.size - frames)
  }

  writer.events.push(:return_from(u8(writer.stack.size - 1)))
  writer.events
}

// One marked frame in a hundred sees a failure, which is one call in ten thousand.
fn play(plan: Plan, script: [Event], edit codes: List<Text>, edit rng: random.Rng) {
  var encoder = plan.encoder(FunctionId(0)), open = List<Step>(), mark = encoder.mark()
  for event in script {
    match event {
      :call(site) => enter(edit encoder, edit open, plan.step(site))
      :call_indirectly(site, callee) => enter(edit encoder, edit open, plan.step_to(site, callee))
      :return_from(frames) => leave(edit encoder, edit open, frames)
      :mark => mark = encoder.mark()
      :return_or_fail(frames) => if rng.below(100) == 0 {
        codes.push(plan.code(encoder))
        encoder.unwind(mark)
        open.truncate(open.size - frames)
      } else {
        leave(edit encoder, edit open, frames)
      }
    }
  }

  if encoder != plan.encoder(FunctionId(0)) { panic("a script ends in main") }
}

inline fn enter(edit encoder: Encoder, edit open: List<Step>, step: Step) {
  encoder.enter(step)
  open.push(step)
}

inline fn leave(edit encoder: Encoder, edit open: List<Step>, frames: Int) {
  for _ in 0..frames {
    encoder.leave(open.pop() else panic("a script returns from its calls"))
  }
}

// Goes a million deep and back, with a failure every ten thousand calls.
fn recurse(plan: Plan, site: SiteId, edit codes: List<Text>) {
  var encoder = plan.encoder(FunctionId(0))
  for depth in 0..recursion_depth {
    encoder.enter(plan.step(site))
    if depth % 10_000 == 0 {
      mark = encoder.mark()
      for _ in 0..5 { encoder.enter(plan.step(site)) }
      codes.push(plan.code(encoder))
      encoder.unwind(mark)
    }
  }

  for _ in 0..recursion_depth { encoder.leave(plan.step(site)) }
}

// Logs how long a part took, and starts the next.
fn lap(edit start: MonotonicTime, part: LogLine) {
  Log.line("{part} in {(Clock.monotonic() - start).ms()} ms")
  start = Clock.monotonic()
}

fn main() {
  [argument] = Env.args() else fail BadArguments {}
  millions = argument.to_int() else fail BadArguments {}

  var rng = random.new(1), start = Clock.monotonic()
  var program = invent(edit rng)
  lap(edit start, "built the graph")
  script = write_script(program, edit rng)
  lap(edit start, "wrote the script")
  plan = Plan.new(take program.graph, [FunctionId(0)])
  lap(edit start, "planned")

  var codes = List<Text>()
  for pass in 0..millions {
    if pass % scripts_per_recursion == 1 {
      recurse(plan, program.recursive, edit codes)
    } else {
      play(plan, script, edit codes, edit rng)
    }
  }

  lap(edit start, "made the calls")
  var digest = xxh.Xxh64.new()
  for code in codes {
    digest.add(code)
    digest.add(plan.describe(plan.decode(code)))
  }

  lap(edit start, "expanded the codes")
  Console.print("{codes.size} codes, with digest {digest.digest().hex(16)}")
}
