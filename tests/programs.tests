// Generated programs, and a plain stack of calls to compare the encoder with.
import callchain { Call, CallGraph, Encoder, FunctionId, Plan, SiteId, Step }

pub const function_count = 5

pub type Function = Int where 0 <= it < function_count
pub data Site { caller: Function, callee: Function }
pub type Sites = List<Site> where it.size <= 14
pub type Room = tight | roomy

// Functions 0 and 1 are the entries. A tight plan has the least room that's sure to be enough.
pub data Program { sites: Sites, room: Room, entry: Int } where 0 <= entry <= 1

pub fn plan_of(program: Program) -> Plan {
  var graph = CallGraph.new()
  for function in 0..function_count { _ = graph.add_function("f{function}") }
  for id, site in program.sites {
    _ = graph.add_call(FunctionId(site.caller), FunctionId(site.callee), "site {id}")
  }

  max_paths = if program.room == :tight { program.sites.size + 1 } else { Int.max_value() }
  Plan.new(graph, [FunctionId(0), FunctionId(1)], max_paths)
}

// A running program. `stack` is the model, which is kept with no help from the package.
pub data Machine { program: Program, plan: Plan, encoder: Encoder, stack: List<Call> = [] }

pub fn Machine.new(program: Program) -> Machine {
  plan = plan_of(program)
  Machine { program, encoder: plan.encoder(FunctionId(program.entry)), plan }
}

// The calls that the running function can make.
pub fn Machine.choices(self) -> List<Call> {
  running = if @stack.last() is some(call) { Int(call.callee) } else { @program.entry }
  var choices = List<Call>()
  for id, site in @program.sites {
    if site.caller == running {
      choices.push(Call { site: SiteId(id), callee: FunctionId(site.callee) })
    }
  }

  choices
}

pub fn Machine.step(self, call: Call) -> Step { @plan.step(call.site) }

pub fn Machine.enter(edit self, call: Call) {
  @encoder.enter(@step(call))
  @stack.push(call)
}

pub fn Machine.leave(edit self) {
  if @stack.pop() is some(call) { @encoder.leave(@step(call)) }
}

// Makes one of the calls that the running function can make, if there are any.
pub fn Machine.pick(edit self, pick: u8) {
  choices = @choices()
  if not choices.is_empty() { @enter(choices[Int(pick) % choices.size]) }
}
