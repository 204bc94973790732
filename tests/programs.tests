// Generated programs, and a plain stack of calls to compare the encoder with.
import callchain { Call, CallGraph, Encoder, FunctionId, Plan, SiteId, Step }

pub const function_count = 5

pub type Function = Int where 0 <= it < function_count
pub type Expected = List<Function> where it.size <= 3
pub type Target = direct(Function) | indirect(Expected)
pub data Site { caller: Function, target: Target }
pub type Sites = List<Site> where it.size <= 14
pub type Room = tight | roomy

// Functions 0 and 1 are the entries. A tight plan has the least room that's allowed.
pub data Program { sites: Sites, room: Room, entry: Int } where 0 <= entry <= 1

pub fn Program.max_paths(self) -> Int {
  if @room == :roomy { return Int.max_value() }

  var numbers = [1; function_count]
  for site in @sites {
    numbers[site.caller] += 1
    if site.target is :indirect(expected) { numbers[site.caller] += Set.of(expected).size }
  }

  numbers.sorted()[function_count - 1]
}

pub fn Program.plan(self) -> Plan {
  var graph = CallGraph.new()
  for function in 0..function_count { _ = graph.add_function("f{function}") }
  for id, site in @sites {
    caller = FunctionId(site.caller)
    match site.target {
      :direct(callee) => _ = graph.add_call(caller, FunctionId(callee), "site {id}")
      :indirect(expected) => {
        _ = graph.add_indirect_call(caller, expected.map(each => FunctionId(each)), "site {id}")
      }
    }
  }

  Plan.new(graph, [FunctionId(0), FunctionId(1)], @max_paths())
}

// A running program. `stack` is the model, which is kept with no help from the package.
pub data Machine { program: Program, plan: Plan, encoder: Encoder, stack: List<Call> = [] }

pub fn Machine.new(program: Program) -> Machine {
  plan = program.plan()
  Machine { program, encoder: plan.encoder(FunctionId(program.entry)), plan }
}

// The calls that the running function can make.
pub fn Machine.choices(self) -> List<Call> {
  running = if @stack.last() is some(call) { Int(call.callee) } else { @program.entry }
  var choices = List<Call>()
  for id, site in @program.sites {
    if site.caller != running { continue }
    for callee in 0..function_count {
      if site.target is :direct(only) and only != callee { continue }
      choices.push(Call { site: SiteId(id), callee: FunctionId(callee) })
    }
  }

  choices
}

pub fn Machine.step(self, call: Call) -> Step {
  is_direct = @program.sites[Int(call.site)].target is :direct(_)
  if is_direct { @plan.step(call.site) } else { @plan.step_to(call.site, call.callee) }
}

pub fn Machine.enter(edit self, call: Call) {
  @encoder.enter(@step(call))
  @stack.push(call)
}

pub fn Machine.leave(edit self) {
  if @stack.pop() is some(call) { @encoder.leave(@step(call)) }
}

// Makes one of the calls that the running function can make, if there are any.
pub fn Machine.pick(edit self, pick: u8) {
  choices = @choices()
  if not choices.is_empty() { @enter(choices[Int(pick) % choices.size]) }
}
