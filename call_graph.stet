// Describes a program: its functions, and the places where they call each other.

// Both kinds of id count from 0, in the order of adding, so a compiler can use its own numbers.
pub type FunctionId = distinct u32
pub type SiteId = distinct u32

// An indirect call lists the callees that it's expected to reach, in order and without repeats.
internal type Target = direct(FunctionId) | indirect(List<FunctionId>)

internal data Site { caller: FunctionId, target: Target, label: Text }

pub type CallGraph {
  internal readonly names: List<Text> = [],
  internal readonly sites: List<Site> = [],
}

pub fn CallGraph.new() -> CallGraph { CallGraph {} }

// The name is only for backtraces, and needn't be unique.
pub fn CallGraph.add_function(edit self, name: Str) -> FunctionId {
  function = FunctionId(@names.size)
  @names.push(name)
  function
}

// Adds a direct call. The label says where it is, as in "cart.src:12".
pub fn CallGraph.add_call(edit self, caller: FunctionId, callee: FunctionId, label: Str) -> SiteId {
  require @has(caller), @has(callee)

  @add_site(Site { caller, target: :direct(callee), label })
}

// Adds a call through a pointer. It may reach any function, but the expected ones cost less and
// have shorter codes.
pub fn CallGraph.add_indirect_call(
  edit self,
  caller: FunctionId,
  expected: [FunctionId],
  label: Str,
) -> SiteId {
  require @has(caller)

  var callees = expected.sorted()
  callees.dedup()
  if callees.last() is some(last) and not @has(last) { panic("a callee isn't in this graph") }
  @add_site(Site { caller, target: :indirect(callees), label })
}

fn CallGraph.add_site(edit self, take site: Site) -> SiteId {
  id = SiteId(@sites.size)
  @sites.push(site)
  id
}

pub fn CallGraph.name(self, function: FunctionId) -> Str { @names[Int(function)] }
pub fn CallGraph.caller(self, site: SiteId) -> FunctionId { @sites[Int(site)].caller }
pub fn CallGraph.label(self, site: SiteId) -> Str { @sites[Int(site)].label }

internal fn CallGraph.has(self, function: FunctionId) -> Bool { Int(function) < @names.size }
