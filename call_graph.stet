// Describes a program: its functions, and the places where they call each other.

// Both kinds of id count from 0, in the order of adding, so a compiler can use its own numbers.
pub type FunctionId = distinct u32
pub type SiteId = distinct u32

internal data Site { caller: FunctionId, callee: FunctionId, label: Text }

pub type CallGraph {
  internal readonly names: List<Text> = [],
  internal readonly sites: List<Site> = [],
}

pub fn CallGraph.new() -> CallGraph { CallGraph {} }

// The name is only for backtraces, and needn't be unique.
pub fn CallGraph.add_function(edit self, name: Str) -> FunctionId {
  function = FunctionId(@names.size)
  @names.push(name)
  function
}

// Adds a direct call. The label says where it is, as in "cart.src:12".
pub fn CallGraph.add_call(edit self, caller: FunctionId, callee: FunctionId, label: Str) -> SiteId {
  require @has(caller), @has(callee)

  site = SiteId(@sites.size)
  @sites.push(Site { caller, callee, label })
  site
}

internal fn CallGraph.has(self, function: FunctionId) -> Bool { Int(function) < @names.size }
