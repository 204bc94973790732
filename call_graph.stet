// Describes a program: its functions, and the places where they call each other.
import ./texts { Texts }

// Both kinds of id count from 0, in the order of adding, so a compiler can use its own numbers.
pub type FunctionId = distinct u32
pub type SiteId = distinct u32

data IndirectSite { id: SiteId, expected_count: u32 }

pub type CallGraph {
  internal readonly names: Texts<32> = Texts.new(),
  internal readonly labels: Texts<32> = Texts.new(),
  internal readonly callers: List<FunctionId> = [],

  // Each site has the next few of these. A direct call has one, and an indirect call has those that
  // it's expected to reach, in order and without repeats.
  callees: List<FunctionId> = [],
  indirect_sites: List<IndirectSite> = [],
}

pub fn CallGraph.new() -> CallGraph { CallGraph {} }

// The name is only for backtraces, and needn't be unique.
pub fn CallGraph.add_function(edit self, name: Str) -> FunctionId {
  function = FunctionId(@names.count())
  @names.push(name)
  function
}

// Adds a direct call. The label says where it is, as in "cart.src:12".
pub fn CallGraph.add_call(edit self, caller: FunctionId, callee: FunctionId, label: Str) -> SiteId {
  require @has(caller), @has(callee)

  @callees.push(callee)
  @add_site(caller, label)
}

// Adds a call through a pointer. It may reach any function, but the expected ones cost less and
// have shorter codes.
pub fn CallGraph.add_indirect_call(
  edit self,
  caller: FunctionId,
  expected: [FunctionId],
  label: Str,
) -> SiteId {
  require @has(caller)

  var callees = expected.sorted()
  callees.dedup()
  if callees.last() is some(last) and not @has(last) { panic("a callee isn't in this graph") }
  @callees.extend(callees)
  id = @add_site(caller, label)
  @indirect_sites.push(IndirectSite { id, expected_count: u32(callees.size) })
  id
}

fn CallGraph.add_site(edit self, caller: FunctionId, label: Str) -> SiteId {
  id = SiteId(@callers.size)
  @callers.push(caller)
  @labels.push(label)
  id
}

pub fn CallGraph.name(self, function: FunctionId) -> Str { @names.get(Int(function)) }
pub fn CallGraph.caller(self, site: SiteId) -> FunctionId { @callers[Int(site)] }
pub fn CallGraph.label(self, site: SiteId) -> Str { @labels.get(Int(site)) }

internal fn CallGraph.has(self, function: FunctionId) -> Bool { Int(function) < @names.count() }

// Visits each way to call, in order of the sites. An indirect site has one for each expected
// callee, and then one with no callee, which stands for all the others.
internal inline fn CallGraph.each_call(self, visit: fn(FunctionId, SiteId, FunctionId?)) {
  var callees = @callees[..], indirect = @indirect_sites[..]
  for at, caller in @callers {
    id = SiteId(at)
    if indirect.first() is some(site) and site.id == id {
      for callee in callees[..site.expected_count] { visit(caller, id, callee) }
      visit(caller, id, none)
      (callees, indirect) = (callees[site.expected_count..], indirect[1..])
    } else {
      visit(caller, id, callees[0])
      callees = callees[1..]
    }
  }
}
