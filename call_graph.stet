// Describes a program: its functions, and the places where they call each other.
import ./texts { Texts }

// Both kinds of id count from 0, in the order of adding, so a compiler can use its own numbers.
pub type FunctionId = distinct u32
pub type SiteId = distinct u32

data IndirectSite { id: SiteId, expected_count: u32 }

// A direct call has one callee. An indirect call has those that it's expected to reach, in order
// and without repeats.
internal data Site { id: SiteId, caller: FunctionId, callees: [FunctionId], is_indirect: Bool }

pub type CallGraph {
  internal readonly names: Texts<32> = Texts.new(),
  internal readonly labels: Texts<32> = Texts.new(),
  internal readonly callers: List<FunctionId> = [],

  // Each site has the next few of these.
  callees: List<FunctionId> = [],
  indirect_sites: List<IndirectSite> = [],
}
  claim are_stored(@sites(), @callers, @callees, @indirect_sites)
  claim every site in @indirect_sites { Int(site.id) < @callers.size }
  claim are_valid(@sites(), @names.count())

pub fn CallGraph.new() -> CallGraph { CallGraph {} }

// The name is only for backtraces, and needn't be unique.
pub fn CallGraph.add_function(edit self, name: Str) -> FunctionId {
  claim @sites() == (old self).sites()
  claim Int(result) == (old @names).count() and @names.count() == Int(result) + 1

  function = FunctionId(@names.count())
  @names.push(name)
  function
}

// Adds a direct call. The label says where it is, as in "cart.src:12".
pub fn CallGraph.add_call(edit self, caller: FunctionId, callee: FunctionId, label: Str) -> SiteId {
  require @has(caller), @has(callee)

  claim @sites()
    == (old self).sites() + [Site { id: result, caller, callees: [callee], is_indirect: false }]

  @add_site(caller, [callee], false, label)
}

// Adds a call through a pointer. It may reach any function, but the expected ones cost less and
// have shorter codes.
pub fn CallGraph.add_indirect_call(
  edit self,
  caller: FunctionId,
  expected: [FunctionId],
  label: Str,
) -> SiteId {
  require @has(caller)

  claim @sites().last() is some(site)
    and @sites()
      == (old self).sites()
        + [Site { id: result, caller, callees: site.callees, is_indirect: true }]
    and every callee: FunctionId { site.callees.has(callee) == expected.has(callee) }

  var callees = expected.sorted()
  callees.dedup()
  if callees.last() is some(last) and not @has(last) { panic("a callee isn't in this graph") }
  @add_site(caller, callees, true, label)
}

inline fn CallGraph.add_site(
  edit self,
  caller: FunctionId,
  callees: [FunctionId],
  is_indirect: Bool,
  label: Str,
) -> SiteId {
  proved require @has(caller), is_indirect or callees.size == 1, are_rising(callees, @names.count())

  claim @sites() == (old self).sites() + [Site { id: result, caller, callees, is_indirect }]

  id = SiteId(@callers.size)
  @callers.push(caller)
  @callees.extend(callees)
  @labels.push(label)
  if is_indirect {
    @indirect_sites.push(IndirectSite { id, expected_count: u32(callees.size) })
  }

  id
}

pub fn CallGraph.name(self, function: FunctionId) -> Str { @names.get(Int(function)) }
pub fn CallGraph.caller(self, site: SiteId) -> FunctionId { @callers[Int(site)] }
pub fn CallGraph.label(self, site: SiteId) -> Str { @labels.get(Int(site)) }

internal fn CallGraph.has(self, function: FunctionId) -> Bool { Int(function) < @names.count() }

internal inline fn CallGraph.each_site(self) -> Sites {
  claim result.all == @sites() and result.at == 0

  Sites {
    callers: @callers,
    callees: @callees,
    indirect: @indirect_sites,
    all: proof_only(@sites()),
  }
}

// `at` is the next site, and the slices are what's left of the graph's lists.
internal type Sites {
  internal readonly at: Size = 0,
  callers: [FunctionId],
  callees: [FunctionId],
  indirect: [IndirectSite],
  internal readonly all: ProofOnly<List<Site>>,
}
  claim @at <= @all.size and are_stored(@all[@at..], @callers, @callees, @indirect)
  claim every at, site in @all {
    Int(site.id) == at and (site.is_indirect or site.callees.size == 1)
  }

internal inline fn Sites.next(edit self) -> Site? {
  claim result == @all.get(old @at)
  claim @all == old @all and @at == old @at + Int(result is not none)

  caller = try @callers.first()
  id = SiteId(@at)
  is_indirect = @indirect.first()?.id == id
  count = if is_indirect { Int(@indirect[0].expected_count) } else { 1 }
  site = Site { id, caller, callees: @callees[..count], is_indirect }
  (@callers, @callees) = (@callers[1..], @callees[count..])
  (@indirect, @at) = (@indirect[Int(is_indirect)..], @at + 1)
  site
}

// The claims above are written in terms of these definitions.

// This isn't a ProofOnly field, since a program whose plan is a `const` couldn't then be proved.
internal spec fn CallGraph.sites(self) -> [Site] { sites_in(@callers, @callees, @indirect_sites) }

// A direct site reaches its one callee, and an indirect site may reach any function.
internal spec fn CallGraph.may_call(
  self,
  caller: FunctionId,
  id: SiteId,
  callee: FunctionId,
) -> Bool {
  site = @sites().get(Int(id)) else return false
  site.caller == caller and @has(callee) and (site.is_indirect or site.callees == [callee])
}

spec fn sites_in(callers: [FunctionId], callees: [FunctionId], indirect: [IndirectSite]) -> [Site] {
  decreases callers.size

  caller = callers.last() else return []
  id = SiteId(u32(min(callers.size - 1, u32.max_value())))
  is_indirect = indirect.last()?.id == id
  count = if is_indirect { Int(indirect[indirect.size - 1].expected_count) } else { 1 }
  first = max(callees.size - count, 0)
  sites_in(
    callers[..callers.size - 1],
    callees[..first],
    indirect[..indirect.size - Int(is_indirect)],
  ) + [Site { id, caller, callees: callees[first..], is_indirect }]
}

spec fn are_stored(
  sites: [Site],
  callers: [FunctionId],
  callees: [FunctionId],
  indirect: [IndirectSite],
) -> Bool {
  callers == sites.map(site => site.caller)
    and callees == sites.flat_map(site => site.callees)
    and indirect == indirect_among(sites)
    and every site in sites { site.callees.size <= u32.max_value() }
}

spec fn indirect_among(sites: [Site]) -> [IndirectSite] {
  sites.flat_map(site => {
    expected_count = u32(min(site.callees.size, u32.max_value()))
    if site.is_indirect { [IndirectSite { id: site.id, expected_count }] } else { [] }
  })
}

internal spec fn are_valid(sites: [Site], function_count: Int) -> Bool {
  every at, site in sites {
    Int(site.id) == at
      and Int(site.caller) < function_count
      and (site.is_indirect or site.callees.size == 1)
      and are_rising(site.callees, function_count)
  }
}

spec fn are_rising(callees: [FunctionId], function_count: Int) -> Bool {
  every j, callee in callees {
    Int(callee) < function_count and every i in 0..j { Int(callees[i]) < Int(callee) }
  }
}
