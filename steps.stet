// Finds the step for a call. A site takes 16 bytes here, so that a program's busy ones stay in the
// cache.
import ./call_graph { FunctionId, SiteId }
import ./encoder { Step }
import ./numbering { Exit, Number, Numbering }

internal type Steps { sites: List<SiteSteps> }

// The cases hold plain fields, since a record's padding would push the variant to 17 bytes.
//
// An indirect site's exits are in a row, in order of their callees, and the one for unexpected
// callees is last. A narrow site has a tag for each expected callee, which is a byte of its hash,
// so one comparison says which exit to try. A binary search would take unpredictable branches.
type SiteSteps =
  | direct(Number, FunctionId, IsCut)
  | narrow(Tags, FirstExit)
  | wide(FirstExit, Count)

type IsCut = Bool
type Tags = u64
type FirstExit = u32
type Count = u32

const max_tags = 8
const each_byte: u64 = 0x0101_0101_0101_0101

internal fn Steps.of(numbering: Numbering, site_count: Size) -> Steps {
  var sites = List.filled(site_count, SiteSteps.wide(0, 0))
  var first = 0
  for at, exit in numbering.exits {
    if numbering.exits.get(at + 1)?.site == exit.site { continue }
    sites[exit.site] = if exit.callee() is some(callee) {
      :direct(exit.addend, FunctionId(callee), exit.is_cut())
    } else if at - first <= max_tags {
      :narrow(tags_of(numbering.exits[first..at]), u32(first))
    } else {
      :wide(u32(first), u32(at - first))
    }

    first = at + 1
  }

  Steps { sites }
}

inline fn tag_of(callee: u32) -> u64 { (callee *% 0x9e37_79b1) >> 24 }

// The spare bytes repeat the first, so that the earliest match is never one of them.
fn tags_of(expected: [Exit]) -> u64 {
  var tags: u64 = 0
  for place in 0..max_tags {
    exit = expected.get(place) else expected.first() else return 0
    tags |= tag_of(exit.callee() else panic("an expected exit has a callee")) << (8 * place)
  }

  tags
}

// Returns the place of the lowest byte that equals `tag`, or 0 if there's none.
inline fn place_of(tag: u64, tags: u64) -> Int {
  differences = tags ^ (tag * each_byte)
  zeros = (differences -% each_byte) & ~differences & (each_byte << 7)
  zeros.trailing_zeros() / 8 % max_tags
}

internal inline fn Steps.direct(self, site: SiteId) -> Step {
  :direct(addend, callee, is_cut) = @sites[Int(site)] else panic("an indirect call needs step_to")
  Step.expected(addend, callee, is_cut)
}

internal inline fn Steps.to(self, numbering: Numbering, site: SiteId, callee: FunctionId) -> Step {
  steps = @sites[Int(site)]
  if steps is :direct(addend, only, is_cut) {
    if callee != only { panic("a direct call has one callee") }
    return Step.expected(addend, callee, is_cut)
  }

  if steps is :narrow(tags, first) {
    exit = numbering.exits[Int(first) + place_of(tag_of(u32(callee)), tags)]
    if exit.leads_to(u32(callee)) { return Step.expected(exit.addend, callee, exit.is_cut()) }
  }

  exit = numbering.exits[@search(numbering, site, callee)]
  if exit.callee() is none { return Step.unexpected(exit.addend, callee) }
  Step.expected(exit.addend, callee, exit.is_cut())
}

// Returns the position of an indirect call's exit, where the tags don't give it.
// It says `simd` only to keep it from being inlined into every indirect call.
simd fn Steps.search(self, numbering: Numbering, site: SiteId, callee: FunctionId) -> Int {
  if Int(callee) >= numbering.nodes.size { panic("a callee isn't in this plan") }

  wanted = u32(callee)
  match @sites[Int(site)] {
    :direct(_, _, _) => panic("a direct call has one exit")
    :narrow(_, first) => {
      var at = Int(first)
      while numbering.exits[at].callee() is some(other) and other != wanted { at += 1 }
      at
    }
    :wide(first, count) => {
      exits = numbering.exits[first..][..count]
      at = exits.partition_point(exit => exit.is_before(wanted))
      Int(first) + if at < exits.size and exits[at].leads_to(wanted) { at } else { exits.size }
    }
  }
}
