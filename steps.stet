// Finds the step for a call. A site takes 16 bytes here, so that a program's busy ones stay in the
// cache.
part proofs/steps

import ./call_graph { FunctionId, SiteId }
import ./encoder { Step }
import ./numbering { Exit, Number, Numbering, are_grouped }

internal type Steps { sites: List<SiteSteps> }

// The cases hold plain fields, since a record's padding would push the variant to 17 bytes.
//
// An indirect site's exits are in a row, in order of their callees, and the one for unexpected
// callees is last. A narrow site has a tag for each expected callee, which is a byte of its hash,
// so one comparison says which exit to try. A binary search would take unpredictable branches.
type SiteSteps =
  | direct(Number, FunctionId, IsCut)
  | narrow(Tags, FirstExit)
  | wide(FirstExit, Count)

type IsCut = Bool
type Tags = u64
type FirstExit = u32
type Count = u32

const max_tags = 8
const each_byte: u64 = 0x0101_0101_0101_0101

internal fn Steps.of(numbering: Numbering, site_count: Size) -> Steps {
  claim if are_grouped(numbering.exits) { result.are_for(numbering.exits) }

  var sites = List.filled(site_count, SiteSteps.wide(0, 0))
  var first = 0
  for at, exit in numbering.exits {
    invariant 0 <= first <= at and (first == 0 or ends_site(numbering.exits, first - 1))
    invariant every other in first..at {
      numbering.exits.get(at)?.site == numbering.exits[other].site
    }

    invariant if are_grouped(numbering.exits) {
      every last in 0..at { has_steps(sites, numbering.exits, last) }
    }

    if numbering.exits.get(at + 1)?.site == exit.site { continue }
    sites[exit.site] = if exit.callee() is some(callee) {
      :direct(exit.addend, FunctionId(callee), exit.is_cut())
    } else if at - first <= max_tags {
      :narrow(tags_of(numbering.exits[first..at]), u32(first))
    } else {
      :wide(u32(first), u32(at - first))
    }

    first = at + 1
  }

  Steps { sites }
}

inline fn tag_of(callee: u32) -> u64 { (callee *% 0x9e37_79b1) >> 24 }

// The spare bytes repeat the first, so that the earliest match is never one of them.
fn tags_of(expected: [Exit]) -> u64 {
  claim repeats_first(result, expected.size)

  var tags: u64 = 0
  for place in 0..max_tags {
    invariant every other in 0..max_tags {
      if other >= place {
        tag_at(tags, other) == 0
      } else {
        other < expected.size or tag_at(tags, other) == tag_at(tags, 0)
      }
    }

    invariant if place > 0 {
      expected.first()?.callee() is some(callee) and tag_at(tags, 0) == tag_of(callee)
    }

    exit = expected.get(place) else expected.first() else return 0
    tag = tag_of(exit.callee() else panic("an expected exit has a callee"))
    proof tag_is_set(tags, tag, place)
    tags |= tag << (8 * place)
  }

  tags
}

// Returns the place of the lowest byte that equals `tag`, or 0 if there's none.
inline fn place_of(tag: u64, tags: u64) -> Int {
  proved require tag < 256

  claim is_first_place(result, tag, tags)

  differences = tags ^ (tag * each_byte)
  prove every place in 0..max_tags {
    (tag_at(differences, place) == 0) == (tag_at(tags, place) == tag)
  } by bits

  place_of_zero(differences)
}

inline fn place_of_zero(bytes: u64) -> Int {
  claim is_first_place(result, 0, bytes) by bits

  zeros = (bytes -% each_byte) & ~bytes & (each_byte << 7)
  zeros.trailing_zeros() / 8 % max_tags
}

internal inline fn Steps.direct(self, site: SiteId) -> Step {
  :direct(addend, callee, is_cut) = @sites[Int(site)] else panic("an indirect call needs step_to")
  Step.expected(addend, callee, is_cut)
}

internal inline fn Steps.to(self, numbering: Numbering, site: SiteId, callee: FunctionId) -> Step {
  proved require @are_for(numbering.exits)

  claim every at in 0..numbering.exits.size {
    if takes_exit(site, callee, numbering.exits, at) {
      is_step_of(result, numbering.exits[at], callee)
    }
  }

  prove every at in 0..numbering.exits.size {
    if takes_exit(site, callee, numbering.exits, at) { @covers(numbering.exits, at) }
  } by {
    exit_is_covered(self, numbering.exits, at)
  }

  steps = @sites[Int(site)]
  if steps is :direct(addend, only, is_cut) {
    if callee != only { panic("a direct call has one callee") }
    return Step.expected(addend, callee, is_cut)
  }

  if steps is :narrow(tags, first) {
    exit = numbering.exits[Int(first) + place_of(tag_of(u32(callee)), tags)]
    if exit.leads_to(u32(callee)) { return Step.expected(exit.addend, callee, exit.is_cut()) }
  }

  exit = numbering.exits[@search(numbering, site, callee)]
  if exit.callee() is none { return Step.unexpected(exit.addend, callee) }
  Step.expected(exit.addend, callee, exit.is_cut())
}

// Returns the position of an indirect call's exit, where the tags don't give it.
// It says `simd` only to keep it from being inlined into every indirect call.
simd fn Steps.search(self, numbering: Numbering, site: SiteId, callee: FunctionId) -> Int {
  proved require @are_for(numbering.exits)

  claim every at in 0..numbering.exits.size {
    if takes_exit(site, callee, numbering.exits, at) { result == at }
  }

  prove every at in 0..numbering.exits.size {
    if takes_exit(site, callee, numbering.exits, at) { @covers(numbering.exits, at) }
  } by {
    exit_is_covered(self, numbering.exits, at)
  }

  if Int(callee) >= numbering.nodes.size { panic("a callee isn't in this plan") }

  wanted = u32(callee)
  match @sites[Int(site)] {
    :direct(_, _, _) => panic("a direct call has one exit")
    :narrow(_, first) => {
      var at = Int(first)
      while numbering.exits[at].callee() is some(other) and other != wanted {
        invariant every taken in 0..numbering.exits.size {
          if takes_exit(site, callee, numbering.exits, taken) { at <= taken }
        }

        at += 1
      }

      at
    }
    :wide(first, count) => {
      exits = numbering.exits[first..][..count]
      at = exits.partition_point(exit => exit.is_before(wanted))
      Int(first) + if at < exits.size and exits[at].leads_to(wanted) { at } else { exits.size }
    }
  }
}

// The claims above are written in terms of these definitions.

// A call takes its site's exit to that callee, or if there's none, the one for unexpected callees.
internal spec fn takes_exit(site: SiteId, callee: FunctionId, exits: [Exit], at: Int) -> Bool {
  exit = exits.get(at) else return false
  is_expected = any other in exits { other.site == u32(site) and other.leads_to(u32(callee)) }
  exit.site == u32(site)
    and (exit.leads_to(u32(callee)) or (exit.callee() is none and not is_expected))
}

internal spec fn is_step_of(step: Step, exit: Exit, callee: FunctionId) -> Bool {
  step.addend == exit.addend
    and step.callee == callee
    and step.starts_segment == exit.is_cut()
    and step.is_unexpected() == (exit.callee() is none)
}

internal spec fn Steps.are_for(self, exits: [Exit]) -> Bool {
  are_grouped(exits) and every last in 0..exits.size { has_steps(@sites, exits, last) }
}
