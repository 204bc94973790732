// What a site's 16 bytes say about its exits.
part of steps

spec fn ends_site(exits: [Exit], at: Int) -> Bool {
  exits.get(at) is some(exit) and exits.get(at + 1)?.site != exit.site
}

spec fn has_steps(sites: [SiteSteps], exits: [Exit], last: Int) -> Bool {
  not ends_site(exits, last)
    or (sites.get(Int(exits[last].site)) is some(steps) and steps.end_at(exits, last))
}

spec fn SiteSteps.end_at(self, exits: [Exit], last: Int) -> Bool {
  exit = exits.get(last) else return false
  match self {
    :direct(addend, callee, is_cut) =>
      exit.addend == addend and exit.leads_to(u32(callee)) and exit.is_cut() == is_cut
    :narrow(tags, first) => is_indirect_site(exits, first, last)
      and last - first <= max_tags
      and repeats_first(tags, last - first)
    :wide(first, count) => is_indirect_site(exits, first, last) and count == last - first
  }
}

spec fn is_indirect_site(exits: [Exit], first: Int, last: Int) -> Bool {
  0 <= first <= last < exits.size
    and exits[last].callee() is none
    and (first == 0 or ends_site(exits, first - 1))
    and every at in first..last { exits[at].site == exits[last].site }
}

spec fn tag_at(tags: u64, place: Int) -> u64 {
  require 0 <= place < max_tags

  (tags >> (8 * place)) & 0xff
}

spec fn is_first_place(found: Int, tag: u64, tags: u64) -> Bool {
  0 <= found < max_tags
    and (found == 0 or tag_at(tags, found) == tag)
    and every place in 0..max_tags {
      if tag_at(tags, place) == tag { found <= place and tag_at(tags, found) == tag }
    }
}

proof fn tag_is_set(tags: u64, tag: u64, place: Int) {
  require tag < 256, 0 <= place < max_tags, tag_at(tags, place) == 0

  claim every other in 0..max_tags {
    tag_at(tags | (tag <<% (8 * place)), other)
      == if other == place { tag } else { tag_at(tags, other) }
  } by bits
}

// The bytes after this many are the same as the lowest.
spec fn repeats_first(tags: u64, count: Int) -> Bool {
  every place in 0..max_tags { place < count or tag_at(tags, place) == tag_at(tags, 0) }
}

spec fn last_of_site(exits: [Exit], at: Int) -> Int {
  require 0 <= at < exits.size
  decreases exits.size - at

  claim at <= result < exits.size
    and ends_site(exits, result)
    and exits[result].site == exits[at].site

  if ends_site(exits, at) { at } else { last_of_site(exits, at + 1) }
}

// The steps of this exit's site span it.
spec fn Steps.covers(self, exits: [Exit], at: Int) -> Bool {
  exit = exits.get(at) else return false
  steps = @sites.get(Int(exit.site)) else return false
  steps.end_at(exits, last_of_site(exits, at)) and match steps {
    :direct(_, _, _) => true
    :narrow(_, first) | :wide(first, _) => first <= at
  }
}

internal proof fn exit_is_covered(steps: Steps, exits: [Exit], at: Int) {
  require steps.are_for(exits), 0 <= at < exits.size

  claim steps.covers(exits, at)

  prove has_steps(steps.sites, exits, last_of_site(exits, at))
}
