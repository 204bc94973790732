// Holds a plan for each release, so that a desk can expand a code from any of them.
import ./backtrace { Backtrace }
import ./bits { Symbol }
import ./callchain { Plan, release_of }
import ./lines { EndLines }
import ./packing { packed_size, unpack }
import ./release_tag { Release }
import ./spelling { ReleaseError, checked_sizes, read_symbols }

pub type Archive { plans: Map<Release, Plan> = Map() }
  claim every release, plan in @plans { plan.release == release }

pub data Expansion { release: Release, backtrace: Backtrace, description: Text }

pub type AddError = no_release | release_taken(Release)

AddError is Shown {
  fn text(self) -> Text {
    match self {
      :no_release => "the plan has no release number"
      :release_taken(release) => "the archive already has another build as release {release}"
    }
  }
}

// A code fails with the first of these that applies.
pub type ExpandError =
  | bad_character(Char)
  | misheard
  | unknown_release(Release)
  | another_build(Release)

ExpandError is Shown {
  fn text(self) -> Text {
    match self {
      :bad_character(c) => "{ReleaseError.bad_character(c)}"
      :misheard => "{ReleaseError.misheard}"
      :unknown_release(release) => "the archive has no plan for release {release}"
      :another_build(release) => "the archive's plan for release {release} didn't make this code"
    }
  }
}

pub fn Archive.new() -> Archive {
  claim every release: Release { result.plan(release) is none }

  Archive {}
}

// The plan's graph has the names and labels for that release's backtraces.
pub fn Archive.plan(self, release: Release) -> read Plan? { @plans.get(release) }

// Adding a build that's already here changes nothing, and nor does a failure.
pub fn Archive.add(edit self, take plan: Plan) fails AddError {
  claim succeeds
    == (plan.release is some(number)
      and if (old self).plan(number) is some(held) { held.is_same_build(plan) })
  claim every number: Release {
    if plan.release == number and (old self).plan(number) is none {
      @plan(number) is some(added) and identical(added, plan)
    } else {
      identical(@plan(number), (old self).plan(number))
    }
  }

  release = plan.release else fail AddError.no_release
  if @plan(release) is some(held) {
    if not held.is_same_build(plan) { fail AddError.release_taken(release) }
  } else {
    @plans[release] = plan
  }
}

// `end_lines` shortens the description as in `Plan.describe`. The backtrace is always whole.
pub fn Archive.expand(self, code: Str, end_lines: EndLines? = none) -> Expansion fails ExpandError {
  release = release_of(code) catch e {
    match e {
      :bad_character(c) => fail ExpandError.bad_character(c)
      :misheard => fail ExpandError.misheard
    }
  }

  plan = @plan(release) else fail @misheard_or(:unknown_release(release), code)
  chain = plan.decode(code) catch _ { fail @misheard_or(:another_build(release), code) }
  Expansion { release, description: plan.describe(chain, end_lines), backtrace: chain }
}

// Two codes given as one pass the last tag's check, so its number says nothing about them.
fn Archive.misheard_or(self, otherwise: ExpandError, text: Str) -> ExpandError {
  claim never panics
  claim terminates

  symbols = read_symbols(text) catch e { return :bad_character(e.character) }
  for release, sizes in checked_sizes(symbols, number => @plan(number)?.seed) {
    if @plan(release) is some(plan) and unpacks_any(plan, symbols, sizes) { return :misheard }
  }

  otherwise
}

// Whether the symbols are a chain if they're cut to one of these sizes. A forged text may have any
// number of those, so this tries only the one where the chain ends.
fn unpacks_any(plan: Plan, symbols: [Symbol], sizes: [Size]) -> Bool {
  needed = packed_size(plan.numbering, plan.entries, plan.build, symbols) catch _ { return false }
  size = sizes.first_where(each => each >= needed) else return false
  _ = unpack(plan.numbering, plan.entries, plan.build, symbols[..size]) catch _ { return false }
  true
}
