// Holds a plan for each release, so that a desk can expand a code from any of them.
import ./backtrace { Backtrace }
import ./callchain { Plan }
import ./lines { EndLines }
import ./release_tag { Release }
import ./run_on { begins_with_code }
import ./spelling { ReleaseError, read_release, read_symbols }

pub type Archive { plans: Map<Release, Plan> = Map() }
  claim every release, plan in @plans { plan.release == release }

pub data Expansion { release: Release, backtrace: Backtrace, description: Text }

pub type AddError = no_release | release_taken(Release)

AddError is Shown {
  fn text(self) -> Text {
    match self {
      :no_release => "the plan has no release number"
      :release_taken(release) => "the archive already has another build as release {release}"
    }
  }
}

// A code fails with the first of these that applies.
pub type ExpandError =
  | bad_character(Char)
  | misheard
  | unknown_release(Release)
  | another_build(Release)

ExpandError is Shown {
  fn text(self) -> Text {
    match self {
      :bad_character(c) => "{ReleaseError.bad_character(c)}"
      :misheard => "{ReleaseError.misheard}"
      :unknown_release(release) => "the archive has no plan for release {release}"
      :another_build(release) => "the archive's plan for release {release} didn't make this code"
    }
  }
}

pub fn Archive.new() -> Archive {
  claim every release: Release { result.plan(release) is none }

  Archive {}
}

// The plan's graph has the names and labels for that release's backtraces.
pub fn Archive.plan(self, release: Release) -> read Plan? { @plans.get(release) }

// Adding a build that's already here changes nothing, and nor does a failure.
pub fn Archive.add(edit self, take plan: Plan) fails AddError {
  claim succeeds
    == (plan.release is some(number)
      and if (old self).plan(number) is some(held) { held.is_same_build(plan) })
  claim every number: Release {
    if plan.release == number and (old self).plan(number) is none {
      @plan(number) is some(added) and identical(added, plan)
    } else {
      identical(@plan(number), (old self).plan(number))
    }
  }

  release = plan.release else fail AddError.no_release
  if @plan(release) is some(held) {
    if not held.is_same_build(plan) { fail AddError.release_taken(release) }
  } else {
    @plans[release] = plan
  }
}

// `end_lines` shortens the description as in `Plan.describe`. The backtrace is always whole.
pub fn Archive.expand(self, code: Str, end_lines: EndLines? = none) -> Expansion fails ExpandError {
  symbols = read_symbols(code) catch e { fail ExpandError.bad_character(e.character) }
  release = read_release(symbols) else fail ExpandError.misheard
  @expand_as(release, code, end_lines) catch e {
    fail if begins_with_code(symbols, self) { ExpandError.misheard } else { e }
  }
}

// Takes all of the text to be one code from this release.
fn Archive.expand_as(self, release: Release, code: Str, end_lines: EndLines?) -> Expansion {
  plan = @plan(release) else fail ExpandError.unknown_release(release)
  chain = plan.decode(code) catch _ { fail ExpandError.another_build(release) }
  Expansion { release, description: plan.describe(chain, end_lines), backtrace: chain }
}
