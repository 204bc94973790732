// Plans that are saved as bytes, and loaded again.
import callchain { LoadError, Plan, Release, SiteId }
import ./example { example }
import ./odd_program { odd_chains, odd_plan }

test "a loaded plan is the same build in every way" {
  release: Release? = each(none, some(7))
  plan = odd_plan(release)
  loaded = Plan.load(plan.save())
  expect loaded.release == release and loaded.save() == plan.save()
  expect loaded.step(SiteId(0)) == plan.step(SiteId(0)) and loaded.step(SiteId(0)).starts_segment

  for chain in odd_chains() {
    for call in chain.calls {
      expect loaded.step_to(call.site, call.callee) == plan.step_to(call.site, call.callee)
    }

    (ours, theirs) = (chain.run_in(plan), chain.run_in(loaded))
    code = plan.code(ours)
    expect loaded.code(theirs) == code and loaded.code(ours) == code and plan.code(theirs) == code
    expect loaded.decode(code) == plan.decode(code)
    expect loaded.decode(code).calls().list() == chain.calls
    expect loaded.describe(plan.backtrace(theirs)) == plan.describe(loaded.backtrace(ours))
  }
}

test "bytes that are cut short or added to don't load" {
  saved = example(7, line: 7).save()
  for size in 0..saved.size { expect Plan.load(saved[..size]) fails }
  expect Plan.load(saved + [0]) fails :damaged
  expect Plan.load(saved + saved) fails :damaged
}

test "nor do bytes with any one changed" {
  saved = example(7, line: 7).save()
  for at in 0..saved.size {
    var changed = copy saved
    for byte in 0..=255 {
      changed[at] = u8(byte)
      if changed != saved { expect Plan.load(changed) fails }
    }
  }
}

test "a failure to load can be shown" {
  expect Plan.load("in walk") fails :not_a_plan
  expect "{LoadError.not_a_plan}" == "this isn't a saved plan"
  expect "{LoadError.damaged}" == "the saved plan has been cut short, added to or changed"
  expect "{LoadError.unknown_version(2)}"
    == "the plan was saved in format 2, which needs a later callchain"
}
