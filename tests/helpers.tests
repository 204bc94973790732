// Helpers that work with any plan.
import callchain { Archive, Encoder, FunctionId, Plan, SiteId }

// The chain begins at function 0.
pub fn encoder_after(plan: Plan, sites: [SiteId]) -> Encoder {
  var encoder = plan.encoder(FunctionId(0))
  for site in sites { encoder.enter(plan.step(site)) }
  encoder
}

pub fn characters_in(code: Str) -> Int { code.size - code.count("-") }

// It has a loaded copy of each plan, as a desk would.
pub fn archive_of(plans: [Plan]) -> Archive {
  var archive = Archive.new()
  for plan in plans { archive.add(Plan.load(plan.save())) }
  archive
}
