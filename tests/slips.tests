// Codes that are read out with one slip, such as a character too few or too many.
import callchain { Plan }
import ./helpers { encoder_after }
import ./walk { sites_of, walk_plan }

// Returns the code with each character replaced, dropped or added, and each two neighbors swapped.
pub fn slips_of(code: Str) -> List<Text> {
  said = code.replace("-", "")
  var slips = List<Text>()
  for at in 0..=said.size {
    (before, after) = (said[..at], said[at..])
    for other in "0123456789ABCDEFGHJKMNPQRSTVWXYZ".chars {
      slips.push("{before}{other}{after}")
      if after.size >= 1 { slips.push("{before}{other}{after[1..]}") }
    }

    if after.size >= 1 { slips.push("{before}{after[1..]}") }
    if after.size >= 2 { slips.push("{before}{after[1..2]}{after[..1]}{after[2..]}") }
  }

  slips.retain(heard => heard != said)
  slips
}

fn expect_drops_and_additions_are_refused(plan: Plan, code: Str) {
  for at in 0..=code.size {
    (before, after) = (code[..at], code[at..])
    if after.starts_with("-") {
      expect plan.decode(before + after[1..]) == plan.decode(code)
    } else if not after.is_empty() {
      expect plan.decode(before + after[1..]) fails :no_match
    }

    var longer = (before + "-" + after).into_bytes()
    expect plan.decode(longer.utf8_lossy()) == plan.decode(code)
    for added in "0123456789ABCDEFGHJKMNPQRSTVWXYZ".bytes {
      longer[at] = added
      expect plan.decode(longer.utf8_lossy()) fails :no_match
    }
  }
}

test "a code is refused if a character is dropped or added, unless that's a hyphen" {
  plan = walk_plan()
  code = plan.code(encoder_after(plan, sites_of("mllrrlrlrllrr")))
  expect_drops_and_additions_are_refused(plan, code)
}

test "so is the code for any walk of up to 12 turns" {
  set_time_limit(120s)
  (plan, depth) = (walk_plan(), each(0..=12))
  for turns in 0..1 << depth {
    calls = List.filled_by(depth, at => if (turns >> at) & 1 == 0 { "l" } else { "r" }).join("")
    code = plan.code(encoder_after(plan, sites_of("m{calls}")))
    expect_drops_and_additions_are_refused(plan, code)
  }
}
