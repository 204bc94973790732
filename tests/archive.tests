import callchain {
  AddError, Archive, CallGraph, ExpandError, Expansion, FunctionId, Plan, Release, release_of,
}
import ./example { deep_code, deep_in, example, release_plan, shipped_plan }
import ./helpers { archive_of }
import ./slips { slips_of }

const numbers: List<Release> = List.filled_by(500, at => Release(at + 1))

fn archive_of_releases(releases: [Release]) -> Archive {
  archive_of(releases.map(release => release_plan(release)))
}

fn expansion_by(plan: Plan) -> Expansion {
  release = plan.release else panic("only a numbered plan is in an archive")
  backtrace = plan.backtrace(deep_in(plan))
  Expansion { release, description: plan.describe(backtrace), backtrace }
}

test "each of 500 releases' codes gives its own chain, whichever were added first" {
  archive = archive_of_releases(each(numbers, numbers.reversed()))
  for number in numbers {
    plan = release_plan(number)
    found = archive.expand(deep_code(plan))
    expect found == expansion_by(plan) and found.release == number
    expect found.description.ends_with("\n  from main at main.src:{number}")
  }
}

test "any one slip in those codes is misheard, whatever the archive has" {
  set_time_limit(120s)
  (full, empty) = (archive_of_releases(numbers), Archive.new())
  for number in numbers {
    for heard in slips_of(deep_code(release_plan(number))) {
      expect full.expand(heard) fails :misheard
      expect empty.expand(heard) fails :misheard
      expect release_of(heard) fails :misheard
    }
  }
}

test "an empty text is misheard, and a U is a bad character" {
  archive = archive_of_releases(numbers[..each(0, 7)])
  expect archive.expand("") fails :misheard
  expect archive.expand(deep_code(release_plan(7)) + "U") fails :bad_character('U')
}

test "case, spaces, dashes and look-alike letters are forgiven" {
  plan = release_plan(10)
  code = deep_code(plan)
  expect code.has('0') and code.has('1')
  typed = code.replace("0", "O").replace("1", each("I", "L")).replace("-", each(" ", "\u{2014}"))
  expect archive_of_releases([10]).expand(typed.lower_ascii()) == expansion_by(plan)
}

test "a missing release can be added, and then can't be replaced" {
  var archive = archive_of_releases(numbers.filter(number => number != 102))
  (plan, rival) = (release_plan(102), example(102, line: 999))
  expect archive.expand(deep_code(plan)) fails :unknown_release(102)
  expect archive.plan(102) is none

  archive.add(plan)
  expect archive.expand(deep_code(plan)) == expansion_by(plan)

  archive.add(Plan.load(plan.save()))
  expect archive.add(example()) fails :no_release
  expect archive.add(rival) fails :release_taken(102)
  expect archive.expand(deep_code(rival)) fails :another_build(102)
  expect archive.expand(deep_code(plan)) == expansion_by(plan)
}

test "a limit that cuts the same calls is the same build, and one that cuts others isn't" {
  var archive = archive_of_releases([7])
  plan = release_plan(7)
  archive.add(Plan.new(plan.graph, [FunctionId(0)], 3, 7))
  expect archive.add(Plan.new(plan.graph, [FunctionId(0)], 2, 7)) fails :release_taken(7)
  expect archive.plan(7)?.save() == plan.save()
}

// With so few numbers and lines, plans often meet.
data Build { release: Release?, line: Int } where (release else 1) <= 3, 1 <= line <= 2

test "an archive has the first build that was added under each number" (builds: List<Build>) {
  var archive = Archive.new()
  for at, build in builds {
    plan = example(build.release, build.line)
    release = build.release else {
      expect archive.add(plan) fails :no_release
      continue
    }

    first = builds[..at].first_where(other => other.release == release)
    if first is none {
      expect archive.expand(deep_code(plan)) fails :unknown_release(_)
    }

    if first is some(held) and held != build {
      expect archive.add(plan) fails :release_taken(_)
      expect archive.expand(deep_code(plan)) fails :another_build(_)
    } else {
      archive.add(plan)
      expect archive.expand(deep_code(plan)) == expansion_by(plan)
    }
  }
}

test "two codes given as one are misheard" {
  var archive = Archive.new()
  archive.add(shipped_plan(7))

  expect archive.expand("GE2P-00QY").description == "in walk\n  from main at main.src:3"
  expect archive.expand("GZ2T-00VZ") fails :unknown_release(8)
  expect archive.expand("G3N9-00QV") fails :another_build(7)
  expect archive.expand("GE2P-00QY GU2P-00QY") fails :bad_character('U')
  for rest in [" GE2P-00QY", "GE2P-00QY", " GE2P-00QY GE2P-00QY", " GZ2T-00VZ", " G3N9-00QV"] {
    expect archive.expand("GE2P-00QY{rest}") fails :misheard
  }

  // It takes the first code's plan to tell.
  expect archive.expand("GZ2T-00VZ GE2P-00QY") fails :another_build(7)
  expect archive.expand("G3N9-00QV GZ2T-00VZ") fails :unknown_release(8)
  expect release_of("GE2P-00QY GZ2T-00VZ") == 8
}

test "so is each of 500 releases' codes, if it's repeated or another follows it" {
  archive = archive_of_releases(numbers)
  unknown = deep_code(release_plan(501))
  for number in numbers {
    code = deep_code(release_plan(number))
    for rest in [code, unknown] {
      expect archive.expand("{code} {rest}", end_lines: 1) fails :misheard
    }
  }
}

test "a bad character comes first, and a repeated code is misheard however it's typed" {
  var archive = Archive.new()
  archive.add(shipped_plan(7))
  expect archive.expand("GE2P-00QY.") fails :bad_character('.')
  expect archive.expand("code: GE2P-00QY") fails :bad_character(':')
  expect archive.expand("ge2p ooqy ge2p\u{2013}ooqy") fails :misheard
  expect archive.expand("M0FJ-80DC") fails :misheard  // This is from a plan with no number.
}

test "two codes given as one are noticed once the first one's plan is added" {
  var archive = Archive.new()
  archive.add(shipped_plan(7))
  expect archive.expand("GZ2T-00VZ GE2P-00QY") fails :another_build(7)

  archive.add(shipped_plan(8))
  expect archive.expand("GZ2T-00VZ GE2P-00QY") fails :misheard
  expect archive.expand("GZ2T-00VZ").release == 8 and archive.expand("GE2P-00QY").release == 7
}

test "a person can read each failure" {
  expect "{AddError.no_release}" == "the plan has no release number"
  expect "{AddError.release_taken(7)}" == "the archive already has another build as release 7"
  expect "{ExpandError.bad_character('U')}" == "a code can't have 'U' in it"
  expect "{ExpandError.misheard}" == "the code was misheard, so ask for it again"
  expect "{ExpandError.unknown_release(7)}" == "the archive has no plan for release 7"
  expect "{ExpandError.another_build(7)}"
    == "the archive's plan for release 7 didn't make this code"
}
