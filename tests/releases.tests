// Plans that have a release number.
import callchain { Release, ReleaseError, release_of }
import sim
import tasks
import ./example { deep_code, deep_in, example, release_plan }
import ./helpers { encoder_after }
import ./slips { slips_of }
import ./walk { sites_of, walk_plan }

test "a plan with no number has the code that it always had" {
  expect example().release is none and deep_code(example()) == "M0FJ-80DC"
}

test "a code carries its number in four more characters" {
  numbers: List<Release> = [1, 7, 9_999]
  codes = numbers.map(number => deep_code(example(number)))
  expect Set.of(codes).size == 3
  for at, code in codes {
    expect code.replace("-", "").size == 12
    expect release_of(code) == numbers[at]
    expect release_of(code.lower_ascii().replace("-", " ")) == numbers[at]
  }
}

test "every number is read back, even with look-alike letters, and plan 7 refuses the others" {
  seventh = example(7)
  for number in 1..=9_999 {
    plan = example(number)
    code = plan.code(encoder_after(plan, []))
    typed = code.replace("0", "o").replace("1", "L").replace("-", "\u{2013}")
    expect release_of(code) == number and release_of(typed) == number
    expect plan.decode(typed) succeeds
    if number != 7 { expect seventh.decode(code) fails :no_match }
  }
}

test "the number is part of the build" {
  sim.allow_panics(1)
  (other, seventh) = (example(each(none, some(1))), example(7))
  expect seventh.decode(deep_code(other)) fails :no_match
  expect other.decode(deep_code(seventh)) fails :no_match
  expect tasks.isolated(() => seventh.code(deep_in(other))) fails tasks.StopReport { .. }
}

test "no plan has the number 0 or 10,000" {
  sim.allow_panics(1)
  number = each(-1, 0, 10_000)
  expect tasks.isolated(() => example(number)) fails tasks.StopReport { .. }
}

const built_plan = example(7)

test "a plan that's made at build time can have a number" {
  expect built_plan.release == 7 and deep_code(built_plan) == deep_code(example(7))
}

test "releases whose codes were the same now differ" {
  expect deep_code(example(line: each(62, 466))) == "M0FJ-8MER"
  expect release_plan(62).decode(deep_code(release_plan(466))) fails :no_match
}

// With 15 bits, about 3,766 of 4,000 builds have a check of their own. With 14, it's about 3,549.
test "builds with the same number have as many different checks as builds with none" {
  release: Release? = each(none, some(7))
  codes = List.filled_by(4_000, line => {
    plan = example(release, line)
    plan.code(encoder_after(plan, []))
  })

  expect Set.of(codes).size > 3_700
  first = example(release, 0)
  for code in codes {
    if code != codes[0] { expect first.decode(code) fails :no_match }
  }
}

test "any one slip is misheard, and its plan refuses it" (release: Release, turns: List<Bool>) {
  set_time_limit(120s)
  plan = walk_plan(release)
  calls = turns.map(is_left => if is_left { "l" } else { "r" }).join("")
  for heard in slips_of(plan.code(encoder_after(plan, sites_of("m{calls}")))) {
    expect release_of(heard) fails :misheard
    expect plan.decode(heard) fails :no_match
  }
}

test "so is a code that's too short, or has zeros at either end" {
  code = deep_code(example(7))
  expect release_of(each("", " - ", code[10..], "00" + code, code + "00")) fails :misheard
}

test "a bad character comes before any other mistake" {
  code = deep_code(example(7))
  expect release_of(each("U", code + "U", code[1..] + "U")) fails :bad_character('U')
  expect example(7).decode(code + "U") fails :bad_character('U')
  expect "{ReleaseError.bad_character('U')}" == "a code can't have 'U' in it"
  expect "{ReleaseError.misheard}" == "the code was misheard, so ask for it again"
}
