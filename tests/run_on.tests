// Texts that go on after a whole code.
import callchain { Archive, FunctionId, Plan, Release, SiteId, release_of }
import random
import ./example { example }
import ./helpers { encoder_after }
import ./plain { Source }
import ./sources { any_source, plan_of }

// The archive has releases 1 and 2, each with its call at line 1.
data Said { release: Release, line: Int, depth: u8 } where release <= 3, 1 <= line <= 2
type Codes = List<Said> where 1 <= it.size <= 4

fn Said.code(self) -> Text {
  plan = example(@release, @line)
  plan.code(encoder_after(plan, [SiteId(0)] + [SiteId(1)].repeat(@depth)))
}

fn can_decode(plan: Plan, text: Str) -> Bool {
  _ = plan.decode(text) catch _ { return false }
  true
}

// The plain version has each plan try each beginning of the text.
fn expect_plain_answer(archive: Archive, plans: [Plan], text: Str) {
  decoded = List.filled_by(text.size + 1, end => plans.any(plan => can_decode(plan, text[..end])))
  release = release_of(text) catch _ {
    expect archive.expand(text) fails :misheard
    return
  }

  if decoded[text.size] {
    expect archive.expand(text).backtrace == plans[release - 1].decode(text)
  } else if decoded.has(true) {
    expect archive.expand(text) fails :misheard
  } else if release <= plans.size {
    expect archive.expand(text) fails :another_build(_)
  } else {
    expect archive.expand(text) fails :unknown_release(_)
  }
}

test "whatever follows a code that expands is misheard, and other text is as it was" (
  codes: Codes,
  seed: u32,
) {
  set_time_limit(120s)
  var archive = Archive.new(), rng = random.new(seed)
  plans = [example(1, line: 1), example(2, line: 1)]
  for plan in plans { archive.add(plan) }
  text = codes.map(said => said.code()).join(["", " "][rng.below(2)])
  expect_plain_answer(archive, plans, text)

  // About one in a hundred of these passes for a code with some release's number.
  for _ in 0..200 {
    expect_plain_answer(
      archive,
      plans,
      text + rng.below(1 << 16).hex(4).first_bytes(2 + 2 * rng.below(2)),
    )
  }
}

test "any program's code is misheard if it's given twice" (seed: u32, release: Release) {
  set_time_limit(120s)
  var archive = Archive.new(), rng = random.new(seed)
  source = Source { ..any_source(edit rng), release }
  plan = plan_of(source)
  archive.add(plan)

  var running = source.entries[0], encoder = plan.encoder(FunctionId(running))
  ids = List.filled_by(source.sites.size, id => id).group_by(id => source.sites[id].caller)
  for _ in 0..100 {
    expect archive.expand(plan.code(encoder).repeat(2)) fails :misheard
    id = rng.choice(ids[running]) else panic("each function has a site")
    running = rng.choice(source.sites[id].callees) else rng.below(source.names.size)
    encoder.enter(plan.step_to(SiteId(id), FunctionId(running)))
  }
}

test "a forged beginning is a code only if it decodes" (seed: u32, forged: List<Bool>) {
  set_time_limit(120s)
  var archive = Archive.new(), rng = random.new(seed)
  source = Source { ..any_source(edit rng), release: 1 }
  plan = plan_of(source)
  archive.add(plan)
  expect_plain_answer(archive, [plan], plain.Plan.new(source).spell(forged).repeat(2))
}

test "a code that's given 100,000 times isn't read again for each" {
  var archive = Archive.new()
  archive.add(example(1, line: 1))
  (own, other) = (Said { release: 1, line: 1, depth: 9 }, Said { release: 1, line: 2, depth: 9 })
  expect archive.expand(own.code().repeat(100_000)) fails :misheard
  expect archive.expand(other.code().repeat(100_000)) fails :another_build(1)
}
