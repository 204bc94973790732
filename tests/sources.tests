// Draws large programs as the plain version's Source, and compares the package's answers with its.
import callchain { CallGraph, FunctionId, Plan, Release }
import random
import ./blocks { Block, blocks_in, unfolded }
import ./plain { Site, Source }

fn any_text(edit rng: random.Rng) -> Text {
  ["", "f", "caf\u{e9}", "long ".repeat(30)][rng.below(4)] + "{rng.below(9)}".repeat(rng.below(2))
}

// Most calls go a little way down the list of functions, so that the paths multiply.
pub fn any_source(edit rng: random.Rng) -> Source {
  size = 1 + rng.below([3, 20, 300][rng.below(3)])
  callers =
    List.filled_by(size, each => each) + List.filled_by(rng.below(4 * size), _ => rng.below(size))
  sites = callers.map(caller => {
    is_indirect = rng.below(5) == 0
    count = if not is_indirect { 1 } else { rng.below([4, 10, 40][rng.below(3)]) }
    callees = List.filled_by(count, _ => {
      min(caller + rng.below([3, 3, 3, 40][rng.below(4)]), size - 1)
        - if rng.below(30) == 0 { rng.below(caller + 1) } else { 0 }
    })

    Site { caller, callees, is_indirect, label: any_text(edit rng) }
  })

  var ways = List.filled(size, 1)
  for site in sites {
    ways[site.caller] += Set.of(site.callees).size + Int(site.is_indirect)
  }

  tightest = ways.max() else 1
  Source {
    names: List.filled_by(size, _ => any_text(edit rng)),
    sites,
    entries: List.filled_by(1 + rng.below(3), _ => rng.below(size) / 4),
    max_paths: [tightest, tightest * 1_000, Int.max_value(), Int.max_value()][rng.below(4)],
    release: if rng.below(2) == 0 { none } else { 1 + rng.below(9_999) },
  }
}

pub fn plan_of(source: Source) -> Plan {
  var graph = CallGraph.new()
  for name in source.names { _ = graph.add_function(name) }
  for site in source.sites {
    (caller, callees) = (FunctionId(site.caller), site.callees.map(each => FunctionId(each)))
    if site.is_indirect {
      _ = graph.add_indirect_call(caller, callees, site.label)
    } else {
      _ = graph.add_call(caller, callees[0], site.label)
    }
  }

  entries = source.entries.map(entry => FunctionId(entry))
  Plan.new(graph, entries, source.max_paths, source.release.map(number => Release(number)))
}

fn totals_of(blocks: [Block]) -> Map<Text, Int> {
  var totals = Map<Text, Int>()
  for block in blocks {
    for line in block.lines { totals.get_or_insert(line, 0) += block.times }
  }

  totals
}

// The plain version counts runs as they come, so only the lines that the counts stand for are the
// same. A forged code may stand for too many to write out.
pub fn expect_same_lines(fast: Str, slow: Str) {
  (blocks, expected) = (blocks_in(fast), blocks_in(slow))
  expect totals_of(blocks) == totals_of(expected)
  if expected.all(block => block.times <= 1_000) { expect unfolded(blocks) == unfolded(expected) }
}

// Spells any bits with a correct check. Both versions have to refuse that code, or read it alike.
pub fn expect_same_reading(fast: Plan, slow: plain.Plan, forged: List<Bool>) {
  code = slow.spell(forged)
  pieces = slow.unpack(plain.padded(forged)) catch _ {
    expect fast.decode(code) fails :no_match
    return
  }

  chain = fast.decode(code)
  expect chain.entry == FunctionId(plain.entry_of(pieces)) and chain.runs == slow.runs(pieces)
  expect_same_lines(fast.describe(chain), slow.describe(pieces))
}
