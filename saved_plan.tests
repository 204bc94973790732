// These tests forge saved plans with a correct CRC, as only a hostile caller would.

fn site(caller: Int, callees: [Int], is_indirect: Bool = false) -> SavedSite {
  SavedSite {
    caller: FunctionId(caller),
    callees: callees.map(callee => FunctionId(callee)),
    is_indirect,
    label: "caf\u{e9}",
  }
}

fn sample() -> SavedPlan {
  var saved = SavedPlan {
    build: 0,
    release: 9_999,
    max_paths: 5,
    entries: [FunctionId(0)],
    names: ["main", "walk"],
    sites: [site(0, [1]), site(1, [0, 1], true)],
  }

  saved.build = Plan.new(saved.graph(), saved.entries, saved.max_paths, saved.release).build
  saved
}

fn forge(saved: SavedPlan) -> List<u8> { envelope.wrap(bytes.encode(saved)) }

type Flaw =
  | no_functions
  | no_entries
  | missing_entry
  | missing_caller
  | missing_callee
  | missing_expected_callee
  | no_callee
  | two_callees
  | too_few_paths
  | other_cuts
  | other_name
  | other_release

test "a plan that can't be made, or that isn't the build that it says, is refused" {
  var saved = sample()
  expect load(forge(saved)) succeeds

  match each(Flaw.all) {
    :no_functions => saved.names = []
    :no_entries => saved.entries = []
    :missing_entry => saved.entries.push(FunctionId(2))
    :missing_caller => saved.sites.push(site(2, [0]))
    :missing_callee => saved.sites.push(site(0, [2]))
    :missing_expected_callee => saved.sites.push(site(0, [u32.max_value(), 0], true))
    :no_callee => saved.sites.push(site(0, []))
    :two_callees => saved.sites[0].callees.push(FunctionId(0))
    :too_few_paths => saved.max_paths = 3
    :other_cuts => saved.max_paths = 4
    :other_name => saved.names[1] = "run"
    :other_release => saved.release = none
  }

  expect load(forge(saved)) fails :damaged
}

test "with any byte of its contents forged, a plan is refused or is still the same" {
  contents = bytes.encode(sample())
  plan = load(envelope.wrap(contents))
  for at in 0..contents.size {
    var forged = copy contents
    for byte in 0..=255 {
      forged[at] = u8(byte)
      loaded = load(envelope.wrap(forged)) catch :damaged { continue }
      expect loaded.graph == plan.graph and loaded.numbering == plan.numbering
      expect loaded.entries == plan.entries and loaded.release == plan.release
    }
  }
}

test "a list that says it has 2^40 items takes no memory" {
  contents = bytes.encode(sample())

  // These begin a text, a list and a list of records, whose size is in the next six bytes.
  header: List<u8> = [each(93, 125, 189), 0, 0, 0, 0, 0, 1]
  for at in 0..contents.size {
    expect load(envelope.wrap(contents[..at] + header + contents[at + 1..])) fails :damaged
  }
}
