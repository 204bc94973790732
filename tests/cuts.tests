// Which calls start a segment. The proofs hold whichever calls are cut, and the plain version cuts
// them by the same search, so these tests go by the graph alone.
import callchain { Call, FunctionId, SiteId }
import ./programs { Machine, Program, Site, function_count }

fn expected_by(site: Site) -> List<Int> {
  match site.target {
    :direct(callee) => [callee]
    :indirect(expected) => Set.of(expected).map(callee => Int(callee))
  }
}

fn reaches(program: Program, from: Int, to: Int) -> Bool {
  var reached = Set.of([from])
  for _ in 0..function_count {
    for site in program.sites {
      if reached.has(site.caller) { reached.extend(expected_by(site)) }
    }
  }

  reached.has(to)
}

fn is_cut(machine: Machine, site: Int, callee: Int) -> Bool {
  machine.step(Call { site: SiteId(site), callee: FunctionId(callee) }).starts_segment
}

// How many paths begin at a function, if `should_cut` says which of its own calls end one.
fn path_count(machine: Machine, function: Int, should_cut: fn(Int, Int) -> Bool) -> Int {
  var count = 1
  for id, site in machine.program.sites {
    if site.caller != function { continue }
    count += Int(site.target is :indirect(_))
    for callee in expected_by(site) {
      count += if should_cut(id, callee) { 1 } else { planned_path_count(machine, callee) }
    }
  }

  count
}

fn planned_path_count(machine: Machine, function: Int) -> Int {
  path_count(machine, function, (site, callee) => is_cut(machine, site, callee))
}

// A call on a cycle may be cut for recursion or for overflow. A roomy plan never overflows, so it
// shows which.
fn expect_cuts_have_reasons(program: Program) {
  (machine, roomy) = (Machine.new(program), Machine.new(Program { ..program, room: :roomy }))
  for id, site in program.sites {
    needed = path_count(machine, site.caller, (other, callee) => is_cut(roomy, other, callee))
    for callee in expected_by(site) {
      if is_cut(roomy, id, callee) {
        expect reaches(program, callee, site.caller)
      } else if is_cut(machine, id, callee) {
        expect needed > program.max_paths()
      }
    }
  }
}

test "only recursion, an unexpected callee or overflow starts a segment" (program: Program) {
  expect_cuts_have_reasons(program)
}

test "a call on a cycle can overflow its caller" {
  // Function 2 closes the cycle. Function 1 would then have 9 paths, and there's room for 5.
  sites = [
    Site { caller: 2, target: :indirect([]) },
    Site { caller: 1, target: :indirect([0, 2]) },
    Site { caller: 0, target: :indirect([]) },
    Site { caller: 2, target: :indirect([1, 0]) },
  ]

  expect_cuts_have_reasons(Program { sites, room: :tight, entry: 0 })
}
