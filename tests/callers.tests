// Callers that share a plan, and callers that misuse one.
import callchain { FunctionId, SiteId }
import sim
import tasks
import ./programs { Program, Site }

// Site 0 is direct, site 1 is recursive, and site 2 is indirect.
const program = Program {
  sites: [
    Site { caller: 0, target: :direct(1) },
    Site { caller: 1, target: :direct(1) },
    Site { caller: 1, target: :indirect([2]) },
  ],
  room: :roomy,
  entry: 0,
}

test "tasks that share a plan each get their own chain" {
  plan = program.plan()
  simulate(only: [], () => {
    codes = tasks.map([1, 2, 3], depth => {
      var encoder = plan.encoder(FunctionId(1))
      for _ in 0..depth {
        encoder.enter(plan.step(SiteId(1)))
        _ = tasks.sleep(1ms)
      }

      plan.code(encoder)
    })

    expect codes.map(code => plan.decode(code).calls().count()) == [1, 2, 3]
  })
}

type Misuse =
  | extra_return
  | extra_recursive_return
  | stale_mark
  | stale_mark_of_a_segment
  | step_of_an_indirect_call
  | wrong_direct_callee
  | unknown_callee
  | unknown_expected_callee
  | start_outside_an_entry
  | call_from_the_wrong_function
  | wrong_return_from_an_unexpected_call
  | unexpected_return

fn commit(misuse: Misuse) -> Text {
  plan = program.plan()
  (direct, recursive) = (plan.step(SiteId(0)), plan.step(SiteId(1)))
  var encoder = plan.encoder(FunctionId(0))
  match misuse {
    :extra_return => encoder.leave(direct)
    :extra_recursive_return => encoder.leave(recursive)
    :stale_mark | :stale_mark_of_a_segment => {
      if misuse == :stale_mark_of_a_segment { encoder.enter(direct) }
      step = if misuse == :stale_mark { direct } else { recursive }
      encoder.enter(step)
      mark = encoder.mark()
      encoder.leave(step)
      encoder.unwind(mark)
    }
    :step_of_an_indirect_call => _ = plan.step(SiteId(2))
    :wrong_direct_callee => _ = plan.step_to(SiteId(0), FunctionId(2))
    :unknown_callee => _ = plan.step_to(SiteId(2), FunctionId(5))
    :unknown_expected_callee => {
      var graph = copy plan.graph
      _ = graph.add_indirect_call(FunctionId(0), [FunctionId(5), FunctionId(0)], "site 3")
    }
    :start_outside_an_entry => _ = plan.encoder(FunctionId(2))
    :call_from_the_wrong_function => encoder.enter(recursive)
    :wrong_return_from_an_unexpected_call | :unexpected_return => {
      stray = plan.step_to(SiteId(2), FunctionId(1))
      encoder.enter(direct)
      encoder.enter(if misuse == :unexpected_return { recursive } else { stray })
      encoder.leave(if misuse == :unexpected_return { stray } else { recursive })
    }
  }

  plan.code(encoder)
}

test "these mistakes of a caller's panic, and don't make a code" {
  sim.allow_panics(1)
  misuse = each(Misuse.all)
  expect tasks.isolated(() => commit(misuse)) fails tasks.StopReport { .. }
}
