// Laws about several calls. This file is only here for its proofs.
import ./callchain { Plan }
import ./encoder { Encoder, Step, mark_is_accepted, state_decides }
import ./numbering { Exit, Number, Numbering, number_of }
import ./spelling { is_slip, slip_changes_crc, symbols_in }

// A return undoes its call, whatever kind of call it was.
pub fn call_and_return(edit chain: Encoder, step: Step) {
  claim chain == old chain

  chain.enter(step)
  chain.leave(step)
}

pub type Event = call(Step) | return_from_latest

// Marks a frame, makes any calls and returns below it, and unwinds from wherever they end.
pub fn run_and_unwind(edit chain: Encoder, events: [Event]) {
  claim chain == old chain

  mark = chain.mark()
  var open = List<Step>()
  for event in events {
    invariant chain.segment_count()
      == (old chain).segment_count() + open.count(step => step.starts_segment)
    invariant chain.unexpected.size
      == (old chain).unexpected.size + open.count(step => step.is_unexpected())
    invariant chain.goes_on_from(old chain)

    match event {
      :call(step) => {
        chain.enter(step)
        open.push(step)
      }
      :return_from_latest => if open.pop() is some(step) { chain.leave(step) }
    }
  }

  chain.unwind(mark)
}

// A return is accepted whenever its call is the latest one that's open.
pub fn return_to(edit chain: Encoder, caller: Encoder, step: Step) {
  proved require chain.state() == caller.state().after(step)

  claim never panics
  claim chain == caller

  chain.leave(step)
  proof state_decides(chain, caller)
}

// A mark is accepted whenever its frame is still running.
pub fn unwind_to(edit chain: Encoder, survivor: Encoder) {
  proved require chain.state().is_below(survivor.state()), chain.closed().size < 1 << 56

  claim never panics
  claim chain == survivor

  proof mark_is_accepted(chain, survivor)
  chain.unwind(survivor.mark())
}

// A path's number is below its start's count of paths, so adding up its addends can't overflow.
pub proof fn number_fits(numbering: Numbering, start: Size, path: [Exit]) {
  require start < numbering.nodes.size, numbering.is_path(start, path)

  claim 0 <= number_of(path) < numbering.nodes[start].path_count

  if path.size > 0 and path[0].continues_in() is some(callee) {
    number_fits(numbering, callee, path[1..])
  }
}

// Different paths from one function have different numbers.
pub proof fn numbers_are_unique(numbering: Numbering, start: Size, a: [Exit], b: [Exit]) {
  require start < numbering.nodes.size, numbering.is_path(start, a), numbering.is_path(start, b)
  require number_of(a) == number_of(b)

  claim a == b

  if a.size > 0 and a[0].continues_in() is some(callee) { number_fits(numbering, callee, a[1..]) }
  if b.size > 0 and b[0].continues_in() is some(callee) { number_fits(numbering, callee, b[1..]) }
  if a.size > 0 and b.size > 0 {
    prove a[0] == b[0]
    if a[0].continues_in() is some(callee) { numbers_are_unique(numbering, callee, a[1..], b[1..]) }
  }
}

// Decoding a path's number gives back that path.
pub proof fn path_is_restored(numbering: Numbering, start: Size, path: [Exit], number: Number) {
  require start < numbering.nodes.size, numbering.is_path(start, path), number == number_of(path)

  claim number < numbering.nodes[start].path_count and numbering.path(start, number) == path

  number_fits(numbering, start, path)
  numbers_are_unique(numbering, start, numbering.path(start, number), path)
}

// A code of any length is refused if one of its symbols is wrong, or two neighbors are swapped.
pub proof fn slip_is_refused(plan: Plan, said: Str, heard: Str, at: Int) {
  require is_slip(symbols_in(said), symbols_in(heard), at)

  claim if plan.decode(said) succeeds { plan.decode(heard) fails }

  slip_changes_crc(symbols_in(said), symbols_in(heard), at, plan.seed)
}
