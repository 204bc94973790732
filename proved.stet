// Laws about several calls. This file is only here for its proofs.
//
// They come in four groups, and the rules that they name are those of NOTES.md:
// - Thread and `codes_are_unique` are the main ones, and state rules 1 to 3.
// - The laws from `step_for` on are the steps that Thread is proved by.
// - Those from `run_and_unwind` on cover what Thread doesn't, and nothing else relies on them.
// - Those from `slip_is_refused` on state rules 5, 11, 12, 14 and 15, or parts of them.
import ./backtrace { innermost }
import ./callchain { Archive, Call, EndLines, Expansion, FunctionId, Plan, Release, release_of }
import ./edges { call_has_exit, exit_for }
import ./encoder { Encoder, Step, mark_is_accepted, state_decides }
import ./envelope { damage_shows, is_damaged }
import ./numbering { Exit, Number, Numbering, number_of }
import ./packing { can_be_packed }
import ./release_tag { slip_changes_remainder }
import ./segments { call_is_appended, calls_in, is_chain }
import ./spelling { is_legible, is_slip, slip_changes_crc, symbols_in }
import ./steps { exit_is_covered, is_step_of, takes_exit }

// A thread that uses the package correctly, and keeps a plain stack of its calls beside it. Its
// methods can be called in any order, so their claims cover any run of any program.
pub type Thread {
  plan: Plan,
  entry: FunctionId,
  encoder: Encoder,
  stack: List<Call>,
  frames: List<Frame>,
}
  claim @frames.size == @stack.size and holds(@plan, @encoder, @entry, @stack)
  claim every depth, frame in @frames { holds(@plan, frame.caller, @entry, @stack[..depth]) }
  claim lead_to(@frames, @encoder)
  claim every method { identical(@plan, old @plan) and @entry == old @entry }

// The encoder as it was before a call, and the step that the call took.
data Frame { caller: Encoder, step: Step }

pub fn Thread.start(take plan: Plan, entry: FunctionId) -> Thread {
  proved require plan.entries.has(entry)

  claim never panics
  claim identical(result.plan, plan) and result.entry == entry and result.stack == []

  Thread { encoder: plan.encoder(entry), plan, entry, stack: [], frames: [] }
}

// A direct call may get its step from `step`, and any call from `step_to`.
pub fn Thread.call(edit self, call: Call, uses_step: Bool) {
  proved require @plan.graph.may_call(innermost(@entry, @stack), call.site, call.callee)
  proved require not (uses_step and @plan.graph.sites()[Int(call.site)].is_indirect)

  claim never panics
  claim @stack == old @stack + [call]
  claim @frames.map(frame => frame.caller)
    == (old @frames).map(frame => frame.caller) + [old @encoder]

  spec (numbering, sites) = (@plan.numbering, @plan.graph.sites())
  proof call_has_exit(numbering, sites, call.site, call.callee)
  step = step_for(@plan, call, uses_step)
  spec exit = numbering.exits[exit_for(numbering, sites, call.site, call.callee)]
  proof call_is_appended(numbering, @encoder.state(), exit, step)

  @frames.push(Frame { caller: @encoder, step })
  @stack.push(call)
  enter_within_limits(edit @encoder, step)
}

// A return restores the encoder, and so the code, that was current in the caller.
pub fn Thread.leave(edit self) {
  proved require @stack.size > 0

  claim never panics
  claim @stack == (old @stack)[..old @stack.size - 1]
    and @encoder == (old @frames)[@stack.size].caller
  claim @frames.is_prefix_of(old @frames)

  frame = @frames.remove(@frames.size - 1)
  @stack.truncate(@frames.size)
  return_to(edit @encoder, frame.caller, frame.step)
}

// So does unwinding to the frame that's this many calls deep.
pub fn Thread.unwind(edit self, depth: Size) {
  proved require depth <= @stack.size

  claim never panics
  claim @stack == (old @stack)[..depth] and @encoder == encoder_at(old @frames, old @encoder, depth)
  claim @frames.is_prefix_of(old @frames)

  proof frame_survives(@frames, @encoder, depth)
  survivor = copy (@frames.get(depth)?.caller else @encoder)
  unwind_to(edit @encoder, survivor)
  @frames.truncate(depth)
  @stack.truncate(depth)
}

// Decoding gives back every call in order, including recursive ones.
pub fn Thread.code(self) -> Text {
  claim never panics
  claim @plan.decode(result).entry == @entry and @plan.decode(result).unfolded() == @stack

  prove can_be_packed(@plan.numbering, @encoder)
  @plan.code(@encoder)
}

// So does a backtrace that's made without a code, as its iterator shows.
pub fn Thread.calls(self) -> List<Call> {
  claim never panics
  claim result == @stack

  chain = @plan.backtrace(@encoder)
  prove chain.unfolded() == @stack
  var calls = List<Call>()
  for call in chain.calls() {
    invariant calls + _rest.remaining() == @stack

    calls.push(call)
  }

  calls
}

// Different call chains never share a code within one build.
pub fn codes_are_unique(a: Thread, b: Thread) -> Bool {
  proved require identical(a.plan, b.plan)

  claim succeeds and result

  (first, second) = (a.code(), b.code())

  // A claim about `decode` only applies where it returns, and it could run out of memory.
  _ = (a.plan.decode(first), b.plan.decode(second))
  first != second or (a.entry == b.entry and a.stack == b.stack)
}

// Each call in the graph has a step, with the addend that the numbering gave that site and callee.
pub fn step_for(plan: Plan, call: Call, uses_step: Bool) -> Step {
  spec numbering = plan.numbering
  spec sites = plan.graph.sites()
  proved require sites.get(Int(call.site)) is some(site)
    and plan.graph.may_call(site.caller, call.site, call.callee)
    and not (uses_step and site.is_indirect)

  spec at = exit_for(numbering, sites, call.site, call.callee)
  claim never panics
  claim takes_exit(call.site, call.callee, numbering.exits, at)
    and is_step_of(result, numbering.exits[at], call.callee)
  claim result.is_unexpected() == (not sites[Int(call.site)].callees.has(call.callee))

  proof call_has_exit(numbering, sites, call.site, call.callee)
  proof exit_is_covered(plan.steps, numbering.exits, at)
  if uses_step { plan.step(call.site) } else { plan.step_to(call.site, call.callee) }
}

// A call is accepted unless its sum or the depth overflows.
pub fn enter_within_limits(edit chain: Encoder, step: Step) {
  proved require chain.number + step.addend <= Int.max_value(), chain.closed().size < 1 << 56

  claim never panics
  claim chain.state() == (old chain).state().after(step)

  chain.enter(step)
}

// A return is accepted whenever its call is the latest one that's open, and it undoes that call.
pub fn return_to(edit chain: Encoder, caller: Encoder, step: Step) {
  proved require chain.state() == caller.state().after(step), chain.build == caller.build

  claim never panics
  claim chain == caller

  chain.leave(step)
  proof state_decides(chain, caller)
}

// A mark is accepted whenever its frame is still running, and it restores that frame's encoder.
pub fn unwind_to(edit chain: Encoder, survivor: Encoder) {
  proved require chain.state().is_below(survivor.state()), chain.closed().size < 1 << 56
  proved require chain.build == survivor.build

  claim never panics
  claim chain == survivor

  proof mark_is_accepted(chain, survivor)
  chain.unwind(survivor.mark())
}

spec fn holds(plan: Plan, encoder: Encoder, entry: FunctionId, calls: [Call]) -> Bool {
  plan.entries.has(entry)
    and encoder.entry == entry
    and encoder.build == plan.build
    and encoder.closed().size <= calls.size
    and (any node in plan.numbering.nodes { encoder.number < node.path_count })
    and is_chain(plan.numbering, encoder.state())
    and calls_in(plan.numbering, encoder.state()) == calls
}

spec fn encoder_at(frames: [Frame], running: Encoder, depth: Int) -> Encoder {
  frames.get(depth)?.caller else running
}

spec fn lead_to(frames: [Frame], running: Encoder) -> Bool {
  every depth, frame in frames {
    encoder_at(frames, running, depth + 1).state() == frame.caller.state().after(frame.step)
  }
}

proof fn frame_survives(frames: [Frame], running: Encoder, depth: Int) {
  require lead_to(frames, running), 0 <= depth <= frames.size
  decreases frames.size - depth

  claim running.state().is_below(encoder_at(frames, running, depth).state())

  if depth < frames.size { frame_survives(frames, running, depth + 1) }
}

pub type Event = call(Step) | return_from_latest

// Marks a frame, makes any calls and returns below it, and unwinds from wherever they end.
// `Thread.unwind` needs a correct run, but this takes any steps. So an `unwind` that returns also
// undoes a step from the wrong function, or from another build.
pub fn run_and_unwind(edit chain: Encoder, events: [Event]) {
  claim chain == old chain

  mark = chain.mark()
  var open = List<Step>()
  for event in events {
    invariant chain.segment_count()
      == (old chain).segment_count() + open.count(step => step.starts_segment)
    invariant chain.unexpected.size
      == (old chain).unexpected.size + open.count(step => step.is_unexpected())
    invariant chain.goes_on_from(old chain)

    match event {
      :call(step) => {
        chain.enter(step)
        open.push(step)
      }
      :return_from_latest => if open.pop() is some(step) { chain.leave(step) }
    }
  }

  chain.unwind(mark)
}

// Decoding a path's number gives back that path. Thread speaks only of whole chains from an entry.
// This says that the running integer alone identifies a segment's path, from any function.
pub proof fn path_is_restored(numbering: Numbering, start: Size, path: [Exit], number: Number) {
  require start < numbering.nodes.size, numbering.is_path(start, path), number == number_of(path)

  claim number < numbering.nodes[start].path_count and numbering.path(start, number) == path

  number_fits(numbering, start, path)
  numbers_are_unique(numbering, start, numbering.path(start, number), path)
}

// This and `numbers_are_unique` are the two halves of that proof. A path's number is below its
// start's count of paths, so adding up its addends can't overflow.
pub proof fn number_fits(numbering: Numbering, start: Size, path: [Exit]) {
  require start < numbering.nodes.size, numbering.is_path(start, path)

  claim 0 <= number_of(path) < numbering.nodes[start].path_count

  if path.size > 0 and path[0].continues_in() is some(callee) {
    number_fits(numbering, callee, path[1..])
  }
}

// Different paths from one function have different numbers.
pub proof fn numbers_are_unique(numbering: Numbering, start: Size, a: [Exit], b: [Exit]) {
  require start < numbering.nodes.size, numbering.is_path(start, a), numbering.is_path(start, b)
  require number_of(a) == number_of(b)

  claim a == b

  if a.size > 0 and a[0].continues_in() is some(callee) { number_fits(numbering, callee, a[1..]) }
  if b.size > 0 and b[0].continues_in() is some(callee) { number_fits(numbering, callee, b[1..]) }
  if a.size > 0 and b.size > 0 {
    prove a[0] == b[0]
    if a[0].continues_in() is some(callee) { numbers_are_unique(numbering, callee, a[1..], b[1..]) }
  }
}

// A code of any length is refused if one of its symbols is wrong, or two neighbors are swapped.
pub proof fn slip_is_refused(plan: Plan, said: Str, heard: Str, at: Int) {
  require is_slip(symbols_in(said), symbols_in(heard), at)

  claim if plan.decode(said) succeeds { plan.decode(heard) fails }

  slip_changes_crc(symbols_in(said), symbols_in(heard), at, plan.seed)
  slip_changes_remainder(symbols_in(said), symbols_in(heard), at)
}

// So is one that has a symbol too few or too many, wherever that is and whatever the others are.
pub proof fn drop_or_addition_is_refused(plan: Plan, said: Str, heard: Str) {
  require is_legible(heard), (symbols_in(heard).size - symbols_in(said).size) is -1 | 1

  claim if plan.decode(said) succeeds { plan.decode(heard) fails :no_match }
}

// A numbered plan accepts only codes that have its number, which can be read without the plan.
pub proof fn code_has_its_number(plan: Plan, release: Release, code: Str) {
  require plan.release == release

  claim if plan.decode(code) succeeds { release_of(code) succeeds and release_of(code) == release }
}

// A slip in a numbered code is called misheard, and so is never taken for another release's.
pub proof fn slip_is_misheard(
  archive: Archive,
  said: Str,
  heard: Str,
  at: Int,
  end_lines: EndLines?,
) {
  require is_legible(heard)
  require is_slip(symbols_in(said), symbols_in(heard), at)
    or (symbols_in(heard).size - symbols_in(said).size) is -1 | 1

  claim if release_of(said) succeeds {
    release_of(heard) fails :misheard and archive.expand(heard, end_lines) fails :misheard
  }

  if symbols_in(heard).size == symbols_in(said).size {
    slip_changes_remainder(symbols_in(said), symbols_in(heard), at)
  }
}

// Whatever else an archive holds, a code from one of its plans gives that release and that chain.
pub fn archive_expands(
  archive: Archive,
  thread: Thread,
  release: Release,
  end_lines: EndLines?,
) -> Expansion {
  proved require archive.plan(release) is some(held) and held.is_same_build(thread.plan)

  claim succeeds
    and result.release == release
    and result.backtrace.entry == thread.entry
    and result.backtrace.unfolded() == thread.stack

  archive.expand(thread.code(), end_lines)
}

// A saved plan doesn't load if it's cut short, added to, or changed in one byte.
pub fn damage_is_refused(plan: Plan, found: [u8], at: Int) -> ProofOnly<Bool> {
  claim result

  saved = plan.save()
  _ = Plan.load(found) catch _ { return proof_only(true) }
  proof if is_damaged(saved, found, at) { damage_shows(saved, found, at) }
  proof_only(not is_damaged(saved, found, at))
}

// A saved plan never loads with another hash of its build, or with another number or other entries.
pub fn save_and_load(plan: Plan) -> Plan {
  claim if succeeds {
    result.build == plan.build and result.release == plan.release and result.entries == plan.entries
  }

  Plan.load(plan.save())
}
