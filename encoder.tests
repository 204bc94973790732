import sim
import tasks

// A plain version of the encoder, which is a list of the closed segments' numbers.
data Plain { closed: List<Int> = [], number: Int = 0 }

fn Plain.after(self, step: Step) -> Plain {
  number = @number + step.addend
  if step.starts_segment { Plain { closed: @closed + [number] } } else { Plain { ..self, number } }
}

fn Encoder.as_plain(self) -> Plain {
  var closed = List<Int>(), rest = @each_closed()
  while rest.next() is some((number, times)) {
    expect closed.last() != number
    closed.grow_by(times, number)
  }

  Plain { closed, number: @number }
}

const callee = FunctionId(0)
const plain_call = Step.expected(1, callee, false)
const cut_call = Step.expected(1, callee, true)
const other_cut_call = Step.expected(2, callee, true)
const stray_call = Step.unexpected(2, callee)

fn after_cuts(count: Size) -> Encoder {
  var encoder = Encoder.at(callee, 0)
  for _ in 0..count { encoder.enter(cut_call) }
  encoder
}

// `frames` has the encoder as it was before each of the calls that led here.
fn try_every_call(edit encoder: Encoder, edit frames: List<Encoder>, calls_left: Int) {
  for frame in frames {
    var unwound = copy encoder
    unwound.unwind(frame.mark())
    expect unwound == frame
  }

  if calls_left == 0 { return }
  before = copy encoder
  frames.push(before)
  for step in [plain_call, cut_call, other_cut_call, stray_call] {
    encoder.enter(step)
    expect encoder.as_plain() == before.as_plain().after(step)
    try_every_call(edit encoder, edit frames, calls_left - 1)
    encoder.leave(step)
    expect encoder == before
  }

  frames.pop()
}

test "any five calls near the top level are kept, returned from and unwound" {
  var encoder = after_cuts(each(0, top_level - 2, top_level, top_level + 2))
  var frames: List<Encoder> = [Encoder.at(callee, 0)]
  try_every_call(edit encoder, edit frames, 5)
}

test "a recursion that repeats itself takes no more memory as it deepens" {
  encoder = after_cuts(10_000)
  expect encoder.segment_count() == 10_001 and encoder.deep.size == 1
}

// Marks a frame, returns from it, makes other calls and unwinds to the mark.
fn unwind_too_late(depth: Size, returned: [Step], entered: [Step]) {
  var encoder = after_cuts(depth)
  for step in returned { encoder.enter(step) }
  mark = encoder.mark()
  for step in reverse returned { encoder.leave(step) }
  for step in entered { encoder.enter(step) }
  encoder.unwind(mark)
}

test "a mark whose frame has returned is caught at any depth" {
  sim.allow_panics(1)
  depth = each(0, top_level - 1, top_level, top_level + 1, 2 * top_level)
  cases: List<(List<Step>, List<Step>)> = [
    ([plain_call], []),
    ([cut_call], []),
    ([stray_call], [other_cut_call]),
    ([plain_call, plain_call], [cut_call]),
    ([plain_call, plain_call, plain_call], [other_cut_call]),
  ]

  (returned, entered) = cases[each(0..5)]
  expect tasks.isolated(() => unwind_too_late(depth, returned, entered)) fails tasks.StopReport {
    ..,
  }
}

test "so is one whose streaks aren't there any more" {
  sim.allow_panics(1)
  (returned, entered) = ([cut_call, other_cut_call], [other_cut_call, cut_call])
  expect tasks.isolated(
    () => unwind_too_late(top_level + 1, returned, entered)
  ) fails tasks.StopReport { .. }
}
