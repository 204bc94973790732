// The part that runs at every call and return.
import ./call_graph { FunctionId }
import ./numbering { Exit, Number }

// What one call does to an Encoder. Get it from a Plan.
pub type Step { addend: Number, pub readonly callee: FunctionId, pub readonly starts_segment: Bool }

internal inline fn Step.expected(addend: Number, callee: FunctionId, is_cut: Bool) -> Step {
  Step { addend, callee, starts_segment: is_cut }
}

internal inline fn Step.of(exit: Exit, callee: FunctionId) -> Step {
  Step { addend: exit.addend, callee, starts_segment: exit.is_cut() }
}

// A segment that ended at a cut call. Its number includes that call's addend.
data Closed { number: Number, callee: FunctionId }

// The current call chain of one thread.
pub type Encoder {
  internal readonly entry: FunctionId,
  closed: List<Closed>,

  // The running integer. It numbers the calls that were made since the current segment began.
  pub readonly number: Number,
}

Encoder is Equal

internal fn Encoder.at(entry: FunctionId) -> Encoder { Encoder { entry, closed: [], number: 0 } }

// Records a call. The step has to be for a site in the function that's running.
pub inline fn Encoder.enter(edit self, step: Step) {
  claim @segment_count() == (old self).segment_count() + Int(step.starts_segment)

  @number += step.addend
  if step.starts_segment {
    @closed.push(Closed { number: @number, callee: step.callee })
    @number = 0
  }
}

// Records the return of the latest call, and takes the step that `enter` was given for it.
pub inline fn Encoder.leave(edit self, step: Step) {
  if step.starts_segment {
    segment = @closed.pop() else panic("leave was given a step that wasn't entered")
    @number = segment.number
  }

  @number -= step.addend
}

// A frame to unwind to. It's good until that frame returns, on the encoder that made it.
pub type Mark { closed_count: Size, number: Number }

// Marks the running frame. Call it where a failure would be caught.
pub inline fn Encoder.mark(self) -> Mark { Mark { closed_count: @closed.size, number: @number } }

// Leaves all the calls that were entered since the mark, in constant time.
pub inline fn Encoder.unwind(edit self, mark: Mark) {
  // This catches many marks whose frames have returned, but not all.
  require mark.closed_count <= @closed.size
  require mark.number <= (@closed.get(mark.closed_count)?.number else @number)

  @closed.truncate(mark.closed_count)
  @number = mark.number
}

pub fn Encoder.segment_count(self) -> Int { @closed.size + 1 }

// A path from `start`, taken some times in a row. It ends with a call to `next`, unless it's the
// last of its chain.
internal data Segment { start: FunctionId, number: Number, next: FunctionId?, times: Size = 1 }

// Returns the chain, outermost first, with each run of equal segments folded into one.
internal fn Encoder.segments(self) -> List<Segment> {
  var segments = List<Segment>(), start = @entry
  for at, closed in @closed {
    if at > 0 and closed == @closed[at - 1] and segments[segments.size - 1].start == start {
      segments[segments.size - 1].times += 1
    } else {
      segments.push(Segment { start, number: closed.number, next: closed.callee })
    }

    start = closed.callee
  }

  segments.push(Segment { start, number: @number, next: none })
  segments
}
