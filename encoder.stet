// The part that runs at every call and return.
//
// A processor can't predict which calls start a segment, so `enter` and `leave` don't branch on it.
// Each segment has a level in an array, and a call moves up by its step's lift, which is 0 or 1.
// The tests of `lift > 0` change no answer. They let the compiler drop the rare path altogether for
// a constant step that starts no segment.
part proofs/encoder

import ./build_hash { Build }
import ./call_graph { FunctionId }
import ./numbering { Number }

const top_level = 63

type Level = Int where 0 <= it <= top_level

// This is past the top from any level, so one test finds both kinds of rare call.
const unexpected_lift = top_level + 1

// What one call does to an Encoder. Get it from a Plan.
pub type Step {
  internal readonly addend: Number,
  pub readonly callee: FunctionId,
  pub readonly starts_segment: Bool,
  lift: u8,
}
  claim if @starts_segment { @lift is 1 | encoder.unexpected_lift } else { @lift == 0 }

internal inline fn Step.expected(addend: Number, callee: FunctionId, is_cut: Bool) -> Step {
  Step { addend, callee, starts_segment: is_cut, lift: u8(Int(is_cut)) }
}

internal inline fn Step.unexpected(addend: Number, callee: FunctionId) -> Step {
  Step { addend, callee, starts_segment: true, lift: unexpected_lift }
}

// Segments in a row that have the same number. `end` counts them and the deep ones before them.
data Streak { number: Number, end: Size }

// The current call chain of one thread. A segment that ended at a cut call is closed, and its
// number includes that call's addend. Each chain has just one form here, so that `==` compares
// chains.
pub type Encoder {
  // The running integer. It numbers the calls that were made since the current segment began.
  pub readonly number: Number = 0,

  // The closed segments' numbers are below `level`, the running one is at it, and above it are 0s.
  level: Level = 0,
  numbers: [Number; top_level + 1] = [0; top_level + 1],

  // The segments that were closed at the top level. While there are any, `floor` is the top too.
  deep: List<Streak> = [],
  floor: Level = 0,

  // A number says where its segment's last call went, unless that callee is one of these.
  internal readonly unexpected: List<FunctionId> = [],
  internal readonly entry: FunctionId,
  internal readonly build: Build,
} where floor <= level
  claim @numbers[@level] == @number
  claim every above in @level + 1..=top_level { @numbers[above] == 0 }
  claim @floor == if @deep.is_empty() { 0 } else { top_level }
  claim are_folded(@deep)

Encoder is Equal

internal fn Encoder.at(entry: FunctionId, build: Build) -> Encoder {
  claim result.state() == State { entry } and result.build == build

  Encoder { entry, build }
}

// Records a call. The step has to be for a site in the function that's running.
pub inline fn Encoder.enter(edit self, step: Step) {
  claim @segment_count() == (old self).segment_count() + Int(step.starts_segment)
  claim @state() == (old self).state().after(step) and @build == old @build

  number = @number + step.addend
  level = @level + step.lift
  if level > top_level and step.lift > 0 { return @close_segment(number, step.lift, step.callee) }

  @numbers[@level] = number
  @level = level
  @number = @numbers[level]
}

// This and `reopen_segment` have no vector code. They say `simd` since such a function is never
// inlined, and inlining the rare paths slows the common ones by 5 to 15%.
simd fn Encoder.close_segment(edit self, number: Number, lift: u8, callee: FunctionId) {
  claim @closed() == (old self).closed() + [number]

  if lift == unexpected_lift { @unexpected.push(callee) }
  if @level < top_level {
    @numbers[@level] = number
    @level += 1
  } else {
    push_deep(edit @deep, number)
    @floor = top_level
    @numbers[top_level] = 0
  }

  @number = 0
}

// Records the return of the latest call, and takes the step that `enter` was given for it.
pub inline fn Encoder.leave(edit self, step: Step) {
  // The running integer, or the one that was put aside for the call, goes down by the addend.
  claim if step.starts_segment {
    @closed() + [@number + step.addend] == (old self).closed()
  } else {
    @closed() == (old self).closed() and @number == old @number - step.addend
  }

  level = @level - step.lift
  if level < @floor and step.lift > 0 { return @reopen_segment(step.addend, step.lift) }

  number = @numbers[level] - step.addend
  @numbers[@level] = 0
  @numbers[level] = number
  @level = level
  @number = number
}

simd fn Encoder.reopen_segment(edit self, addend: Number, lift: u8) {
  claim @closed() + [@number + addend] == (old self).closed()

  if @level == 0 or (lift == unexpected_lift and @unexpected.pop() is none) {
    panic("leave was given a step that wasn't entered")
  }

  if not @deep.is_empty() {
    @number = pop_deep(edit @deep) - addend
    if @deep.is_empty() { @floor = 0 }
  } else {
    @numbers[@level] = 0
    @level -= 1
    @number = @numbers[@level] - addend
  }

  @numbers[@level] = @number
}

// These two don't branch on whether a streak goes on, since that's unpredictable in a tree walk.
inline fn push_deep(edit streaks: List<Streak>, number: Number) {
  proved require are_folded(streaks)

  claim unfolded(streaks) == unfolded(old streaks) + [number]

  streak = Streak { number, end: end_before(streaks, streaks.size) + 1 }
  at = streaks.size - if streaks.last() is some(last) { Int(last.number == number) } else { 0 }
  streaks.push(streak)
  streaks[at] = streak
  streaks.truncate(at + 1)
}

inline fn pop_deep(edit streaks: List<Streak>) -> Number {
  proved require are_folded(streaks)

  claim unfolded(streaks) + [result] == unfolded(old streaks)

  at = streaks.size - 1
  Streak { number, end } = streaks[at]
  streaks[at].end = end - 1
  streaks.truncate(at + Int(end - 1 > end_before(streaks, at)))
  number
}

inline fn end_before(streaks: [Streak], at: Int) -> Size {
  if at == 0 { 0 } else { streaks[at - 1].end }
}

inline fn Encoder.deep_count(self) -> Size { end_before(@deep, @deep.size) }

// A frame to unwind to. It's good until that frame returns, on the encoder that made it.
pub type Mark { number: Number, closed_count: Size, streak_count: Size, unexpected_count: Size }
  claim (@streak_count > 0) == (@closed_count > top_level)

// Marks the running frame. Call it where a failure would be caught.
pub inline fn Encoder.mark(self) -> Mark {
  Mark {
    number: @number,
    closed_count: @level + @deep_count(),
    streak_count: @deep.size,
    unexpected_count: @unexpected.size,
  }
}

// Leaves all the calls that were entered since the mark, in constant time.
pub fn Encoder.unwind(edit self, mark: Mark) {
  level = min(mark.closed_count, top_level)
  deep_count = mark.closed_count - level
  if not @may_be_below(mark) { panic("unwind was given a mark whose frame has returned") }

  @deep.truncate(mark.streak_count)
  if edit @deep.last() is some(last) { last.end = deep_count } else { @floor = 0 }
  @unexpected.truncate(mark.unexpected_count)
  @numbers[level..@level + 1].fill(0)
  @numbers[level] = mark.number
  @level = level
  @number = mark.number
}

// This catches many marks whose frames have returned, but not all.
fn Encoder.may_be_below(self, mark: Mark) -> Bool {
  if mark.closed_count >= @segment_count() or mark.streak_count > @deep.size { return false }
  if mark.unexpected_count > @unexpected.size { return false }
  if mark.closed_count < top_level { return mark.number <= @numbers[mark.closed_count] }

  // The mark's last streak may have grown since, and then it has the mark's own segment too.
  (deep_count, at) = (mark.closed_count - top_level, mark.streak_count)
  end = end_before(@deep, at)
  if deep_count > end or (at > 0 and deep_count <= end_before(@deep, at - 1)) { return false }
  mark.number <= (@deep.get(if deep_count < end { at - 1 } else { at })?.number else @number)
}

pub fn Encoder.segment_count(self) -> Int { @level + @deep_count() + 1 }

// Goes through the closed segments' numbers, outermost first, with how many in a row have each one.
internal inline fn Encoder.each_closed(self) -> ClosedSegments {
  claim result.remaining() == @closed()

  ClosedSegments { shallow: @numbers[..@level], deep: @deep }
}

// `at` is the next streak.
internal type ClosedSegments { shallow: [Number], deep: [Streak], at: Size = 0 }
  claim @at <= @deep.size and are_folded(@deep)

internal inline fn ClosedSegments.next(edit self) -> (Number, Size)? {
  claim if result is some((number, times)) {
    times >= 1 and (old self).remaining() == copies(Int(number), times) + @remaining()
  } else {
    (old self).remaining() == [] and @remaining() == []
  }

  number = @shallow.first() else (try @deep.get(@at)).number
  var times: Size = @shallow.find_where(other => other != number) else @shallow.size
  @shallow = @shallow[times..]
  if @shallow.is_empty() and @deep.get(@at) is some(streak) and streak.number == number {
    proof streak_is_unfolded(@deep, @at)
    times += streak.end - end_before(@deep, @at)
    @at += 1
  }

  (number, times)
}

// The claims above and the laws in proved.stet are written in terms of these definitions.

// What an encoder stands for, with no levels or streaks.
internal spec data State {
  entry: FunctionId,
  closed: List<Int> = [],
  unexpected: List<FunctionId> = [],
  number: Int = 0,
}

// A call makes one addition. If it starts a segment, the sum is put aside.
internal spec fn State.after(self, step: Step) -> State {
  number = @number + step.addend
  if not step.starts_segment { return State { ..self, number } }

  unexpected = if step.is_unexpected() { @unexpected + [step.callee] } else { @unexpected }
  State { entry: @entry, closed: @closed + [number], unexpected }
}

// This is true of any state that some calls lead to from `outer`.
internal spec fn State.is_below(self, outer: State) -> Bool {
  @entry == outer.entry
    and outer.closed.is_prefix_of(@closed)
    and outer.unexpected.is_prefix_of(@unexpected)
    and outer.number <= (@closed.get(outer.closed.size) else @number)
}

internal spec fn Encoder.state(self) -> State {
  State { entry: @entry, closed: @closed(), unexpected: @unexpected, number: @number }
}

// The closed segments' numbers, outermost first.
internal spec fn Encoder.closed(self) -> [Int] { @numbers[..@level] + unfolded(@deep) }

internal spec fn ClosedSegments.remaining(self) -> [Int] {
  @shallow + unfolded(@deep)[end_before(@deep, @at)..]
}

spec fn are_folded(streaks: [Streak]) -> Bool {
  every at, streak in streaks {
    if at == 0 {
      streak.end > 0
    } else {
      streak.end > streaks[at - 1].end and streak.number != streaks[at - 1].number
    }
  }
}

spec fn unfolded(streaks: [Streak]) -> [Int] {
  claim if are_folded(streaks) { result.size == (streaks.last()?.end else 0) }

  last = streaks.last() else return []
  before = unfolded(streaks[..streaks.size - 1])
  before + copies(Int(last.number), last.end - before.size)
}

internal spec fn copies<T: Exact>(item: T, count: Int) -> [T] {
  decreases count

  claim result.size == max(count, 0) and every each in result { identical(each, item) }

  if count <= 0 { [] } else { [item] + copies(item, count - 1) }
}

internal spec fn Step.is_unexpected(self) -> Bool { @lift == unexpected_lift }

// All that `outer` had closed is still here, though its last streak may have grown.
internal spec fn Encoder.goes_on_from(self, outer: Encoder) -> Bool {
  @level >= outer.level
    and (every level in 0..outer.level { @numbers[level] == outer.numbers[level] })
    and @unexpected.size >= outer.unexpected.size
    and (every at, callee in outer.unexpected { @unexpected[at] == callee })
    and @deep.size >= outer.deep.size
    and every at, streak in outer.deep {
      @deep[at].number == streak.number
        and @deep[at].end >= streak.end
        and (at + 1 == outer.deep.size or @deep[at].end == streak.end)
    }
}
