// Laws about several calls. This file is only here for its proofs.
import ./encoder { Encoder, Step }

// A return undoes its call, whatever kind of call it was.
pub fn call_and_return(edit chain: Encoder, step: Step) {
  claim chain == old chain

  chain.enter(step)
  chain.leave(step)
}

pub type Event = call(Step) | return_from_latest

// Marks a frame, makes any calls and returns below it, and unwinds from wherever they end.
pub fn run_and_unwind(edit chain: Encoder, events: [Event]) {
  claim chain == old chain

  mark = chain.mark()
  var open = List<Step>()
  for event in events {
    invariant chain.is_within(old chain)
    invariant chain.segment_count()
      == (old chain).segment_count() + open.count(step => step.starts_segment)

    match event {
      :call(step) => {
        chain.enter(step)
        open.push(step)
      }
      :return_from_latest => if open.pop() is some(step) { chain.leave(step) }
    }
  }

  chain.unwind(mark)
}
