# Notes

## Open questions
- **How short is "short"?** SPEC.md gives no length, and no fixed length can tell all recursive
  chains apart. Exactness wins: a code is never cut off or hashed.
- **Should a recursion that repeats several segments have a short code?** Only a repeat of one
  segment is counted. Three functions that call each other in a ring, with two of those calls
  starting segments, have a code of 3,337 characters at 9,999 calls deep. So the code for a runaway
  recursion may be too long to read out. Counting longer repeats would take a new format.
- **Does a code say where in the last function the error was?** SPEC.md speaks only of call sites,
  so it doesn't. To tell two errors in one function apart, make each a call to a reporting function.
- **May overflow cut more calls than it has to?** When a function's paths don't all fit, each of its
  calls that has many paths starts a segment, even one that would fit once the largest was cut.
  That leaves room for its callers. Cutting as few as possible would make each of them overflow too.

## Rules that must always hold
1. Different call chains never share a code within one build.
2. Decoding gives back every call site in order, including recursive ones.
3. A return, or unwinding past several frames, restores the code that was current in the surviving
   frame.
4. A call costs one addition and a return one subtraction. Only recursion, an unexpected indirect
   call or overflow starts a new segment.
5. A code with one character misheard, dropped or added, or two neighbors swapped, is refused. It
   never shows the desk some other backtrace.
6. Nothing that a customer reads out can crash the decoder.
7. `code` and `backtrace` panic on another build's encoder, and `describe` on its backtrace, even if
   the two builds' codes have the same check. Two plans of one build accept each other's.
8. A whole trip that a description would list just above or below the counted ones is in their
   count.
9. A round is a sequence of up to 100 calls that's made again and again, and a trip is one time
   through it. From ten trips on, a description shows each round once, with its count. A round
   inside another needn't be counted.

## Other rules
- Two plans are the same build if they have the same functions, names, sites, labels and entries,
  added in the same order, and `max_paths` cuts the same calls.
- A round is counted from eight trips on, and a single segment as soon as it repeats. A count begins
  at the earliest call that it can, and an unfinished trip is listed above it.
- Where two rounds meet and some calls fit either, they're shared out so that the fewest are listed.
- A description counts lines, which show a call's site and not its callee. So the innermost call
  joins the count of the calls from its site, even if it reached another function.
- A code isn't secret or signed. Anyone who has the graph can read or forge one.
- An unexpected callee has to be in the graph. To cover code that isn't, such as a library that
  calls back, add one function to stand for it, with an indirect call that expects nothing.
- A call that closes a cycle in the graph always starts a segment, even when its callee isn't
  already on the stack.
- Decoding ignores case, and whatever Unicode calls a space, a dash or invisible, including hyphens
  and minus signs. It reads O as 0, and I and L as 1.
- A character that no code has, such as U, fails with `:bad_character` and not `:no_match`, even if
  it's the one that was added.
- Two mistakes in one code may pass, and so may a code from another build.
- A forgotten `unwind` and a mark whose frame has returned are the caller's to avoid. So is entering
  another build's step. Each can make a valid code for the wrong chain.
- `Plan.new` fails if a function has `max_paths` or more ways to call, where an indirect call has
  one for each expected callee and one more.
