# Notes

## Rules that must always hold
1. Different call chains never share a code within one build. Exactness wins over shortness, so a
   code is never cut off or hashed.
2. Decoding gives back every call site in order, including recursive ones, however the trips are
   counted.
3. A return, or unwinding past several frames, restores the code that was current in the surviving
   frame, even from the middle of a trip.
4. A call makes at most one addition to the running integer, and a return one subtraction. The
   encoder may keep its segments beside it. Only recursion, an unexpected indirect call or overflow
   starts a new segment.
5. A code with one character misheard, dropped or added, or two neighbors swapped, is refused, and
   never shows the desk some other backtrace. If it's numbered, it's always called misheard, and
   never taken for another release's.
6. Nothing that a customer reads out can crash the decoder.
7. `code` and `backtrace` panic on another build's encoder, and `describe` on its backtrace, even if
   the two builds' codes have the same check. Two plans of one build accept each other's.
8. A round is a sequence of up to 100 calls that's made again and again, and a trip is one time
   through it. Whatever its neighbors, a million trips take at most 6 characters more than a
   thousand. They take at most 10 more than ten, unless nine or more of those ten also fit a
   neighboring round.
9. From ten trips on, a description shows each round once, with its count. A whole trip that it
   would list just above or below the counted ones is in their count. A round inside another needn't
   be counted, and that includes one in the other's unfinished trip, or in a round of eight or nine
   trips. Nor need one whose neighbors' counts leave it under two trips.
10. Putting back the lines that `end_lines` left out gives exactly the description with no
    `end_lines`. Each stretch's note says how many they were, and never stands for just one. Every
    count of ten or more is shown, and every count shown is directly below all the lines that it
    counts.
11. A plan that's saved and loaded is the same build. It makes the same codes, expands every code as
    the original does, and saves to the same bytes.
12. Saved bytes that are cut short, added to, or changed in one byte fail to load. No bytes can make
    loading crash, hang, or take memory out of proportion to their size.
13. Later versions of the package read earlier saved plans and codes, with a release number or none.
14. A numbered plan's code carries its number, which can be read with no plan, and is at most four
    characters longer for it. The plan always refuses a code with another number, and refuses another
    build's with the same number as surely as a plan with no number does.
15. Whatever else an archive holds, a code from one of its plans gives that release and that chain.
    An add that fails, or that's of a build which it has, changes nothing.
16. Text that an archive can't expand, but that begins with a whole code which it can, is misheard,
    unless it has a bad character.

## Other rules
- Two plans are the same build if they have the same functions, names, sites, labels and entries,
  added in the same order, `max_paths` cuts the same calls, and they have the same release number or
  none.
- No code is over two characters longer than its entry, its segments, its check and any release
  number alone would be.
- A code doesn't say where in the last function the error was. To tell two errors in one function
  apart, make each a call to a reporting function.
- Overflow may cut more calls than it has to.
- A call that closes a cycle in the graph always starts a segment, even when its callee isn't
  already on the stack.
- An unexpected callee has to be in the graph. To cover code that isn't, such as a library that
  calls back, add one function to stand for it, with an indirect call that expects nothing.
- A round is counted from eight trips on, and a single segment as soon as it repeats. A count begins
  at the earliest call that it can.
- A round inside another has only the calls that the other leaves, and a streak too short to be a
  round has only those that the rounds leave. But a streak's counted calls aren't listed, so it can
  decide how two rounds share theirs: `m (r)10 (rl)1000 l`, written outermost first, is described as
  `m (r)11 (lr)999 (l)2`.
- A description counts lines, which show a call's site and not its callee. So the innermost call
  joins the count of the calls from its site, even if it reached another function.
- Decoding ignores case, and whatever Unicode calls a space, a dash or invisible, including hyphens
  and minus signs. It reads O as 0, and I and L as 1. No code has a U, so that's a bad character,
  even where it's the one mistake.
