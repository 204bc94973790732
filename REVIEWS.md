# Reviews

## 2027-01-08, at dd6f5e9
One bug was found, in how a description counts rounds. Every correct run's code gave back its calls.

"The walk" is the program in tests/walk.tests: main calls walk at `m`, and walk calls itself at `l`
and at `r`. Chains are written outermost first, and `(lr)10` is ten trips of l, r.

### Bug: a round's count is one short where two rounds meet in the same call
**Input.** In the walk, make `m (rllll)1000 (llllrr)1000`, and describe it.

**Right answer.** Each round once, with a count of 1000, and only main's call listed. NOTES.md says
that a description shows each round once with its count (rule 9), that a whole trip next to the
counted ones is in their count (rule 8), and that where two rounds meet the fewest calls are listed.
`m (rlll)1000 (llllrr)1000` is described in just that way.

**What it did.** The first round has a count of 999, and its last trip is shown again above it.
`archive.expand` does the same with a loaded, numbered plan. The lines still add up to the chain.
```text
in walk
  from walk at r
  from walk at r
  from walk at l
  from walk at l
  from walk at l
  from walk at l
  (the 6 lines above, 1000 times in all)
  from walk at l
  (the line above, 4 times in all)
  from walk at r
  from walk at l
  from walk at l
  from walk at l
  from walk at l
  from walk at r
  (the 5 lines above, 999 times in all)
  from main at m
```

Of the 52,396 pairs of different rounds of up to seven turns, with ten trips each, 540 aren't shown
as just two counts. Either round can lose the trip: `m (lrrr)10 (rrrrrl)10` is described as
`m (lrrr)10 (r)5 (lrrrrr)9 l`. One round alone can lose one too, though no more calls are listed:
`m (rlllllll)1000` has a count of 1000, but after one more `l` it's `m (rlllllll)999 r (l)8`.

### For the owner to decide
Each of these was seen. None is counted as a bug, but each could hurt a user.
1. **`end_lines` can hide a runaway recursion, or leave a count with no lines.** This is NOTES.md's
   open question. With `end_lines: 2`, the three million calls of `m r r (llr)1000000` show as four
   calls and `(3 lines left out)`, with no count. `m (l)500 r l r` shows `(2 lines left out)` and
   then `(the line above, 500 times in all)`, with nothing to say which call that was.
2. **Two codes given as one are called another build, and not misheard.** README.md's desk, run as
   `desk GE2P-00QY GE2P-00QY`, says that release 7's plan didn't make the code. An archive said so
   for all of 1,000 codes that were given twice, or followed by another. That sends the desk looking
   for a build that doesn't exist, and README.md's odds suggest that it would happen once in 100.
3. **Another build's step isn't noticed,** though its encoder and backtrace are. In plan A, main calls
   pay and then refund, and each of those calls fail. Plan B has main's two callees exchanged. An
   encoder of A's that enters B's step into pay gets a valid code for "in refund".
4. **A forged code can take far more memory than its size,** even with `end_lines: 1`. For a ring of
   100,000 functions, one of 1,004 characters took 950 MB and 2.4 s to decode and describe. That
   needs a very long path: for a ring of 1,000, the like took under 20 ms.
5. **The gaps that earlier tickets accepted are as they're described.** In plan A, entering refund
   without unwinding from pay gives a valid code for "in fail". Unwinding from refund to a mark from
   pay, which has returned, gives "in pay". README.md's first example, numbered 7, has the same code
   with main's call at `main.src:17` as at `main.src:433`, so an archive shows the wrong line.

### What was tried
A separate program added the package with `stet add`. Apart from the above, nothing went wrong in:
- 4,000 random programs, compared with a plain stack. They had several entries, tight `max_paths`,
  unexpected callees, cycles of over 100 calls, unwinding, saving and loading, and an archive with
  `end_lines` from 1 to the largest integer.
- 60,000 chains of nested and overlapping rounds, whose descriptions all unfolded to their calls.
- 40,000 forged codes with a good check and counts up to 2^56 - 1, and 300,000 forged saved plans with
  a good CRC. None panicked. A plan that was cut short, doubled or inside another didn't load.
- Every way to mishear two characters in about 1,200 numbered codes. README.md's odds held. No code of
  under 80 characters showed a wrong backtrace.
- Empty names, labels with line breaks or that look like a note, and codes pasted with odd characters.
- Programs of 300,000 functions (a ladder, one that overflows, and one call that expects them all), and
  chains of three million calls that nearly repeat. Each took about a second or less.
