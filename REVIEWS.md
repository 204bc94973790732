# Reviews

## 2027-01-08, at dd6f5e9
One bug was found, in how a description counts rounds. Every correct run's code gave back its calls.

"The walk" is the program in tests/walk.tests: main calls walk at `m`, and walk calls itself at `l`
and at `r`. Chains are written outermost first, and `(lr)10` is ten trips of l, r.

### Bug: a round's count is one short where two rounds meet in the same call
**Input.** In the walk, make `m (rllll)1000 (llllrr)1000`, and describe it.

**Right answer.** Each round once, with a count of 1000, and only main's call listed. NOTES.md says
that a description shows each round once with its count (rule 9), that a whole trip next to the
counted ones is in their count (rule 8), and that where two rounds meet the fewest calls are listed.
`m (rlll)1000 (llllrr)1000` is described in just that way.

**What it did.** The first round has a count of 999, and its last trip is shown again above it.
`archive.expand` does the same with a loaded, numbered plan. The lines still add up to the chain.
```text
in walk
  from walk at r
  from walk at r
  from walk at l
  from walk at l
  from walk at l
  from walk at l
  (the 6 lines above, 1000 times in all)
  from walk at l
  (the line above, 4 times in all)
  from walk at r
  from walk at l
  from walk at l
  from walk at l
  from walk at l
  from walk at r
  (the 5 lines above, 999 times in all)
  from main at m
```

Of the 52,396 pairs of different rounds of up to seven turns, with ten trips each, 540 aren't shown
as just two counts. Either round can lose the trip: `m (lrrr)10 (rrrrrl)10` is described as
`m (lrrr)10 (r)5 (lrrrrr)9 l`. One round alone can lose one too, though no more calls are listed:
`m (rlllllll)1000` has a count of 1000, but after one more `l` it's `m (rlllllll)999 r (l)8`.

### For the owner to decide
Each of these was seen. None is counted as a bug, but each could hurt a user.
1. **`end_lines` can hide a runaway recursion, or leave a count with no lines.** This is NOTES.md's
   open question. With `end_lines: 2`, the three million calls of `m r r (llr)1000000` show as four
   calls and `(3 lines left out)`, with no count. `m (l)500 r l r` shows `(2 lines left out)` and
   then `(the line above, 500 times in all)`, with nothing to say which call that was.
2. **Two codes given as one are called another build, and not misheard.** README.md's desk, run as
   `desk GE2P-00QY GE2P-00QY`, says that release 7's plan didn't make the code. An archive said so
   for all of 1,000 codes that were given twice, or followed by another. That sends the desk looking
   for a build that doesn't exist, and README.md's odds suggest that it would happen once in 100.
3. **Another build's step isn't noticed,** though its encoder and backtrace are. In plan A, main calls
   pay and then refund, and each of those calls fail. Plan B has main's two callees exchanged. An
   encoder of A's that enters B's step into pay gets a valid code for "in refund".
4. **A forged code can take far more memory than its size,** even with `end_lines: 1`. For a ring of
   100,000 functions, one of 1,004 characters took 950 MB and 2.4 s to decode and describe. That
   needs a very long path: for a ring of 1,000, the like took under 20 ms.
5. **The gaps that earlier tickets accepted are as they're described.** In plan A, entering refund
   without unwinding from pay gives a valid code for "in fail". Unwinding from refund to a mark from
   pay, which has returned, gives "in pay". README.md's first example, numbered 7, has the same code
   with main's call at `main.src:17` as at `main.src:433`, so an archive shows the wrong line.

### What was tried
A separate program added the package with `stet add`. Apart from the above, nothing went wrong in:
- 4,000 random programs, compared with a plain stack. They had several entries, tight `max_paths`,
  unexpected callees, cycles of over 100 calls, unwinding, saving and loading, and an archive with
  `end_lines` from 1 to the largest integer.
- 60,000 chains of nested and overlapping rounds, whose descriptions all unfolded to their calls.
- 40,000 forged codes with a good check and counts up to 2^56 - 1, and 300,000 forged saved plans with
  a good CRC. None panicked. A plan that was cut short, doubled or inside another didn't load.
- Every way to mishear two characters in about 1,200 numbered codes. README.md's odds held. No code of
  under 80 characters showed a wrong backtrace.
- Empty names, labels with line breaks or that look like a note, and codes pasted with odd characters.
- Programs of 300,000 functions (a ladder, one that overflows, and one call that expects them all), and
  chains of three million calls that nearly repeat. Each took about a second or less.

## 2027-01-08, a second review, at b15f595
One more bug was found, in the length of a code. Every chain still decoded to its calls. The code
hasn't changed since the first review, so that review's bug is still open.

### Bug: a million trips can take far more than 10 characters over ten
**Input.** Add the functions main, eval and apply, and then these calls, in this order: main calls eval
at `m`, eval calls apply at `a` and at `b`, apply calls eval at `c`, and eval calls itself at `d`. The
entry is main, and the plan has no number. Let T be the 20 calls `bc (ac)9`. Make the code for
`m ac (T)7 b (ca)N`, with an N of ten and then of a million.

**Right answer.** The second code is at most 10 characters longer. NOTES.md's rule 9 and README.md
promise that for each round, "whatever comes before or after". Their exception is for a round inside
another, and this one isn't. At ten trips, all but the last of its calls also fit an eighth trip of T,
but the last is `a`, where T has `b`.

**What it did.** The code grew from 14 characters to 34. With a longer T it grew by 294.

| Chain | N = 10 | N = 1,000,000 |
|-|-:|-:|
| `m ac (T)7 b (ca)N` | 14 | 34 |
| `m b (ca)N cd ((ac)10 d)7`, where the other round comes after | 14 | 34 |
| `m ac (W T)7 W b (ca)N`, where W is the 80 calls `((dbc)6 bc)4` | 54 | 348 |
| `m (T)30 b (ca)N`, if apply also has an indirect call that expects 1,000 other functions | 20 | 32 |

In the first three, most of the growth comes with the eleventh trip, which makes them 28, 28 and 342.
The last shows that the other round needn't have just eight trips. The bug seems rare, since it took
two rounds that overlap in just this way, and it never showed in the walk.

### For the owner to decide
Each of these was seen. None is counted as a bug, but each could hurt a user.
1. **An encoder keeps the memory of its deepest recursion.** README.md says that a segment takes 16
   bytes "until it returns". After ten million calls of l and r in turn, a process held 158 MB. It
   still did after unwinding them all, and after more calls and returns. A thread that catches one
   runaway recursion and carries on would hold that for as long as it keeps its encoder.
2. **One more call can nearly double a description.** In the walk, `m (rlrrlrrrlrrrrlllllll)1000` takes
   23 lines. One more `l` makes it 38, with a count of 999, 13 listed calls and `(l)8`. A second `l`
   makes it 25. A round of 100 calls went from 103 lines to 198. This is like the first review's last
   example, but here 13 calls are listed where one would do. Two of NOTES.md's rules disagree: that a
   round is counted from eight trips on, and that the fewest calls are listed.
3. **README.md's program that saves a plan replaces another build's without a word.** Run it, move
   its call to `main.src:4`, leave the number at 7, and run it again. The first plan is gone, and the
   desk says that release 7's plan didn't make `GE2P-00QY`. `archive.add` would have refused the
   second plan, but never sees both.
4. **One damaged file stops README.md's desk for every release.** With plans/8.plan cut short, release
   7's code fails with "the saved plan has been cut short, added to or changed", which names no file.

### What was tried
A separate program added the package with `stet add`. Apart from the above, nothing went wrong in:
- Plans of up to 100,000 functions made as a `const`, which gave the same code and saved bytes as
  at run time. A `const` loaded plan and archive worked too, with a parallel loop sharing the plans,
  in a program built by `stet release`. `stet prove deps` passed.
- Native, JavaScript and Wasm builds, which gave the same running integers, codes, descriptions and
  CRCs of saved plans for 300 random programs.
- 6,000 chains of the walk whose rounds were built from each other's calls. Each outermost round had
  one count, and no whole trip was listed call by call beside it. In 2,500 of their rounds, going
  from ten trips to 20,000 or a million added at most 8 characters.
- Every pair of misheard characters that passes the checks, in 240 codes of about 17 to 265 characters,
  with a release number and without. README.md's odds held.
- Every Unicode character but NUL, CR and LF, put inside a code. None panicked, and all the spaces and
  dash punctuation were ignored.
