# callchain
This package is for programs whose customers report errors to a support desk. It gives each error a short code, such as `M0FJ-80DC`, that a customer can read out over the phone. The desk expands the code into a full backtrace, which shows exactly how the error was reached.

You describe your program's functions and call sites once, and get a *plan* that has a *step* for each call. As the program runs, it gives those steps to an *encoder*. That keeps the current call chain in a running integer, so a call costs one addition and a return one subtraction.

## Make a code and expand it
Create a program with `stet new hello tool empty`. In its folder, run `stet add DIR scope/callchain`, where DIR is this package's folder. Then put this in src/main.stet, and run `stet run`.

```stet
import scope/callchain { CallGraph, Plan }

fn main() {
  // Describe the program once for each build.
  var graph = CallGraph.new()
  start = graph.add_function("main")
  walk = graph.add_function("walk")
  first = graph.add_call(start, walk, "main.src:3")
  again = graph.add_call(walk, walk, "walk.src:9")
  plan = Plan.new(graph, entries: [start])

  // Each thread has an encoder, and tells it of every call and return.
  var encoder = plan.encoder(start)
  mark = encoder.mark()
  encoder.enter(plan.step(first))
  for _ in 0..500 { encoder.enter(plan.step(again)) }
  encoder.leave(plan.step(again))
  code = plan.code(encoder)  // Something went wrong here.
  encoder.unwind(mark)       // The failure is caught in main.

  // The desk makes the same plan, and expands the code.
  Console.print(code)
  Console.print(plan.describe(plan.decode(code)))
}
```
```text
M0FJ-80DC
in walk
  from walk at walk.src:9
  (the line above, 499 times in all)
  from main at main.src:3
```

For a larger example, demo/main.stet is a small shop whose plan is a `const`, so that each direct call adds a constant. Build it with `stet build demo/main.stet -o tmp/demo`. Then `tmp/demo` shows some customers' codes, and `tmp/demo 4G4Z-0F3X` expands one.

A desk that supports [many releases](#many-releases) keeps each one's saved plan in an *archive*. Those plans are *numbered*, so each code says which release it's from.

## What's proved
A run of your program is *correct* if it keeps to these rules:
- Its encoder and steps come from one plan, and it begins at one of that plan's entries.
- Each step is for a call that the running function can make, and an indirect call's comes from `step_to`.
- Each return is the latest call's, and each `unwind` is to the mark of a frame that's still running.

**Every correct run** has these guarantees, from the sites that you add to the text of the code. `Thread` in proved.stet states them.
- The plan that made a code decodes it to the entry, and every call's site and callee in order, including recursive and unexpected calls. `plan.backtrace` gives the same, and `calls()` yields just those calls.
- Different chains never share a code under one plan.
- A return, or unwinding past any number of frames, puts the encoder back as it was in the surviving frame, and so restores its code.
- The running integer stays below `max_paths`.
- `encoder`, `step`, `step_to`, `enter`, `leave`, `mark`, `unwind`, `code`, `backtrace` and `calls` don't panic.

**Plans and steps**
- If `Plan.new` doesn't panic, it fails exactly when a function has `max_paths` or more ways to call. A direct call is one way, and an indirect call is one more than the callees that it expects.
- A step holds the number that the plan gave its site and callee. It treats a callee as unexpected exactly when the site didn't list it.
- `enter` adds that number to the running integer, and `leave` subtracts it. If the step starts a new [segment](#how-it-works), as a recursive call does, `enter` saves the sum and goes on from 0, and `leave` subtracts from what was saved.
- `code`, `backtrace` and `describe` check the build's hash on every call, and never return if it isn't the plan's.

**Mistakes in a code**
- No text can make `decode` or `release_of` panic or loop forever. The same holds for an archive's search for a whole code at a text's start.
- A plan refuses its own code, of any length, if one character is replaced by one of another value, or two neighbors of different values are swapped, even across a hyphen. With one of the 32 characters dropped or added, anywhere, it fails with `:no_match`.
- If a numbered code has one of those mistakes, and no bad character, `release_of` and every archive fail with `:misheard`.
- A numbered plan accepts a code only if `release_of` gives that plan's number for it.

**At the desk**
- A saved plan never loads if it's cut short, added to or changed in one byte. If it's intact and loads, it has the original's release number and entries.
- `archive.add` succeeds exactly when the plan's number is free, or already holds the same build. It fills a free number with that plan, and changes nothing else.
- If an archive holds the build that made a correct run's code, `expand` gives that release, that entry and every call. That's so whatever else it holds, and whether or not the description is [shortened](#just-the-ends-of-a-description).
- Shortening a description's list of lines leaves out just those that this page says, and no `end_lines` makes it panic. Putting back as many as each note says gives the whole list.
- Every count of ten or more stays in that list, and every count that stays is directly below all of its lines.

The proofs cover numbered and loaded plans too. None of them covers running out of memory.

## What's only tested
- **Plans.** Building a graph and a plan doesn't panic. Different builds have different hashes, and two plans of one build read each other's codes, encoders and backtraces. A release number makes another build, takes four characters, and leaves the build's check as strong.
- **Saved plans.** A saved plan does load, and is then the same build and saves to the same bytes. So it's only tested that a desk's copy expands a customer's code, though every load checks that its plan has the hash that was saved. Forged bytes can't make loading panic, hang or fill the memory. The saving program on this page never replaces a file.
- **Steps.** Only recursion, unexpected callees and overflow start segments. An indirect call with few expected callees finds each one without a search.
- **Codes.** They're as short as this page says, and the same as those of the plain version in tests/plain.tests. Look-alike characters, such as O and 0, read the same, and spaces and dashes are ignored. A code is refused if it's cut short, has zeros added at its end, or is from a build in which a line has moved. A forged code gives only chains that the program can make.
- **Descriptions.** Their names, labels, lines, counts and notes are as this page says, they stand for the same lines as the plain version's, and `innermost` is the function that was running. Making one doesn't panic, even for a forged code. `archive.expand` makes one, so it isn't proved never to panic either.
- **Archives.** An archive gives the plan's description, tells an unknown release from another build, and calls two codes given as one misheard.
- **Misuse.** Many misuses panic, such as a return when no call is open, or a callee that isn't in the graph.

## Limits
- The encoder trusts its caller, so a run that isn't correct can give a wrong backtrace with no warning. That can happen if you catch a failure and don't unwind, unwind to a mark whose frame has returned, or enter another build's step.
- An encoder keeps the memory of its deepest recursion. One held 158 MB after unwinding ten million calls that took turns.
- A short code can take much memory to expand, if the program has very long paths.
- `end_lines` doesn't bound a description's size, since every count of ten or more stays.
- One damaged file stops the example desk below for every release, and the message names no file.
- Codes and saved plans aren't secret or signed. Anyone who has the graph or the saved plan can read or forge a code.

## The main calls
| Call | What it does |
|-|-|
| `graph.add_function`, `add_call`, `add_indirect_call` | Describe the program. An indirect call lists the callees that it expects, and may reach any other. |
| `Plan.new(graph, entries, max_paths, release)` | Numbers the paths. `max_paths` is 2^63 - 1 unless you give it. `release` is optional, and is from 1 to 9,999. |
| `plan.step(site)`, `plan.step_to(site, callee)` | Return what a direct or an indirect call does to an encoder. |
| `encoder.enter(step)`, `leave(step)` | Record a call and its return. |
| `encoder.mark()`, `unwind(mark)` | Go back to a frame that's still running, in constant time. |
| `plan.code(encoder)` | Returns the current chain's code. |
| `plan.decode(code)` | Returns its Backtrace, or fails with `:bad_character` or `:no_match`. |
| `plan.backtrace(encoder)` | Returns the Backtrace without making a code. |
| `plan.describe(backtrace)`, `backtrace.calls()` | Give it as text, or call by call. A code from outside can stand for any depth, so bound a loop over `calls()`. |

## Many releases
Give each release's plan a number, and save the plan when you ship. This program does that, and then prints a code.

```stet
import io
import scope/callchain { CallGraph, FunctionId, Plan, SiteId }

const release = 7
const plan = make_plan()

fn make_plan() -> Plan {
  var graph = CallGraph.new()
  start = graph.add_function("main")
  walk = graph.add_function("walk")
  _ = graph.add_call(start, walk, "main.src:3")
  Plan.new(graph, entries: [start], release: release) catch e { panic("{e}") }
}

data ReleaseTaken { file: Path }

ReleaseTaken is Shown {
  fn text(self) -> Text { "{@file} already exists, and doesn't hold this build's plan" }
}

// A plan that has shipped is never replaced, since the desk needs it for that build's codes.
fn save_plan(file: Path) {
  io.save_new(file, plan.save()) catch io.Error { reason: :exists, .. } {
    saved = io.read(file)
    shipped = Plan.load(saved) catch _ { fail ReleaseTaken { file } }
    if not shipped.is_same_build(plan) { fail ReleaseTaken { file } }
  }
}

fn main() {
  // Do this once for each release, and send the file to the desk.
  io.make_folders("plans")
  save_plan("plans/{release}.plan")

  // This is the code that a customer sees.
  var encoder = plan.encoder(FunctionId(0))
  encoder.enter(plan.step(SiteId(0)))
  Console.print(plan.code(encoder))
}
```

The desk has only the saved files. In each program, `stet needs src/main.stet --fix` grants access to their folder.

```stet
import io
import scope/callchain { Archive, Plan }

fn main() {
  var archive = Archive.new()
  for name in io.list_names("plans") {
    if name.ends_with(".plan") { archive.add(Plan.load(io.read("plans/{name}"))) }
  }

  found = archive.expand(Env.args().map(word => word.utf8_lossy()).join(" "))
  Console.print("release {found.release}")
  Console.print(found.description)
}
```
```text
$ desk GE2P-00QY
release 7
in walk
  from main at main.src:3
```

| Call | What it does |
|-|-|
| `plan.save()` | Returns the plan as bytes, which later versions of this package will also load. |
| `Plan.load(bytes)` | Returns the same build, or fails with `:not_a_plan`, `:damaged` or `:unknown_version`. |
| `plan.is_same_build(other)` | Says whether two plans are one build. They can be even if their `max_paths` differ, and so their saved bytes. |
| `release_of(code)` | Returns a code's number with no plan at hand, so that a desk can load just that one. It fails with `:bad_character` or `:misheard`. |
| `archive.add(plan)` | Adds a numbered plan, unless that build is already there. It fails with `:no_release` or `:release_taken`, and then changes nothing. |
| `archive.expand(code)` | Returns the code's `release`, `backtrace` and `description`. |
| `archive.plan(release)` | Returns that release's plan, if the archive has it. |

`expand` fails with the first of these that applies. Every failure has a message, which `"{e}"` gives.

| Failure | What the desk should do |
|-|-|
| `:bad_character(c)` | Ask about that character, which no code has. |
| `:misheard` | Ask the customer again. |
| `:unknown_release(number)` | Fetch that release's plan. |
| `:another_build(number)` | Look for another build that shipped under that number. |

Customers often repeat a code. Text that an archive can't expand is misheard if it begins with a whole code that the archive can. Telling that takes the first code's plan, so there are two limits:
- `release_of` reads two codes given as one as the last one's release.
- A first code that the archive can't expand isn't noticed. The text is then called an unknown release or another build, by its last code's number.

A saved plan with no number can't join an archive, so load it and call `decode`.

## Just the ends of a description
To fit a description in a support note, give `end_lines`, as in `plan.describe(backtrace, end_lines: 2)` or `archive.expand(code, end_lines: 2)`. A chain of nine calls then reads:

```text
in f9
  from f8 at s8
  from f7 at s7
  (5 lines left out)
  from f1 at s1
  from f0 at s0
```

The first line always stays, and so do that many lines after it and that many at the end. The number is an `EndLines`, which is 1 or more. Each stretch that's left out has its own note, but a stretch of one line stays. A line break inside a name or a label doesn't make another line. An archive still gives the whole backtrace.

A count of ten or more, such as `(the 5 lines above, 1000 times in all)`, stays with its lines wherever it is, so that a runaway recursion always shows. A smaller count and its lines all stay if any of them is among the `end_lines` at either end. Otherwise they're all left out.

## Runaway recursion
A *round* is a sequence of up to 100 calls, expected or not, that's made again and again, and each time through it is a *trip*. A code has a round's first trip and then a length, so whatever its neighbors are, a million trips take at most 6 characters more than a thousand. They take at most 10 more than ten, unless nine or more of those ten also fit a neighboring round. From ten trips on, a description shows the round once, with its count, and lists an unfinished trip above it. That holds for each round in a chain, with these limits:
- A round inside another needn't be counted, and that includes one inside the other's unfinished trip.
- Where rounds overlap, listing the fewest calls comes before counting every round, and in a tie the fewest lines win. So a round needn't be counted if its neighbors' counts leave it under two trips.
- A recursion with no pattern still grows with its depth, and so does one whose pattern is over 100 calls long, unless that's a single [segment](#how-it-works). A random walk down a binary tree takes about a character for every two calls.

## The odds of a wrong answer
These mistakes can pass a code's check, and then a code that's also well formed shows a wrong backtrace:

| Mistake | Passes the check about once in |
|-|-:|
| Two characters misheard, in a code of 40 | 5,000 tries |
| Two characters dropped or added | 20,000 to 40,000 tries |
| A code from another build, with the same release number or none | 32,768 pairs of builds |

Such a pair of builds can't tell any of their codes apart, so give each build a release number of its own. An encoder and a backtrace carry all 64 bits of their build's hash, so a plan takes another build's for its own in only about one pair of builds in 2^64.

An archive may give any answer for these codes, so have the customer repeat a code before you search for an unknown release or another build:

| Code | Isn't called misheard about once in | Shows a wrong backtrace |
|-|-:|-:|
| Two characters misheard, dropped or added | 100 tries | under once in 3 million tries |
| From a plan with no number | 100 tries | under once in 3 million tries |

## How it works
Each call site owns a range of numbers, with one for each path that goes on from it. A call adds the start of that range, and its return subtracts it. A recursive call or an unexpected indirect call also saves the integer and starts a new *segment* from 0. So do a function's calls with large ranges, if its ranges wouldn't all fit.

A code packs the segments, with rounds counted, in Crockford's base 32. Its last three characters are a check, which also depends on the build. It's padded to an even number of characters, so that one too few or too many always shows. A chain of one segment from a single entry never takes over 16 characters, not counting hyphens. A numbered plan's code has four more after those, which hold the number and a second check. That one covers the whole code, and needs no plan.

A saved plan holds what `Plan.new` was given, so loading plans the graph again. tests/format_1/ keeps saved plans that every later version has to read.

## Sizes and speed
bench/main.stet invents a program with as many functions as you ask for. With 100,000 functions and 600,000 call sites, planning takes about 50 ms, and the plan with its graph takes about 45 MB. It saves to 14 MB, and loads in about 130 ms. The most memory that any load was measured to take is about 50 times the file's size. With no release number, the codes have these lengths:

| Chain | Characters, typically | At most |
|-|-:|-:|
| 3 calls | 8 | 14 |
| 10 calls | 14 | 24 |
| 20 calls | 22 | 40 |
| 40 calls | 40 | 60 |
| One call that recurses ten million times | 14 | 14 |
| Two that take turns, ten million times | 14 | 14 |

bench/load.stet runs a program of that size through a thousand million calls, mostly 10 to 50 deep, and then expands the codes of its 100,000 failures. That takes 10 s and 72 MB. With an encoder that does nothing, the benchmark still takes about 8 s to choose its calls and look up their steps. A code takes about 1 microsecond to make, and 2 or 3 to decode and describe.

| A call and its return, in a tight loop | Takes |
|-|-:|
| Within the first 64 segments | under 2 ns |
| One that starts a segment after those, or reaches an unexpected callee | 5 to 9 ns |

An encoder takes about 600 bytes, which hold the first 64 segments. Each one after those takes 16 bytes, or nothing if it repeats the one before, and an unexpected callee takes 4 more. Rounds are found only when a code is made, so `code` and `backtrace` take about 100 ns and 30 to 70 bytes for each segment that differs from the one before.
