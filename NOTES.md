# Notes

## Open questions
- **How short is "short"?** SPEC.md gives no length, and no fixed length can tell all recursive
  chains apart. Exactness wins: a code grows as far as it has to, and is never cut off or hashed.
- **Does a code say where in the last function the error was?** SPEC.md speaks only of call sites,
  so it doesn't. To tell two errors in one function apart, make each a call to a reporting function.
- **Is a dropped or extra character "misheard"?** Rule 5 is taken to mean one letter or digit heard
  as another. One that's dropped, added or heard as a hyphen changes the code's length, and passes
  the check about once in 32,768 tries. Refusing all of those would take a new format.

## Rules that must always hold
1. Different call chains never share a code within one build.
2. Decoding gives back every call site in order, including recursive ones.
3. A return, or unwinding past several frames, restores the code that was current in the surviving
   frame.
4. A call costs one addition and a return one subtraction. Only recursion, an unexpected indirect
   call or overflow starts a new segment.
5. A code with one misheard character, or two neighbors swapped, is refused. It never shows the
   desk some other backtrace.
6. Nothing that a customer reads out can crash the decoder.

## Other rules
- Two plans are the same build if they have the same functions, names, sites, labels and entries,
  added in the same order, and `max_paths` cuts the same calls.
- A code isn't secret or signed. Anyone who has the graph can read or forge one.
- An unexpected callee has to be in the graph. To cover code that isn't, such as a library that
  calls back, add one function to stand for it, with an indirect call that expects nothing.
- A call that closes a cycle in the graph always starts a segment, even when its callee isn't
  already on the stack.
- Decoding ignores case, and whatever Unicode calls a space, a dash or invisible, including hyphens
  and minus signs. It reads O as 0, and I and L as 1.
- `Plan.new` fails if a function has `max_paths` or more ways to call, where an indirect call has
  one for each expected callee and one more.
