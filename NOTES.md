# Notes

## Open questions
- **How short is "short"?** SPEC.md gives no length, and no fixed length can tell all recursive
  chains apart. Exactness wins: a code grows as far as it has to, and is never cut off or hashed.
- **Does a code say where in the last function the error was?** SPEC.md speaks only of call sites,
  so it doesn't. To tell two errors in one function apart, make each a call to a reporting function.

## Rules that must always hold
1. Different call chains never share a code within one build.
2. Decoding gives back every call site in order, including recursive ones.
3. A return, or unwinding past several frames, restores the code that was current in the surviving
   frame.
4. A call costs one addition and a return one subtraction. Only recursion, an unexpected indirect
   call or overflow starts a new segment.
5. A code with one misheard character, or two neighbors swapped, is refused. It never shows the
   desk some other backtrace.
6. Nothing that a customer reads out can crash the decoder.
