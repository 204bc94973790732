#!/bin/sh
# Runs a program of 100,000 functions, and recursion ten million deep, through optimized code. The
# benchmark fails if any code doesn't decode to the chain that it was made from.
set -e
stet build bench/main.stet -o tmp/bench-large
tmp/bench-large 100000 > tmp/bench-large.txt
cat tmp/bench-large.txt

# Its plan saves to at most 20 MB, and loads in under a second.
set -- $(grep '^saved as' tmp/bench-large.txt)
bytes=$3 milliseconds=$8
test "$bytes" -le 20000000
test "$milliseconds" -lt 1000
