#!/bin/sh
# Runs a program of 100,000 functions, and recursion ten million deep, through optimized code. The
# benchmark fails if any code doesn't decode to the chain that it was made from.
set -e
stet build bench/main.stet -o tmp/bench-large
tmp/bench-large 100000
