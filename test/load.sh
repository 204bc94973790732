#!/bin/sh
# Runs a fiftieth of the tuning load through optimized code. The digest is from before the package
# was tuned, so it shows that the codes and their descriptions haven't changed.
set -e
stet build bench/load.stet -o tmp/bench-load
test "$(tmp/bench-load 20)" = "1900 codes, with digest 7720d3ada6ccf482"
