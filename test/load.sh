#!/bin/sh
# Runs a fiftieth of the tuning load through optimized code. The digest shows that the codes and
# their descriptions haven't changed by accident.
set -e
stet build bench/load.stet -o tmp/bench-load
test "$(tmp/bench-load 20)" = "1900 codes, with digest cb45944a7da9da1c"
