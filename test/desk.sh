#!/bin/sh
# Builds README.md's programs for many releases. Two releases save their plans, and then a desk that
# has only those files expands a code from each.
set -e
rm -rf tmp/desk
mkdir -p tmp/desk

sample() {
  awk -v wanted="$1" '/^```/ { shown = /stet/ && ++seen == wanted; next } shown' README.md |
    sed 's|scope/callchain|callchain|'
}

sample 2 > tmp/desk/seventh.stet
sample 2 | sed 's/release = 7/release = 8/; s/main.src:3/main.src:4/' > tmp/desk/eighth.stet
sample 3 > tmp/desk/desk.stet
for program in seventh eighth desk; do
  stet build "tmp/desk/$program.stet" --dev -o "tmp/desk/$program"
done

cd tmp/desk
rm ./*.stet
test "$(./seventh)" = GE2P-00QY
code=$(./eighth)
test "$(./desk GE2P-00QY)" = "$(printf 'release 7\nin walk\n  from main at main.src:3')"
test "$(./desk "$code")" = "$(printf 'release 8\nin walk\n  from main at main.src:4')"
