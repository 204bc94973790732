#!/bin/sh
# Builds README.md's programs for many releases. Two releases save their plans, and then a desk that
# has only those files expands a code from each.
set -e
rm -rf tmp/desk
mkdir -p tmp/desk

sample() {
  awk -v wanted="$1" '/^```/ { shown = /stet/ && ++seen == wanted; next } shown' README.md |
    sed 's|scope/callchain|callchain|'
}

# The program has to fail, name the file and leave it as it is.
expect_refused() {
  cp plans/7.plan before
  if "./$1" > printed 2> complaint; then
    echo "$1 was allowed to save its plan"
    exit 1
  fi

  test ! -s printed
  grep -qF plans/7.plan complaint
  cmp before plans/7.plan
}

sample 2 > tmp/desk/seventh.stet
sample 2 | sed 's/release = 7/release = 8/; s/main.src:3/main.src:4/' > tmp/desk/eighth.stet
sample 2 | sed 's/main.src:3/main.src:4/' > tmp/desk/moved.stet
sample 3 > tmp/desk/desk.stet
for program in seventh eighth moved desk; do
  stet build "tmp/desk/$program.stet" --dev -o "tmp/desk/$program"
done

cd tmp/desk
rm ./*.stet
test "$(./seventh)" = GE2P-00QY
code=$(./eighth)
test "$(./desk GE2P-00QY)" = "$(printf 'release 7\nin walk\n  from main at main.src:3')"
test "$(./desk "$code")" = "$(printf 'release 8\nin walk\n  from main at main.src:4')"

# Saving the same build again succeeds, and another build with its number doesn't replace it.
cp plans/7.plan shipped
test "$(./seventh)" = GE2P-00QY
cmp shipped plans/7.plan
expect_refused moved
test "$(./desk GE2P-00QY)" = "$(printf 'release 7\nin walk\n  from main at main.src:3')"
