#!/bin/sh
# Builds README.md's programs. The first has to print what the page shows. Then two releases save
# their plans, and a desk that has only those files expands a code from each.
set -e
rm -rf tmp/desk
mkdir -p tmp/desk

# Prints the page's nth block of one kind, which is stet or text.
block() {
  awk -v kind="$1" -v nth="$2" '/^```/ { shown = $0 ~ kind && ++seen == nth; next } shown' README.md
}

sample() { block stet "$1" | sed 's|scope/callchain|callchain|'; }

# The program has to fail, name the file and leave it as it is.
expect_refused() {
  cp plans/7.plan before
  if "./$1" > printed 2> complaint; then
    echo "$1 was allowed to save its plan"
    exit 1
  fi

  test ! -s printed
  grep -qF plans/7.plan complaint
  cmp before plans/7.plan
}

sample 1 > tmp/desk/example.stet
sample 2 > tmp/desk/seventh.stet
sample 2 | sed 's/release = 7/release = 8/; s/main.src:3/main.src:4/' > tmp/desk/eighth.stet
sample 2 | sed 's/main.src:3/main.src:4/' > tmp/desk/moved.stet
sample 2 | sed 's/release: release/max_paths: 99, &/' > tmp/desk/roomy.stet
sample 3 > tmp/desk/desk.stet
for program in example seventh eighth moved roomy desk; do
  stet build "tmp/desk/$program.stet" --dev -o "tmp/desk/$program"
done

test "$(tmp/desk/example)" = "$(block text 1)"

cd tmp/desk
rm ./*.stet
test "$(./seventh)" = GE2P-00QY
code=$(./eighth)
test "$(./desk GE2P-00QY)" = "$(printf 'release 7\nin walk\n  from main at main.src:3')"
test "$(./desk "$code")" = "$(printf 'release 8\nin walk\n  from main at main.src:4')"

# Saving the same build again succeeds, and another build with its number doesn't replace it.
cp plans/7.plan shipped
test "$(./seventh)" = GE2P-00QY
cmp shipped plans/7.plan
expect_refused moved
test "$(./desk GE2P-00QY)" = "$(printf 'release 7\nin walk\n  from main at main.src:3')"

# Whatever the file holds, it's never changed, and only the same build is accepted.
./roomy > printed  # This is the same build, though it saves to other bytes.
cmp shipped plans/7.plan
head -c 20 shipped > cut-short
cat shipped shipped > doubled
: > empty
for held in cut-short doubled empty plans/8.plan ../../tests/format_1/*.plan ../../README.md; do
  cat "$held" > plans/7.plan
  expect_refused seventh
  expect_refused moved
done

# If two builds save at once, only one succeeds, and the desk can expand its code.
for _ in 1 2 3 4 5 6 7 8 9 10; do
  rm plans/7.plan
  codes=$(./seventh 2> complaint & ./moved 2> complaint & wait)
  test "$(echo "$codes" | wc -w)" -eq 1
  ./desk "$codes" > printed
done
