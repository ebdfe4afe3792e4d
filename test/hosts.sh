#!/bin/sh
# Builds the library, and runs the demo, README.md's examples and the tests in test/c against it.
set -eu

work=$(mktemp -d)
trap 'rm -rf "$work"' EXIT

# This is laid out as README.md's first commands leave the project. A release would run the tests again.
export PACKED="$work/packed"
stet build --lib c packed.stet -o "$PACKED/out"
ln -s "$PWD/hosts" "$PACKED/hosts"

# Each block of README.md that's marked file=NAME is saved by that name, so it's tested as it's shown.
awk -F ' file=' -v work="$work" '/^```/ { name = $2; next } name { print > (work "/" name) }' README.md

# Takes a level of optimization and the path of a C file, and makes it the program to run.
program=$work/program
compile() {
  echo "$2 at $1"
  cc "$1" -Wall -Wextra -Werror -iquote "$work" -iquote "$PACKED/out" -iquote hosts/c \
    "$2" "$PACKED/out/libpacked.a" -pthread -o "$program"
}

# Also fails if the program leaks, or uses memory that's been freed or was never set.
run_checked() {
  valgrind -q --error-exitcode=1 --leak-check=full --errors-for-leak-kinds=all "$program"
}

# The main example is also run by README.md's own commands, in a folder that has none of the library's headers.
(cd "$work" && sh -e month_end.sh > printed && diff month_end.expected printed)

for source in hosts/c/interest.c test/c/signs.c; do
  compile -O2 $source
  "$program" | diff "test/c/$(basename $source .c).expected" -
done

for name in operations zeros postings totals allocations operation_costs posting_costs; do
  compile -O2 test/c/$name.c
  "$program"
done

for level in -O0 -O2; do
  for example in month_end split rerun table; do
    compile $level "$work/$example.c"
    run_checked > "$work/printed"
    diff "$work/$example.expected" "$work/printed"
  done

  for name in pieces skipped_calls tables; do
    compile $level test/c/$name.c
    run_checked > /dev/null
  done
done

compile -O2 test/c/driver.c
python3 -B test/c/reference.py "$program"

compile -O2 test/c/benchmark.c
"$program" 10000
