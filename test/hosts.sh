#!/bin/sh
# Builds the library, and runs the C programs in hosts/c against it.
set -eu

work=$(mktemp -d)
trap 'rm -rf "$work"' EXIT
stet build --lib c packed.stet -o "$work"

# Each block of README.md that's marked file=NAME is saved by that name, so it's tested as it's shown.
awk -F ' file=' -v work="$work" '/^```/ { name = $2; next } name { print > (work "/" name) }' README.md

# Takes a level of optimization, and the path of a C file.
compile_at() {
  cc "$1" -Wall -Wextra -Werror -iquote "$work" -iquote hosts/c "$2" "$work/libpacked.a" -pthread \
    -o "$work/$(basename "$2" .c)"
}

compile() {
  compile_at -O2 "hosts/c/$1.c"
}

# Also fails if the program leaks, or uses memory that's been freed or was never set.
run_checked() {
  valgrind -q --error-exitcode=1 --leak-check=full --errors-for-leak-kinds=all "$work/$1"
}

compile interest
"$work/interest" | diff hosts/c/interest.expected -

compile signs
"$work/signs" | diff hosts/c/signs.expected -

compile tests
"$work/tests"

compile zeros
"$work/zeros"

compile postings
"$work/postings"

compile totals
"$work/totals"

compile allocations
"$work/allocations"

for level in -O0 -O2; do
  for example in split table month; do
    compile_at $level "$work/$example.c"
    run_checked $example > "$work/printed"
    diff "$work/$example.expected" "$work/printed"
  done

  for name in pieces skipped_calls tables; do
    compile_at $level hosts/c/$name.c
    run_checked $name > /dev/null
  done
done

compile costs
"$work/costs"

compile posting_costs
"$work/posting_costs"

compile driver
python3 -B hosts/c/reference.py "$work/driver"

compile benchmark
"$work/benchmark" 10000
