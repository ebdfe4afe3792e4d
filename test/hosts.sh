#!/bin/sh
# Builds the library, and runs the C programs in hosts/c against it.
set -eu

work=$(mktemp -d)
trap 'rm -rf "$work"' EXIT
stet build --lib c packed.stet -o "$work"

compile() {
  cc -O2 -Wall -Wextra -Werror -iquote "$work" "hosts/c/$1.c" "$work/libpacked.a" -pthread -o "$work/$1"
}

# Also fails if the program leaks, or uses memory that's been freed or was never set.
run_checked() {
  valgrind -q --error-exitcode=1 --leak-check=full --errors-for-leak-kinds=all "$work/$1"
}

compile interest
"$work/interest" | diff hosts/c/interest.expected -

compile signs
"$work/signs" | diff hosts/c/signs.expected -

compile tests
"$work/tests"

compile zeros
"$work/zeros"

compile postings
"$work/postings"

compile totals
"$work/totals"

compile allocations
"$work/allocations"

compile pieces
run_checked pieces

compile costs
"$work/costs"

compile posting_costs
"$work/posting_costs"

compile driver
python3 -B hosts/c/reference.py "$work/driver"

compile benchmark
"$work/benchmark" 10000
