#!/bin/sh
# Plans 40,000 blocks of 15 ha, with harvests that are entered or placed years ahead. Whether a block
# has room depends only on the openings beside it, so with small openings each plan has to be quick.
set -eu

writer=$(cat "$(dirname "$0")/estate.awk")

# A plan takes a second or two. If each block's search crossed the estate, it would take minutes.
ulimit -t 45

# Takes a seed, the grid's width and the limit, and then how many blocks in 100 have dated trees, a
# harvest entered within five years, and a fire. No two of those events are in neighboring blocks.
# The first block's harvest is always entered, for 2031.
plan() {
  awk -v seed="$1" -v width="$2" -v limit="$3" \
    -v dated="$4" -v entered="$5" -v burned="$6" "$writer"'
  function below(n) { seed = seed * 16807 % 2147483647; return seed % n }
  function random_date(year) { return date(year + below(5), 1 + below(12), 1 + below(28)) }
  BEGIN {
    rules(limit)
    start_list("blocks")
    for (i = 0; i < 40000; i++) {
      grid_block(i, width, 0, 15, below(100) < dated ? random_date(2006) : "")
    }
    start_list("history")
    event(date(2031, 1, 15), "b0", "harvest")
    for (i = 1; i < 40000; i++) {
      if ((i % width + int(i / width)) % 2) continue
      lot = below(50)
      if (lot < entered) event(random_date(2028), "b" i, "harvest")
      else if (lot < entered + burned) event(random_date(2022), "b" i, "fire")
    }
    finish()
  }' > estate.json

  echo "plan $*"
  "$PROGRAM" plan estate.json --on 2027-01-07 > out
  test "$(grep -c '^  [0-9-]*  b[0-9]* *15 ha' out)" = 40000
  test "$(grep -c 'already entered' out)" = "$(grep -c '"harvest"' estate.json)"
}

plan 1 200 120 0 0 0
test "$(cksum < out)" = "3543906286 2267370"

plan 2 200 120 0 5 0
plan 3 200 120 0 25 0
plan 4 200 120 100 0 0
plan 5 50 240 50 5 5
plan 6 4 60 50 10 2
