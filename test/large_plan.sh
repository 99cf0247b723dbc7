#!/bin/sh
# Plans 2,000 blocks of one hectare, in the shapes that give the search the most to do.
set -eu

writer=$(cat "$(dirname "$0")/estate.awk")

# Takes the limit, the map's width and how many harvests are entered. Each block borders the one
# before it, and the one a row above. The trees reach felling age in a scattered order.
estate() {
  awk -v limit="$1" -v width="$2" -v entered="$3" "$writer"'
  BEGIN {
    rules(limit)
    start_list("blocks")
    for (i = 0; i < 2000; i++) {
      grid_block(i, width, 1, 1, date(2006 + i % 5, 1 + i * 7 % 12, 1 + i * 11 % 23))
    }
    start_list("history")
    for (i = 0; i < entered; i++) event(date(2030 + i % 23, 1 + i % 12, 1), "b" i, "harvest")
    finish()
  }' > estate.json
}

# Every block has to get a harvest and a pass.
plan() {
  "$PROGRAM" plan estate.json --on 2027-01-07 "$@" > out
  test "$(grep -c '^  [0-9-]*  b[0-9]* *1 ha' out)" = 2000
  test "$(grep -c '^  [0-9-]*  b[0-9]*$' out)" = 2000
}

estate 50 45 0
plan
grep -q 'waits for room' out

# Named last to first, each block has to spare hundreds of harvests that were placed after its day.
plan $(awk 'BEGIN { for (i = 1999; i >= 0; i--) print "b" i }')

# One block a year takes two thousand years.
plan --yearly-ha 1
grep -q '^  4027-01-01 .* waits for the yearly cut$' out

# With one open month, every harvest is in it, whether room or the yearly cut is what's scarce.
for yearly in 2000 1; do
  plan --yearly-ha $yearly --closed-months 1,2,3,4,5,6,7,8,9,10,12
  test "$(grep -c '^  [0-9]*-11-.* 1 ha' out)" = 2000
done

# The whole estate is one opening.
estate 2000 45 0
plan
test "$(grep -c 'waits for room' out)" = 0

# Without regrowth, 900 entered harvests leave room for only 100 more blocks to join them.
estate 1000 45 900
plan
test "$(grep -c 'already entered' out)" = 900
