#!/bin/sh
# Plans 40,000 blocks of 15 ha, with harvests that are entered or placed years ahead. Whether a block
# has room depends only on the openings beside it, so with small openings each plan has to be quick.
set -eu

# A plan takes a second or two. If each block's search crossed the estate, it would take minutes.
ulimit -t 45

# Takes a seed, the grid's width and the limit, and then how many blocks in 100 have dated trees, a
# harvest entered within five years, and a fire. No two of those events are in neighboring blocks.
# The first block's harvest is always entered, for 2031.
plan() {
  awk -v seed="$1" -v width="$2" -v limit="$3" -v dated="$4" -v entered="$5" -v burned="$6" '
  function below(n) { seed = seed * 16807 % 2147483647; return seed % n }
  function date(year) { return sprintf("%d-%02d-%02d", year + below(5), 1 + below(12), 1 + below(28)) }
  BEGIN {
    printf "{\"opening_limit_ha\": %d, \"standards\": {\"s\": {\"replant_within_months\": 24,", limit
    print "\"survey_within_months\": 12, \"min_stems_per_ha\": 900, \"min_height_m\": 1.5}},"
    print "\"growth\": {\"s\": {\"planting_after_months\": 6, \"regrowth_months\": 36,"
    print "\"felling_age_months\": 264}}, \"blocks\": ["
    for (i = 0; i < 40000; i++) {
      left = (i % width ? "\"b" (i - 1) "\"" : "")
      above = (i >= width ? (left ? ", " : "") "\"b" (i - width) "\"" : "")
      printf "%s{\"name\": \"b%d\", \"area_ha\": 15, \"standard\": \"s\",", (i ? "," : ""), i
      if (below(100) < dated) printf "\"planted\": \"%s\",", date(2006)
      printf "\"neighbors\": [%s%s]}\n", left, above
    }
    event = "{\"date\": \"%s\", \"block\": \"b%d\", \"event\": \"%s\"}\n"
    printf "], \"history\": [" event, "2031-01-15", 0, "harvest"
    for (i = 1; i < 40000; i++) {
      if ((i % width + int(i / width)) % 2) continue
      lot = below(50)
      if (lot < entered) printf "," event, date(2028), i, "harvest"
      else if (lot < entered + burned) printf "," event, date(2022), i, "fire"
    }
    print "]}"
  }' > estate.json

  echo "plan $*"
  "$PROGRAM" plan estate.json --on 2027-01-07 > out
  test "$(grep -c '^  [0-9-]*  b[0-9]* *15 ha' out)" = 40000
  test "$(grep -c 'already entered' out)" = "$(grep -c '"harvest"' estate.json)"
}

plan 1 200 120 0 0 0
test "$(cksum < out)" = "3543906286 2267370"

plan 2 200 120 0 5 0
plan 3 200 120 0 25 0
plan 4 200 120 100 0 0
plan 5 50 240 50 5 5
plan 6 4 60 50 10 2
