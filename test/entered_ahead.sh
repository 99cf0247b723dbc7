#!/bin/sh
# Plans a grid of 200 by 200 blocks of 15 ha, with harvests that are entered years ahead.
set -eu

# A plan takes a second or two. If each block's search crossed the estate, it would take minutes.
ulimit -t 45

awk 'BEGIN {
  print "{\"opening_limit_ha\": 120, \"standards\": {\"s\": {\"replant_within_months\": 24,"
  print "\"survey_within_months\": 12, \"min_stems_per_ha\": 900, \"min_height_m\": 1.5}},"
  print "\"growth\": {\"s\": {\"planting_after_months\": 6, \"regrowth_months\": 36,"
  print "\"felling_age_months\": 264}}, \"blocks\": ["
  for (i = 0; i < 40000; i++) {
    left = (i % 200 ? "\"b" (i - 1) "\"" : "")
    above = (i >= 200 ? (left ? ", " : "") "\"b" (i - 200) "\"" : "")
    printf "%s{\"name\": \"b%d\", \"area_ha\": 15, \"standard\": \"s\",", (i ? "," : ""), i
    printf "\"neighbors\": [%s%s]}\n", left, above
  }
  print "], \"history\": [{\"date\": \"2031-01-15\", \"block\": \"b0\", \"event\": \"harvest\"}]}"
}' > estate.json

"$PROGRAM" plan estate.json --on 2027-01-07 > out
test "$(grep -c '^  [0-9-]*  b[0-9]* *15 ha' out)" = 40000
test "$(cksum < out)" = "3543906286 2267370"
