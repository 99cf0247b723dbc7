#!/bin/sh
# Runs both commands on 200,000 blocks of one hectare. Half of them burn in one long strip, and each
# of the others borders it, so walking the burn once for each neighbor would take far too long.
set -eu

awk 'BEGIN {
  count = 100000
  print "{\"opening_limit_ha\": 100001, \"standards\": {\"s\": {\"replant_within_months\": 24,"
  print "\"survey_within_months\": 12, \"min_stems_per_ha\": 900, \"min_height_m\": 1.5}},"
  block = "%s{\"name\": \"%s\", \"area_ha\": 1, \"standard\": \"s\", \"neighbors\": [\"%s\"]}\n"
  print "\"blocks\": ["
  for (i = 0; i < count; i++) {
    printf block, (i ? "," : ""), "strip" i, "strip" (i + 1) % count
    printf block, ",", "side" i, "strip" i
  }
  event = "%s{\"date\": \"2020-01-%02d\", \"block\": \"strip%d\", \"event\": \"fire\"}\n"
  print "], \"history\": ["
  for (i = 0; i < count; i++) printf event, (i ? "," : ""), 1 + i % 31, i
  print "]}"
}' > estate.json

"$PROGRAM" report estate.json --on 2027-01-07 > out
test "$(grep -c 'would make an opening of 100001 ha$' out)" = 100000
test "$(grep -c 'replant by 2022-01-' out)" = 100000

"$PROGRAM" report estate.json --on 2027-01-07 --json > out
test "$(grep -c '"opening_ha": 100001.0000' out)" = 100000

code=0
"$PROGRAM" check estate.json side0 side50000 --on 2027-01-07 2> err || code=$?
test "$code" = 1
grep -q 'with strip50000 it would make an opening of 100002 ha' err

# Every fire is still to come on this day, and has to be tried.
"$PROGRAM" check estate.json side0 --on 2019-12-31 > out
grep -q '^  1 ha  side0$' out

# With 5,000 earlier rules, no block may get its own copy of them.
awk '/^"blocks"/ {
  print "\"earlier_rules\": ["
  for (i = 0; i < 5000; i++) {
    printf "%s{\"until\": \"%04d-12-31\", \"opening_limit_ha\": %d,", (i ? "," : ""), i, i + 1
    printf "\"standards\": {\"s\": {\"replant_within_months\": %d,", (i == 2020 ? 12 : 36)
    print "\"survey_within_months\": 12, \"min_stems_per_ha\": 900, \"min_height_m\": 1.5}}}"
  }
  print "],"
} { print }' estate.json > changing.json

"$PROGRAM" report changing.json --on 2027-01-07 > out
grep -q 'limited to 2028 ha' out
test "$(grep -c 'replant by 2021-01-' out)" = 100000

# Nor may a block that has changed its standard, each on a day of its own.
awk -F '"standard": "s"' 'NR == 1 {
  t = "\"t\": {\"replant_within_months\": 1, \"survey_within_months\": 1,"
  sub(/"s":/, t "\"min_stems_per_ha\": 1, \"min_height_m\": 1}, \"s\":")
} NF == 2 {
  printf "%s\"standard\": \"t\", \"earlier_standards\": [{\"standard\": \"s\",", $1
  printf "\"until\": \"%d-%02d-%02d\"}]%s\n", 2021 + NR % 2000, 1 + NR % 11, 1 + NR % 27, $2
  next
} { print }' changing.json > replanted.json

"$PROGRAM" report replanted.json --on 2027-01-07 | cmp - out
