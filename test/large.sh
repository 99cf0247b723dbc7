#!/bin/sh
# Runs `report` and `check` on 200,000 blocks of one hectare. Half of them burn in one long strip,
# and each of the others borders it, so walking the burn for each neighbor would take far too long.
set -eu

writer=$(cat "$(dirname "$0")/estate.awk")

# Takes how many years have rules of their own, from the year 0, and whether each block changes its
# standard after the fires.
estate() {
  awk -v years="$1" -v changes_standard="$2" "$writer"'
  function hectare(name, neighbor,    until) {
    if (changes_standard) {
      changes++
      until = date(2021 + changes % 2000, 1 + changes % 11, 1 + changes % 27)
      block(name, 1, "hasty", neighbor,
        ", \"earlier_standards\": [{\"standard\": \"radiata\", \"until\": " until "}]")
    } else {
      block(name, 1, "radiata", neighbor)
    }
  }
  BEGIN {
    count = 100000
    rules(count + 1)
    start_list("earlier_rules")
    for (i = 0; i < years; i++) {
      entry("\"until\": " date(i, 12, 31) ", \"opening_limit_ha\": " (i + 1) \
        ", \"standards\": {" standard("radiata", i == 2020 ? 12 : 36) "}")
    }
    start_list("blocks")
    for (i = 0; i < count; i++) {
      hectare("strip" i, "strip" (i + 1) % count)
      hectare("side" i, "strip" i)
    }
    start_list("history")
    for (i = 0; i < count; i++) event(date(2020, 1, 1 + i % 31), "strip" i, "fire")
    finish()
  }' > estate.json
}

estate 0 0
"$PROGRAM" report estate.json --on 2027-01-07 > out
test "$(grep -c 'would make an opening of 100001 ha$' out)" = 100000
test "$(grep -c 'replant by 2022-01-' out)" = 100000

"$PROGRAM" report estate.json --on 2027-01-07 --json > out
test "$(grep -c '"opening_ha": 100001.0000' out)" = 100000

code=0
"$PROGRAM" check estate.json side0 side50000 --on 2027-01-07 2> err || code=$?
test "$code" = 1
grep -q 'with strip50000 it would make an opening of 100002 ha' err

# Every fire is still to come on this day, and has to be tried.
"$PROGRAM" check estate.json side0 --on 2019-12-31 > out
grep -q '^  1 ha  side0$' out

# With 5,000 earlier rules, no block may get its own copy of them.
estate 5000 0
"$PROGRAM" report estate.json --on 2027-01-07 > out
grep -q 'limited to 2028 ha' out
test "$(grep -c 'replant by 2021-01-' out)" = 100000

# Nor may a block that has changed its standard, each on a day of its own.
estate 5000 1
"$PROGRAM" report estate.json --on 2027-01-07 | cmp - out
