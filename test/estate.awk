# Functions that print an estate's file, for the scripts beside this one. A script calls `rules`,
# then `start_list` ahead of each list's entries, and last `finish`.

function standard(name, replant_months) {
  return "\"" name "\": {\"replant_within_months\": " replant_months \
    ", \"survey_within_months\": 12, \"min_stems_per_ha\": 900, \"min_height_m\": 1.5}"
}

function rules(limit) {
  printf "{\"opening_limit_ha\": %d,\n", limit
  printf "\"standards\": {%s, %s},\n", standard("radiata", 24), standard("hasty", 1)
  print "\"growth\": {\"radiata\": {\"planting_after_months\": 6, \"regrowth_months\": 36,"
  print "\"felling_age_months\": 264}}"
}

function start_list(name) {
  printf "%s, \"%s\": [\n", list_end, name
  list_end = "]"
  separator = ""
}

function finish() { print "]}" }

function entry(fields) {
  print separator "{" fields "}"
  separator = ","
}

function date(year, month, day) { return sprintf("\"%04d-%02d-%02d\"", year, month, day) }

# The neighbors' names have spaces between them. `more` is any other fields, each after a comma.
function block(name, area, standard_name, neighbors, more,    names, count, at, list) {
  count = split(neighbors, names)
  for (at = 1; at <= count; at++) list = list (at > 1 ? ", " : "") "\"" names[at] "\""
  entry("\"name\": \"" name "\", \"area_ha\": " area ", \"standard\": \"" standard_name \
    "\", \"neighbors\": [" list "]" more)
}

# Block number i of a grid. It borders the one a row above, and the one before it in its row. If
# `rows_join`, a row's first block borders the last of the row above too. `planted` may be "".
function grid_block(i, width, rows_join, area, planted,    before, above) {
  if (i % width > 0 || (rows_join && i > 0)) before = "b" (i - 1)
  if (i >= width) above = "b" (i - width)
  block("b" i, area, "radiata", before " " above, planted ? ", \"planted\": " planted : "")
}

function event(day, name, kind) {
  entry("\"date\": " day ", \"block\": \"" name "\", \"event\": \"" kind "\"")
}
