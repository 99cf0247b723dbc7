#!/bin/sh
# Tests the output and exit codes of the built program, $PROGRAM. It runs in an empty folder.
set -eu

# Runs a command, saves what it prints in the files out and err, and checks its exit code.
expect_exit() {
  expected_code=$1
  shift
  code=0
  "$@" > out 2> err || code=$?
  if [ "$code" != "$expected_code" ]; then
    echo "$*: expected exit code $expected_code, but got $code: $(cat err)"
    exit 1
  fi
}

expect_text() {
  grep -qF -- "$2" "$1" || { echo "expected '$2' in $1, but got: $(cat "$1")"; exit 1; }
}

example=$(dirname "$0")/../examples/los-robles.json

expect_exit 0 "$PROGRAM" report "$example" --on 2027-01-07
expect_text out 'Alto  replant by 2026-03-10'
expect_text out 'Cerro  would make an opening of 66.5 ha, held by Alto, Bajo, Ñirre'

expect_exit 0 "$PROGRAM" check "$example" Estero --on 2027-01-07
expect_text out 'Estero may be felled'
expect_exit 1 "$PROGRAM" check "$example" Estero Loma --on 2027-01-07
expect_text err 'opening of 71.75 ha'

# With no date, it has to be allowed to read the machine's time zone.
expect_exit 0 "$PROGRAM" report - < "$example"
expect_text out 'Standing on '

expect_exit 2 "$PROGRAM" report missing
expect_text err 'no such file or folder'

# A report that's cut short mustn't pass for a whole one. Not every system has this device.
if [ -c /dev/full ]; then
  report_to_full_disk() { "$PROGRAM" report "$example" --on 2027-01-07 > /dev/full; }
  expect_exit 3 report_to_full_disk
  expect_text err 'the output is incomplete'
fi

expect_exit 0 "$PROGRAM" --help
expect_text out usage
