#!/bin/sh
# Tests the output and exit codes of the built program, $PROGRAM. It runs in an empty folder.
set -eu

# Runs a command, saves what it prints in the files out and err, and checks its exit code.
expect_exit() {
  expected_code=$1
  shift
  code=0
  "$@" > out 2> err || code=$?
  if [ "$code" != "$expected_code" ]; then
    echo "$*: expected exit code $expected_code, but got $code: $(cat err)"
    exit 1
  fi
}

expect_text() {
  grep -qF -- "$2" "$1" || { echo "expected '$2' in $1, but got: $(cat "$1")"; exit 1; }
}

examples=$(dirname "$0")/../examples

# These two are the examples in README.md.
expect_exit 0 "$PROGRAM" "$examples/marks.asc" "$examples/population.asc" --corners 12
expect_text out '"published":"new","old":{"needlessly_warned":33640},"new":{"needlessly_warned":9364}'
expect_text err 'Published the new outline: 2 polygons, 16 corners'

expect_exit 0 "$PROGRAM" "$examples/marks.asc" "$examples/population.asc" \
  --corners 20 --total 20 --decimals 4
expect_text out '"published":"new","old":{"needlessly_warned":33640},"new":{"needlessly_warned":5011}'
expect_text err 'Published the new outline: 2 polygons, 20 corners'

# Six corners are too few to follow this bay, and the new outline warns more people than the old.
expect_exit 0 "$PROGRAM" "$examples/marks.asc" "$examples/population.asc" --corners 6
expect_text out '"published":"old","old":{"needlessly_warned":34442},"new":{"needlessly_warned":35844}'

expect_exit 2 "$PROGRAM" missing "$examples/population.asc" --corners 12
expect_text err 'no such file or folder'

expect_exit 0 "$PROGRAM" --help
expect_text out usage
expect_text out '--total N'
expect_text out '--polygons N'
expect_text out '--decimals N'
