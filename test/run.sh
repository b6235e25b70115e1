#!/bin/sh
# Tests the output and exit codes of the built program, $PROGRAM. It runs in an empty folder.
set -eu

# Runs a command, saves what it prints in the files out and err, and checks its exit code.
expect_exit() {
  expected_code=$1
  shift
  code=0
  "$@" > out 2> err || code=$?
  if [ "$code" != "$expected_code" ]; then
    echo "$*: expected exit code $expected_code, but got $code: $(cat err)"
    exit 1
  fi
}

expect_text() {
  grep -qF -- "$2" "$1" || { echo "expected '$2' in $1, but got: $(cat "$1")"; exit 1; }
}

examples=$(dirname "$0")/../examples

# The built program's vector code gives the same figures as the tests, which run a lane at a time.
expect_exit 0 "$PROGRAM" "$examples/float.json" "$examples/drift.csv"
expect_text out 'Ballast: 576.70 g'
expect_text out 'at least 530.45 g'
expect_text out 'at most 620.23 g'
expect_text out '228 cycles of 17.34 kJ'

sed 's/"max_cm3": 400/"max_cm3": 250/' "$examples/float.json" > small.json
expect_exit 1 "$PROGRAM" small.json - < "$examples/drift.csv"
expect_text out 'SHORTFALL: 1206 dbar'

sed 's/2.4e-6/1.5e-5/' "$examples/float.json" > soft.json
expect_exit 1 "$PROGRAM" soft.json "$examples/drift.csv"
expect_text out 'Ballast: 328.35 g'
expect_text out 'at most 330.88 g'

sed 's/"park_hours"/"park_dbar": 1000, &/' "$examples/float.json" > parked.json
expect_exit 0 "$PROGRAM" parked.json "$examples/drift.csv"
expect_text out 'Ballast: 576.70 g'
expect_text out 'Parks at 1000 dbar in 4 of 4 profiles.'
expect_text out 'Battery: 223 cycles of'

sed 's/"park_hours"/"deep_every": 4, &/' parked.json > mixed.json
expect_exit 0 "$PROGRAM" mixed.json "$examples/drift.csv"
expect_text out 'Battery: 314 cycles, 79 deep, whichever profiles it meets'

expect_exit 2 "$PROGRAM" missing "$examples/drift.csv"
expect_text err 'no such file or folder'

expect_exit 0 "$PROGRAM" --help
expect_text out usage
