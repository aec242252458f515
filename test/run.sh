#!/bin/sh
# Tests the output and exit codes of the built program, $PROGRAM. It runs in an empty folder.
set -eu

# Runs a command, saves what it prints in the files out and err, and checks its exit code.
expect_exit() {
  expected_code=$1
  shift
  code=0
  "$@" > out 2> err || code=$?
  if [ "$code" != "$expected_code" ]; then
    echo "$*: expected exit code $expected_code, but got $code: $(cat err)"
    exit 1
  fi
}

expect_text() {
  grep -qF -- "$2" "$1" || { echo "expected '$2' in $1, but got: $(cat "$1")"; exit 1; }
}

expect_exit 0 "$PROGRAM" map
expect_text out '. series   o quadrature   # asymptotic'

expect_exit 0 "$PROGRAM" seams
expect_text out 'All are within the stated relative error of 1e-12.'
[ "$(grep -cE ' (below|above) ' out)" -eq 16 ]

expect_exit 0 "$PROGRAM" time
for name in series quadrature asymptotic combined; do
  grep -qE "^$name +[0-9]+( +[1-9][0-9]*\.[0-9] ns){2}$" out || { cat out; exit 1; }
done

expect_exit 0 "$PROGRAM"
expect_text out 'Branch map'
expect_text out 'Relative error along each seam'
expect_text out 'Median time per call'

expect_exit 0 "$PROGRAM" --help
expect_text out usage
