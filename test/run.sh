#!/bin/sh
# Tests the output and exit codes of the built program, $PROGRAM. It runs in an empty folder.
set -eu
sample=$(dirname "$0")/../sample

# Runs a command, saves what it prints in the files out and err, and checks its exit code.
expect_exit() {
  expected_code=$1
  shift
  code=0
  "$@" > out 2> err || code=$?
  if [ "$code" != "$expected_code" ]; then
    echo "$*: expected exit code $expected_code, but got $code: $(cat err)"
    exit 1
  fi
}

expect_text() {
  grep -qF -- "$2" "$1" || { echo "expected '$2' in $1, but got: $(cat "$1")"; exit 1; }
}

expect_exit 1 "$PROGRAM" audit "$sample/chart.csv"
expect_text out '2 reversals and 2 gaps'

expect_exit 0 "$PROGRAM" pay "$sample/chart.csv" "$sample/deliveries.csv" --terms "$sample/terms.csv"
expect_text out '1699.99  1889.36'

expect_exit 0 "$PROGRAM" carry "$sample/chart.csv" "$sample/deliveries.csv" "$sample/dues.csv" \
  --terms "$sample/terms.csv" --to 2027-01-01
expect_text out '2026-12-28,Asha Patil,Advance,290.48'

expect_exit 2 "$PROGRAM" audit missing
expect_text err 'no such file or folder'

expect_exit 0 "$PROGRAM" --help
expect_text out usage
