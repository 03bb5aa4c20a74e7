#!/bin/sh
# Tests the output and exit codes of the built program, $PROGRAM. It runs in an empty folder.
set -eu

# Runs a command, saves what it prints in the files out and err, and checks its exit code.
expect_exit() {
  expected_code=$1
  shift
  code=0
  "$@" > out 2> err || code=$?
  if [ "$code" != "$expected_code" ]; then
    echo "$*: expected exit code $expected_code, but got $code: $(cat err)"
    exit 1
  fi
}

expect_text() {
  grep -qF -- "$2" "$1" || { echo "expected '$2' in $1, but got: $(cat "$1")"; exit 1; }
}

printf 'firm,sales\nAsh,1.50\nBirch,20\nCedar,300\n' > firms.csv
expect_exit 0 "$PROGRAM" init office firms.csv --amount sales

expect_exit 0 "$PROGRAM" sum office all
expect_text out 321.50

expect_exit 1 "$PROGRAM" sum office 'firm != Cedar'
expect_text err refused

expect_exit 2 "$PROGRAM" sum office 'sales > 10'
expect_exit 3 "$PROGRAM" init office firms.csv --amount sales
expect_exit 3 "$PROGRAM" sum missing all

# Only its owner can read the store.
if ls -ld office office/* | grep -v '^....------'; then exit 1; fi

expect_exit 0 "$PROGRAM" --help
expect_text out usage

expect_exit 0 "$PROGRAM" table --help
expect_text out --rest
