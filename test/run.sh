#!/bin/sh
# Tests the output and exit codes of the built program, $PROGRAM. It runs in an empty folder.
set -eu

# Runs a command, saves what it prints in the files out and err, and checks its exit code.
expect_exit() {
  expected_code=$1
  shift
  code=0
  "$@" > out 2> err || code=$?
  if [ "$code" != "$expected_code" ]; then
    echo "$*: expected exit code $expected_code, but got $code: $(cat err)"
    exit 1
  fi
}

expect_text() {
  grep -qF -- "$2" "$1" || { echo "expected '$2' in $1, but got: $(cat "$1")"; exit 1; }
}

printf '0 grid 1 brake\n1 brake 2\n' > bits
printf '0,A,0\n10,A,3\n15,A,2\n30,A,0\n' > log
expect_exit 0 "$PROGRAM" bits log
expect_text out 'grid          5  25.0%'

expect_exit 1 "$PROGRAM" bits log log
expect_text err 'log:1: this turbine already has a later record'

expect_exit 2 "$PROGRAM" bits missing
expect_text err 'no such file or folder'

expect_exit 0 "$PROGRAM" --help
expect_text out usage
