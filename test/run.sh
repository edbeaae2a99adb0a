#!/bin/sh
# Tests the output and exit codes of the built program, $PROGRAM. It runs in an empty folder.
set -eu

# Runs a command, saves what it prints in the files out and err, and checks its exit code.
expect_exit() {
  expected_code=$1
  shift
  code=0
  "$@" > out 2> err || code=$?
  if [ "$code" != "$expected_code" ]; then
    echo "$*: expected exit code $expected_code, but got $code: $(cat err)"
    exit 1
  fi
}

expect_text() {
  grep -qF -- "$2" "$1" || { echo "expected '$2' in $1, but got: $(cat "$1")"; exit 1; }
}

printf '0.1\n0.2\n0.3\n' > in
expect_exit 0 "$PROGRAM" in 0.6000000000000001 0.6
expect_text out 'A and B are 1 ulp apart.'

# The limits let it read a later run's file, by any path.
mkdir more
cp in "more/a b"
expect_exit 0 "$PROGRAM" - -inf none "more/a b" none 0.6 "$PWD/in" -nan 0.6 < in
expect_text out 'B, over 2 runs: 3 schemes match'

expect_exit 2 "$PROGRAM" missing 1 2
expect_text err 'no such file or folder'

expect_exit 0 "$PROGRAM" --help
expect_text out usage
