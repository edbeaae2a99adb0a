#!/bin/sh
# Tests the output and exit codes of the built program, $PROGRAM. It runs in an empty folder.
set -eu

# Runs a command, saves what it prints in the files out and err, and checks its exit code.
expect_exit() {
  expected_code=$1
  shift
  code=0
  "$@" > out 2> err || code=$?
  if [ "$code" != "$expected_code" ]; then
    echo "$*: expected exit code $expected_code, but got $code: $(cat err)"
    exit 1
  fi
}

expect_text() {
  grep -qF -- "$2" "$1" || { echo "expected '$2' in $1, but got: $(cat "$1")"; exit 1; }
}

printf '0.1\n0.2\n0.3\n' > in
expect_exit 0 "$PROGRAM" in 0.6000000000000001 0.6
expect_text out 'A and B are 1 ulp apart.'

# The limits let it read a later run's file, by any path.
mkdir more
cp in "more/a b"
expect_exit 0 "$PROGRAM" - -inf none "more/a b" none 0.6 "$PWD/in" -nan 0.6 < in
expect_text out 'B, over 2 runs: 3 schemes match'

expect_exit 2 "$PROGRAM" missing 1 2
expect_text err 'no such file or folder'

expect_exit 0 "$PROGRAM" --help
expect_text out usage

# README.md's first example.
printf '1e8 1.1\n0.3 0.7\n-1e8 1.1\n0.1 0.9\n' > dot
expect_exit 0 "$PROGRAM" - 0.29999999344348910 0.29999999946286610 --top 2 < dot
expect_text out 'Replay of sequential (the first match, only as an example)'
expect_text out '  sequential+fma  pairwise-blocked+fma'

# README.md's example of matches by luck, with an x87 total, and threads' totals in two orders.
for n in 100 500 1000 3000; do
  seq $n | awk '{ printf "%.17g\n", ($1 % 7 - 3) / $1 }' > n$n
done
expect_exit 0 "$PROGRAM" n1000 -1.9409740360823431 -1.9409740360823422 \
  n3000 -1.9453055854996395 -1.9453055854996384 n500 -1.9489719820954186 none \
  n100 -1.9647681956063574 none n1000 none -1.9409740360823424
expect_text out '    2  3,000       29    12        5     5  n3000'
expect_text out 'A, over 4 runs: no scheme matches every run.'
expect_text out 'Runs 1 and 5 have the same inputs and different results'
