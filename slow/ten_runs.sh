#!/bin/sh
# Weighs ten dot products of a million terms, and checks that this takes about as long as running
# them one by one. It's too slow for the gate. Run it as `slow/ten_runs.sh PROGRAM`.
set -eu

program=$(realpath "$1")
folder=$(mktemp -d)
trap 'rm -r "$folder"' EXIT
cd "$folder"

# A adds sequentially, and B in four lanes.
for run in 1 2 3 4 5 6 7 8 9 10; do
  awk -v run="$run" 'BEGIN {
    srand(run)
    for (i = 0; i < 1000000; i++) {
      x = rand() - 0.5; y = rand() - 0.5
      printf "%.17g %.17g\n", x, y > ("run" run)
      total += x * y; lane[i % 4] += x * y
    }
    printf "run%d %.17g %.17g\n", run, total, (lane[0] + lane[2]) + (lane[1] + lane[3])
  }'
done > triples

start=$(date +%s)
while read -r file a b; do "$program" "$file" "$a" "$b" > out; done < triples
middle=$(date +%s)
"$program" $(cat triples) > out
apart=$((middle - start))
together=$(($(date +%s) - middle))

echo "one by one: $apart s, together: $together s"
grep -qF 'Replay of sequential on run 1' out
grep -qF 'Replay of lanes4-halves-scalar on run 1' out
[ $((2 * together)) -le $((3 * apart)) ]
