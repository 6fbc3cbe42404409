#!/bin/sh
# Checks that each kind of pass agrees with a plain loop on large inputs, and that they and a walk
# peak within 20 MB of a run that only makes the same keys and their plan.
set -e
mkdir -p tmp
stet build bench/hashing.stet -o tmp/memory

measure() {
  output=$(tmp/memory "$1" "$2")
  echo "$1 $2: $output"
  set -- $output
  digest=$1 peak=$2
}

for keys in lopsided usual; do
  measure $keys plain
  expected=$digest
  measure $keys plan_only
  limit=$((peak + 20))
  measure $keys walk
  [ "$peak" -lt $limit ]
  for way in pass pass_until search; do
    measure $keys $way
    [ "$peak" -lt $limit ]
    [ "$digest" = "$expected" ]
  done
done
