#!/bin/sh
# Checks that a pass over large inputs agrees with a plain loop, and that it and a walk peak within
# 20 MB of a run that only makes the same keys and their plan.
set -e
mkdir -p tmp
stet build bench/hashing.stet -o tmp/memory

measure() {
  output=$(tmp/memory "$1" "$2")
  echo "$1 $2: $output"
  set -- $output
  digest=$1 peak=$2
}

for keys in lopsided usual; do
  measure $keys plain
  expected=$digest
  measure $keys plan_only
  limit=$((peak + 20))
  measure $keys walk
  [ "$peak" -lt $limit ]
  measure $keys pass
  [ "$peak" -lt $limit ]
  [ "$digest" = "$expected" ]
done
