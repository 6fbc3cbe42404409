#!/bin/sh
# Checks the peak memory of plans for very uneven keys, each in a process of its own.
set -e
mkdir -p tmp
stet build checks/planning.stet -o tmp/planning
tmp/planning one_giant
tmp/planning four_giants
for seed in $(seq 200); do
  tmp/planning "$seed"
done
