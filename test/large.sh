#!/bin/sh
# Runs millions of sequences through the benchmarks, which fail on a wrong answer. Only an
# optimized build has the real vector instructions, so this makes its own, for each vector width.
set -e
mkdir -p tmp
stet build bench/main.stet -o tmp/large
tmp/large
stet build bench/main.stet --no-avx512 -o tmp/large
tmp/large
stet build bench/totals.stet -o tmp/large
tmp/large
