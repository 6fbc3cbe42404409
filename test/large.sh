#!/bin/sh
# Runs millions of sequences through the programs in bench/ and checks/, which fail on a wrong
# answer. Only an optimized build has the real vector instructions, so this makes its own, for each
# width.
set -e
mkdir -p tmp
stet build bench/main.stet -o tmp/large
tmp/large
stet build bench/main.stet --no-avx512 -o tmp/large
tmp/large
stet build bench/totals.stet -o tmp/large
tmp/large
stet build checks/stopping.stet -o tmp/large
tmp/large
for vectors in "" --no-avx512; do
  stet build checks/uneven.stet $vectors -o tmp/large
  tmp/large
done
STET_CORES=1 tmp/large
