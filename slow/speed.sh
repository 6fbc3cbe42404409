#!/bin/sh
# Checks that on one core, hashing by a pass takes well under the time that it takes by hand. Run it
# from the project's top, on an idle machine with 4 GB to spare.
set -e
mkdir -p tmp
stet build bench/hashing.stet -o tmp/speed
for keys in usual lopsided; do
  by_hand=$(STET_CORES=1 tmp/speed $keys by_hand | cut -d' ' -f3)
  for way in pass pass_until search; do
    pass=$(STET_CORES=1 tmp/speed $keys $way | cut -d' ' -f3)
    echo "$keys: $pass ms by $way, $by_hand ms by hand"
    [ $((pass * 10)) -le $((by_hand * 6)) ]
    [ "$pass" -gt 0 ]
  done
done
