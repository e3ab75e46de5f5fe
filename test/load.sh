#!/bin/sh
set -e

# Tests run vector code a lane at a time, so this checks the real instructions. However an hour's
# samples are given, the readings and the strokes have to have the same digest. It was recorded from
# this driver, so it shows that they've changed, and not that they're right.
mkdir -p tmp
for flags in '' --no-avx512; do
  stet build bench/load.stet $flags -o tmp/load
  for size in 1024 100 32 1; do
    timeout 20 tmp/load $size 1 > tmp/load.txt
    diff - tmp/load.txt <<END
counts: 15916233 of 15916233 in 3599.980848s
strokes: 1383
readings: 331047, with the digest fdf0f109a8d486cd
END
  done
done
