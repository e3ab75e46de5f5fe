#!/bin/sh
set -e

# With a monitor, an hour's rowing still passes in seconds. However its samples are given, the
# figures are the same, and the summaries add up to the totals.
mkdir -p tmp
stet build bench/figures.stet -o tmp/figures
for size in 1024 100 32 1; do
  timeout 20 tmp/figures $size 1 > tmp/figures.txt
  diff - tmp/figures.txt <<END
1383 strokes: 13938.2935 m in 3287.274408s
1383 summaries: 13938.2935 m in 3287.274408s
27 splits: 13500.0000 m in 3220.639973s
END
done
