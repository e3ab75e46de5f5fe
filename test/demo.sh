#!/bin/sh
set -e

# The demo finds each of its sixteen strokes, and ends on the wheel's count.
mkdir -p tmp
stet build demo/main.stet -o tmp/demo
tmp/demo > tmp/demo.txt
test "$(grep -c ' stroke ' tmp/demo.txt)" = 16
grep -qx 'The wheel turned 205188 counts, and the driver counted 205188.' tmp/demo.txt

# It shows a summary of each, the factor that they measured, a split and the totals.
test "$(grep -c ' summary ' tmp/demo.txt)" = 16
grep -q 'summary 13: 9.0 m in 1.35 s, 75.4 s for 500 m, 817 W, drag factor 131 (measured)$' tmp/demo.txt
grep -q 'split 1: 100.0 m in 33.62 s, 168.1 s for 500 m, 74 W$' tmp/demo.txt
grep -qx "In all, that's 108.4 m in 34.85 s, 160.8 s for 500 m, 84 W." tmp/demo.txt

# The last summary comes from finishing, as soon as the last pull is over.
grep -q '^ 35.30 s  finished with summary 16: 8.7 m in 1.27 s, 73.4 s for 500 m, 885 W,' tmp/demo.txt
