#!/bin/sh
set -e

# The demo finds each of its fourteen strokes, and ends on the wheel's count.
mkdir -p tmp
stet build demo/main.stet -o tmp/demo
tmp/demo > tmp/demo.txt
test "$(grep -c ' stroke ' tmp/demo.txt)" = 14
grep -qx 'The wheel turned 184305 counts, and the driver counted 184305.' tmp/demo.txt

# It shows a summary of each, the factor that they measured, a split and the totals.
test "$(grep -c ' summary ' tmp/demo.txt)" = 14
grep -q 'summary 13: 9.0 m in 1.35 s, 75.4 s for 500 m, 817 W, drag factor 131 (measured)$' tmp/demo.txt
grep -q 'split 1: 100.0 m in 34.10 s, 170.5 s for 500 m, 71 W$' tmp/demo.txt
grep -qx "In all, that's 111.1 m in 37.34 s, 168.0 s for 500 m, 74 W." tmp/demo.txt
