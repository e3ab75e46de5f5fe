#!/bin/sh
set -e

# The demo finds each of its fourteen strokes, and ends on the wheel's count.
mkdir -p tmp
stet build demo/main.stet -o tmp/demo
tmp/demo > tmp/demo.txt
test "$(grep -c ' stroke ' tmp/demo.txt)" = 14
grep -qx 'The wheel turned 184305 counts, and the driver counted 184305.' tmp/demo.txt
