#!/bin/sh
set -e

# An hour's rowing has to pass in seconds, with every count and every stroke accounted for. The mode
# changes four times in each of its three pieces: to timing, to counting, to timing and to stopped.
mkdir -p tmp
stet build demo/hour.stet -o tmp/hour
timeout 20 tmp/hour > tmp/hour.txt
diff - tmp/hour.txt <<END
samples: 99999468 in 3600.0 s
counts: 15916233 of 15916233
strokes: 1383 of 1383
illegal steps: 0
changes of mode: 12
worst speed error: 4.9%
END
