#!/bin/sh
set -e

# The README's example prints just what the README shows. slow/importer.sh runs it in a real
# importer, which takes longer.
block() { awk -v kind="$1" '/^```/ { inside = $0 == "```" kind; next } inside' README.md; }

mkdir -p tmp
block stet | sed 's|^import rowing/|import |' > tmp/readme.stet
stet build tmp/readme.stet -o tmp/readme
tmp/readme > tmp/readme.txt
block text | diff - tmp/readme.txt
