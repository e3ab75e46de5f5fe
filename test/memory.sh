#!/bin/sh
set -e

# Five hours' rowing needs no more memory than one. The slack is under a byte for each extra
# reading, and covers the few pages by which any two runs differ.
if ! env time -f %M true 2> /dev/null; then
  echo "it needs GNU time" > "$SKIP_FILE"
  exit 0
fi

mkdir -p tmp

peak_kb() {
  env time -f %M -o tmp/memory.txt tmp/memory "$1" "$2" > /dev/null 2>&1
  cat tmp/memory.txt
}

for bench in load figures; do
  stet build bench/$bench.stet -o tmp/memory
  for size in 1024 32 1; do
    short=$(peak_kb $size 1)
    long=$(peak_kb $size 5)
    echo "$bench, in buffers of $size: $short KB for one hour, and $long KB for five"
    test "$long" -le $((short + 512))
  done
done
