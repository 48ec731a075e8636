#!/bin/sh
# Runs the whole benchmark through optimized builds, with and without AVX-512, since other tests run
# vector code a lane at a time. The totals are the ones that tests/plain/ gives.
set -eu

expected='12614700 frames read, move numbers adding up to 13937442
105125 near misses, in 5167780 letters'

mkdir -p tmp
for flags in '' --no-avx512; do
  stet build bench/replay.stet $flags -o tmp/test-replay
  totals=$(tmp/test-replay 500)
  if [ "$totals" != "$expected" ]; then
    echo "built with '$flags', it printed: $totals" >&2
    exit 1
  fi
done
