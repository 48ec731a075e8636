#!/bin/sh
# Checks that optimized builds read frames with sets, and buttons that are let go, as a dev build
# does, with and without AVX-512.
set -eu

mkdir -p tmp
stet build bench/recovery.stet --dev -o tmp/test-recovery
expected=$(tmp/test-recovery 20)
for flags in '' --no-avx512; do
  stet build bench/recovery.stet $flags -o tmp/test-recovery
  totals=$(tmp/test-recovery 20)
  if [ "$totals" != "$expected" ]; then
    echo "built with '$flags', it printed: $totals" >&2
    exit 1
  fi
done
