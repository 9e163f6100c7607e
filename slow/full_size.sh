#!/bin/sh
# Measures two importers that were once undercounted, at the sizes where that was seen.
# It needs the machine to itself. Run it in an empty folder, with the built program's path in PROGRAM.
set -eu
. "$(dirname "$0")/../test/helpers.sh"
for size in 1 2 3 4 8 16 32; do truncate -s ${size}M $size.pbf; done

echo "An index counts in full while workers come and go."
measure 0 -e 4.pbf -e 8.pbf -e 16.pbf -e 32.pbf -- "$python" "$tests/batch.py"
for size in 4 8 16 32; do expect_peak $((29 * size)) $((35 * size)) $size.pbf; done
measure 0 -e 32.pbf --ceiling 700M -- "$python" "$tests/batch.py"
expect_text out 'stopped at the ceiling'

echo "So does a cache that each run overwrites."
rm trials.json
CACHE=$(mktemp /dev/shm/mapfit.XXXXXX)
export CACHE
trap 'rm -f "$CACHE"' EXIT
measure 0 -e 1.pbf -e 2.pbf -e 3.pbf -e 4.pbf -- "$python" "$tests/cache.py"
for size in 1 2 3 4; do expect_peak $((45 * size + 7)) $((55 * size + 7)) $size.pbf; done
expect_exit 1 "$PROGRAM" forecast -t trials.json --full-size 40M --memory 512M
measure 0 -e 4.pbf -- "$python" "$tests/cache.py"
expect_peak 187 227 4.pbf
