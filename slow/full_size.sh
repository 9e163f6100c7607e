#!/bin/sh
# Measures two importers that were once undercounted, at the sizes where that was seen.
# It needs the machine to itself. Run it in an empty folder, with the built program's path in PROGRAM.
set -eu
tests="$(dirname "$0")/../test"
. "$tests/helpers.sh"
for size in 1 2 3 4 8 16 32; do truncate -s ${size}M $size.pbf; done

# import_with SCRIPT OPTION...
import_with() {
  script=$1
  shift
  expect_exit 0 "$PROGRAM" measure -t trials.json "$@" -- "$python" "$tests/$script" '{extract}'
}

echo "An index counts in full while workers come and go."
import_with batch.py -e 4.pbf -e 8.pbf -e 16.pbf -e 32.pbf
for size in 4 8 16 32; do expect_trial $size.pbf $((32 * size)); done
import_with batch.py -e 32.pbf --ceiling 700M
expect_text out 'stopped at the ceiling'

echo "So does a cache that each run overwrites."
rm trials.json
CACHE=$(mktemp /dev/shm/mapfit.XXXXXX)
export CACHE
trap 'rm -f "$CACHE"' EXIT
import_with cache.py -e 1.pbf -e 2.pbf -e 3.pbf -e 4.pbf
for size in 1 2 3 4; do expect_trial $size.pbf $((50 * size + 7)); done
expect_exit 1 "$PROGRAM" forecast -t trials.json --full-size 40M --memory 512M
import_with cache.py -e 4.pbf
expect_trial 4.pbf 207
