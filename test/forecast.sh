#!/bin/sh
# Forecasts the demo's import of 24 MiB from smaller ones, and then runs it to see if that was right.
set -eu
. "$(dirname "$0")/helpers.sh"
export PYTHON="$python"
importer="$tests/../demo/import.sh"
for size in 1 2 4 8 24; do truncate -s ${size}M $size.pbf; done

measure 0 -e 4.pbf -e 1.pbf -e 2.pbf -- "$importer"
expect_exit 4 "$PROGRAM" forecast -t trials.json --full-size 24M
expect_text out 'No forecast: trials finished at 3 distinct sizes'

measure 2 -e 8.pbf -- cat
expect_text err 'another importer'

measure 0 -e 8.pbf -- "$importer"
expect_exit 0 "$PROGRAM" forecast -t trials.json --full-size 24M --memory 1G
expect_exit 1 "$PROGRAM" forecast -t trials.json --full-size 24M --memory 400M
expect_text out '^nodes.py +linear'
expect_text out '^ways.py +quadratic'
expect_text out '^database.py +constant'
expect_text out '^Dominant stage: +ways.py$'
expect_text out '^Seen together: +database.py .* ways.py$'
range=$(sed -n 's/^Predicted peak: *\([0-9]*\) MiB to \([0-9]*\) MiB$/\1 \2/p' out)

echo "Setting the smallest trial aside leaves three sizes, and the file as it was."
cp trials.json before.json
expect_exit 4 "$PROGRAM" forecast -t trials.json --full-size 24M --from-size 2M
expect_text out '^Set aside: 1 trial smaller than 2.00 MiB$'
cmp before.json trials.json

echo "The full import's peak is within the range that was predicted, in MiB: $range."
measure 0 -e 24.pbf -- "$importer"
expect_peak "${range% *}" "${range#* }" 24.pbf

echo "A script's growth isn't hidden behind a larger one that has the same name."
mkdir flat steep
echo 'import time; held = b"x" * (100 << 20); time.sleep(0.3)' > flat/main.py
cp "$(dirname "$importer")/ways.py" steep/main.py
rm trials.json
measure 0 -e 1.pbf -e 2.pbf -e 4.pbf -e 8.pbf -- \
  sh -c "cd flat; $python main.py; cd ../steep; $python main.py ../\$0"
expect_exit 1 "$PROGRAM" forecast -t trials.json --full-size 500M --memory 1G
expect_text out '^Dominant stage: +/.*/steep/main.py$'
