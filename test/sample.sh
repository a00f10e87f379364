#!/bin/sh
# Tests the sample scene at its real size, with and without --svg.
set -eu
. "$(dirname "$0")/helpers.sh"

cp "$sample" plain.scene
run_job plain
expect_text plain.report 'hibiscus: linked by a chain of'
grep mango: plain.report | tail -n 1 > last_mango
expect_text last_mango 'Pieces: 0 at the patch, 0 carried, 1500 in the nest.'
[ "$(echo $(ls plain))" = 'all.ppm period-1.ppm period-2.ppm period-3.ppm' ] \
  || fail "other files were saved: $(ls plain)"

# With --svg, it gains a line for each period and one file, and nothing else changes.
cp "$sample" inked.scene
run_job inked --svg
sed '7d; 15d; 22d' inked.report | expect_report plain
diff -r -x trails.svg plain inked
[ "$(wc -c < inked/trails.svg)" -lt 5000000 ] || fail 'trails.svg has grown to 5 MB'

# These counts are what the program gave. They may only change along with the sample, the way that
# the ants walk or scent spreads, or the rule for what's inked. So may the lines' numbers above,
# since a period has one more line if ants are waiting as it ends.
counts='  Inked pixels: 93491 at 1, 50233 at 3, 22768 at 9, 8330 at 27.'
[ "$(sed -n 7p inked.report)" = "$counts" ] || fail 'the first period has other ink' inked.report
