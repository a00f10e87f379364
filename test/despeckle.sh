#!/bin/sh
# Tests despeckle at real sizes.
set -eu
. "$(dirname "$0")/helpers.sh"

# In the sample's first period, cleaning changes just the counts and trails.svg.
awk '!/^period/ || !periods++' "$sample" > plain.scene
run_job plain
{ cat plain.scene; echo 'despeckle 12'; } > cleaned.scene
run_job cleaned --svg
diff -r -x trails.svg plain cleaned

# These counts are what the program gave. They may only change along with those in sample.sh, or
# with the rules for specks and pinholes.
expect_report cleaned <<REPORT
$(cat plain.report)
  Inked pixels: 92985 at 1, 49913 at 3, 22427 at 9, 8092 at 27.
REPORT

# With the largest limit, a picture that's one pixel across is still cleaned up to its border.
for size in '65535 1' '1 65535' '1 1'; do
  thin=$(echo "$size" | tr ' ' x)
  printf '%s\n' "size $size" 'nest 0 0 1' 'period all 600' 'tones 1' 'despeckle 1000' > $thin.scene
  run_job $thin --svg
  expect_report $thin <<REPORT
Period 1, all (steps 0 to 599, #ffa62b)
  Inked pixels: 0 at 1.
REPORT
done
