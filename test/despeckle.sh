#!/bin/sh
# Tests despeckle in the built program, $PROGRAM, at real sizes. It runs in an empty folder.
set -eu

# In the sample's first period, cleaning changes just the counts and trails.svg.
awk '!/^period/ || !periods++' "$(dirname "$0")/../scenes/puddle.txt" > scene
"$PROGRAM" scene plain > expected
echo '  Inked pixels: 92985 at 1, 49913 at 3, 22427 at 9, 8092 at 27.' >> expected
echo 'despeckle 12' >> scene
"$PROGRAM" scene cleaned --svg > out
diff expected out
diff -r -x trails.svg plain cleaned

# With the largest limit, a picture that's one pixel across is still cleaned up to its border.
for size in '65535 1' '1 65535' '1 1'; do
  printf '%s\n' "size $size" 'nest 0 0 1' 'period all 600' 'tones 1' 'despeckle 1000' > scene
  "$PROGRAM" scene thin --svg > out
  diff - out <<REPORT
Period 1, all (steps 0 to 599, #ffa62b)
  Inked pixels: 0 at 1.
REPORT
done
