#!/bin/sh
# Tests how the ants cope with walls in scenes of real size. It runs in an empty folder.
set -eu

fail() { echo "$1"; cat report; exit 1; }

# Takes where the first wall ends, and the scene's other lines. The second wall has a gap at the top.
try_walls() {
  first_end=$1
  shift
  {
    printf '%s\n' 'size 300 200' 'nest 40 100 6' "$@"
    seq -f 'stone 100 %g 8' 0 10 "$first_end"
    seq -f 'stone 180 %g 8' 40 10 200
  } > scene
  "$PROGRAM" scene pictures > report
}

# The ants get through an S-bend.
for seed in 1 2 3; do
  try_walls 160 'patch oak 260 100 10 20000' 'period day 10000' "seed $seed"
  in_nest=$(sed -n 's/^  oak: linked.* \([0-9]*\) in the nest.*/\1/p' report)
  [ "${in_nest:-0}" -ge 1000 ] || fail "oak has no trail or too few pieces home, with seed $seed"
done

try_walls 160 'ants 1000' 'strong 500' 'patch oak 260 100 10 50' 'period day 15000'
diff - report <<REPORT
Period 1, day (steps 0 to 14999, #ffa62b)
  oak: not linked. Pieces: 0 at the patch, 0 carried, 50 in the nest.
REPORT

# Nothing gets through a wall with no gap.
try_walls 200 'ants 1000' 'patch oak 260 100 10 10' 'period day 5000'
diff - report <<REPORT
Period 1, day (steps 0 to 4999, #ffa62b)
  oak: not linked. Pieces: 10 at the patch, 0 carried, 0 in the nest.
REPORT
