#!/bin/sh
# Tests how the ants cope with walls in scenes of real size.
set -eu
. "$(dirname "$0")/helpers.sh"

# Takes a job's name, where the first wall ends, and the scene's other lines. The second wall has a
# gap at the top.
try_walls() {
  name=$1
  first_end=$2
  shift 2
  {
    printf '%s\n' 'size 300 200' 'nest 40 100 6' "$@"
    seq -f 'stone 100 %g 8' 0 10 "$first_end"
    seq -f 'stone 180 %g 8' 40 10 200
  } > "$name.scene"
  run_job "$name"
}

# The ants get through an S-bend.
for seed in 1 2 3; do
  bend=bend-$seed
  try_walls $bend 160 'patch oak 260 100 10 20000' 'period day 10000' "seed $seed"
  [ "$(periods_linked $bend oak)" = 1 ] || fail "$bend: oak has no trail" $bend.report
  [ "$(in_nest $bend oak)" -ge 1000 ] || fail "$bend: too few pieces are home" $bend.report
done

try_walls stripped 160 'ants 1000' 'strong 500' 'patch oak 260 100 10 50' 'period day 15000'
expect_report stripped <<REPORT
Period 1, day (steps 0 to 14999, #ffa62b)
  oak: not linked. Pieces: 0 at the patch, 0 carried, 50 in the nest.
REPORT

# Nothing gets through a wall with no gap.
try_walls closed 200 'ants 1000' 'patch oak 260 100 10 10' 'period day 5000'
expect_report closed <<REPORT
Period 1, day (steps 0 to 4999, #ffa62b)
  oak: not linked. Pieces: 10 at the patch, 0 carried, 0 in the nest.
REPORT
