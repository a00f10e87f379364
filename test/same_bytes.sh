#!/bin/sh
# Tests that a few scenes keep the very bytes of their reports, pictures and layers.
#
# These reports and checksums are what the program gave, and no rule says that they're right.
# They're here to catch a change that nobody meant, so tidying the code or making it faster must not
# move them. Replace one only in a commit that means to change how the ants walk, how scent spreads,
# or how something is worded, painted or inked. Look at the new pictures first, and say so in the
# commit.
set -eu
. "$(dirname "$0")/helpers.sh"

# Takes a checksum with its count of bytes, and then the files.
expect_checksum() {
  expected=$1
  shift
  actual=$(cat "$@" | cksum)
  [ "$actual" = "$expected" ] || fail "$*: expected the checksum $expected, but got $actual"
}

# This has no stones or water, so a change to those, or to how ants get around them, must not move
# it.
cat > open.scene <<SCENE
size 200 120
ants 1000
nest 40 60 5
patch oak 170 20 8 900
patch ash 150 119 6 20000
period dawn 900
period noon 900
despeckle 4
SCENE
run_job open --svg
expect_checksum '3345037482 382596' open.report open/period-?.ppm open/all.ppm open/trails.svg

# Stones and puddles overlap, the water comes and goes within periods, and the ink is cleaned.
cat > flood.scene <<SCENE
size 200 120
ants 1500
seed 4
nest 30 60 5
patch oak 175 30 8 9000
patch fig 150 105 6 400
stone 80 25 10
stone 92 32 7
puddle 105 70 18 from 700 to 1500
puddle 120 85 14 from 900 to 1900
tones 2 8
despeckle 6
period dry 700
period flood 701
period after 803
SCENE
run_job flood --svg
expect_report flood <<REPORT
Period 1, dry (steps 0 to 699, #ffa62b)
  oak: linked by a chain of 158 pixels. Pieces: 8057 at the patch, 387 carried, 556 in the nest.
  fig: linked by a chain of 151 pixels. Pieces: 88 at the patch, 98 carried, 214 in the nest.
  Inked pixels: 5327 at 2, 2091 at 8.
Period 2, flood (steps 700 to 1400, #2ec4f0)
  oak: linked by a chain of 158 pixels. Pieces: 6498 at the patch, 461 carried, 2041 in the nest.
  fig: linked by a chain of 153 pixels. Pieces: 0 at the patch, 17 carried, 383 in the nest.
  Waiting for the water to dry: 349 ants.
  Inked pixels: 6133 at 2, 2961 at 8.
Period 3, after (steps 1401 to 2203, #ff4f9a)
  oak: linked by a chain of 158 pixels. Pieces: 4067 at the patch, 430 carried, 4503 in the nest.
  fig: linked by a chain of 151 pixels. Pieces: 0 at the patch, 0 carried, 400 in the nest.
  Inked pixels: 6172 at 2, 2858 at 8.
REPORT
expect_checksum '2512765133 408572' flood/all.ppm flood/period-?.ppm flood/trails.svg

# The ants go around a stream, and then straight across its bed.
cat > stream.scene <<SCENE
size 160 100
ants 600
seed 2
nest 20 50 4
patch oak 140 50 6 5000
$(seq -f 'puddle 80 %g 6 from 0 to 2000' 0 8 72)
period wet 2000
period dry 800
SCENE
run_job stream --svg
expect_report stream <<REPORT
Period 1, wet (steps 0 to 1999, #ffa62b)
  oak: linked by a chain of 168 pixels. Pieces: 4106 at the patch, 204 carried, 690 in the nest.
  Inked pixels: 4903 at 1, 3120 at 3, 1780 at 9, 848 at 27.
Period 2, dry (steps 2000 to 2799, #2ec4f0)
  oak: linked by a chain of 120 pixels. Pieces: 2649 at the patch, 265 carried, 2086 in the nest.
  Inked pixels: 5623 at 1, 3537 at 3, 1905 at 9, 855 at 27.
REPORT
expect_checksum '3513447838 230751' stream/all.ppm stream/period-?.ppm stream/trails.svg

# A file from a Windows editor has more periods than there are colors. It has no ants, so a change
# to them must not move it.
printf '\357\273\277' > week.scene
printf '%s\r\n' '// A week.' '' 'size 20 10' 'ants 0' 'nest 5 5 2  // home' 'period d1 1' \
  'period d2 2 gold' 'period d3 3' 'period d4 4' 'period d5 5' 'period d6 6' 'period d7 7' \
  >> week.scene
run_job week
expect_report week <<REPORT
Period 1, d1 (steps 0 to 0, #ffa62b)
Period 2, d2 (steps 1 to 2, #ffd700)
Period 3, d3 (steps 3 to 5, #ff4f9a)
Period 4, d4 (steps 6 to 9, #b4f04a)
Period 5, d5 (steps 10 to 14, #9b7bff)
Period 6, d6 (steps 15 to 20, #ff5038)
Period 7, d7 (steps 21 to 27, #ffa62b)
REPORT
expect_checksum '910648541 4904' week/all.ppm week/period-?.ppm
