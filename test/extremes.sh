#!/bin/sh
# Tests scenes whose numbers are at the ends of their ranges, or long enough to tempt a comma.
set -eu
. "$(dirname "$0")/helpers.sh"

# Takes a job's name, a size and any options.
try_extreme() {
  name=$1
  cat > "$name.scene" <<SCENE
size $2
seed 4294967295
strong 500
nest 0 0 65535
patch oak 0 0 65535 4294967295
stone -65535 -65535 65535
puddle 65535 65535 65535 from 590 to 4294967295
period all 600
SCENE
  shift 2
  run_job "$name" "$@"
}

for option in '' --svg; do
  try_extreme "row$option" '65535 1' $option
  try_extreme "column$option" '1 65535' $option
  try_extreme "dot$option" '1 1' $option
done
try_extreme zoomed_dot '1 1' --zoom 100

# Numbers are in plain digits. These two follow from the scenes: the only chain runs straight from
# the patch's edge to the nest's, and the water keeps every ant in.
printf '%s\n' 'size 1400 1' 'ants 4000' 'strong 1' 'nest 0 0 1' 'patch twig 1050 0 1 0' \
  'period march 3000' > long_chain.scene
run_job long_chain
expect_report long_chain <<REPORT
Period 1, march (steps 0 to 2999, #ffa62b)
  twig: linked by a chain of 1049 pixels. Pieces: 0 at the patch, 0 carried, 0 in the nest.
REPORT

printf '%s\n' 'size 20 20' 'ants 1000000' 'nest 10 10 4' 'puddle 10 10 1 from 0' \
  'period rain 1' > largest_colony.scene
run_job largest_colony
expect_report largest_colony <<REPORT
Period 1, rain (steps 0 to 0, #ffa62b)
  Waiting for the water to dry: 1000000 ants.
REPORT
