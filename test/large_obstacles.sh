#!/bin/sh
# Tests a huge shore or stone, and hundreds of puddles. There are no ants, so nothing may be inked.
set -eu
. "$(dirname "$0")/helpers.sh"

# Takes a job's name, its last step and any options.
expect_quiet_day() {
  name=$1
  last_step=$2
  shift 2
  run_job "$name" --svg "$@"
  expect_report "$name" <<REPORT
Period 1, day (steps 0 to $last_step, #ffa62b)
  Inked pixels: 0 at 1, 0 at 3, 0 at 9, 0 at 27.
REPORT
}

printf '%s\n' 'ants 0' 'nest 5 5 3' 'puddle 20000 50000 46751 from 0' 'period day 1' > shore.scene
expect_quiet_day shore 0

printf '%s\n' 'ants 0' 'nest 5 5 3' 'stone 20000 50000 46751' 'period day 1' > cliff.scene
expect_quiet_day cliff 0 --zoom 2

printf '%s\n' 'size 600 400' 'ants 0' 'nest 10 10 4' 'period day 300' 'despeckle 12' > pond.scene
for r in $(seq 200); do echo "puddle 340 200 $r from $r"; done >> pond.scene
expect_quiet_day pond 299

printf '%s\n' 'ants 0' 'nest 170 330 16' 'period day 700' > rain.scene
seq -f 'stone %g 600 150' 0 20 900 >> rain.scene
for i in $(seq 0 599); do
  echo "puddle $((37 * i % 900)) $((53 * i % 200)) 3 from $i to $((i + 25))"
done >> rain.scene
expect_quiet_day rain 699
