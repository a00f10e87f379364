#!/bin/sh
# Tests that a scene gives the same result on one core as on many, and another with another seed.
set -eu
. "$(dirname "$0")/helpers.sh"

sed 's/^\(period .*\) 2400/\1 300/' "$sample" > many.scene
run_job many --svg

one_core=
if command -v taskset > /dev/null; then
  one_core="taskset -c $(taskset -pc $$ | sed 's/.*: *//; s/[-,].*//')"
fi
$one_core "$PROGRAM" many.scene one --svg > one.report
expect_report one < many.report
diff -r many one

sed 's/^seed .*/seed 2/' many.scene > reseeded.scene
run_job reseeded
if cmp -s many/all.ppm reseeded/all.ppm; then fail 'the seed changed nothing'; fi
