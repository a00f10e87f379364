#!/bin/sh
# Tests that water which changes costs little more than the same puddles standing still, whatever
# else is in the scene. It runs the built program, $PROGRAM, in an empty folder.
set -eu

# Takes a scene, and prints the processor time that it took, in milliseconds. Unlike the time on the
# clock, that hardly depends on what else is running.
work() {
  ("$PROGRAM" "$1" pictures --svg > "$1.report"; times > spent)
  awk -F '[ms ]+' 'END { printf "%d", 1000 * (60 * ($1 + $3) + $2 + $4) }' spent
}

# Takes a name, and reads a scene's stones and puddles.
try_water() {
  printf '%s\n' 'size 600 400' 'ants 0' 'nest 10 10 4' 'period day 2000' 'despeckle 12' > changing
  cat >> changing
  sed 's/from .*/from 0/' changing > still

  # A busy machine can slow any one run, so there are three tries.
  for _ in 1 2 3; do
    changing_work=$(work changing)
    still_work=$(work still)
    diff changing.report still.report
    if [ "$changing_work" -le $((2 * still_work)) ]; then return; fi
  done

  echo "$1 took $changing_work ms, against $still_work ms if the water stands still"
  touch failed
}

# Takes the top of a band of 100 rows. A drop appears and another dries at every step.
rain() {
  for i in $(seq 0 1999); do
    echo "puddle $((37 * i % 600)) $(($1 + 53 * i % 100)) 3 from $i to $((i + 25))"
  done
}

stones() { seq -f 'stone %g 400 100' 0 20 600; }
lake() { seq -f 'puddle %g 400 100 from 0' 0 20 600; }

for r in $(seq 150); do echo "puddle 340 200 $r from $r"; done | try_water 'A rising pond'
for r in $(seq 150); do
  echo "puddle 340 200 $r from 0 to $((151 - r))"
done | try_water 'A sinking pond'
for x in $(seq 0 4 600); do
  echo "puddle $x 200 40 from $x to $((x + 200))"
done | try_water 'A passing wave'
rain 0 | try_water 'Rain on bare ground'
{ stones; rain 0; } | try_water 'Rain beside stones'
{ stones; rain 300; } | try_water 'Rain on stones'
{ lake; rain 300; } | try_water 'Rain on a lake'
[ ! -e failed ]
