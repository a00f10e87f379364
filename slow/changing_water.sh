#!/bin/sh
# Times rain beside stones and a rising pond in $PROGRAM, at full size. Run it on a quiet machine.
set -eu

folder=$(mktemp -d)
trap 'rm -r "$folder"' EXIT

# Takes a scene's name and any options, and prints how many seconds it took.
seconds() {
  scene=$1
  shift
  began=$(date +%s)
  "$PROGRAM" "$folder/$scene" "$folder/pictures" "$@" > /dev/null
  echo $(($(date +%s) - began))
}

# Takes a name and any options, and compares the scenes "slow" and "quick".
compare() {
  name=$1
  shift
  quick=$(seconds quick "$@")
  slow=$(seconds slow "$@")
  echo "$name: $slow s, against $quick s for its quick form"
  [ "$slow" -le $((2 * quick)) ]
}

compare_with_and_without_ink() {
  compare "$1"
  echo 'despeckle 12' | tee -a "$folder/quick" >> "$folder/slow"
  compare "$1, with cleaned ink" --svg
}

printf '%s\n' 'nest 170 330 16' 'patch far 790 120 28 20000' 'period a 4000' > "$folder/quick"
for i in $(seq 0 999); do
  echo "puddle $((37 * i % 900)) $((53 * i % 200)) 3 from $((4 * i)) to $((4 * i + 101))"
done >> "$folder/quick"
{ cat "$folder/quick"; seq -f 'stone %g 600 150' 0 20 900; } > "$folder/slow"
compare_with_and_without_ink 'Rain beside stones'

printf '%s\n' 'size 1800 1200' 'nest 340 660 16' 'patch far 1580 240 28 20000' 'period a 4000' \
  'puddle 1040 620 400 from 3200' | tee "$folder/quick" > "$folder/slow"
for r in $(seq 399); do
  echo "puddle 1040 620 $r from $((8 * r))" >> "$folder/slow"
  echo "puddle 1040 620 $r from $((8 * r)) to $((8 * r + 8))" >> "$folder/quick"
done
compare_with_and_without_ink 'A rising pond'
