#!/bin/sh
# Runs the largest jobs that the limits allow through $PROGRAM. It takes a few GB of memory.
set -eu

folder=$(mktemp -d)
trap 'rm -r "$folder"' EXIT

# Takes the grid's width and height, a zoom, the limit for despeckle, and a tone that has ink.
try_job() {
  cat > "$folder/scene" <<SCENE
size $1 $2
ants 1000000
tones 1 2 3 4 5 6 7 500
despeckle $4
nest 1000 1000 16
patch oak 1030 1000 12 50000
puddle 1040 1000 8 from 0
period day 40
SCENE
  "$PROGRAM" "$folder/scene" "$folder/pictures" --zoom "$3" --svg
  grep -q "period-1-tone-$5" "$folder/pictures/trails.svg"
  header=$(printf 'P6\n%s %s\n255\n' $(($1 * $3)) $(($2 * $3)) | wc -c)
  [ "$(wc -c < "$folder/pictures/all.ppm")" -eq $((header + 3 * $1 * $2 * $3 * $3)) ]
}

try_job 5000 5000 2 0 500
try_job 5000 2500 4 0 500
try_job 5000 5000 2 1000 7
