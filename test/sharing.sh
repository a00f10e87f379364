#!/bin/sh
# Tests that the patches share the ants in scenes of real size. It runs in an empty folder.
set -eu

fail() { echo "$1"; cat report; exit 1; }

# Each takes a patch's name and a report. The counts are from the last period.
at_patch() { sed -n "s/^  $1: .* \([0-9]*\) at the patch.*/\1/p" "$2" | tail -n 1; }
in_nest() { sed -n "s/^  $1: .* \([0-9]*\) in the nest.*/\1/p" "$2" | tail -n 1; }
periods_linked() { grep -c "^  $1: linked" "$2"; }

west='patch west 115 100 12 50000'
east='patch east 185 100 12 50000'
far='patch far 150 15 12 50000'

try_order() {
  printf '%s\n' 'size 300 200' 'ants 2000' 'nest 150 100 8' "$@" 'period day 1000' > scene
  "$PROGRAM" scene pictures > report
  for name in west east far; do
    [ "$(periods_linked $name report)" = 1 ] || fail "$name isn't linked"
  done
  west_lost=$((50000 - $(at_patch west report)))
  east_lost=$((50000 - $(at_patch east report)))
  [ $((3 * west_lost)) -ge $east_lost ] || fail 'west lost too few pieces'
  [ $((3 * east_lost)) -ge $west_lost ] || fail 'east lost too few pieces'
}

try_order "$west" "$east" "$far"
try_order "$west" "$far" "$east"
try_order "$east" "$west" "$far"
try_order "$east" "$far" "$west"
try_order "$far" "$west" "$east"
try_order "$far" "$east" "$west"

sample="$(dirname "$0")/../scenes/puddle.txt"
"$PROGRAM" "$sample" pictures > report
for name in hibiscus cecropia guava fern; do
  [ "$(periods_linked $name report)" = 3 ] || fail "$name isn't linked in every period"
done

mv report without
{ cat "$sample"; echo 'patch near 215 330 14 2000000'; } > scene
"$PROGRAM" scene pictures > report
for name in hibiscus cecropia guava mango fern; do
  [ $((4 * $(in_nest $name report))) -ge "$(in_nest $name without)" ] \
    || fail "the near patch kept the ants from $name"
done
