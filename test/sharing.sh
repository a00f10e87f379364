#!/bin/sh
# Tests that the patches share the ants in scenes of real size.
set -eu
. "$(dirname "$0")/helpers.sh"

# Takes the names of the three patches, in the order that the scene lists them.
try_order() {
  order=$1-$2-$3
  printf '%s\n' 'size 300 200' 'ants 2000' 'nest 150 100 8' 'period day 1000' > "$order.scene"
  for name; do
    case $name in
      west) echo 'patch west 115 100 12 50000' ;;
      east) echo 'patch east 185 100 12 50000' ;;
      far) echo 'patch far 150 15 12 50000' ;;
    esac
  done >> "$order.scene"

  run_job "$order"
  for name; do
    [ "$(periods_linked "$order" "$name")" = 1 ] || fail "$name isn't linked" "$order.report"
  done
  west_lost=$((50000 - $(at_patch "$order" west)))
  east_lost=$((50000 - $(at_patch "$order" east)))
  [ $((3 * west_lost)) -ge $east_lost ] || fail 'west lost too few pieces' "$order.report"
  [ $((3 * east_lost)) -ge $west_lost ] || fail 'east lost too few pieces' "$order.report"
}

try_order west east far
try_order west far east
try_order east west far
try_order east far west
try_order far west east
try_order far east west

cp "$sample" sample.scene
run_job sample
for name in hibiscus cecropia guava fern; do
  [ "$(periods_linked sample $name)" = 3 ] || fail "$name isn't linked in every period" sample.report
done

{ cat "$sample"; echo 'patch near 215 330 14 2000000'; } > with_near.scene
run_job with_near
for name in hibiscus cecropia guava mango fern; do
  [ $((4 * $(in_nest with_near $name))) -ge "$(in_nest sample $name)" ] \
    || fail "the near patch kept the ants from $name" with_near.report
done
