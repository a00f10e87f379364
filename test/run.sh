#!/bin/sh
# Tests the output and exit codes of the built program, $PROGRAM. It runs in an empty folder.
set -eu

# Runs a command, saves what it prints in the files out and err, and checks its exit code.
expect_exit() {
  expected_code=$1
  shift
  code=0
  "$@" > out 2> err || code=$?
  if [ "$code" != "$expected_code" ]; then
    echo "$*: expected exit code $expected_code, but got $code: $(cat err)"
    exit 1
  fi
}

expect_text() {
  grep -qF -- "$2" "$1" || { echo "expected '$2' in $1, but got: $(cat "$1")"; exit 1; }
}

printf 'nest 5 5 2\nperiod dry 10\n' > scene
expect_exit 0 "$PROGRAM" scene pictures

expect_exit 2 "$PROGRAM" missing pictures
expect_text err 'no such file or folder'

expect_exit 0 "$PROGRAM" --help
expect_text out usage
expect_text out --svg

# The sample scene, at its real size.
sample="$(dirname "$0")/../scenes/puddle.txt"
expect_exit 0 "$PROGRAM" "$sample" first
expect_text out 'hibiscus: linked by a chain of'
grep mango: out | tail -n 1 > mango
expect_text mango 'Pieces: 0 at the patch, 0 carried, 1500 in the nest.'
[ "$(ls first | tr '\n' ' ')" = 'all.ppm period-1.ppm period-2.ppm period-3.ppm ' ]

# With --svg, it gains a line for each period and one file, and nothing else changes.
mv out first.txt
expect_exit 0 "$PROGRAM" "$sample" inked --svg
[ "$(sed -n 7p out)" = '  Inked pixels: 93491 at 1, 50233 at 3, 22768 at 9, 8330 at 27.' ]
sed '7d; 15d; 22d' out | diff first.txt -
[ "$(wc -c < inked/trails.svg)" -lt 5000000 ]
diff -r -x trails.svg first inked

# The same scene gives the same result, on one core as on many. Another seed gives another.
sed 's/^\(period .*\) 2400/\1 300/' "$sample" > short
one_core=
if command -v taskset > /dev/null; then
  one_core="taskset -c $(taskset -pc $$ | sed 's/.*: *//; s/[-,].*//')"
fi
"$PROGRAM" short many --svg > many.txt
$one_core "$PROGRAM" short one --svg > one.txt
diff many.txt one.txt
diff -r many one
sed 's/^seed .*/seed 2/' short > reseeded
"$PROGRAM" reseeded other > /dev/null
if cmp -s many/all.ppm other/all.ppm; then echo 'the seed changed nothing'; exit 1; fi

# The ends of the ranges.
for size in '65535 1' '1 65535' '1 1'; do
  cat > extreme <<SCENE
size $size
seed 4294967295
strong 500
nest 0 0 65535
patch oak 0 0 65535 4294967295
stone -65535 -65535 65535
puddle 65535 65535 65535 from 590 to 4294967295
period all 600
SCENE
  expect_exit 0 "$PROGRAM" extreme pictures
  expect_exit 0 "$PROGRAM" extreme pictures --svg
done
expect_exit 0 "$PROGRAM" extreme pictures --zoom 100

# A huge shore or stone, and many puddles, in scenes with no ants.
no_ink='  Inked pixels: 0 at 1, 0 at 3, 0 at 9, 0 at 27.'
expect_quiet_day() {
  last_step=$1
  shift
  expect_exit 0 "$PROGRAM" scene pictures --svg "$@"
  printf '%s\n' "Period 1, day (steps 0 to $last_step, #ffa62b)" "$no_ink" | diff - out
}

printf '%s\n' 'ants 0' 'nest 5 5 3' 'puddle 20000 50000 46751 from 0' 'period day 1' > scene
expect_quiet_day 0
printf '%s\n' 'ants 0' 'nest 5 5 3' 'stone 20000 50000 46751' 'period day 1' > scene
expect_quiet_day 0 --zoom 2

printf '%s\n' 'size 600 400' 'ants 0' 'nest 10 10 4' 'period day 300' 'despeckle 12' > scene
for r in $(seq 200); do echo "puddle 340 200 $r from $r"; done >> scene
expect_quiet_day 299

printf '%s\n' 'ants 0' 'nest 170 330 16' 'period day 700' > scene
seq -f 'stone %g 600 150' 0 20 900 >> scene
for i in $(seq 0 599); do
  echo "puddle $((37 * i % 900)) $((53 * i % 200)) 3 from $i to $((i + 25))"
done >> scene
expect_quiet_day 699

# A job that's too large prints nothing, and makes no folder.
expect_refused() {
  for option in '' --svg; do
    expect_exit "$1" "$PROGRAM" "$2" refused --zoom 100 $option
    expect_text err "$3"
    if [ -s out ] || [ -e refused ]; then echo "$2 was refused, but wrote something"; exit 1; fi
  done
}

expect_refused 2 "$sample" '200000000 pixels in a picture, and the largest zoom that fits is 19'
sed 's/^size .*/size 65535 65535/' "$sample" > wide
expect_refused 1 wide 'wide:2: this size has 4294836225 pixels, and the limit is 25000000'
sed 's/^ants .*/ants 4294967296/' "$sample" > crowded
expect_refused 1 crowded "crowded:3: '4294967296' isn't a whole number from 0 to 1000000"

# Numbers are in plain digits, for a long chain and for the largest colony.
printf '%s\n' 'size 1400 1' 'ants 4000' 'strong 1' 'nest 0 0 1' 'patch twig 1050 0 1 0' \
  'period march 3000' > scene
expect_exit 0 "$PROGRAM" scene pictures
diff - out <<REPORT
Period 1, march (steps 0 to 2999, #ffa62b)
  twig: linked by a chain of 1049 pixels. Pieces: 0 at the patch, 0 carried, 0 in the nest.
REPORT

printf '%s\n' 'size 20 20' 'ants 1000000' 'nest 10 10 4' 'puddle 10 10 1 from 0' \
  'period rain 1' > scene
expect_exit 0 "$PROGRAM" scene pictures
diff - out <<REPORT
Period 1, rain (steps 0 to 0, #ffa62b)
  Waiting for the water to dry: 1000000 ants.
REPORT
