#!/bin/sh
# Tests the exit codes on a real disk, and that a job that's too large writes nothing.
set -eu
. "$(dirname "$0")/helpers.sh"

# Takes a case's name, an exit code and the arguments. What's printed goes in NAME.out and NAME.err.
expect_exit() {
  name=$1
  expected=$2
  shift 2
  code=0
  "$PROGRAM" "$@" > "$name.out" 2> "$name.err" || code=$?
  [ "$code" = "$expected" ] || fail "$name: expected exit code $expected, but got $code" "$name.err"
}

printf 'nest 5 5 2\nperiod dry 10\n' > smallest.scene
expect_exit smallest 0 smallest.scene smallest

expect_exit missing 2 missing.scene missing
expect_text missing.err 'no such file or folder'

expect_exit help 0 --help
expect_text help.out usage
expect_text help.out --svg

# Takes a job's name, an exit code and some of the message.
expect_refused() {
  for option in '' --svg; do
    expect_exit "$1$option" "$2" "$1.scene" "$1" --zoom 100 $option
    expect_text "$1$option.err" "$3"
    if [ -s "$1$option.out" ] || [ -e "$1" ]; then fail "$1 was refused, but wrote something"; fi
  done
}

cp "$sample" zoomed.scene
expect_refused zoomed 2 '200000000 pixels in a picture, and the largest zoom that fits is 19'
sed 's/^size .*/size 65535 65535/' "$sample" > wide.scene
expect_refused wide 1 'wide.scene:2: this size has 4294836225 pixels, and the limit is 25000000'
sed 's/^ants .*/ants 4294967296/' "$sample" > crowded.scene
expect_refused crowded 1 "crowded.scene:3: '4294967296' isn't a whole number from 0 to 1000000"
