#!/bin/sh
# Tests that README.md shows the garden's scene and report as they are. The report may change for
# the same reasons as those in same_bytes.sh, and README.md then has to change with it.
set -eu
. "$(dirname "$0")/helpers.sh"

project="$(dirname "$0")/.."

# Prints the first indented block of README.md that begins with this text.
shown() { sed -n "\|^    $1|,/^\$/{ /^\$/q; s/^    //p; }" "$project/README.md"; }

shown '// A puddle floods' > garden.scene
diff garden.scene "$project/scenes/garden.txt"
run_job garden
shown 'Period 1, dry' | expect_report garden

cp garden.scene inked.scene
run_job inked --svg
expect_text "$project/README.md" "$(grep -m 1 'Inked pixels' inked.report)"
