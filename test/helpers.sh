# What the scripts in this folder share. Each of them tries the built program, $PROGRAM, and starts
# in an empty folder of its own. This file has no #! line, so it isn't run as a test.

sample="$(dirname "$0")/../scenes/puddle.txt"

# Takes a message, and any files that show what went wrong.
fail() {
  echo "$1"
  shift
  for file; do cat "$file"; done
  exit 1
}

# Takes a job's name and any options. Runs the scene in NAME.scene, and keeps what it saves in the
# folder NAME and what it prints in NAME.report.
run_job() {
  job=$1
  shift
  "$PROGRAM" "$job.scene" "$job" "$@" > "$job.report" || fail "$job exited with $?"
}

# Takes a job's name, and reads the whole report that it should have printed.
expect_report() { diff - "$1.report" || fail "$1 printed another report"; }

# Takes a file, and some text that it should have.
expect_text() { grep -qF -- "$2" "$1" || fail "expected '$2' in $1, but got:" "$1"; }

# Each takes a job's name and a patch's, and reads the report. The pieces are from the last period.
at_patch() { sed -n "s/^  $2: .* \([0-9]*\) at the patch.*/\1/p" "$1.report" | tail -n 1; }
in_nest() { sed -n "s/^  $2: .* \([0-9]*\) in the nest.*/\1/p" "$1.report" | tail -n 1; }
periods_linked() { grep -c "^  $2: linked" "$1.report"; }
