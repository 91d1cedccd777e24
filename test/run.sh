#!/bin/sh
# Tests the output and exit codes of the built program, $PROGRAM. It runs in an empty folder.
set -eu
examples=$(dirname "$0")/../examples

# Runs a command, saves what it prints in the files out and err, and checks its exit code.
expect_exit() {
  expected_code=$1
  shift
  code=0
  "$@" > out 2> err || code=$?
  if [ "$code" != "$expected_code" ]; then
    echo "$*: expected exit code $expected_code, but got $code: $(cat err)"
    exit 1
  fi
}

expect_text() {
  grep -qF -- "$2" "$1" || { echo "expected '$2' in $1, but got: $(cat "$1")"; exit 1; }
}

expect_exit 0 "$PROGRAM" "$examples/job.json" "$examples/struts.csv"
expect_text out 'Fit 2 × GS28-300-1400.'

mv out first
expect_exit 0 "$PROGRAM" "$examples/job.json" "$examples/struts.csv"
cmp first out

# This has to take a few seconds at most, so it gets five of the processor's.
(
  ulimit -t 5
  expect_exit 0 "$PROGRAM" "$examples/job_with_tolerances.json" \
    "$examples/struts_with_tolerances.csv"
)
expect_text out 'Fit 2 × GS18-250-600.'
expect_text out 'Within the tolerances it can reach 76.6 N, at -12.5°.'

# Only some systems have this device, which refuses every write.
if [ -c /dev/full ]; then
  expect_exit 3 sh -c '"$@" > /dev/full' sh "$PROGRAM" "$examples/job.json" "$examples/struts.csv"
  expect_text err 'the output is incomplete'
fi

# This pipe's reader has gone before the program starts.
mkfifo pipe
: < pipe &
exec 3> pipe
wait
expect_exit 3 sh -c '"$@" >&3' sh "$PROGRAM" "$examples/job.json" "$examples/struts.csv"
expect_text err 'the output is incomplete'

sed 's/150, 900/2000, 2100/' "$examples/job.json" > out_of_reach.json
expect_exit 1 "$PROGRAM" out_of_reach.json "$examples/struts.csv"
expect_text err 'no safe design'

expect_exit 2 "$PROGRAM" missing "$examples/struts.csv"
expect_text err 'no such file or folder'

expect_exit 0 "$PROGRAM" --help
expect_text out usage
