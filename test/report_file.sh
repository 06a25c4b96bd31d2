#!/bin/sh
# Runs the built program, $PROGRAM, with its trace and its report sent to one place.
set -eu

refusal='splice: --trace must not be the file that the report goes to (see --help)'

# The command has to be refused, and to leave `log` as it was.
expect_refusal() {
  cp log before
  status=0
  eval "\"\$PROGRAM\" $1" 2> errors || status=$?
  [ "$status" -eq 2 ] && [ "$(cat errors)" = "$refusal" ] && cmp before log \
    || { echo "exit $status, with $(wc -l < log) lines in the file: $1"; cat errors; exit 1; }
}

# The owner's examples.
: > log
expect_refusal '--segments 1000 --hops 10 --trace log > log'
seq 5000 > log
expect_refusal '--segments 10 --hops 10 --trace /dev/stdout >> log'
expect_refusal '--segments 10 --hops 10 --trace log >> log'
