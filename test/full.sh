#!/bin/sh
# Runs the built program, $PROGRAM, with too little room for what it writes.
. "$(dirname "$0")/helpers.sh"

job='--segments 1000 --hops 10'
"$PROGRAM" $job --trace whole > report

# Runs it with a limit on a file's size, in blocks of 512 bytes. Its output goes by a pipe, which
# the limit doesn't cover.
limited() {
  blocks=$1
  shift
  (ulimit -f "$blocks" && "$PROGRAM" $job "$@" 2>&1 || echo "exit $?") | cat > output
}

# The owner's example keeps the header, and the rows from 0 to 235.
limited 16 --trace g
printf '%s\n' "splice: the trace was lost: \"g\": it's too large" 'exit 1' | diff - output
head -n 237 whole | cmp - g || { echo "it ends with $(tail -n 1 g)"; exit 1; }

# With no room for the header, what was there is still replaced.
limited 0 --trace g
printf '%s\n' "splice: the trace can't be written: \"g\": it's too large" 'exit 1' | diff - output
[ ! -s g ]

# /dev/stderr counts as a pipe, so nothing is cut from its file.
echo older > log
(ulimit -f 16 && "$PROGRAM" $job --trace /dev/stderr 2>> log || echo "exit $?") | cat > output
[ "$(cat output)" = 'exit 1' ]
echo older | cat - whole | head -c 8192 | cmp - log

# Help that can't be written is reported, as a report is.
expect_lost() {
  what=$1
  shift
  status=0
  "$PROGRAM" "$@" > /dev/full 2> errors || status=$?
  [ "$status" -eq 1 ] \
    && [ "$(cat errors)" = "splice: the $what was lost: \"standard output\": the disk is full" ] \
    || { echo "exit $status: $*"; cat errors; exit 1; }
}

if [ -w /dev/full ]; then
  expect_lost report $job
  expect_lost help --help
  expect_lost help -h
fi
