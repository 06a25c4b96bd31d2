#!/bin/sh
# Runs the built program, $PROGRAM, with too little room for what it writes.
set -eu

job='--segments 1000 --hops 10'
"$PROGRAM" $job --trace whole > report

# Runs it with a limit on a file's size, in blocks of 512 bytes. Its output goes by a pipe, which
# the limit doesn't cover.
limited() {
  blocks=$1
  shift
  (ulimit -f "$blocks" && "$PROGRAM" $job "$@" 2>&1 || echo "exit $?") | cat > output
}

# The owner's example keeps the header, and the rows from 0 to 235.
limited 16 --trace g
printf '%s\n' "splice: the trace was lost: \"g\": it's too large" 'exit 1' | diff - output
head -n 237 whole | cmp - g || { echo "it ends with $(tail -n 1 g)"; exit 1; }
