#!/bin/sh
# Runs the built program, $PROGRAM, with too little room for what it writes.
. "$(dirname "$0")/helpers.sh"

job='--segments 1000 --hops 10'
"$PROGRAM" $job --trace whole > report

# `ulimit -f` limits a file's size, in blocks of 512 bytes. The owner's example keeps the header,
# and the rows from 0 to 235.
(ulimit -f 16; expect_only_error 1 "the trace was lost: \"g\": it's too large" $job --trace g)
head -n 237 whole | cmp - g || { echo "it ends with $(tail -n 1 g)"; exit 1; }

# With no room for the header, what was there is still replaced.
(
  ulimit -f 0
  expect_only_error 1 "the trace can't be written: \"g\": it's too large" $job --trace g
)
[ ! -s g ]

# /dev/stderr counts as a pipe, so nothing is cut from its file.
echo older > log
(ulimit -f 16 && "$PROGRAM" $job --trace /dev/stderr 2>> log || echo "exit $?") | cat > output
[ "$(cat output)" = 'exit 1' ]
echo older | cat - whole | head -c 8192 | cmp - log

# Help that can't be written is reported, as a report is.
if [ -w /dev/full ]; then
  full='"standard output": the disk is full'
  expect_error 1 "the report was lost: $full" $job > /dev/full
  expect_error 1 "the help was lost: $full" --help > /dev/full
  expect_error 1 "the help was lost: $full" -h > /dev/full
fi
