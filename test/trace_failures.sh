#!/bin/sh
# Runs the built program, $PROGRAM, with a trace that can't be created or written.
. "$(dirname "$0")/helpers.sh"

job='--segments 1000 --hops 10'
"$PROGRAM" $job --trace whole > report

# `ulimit -f` limits a file's size, in blocks of 512 bytes. The owner's example keeps the header,
# and the rows from 0 to 235.
(ulimit -f 16; expect_only_error 1 "the trace was lost: \"g\": it's too large" $job --trace g)
head -n 237 whole | cmp - g || { echo "it ends with $(tail -n 1 g)"; exit 1; }

# With no room for the header, what was there is still replaced.
(
  ulimit -f 0
  expect_only_error 1 "the trace can't be written: \"g\": it's too large" $job --trace g
)
[ ! -s g ]

# /dev/stderr counts as a pipe, so nothing is cut from its file.
echo older > log
(ulimit -f 16 && "$PROGRAM" $job --trace /dev/stderr 2>> log || echo "exit $?") | cat > output
[ "$(cat output)" = 'exit 1' ]
echo older | cat - whole | head -c 8192 | cmp - log

# Each of these runs would take hours or more if it went on.
endless='--segments 1000000000000'
expect_only_error 1 "the trace can't be written: \"missing/path.csv\": no such file or folder" \
  $endless --trace missing/path.csv
expect_only_error 1 "the trace can't be written: \".\": the path or the operation is invalid" \
  $endless --trace .

# A pipe whose reader leaves after the first row, with a foreman, with traders and with few rows.
mkfifo pipe
while read -r options; do
  head -n 2 pipe > /dev/null &
  expect_only_error 1 "the trace was lost: \"pipe\": it's closed" $endless --trace pipe $options
  wait
done <<END
--hops 100 --method packs
--hops 100000 --method relays
--hops 1000 --every 100000 --workers 1
END
