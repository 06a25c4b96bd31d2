#!/bin/sh
# Runs the built program, $PROGRAM, with its trace and its report redirected to one place.
. "$(dirname "$0")/helpers.sh"

refusal='--trace must not be the file that the report goes to (see --help)'

# Takes options and redirections, as one string. The run has to be refused, and leave `log` alone.
expect_log_kept() {
  cp log before
  eval "expect_error 2 \"\$refusal\" $1"
  cmp before log || { echo "the file has changed: $1"; exit 1; }
}

# The owner's examples.
: > log
expect_log_kept '--segments 1000 --hops 10 --trace log > log'
seq 5000 > log
expect_log_kept '--segments 10 --hops 10 --trace /dev/stdout >> log'
expect_log_kept '--segments 10 --hops 10 --trace log >> log'

job='--segments 100 --hops 10 --workers 1'
"$PROGRAM" $job --trace trace > report
mkdir folder
touch other
ln log hard
ln -s log soft
ln -s ../soft folder/softer
ln -s /dev/stdout stdout

# Whatever names they go by, and however the shell opens the report's file, one file is refused, and
# two get a whole trace and a whole report.
logs='log ./log folder/../log hard soft folder/softer'
for redirect in '>' '>>' '1<>'; do
  for output in $logs; do
    if [ "$redirect" = '>' ]; then : > log; else seq 5000 > log; fi
    for file in $logs '"$PWD/log"' /dev/stdout stdout /dev/fd/1 /proc/self/fd/1 /dev/fd/3; do
      expect_log_kept "$job --trace $file $redirect $output 3>> log"
    done

    : > log
    eval "\"\$PROGRAM\" $job --trace other $redirect $output"
    cmp trace other
    cmp report log

    : > other
    eval "\"\$PROGRAM\" $job --trace $output $redirect other"
    cmp trace log
    cmp report other
  done
done

# If standard error goes there too, the message is all that's added.
echo older > log
status=0
"$PROGRAM" $job --trace /dev/stderr >> log 2>&1 || status=$?
[ "$status" -eq 2 ]
printf 'older\nsplice: %s\n' "$refusal" | cmp - log

# What isn't an ordinary file can take both.
cat trace report > both
for file in /dev/stdout stdout /dev/fd/1; do "$PROGRAM" $job --trace $file | cmp both -; done
"$PROGRAM" $job --trace /dev/null > /dev/null

mkfifo pipe
cat pipe > piped &
"$PROGRAM" $job --trace pipe > pipe
wait
cmp both piped

# util-linux's script gives it a terminal.
if script -qec true /dev/null < /dev/null > /dev/null 2>&1; then
  script -qec "'$PROGRAM' $job --trace /dev/stdout" /dev/null < /dev/null | tr -d '\r' | cmp both -
fi
