#!/bin/sh
# Runs several copies of the built program, $PROGRAM, that trace to one place at the same time.
. "$(dirname "$0")/helpers.sh"

job='--hops 10000 --temperature 600 --workers 1'

# Starts a run that goes on until it's killed, or for two minutes if this script dies first.
start() {
  (ulimit -t 120 && exec "$PROGRAM" $job --segments 1000000000 "$@") &
  running="$running $!"
}

# Prints each one's exit code to `statuses`.
kill_all() {
  kill -KILL $running 2> /dev/null || true
  for run in $running; do wait $run 2> /dev/null && echo 0 || echo $?; done > statuses
  running=
}

running=
trap kill_all EXIT

wait_until() {
  for _ in $(seq 1000); do
    if eval "$1"; then return; fi
    sleep 0.1
  done

  echo "it never came true that $1"
  exit 1
}

in_use() { echo "the trace can't be written: \"$1\" is in use by another run"; }

# The file has to be the start of that luck's history. A kill may have cut its last row short.
expect_history() {
  "$PROGRAM" $job --segments "$(wc -l < "$1")" --luck "$2" --trace expected > report
  head -c "$(wc -c < "$1")" expected | cmp - "$1"
}

# A second run is refused, by any name, and the first loses nothing.
mkdir runs
start --luck 1 --trace runs/f
wait_until '[ -s runs/f ]'
ln runs/f hard
ln -s runs/f soft
for name in runs/f runs/../runs/f "$PWD/runs/f" hard soft /dev/fd/3; do
  expect_only_error 1 "$(in_use "$name")" $job --segments 10 --luck 2 --trace "$name" 3>> runs/f
done
kill_all
expect_history runs/f 1

# Once the first has been killed, the next replaces its trace.
"$PROGRAM" $job --segments 10 --luck 2 --trace runs/f > report
"$PROGRAM" $job --segments 10 --luck 2 --trace short > report
cmp short runs/f

# Of six that start together, one gets the file, whether it's new or not.
for _ in 1 2 3 4 5; do
  for file in runs/new runs/f; do
    rm -f runs/new
    seq 100000 > runs/f
    for luck in 1 2 3 4 5 6; do
      start --luck $luck --trace $file > report.$luck 2> errors.$luck
    done

    wait_until '[ "$(cat errors.* | grep -c -x -F "splice: $(in_use $file)")" -eq 5 ]'
    wait_until 'grep -q "^1," $file'
    kill_all
    [ -z "$(cat report.*)" ]
    for luck in 1 2 3 4 5 6; do [ -s errors.$luck ] || expect_history $file $luck; done
  done
done

[ "$(ls -A runs)" = f ]

# Runs may share what isn't an ordinary file.
mkfifo pipe
cat pipe > piped &
reader=$!
start --trace pipe
start --trace /dev/null
wait_until '[ -s piped ]'
"$PROGRAM" $job --segments 10 --trace pipe > report
"$PROGRAM" $job --segments 10 --trace /dev/null > report
kill_all
wait $reader
printf '137\n137\n' | cmp - statuses
[ "$(grep -c segment, piped)" -eq 2 ]

# /dev/stderr counts as a pipe, so it's shared, and added to.
echo older > log
start --trace /dev/stderr --every 1000000000 2>> log
wait_until '[ "$(wc -l < log)" -eq 3 ]'
"$PROGRAM" $job --segments 10 --luck 2 --trace /dev/stderr > report 2>> log
kill_all
{ echo older; head -n 2 short; cat short; } | cmp - log
