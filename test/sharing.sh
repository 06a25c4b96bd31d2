#!/bin/sh
# Runs several copies of the built program, $PROGRAM, that trace to one place at the same time.
set -eu

job='--hops 10000 --temperature 600 --workers 1'

# Starts a run that goes on until it's killed, or for two minutes if this script dies first.
start() {
  timeout 120 "$PROGRAM" $job --segments 1000000000 "$@" &
}

trap 'kill $running 2> /dev/null || true' EXIT

wait_until() {
  for _ in $(seq 1000); do
    if eval "$1"; then return; fi
    sleep 0.1
  done

  echo "it never came true that $1"
  exit 1
}

in_use() { echo "splice: the trace can't be written: \"$1\" is in use by another run"; }

expect_in_use() {
  status=0
  "$PROGRAM" $job --segments 10 --luck 2 --trace "$1" > report 2> errors || status=$?
  [ "$status" -eq 1 ] && [ ! -s report ] && [ "$(cat errors)" = "$(in_use "$1")" ] \
    || { echo "exit $status for a file that's in use: $1"; cat errors; exit 1; }
}

# The file has to be the start of that luck's history. A kill may have cut its last row short.
expect_history() {
  "$PROGRAM" $job --segments "$(wc -l < "$1")" --luck "$2" --trace expected > report
  head -c "$(wc -c < "$1")" expected | cmp - "$1"
}

# A second run is refused, and the first loses nothing.
mkdir runs
start --luck 1 --trace runs/f
running=$!
wait_until '[ -s runs/f ]'
expect_in_use runs/f
kill $running
wait $running 2> /dev/null || true
expect_history runs/f 1
