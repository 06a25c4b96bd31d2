#!/bin/sh
# Runs the built program, $PROGRAM, on real threads. However the work is shared, the history has to
# be the one that a single worker makes.
set -eu

# This allows more threads than the machine has cores, so that they're interrupted at odd moments.
export STET_CORES=256

for material in '--temperature 300 --hops 20000' '--temperature 2000 --hops 101'; do
  "$PROGRAM" $material --segments 5000 --top 4096 --workers 1 > report
  sed '/^Work/,$d' report > expected
  grep -q 'segments  *5,000$' expected

  for workers in 2 4 256; do
    for stockpile in 0 1 16 100000; do
      "$PROGRAM" $material --segments 5000 --top 4096 \
        --workers $workers --stockpile $stockpile > report
      grep -q "by $workers workers" report
      sed '/^Work/,$d' report | diff expected -
    done
  done
done
