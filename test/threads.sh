#!/bin/sh
# Runs the built program, $PROGRAM, on real threads. However the work is shared, the history has to
# be the one that a single worker makes.
set -eu

# This allows more threads than the machine has cores, so that they're interrupted at odd moments.
export STET_CORES=256

compare() {
  material=$1
  crews=$2
  "$PROGRAM" $material --segments 5000 --top 4096 --workers 1 > report
  sed '/^Work/,$d' report > expected
  grep -q 'segments  *5,000$' expected

  for workers in $crews; do
    for stockpile in 0 1 16 100000; do
      "$PROGRAM" $material --segments 5000 --top 4096 \
        --workers $workers --stockpile $stockpile > report
      grep -q "by $workers workers" report
      sed '/^Work/,$d' report | diff expected -
    done
  done
}

# By relay, and hop by hop.
compare '--temperature 300 --hops 20000' '2 4 12 256'
compare '--temperature 2000 --hops 101' '2 4 12 256'

# In packs, in packs by mail, and in swarms. This history is too short for 256 workers to use those.
compare '--temperature 700 --hops 10001' '2 4 12'
compare '--temperature 900 --hops 301' '2 4 12'
compare '--temperature 330 --hops 999' '2 4'
