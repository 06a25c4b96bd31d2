#!/bin/sh
# Runs the built program, $PROGRAM, on real threads. However the work is shared, the history has to
# be the one that a single worker makes.
. "$(dirname "$0")/helpers.sh"

# This allows more threads than the machine has cores, so that they're interrupted at odd moments.
export STET_CORES=256

# Prints the number in the report's row that has this label.
number() { sed -n "s/^  $1  *\([0-9,]*\).*/\1/p" report | tr -d ,; }

compare() {
  method=$1
  label=$2
  material=$3
  crews=$4
  "$PROGRAM" $material --segments 5000 --top 4096 --workers 1 --method single > report
  report_before_work > expected
  grep -q 'segments  *5,000$' expected

  for workers in $crews; do
    for stockpile in 0 1 16 100000; do
      "$PROGRAM" $material --segments 5000 --top 4096 \
        --workers $workers --stockpile $stockpile --method $method --verbose > report
      grep -q "by $workers workers" report
      report_before_work | diff expected -
    done

    # With that last stockpile, the method has room to do most of the work.
    [ "$(number "$label")" -gt 2500 ] || { echo "few segments went $label:"; cat report; exit 1; }
  done
}

compare relays 'by relay' '--temperature 300 --hops 20000' '2 4 12 256'
compare single 'hop by hop' '--temperature 2000 --hops 101' '2 4 12 256'

# The last two go by mail. This history is too short for 256 workers to fill packs or swarms.
compare packs 'in packs' '--temperature 700 --hops 10001' '2 4 12'
compare packs 'in packs' '--temperature 900 --hops 301' '2 4 12'
compare swarms 'in swarms' '--temperature 330 --hops 999' '2 4'
