#!/bin/sh
# Runs the built program, $PROGRAM, on real threads. However the work is shared, the history has to
# be the one that a single worker makes.
. "$(dirname "$0")/helpers.sh"

# Prints the number in the report's row that has this label.
number() { sed -n "s/^  $1  *\([0-9,]*\).*/\1/p" report | tr -d ,; }

expect_same_history() {
  method=$1
  label=$2
  job="--segments 5000 --top 4096 $3"
  "$PROGRAM" $job --workers 1 --method single > report
  report_before_work > expected
  grep -q 'segments  *5,000$' expected

  for count in $4; do
    expect_same_by_crews "$count" $job --method "$method" --verbose

    # With the roomiest stockpile, the method does most of the work.
    [ "$(number "$label")" -gt 2500 ] || { echo "few segments went $label:"; cat report; exit 1; }
  done
}

expect_same_history relays 'by relay' '--temperature 300 --hops 20000' '2 4 12 256'
expect_same_history single 'hop by hop' '--temperature 2000 --hops 101' '2 4 12 256'

# The last two go by mail. This history is too short for 256 workers to fill packs or swarms.
expect_same_history packs 'in packs' '--temperature 700 --hops 10001' '2 4 12'
expect_same_history packs 'in packs' '--temperature 900 --hops 301' '2 4 12'
expect_same_history swarms 'in swarms' '--temperature 330 --hops 999' '2 4'
