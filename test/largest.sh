#!/bin/sh
# Runs the built program, $PROGRAM, at the ends of its ranges.
set -eu

# The longest segment, in the cold, where nearly all of its hops are along one bond.
"$PROGRAM" --segments 1 --hops 4294967295 --temperature 1 > report
grep -q 'hops  *4,294,967,295$' report

# Many segments, and a stockpile that's as good as unbounded.
"$PROGRAM" --segments 1000000 --hops 1 --stockpile 72057594037927936 --workers 256 > report
grep -q 'segments  *1,000,000$' report

# So hot that the cages don't matter. Every hop still has to be one visit.
"$PROGRAM" --segments 500 --temperature 9223372036854775807 --top 4096 > report
grep -q 'sites visited  *4,096 of 4,096$' report
visits=$(tr -d , < report | awk '$1 ~ /^[a-p][a-p][a-p]$/ { sum += $2 } END { printf "%d", sum }')
[ "$visits" = 50000000 ]
