#!/bin/sh
# Runs the built program, $PROGRAM, at the ends of its ranges.
. "$(dirname "$0")/helpers.sh"

# These runs get as many workers as the machine really has cores.
unset STET_CORES

# The longest segment, as cold as it may be, in a cage so deep that it has all of the hops.
"$PROGRAM" --segments 1 --hops 4294967295 --temperature 230 --seed 38889 --start oak > report
grep -q 'hops  *4,294,967,295$' report
grep -q 'sites visited  *8 of 4,096$' report

# Many segments, and a stockpile that's as good as unbounded.
"$PROGRAM" --segments 1000000 --hops 1 --stockpile 72057594037927936 --workers 256 > report
grep -q 'segments  *1,000,000$' report

# So hot that the cages don't matter. Every hop still has to be one visit.
"$PROGRAM" --segments 500 --temperature 9223372036854775807 --top 4096 > report
grep -q 'sites visited  *4,096 of 4,096$' report
visits=$(tr -d , < report | awk '$1 ~ /^[a-p][a-p][a-p]$/ { sum += $2 } END { printf "%d", sum }')
[ "$visits" = 50000000 ]

# The longest segment again, measured. Its time has more ticks than an Int holds.
"$PROGRAM" --segments 1 --hops 4294967295 --temperature 230 --seed 38889 --start oak \
  --diffusion --trace path.csv --every 9223372036854775807 > report
grep -q 'time  *5.585e-02 s$' report
[ "$(sed 1,2d path.csv)" = 1,5.58522719e-02,pbl,0.3,0.3,0.3 ]

# A time that's too short for a float still gets that segment whole, and no other is simulated.
"$PROGRAM" --until 1e-999 --hops 4294967295 --temperature 230 --seed 38889 --start oak > report
grep -q 'time  *5.585e-02 s$' report
grep -q 'simulated  *1$' report

# A time that's too long for one is never reached.
"$PROGRAM" --until 1e999 --segments 20000 --hops 1 --stockpile 72057594037927936 > report
grep -q 'segments  *20,000$' report
