#!/bin/sh
# Runs the built program, $PROGRAM, on a sweep over temperature and on some unusual options. Each
# history has to have the checksum that it had in the first version, which did one hop at a time.
#
# Each is run by the method that a timing picks, and then by each one that its line names.
. "$(dirname "$0")/helpers.sh"

expect_checksum() {
  "$PROGRAM" $options --top 4096 "$@" > report
  found=$(report_before_work | cksum | cut -d ' ' -f 1)
  [ "$found" = "$expected" ] || { echo "the history has changed: $options $*"; exit 1; }
}

while read -r expected methods options; do
  expect_checksum
  for method in $(echo "$methods" | tr ,- '  '); do
    expect_checksum --method "$method" --verbose
    grep -Eq "^  (in|by) ${method%s}s? +[1-9]" report \
      || { echo "no $method ran: $options"; exit 1; }
  done
done <<END
1162724037 - --temperature 300 --segments 50000 --hops 100000
712215061 - --temperature 300 --segments 1000000 --hops 1000
280461960 - --temperature 600 --segments 50000 --hops 100000
3407082052 - --temperature 600 --segments 1000000 --hops 1000
136205069 - --temperature 1000 --segments 50000 --hops 100000
579058863 - --temperature 1000 --segments 1000000 --hops 1000
2319300493 packs,swarms,relays --temperature 230 --segments 300 --hops 100001 --start hip
4071355122 packs,swarms,relays --temperature 230 --segments 300 --hops 250000 --seed 9
2590590231 relays --temperature 350 --segments 40 --hops 3000001 --seed -7
4217241298 packs,swarms,relays --temperature 450 --segments 3000 --hops 33333 --start ppp
2204383547 packs,swarms,relays --temperature 800 --segments 20000 --hops 257 --stockpile 100
3984473681 packs,swarms --temperature 1500 --segments 20000 --hops 63 --seed 9223372036854775807
679717142 packs,relays --temperature 5000 --segments 2000 --hops 5000
1764548860 relays --temperature 700 --segments 1 --hops 50000000
1315192810 packs,swarms --temperature 600 --segments 100000 --hops 1
END
