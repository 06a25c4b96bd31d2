#!/bin/sh
# Runs the built program, $PROGRAM, with options that end it before it simulates anything.
. "$(dirname "$0")/helpers.sh"

echo 'an old trace' > path.csv
expect_only_error 2 '--method relays needs --hops of at least 128 (see --help)' \
  --method relays --hops 127 --trace path.csv
echo 'an old trace' | cmp - path.csv

expect_only_error 2 '--start must be three letters from a to p (see --help)' --start abq
expect_only_error 2 '--segments times --hops must be less than 2^63 (see --help)' \
  --segments 4294967296 --hops 2147483648

"$PROGRAM" --help > help
diff - help <<'END'
usage: splice [options]
Splices one long history of an ion hopping through a made-up material.
  --segments N     how many segments to splice (10000 by default, unless there's --until) (1 to 1125899906842624)
  --until SECONDS  stop once the history's clock reads this, as in 2e-6, or at --segments if that's first
  --hops N         how many hops each segment has (1 to 4294967295) (100000 by default)
  --start SITE     the first site, from aaa to ppp (aaa by default)
  --temperature N  in kelvins (at least 230) (300 by default)
  --seed N         chooses the material (1 by default)
  --luck N         chooses the ion's random draws (--seed's value by default)
  --workers N      the most threads to use, if fewer than one for each core (1 to 256)
  --stockpile N    the most segments that may be ordered ahead of need (at least 0) (1024 by default)
  --top N          how many of the busiest sites to list (at least 0) (8 by default)
  --method NAME    how to walk the segments, if not the quickest way (one of single, packs, swarms, relays)
  --verbose        also report how the segments were walked
  --diffusion      also report how fast the ion diffuses
  --trace FILE     write the ion's path to this file, as CSV
  --every N        give the trace a row for every Nth segment (1 by default) (at least 1)
  -h, --help
END

# Help that can't be written is reported, as a report is.
if [ -w /dev/full ]; then
  for option in --help -h; do
    expect_error 1 'the help was lost: "standard output": the disk is full' $option > /dev/full
  done
fi
