#!/bin/sh
# Runs the built program, $PROGRAM, with --trace and --diffusion, on real threads, files and pipes.
. "$(dirname "$0")/helpers.sh"

# However the work is shared, the history is the unmeasured one, and it measures the same.
expect_same_measures() {
  job="--segments 5000 --top 4096 $2"
  "$PROGRAM" $job --workers 1 --method single > report
  report_before_work > unmeasured
  "$PROGRAM" $job --workers 1 --method single --diffusion --trace expected.csv > report
  report_before_work > expected
  sed '/^Diffusion/,$d' report | diff unmeasured -
  [ "$(wc -l < expected.csv)" -eq 5002 ]

  # The last row has the report's end, distance and time.
  tail -n 1 expected.csv | LC_ALL=C awk -F , '{
    printf "^History from aaa to %s$\n", $3
    printf "^  start to end  *%.1f nm$\n", sqrt($4 * $4 + $5 * $5 + $6 * $6)
    printf "^  time  *%.3e s$\n", $2
  }' > patterns
  [ "$(grep -c -f patterns report)" -eq 3 ] || { echo "the last row is off: $job"; exit 1; }

  expect_same_by_crews "$3" $job --method "$1" --diffusion --trace path.csv
}

expect_same_measures relays '--temperature 400 --hops 20000' '2 12 256'
expect_same_measures single '--temperature 2000 --hops 101' '2 12'
expect_same_measures packs '--temperature 700 --hops 10001' '2 12'
expect_same_measures packs '--temperature 900 --hops 301' '2 12'
expect_same_measures swarms '--temperature 330 --hops 999' '2 4'

# Each of these runs would take hours or more if it went on.
endless='--segments 1000000000000'
expect_only_error 1 "the trace can't be written: \"missing/path.csv\": no such file or folder" \
  $endless --trace missing/path.csv
expect_only_error 1 "the trace can't be written: \".\": the path or the operation is invalid" \
  $endless --trace .

# A pipe whose reader leaves after the first row, with a foreman, with traders and with few rows.
mkfifo pipe
while read -r options; do
  head -n 2 pipe > /dev/null &
  expect_only_error 1 "the trace was lost: \"pipe\": it's closed" $endless --trace pipe $options
  wait
done <<END
--hops 100 --method packs
--hops 100000 --method relays
--hops 1000 --every 100000 --workers 1
END
