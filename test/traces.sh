#!/bin/sh
# Runs the built program, $PROGRAM, with a --trace that succeeds.
. "$(dirname "$0")/helpers.sh"

# A trace adds nothing to the report.
expect_report --temperature 1000 --segments 5 --hops 1000 --top 1 --every 2 --trace path.csv <<END
History from aaa to cln
  segments                       5
  hops                       5,000
Distance
  along the path           1,500.0 nm
  start to end                 3.5 nm
Visits
  sites visited                404 of 4,096
  bab                           77 (1.5%)
Work, in segments, by 1 worker
  simulated                      5
  unused                         0 (0.0%)
    discarded                    0
    left over                    0
  most stockpiled                0 of 1,024
END

# A trace replaces an older one.
echo 'an old trace' > path.csv
expect_report --temperature 1000 --segments 40 --hops 1000 --top 1 --trace path.csv <<END
History from aaa to jfe
  segments                      40
  hops                      40,000
Distance
  along the path          12,000.0 nm
  start to end                13.3 nm
Visits
  sites visited              2,044 of 4,096
  nhi                          109 (0.3%)
Work, in segments, by 1 worker
  simulated                     40
  unused                         0 (0.0%)
    discarded                    0
    left over                    0
  most stockpiled                0 of 1,024
END

# Or it makes a new file.
rm path.csv
expect_report --temperature 1000 --segments 3 --hops 1000 --luck 2 --top 1 --trace path.csv <<END
History from aaa to mhj
  segments                       3
  hops                       3,000
Distance
  along the path             900.0 nm
  start to end                 3.2 nm
Visits
  sites visited                177 of 4,096
  ldm                          108 (3.6%)
Work, in segments, by 1 worker
  simulated                      3
  unused                         0 (0.0%)
    discarded                    0
    left over                    0
  most stockpiled                0 of 1,024
END

# However the work is shared, the history is the unmeasured one, and it measures the same.
expect_same_measures() {
  job="--segments 5000 --top 4096 $2"
  "$PROGRAM" $job --workers 1 --method single > report
  report_before_work > unmeasured
  "$PROGRAM" $job --workers 1 --method single --diffusion --trace expected.csv > report
  report_before_work > expected
  sed '/^Diffusion/,$d' report | diff unmeasured -
  [ "$(wc -l < expected.csv)" -eq 5002 ]

  # The last row has the report's end, distance and time.
  tail -n 1 expected.csv | LC_ALL=C awk -F , '{
    printf "^History from aaa to %s$\n", $3
    printf "^  start to end  *%.1f nm$\n", sqrt($4 * $4 + $5 * $5 + $6 * $6)
    printf "^  time  *%.3e s$\n", $2
  }' > patterns
  [ "$(grep -c -f patterns report)" -eq 3 ] || { echo "the last row is off: $job"; exit 1; }

  expect_same_by_crews "$3" $job --method "$1" --diffusion --trace path.csv
}

expect_same_measures relays '--temperature 400 --hops 20000' '2 12 256'
expect_same_measures single '--temperature 2000 --hops 101' '2 12'
expect_same_measures packs '--temperature 700 --hops 10001' '2 12'
expect_same_measures packs '--temperature 900 --hops 301' '2 12'
expect_same_measures swarms '--temperature 330 --hops 999' '2 4'
