#!/bin/sh
# Runs the built program, $PROGRAM, with --until.
. "$(dirname "$0")/helpers.sh"

# A millisecond of the usual run.
expect_report --until 0.001 --top 3 <<END
History from aaa to oka
  segments                   2,546
  hops                 254,600,000
  time                   1.000e-03 s
Distance
  along the path      76,380,000.0 nm
  start to end                 3.1 nm
Visits
  sites visited                624 of 4,096
  hag                    3,358,435 (1.3%)
  hbg                    3,303,971 (1.3%)
  hah                    2,976,655 (1.2%)
Work, in segments, by 1 worker
  simulated                  2,546
  unused                         0 (0.0%)
    discarded                    0
    left over                    0
  most stockpiled                0 of 1,024
END

# The usual 10,000 segments are no limit.
expect_report --until 2e-6 --temperature 1000 --hops 1000 --top 2 <<END
History from aaa to ben
  segments                  13,675
  hops                  13,675,000
  time                   2.000e-06 s
Distance
  along the path       4,102,500.0 nm
  start to end               334.1 nm
Visits
  sites visited              4,096 of 4,096
  kmi                        5,308 (0.0%)
  dnj                        5,069 (0.0%)
Work, in segments, by 1 worker
  simulated                 13,675
  unused                         0 (0.0%)
    discarded                    0
    left over                    0
  most stockpiled                0 of 1,024
END

# The time comes before --segments.
expect_report --until 1.5E-6 --segments 5000 --hops 2001 --temperature 450 --seed 7 --luck 0 \
  --start hip --top 3 --method relays <<END
History from hip to clb
  segments                     874
  hops                   1,748,874
  time                   1.501e-06 s
Distance
  along the path         524,662.2 nm
  start to end                 5.7 nm
Visits
  sites visited                560 of 4,096
  imh                       12,986 (0.7%)
  omj                       12,903 (0.7%)
  img                       11,743 (0.7%)
Work, in segments, by 1 worker
  simulated                    874
  unused                         0 (0.0%)
    discarded                    0
    left over                    0
  most stockpiled                0 of 1,024
END

# --segments comes first.
expect_report --until 1e300 --segments 50 --top 1 <<END
History from aaa to lpa
  segments                      50
  hops                   5,000,000
  time                   2.141e-05 s
Distance
  along the path       1,500,000.0 nm
  start to end                 1.5 nm
Visits
  sites visited                 40 of 4,096
  lbb                      486,893 (9.7%)
Work, in segments, by 1 worker
  simulated                     50
  unused                         0 (0.0%)
    discarded                    0
    left over                    0
  most stockpiled                0 of 1,024
END

# There's always one segment.
expect_report --until 1e-30 --hops 10 --top 2 <<END
History from aaa to bba
  segments                       1
  hops                          10
  time                   5.341e-11 s
Distance
  along the path               3.0 nm
  start to end                 0.4 nm
Visits
  sites visited                  6 of 4,096
  aaa                            2 (20.0%)
  aab                            2 (20.0%)
Work, in segments, by 1 worker
  simulated                      1
  unused                         0 (0.0%)
    discarded                    0
    left over                    0
  most stockpiled                0 of 1,024
END

# Every part of the report at once, and a time with a sign and no leading digit.
expect_report --until +.5e-7 --seed 3 --start hip --temperature 800 --hops 500 --top 1 \
  --diffusion --verbose --method single --trace path.csv --every 1000000 <<END
History from hip to idl
  segments                     472
  hops                     236,000
  time                   5.001e-08 s
Distance
  along the path          70,800.0 nm
  start to end                11.8 nm
Visits
  sites visited              2,942 of 4,096
  hem                          541 (0.2%)
Diffusion
  time                   5.001e-08 s
  coefficient            9.046e-06 cm2/s (rough: run longer)
  error                  8.958e-07 cm2/s
  window                         8 segments
Mean squared displacement, by segments in a window
  1                      7.742e-01 nm2 in 1.060e-10 s (472 windows)
  2                      1.387e+00 nm2 in 2.119e-10 s (236 windows)
  4                      2.480e+00 nm2 in 4.238e-10 s (118 windows)
  8                      4.601e+00 nm2 in 8.477e-10 s (59 windows)
  16                     7.473e+00 nm2 in 1.695e-09 s (29 windows)
Work, in segments, by 1 worker
  simulated                    472
  unused                         0 (0.0%)
    discarded                    0
    left over                    0
  most stockpiled                0 of 1,024
Walked, in segments
  hop by hop                   472
  in packs                       0
  in swarms                      0
  by relay                       0
END

# However the work is shared, the trace's last row is the first to reach the time, and the run is
# the one that so many --segments give.
expect_same_ending() {
  seconds=$1
  job="$2 --top 4096 --diffusion --trace path.csv"
  "$PROGRAM" $job --until "$seconds" --workers 1 > report
  report_before_work > expected
  mv path.csv expected.csv
  tail -n 2 expected.csv | LC_ALL=C awk -F , -v seconds="$seconds" '
    ($2 >= seconds + 0) != (NR == 2) { print "it ended at the wrong segment: " $0; exit 1 }'

  "$PROGRAM" $job --segments "$(tail -n 1 expected.csv | cut -d , -f 1)" --workers 4 > report
  sed '4d' expected > untimed
  report_before_work | diff untimed -
  cmp expected.csv path.csv

  expect_same_by_crews '2 12' $job --until "$seconds"
}

expect_same_ending 1e-4 '--temperature 400 --hops 20000 --method relays'
expect_same_ending 3e-8 '--temperature 2000 --hops 101 --method single'
expect_same_ending 1e-5 '--temperature 700 --hops 10001 --method packs'
expect_same_ending 3e-7 '--temperature 900 --hops 301 --method packs'
expect_same_ending 1e-5 '--temperature 330 --hops 999 --method swarms'
