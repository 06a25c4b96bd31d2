#!/bin/sh
# Runs the built program, $PROGRAM, on the owner's examples of measuring.
. "$(dirname "$0")/helpers.sh"

# The usual run.
expect_report --top 3 --diffusion <<END
History from aaa to lpo
  segments                  10,000
  hops               1,000,000,000
Distance
  along the path     300,000,000.0 nm
  start to end                12.0 nm
Visits
  sites visited              2,336 of 4,096
  ecc                    3,385,882 (0.3%)
  hag                    3,358,435 (0.3%)
  hbg                    3,303,971 (0.3%)
Diffusion
  time                   4.142e-03 s
  coefficient            7.058e-11 cm2/s (rough: run longer)
  error                  9.742e-12 cm2/s
  window                       256 segments
Mean squared displacement, by segments in a window
  1                      1.519e-01 nm2 in 4.142e-07 s (10,000 windows)
  2                      1.775e-01 nm2 in 8.285e-07 s (5,000 windows)
  4                      2.143e-01 nm2 in 1.657e-06 s (2,500 windows)
  8                      2.876e-01 nm2 in 3.314e-06 s (1,250 windows)
  16                     4.421e-01 nm2 in 6.628e-06 s (625 windows)
  32                     7.108e-01 nm2 in 1.326e-05 s (312 windows)
  64                     1.276e+00 nm2 in 2.651e-05 s (156 windows)
  128                    2.633e+00 nm2 in 5.302e-05 s (78 windows)
  256                    4.491e+00 nm2 in 1.060e-04 s (39 windows)
Work, in segments, by 1 worker
  simulated                 10,000
  unused                         0 (0.0%)
    discarded                    0
    left over                    0
  most stockpiled                0 of 1,024
END

# The ion only rattles, and the last window of each length but 1 is unfinished.
expect_report --temperature 230 --segments 159 --top 1 --diffusion <<END
History from aaa to bba
  segments                     159
  hops                  15,900,000
Distance
  along the path       4,770,000.0 nm
  start to end                 0.4 nm
Visits
  sites visited                  8 of 4,096
  abb                    2,536,281 (16.0%)
Diffusion
  time                   3.988e-04 s
  coefficient              unknown (needs more segments)
Mean squared displacement, by segments in a window
  1                      1.268e-01 nm2 in 2.508e-06 s (159 windows)
  2                      1.322e-01 nm2 in 5.017e-06 s (79 windows)
  4                      1.292e-01 nm2 in 1.003e-05 s (39 windows)
Work, in segments, by 1 worker
  simulated                    159
  unused                         0 (0.0%)
    discarded                    0
    left over                    0
  most stockpiled                0 of 1,024
END

# The mean is exactly half the square root of the count.
expect_report --temperature 2000 --luck 22 --segments 36 --hops 100 --top 0 --diffusion <<END
History from aaa to dmn
  segments                      36
  hops                       3,600
Distance
  along the path           1,080.0 nm
  start to end                 6.8 nm
Visits
  sites visited              1,101 of 4,096
Diffusion
  time                   2.293e-10 s
  coefficient            7.849e-04 cm2/s (rough: run longer)
  error                  1.278e-04 cm2/s
  window                         1 segment
Mean squared displacement, by segments in a window
  1                      3.000e+00 nm2 in 6.370e-12 s (36 windows)
Work, in segments, by 1 worker
  simulated                     36
  unused                         0 (0.0%)
    discarded                    0
    left over                    0
  most stockpiled                0 of 1,024
END

# One segment too few for any window.
expect_report --segments 19 --hops 1 --top 2 --diffusion <<END
History from aaa to bbb
  segments                      19
  hops                          19
Distance
  along the path               5.7 nm
  start to end                 0.5 nm
Visits
  sites visited                  8 of 4,096
  bbb                            5 (26.3%)
  aaa                            3 (15.8%)
Diffusion
  time                   1.080e-10 s
  coefficient              unknown (needs more segments)
Work, in segments, by 1 worker
  simulated                     19
  unused                         0 (0.0%)
    discarded                    0
    left over                    0
  most stockpiled                0 of 1,024
END

# Both at once, in another material.
expect_report --seed 7 --luck 4 --temperature 600 --start hip --segments 2699 --hops 2001 \
  --top 2 --diffusion --method relays --trace path.csv --every 100 <<END
History from hip to dff
  segments                   2,699
  hops                   5,400,699
Distance
  along the path       1,620,209.7 nm
  start to end                30.4 nm
Visits
  sites visited              4,064 of 4,096
  clp                        6,128 (0.1%)
  ncg                        5,881 (0.1%)
Diffusion
  time                   2.092e-06 s
  coefficient            9.830e-07 cm2/s
  error                  5.730e-08 cm2/s
  window                        16 segments
Mean squared displacement, by segments in a window
  1                      5.568e-01 nm2 in 7.750e-10 s (2,699 windows)
  2                      9.910e-01 nm2 in 1.550e-09 s (1,349 windows)
  4                      1.815e+00 nm2 in 3.100e-09 s (674 windows)
  8                      3.713e+00 nm2 in 6.200e-09 s (337 windows)
  16                     7.314e+00 nm2 in 1.240e-08 s (168 windows)
  32                     1.543e+01 nm2 in 2.480e-08 s (84 windows)
  64                     3.468e+01 nm2 in 4.960e-08 s (42 windows)
  128                    6.596e+01 nm2 in 9.920e-08 s (21 windows)
Work, in segments, by 1 worker
  simulated                  2,699
  unused                         0 (0.0%)
    discarded                    0
    left over                    0
  most stockpiled                0 of 1,024
END

# A trace adds nothing to the report.
expect_report --temperature 1000 --segments 5 --hops 1000 --top 1 --every 2 --trace path.csv <<END
History from aaa to cln
  segments                       5
  hops                       5,000
Distance
  along the path           1,500.0 nm
  start to end                 3.5 nm
Visits
  sites visited                404 of 4,096
  bab                           77 (1.5%)
Work, in segments, by 1 worker
  simulated                      5
  unused                         0 (0.0%)
    discarded                    0
    left over                    0
  most stockpiled                0 of 1,024
END

# A trace replaces an older one.
echo 'an old trace' > path.csv
expect_report --temperature 1000 --segments 40 --hops 1000 --top 1 --trace path.csv <<END
History from aaa to jfe
  segments                      40
  hops                      40,000
Distance
  along the path          12,000.0 nm
  start to end                13.3 nm
Visits
  sites visited              2,044 of 4,096
  nhi                          109 (0.3%)
Work, in segments, by 1 worker
  simulated                     40
  unused                         0 (0.0%)
    discarded                    0
    left over                    0
  most stockpiled                0 of 1,024
END

# Or it makes a new file.
rm path.csv
expect_report --temperature 1000 --segments 3 --hops 1000 --luck 2 --top 1 --trace path.csv <<END
History from aaa to mhj
  segments                       3
  hops                       3,000
Distance
  along the path             900.0 nm
  start to end                 3.2 nm
Visits
  sites visited                177 of 4,096
  ldm                          108 (3.6%)
Work, in segments, by 1 worker
  simulated                      3
  unused                         0 (0.0%)
    discarded                    0
    left over                    0
  most stockpiled                0 of 1,024
END
