#!/bin/sh
# Runs the built program, $PROGRAM, on the owner's examples of --diffusion.
. "$(dirname "$0")/helpers.sh"

# The usual run.
expect_report --top 3 --diffusion <<END
History from aaa to lpo
  segments                  10,000
  hops               1,000,000,000
Distance
  along the path     300,000,000.0 nm
  start to end                12.0 nm
Visits
  sites visited              2,336 of 4,096
  ecc                    3,385,882 (0.3%)
  hag                    3,358,435 (0.3%)
  hbg                    3,303,971 (0.3%)
Diffusion
  time                   4.142e-03 s
  coefficient            7.058e-11 cm2/s (rough: run longer)
  error                  9.742e-12 cm2/s
  window                       256 segments
Mean squared displacement, by segments in a window
  1                      1.519e-01 nm2 in 4.142e-07 s (10,000 windows)
  2                      1.775e-01 nm2 in 8.285e-07 s (5,000 windows)
  4                      2.143e-01 nm2 in 1.657e-06 s (2,500 windows)
  8                      2.876e-01 nm2 in 3.314e-06 s (1,250 windows)
  16                     4.421e-01 nm2 in 6.628e-06 s (625 windows)
  32                     7.108e-01 nm2 in 1.326e-05 s (312 windows)
  64                     1.276e+00 nm2 in 2.651e-05 s (156 windows)
  128                    2.633e+00 nm2 in 5.302e-05 s (78 windows)
  256                    4.491e+00 nm2 in 1.060e-04 s (39 windows)
Work, in segments, by 1 worker
  simulated                 10,000
  unused                         0 (0.0%)
    discarded                    0
    left over                    0
  most stockpiled                0 of 1,024
END

# The ion only rattles, and the last window of each length but 1 is unfinished.
expect_report --temperature 230 --segments 159 --top 1 --diffusion <<END
History from aaa to bba
  segments                     159
  hops                  15,900,000
Distance
  along the path       4,770,000.0 nm
  start to end                 0.4 nm
Visits
  sites visited                  8 of 4,096
  abb                    2,536,281 (16.0%)
Diffusion
  time                   3.988e-04 s
  coefficient              unknown (needs more segments)
Mean squared displacement, by segments in a window
  1                      1.268e-01 nm2 in 2.508e-06 s (159 windows)
  2                      1.322e-01 nm2 in 5.017e-06 s (79 windows)
  4                      1.292e-01 nm2 in 1.003e-05 s (39 windows)
Work, in segments, by 1 worker
  simulated                    159
  unused                         0 (0.0%)
    discarded                    0
    left over                    0
  most stockpiled                0 of 1,024
END

# The mean is exactly half the square root of the count.
expect_report --temperature 2000 --luck 22 --segments 36 --hops 100 --top 0 --diffusion <<END
History from aaa to dmn
  segments                      36
  hops                       3,600
Distance
  along the path           1,080.0 nm
  start to end                 6.8 nm
Visits
  sites visited              1,101 of 4,096
Diffusion
  time                   2.293e-10 s
  coefficient            7.849e-04 cm2/s (rough: run longer)
  error                  1.278e-04 cm2/s
  window                         1 segment
Mean squared displacement, by segments in a window
  1                      3.000e+00 nm2 in 6.370e-12 s (36 windows)
Work, in segments, by 1 worker
  simulated                     36
  unused                         0 (0.0%)
    discarded                    0
    left over                    0
  most stockpiled                0 of 1,024
END

# One segment too few for any window.
expect_report --segments 19 --hops 1 --top 2 --diffusion <<END
History from aaa to bbb
  segments                      19
  hops                          19
Distance
  along the path               5.7 nm
  start to end                 0.5 nm
Visits
  sites visited                  8 of 4,096
  bbb                            5 (26.3%)
  aaa                            3 (15.8%)
Diffusion
  time                   1.080e-10 s
  coefficient              unknown (needs more segments)
Work, in segments, by 1 worker
  simulated                     19
  unused                         0 (0.0%)
    discarded                    0
    left over                    0
  most stockpiled                0 of 1,024
END

# With a trace too, in another material.
expect_report --seed 7 --luck 4 --temperature 600 --start hip --segments 2699 --hops 2001 \
  --top 2 --diffusion --method relays --trace path.csv --every 100 <<END
History from hip to dff
  segments                   2,699
  hops                   5,400,699
Distance
  along the path       1,620,209.7 nm
  start to end                30.4 nm
Visits
  sites visited              4,064 of 4,096
  clp                        6,128 (0.1%)
  ncg                        5,881 (0.1%)
Diffusion
  time                   2.092e-06 s
  coefficient            9.830e-07 cm2/s
  error                  5.730e-08 cm2/s
  window                        16 segments
Mean squared displacement, by segments in a window
  1                      5.568e-01 nm2 in 7.750e-10 s (2,699 windows)
  2                      9.910e-01 nm2 in 1.550e-09 s (1,349 windows)
  4                      1.815e+00 nm2 in 3.100e-09 s (674 windows)
  8                      3.713e+00 nm2 in 6.200e-09 s (337 windows)
  16                     7.314e+00 nm2 in 1.240e-08 s (168 windows)
  32                     1.543e+01 nm2 in 2.480e-08 s (84 windows)
  64                     3.468e+01 nm2 in 4.960e-08 s (42 windows)
  128                    6.596e+01 nm2 in 9.920e-08 s (21 windows)
Work, in segments, by 1 worker
  simulated                  2,699
  unused                         0 (0.0%)
    discarded                    0
    left over                    0
  most stockpiled                0 of 1,024
END

# A lucky run, whose coefficient is three errors too high.
expect_report --segments 5000 --luck 83 --top 1 --diffusion <<END
History from aaa to mcg
  segments                   5,000
  hops                 500,000,000
Distance
  along the path     150,000,000.0 nm
  start to end                10.4 nm
Visits
  sites visited              1,656 of 4,096
  pnm                    2,179,884 (0.4%)
Diffusion
  time                   2.062e-03 s
  coefficient            1.198e-10 cm2/s (rough: run longer)
  error                  1.458e-11 cm2/s
  window                       128 segments
Mean squared displacement, by segments in a window
  1                      1.567e-01 nm2 in 4.125e-07 s (5,000 windows)
  2                      1.782e-01 nm2 in 8.249e-07 s (2,500 windows)
  4                      2.255e-01 nm2 in 1.650e-06 s (1,250 windows)
  8                      3.349e-01 nm2 in 3.300e-06 s (625 windows)
  16                     5.412e-01 nm2 in 6.599e-06 s (312 windows)
  32                     9.704e-01 nm2 in 1.320e-05 s (156 windows)
  64                     1.786e+00 nm2 in 2.640e-05 s (78 windows)
  128                    3.794e+00 nm2 in 5.280e-05 s (39 windows)
Work, in segments, by 1 worker
  simulated                  5,000
  unused                         0 (0.0%)
    discarded                    0
    left over                    0
  most stockpiled                0 of 1,024
END

# The coefficient is from the second longest length.
expect_report --segments 6000 --luck 8 --top 1 --diffusion <<END
History from aaa to afj
  segments                   6,000
  hops                 600,000,000
Distance
  along the path     180,000,000.0 nm
  start to end                 9.6 nm
Visits
  sites visited              1,616 of 4,096
  pnm                    4,944,264 (0.8%)
Diffusion
  time                   2.578e-03 s
  coefficient            1.084e-10 cm2/s (rough: run longer)
  error                  1.527e-11 cm2/s
  window                       128 segments
Mean squared displacement, by segments in a window
  1                      1.551e-01 nm2 in 4.297e-07 s (6,000 windows)
  2                      1.802e-01 nm2 in 8.594e-07 s (3,000 windows)
  4                      2.323e-01 nm2 in 1.719e-06 s (1,500 windows)
  8                      3.192e-01 nm2 in 3.437e-06 s (750 windows)
  16                     5.170e-01 nm2 in 6.875e-06 s (375 windows)
  32                     8.730e-01 nm2 in 1.375e-05 s (187 windows)
  64                     1.709e+00 nm2 in 2.750e-05 s (93 windows)
  128                    3.577e+00 nm2 in 5.500e-05 s (46 windows)
  256                    6.363e+00 nm2 in 1.100e-04 s (23 windows)
Work, in segments, by 1 worker
  simulated                  6,000
  unused                         0 (0.0%)
    discarded                    0
    left over                    0
  most stockpiled                0 of 1,024
END

# One window too few for the coefficient not to be marked as rough.
expect_report --temperature 600 --hops 2001 --segments 1279 --luck 2 --top 0 --diffusion <<END
History from aaa to odo
  segments                   1,279
  hops                   2,559,279
Distance
  along the path         767,783.7 nm
  start to end                10.3 nm
Visits
  sites visited              3,736 of 4,096
Diffusion
  time                   9.994e-07 s
  coefficient            7.214e-07 cm2/s (rough: run longer)
  error                  6.342e-08 cm2/s
  window                        16 segments
Mean squared displacement, by segments in a window
  1                      5.672e-01 nm2 in 7.814e-10 s (1,279 windows)
  2                      9.338e-01 nm2 in 1.563e-09 s (639 windows)
  4                      1.770e+00 nm2 in 3.126e-09 s (319 windows)
  8                      3.401e+00 nm2 in 6.251e-09 s (159 windows)
  16                     5.411e+00 nm2 in 1.250e-08 s (79 windows)
  32                     1.133e+01 nm2 in 2.500e-08 s (39 windows)
Work, in segments, by 1 worker
  simulated                  1,279
  unused                         0 (0.0%)
    discarded                    0
    left over                    0
  most stockpiled                0 of 1,024
END

# Just enough windows for it not to be marked.
expect_report --temperature 600 --hops 2001 --segments 1280 --luck 2 --top 0 --diffusion <<END
History from aaa to oco
  segments                   1,280
  hops                   2,561,280
Distance
  along the path         768,384.0 nm
  start to end                10.5 nm
Visits
  sites visited              3,736 of 4,096
Diffusion
  time                   1.000e-06 s
  coefficient            7.346e-07 cm2/s
  error                  6.400e-08 cm2/s
  window                        16 segments
Mean squared displacement, by segments in a window
  1                      5.669e-01 nm2 in 7.814e-10 s (1,280 windows)
  2                      9.335e-01 nm2 in 1.563e-09 s (640 windows)
  4                      1.766e+00 nm2 in 3.126e-09 s (320 windows)
  8                      3.418e+00 nm2 in 6.251e-09 s (160 windows)
  16                     5.510e+00 nm2 in 1.250e-08 s (80 windows)
  32                     1.191e+01 nm2 in 2.500e-08 s (40 windows)
  64                     2.260e+01 nm2 in 5.001e-08 s (20 windows)
Work, in segments, by 1 worker
  simulated                  1,280
  unused                         0 (0.0%)
    discarded                    0
    left over                    0
  most stockpiled                0 of 1,024
END

# With --until, it's the windows that the history really has.
expect_report --until 2e-8 --temperature 1000 --hops 1000 --top 1 \
  --trace /dev/null --diffusion <<END
History from aaa to eck
  segments                     137
  hops                     137,000
  time                   2.004e-08 s
Distance
  along the path          41,100.0 nm
  start to end                21.3 nm
Visits
  sites visited              3,517 of 4,096
  bhg                          216 (0.2%)
Diffusion
  time                   2.004e-08 s
  coefficient            5.579e-05 cm2/s (rough: run longer)
  error                  5.420e-06 cm2/s
  window                         2 segments
Mean squared displacement, by segments in a window
  1                      4.428e+00 nm2 in 1.463e-10 s (137 windows)
  2                      9.791e+00 nm2 in 2.925e-10 s (68 windows)
  4                      1.551e+01 nm2 in 5.850e-10 s (34 windows)
Work, in segments, by 1 worker
  simulated                    137
  unused                         0 (0.0%)
    discarded                    0
    left over                    0
  most stockpiled                0 of 1,024
END
