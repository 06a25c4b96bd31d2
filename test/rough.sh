#!/bin/sh
# Runs the built program, $PROGRAM, on the owner's examples of marking a rough coefficient.
. "$(dirname "$0")/helpers.sh"

# A lucky run, whose coefficient is three errors too high.
expect_report --segments 5000 --luck 83 --top 1 --diffusion <<END
History from aaa to mcg
  segments                   5,000
  hops                 500,000,000
Distance
  along the path     150,000,000.0 nm
  start to end                10.4 nm
Visits
  sites visited              1,656 of 4,096
  pnm                    2,179,884 (0.4%)
Diffusion
  time                   2.062e-03 s
  coefficient            1.198e-10 cm2/s (rough: run longer)
  error                  1.458e-11 cm2/s
  window                       128 segments
Mean squared displacement, by segments in a window
  1                      1.567e-01 nm2 in 4.125e-07 s (5,000 windows)
  2                      1.782e-01 nm2 in 8.249e-07 s (2,500 windows)
  4                      2.255e-01 nm2 in 1.650e-06 s (1,250 windows)
  8                      3.349e-01 nm2 in 3.300e-06 s (625 windows)
  16                     5.412e-01 nm2 in 6.599e-06 s (312 windows)
  32                     9.704e-01 nm2 in 1.320e-05 s (156 windows)
  64                     1.786e+00 nm2 in 2.640e-05 s (78 windows)
  128                    3.794e+00 nm2 in 5.280e-05 s (39 windows)
Work, in segments, by 1 worker
  simulated                  5,000
  unused                         0 (0.0%)
    discarded                    0
    left over                    0
  most stockpiled                0 of 1,024
END

# The coefficient is from the second longest length.
expect_report --segments 6000 --luck 8 --top 1 --diffusion <<END
History from aaa to afj
  segments                   6,000
  hops                 600,000,000
Distance
  along the path     180,000,000.0 nm
  start to end                 9.6 nm
Visits
  sites visited              1,616 of 4,096
  pnm                    4,944,264 (0.8%)
Diffusion
  time                   2.578e-03 s
  coefficient            1.084e-10 cm2/s (rough: run longer)
  error                  1.527e-11 cm2/s
  window                       128 segments
Mean squared displacement, by segments in a window
  1                      1.551e-01 nm2 in 4.297e-07 s (6,000 windows)
  2                      1.802e-01 nm2 in 8.594e-07 s (3,000 windows)
  4                      2.323e-01 nm2 in 1.719e-06 s (1,500 windows)
  8                      3.192e-01 nm2 in 3.437e-06 s (750 windows)
  16                     5.170e-01 nm2 in 6.875e-06 s (375 windows)
  32                     8.730e-01 nm2 in 1.375e-05 s (187 windows)
  64                     1.709e+00 nm2 in 2.750e-05 s (93 windows)
  128                    3.577e+00 nm2 in 5.500e-05 s (46 windows)
  256                    6.363e+00 nm2 in 1.100e-04 s (23 windows)
Work, in segments, by 1 worker
  simulated                  6,000
  unused                         0 (0.0%)
    discarded                    0
    left over                    0
  most stockpiled                0 of 1,024
END

# One window too few to go unmarked.
expect_report --temperature 600 --hops 2001 --segments 1279 --luck 2 --top 0 --diffusion <<END
History from aaa to odo
  segments                   1,279
  hops                   2,559,279
Distance
  along the path         767,783.7 nm
  start to end                10.3 nm
Visits
  sites visited              3,736 of 4,096
Diffusion
  time                   9.994e-07 s
  coefficient            7.214e-07 cm2/s (rough: run longer)
  error                  6.342e-08 cm2/s
  window                        16 segments
Mean squared displacement, by segments in a window
  1                      5.672e-01 nm2 in 7.814e-10 s (1,279 windows)
  2                      9.338e-01 nm2 in 1.563e-09 s (639 windows)
  4                      1.770e+00 nm2 in 3.126e-09 s (319 windows)
  8                      3.401e+00 nm2 in 6.251e-09 s (159 windows)
  16                     5.411e+00 nm2 in 1.250e-08 s (79 windows)
  32                     1.133e+01 nm2 in 2.500e-08 s (39 windows)
Work, in segments, by 1 worker
  simulated                  1,279
  unused                         0 (0.0%)
    discarded                    0
    left over                    0
  most stockpiled                0 of 1,024
END

# Just enough windows.
expect_report --temperature 600 --hops 2001 --segments 1280 --luck 2 --top 0 --diffusion <<END
History from aaa to oco
  segments                   1,280
  hops                   2,561,280
Distance
  along the path         768,384.0 nm
  start to end                10.5 nm
Visits
  sites visited              3,736 of 4,096
Diffusion
  time                   1.000e-06 s
  coefficient            7.346e-07 cm2/s
  error                  6.400e-08 cm2/s
  window                        16 segments
Mean squared displacement, by segments in a window
  1                      5.669e-01 nm2 in 7.814e-10 s (1,280 windows)
  2                      9.335e-01 nm2 in 1.563e-09 s (640 windows)
  4                      1.766e+00 nm2 in 3.126e-09 s (320 windows)
  8                      3.418e+00 nm2 in 6.251e-09 s (160 windows)
  16                     5.510e+00 nm2 in 1.250e-08 s (80 windows)
  32                     1.191e+01 nm2 in 2.500e-08 s (40 windows)
  64                     2.260e+01 nm2 in 5.001e-08 s (20 windows)
Work, in segments, by 1 worker
  simulated                  1,280
  unused                         0 (0.0%)
    discarded                    0
    left over                    0
  most stockpiled                0 of 1,024
END

# With --until, it's the windows that the history really has.
expect_report --until 2e-8 --temperature 1000 --hops 1000 --top 1 \
  --trace /dev/null --diffusion <<END
History from aaa to eck
  segments                     137
  hops                     137,000
  time                   2.004e-08 s
Distance
  along the path          41,100.0 nm
  start to end                21.3 nm
Visits
  sites visited              3,517 of 4,096
  bhg                          216 (0.2%)
Diffusion
  time                   2.004e-08 s
  coefficient            5.579e-05 cm2/s (rough: run longer)
  error                  5.420e-06 cm2/s
  window                         2 segments
Mean squared displacement, by segments in a window
  1                      4.428e+00 nm2 in 1.463e-10 s (137 windows)
  2                      9.791e+00 nm2 in 2.925e-10 s (68 windows)
  4                      1.551e+01 nm2 in 5.850e-10 s (34 windows)
Work, in segments, by 1 worker
  simulated                    137
  unused                         0 (0.0%)
    discarded                    0
    left over                    0
  most stockpiled                0 of 1,024
END
