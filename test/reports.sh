#!/bin/sh
# Runs the built program, $PROGRAM, on the owner's examples of a report, and with no room for one.
. "$(dirname "$0")/helpers.sh"

# The coldest run that's allowed.
expect_report --temperature 230 --segments 500 --hops 1000000 --top 3 <<END
History from aaa to ppa
  segments                     500
  hops                 500,000,000
Distance
  along the path     150,000,000.0 nm
  start to end                 0.4 nm
Visits
  sites visited                 24 of 4,096
  pbb                   84,877,798 (17.0%)
  obb                   74,563,515 (14.9%)
  pab                   61,908,946 (12.4%)
Work, in segments, by 1 worker
  simulated                    500
  unused                         0 (0.0%)
    discarded                    0
    left over                    0
  most stockpiled                0 of 1,024
END

# Another history of the usual material.
expect_report --luck 2 --segments 1000 --top 3 <<END
History from aaa to dmb
  segments                   1,000
  hops                 100,000,000
Distance
  along the path      30,000,000.0 nm
  start to end                 1.5 nm
Visits
  sites visited                248 of 4,096
  cma                    2,686,018 (2.7%)
  dma                    2,609,029 (2.6%)
  dmb                    2,568,534 (2.6%)
Work, in segments, by 1 worker
  simulated                  1,000
  unused                         0 (0.0%)
    discarded                    0
    left over                    0
  most stockpiled                0 of 1,024
END

# Without --luck, the luck is the seed.
expect_report --seed 7 --temperature 450 --segments 300 --hops 2001 --start hip --top 3 <<END
History from hip to omi
  segments                     300
  hops                     600,300
Distance
  along the path         180,090.0 nm
  start to end                 3.6 nm
Visits
  sites visited                152 of 4,096
  gll                       17,487 (2.9%)
  hkk                       15,482 (2.6%)
  hlk                       15,338 (2.6%)
Work, in segments, by 1 worker
  simulated                    300
  unused                         0 (0.0%)
    discarded                    0
    left over                    0
  most stockpiled                0 of 1,024
END

# A luck of 0 is a luck like any other.
expect_report --seed 7 --luck 0 --temperature 450 --segments 300 --hops 2001 --start hip \
  --method relays --top 3 <<END
History from hip to bal
  segments                     300
  hops                     600,300
Distance
  along the path         180,090.0 nm
  start to end                 5.3 nm
Visits
  sites visited                248 of 4,096
  naj                        9,996 (1.7%)
  mai                        9,842 (1.6%)
  nai                        9,669 (1.6%)
Work, in segments, by 1 worker
  simulated                    300
  unused                         0 (0.0%)
    discarded                    0
    left over                    0
  most stockpiled                0 of 1,024
END

# Many short segments, at the usual temperature.
expect_report --segments 250000 --hops 1000 --top 3 <<END
History from aaa to fne
  segments                 250,000
  hops                 250,000,000
Distance
  along the path      75,000,000.0 nm
  start to end                 3.6 nm
Visits
  sites visited                648 of 4,096
  pbb                    3,168,493 (1.3%)
  obb                    2,857,027 (1.1%)
  pab                    2,480,878 (1.0%)
Work, in segments, by 1 worker
  simulated                250,000
  unused                         0 (0.0%)
    discarded                    0
    left over                    0
  most stockpiled                0 of 1,024
END

# The shortest segments that a relay can walk.
expect_report --method relays --hops 128 --segments 1500 --temperature 500 --top 2 --verbose <<END
History from aaa to adp
  segments                   1,500
  hops                     192,000
Distance
  along the path          57,600.0 nm
  start to end                 0.9 nm
Visits
  sites visited                104 of 4,096
  bcc                        6,305 (3.3%)
  acc                        6,108 (3.2%)
Work, in segments, by 1 worker
  simulated                  1,500
  unused                         0 (0.0%)
    discarded                    0
    left over                    0
  most stockpiled                0 of 1,024
Walked, in segments
  hop by hop                     0
  in packs                       0
  in swarms                      0
  by relay                   1,500
END

# With no stockpile, a batch is too small for a pack.
expect_report --method packs --hops 300 --segments 200 --temperature 900 --top 1 \
  --stockpile 0 --verbose <<END
History from aaa to jjk
  segments                     200
  hops                      60,000
Distance
  along the path          18,000.0 nm
  start to end                 8.0 nm
Visits
  sites visited              1,606 of 4,096
  kkh                          277 (0.5%)
Work, in segments, by 1 worker
  simulated                    200
  unused                         0 (0.0%)
    discarded                    0
    left over                    0
  most stockpiled                0 of 0
Walked, in segments
  hop by hop                   200
  in packs                       0
  in swarms                      0
  by relay                       0
END

# Extreme options, and a --top above the number of sites visited.
expect_report --seed -7 --luck -9223372036854775808 --start ppp \
  --temperature 9223372036854775807 --segments 3 --hops 4 --top 5000 <<END
History from ppp to aab
  segments                       3
  hops                          12
Distance
  along the path               3.6 nm
  start to end                 0.7 nm
Visits
  sites visited                  9 of 4,096
  opa                            3 (25.0%)
  opp                            2 (16.7%)
  aaa                            1 (8.3%)
  aab                            1 (8.3%)
  oaa                            1 (8.3%)
  opb                            1 (8.3%)
  opo                            1 (8.3%)
  paa                            1 (8.3%)
  ppa                            1 (8.3%)
Work, in segments, by 1 worker
  simulated                      3
  unused                         0 (0.0%)
    discarded                    0
    left over                    0
  most stockpiled                0 of 1,024
END

if [ -w /dev/full ]; then
  expect_error 1 'the report was lost: "standard output": the disk is full' \
    --segments 1000 --hops 10 > /dev/full
fi
