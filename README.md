# splice
Makes one very long history of an ion hopping through a made-up material, on all cores. Workers simulate short segments from named sites, a splicer joins each one whose start matches the history's end, and a scheduler learns where segments lead and orders them where they'll probably be needed.

    stet build -o tmp/splice
    tmp/splice --top 3
    tmp/splice --temperature 400 --start hip --segments 2000 --stockpile 64
    tmp/splice --help

The first run prints this. The last part depends on the threads' timing, and the rest never does.

    History from aaa to lpo
      segments                  10,000
      hops               1,000,000,000
    Distance
      along the path     300,000,000.0 nm
      start to end                12.0 nm
    Visits
      sites visited              2,336 of 4,096
      ecc                    3,385,882 (0.3%)
      hag                    3,358,435 (0.3%)
      hbg                    3,303,971 (0.3%)
    Work, in segments, by 4 workers
      simulated                 12,327
      unused                     2,327 (18.9%)
        discarded                1,318
        left over                1,009
      most stockpiled            1,024 of 1,024

The material is a repeating cube of 16 × 16 × 16 sites, 0.3 nm apart, named by their coordinates from `aaa` to `ppp`. They form cages of eight, in which a cool ion rattles for millions of hops before it escapes. That's what makes its needs predictable. A hotter ion wastes more work, and a larger `--stockpile` wins some back.

## Speed
That run of a billion hops took 0.20 s with one worker, and 0.07 s with four. These are the times on four otherwise idle cores with AVX-512. With only AVX2, the six runs take about 13 s in all.

| | 300 K | 600 K | 1000 K |
|---|---|---|---|
| 50,000 segments of 100,000 hops | 0.34 s | 0.71 s | 0.91 s |
| 1,000,000 segments of 1,000 hops | 0.12 s | 0.23 s | 0.29 s |

Each takes 4 to 11 MB. Memory grows while the ion is reaching new sites, and then levels off: at about 12 MB for 30 million short segments, with the usual stockpile. In a very hot crystal, each stockpiled segment can take about 6 KB.

Every hop is still drawn from its segment's own random stream, but most are worked out many at a time. src/plan.stet picks the method, after timing the candidates for under a millisecond.
- A **pack** walks 16 segments side by side, and suits a hot ion (src/pack.stet).
- A **swarm** walks 32 short segments that start in one cage (src/swarm.stet).
- A **relay** cuts a cold ion's long segment into 32 legs, and walks them as a swarm (src/relay.stet).
- Where none of those gains, a segment goes hop by hop.

`--method` picks one without a timing, and `--verbose` reports how many segments each really walked.

To keep so many segments going at once, the scheduler also orders *scouts*, just to learn where they end. They're reported as discarded, so a run with short segments may simulate twice as many as it splices. Short segments also get a *foreman*, one worker that deals with the splicer for all the others (src/workers.stet).

## What's proved
These hold in whatever order segments come back (src/splicer.stet, src/dispatcher.stet and src/history.stet).
- Each spliced segment starts where the previous one ended.
- One site's segments are used in the order they were requested, with none skipped and none used twice.
- The stockpile, counting scouts and segments that are still being simulated, never exceeds its bound. The one segment that the history is waiting for is extra.
- Whenever a worker's results are handed in and the history isn't complete, the segment that it needs next is first among that worker's new orders, unless it's already out. A full stockpile doesn't stop that.
- Every segment that was ordered is spliced, discarded, still held or out as a scout.
- Adding a segment to a worker's totals, or those to the history's, raises the sum of all visits by just the hops that were recorded. That each spliced segment is added once, and no other, is only tested.

## What's only tested
- The history is the same for any workers and any stockpile. It's compared with a plain version that has no splicer, under generated orders of finishing and simulated races. On real threads, it's compared with a single worker's.
- Packs, swarms and relays give what going hop by hop gives. They're compared with the plain version, and test/histories.sh checks whole histories against those of the program before it was tuned.
- The threads and the foreman's mail deliver all that they're given, and idle workers wake up and stop.
- The scheduler keeps workers useful.
- The physics: each hop's chance, what a segment records, and that visits follow Boltzmann's law.
- The distances, the options and the printed report.

Every delivery to the stockpile is checked as it's made, so a segment that wasn't ordered, or that came twice, would end the run. A scout's end isn't checked, since it's only used for advice.
