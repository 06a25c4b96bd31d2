# splice
Makes one very long history of an ion hopping through a made-up material, on all cores. Workers simulate short segments from named sites, a splicer joins each one whose start matches the history's end, and a scheduler learns where segments lead and orders them where they'll probably be needed.

    stet build -o tmp/splice
    tmp/splice --top 3
    tmp/splice --temperature 400 --start hip --segments 2000 --stockpile 64
    tmp/splice --help

The first run prints this. The last part depends on the threads' timing, and the rest never does.

    History from aaa to lpo
      segments                  10,000
      hops               1,000,000,000
    Distance
      along the path     300,000,000.0 nm
      start to end                12.0 nm
    Visits
      sites visited              2,336 of 4,096
      ecc                    3,385,882 (0.3%)
      hag                    3,358,435 (0.3%)
      hbg                    3,303,971 (0.3%)
    Work, in segments, by 4 workers
      simulated                 11,673
      unused                     1,673 (14.3%)
        discarded                  653
        left over                1,020
      most stockpiled            1,024 of 1,024

The material is a repeating cube of 16 × 16 × 16 sites, 0.3 nm apart, named by their coordinates from `aaa` to `ppp`. They form cages of eight, in which a cool ion rattles for millions of hops before it escapes. That's what makes its needs predictable. A hotter ion wastes more work, and a larger `--stockpile` wins some back.

That run of a billion hops took 2.4 s with one worker, and 0.7 s with four. Segments need some 10,000 hops to gain that much, and at 1,000 or fewer the workers mostly wait for each other. A run at 300 K takes about 14 MB however long it is. In a very hot crystal, each stockpiled segment can take 300 KB.

## What's proved
These hold in whatever order segments come back (src/splicer.stet, src/dispatcher.stet and src/history.stet).
- Each spliced segment starts where the previous one ended.
- One site's segments are used in the order they were requested, with none skipped and none used twice.
- The stockpile, counting segments that are still being simulated, never exceeds its bound. The one segment that the history is waiting for is extra.
- Whenever a worker comes back and the history isn't complete, the segment that it needs next is given to that worker, unless another already has it. A full stockpile doesn't stop that.
- Every segment that was ordered is spliced, discarded or still held, and the visits add up to the hops that the spliced segments recorded.

## What's only tested
- The history is the same for any workers and any stockpile. It's compared with a plain version that has no splicer, under generated orders of finishing and simulated races. On real threads, it's compared with a single worker's.
- The threads deliver all that they're given, and idle ones wake up and stop.
- The scheduler keeps workers useful.
- The physics: each hop's chance, what a segment records, and that visits follow Boltzmann's law.
- The distances, the options and the printed report.

Every delivery is checked as it's made, so a segment that wasn't ordered, or that came twice, would end the run.
