# splice
Makes one very long history of an ion hopping through a made-up material, on all cores. Workers simulate short segments from named sites, a splicer joins each one whose start matches the history's end, and a scheduler learns where segments lead and orders them where they'll probably be needed.

    stet build -o tmp/splice
    tmp/splice --top 3
    tmp/splice --temperature 400 --start hip --segments 2000 --stockpile 64
    tmp/splice --seed 7 --luck 2
    tmp/splice --until 0.001 --temperature 600
    tmp/splice --diffusion --trace path.csv --every 10
    tmp/splice --help

The first run prints this. The last part depends on the threads' timing, and the rest never does.

    History from aaa to lpo
      segments                  10,000
      hops               1,000,000,000
    Distance
      along the path     300,000,000.0 nm
      start to end                12.0 nm
    Visits
      sites visited              2,336 of 4,096
      ecc                    3,385,882 (0.3%)
      hag                    3,358,435 (0.3%)
      hbg                    3,303,971 (0.3%)
    Work, in segments, by 4 workers
      simulated                 12,327
      unused                     2,327 (18.9%)
        discarded                1,318
        left over                1,009
      most stockpiled            1,024 of 1,024

The material is a repeating cube of 16 × 16 × 16 sites, 0.3 nm apart, named by their coordinates from `aaa` to `ppp`. They form cages of eight, in which a cool ion rattles for millions of hops before it escapes. That's what makes its needs predictable. A hotter ion wastes more work, and a larger `--stockpile` wins some back.

Two things can mislead a study.
- **In the cold, a cage's chance of escape is off,** since chances are rounded to one in 2^32. So a `--temperature` below 230 is refused. At 230 K, the worst of the 512 cages is off by 4.3% with seed 1, and that's typical. Among the seeds from 1 to 300 the worst is off by 10%, and among those up to 100,000 it's 39% too low (seed 38889). None of those has a cage that the ion can't leave, though a far rarer seed could. For the first 300 seeds, the worst is 2.2% at 250 K, and under 0.1% at 300 K.
- **For independent histories of one material, vary `--luck`, and not `--start`.** `--seed` chooses the material, and `--luck` the ion's random draws. Without `--luck`, the luck is the value of `--seed`. Runs with the same seed and luck use the same segments, even from different starts.

## Measuring
Each hop takes the mean stay at the site that it leaves, which is 1 over the sum of that site's six rates. A rate is 10^13 × exp(−barrier / kT) per second. Nothing is drawn for the clock, so measuring never changes the history. For one seed and luck, what's measured is the same, byte for byte, with any workers, stockpile and method.

### Running until a given time
`--until SECONDS` ends the history with the first segment at whose end the clock reads SECONDS or more. That segment is kept whole, so there's always at least one, and the history may last up to a segment longer than was asked. The report gains the history's time. With `--until 0.001`, it begins:

    History from aaa to oka
      segments                   2,546
      hops                 254,600,000
      time                   1.000e-03 s

SECONDS is a decimal number above 0, such as `0.001`, `2e-6` or `1.5E-6`, with no unit. The clock is right to one part in ten million, and a segment that ends closer than that to SECONDS may count either way.

With `--segments` too, whichever comes first ends the history, and the time is given either way. Without it, the usual 10,000 doesn't apply, and the only limit is the most that `--segments` would accept with that `--hops`. So mind the scale: a millisecond is 635 of the usual segments at 230 K, and 68,373 at 1,000 K.

The history, the parts that `--diffusion` adds and the trace are those that `--segments` gives for the same count.

### How fast the ion diffuses
`--diffusion` adds two parts to the report, between Visits and Work. For the run above, they are:

    Diffusion
      time                   4.142e-03 s
      coefficient            7.058e-11 cm2/s (rough: run longer)
      error                  9.742e-12 cm2/s
      window                       256 segments
    Mean squared displacement, by segments in a window
      1                      1.519e-01 nm2 in 4.142e-07 s (10,000 windows)
      2                      1.775e-01 nm2 in 8.285e-07 s (5,000 windows)
      …
      256                    4.491e+00 nm2 in 1.060e-04 s (39 windows)

The history is cut into windows of 1 segment, then of 2, 4, 8 and so on. Each length that has at least 20 finished windows is listed, with the mean of their squared distances from start to end, unwrapped, and with its share of the history's time.

Short windows mostly measure rattling in a cage, which reads eight times too high at 300 K. So the coefficient comes from the shortest listed length whose mean, in nm², is at least half the square root of its count of windows. It's that mean over 6 times a window's time, and the error is the mean's standard error, scaled alike. If no length qualifies, the coefficient is unknown, and the run needs more segments.

**A run that's barely long enough for a coefficient tends to read high,** since it only gets one if the ion happened to go far. The error doesn't allow for that. With the usual options, a million segments give 7.5e-11. With 5,000 segments, 29 of the first 200 lucks gave a coefficient, and those averaged 10.5e-11. With 100,000, all of the first 30 did, and averaged 7.8e-11.

So a coefficient whose length has fewer than 80 finished windows is marked `(rough: run longer)`, as it is above. The mark changes no figure, and the exit code is still 0. **An unmarked coefficient can still be off,** since one run can't show whether it was lucky. With 50,000 segments, none of the first 200 lucks is marked, and they range from 6.4e-11 to 10.2e-11.

### Where it went
`--trace FILE` writes a row for the start, for the end of every Nth segment, and for the last. N is `--every`, and 1 by default. A row has the segments so far, the clock, the site, and how far the ion is from its start along each axis, unwrapped. `--temperature 1000 --segments 5 --hops 1000 --every 2 --trace path.csv` writes:

    segment,time_s,site,x_nm,y_nm,z_nm
    0,0.00000000e+00,aaa,0.0,0.0,0.0
    2,2.93968907e-10,mnh,-1.2,-0.9,-2.7
    4,5.90795436e-10,lhi,-1.5,2.1,-2.4
    5,7.33953237e-10,cln,0.6,3.3,-0.9

What was in FILE is replaced as the run starts, unless the run is refused. FILE may be a pipe, a terminal or /dev/null. If it's slow, the run waits for it. If it can't be created or written, the run ends at once, with exit code 1 and no report, and the rows that were written stay.

An ordinary file has more rules.
- **It can't be the report's file,** by any name or link, as in `--trace /dev/stdout >> log`. That's a bad option, so the run exits with 2 and leaves the file alone.
- **Only one run traces to it at a time.** Another that's given it, by any name or link, ends at once with exit code 1 and a message that it's in use. Once the first has ended, even by being killed, the next replaces the file. This takes a lock on the file itself, so **on a file system that has no locks, or doesn't share them between machines, both runs go on,** and spoil the trace.
- **After a failed write, it holds whole lines only,** and is empty if even the header didn't fit. Half a row can still be left by a kill, by a disk that won't let the file be cut, or by a network disk that only reports the failure as the file is closed.

For the last two, /dev/stderr counts as a pipe, wherever it leads. So `--trace /dev/stderr 2>> log` adds to the log, and doesn't keep other runs from it.

### What they cost
A run with `--until` takes about as long as the same history with `--diffusion`, or up to 10% longer if its segments have only a few hops. It plans its work by a guess at how many segments the time needs, which it revises as it goes.

With segments of 100,000 hops, none of the three costs enough to measure. With shorter ones, on four cores:
- Measuring adds about 10% at 1,000 hops, and 30 to 60% at 30.
- Each row of a trace takes about 40 bytes and 0.2 µs, during which no other segment is spliced. A million segments of 1,000 hops at 300 K took 0.18 s unmeasured, and 0.42 s with a row for each, against 3 s on one worker. Below about 100 hops, such a trace leaves little to gain from more workers, so raise `--every`.
- Memory still levels off. Each stockpiled segment takes about 100 bytes more.

## Speed
That run of a billion hops took 0.20 s with one worker, and 0.07 s with four. These are the times on four otherwise idle cores with AVX-512. With only AVX2, the six runs take about 13 s in all.

| | 300 K | 600 K | 1000 K |
|---|---|---|---|
| 50,000 segments of 100,000 hops | 0.34 s | 0.71 s | 0.91 s |
| 1,000,000 segments of 1,000 hops | 0.12 s | 0.23 s | 0.29 s |

Each takes 4 to 11 MB. Memory grows while the ion is reaching new sites, and then levels off: at about 13 MB for 30 million short segments, with the usual stockpile. With a large one it keeps creeping up long after that: from 16 MB at 30 million segments to 42 MB at 300 million, with `--stockpile 20000`. In a very hot crystal, each stockpiled segment can take about 6 KB, or twice that if it has millions of hops.

With segments of a few hundred hops or less and a `--stockpile` under about 16 for each worker, the threads mostly wait for each other. Then `--workers 1` can be ten times as fast.

Every hop is still drawn from its segment's own random stream, but most are worked out many at a time. src/plan.stet picks the method, after timing the candidates for under a millisecond.
- A **pack** walks 16 segments side by side, and suits a hot ion (src/pack.stet).
- A **swarm** walks 32 short segments that start in one cage (src/swarm.stet).
- A **relay** cuts a cold ion's long segment into 32 legs, and walks them as a swarm (src/relay.stet).
- Where none of those gains, a segment goes hop by hop.

`--method` picks one without a timing, and `--verbose` reports how many segments each really walked.

To keep so many segments going at once, the scheduler also orders *scouts*, just to learn where they end. They're reported as discarded, so a run with short segments may simulate twice as many as it splices. Short segments also get a *foreman*, one worker that deals with the splicer for all the others (src/workers.stet).

## What's proved
Two gaps apply to all of these rules.
- The proofs don't rule out a panic, or a run that never ends.
- They cover the steps that workers take, in any order, but not the threads themselves (src/workers.stet). It's only tested that the threads take just those steps, wake when they're called, and leave no work behind when they stop.

**The run that was asked for** (src/main.stet).
- No history is reported for a `--temperature` below 230.
- The workers are given the hop chances for `--temperature` and the material of `--seed`, whatever `--luck` is.
- Their luck is `--luck`, or `--seed` without it. That each segment's draws come from that luck is only tested.

**Splicing,** in whatever order segments come back (src/splicer.stet and src/dispatcher.stet).
- The first segment starts at `--start`, and each later one where the previous one ended.
- One site's segments are used in the order they were requested, with none skipped and none used twice.
- The stockpile never exceeds `--stockpile`, counting segments that are still being simulated, but not the one that the history is waiting for. Scouts count too, but that none is left out of the count is only tested.
- The counts of segments that are spliced, discarded, still held or out as scouts add up to the number that were requested.

**Simulating,** hop by hop or in packs, swarms or relays (src/walker.stet and src/paths.stet).
- A worker answers each request once, with a segment, or for a scout with just an end.
- Segments from different sites, or with different places in one site's order, never get the same number for their random stream.
- A segment's visits and displacement are those of a path of exactly `--hops` hops between neighboring sites, from its start to its end. That this is the path that its random stream picks is only tested, and so is a scout's end.

**Adding up** (src/circuit.stet, src/shelf.stet and src/workers.stet).
- A worker's totals of visits and displacement count each of its spliced segments once, and no other.
- Each worker hands in its totals once, after it has been told to stop and has checked once more which of its segments were spliced. The history's totals are the sum of what's handed in.

**Measuring** (src/gauge.stet, src/dispatcher.stet, src/walker.stet and src/main.stet).
- The clock and the ion's position add up the time and displacement that a worker gives for each spliced segment, once and in order, and for no other. That the worker gives the true ones is only tested.
- With `--until`, a reported history has at least one segment, and the clock was short of the time before its last. Turning SECONDS into a time on that clock is only tested.
- Workers are told to stop only when the clock has reached that time, or the history has come to its limit. The limit is `--segments`, or with `--until` alone, the most that `--segments` would accept. That the history really got there is checked on every run.
- With `--until`, the report is given the clock at the history's end.
- A row is made for the trace after every Nth segment and the last, and after no other. That N is `--every`, and that the rows reach FILE, is only tested.
- A run that refuses an option doesn't create the trace, and only the trace's code touches any file. A traced run simulates nothing until its file has been created.
- FILE is only opened once it has been found not to be the report's file. Telling whether it is that file is only tested.
- An ordinary FILE isn't emptied or written until the run has locked it, or found that its file system has no locks. Telling which files are ordinary is only tested, and so is that the lock lasts until the trace ends.

**Getting a worker** (src/dispatcher.stet, src/mail.stet and src/workers.stet).
- The current site can always get a worker, even with the stockpile full. When a worker's results come in, the segment that the history needs next is the first of its new requests, unless that one is already with a worker.
- If there's a foreman, it leaves those requests in that worker's mailbox, and calls the worker if it's waiting. A mailbox loses nothing, and never tells a worker to wait or stop while it has requests. That the foreman keeps coming round is only tested.

**Memory** (src/circuit.stet and src/scheduler.stet). These rules count entries, and not bytes. They leave out the rest of the program's memory, such as what measuring and the trace hold, so that memory as a whole levels off is only tested.
- A worker never keeps the visits of more segments than `--stockpile` plus one.
- The scheduler remembers the ends of at most that many upcoming segments for each site. Its other lists have limits that are fixed at the start.

## What's checked as it runs
Only a bug could fail one of these, and that would end the run with no report.
- The threads have finished the history: it has `--segments` segments, or has come to the end that `--until` sets. Its visits come to its segments times `--hops`. It's proved that no history is reported without these checks.
- Each segment that's delivered to the stockpile was requested, and hasn't come before.
- When a worker is told that a segment was spliced or discarded, it still has that very segment.
- In a measured run, each spliced segment has come with its own time and displacement, and the measured position ends up as far from the start as the report says.

## What's only tested
- For one seed and luck, the history is the same for any workers, stockpile and method. It's compared with a plain version that has no splicer, under generated orders of finishing, and under simulated races with each method. On real threads, it's compared with a single worker's.
- Packs, swarms and relays give what going hop by hop gives. test/histories.sh also checks whole histories against those of the program before it was tuned. The scripts and the tests of main name each method, and check that it really ran.
- Measuring doesn't change the history, and gives the same bytes with any workers, stockpile and method. The clock and the trace are compared with a plain version that times every hop, and the windows, coefficient, error and mark with one that keeps every window. test/traces.sh checks that the last row agrees with the report.
- `--until` ends the history where the plain version's clock reaches the time, with any workers, stockpile and method, and however wrong its guess at the length. The report and the trace are compared with those for as many `--segments`, on real threads too (test/until.sh).
- Of runs that trace to one file, only one gets it. That's tried with a second run at each of the first's file operations, and with real races and kills (test/trace_sharing.sh).
- A trace that fails ends the run, with a full disk or a closed pipe. At whichever byte the disk fills up, the file keeps just its whole lines.
- Idle workers wake up and stop.
- Memory levels off, with the usual stockpile. test/memory.sh compares the peaks for one and six million segments in a hot crystal, and for 30,000 and a million at 300 K, and for half a million and three million with a trace that's kept waiting. A test of the splicer checks that a queue that's emptied by discards gives its memory back.
- The scheduler keeps workers useful.
- The physics: each hop's chance, each cage's chance of escape, and that visits follow Boltzmann's law.
- The distances, the options and the printed report.
