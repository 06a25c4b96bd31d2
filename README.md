# splice
Makes one very long history of an ion hopping through a made-up material, on all cores. Workers simulate short segments from named sites, a splicer joins each one whose start matches the history's end, and a scheduler learns where segments lead and orders them where they'll probably be needed.

    stet build -o tmp/splice
    tmp/splice --top 3
    tmp/splice --temperature 400 --start hip --segments 2000 --stockpile 64
    tmp/splice --seed 7 --luck 2
    tmp/splice --help

The first run prints this. The last part depends on the threads' timing, and the rest never does.

    History from aaa to lpo
      segments                  10,000
      hops               1,000,000,000
    Distance
      along the path     300,000,000.0 nm
      start to end                12.0 nm
    Visits
      sites visited              2,336 of 4,096
      ecc                    3,385,882 (0.3%)
      hag                    3,358,435 (0.3%)
      hbg                    3,303,971 (0.3%)
    Work, in segments, by 4 workers
      simulated                 12,327
      unused                     2,327 (18.9%)
        discarded                1,318
        left over                1,009
      most stockpiled            1,024 of 1,024

The material is a repeating cube of 16 × 16 × 16 sites, 0.3 nm apart, named by their coordinates from `aaa` to `ppp`. They form cages of eight, in which a cool ion rattles for millions of hops before it escapes. That's what makes its needs predictable. A hotter ion wastes more work, and a larger `--stockpile` wins some back.

Two things can mislead a study.
- **In the cold, a cage's chance of escape is off,** since chances are rounded to one in 2^32. So a `--temperature` below 230 is refused. At 230 K, the worst of the 512 cages is off by 4.3% with seed 1, and that's typical. Among the seeds from 1 to 300 the worst is off by 10%, and among those up to 100,000 it's 39% too low (seed 38889). None of those has a cage that the ion can't leave, though a far rarer seed could. For the first 300 seeds, the worst is 2.2% at 250 K, and under 0.1% at 300 K.
- **For independent histories of one material, vary `--luck`, and not `--start`.** `--seed` chooses the material, and `--luck` the ion's random draws. Without `--luck`, the luck is the value of `--seed`. Runs with the same seed and luck use the same segments, even from different starts.

## Speed
That run of a billion hops took 0.20 s with one worker, and 0.07 s with four. These are the times on four otherwise idle cores with AVX-512. With only AVX2, the six runs take about 13 s in all.

| | 300 K | 600 K | 1000 K |
|---|---|---|---|
| 50,000 segments of 100,000 hops | 0.34 s | 0.71 s | 0.91 s |
| 1,000,000 segments of 1,000 hops | 0.12 s | 0.23 s | 0.29 s |

Each takes 4 to 11 MB. Memory grows while the ion is reaching new sites, and then levels off: at about 13 MB for 30 million short segments, with the usual stockpile. With a large one it keeps creeping up long after that: from 16 MB at 30 million segments to 42 MB at 300 million, with `--stockpile 20000`. In a very hot crystal, each stockpiled segment can take about 6 KB, or twice that if it has millions of hops.

With segments of a few hundred hops or less and a `--stockpile` under about 16 for each worker, the threads mostly wait for each other. Then `--workers 1` can be ten times as fast.

Every hop is still drawn from its segment's own random stream, but most are worked out many at a time. src/plan.stet picks the method, after timing the candidates for under a millisecond.
- A **pack** walks 16 segments side by side, and suits a hot ion (src/pack.stet).
- A **swarm** walks 32 short segments that start in one cage (src/swarm.stet).
- A **relay** cuts a cold ion's long segment into 32 legs, and walks them as a swarm (src/relay.stet).
- Where none of those gains, a segment goes hop by hop.

`--method` picks one without a timing, and `--verbose` reports how many segments each really walked.

To keep so many segments going at once, the scheduler also orders *scouts*, just to learn where they end. They're reported as discarded, so a run with short segments may simulate twice as many as it splices. Short segments also get a *foreman*, one worker that deals with the splicer for all the others (src/workers.stet).

## What's proved
The proofs are about calls that return. They don't rule out a panic, or a run that never ends.

**The run that was asked for** (src/main.stet).
- No history is reported for a `--temperature` below 230.
- The workers are given the hop table for `--temperature` and the material of `--seed`, whatever `--luck` is.
- Their luck is `--luck`, or `--seed` without it. That each segment's draws come from that luck is only tested.

**Splicing,** in whatever order segments come back (src/splicer.stet and src/dispatcher.stet).
- The first segment starts at `--start`, and each later one where the previous one ended.
- One site's segments are used in the order they were requested, with none skipped and none used twice.
- The stockpile, counting scouts and segments that are still being simulated, never exceeds `--stockpile`. The one segment that the history is waiting for is extra.
- Every segment that was ordered is spliced, discarded, still held or out as a scout.

**Simulating,** hop by hop or in packs, swarms or relays (src/walker.stet and src/paths.stet).
- A worker turns each order into one segment that carries that order, and each scout into one sighting.
- No two orders get the same number for their random stream.
- A segment's visits and laps are those of a path of exactly `--hops` hops between neighboring sites, from its order's site to its end. That this is the path that its random stream picks is only tested, and so is a scout's end.

**Adding up** (src/circuit.stet and src/shelf.stet).
- A worker's totals end up with each of its spliced segments once, and no other, at every site and along every axis. That holds in whatever order it, the foreman and the other workers take their steps.
- Each worker hands in its totals once, after it has been told to stop and has filed the receipts of one more trade. The history's totals are the sum of what's handed in.
- The circuit calls the real dispatcher, mailbox and walker, but it stands in for the threads in src/workers.stet. That they take only its steps, and that the history is complete and a worker's mail is empty by its last trade, is only tested.

**Getting a worker** (src/dispatcher.stet, src/mail.stet and src/workers.stet).
- Whenever a worker's results are handed in and the history isn't complete, the segment that it needs next is first among that worker's new orders, unless it's already out. A full stockpile doesn't stop that.
- The foreman posts those orders to that worker's mailbox, and rings if the worker is waiting. A mailbox passes on all orders, receipts and results, and never tells a worker to wait or stop while it has orders. That a bell wakes its thread, and that the foreman keeps making its rounds, is only tested.

**Memory** (src/circuit.stet and src/scheduler.stet). These count entries, and not bytes or the spare room in lists.
- A worker's shelf never has more slots than `--stockpile` plus one. This proof is the circuit's, and stops where that does.
- The scheduler remembers at most that many ends for each site, and its other lists have limits that are fixed at the start.

## What's checked as it runs
Only a bug could fail one of these, and that would end the run with no report.
- The history has `--segments` segments, and its visits come to that times `--hops`. It's proved that no history is reported without this check.
- Each segment that's delivered to the stockpile was ordered, and hasn't come before.
- Each receipt names the very segment that's in its slot of the shelf.

## What's only tested
- For one seed and luck, the history is the same for any workers, stockpile and method. It's compared with a plain version that has no splicer, under generated orders of finishing, and under simulated races with each method. On real threads, it's compared with a single worker's.
- Packs, swarms and relays give what going hop by hop gives. test/histories.sh also checks whole histories against those of the program before it was tuned. The scripts and the tests of main name each method, and check that it really ran.
- Idle workers wake up and stop.
- Memory levels off, with the usual stockpile. test/memory.sh compares the peaks for one and six million segments in a hot crystal, and for 30,000 and a million at 300 K. A test of the splicer checks that a queue that's emptied by discards gives its memory back.
- The scheduler keeps workers useful.
- The physics: each hop's chance, each cage's chance of escape, and that visits follow Boltzmann's law.
- The distances, the options and the printed report.
