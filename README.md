# splice
`splice` simulates one very long history of an ion hopping through a made-up battery material, and measures how fast the ion diffuses. It uses all of your cores, even though each hop depends on the last.

It does that by building the history from *segments*. A segment is a short run of hops from a named site, 100,000 of them unless you set `--hops`. Threads called *workers* simulate segments from the sites where the ion will probably be. The finished ones wait in the *stockpile*, and one is spliced on whenever it starts where the history ends. A segment that's simulated and never spliced is *unused work*, which costs time and doesn't change the result.

## Getting a history and a diffusion coefficient
Build the program, and ask for a million segments. The run takes about 8 seconds on four cores, and prints nothing until it ends.

    stet build -o tmp/splice
    tmp/splice --segments 1000000 --diffusion --top 3

It prints this report, in which `…` stands for 13 more rows. The last part depends on your cores and their timing, and the rest never does.

    History from aaa to oia
      segments               1,000,000
      hops             100,000,000,000
    Distance
      along the path   30,000,000,000.0 nm
      start to end               178.6 nm
    Visits
      sites visited              4,096 of 4,096
      gdg                   86,551,583 (0.1%)
      oen                   61,656,765 (0.1%)
      gho                   60,984,428 (0.1%)
    Diffusion
      time                   4.126e-01 s
      coefficient            7.663e-11 cm2/s
      error                  1.972e-12 cm2/s
      window                     1,024 segments
    Mean squared displacement, by segments in a window
      1                      1.522e-01 nm2 in 4.126e-07 s (1,000,000 windows)
      2                      1.740e-01 nm2 in 8.253e-07 s (500,000 windows)
      …
      32,768                 7.092e+02 nm2 in 1.352e-02 s (30 windows)
    Work, in segments, by 4 workers
      simulated              1,192,686
      unused                   192,686 (16.2%)
        discarded              191,668
        left over                1,018
      most stockpiled            1,024 of 1,024

The material is a repeating cube of 16 × 16 × 16 sites, 0.3 nm apart, which are named by their coordinates from `aaa` to `ppp`. They form *cages* of eight, in which a cool ion rattles for millions of hops before it escapes.

The answer is the coefficient, 7.663e-11 cm²/s, with a standard error of 0.2e-11. Long runs with these options come to 7.5e-11 on average. The Work part says that 16% of the segments were unused: they were either discarded, or left over in the stockpile at the end.

The usual run has 10,000 segments at 300 K. `--temperature` changes the heat, `--seed` chooses the material, and `--luck` chooses the ion's random draws. `tmp/splice --help` lists all the options.

### Can you trust the coefficient?
- **Run longer if it's unknown, or marked `(rough: run longer)`,** as it is with the usual 10,000 segments. A run that's barely long enough tends to read high, since it only gets a coefficient if the ion happened to go far, and the error doesn't allow for that. With 5,000 segments, 29 of the first 200 lucks gave one, and those averaged 10.5e-11. With 100,000, all of the first 30 did, and averaged 7.8e-11.
- **An unmarked coefficient can still be off,** since one run can't show whether it was lucky. With 50,000 segments, none of the first 200 lucks is marked, and they range from 6.4e-11 to 10.2e-11. So compare a few histories. The run above gives 7.381e-11 with `--luck 2`, and 7.549e-11 with `--luck 3`.
- **For independent histories of one material, vary `--luck`, and not `--start`.** Runs with the same seed and luck use the same segments, even from different starts. Without `--luck`, the luck is the value of `--seed`.
- **In the cold, a cage's chance of escape is off,** since chances are rounded to one in 2^32. So a `--temperature` below 230 is refused. At 230 K, the worst of the 512 cages is off by 4.3% with seed 1, which is typical. The worst is off by 10% among the first 300 seeds, and is 39% too low among the first 100,000 (seed 38889). None of those has a cage that the ion can't leave, though a far rarer seed could. For the first 300 seeds, the worst is 2.2% at 250 K, and under 0.1% at 300 K.

### How it's measured
Each hop takes the mean stay at the site that it leaves, which is 1 over the sum of that site's six rates. A rate is 10^13 × exp(−barrier / kT) per second. Nothing is drawn for the clock, so measuring never changes the history.

The history is cut into *windows* of 1 segment, then of 2, 4, 8 and so on. Each length that has at least 20 finished windows is listed, with the mean of their squared distances from start to end, unwrapped, and with its share of the history's time.

Short windows mostly measure rattling, which reads eight times too high at 300 K. So the coefficient comes from the shortest listed length whose mean, in nm², is at least half the square root of its count of windows. It's that mean over 6 times a window's time, and the error is the mean's standard error, scaled alike. The coefficient is unknown if no length qualifies, and is marked as rough if its length has fewer than 80 windows. The mark changes no figure, and the exit code is still 0.

## Running until a given time
    tmp/splice --until 0.001

`--until SECONDS` ends the history with the first segment at whose end the clock reads SECONDS or more, and adds the history's time to the report. That segment is kept whole, so there's always at least one, and the history may last up to a segment longer than you asked. Everything else is what `--segments` gives for the same count.

SECONDS is a decimal number above 0 with no unit, such as `0.001` or `2e-6`. The clock is right to one part in ten million, and a segment that ends closer than that to SECONDS may count either way.

With `--segments` too, whichever comes first ends the history. Without it, the only limit is the most that `--segments` would accept with that `--hops`. **So mind the scale:** a millisecond is 635 of the usual segments at 230 K, and 68,373 at 1,000 K.

## Tracing the ion's path
    tmp/splice --temperature 1000 --segments 5 --hops 1000 --every 2 --trace path.csv

`--trace FILE` writes a row for the start, for the end of every Nth segment, and for the last. N is `--every`, and 1 by default. A row has the segments so far, the clock, the site, and how far the ion is from its start along each axis, unwrapped. That command writes:

    segment,time_s,site,x_nm,y_nm,z_nm
    0,0.00000000e+00,aaa,0.0,0.0,0.0
    2,2.93968907e-10,mnh,-1.2,-0.9,-2.7
    4,5.90795436e-10,lhi,-1.5,2.1,-2.4
    5,7.33953237e-10,cln,0.6,3.3,-0.9

What was in FILE is replaced as the run starts, unless the run is refused. FILE may also be a pipe, a terminal or /dev/null, and the run waits for it if it's slow. If it can't be created or written, the run ends at once, with exit code 1 and no report, and the rows that were written stay. [The rarer cases](#rarer-cases-of-the-traces-file) are near the end of this page.

## Speed and memory
These are the times on four otherwise idle cores with AVX-512. With only AVX2, the six runs take about 13 s in all.

| | 300 K | 600 K | 1000 K |
|---|---|---|---|
| 50,000 segments of 100,000 hops | 0.34 s | 0.71 s | 0.91 s |
| 1,000,000 segments of 1,000 hops | 0.12 s | 0.23 s | 0.29 s |

**`--workers 1` is quicker in two cases.**
- If many runs share the cores, give each one worker. Twelve at once of `--segments 1000000 --hops 30 --temperature 1000 --diffusion` took 3.0 s, against 0.9 s with one worker each.
- With segments of a few hundred hops or less, and a `--stockpile` under about 16 for each worker, the threads mostly wait for each other. One worker can then be ten times as fast.

**A hotter ion leaves more work unused,** since it's harder to foresee, and a larger `--stockpile` wins some back. Some segments are only *scouts*, which are simulated to learn where they end and are reported as discarded. So a run with short segments may simulate twice as many as it splices.

**The runs in the table take 4 to 11 MB each.** Memory grows while the ion is reaching new sites, and with the usual stockpile it then levels off, at about 13 MB for 30 million short segments. With a large one it keeps creeping up for much longer: from 16 MB at 30 million segments to 42 MB at 300 million, with `--stockpile 20000`. In a very hot crystal, each stockpiled segment can take about 6 KB, or twice that if it has millions of hops.

**Measuring only slows down short segments.** With the usual 100,000 hops, `--diffusion`, `--until` and `--trace` cost too little to notice.
- Any of them adds about 10% at 1,000 hops, and 30 to 60% at 30. `--until` can add 10% more if segments have only a few hops. Each stockpiled segment takes about 100 bytes more.
- Each row of a trace takes about 40 bytes and 0.2 µs, during which no other segment is spliced. Below about 100 hops, a row for each segment leaves little to gain from more workers, so raise `--every`.

The program times its methods of simulating many hops at once, and picks the quickest. `--method` picks one without a timing, and `--verbose` reports how many segments each really walked. A *pack* is 16 segments side by side, a *swarm* is 32 short ones in one cage, and a *relay* is one long segment in 32 legs.

## What's proved
`stet prove` proves the rules below. It doesn't rule out a panic, or a run that never ends. It covers the steps that workers take, in any order, but it's only tested that the threads take just those steps, wake when they're called, and leave no work behind.

- **The workers get the run that you asked for:** the material of `--seed`, the `--temperature` and the luck. No history is reported below 230 K. That each segment's draws come from that luck is only tested.
- **The history has no jumps.** It begins at `--start`, and each segment starts where the previous one ended. By any method, a segment's visits and displacement are those of a path of exactly `--hops` hops between neighboring sites. That this is the path that its random draws pick is only tested, and so is a scout's end.
- **No segment is used twice.** One site's segments are used in the order they were requested, with none skipped, and no two segments get the same number for their random stream.
- **The totals count each spliced segment once, and no other.** The segments that are spliced, discarded, still held or out as scouts add up to those that were requested.
- **The current site can always get a worker,** even with the stockpile full. When a worker's results come in, its first new request is the segment that the history needs, unless a worker already has that. With short segments, one worker fetches the others' requests, and it's only tested that it keeps doing so.
- **The stockpile never exceeds `--stockpile`.** That counts segments that are still being simulated, but not the one that the history is waiting for. Scouts count too, but that none is left out is only tested. A worker keeps the visits of at most one more segment than that, and the lists that guide the guesses have fixed limits too. These bounds count entries, and leave out the rest of the program's memory.
- **The clock and the ion's position add up what the workers give** for each spliced segment, once and in order. That they give the true time and displacement is only tested.
- **`--until` ends with the segment that reaches its time.** A reported history has at least one segment, the clock was short of the time before its last, and the report is given the clock at its end. Workers are only told to stop at that time, or at the limit on segments. That the history really got there is checked on every run. Turning SECONDS into a time on the clock is only tested.
- **A row is made for the trace after every Nth segment and the last,** and after no other. That N is `--every`, and that the rows reach FILE, is only tested.
- **Only the trace's code touches a file.** A refused run doesn't create the trace, and a traced run simulates nothing until it has. FILE is only opened once it's found not to be the report's file. An ordinary FILE isn't emptied or written until it's locked, or its file system is found to have no locks. Telling which file is the report's, telling which are ordinary, and keeping the lock to the end are only tested.

## What's checked on every run
Only a bug could fail one of these checks, and that would end the run with no report.
- The history really got to its end, and its visits come to its segments times `--hops`. It's proved that no history is reported without these checks.
- Each segment that reaches the stockpile was requested and hasn't come before, and its worker still has it when it's spliced or discarded.
- In a measured run, each spliced segment has come with its own time and displacement, and the measured position ends up as far from the start as the report says.

## What's only tested
`stet test --thorough --scripts` runs the tests in src/, and the scripts in test/ that try the built program. Many compare it with a plain version that has no stockpile and follows every hop.
- **The diffusion coefficient is only tested,** as are its windows, error and mark, the distances, the options and the printed report.
- The physics is right: each hop's chance, each cage's chance of escape, and that visits follow Boltzmann's law.
- For one seed and luck, the history and its measures are the same, byte for byte, with any workers, stockpile and method. Measuring doesn't change the history.
- The clock and the trace match the plain version's, and the trace's last row agrees with the report. `--until` gives the report and trace of as many `--segments`.
- Of runs that trace to one file, only one gets it. A full disk or a closed pipe ends the run, and a file then keeps just its whole lines.
- Memory levels off with the usual stockpile, even if the trace is kept waiting.
- Workers are kept useful, and idle ones wake up and stop.

## Rarer cases of the trace's file
These rules are for an ordinary file, and not for a pipe or a terminal. NOTES.md has the finer points.
- **It can't be the report's file,** by any name or link, as in `--trace /dev/stdout >> log`. That's a bad option, so the run exits with 2 and leaves the file alone.
- **Only one run traces to it at a time.** Another that's given it, by any name or link, ends at once with exit code 1 and a message that it's in use. Once the first has ended, even by being killed, the next replaces the file. This takes a lock on the file, so **on a file system that has no locks, or doesn't share them between machines, both runs go on,** and spoil the trace.
- **After a failed write, it holds whole lines only,** and is empty if even the header didn't fit. Half a row can still be left by a kill, by a disk that won't let the file be cut, or by a network disk that only reports the failure as the file is closed.

For the last two, /dev/stderr counts as a pipe, wherever it leads. So `--trace /dev/stderr 2>> log` adds to the log, and doesn't keep other runs from it.
