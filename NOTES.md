# Notes

## Open questions
None.

## Rules that must always hold
1. The history has no jumps: each spliced segment starts where the previous one ended, and its hops lead to its own end.
2. Each spliced segment is used and counted once, in order, and no other is counted, in the report or in what's measured. So every hop is one visit, the visits come to the history's segments times `--hops`, every simulated segment is either spliced or unused, and the trace's last row agrees with the report's end, distance and time.
3. Segments from one site are used in the order they were requested, whichever finished first.
4. The current site can always get a worker, even with the stockpile full, so a run never stalls.
5. The stockpile never outgrows its bound, and memory has a bound that doesn't depend on the history's length, even when the trace's file is slow to take its rows.
6. The same seed and luck give the same history, the same parts from `--diffusion` and the same trace, byte for byte, with any workers, timing, stockpile and method. Measuring never changes the history.
7. `--luck` never changes the material.
8. No run below 230 K gives a report.
9. Without `--until`, the history has `--segments` segments. With it, unless the limit on segments comes first, the history lasts at least the time that was asked for, and wouldn't without its last segment.
10. A run that's refused changes no file.
11. A trace is never overwritten by its own report, or by another run while it's being written.
12. After a failed write, an ordinary trace file holds whole lines only, and all that were written whole.

## Other rules

### Options
- `--luck N` takes what `--seed` takes, and gives the ion the draws that `--seed N` gives it without `--luck`.
- `--segments` is at most 2^50, `--hops` is below 2^32 and their product is below 2^63, which is what the random streams and the counters can hold. A run with `--until` that reaches those limits ends there, and reports as usual.
- SECONDS has no upper or lower limit, even where a float would: `1e-999` gives one segment, and `1e999` is never reached. It may be written as `+1`, `.5` or `5.`.
- `--every` has no upper limit. Beyond the history's length, the trace has just the start and the last segment. Without `--trace`, even `--every 1` is a bad option.
- `--workers` is a ceiling, and never gives more workers than cores. A run never falls back to one worker by itself, even if that would be quicker.
- `--method relays` is refused below 128 hops. Whatever `--method` says, a batch that's too small for a pack or a swarm goes hop by hop, and so does a segment that escapes from its swarm.
- A bad option exits with 2, and a report or help that can't be written with 1. If the visits don't add up, which takes a bug, there's no report and it exits with 101.

### The report
- A visit is a hop that lands on a site, so starting at a site doesn't count as one. Busiest sites that tie are listed by name.
- The distance from start to end doesn't wrap around: a lap of the cube is 4.8 nm.
- With `--until` and `--diffusion`, the report gives the time twice: under `hops`, and under Diffusion.
- A window's length is written with commas, like any other count in the report.

### The stockpile
- A site's last requested segment may be discarded, or else a stockpile that's full of segments for sites the ion has left would leave all but one worker idle. It counts as unused work, and if it's ever needed, the very same segment is simulated again.
- A segment is discarded only when the stockpile is full, the history isn't known to need it, and 32 batches of orders have gone by without the scheduler expecting its site.
- The scheduler remembers where a discarded segment or a scout ended, for at most one more segment of each site than `--stockpile`. A scout beyond that is wasted.
- A lone worker never orders ahead, so it wastes nothing.

### The trace's file
- It's emptied once all the options have been accepted and no other run has it, and is then written in place, as by a shell's `>`. So a run that's stopped leaves the rows that it had written.
- Rows are written in batches, after about 1,024 segments or ten million hops, whichever comes first. A write that fails ends the run even in the middle of other workers' segments.
- A run holds the file by the lock that `flock` takes. So a file that another program has locked is in use too, as in `flock f splice --trace f`. If locking fails for any reason but a file system's lack of locks, the run exits with 1 and the file isn't emptied.
- `--trace /dev/stderr >> log 2>&1` is refused, like any other name for the report's file. The message then goes to that file, as all messages do.
- /dev/fd/2 and links to /dev/stderr count as pipes, as it does. The file behind it doesn't, so `--trace log 2>> log` replaces the log.
