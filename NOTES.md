# Notes

## Open questions
None.

## Decisions
SPEC.md is a brief, so these were decided here, and the owner has confirmed them.
- **What happens to a stockpile that's full of segments for sites the ion has left?** Keeping them would leave all but one worker idle. So a site's last requested segment may be discarded. It counts as unused work, and if it's ever needed, the very same segment is simulated again.
- **May the scheduler remember where a discarded segment ended?** Yes: that's how it learns, and it takes two bytes. It also orders *scouts*, which are discarded as they arrive, just to learn their ends. So a segment may be simulated twice, and the first time counts as unused work.
- **Does the bound count segments that are still being simulated?** Yes, scouts too. The one that the history is waiting for doesn't count, because it's spliced as it arrives.
- **Which distance?** Both the length of the path, and the straight line from its start to its end.

## Rules that must always hold
1. The history has no jumps: each spliced segment starts where the previous one ended, and its hops lead to its own end.
2. No segment is used twice: the report counts each spliced segment once, and no other.
3. Segments from one site are used in the order they were requested, whichever finished first.
4. The current site can always get a worker, even with the stockpile full, so a run never stalls.
5. The stockpile never outgrows its bound.
6. The same seed and luck give the same history. The number of workers, their timing, the stockpile's size and the method of walking never change it.
7. The report adds up: every hop is one visit, the visits come to the history's segments times `--hops`, and every simulated segment is either spliced or unused.
8. Memory has a bound that doesn't depend on the history's length, even when the trace's file is slow to take its rows.
9. `--luck` never changes the material.
10. No run below 230 K gives a report.
11. Measuring never changes the history, and measures nothing else: each spliced segment counts once, in order, and no other does. The trace's last row agrees with the report's end, distance and time.
12. For one seed and luck, the parts that `--diffusion` adds and the trace are the same, byte for byte, with any workers, stockpile and method.
13. Without `--until`, the history has `--segments` segments. With it, unless the limit on segments comes first, the history lasts at least the time that was asked for, and wouldn't without its last segment.
14. A trace is never overwritten by its own report, or by another run while it's being written.
15. A run that's refused changes no file.
16. After a failed write, an ordinary trace file holds whole lines only, and all that were written whole.

## Other rules
- The history is summed up as it grows. Its hops aren't kept or printed, and it's only timed with `--until`, `--diffusion` or `--trace`.
- A hop takes the mean stay at the site that it leaves, so the start's stay counts and the end's doesn't.
- SECONDS has no upper or lower limit, even where a float would: `1e-999` gives one segment, and `1e999` is never reached. It may be written as `+1`, `.5` or `5.`.
- With `--until` and `--diffusion`, the report gives the time twice: under `hops`, and under Diffusion.
- A mean that's exactly half the square root of its count of windows is enough for a coefficient. A window's length is written with commas, like any other count in the report.
- `--every` has no upper limit. Beyond the history's length, the trace has just the start and the last segment. Without `--trace`, even `--every 1` is a bad option.
- The trace's file is emptied once all the options have been accepted and no other run has it, and is then written in place, as by a shell's `>`. So it may be a pipe, and a run that fails or is stopped leaves the rows that it had written.
- `--trace /dev/stderr >> log 2>&1` is refused, like any other name for the report's file. The message then goes to that file, as all messages do.
- A run holds its trace's file by the lock that `flock` takes. So a file that another program has locked is in use too, as in `flock f splice --trace f`. If locking fails for any reason but a file system's lack of locks, the run exits with 1 and the file isn't emptied.
- /dev/fd/2 and links to /dev/stderr count as pipes, as it does. The file behind it doesn't, so `--trace log 2>> log` replaces the log.
- Rows are written in batches, after about 1,024 segments or ten million hops, whichever comes first. While the file is slow to take it, the whole run waits. A write that fails ends the run at once, even in the middle of other workers' segments.
- `--luck N` takes what `--seed` takes, and gives the ion the draws that `--seed N` gives it without `--luck`. The report doesn't show it.
- A visit is a hop that lands on a site, so starting at a site doesn't count as one.
- The distance from start to end doesn't wrap around: a lap of the cube is 4.8 nm.
- Busiest sites that tie are listed by name.
- `--workers` is a ceiling, and never gives more workers than cores. A run never falls back to one worker by itself, even if that would be quicker. The report says how many there were.
- Whatever `--method` says, a batch that's too small for a pack or a swarm goes hop by hop, and so does a segment that escapes from its swarm. `--method relays` is refused below 128 hops.
- A lone worker never orders ahead, so it wastes nothing.
- A stockpiled segment is discarded only when the stockpile is full, the history isn't known to need it, and 32 batches of orders have gone by without the scheduler expecting its site.
- The scheduler remembers at most one more end for each site than `--stockpile`. A scout beyond that is wasted.
- The limits on `--segments` (2^50), `--hops` (below 2^32) and their product (below 2^63) are what the random streams and the counters can hold. A run with `--until` that reaches them ends there, and reports as usual.
- A bad option exits with 2, and a report, a trace or help that can't be written with 1. If the visits don't add up, which takes a bug, there's no report and it exits with 101.
