# Reviews

## 2027-01-09, at 5e2079a (after `--until`)
**No bug was found.**

### What was tried
- **A separate model,** in Python, that follows and times every hop. On 60 random runs from 230 K to 10^12 K, with `--until` set 1.1 parts in ten million to one side of a segment's end, it gave the same counts, visits, distances, diffusion and trace. The one difference was a mean of exactly 0.13625, which may round either way.
- **About 1,570 random runs** with 2 to 64 threads, stockpiles from 0 to 2^56 and every method, by `--until` or `--segments`. All that finished had one worker's history and trace, and work that added up. One passed the 25 s limit: relays forced at 5,000 K, with 64 threads on 4 cores. By itself it ended in 37 s.
- **37 spellings of SECONDS,** such as `0e5`, `+.5e-6`, `0x1p-20`, an empty one and 23-digit exponents. Each was taken or refused as the ticket says.
- **The trace** through a link, to a folder, to a full disk, past a file size limit, and to pipes that weren't opened or weren't read for 130 s. Also a bad option with an old trace in place, a closed standard output, and SIGINT, SIGTERM and SIGHUP during a run.
- **Time and memory.** In 114 random pairs, `--until` never took over 1.6 times as long as `--diffusion`, plus 0.1 s. 91 million segments by `--until` peaked at no more than 14 MB, and `--stockpile 100000000` slowed nothing.

### Known gaps, for the owner to decide
README.md names each of these, but the program gives no warning. The worst is first.
1. **A trace that's sent to the report's file loses rows, and the run exits with 0.** `--segments 1000 --hops 10 --trace both > both` left 978 of 1,001 rows, and no header. Should it be refused?
2. **A run that's barely long enough reports a coefficient that's too high.** With `--segments 5000 --diffusion`, 29 of the lucks from 1 to 200 gave one, averaging 10.5e-11 cm2/s, where long runs give about 7.5e-11. A study that's planned by `--until` can easily land there. Should the report say so?
3. **Runs that differ only in `--start` can be nearly the same history.** With `--until 0.001`, the starts `aaa` and `bba` both end at `oka`, after 2,546 and 2,542 segments. Averaging such runs would understate the error.
4. **In the cold, a cage's chance of escape is off.** At 230 K, the model has the cage at `aia` 4.3% low with seed 1, and the one at `oak` 39% low with seed 38889. The report looks like any other.
5. **A slip in SECONDS starts a run that shows nothing, and may never end.** `--until 1` took 51 s, so `1e3` for `1e-3` would take about 14 hours.
6. **A tiny stockpile makes more workers slower.** `--segments 2000000 --hops 30 --stockpile 8` took 3.7 s with four workers, and 0.9 s with one.

### Also noticed
- A write that fails can leave half a row at the trace's end, such as `236,1.3`. The run does exit with 1.
- README.md says that with the usual options, a million segments give 7.5e-11. That very run gives 7.663e-11, with an error of 0.2e-11. The lucks from 1 to 6 average 7.55e-11.
- The proof of the stockpile's bound trusts the dispatcher's own count of scouts. In a scratch copy that never counted a scout as out, all 303 claims were still proved. The committed code counts them rightly, and a test checks that.

## 2027-01-09, at 49932ab (where the last review didn't look)
**No bug was found.** The six gaps above are still the owner's to decide.

### What was tried
- **The coefficient, against the exact one,** which was solved for from the barriers, with no random walk. It's 7.543e-11 cm2/s with the usual options. In ten settings from 260 K to 10^9 K, the mean over 16 to 400 lucks was from 2% low to 5% high. The reported error was within 10% of the real spread. At 230 K, twelve runs of 20 billion hops were too short for a coefficient, and said so.
- **Whether lucks are independent.** The first 9,000 streams of 320 neighboring lucks share no word of their starting states.
- **Every `--hops` from 1 to 1,100,** and 33 longer ones at round numbers and the methods' thresholds, with each method, extreme seeds and starts on the cube's faces. All 3,272 runs gave the trace, visits and diffusion of going hop by hop. So did 44 runs under valgrind, which hides AVX-512.
- **Very long runs.** 4.3 billion segments, which is past 2^32, added up and gave a coefficient within its error of the exact one. 1.5 billion on four workers levelled off at 12 MB. 64 of the longest segments finished by relay. The same run with packs forced passed my limit of nine minutes, so those two weren't compared.
- **Speed.** In 72 settings from 230 K to 10,000 K, four workers with the usual stockpile never took twice as long as one. Stockpiles of 100,000 and 10^12 slowed nothing.
- **A crowded machine:** twelve runs at once, runs that were stopped and continued every few milliseconds, one or two cores, and tight limits on memory, stack and open files. Each gave the same history, or stopped with a message.
- **About 90 odd options and file names,** and the trace through a terminal, a non-blocking pipe, and hard, dangling and looping links. Also a trace that was renamed, deleted or emptied during the run.

### More gaps, for the owner to decide
Both follow from writing the trace in place, as NOTES.md says, and in both the exit code is 0.
1. **`--trace /dev/stdout >> log` erases what was in the log.** A log of 5,000 lines kept none of them, though `--trace /dev/stderr 2>> log` kept them all. README.md warns against tracing to the report's file, but only because rows get overwritten. Refusing that, as gap 1 above asks, should cover this too.
2. **Two runs that trace to one file at once leave a mix of both histories.** With `--segments 2000000 --hops 100 --temperature 600 --trace f` and the lucks 1 and 2, the file had 3,872,464 lines, of which only 124 had the wrong number of fields. A sweep that forgets to vary the name would do this. Should the second run be refused?

### Also noticed
- Runs that share the cores can be slower than with `--workers 1` each, even with the usual stockpile. Twelve of `--segments 1000000 --hops 30 --temperature 1000 --diffusion` took 5.3 s, against 1.4 s. README.md only gives that advice for a small stockpile.
- `--help > /dev/full` exits with 101, which NOTES.md gives only for a bug. A report that can't be written exits with 1, as it should.
