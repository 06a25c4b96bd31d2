# Reviews

## 2027-01-09, at 5e2079a (after `--until`)
**No bug was found.**

### What was tried
- **A separate model,** in Python, that follows and times every hop. On 60 random runs from 230 K to 10^12 K, with `--until` set 1.1 parts in ten million to one side of a segment's end, it gave the same counts, visits, distances, diffusion and trace. The one difference was a mean of exactly 0.13625, which may round either way.
- **About 1,570 random runs** with 2 to 64 threads, stockpiles from 0 to 2^56 and every method, by `--until` or `--segments`. All that finished had one worker's history and trace, and work that added up. One passed the 25 s limit: relays forced at 5,000 K, with 64 threads on 4 cores. By itself it ended in 37 s.
- **37 spellings of SECONDS,** such as `0e5`, `+.5e-6`, `0x1p-20`, an empty one and 23-digit exponents. Each was taken or refused as the ticket says.
- **The trace** through a link, to a folder, to a full disk, past a file size limit, and to pipes that weren't opened or weren't read for 130 s. Also a bad option with an old trace in place, a closed standard output, and SIGINT, SIGTERM and SIGHUP during a run.
- **Time and memory.** In 114 random pairs, `--until` never took over 1.6 times as long as `--diffusion`, plus 0.1 s. 91 million segments by `--until` peaked at no more than 14 MB, and `--stockpile 100000000` slowed nothing.

### Known gaps, for the owner to decide
README.md names each of these, but the program gives no warning. The worst is first.
1. **A trace that's sent to the report's file loses rows, and the run exits with 0.** `--segments 1000 --hops 10 --trace both > both` left 978 of 1,001 rows, and no header. Should it be refused?
2. **A run that's barely long enough reports a coefficient that's too high.** With `--segments 5000 --diffusion`, 29 of the lucks from 1 to 200 gave one, averaging 10.5e-11 cm2/s, where long runs give about 7.5e-11. A study that's planned by `--until` can easily land there. Should the report say so?
3. **Runs that differ only in `--start` can be nearly the same history.** With `--until 0.001`, the starts `aaa` and `bba` both end at `oka`, after 2,546 and 2,542 segments. Averaging such runs would understate the error.
4. **In the cold, a cage's chance of escape is off.** At 230 K, the model has the cage at `aia` 4.3% low with seed 1, and the one at `oak` 39% low with seed 38889. The report looks like any other.
5. **A slip in SECONDS starts a run that shows nothing, and may never end.** `--until 1` took 51 s, so `1e3` for `1e-3` would take about 14 hours.
6. **A tiny stockpile makes more workers slower.** `--segments 2000000 --hops 30 --stockpile 8` took 3.7 s with four workers, and 0.9 s with one.

### Also noticed
- A write that fails can leave half a row at the trace's end, such as `236,1.3`. The run does exit with 1.
- README.md says that with the usual options, a million segments give 7.5e-11. That very run gives 7.663e-11, with an error of 0.2e-11. The lucks from 1 to 6 average 7.55e-11.
- The proof of the stockpile's bound trusts the dispatcher's own count of scouts. In a scratch copy that never counted a scout as out, all 303 claims were still proved. The committed code counts them rightly, and a test checks that.
