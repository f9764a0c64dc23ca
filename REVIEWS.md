# Reviews

## 2027-01-07, at 8d2d872
**No bug found.** Five cases are left for the owner, below.

### What I tried
- About 13,800 generated schedules and logs against a reader and a stepping simulator that I wrote in Python, from a file and from standard input, with `--summary` and without. They mixed full ramps, sides, limits, dropouts and lost temperatures. Over half had an edit such as a damaged byte, a repeated time or a cut. About 450 logs had 100,000 rows or more, with the edits aimed at the edges of the pieces that are read on several cores. Rows, times, exit codes and the numbers of bad lines all agreed.
- About 4,000 traces from `model`, fed back into `run`, with targets at and past `--room` and `--top`. The two agreed on every temperature and on whether the firing finished.
- Byte order marks, carriage returns, comments and headers that aren't UTF-8, empty files, and the edges of the options and numbers.
- A log given twice, `run` piped into itself, a link, a pipe, a folder, a log shortened or replaced while it's read, a full disk and closed streams.
- 300,000 segments, a soak of 10000000000s, 3 million lost temperatures and a comment of 200 MB. Each took under a second.

### For the owner to decide
These look deliberate, or follow from the file format, but could hurt a user. The worst is first.

1. **Should a log's last row be trusted if it has no newline?** A power cut, or a logger that's still writing, can cut it in the middle of a number. With `start at 800` and `ramp to 482 at full`, the log `0,800⏎10,790⏎20,780⏎` is unfinished. Cut to `…⏎20,78`, it gives `total firing time: 0:00:20` and exit 0, with no warning. That goes against the aim of rules 6 and 11 in NOTES.md. But a whole log may lack its last newline too, and the ticket says that a log that's accepted today keeps its answer.
2. **Should a `#` that touches a number begin a comment?** Older Windows programs write a missing number as `1.#QNAN` or `-1.#IND`. Those are read as 1 and -1 degrees, and are neither lost nor refused. With the same schedule, `0,800⏎10,1.#QNAN⏎20,780⏎` gives `total firing time: 0:00:10` and exit 0.
3. **Should lost temperatures be carried past `--max-gap`?** This is the open question in NOTES.md, where the program departs from the ticket.
   - One lost row stops someone who logs every 10 minutes. With `soak at 600 for 30m holdback 5`, the log `0,600⏎600,nan⏎1200,600⏎1800,600⏎` is unfinished at 0:00:01. By the ticket's words it finishes at 0:30:00, as it does with `--max-gap 20m`.
   - A later row can undo a finished firing. With `soak at 600 for 30s holdback 5`, the log `0,600⏎10,600⏎20,nan⏎30,nan⏎` finishes. Add `1000,nan`, and it's unfinished at 0:00:11 because "the trace has ended". Nothing mentions lost temperatures or `--max-gap`.
4. **Should more headers be refused?** Only whole words from README.md's list are. A log in minutes that's headed `elapsedMinutes,temp` is read as seconds. With `start at 20` and `ramp to 22 at full`, its rows `0,20⏎30,21⏎60,22⏎` give a firing of 0:01:00 that took an hour.
5. **Should a tick that's longer than `--max-gap` count on one reading?** README.md says that a long `--tick` can step over a dropout. With `soak at 600 for 2h holdback 5` and `--tick 1h`, the log `0,600⏎3600,600⏎7200,600⏎` finishes, though both hours are dropouts. It can step past the log's end too: a soak of 10m with holdback and `--tick 10m` finishes on the log `0,600⏎` alone.

## 2027-01-07, at 722a094
**No bug found.** This review looked where the one above didn't. Its five cases still stand, and five more are below.

### What I tried
- 9,000 generated logs for the vector scanners, against a reader that I wrote in Python. Their times crossed 10^8, 10^9, 2^31 and 2^32 or ended at 10^10, and they had signs, leading zeros and many forms of number. Over half had a damaged byte. Every reading's time and temperature, and every bad line's number, agreed.
- 6,000 generated schedules through `model`, against a stepping kiln of my own, with many ticks, time constants, rooms and tops. The traces agreed byte for byte, and so did the exit codes and the reasons for stopping.
- 900 of those runs were under valgrind, which hides AVX-512, so they tried the code for other processors. I also tried `STET_CORES` from 1 to 64.
- A terminal, a socket, pipes that don't block, input that comes a byte at a time or is partly read already, a slow reader, signals, a limit on the output's size, odd file names, and a log that grows while it's read.
- `bench`, from no ticks to 10 million, and odd spellings of the options.
- Logs of 10 million rows in forms that the scanners can't take, such as padded columns or a comment on each row. None took over 1.5 s or 35 MB.

### For the owner to decide
These follow from README.md or NOTES.md, but each gives a misleading time with exit 0 and no warning. The worst is first. In the first four, the trace is the one that `model` makes, with the same `--tick` as `run`.

1. **Should a longer `--tick` nearly double the model's firing?** Its kiln is always a tick behind a ramp. So once a ramp moves further in a tick than its band, every other tick is held, however strong the kiln is. With `start at 20` and `ramp to 320 at 200/h holdback 3`, the firing takes 1:30:00 with no pause. With `--tick 1m` it takes 2:59:00, of which 1:29:00 is paused. A controller that only acts once a minute might do the same, but someone who just wanted fewer rows would blame the kiln.
2. **Should a soak of 0s with holdback wait for its band?** It's a natural way to write "reach the top, with no hold". With `start at 20`, `ramp to 1222 at 300/h` and `soak at 1222 for 0s holdback 3`, the firing finishes at 4:00:24, with the kiln at 888. With `1s` for `0s`, it waits until 8:10:01.
3. **Should a full ramp count as done if the kiln never got to where it starts?** With `start at 800`, `ramp to 482 at full` and `soak at 482 for 1h`, the cooling takes 0:00:00, since the model's kiln starts at 20 and is already "past" 482. The same happens after `ramp to 800 at 9999/h`, which leaves the kiln far behind. The model can't start hot, except by a `--room` that it then can't cool below.
4. **Should README.md say that the model's defaults are Celsius?** It allows Fahrenheit throughout, and gives `--top` and `--room` no unit. In Fahrenheit, `start at 70` and `ramp to 1250 at full` take 8:52:37. The same kiln, as `--room 68 --top 2552`, takes 2:35:02.
5. **Should a temperature with an exponent be refused?** README.md doesn't mention them, but they're read, so a digit that's damaged into an `e` can pass. With `start at 800` and `ramp to 482 at full`, the log `0,800⏎10,7e0⏎20,780⏎` finishes at 0:00:10. Some loggers do write `6.125e+02`, though, and that works today.
