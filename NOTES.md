# Notes

## Open questions about the spec
None.

## Rules that must always hold
1. Skipping ahead gives me the same rows and segment times as stepping through every tick, with full ramps, one-sided holdback, limits and soaks of 0s that wait, and wherever the dropouts fall.
2. The clock never advances on a tick when my kiln is outside the segment's holdback band, on a side that it holds for.
3. The schedule never waits for any other reason, except for a full ramp.
4. A ramp never takes the setpoint past its target, or moves it faster than its rate.
5. A soak ends only after its full time has run on the clock.
6. A firing that didn't finish is never reported as finished.
7. A tick with holdback, or of a full ramp, never counts if it falls in a dropout, and that firing is never reported as finished.
8. A full ramp ends at the first tick when my kiln has reached its target, and never sooner.
9. No segment waits longer than its limit, and a firing that gave up is never reported as finished.
10. A lost temperature is never taken for 0, or for any number that my logger didn't write.
11. A log with any damage other than a lost temperature is refused, wherever in it the damage is.
12. No part of a cut row, or of a number with a `#` in it, is taken for a temperature.
13. A segment with holdback never finishes without a reading in its band.

## Other rules
- Holdback pauses a ramp too: the setpoint stays where it is until the kiln is back in the band.
- A band is on both sides of the setpoint unless it says `below` or `above`, so a kiln that's too hot also pauses the clock. A reading exactly on its edge is inside it.
- A tick's setpoint is the one for the moment that it begins. So the first tick of a ramp with a rate shows where it starts, and it reaches its target as it ends, which is after its last tick.
- A ramp's setpoint is rounded to a hundredth of a degree, toward its start.
- Segments begin and end on ticks, so a segment's time is rounded up to whole ticks. One with nothing to do, such as a soak of 0s with no holdback, takes no ticks.
- A ramp starts from the target before it, and not from the measured temperature. A soak at another temperature moves the setpoint there at once.
- A full ramp's direction comes from the target before it too, and not from the kiln. If the two targets are equal, it takes no ticks and needs no reading.
- A wait is counted in whole ticks, so a limit that's shorter than a tick allows none. A tick that doesn't wait never makes a segment give up.
- A schedule needs at least one segment, and needs `start` only if its first is a ramp. A time needs its unit, as in `30m`.
- A trace's last reading covers only its own second, unless rows with lost temperatures follow it. Then it stands through the last row's second, if that's at most `--max-gap` later. If it's later still, none of those rows gets a temperature. The messages say that the trace has ended only for a tick after its last row. After the end, the `measured` column is empty. A trace may be empty.
- Rows with lost temperatures in a dropout have an empty `measured` column, even in a segment that needs no reading. The messages give the times of the good temperatures on either side.
- If the trace ends before the schedule does, segments that need no reading go on. The first tick with holdback, or of a full ramp, stops the run, which is unfinished. No temperature is guessed.
- A run that a dropout or a limit has stopped still checks the rest of the trace, so a bad line after that exits with 2.
- A trace's first row is a header if it has a comma with no digit before it. Blank lines and `#` comments are skipped, and a unit in a comment isn't looked at. A header's words are its runs of the letters A to Z.
- In both files a line ends with a newline, which may have carriage returns beside it. A file with just a carriage return between two segments or readings is refused.
- A schedule doesn't need its last newline, and nor does a trace whose last line is blank, a comment or its header. A last row does, even if it ends in a comment or a carriage return.
- An unfinished run still prints its ticks and its summary, but has no total firing time.
- The model's kiln starts at the room's temperature. If a segment would wait for a temperature that it can never reach, it stops there and says so, unless the segment has a limit. Then it goes on until it gives up.
- The model's trace has the reading that ends a full ramp or a wait such as a soak of 0s with holdback, or that makes a segment give up, once, even if no tick follows.
- To keep the arithmetic exact, temperatures, bands and hourly rates are within 1,000,000 degrees of zero, a tick is whole seconds up to 24h, and a time constant is at most 1000h. A schedule's planned time and a trace's times are at most 10,000,000,000 seconds. Anything else is refused, and never rounded. Full ramps and limits add nothing to the planned time.
