# Notes

## Open questions about the spec
None.

## Rules that must always hold
1. Skipping ahead gives me the same rows and segment times as stepping through every tick, wherever the dropouts fall.
2. The clock never advances on a tick when my kiln is outside the segment's holdback band.
3. The schedule never waits for any other reason.
4. A ramp never takes the setpoint past its target, or moves it faster than its rate.
5. A soak ends only after its full time has run on the clock.
6. A firing that didn't finish is never reported as finished.
7. A tick with holdback never counts if it falls in a dropout, and that firing is never reported as finished.

## Other rules
- Holdback pauses a ramp too: the setpoint stays where it is until the kiln is back in the band.
- A band is on both sides of the setpoint, so a kiln that's too hot also pauses the clock. A reading exactly on its edge is inside it.
- A tick's setpoint is the one for the moment that it begins. So a ramp's first tick shows where it starts, and it reaches its target as it ends, which is after its last tick.
- A ramp's setpoint is rounded to a hundredth of a degree, toward its start.
- Segments begin and end on ticks, so a segment's time is rounded up to whole ticks. One with nothing to do, such as a soak of 0s, takes no ticks and doesn't wait for its band.
- A ramp starts from the target before it, and not from the measured temperature. A soak at another temperature moves the setpoint there at once.
- A schedule needs at least one segment, and needs `start` only if its first is a ramp. A time needs its unit, as in `30m`.
- A trace's last reading covers only its own second. After it, the `measured` column is empty. A trace may be empty.
- If the trace ends before the schedule does, segments with no holdback go on. The first tick with holdback stops the run, which is unfinished. No temperature is guessed.
- A run that a dropout has stopped still checks the rest of the trace, so a bad line after the dropout exits with 2.
- A trace's first row is a header if it has a comma with no digit before it. Blank lines and `#` comments are skipped, and a unit in a comment isn't looked at. A header's words are its runs of the letters A to Z.
- In both files a line ends with a newline, which may have carriage returns beside it. A file with just a carriage return between two segments or readings is refused.
- An unfinished run still prints its ticks and its summary, but has no total firing time.
- The model's kiln starts at the room's temperature. If holdback would wait for a temperature that it can never reach, it stops there and says so.
- To keep the arithmetic exact, temperatures, bands and hourly rates are within 1,000,000 degrees of zero, a tick is whole seconds up to 24h, and a time constant is at most 1000h. A schedule's planned time and a trace's times are at most 10,000,000,000 seconds. Anything else is refused, and never rounded.
