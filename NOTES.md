# Notes

## Rules that must always hold
1. Skipping ahead gives me the same rows and segment times as stepping through every tick, for every schedule and trace.
2. The clock never advances on a tick when my kiln is outside the segment's holdback band, on a side that it holds for. The schedule never waits for any other reason, except for a full ramp.
3. A ramp never takes the setpoint past its target, or moves it faster than its rate.
4. A soak ends only after its full time has run on the clock.
5. A full ramp ends at the first tick when my kiln has reached its target, and never sooner.
6. A segment with holdback never finishes without a reading in its band.
7. A tick with holdback, or of a full ramp, never counts if it has no reading, whether it's in a dropout or after the trace's end. It stops the firing.
8. No segment waits longer than its limit.
9. A firing that didn't finish is never reported as finished, whether it lacked a reading or gave up.
10. No temperature is made up. A lost one is never taken for 0, or for any number that my logger didn't write, and no part of a cut row, or of a number with a `#` in it, is taken for one.
11. A log with any damage other than a lost temperature is refused, wherever in it the damage is, even after the point where the firing stopped.

## Other rules
### Segments
- A reading exactly on a band's edge is inside the band.
- A tick's setpoint is the one for the moment that it begins. So the first tick of a ramp with a rate shows where it starts, and it reaches its target as it ends, which is after its last tick.
- A ramp's setpoint is rounded to a hundredth of a degree, toward its start.
- A soak at another temperature than the target before it moves the setpoint there at once.
- A full ramp's direction comes from the target before it, and not from the kiln.
- A segment with nothing to do takes no ticks and needs no reading. That's a soak of 0s or a ramp to where it starts, unless it has holdback.
- A wait is counted in whole ticks, so a limit that's shorter than a tick allows none.

### The two files
- A schedule needs at least one segment, and needs `start` only if its first is a ramp. A time needs its unit, as in `30m`.
- A trace may be empty. Its first row is a header if it has a comma with no digit before it. Blank lines and `#` comments are skipped, and a unit in a comment isn't looked at. A header's words are its runs of the letters A to Z.
- In both files a line ends with a newline, which may have carriage returns beside it. A file with just a carriage return between two segments or readings is refused.
- The only last line that needs its newline is a trace's row, and it does even if it ends in a comment or a carriage return.
- To keep the arithmetic exact, temperatures, bands and hourly rates are within 1,000,000 degrees of zero, a tick is whole seconds up to 24h, and a time constant is at most 1000h. A trace's times are at most 10,000,000,000 seconds, and so is a schedule's planned time, which leaves out full ramps and limits. Anything else is refused, and never rounded.

### Missing readings
- A trace's last reading covers only its own second, unless lost temperatures carry it further. After that, the `measured` column is empty, and segments that need no reading go on.
- The messages say that the trace has ended only for a tick after its last row. For a dropout, they give the times of the good temperatures on either side.
- An unfinished run prints its ticks so far and its summary.

### The model
- Its kiln starts at the room's temperature.
- Its trace has the reading that ends a full ramp or a soak of 0s with holdback, or that makes a segment give up, once, even if no tick follows.
