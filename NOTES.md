# Notes

## Open questions about the spec
- **Does holdback pause a ramp too?** The spec says that "the schedule waits", so it does: the setpoint stays where it is until the kiln is back in the band.
- **Is the band on both sides of the setpoint?** It is, so a kiln that's too hot also pauses the clock. A reading exactly on the band's edge is inside it.
- **What if the trace ends before the schedule does?** Segments with no holdback go on, since they need no reading. The first tick that needs one stops the run, which is reported as unfinished. No temperature is guessed.
- **How long may a reading stand?** Until the next, however far off that is. So if the logger drops out for an hour while the kiln is in the band, that hour counts toward the soak. The alternative is a longest gap, after which the run stops or holds.
- **Should `bench` refuse a very long firing?** It has no limit, and keeps every tick: 2.4 GB for 100 million, and a hundred times that for the longest schedule, which runs out of memory. The alternative is a limit on its ticks, or timing only the first of them.

## Rules that must always hold
1. Skipping ahead gives me the same setpoints and segment times as stepping through every tick.
2. The clock never advances on a tick when my kiln is outside the segment's holdback band.
3. The schedule never waits for any other reason.
4. A ramp never takes the setpoint past its target, or moves it faster than its rate.
5. A soak ends only after its full time has run on the clock.
6. A firing that didn't finish is never reported as finished.

## Other rules
- A tick's setpoint is the one for the moment that it begins. So a ramp's first tick shows where it starts, and it reaches its target as it ends, which is after its last tick.
- A ramp's setpoint is rounded to a hundredth of a degree, toward its start.
- Segments begin and end on ticks, so a segment's time is rounded up to whole ticks. One with nothing to do, such as a soak of 0s, takes no ticks and doesn't wait for its band.
- A ramp starts from the target before it, and not from the measured temperature. A soak at another temperature moves the setpoint there at once.
- A schedule needs at least one segment, and needs `start` only if its first is a ramp. A time needs its unit, as in `30m`.
- A trace's last reading covers only its own second. After it, the `measured` column is empty. A trace may be empty.
- A trace's first row is a header if it has a comma with no digit before it. Blank lines and `#` comments are skipped, and a unit in a comment isn't looked at. A header's words are its runs of the letters A to Z.
- In both files a line ends with a newline, which may have carriage returns beside it. A file with just a carriage return between two segments or readings is refused.
- An unfinished run still prints its ticks and its summary, but has no total firing time.
- The model's kiln starts at the room's temperature. If holdback would wait for a temperature that it can never reach, it stops there and says so.
- To keep the arithmetic exact, temperatures, bands and hourly rates are within 1,000,000 degrees of zero, a tick is whole seconds up to 24h, and a time constant is at most 1000h. A schedule's planned time and a trace's times are at most 10,000,000,000 seconds. Anything else is refused, and never rounded.
