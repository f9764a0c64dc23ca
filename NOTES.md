# Notes

## Open questions about the spec
- **Does holdback pause a ramp too?** The spec says that "the schedule waits", so it does: the setpoint stays where it is until the kiln is back in the band.
- **Is the band on both sides of the setpoint?** It is, so a kiln that's too hot also pauses the clock. A reading exactly on the band's edge is inside it.
- **What if the trace ends before the schedule does?** Segments with no holdback go on, since they need no reading. The first tick that needs one stops the run, which is reported as unfinished. No temperature is guessed.

## Rules that must always hold
1. Skipping ahead gives me the same setpoints and segment times as stepping through every tick.
2. The clock never advances on a tick when my kiln is outside the segment's holdback band.
3. The schedule never waits for any other reason.
4. A ramp never takes the setpoint past its target, or moves it faster than its rate.
5. A soak ends only after its full time has run on the clock.
6. A firing that didn't finish is never reported as finished.
