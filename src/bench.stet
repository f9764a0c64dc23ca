// Times the jumping simulator against the ticking one.
import extra/timing
import ./blocks { Block }
import ./dropout { MaxGap }
import ./jumping
import ./schedule { Schedule }
import ./ticking
import ./units { TickLength }

// "jumping" is all that the summary needs. Ticking also works out every setpoint, so the case that
// does the same work is "jumping, expanded".
pub fn compare(schedule: Schedule, packed: [Block], tick: TickLength, max_gap: MaxGap) -> Text {
  trace = blocks.to_trace(packed, max_gap)
  ticks = timing.inputs([tick])
  report = timing.run((edit bench) => {
    bench.time("ticking", ticks, length => ticking.step(schedule, trace, length))
    bench.time(
      "jumping",
      ticks,
      length => jumping.jump(schedule, packed, length, max_gap, true).times,
    )
    bench.time(
      "jumping, expanded",
      ticks,
      length => jumping.expand(Frozen.of(jumping.jump(schedule, packed, length, max_gap, true))),
    )
  })

  report.comparison_text("ticking") + "\n"
}
