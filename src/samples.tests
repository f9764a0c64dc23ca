// Helpers that the tests of several modules share.
import ./dropout { MaxGap }
import ./schedule { Schedule }
import ./segment { Segment }
import ./trace { Trace }
import ./units { Seconds, Temperature, max_seconds }

pub fn schedule_of(segments: [Segment]) -> Schedule {
  var schedule = Schedule()
  for segment in segments { schedule.add(segment) }
  schedule
}

// It has no dropouts, unless it's given a `max_gap`.
pub fn trace_of(readings: [(Seconds, Temperature)], max_gap: MaxGap = max_seconds) -> Trace {
  var trace = Trace(max_gap)
  for (time, temperature) in readings { trace.add(time, temperature) }
  trace
}
