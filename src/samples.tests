// Helpers that the tests of several modules share.
import ./schedule { Schedule }
import ./segment { Segment }
import ./trace { Trace }
import ./units { Seconds, Temperature }

pub fn schedule_of(segments: [Segment]) -> Schedule {
  var schedule = Schedule()
  for segment in segments { schedule.add(segment) }
  schedule
}

pub fn trace_of(readings: [(Seconds, Temperature)]) -> Trace {
  var trace = Trace()
  for (time, temperature) in readings { trace.add(time, temperature) }
  trace
}
