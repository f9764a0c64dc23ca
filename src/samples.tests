// Helpers that the tests of several modules share.
import ./trace { Trace }
import ./units { Seconds, Temperature }

pub fn trace_of(readings: [(Seconds, Temperature)]) -> Trace {
  var trace = Trace()
  for (time, temperature) in readings { trace.add(time, temperature) }
  trace
}
