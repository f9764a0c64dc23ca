// Helpers that the tests of several modules share.
import ./dropout { MaxGap }
import ./schedule { Schedule }
import ./segment { Segment }
import ./trace { Trace }
import ./units { Seconds, Temperature, max_seconds }

pub const plan = """
  start at 20
  ramp to 50 at 600/h
  soak at 50 for 2m holdback 5
  ramp to 40 at 600/h
  """

// The kiln is a minute late for the soak.
pub const log = "0,20\n120,35\n180,44.99\n240,45\n300,50.5\n"

pub fn schedule_of(segments: [Segment]) -> Schedule {
  var schedule = Schedule()
  for segment in segments { schedule.add(segment) }
  schedule
}

// It has no dropouts, unless it's given a `max_gap`.
pub fn trace_of(readings: [(Seconds, Temperature)], max_gap: MaxGap = max_seconds) -> Trace {
  var trace = Trace(max_gap)
  for (time, temperature) in readings { trace.add(time, temperature) }
  trace
}

// Changes one byte, or if there's no new one, cuts the text there.
pub fn with_damage(text: Str, position: u16, new_byte: u8?) -> List<u8> {
  var damaged = copy text.bytes
  index = Int(position) % damaged.size
  if new_byte is some(byte) { damaged[index] = byte } else { damaged.truncate(index) }
  damaged
}
