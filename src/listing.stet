// The setpoint of every tick, as CSV. It's written in pieces, so a long firing takes no more memory
// than a short one.
import ./jumping { Jumped }
import ./schedule { Schedule }
import ./trace { Trace }
import ./units { TickLength }

const piece_bytes = 1 << 16

pub fn write<E>(
  schedule: Schedule,
  trace: Trace,
  tick: TickLength,
  firing: [Jumped],
  add: fn([u8]) fails E,
) {
  var out = copy "seconds,segment,setpoint,measured,state\n".bytes, at: Size = 0
  for i, jumped in firing {
    segment = schedule.segments[i]
    segment_cell = ",{i + 1},"
    for stretch in jumped.stretches {
      for index in 0..stretch.ticks {
        row = stretch.tick_at(index, segment, tick)
        at = trace.index_from(at, row.time)
        out.extend_number(row.time, 10)
        out.extend(segment_cell)
        units.write_temperature(edit out, row.setpoint)
        out.push(',')
        if trace.readings.get(at) is some(reading) {
          units.write_temperature(edit out, reading.temperature)
        }

        if row.is_held { out.extend(",held\n") } else { out.extend(",running\n") }
        if out.size >= piece_bytes {
          add(out)
          out.clear()
        }
      }
    }
  }

  add(out)
}
