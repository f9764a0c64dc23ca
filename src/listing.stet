// The setpoint of every tick, as CSV. It's written in pieces, so a long firing takes no more memory
// than a short one.
import ./firing { Firing, Replay }
import ./schedule { Schedule }
import ./trace { Trace }
import ./units { TickLength }

const piece_bytes = 1 << 16

pub fn write<E>(
  schedule: Schedule,
  trace: Trace,
  tick: TickLength,
  firing: Firing,
  add: fn([u8]) fails E,
) {
  var out = copy "seconds,segment,setpoint,measured,state\n".bytes, at: Size = 0
  var replay = Replay()
  while replay.next(firing, tick, firing.ended()) is some(stretch) {
    segment = schedule.segments[stretch.segment]
    segment_cell = ",{stretch.segment + 1},"
    for index in 0..stretch.ticks {
      row = stretch.tick_at(index, segment, tick)
      at = trace.index_from(at, row.time)
      out.extend_number(row.time, 10)
      out.extend(segment_cell)
      units.write_temperature(edit out, row.setpoint)
      out.push(',')
      if trace.readings.get(at) is some(reading) {
        units.write_temperature(edit out, reading.temperature)
      }

      if row.is_held { out.extend(",held\n") } else { out.extend(",running\n") }
      if out.size >= piece_bytes {
        add(out)
        out.clear()
      }
    }
  }

  add(out)
}
