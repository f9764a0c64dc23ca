// The plain simulator, which steps through every tick. It defines what a firing is.
import ./segment { Segment }
import ./trace { Trace }
import ./units { Temperature, TickLength }

// `time` counts seconds from the start of the firing. `clock` is the segment's, as the tick begins.
pub data Tick { time: Size, clock: Size, setpoint: Temperature, is_held: Bool }

// A segment is unfinished if it needed a reading after the trace had ended.
pub data Times { began: Size, ended: Size, paused: Size, is_finished: Bool }

pub data Stepped { times: Times, ticks: List<Tick> }

pub fn step_segment(segment: Segment, trace: Trace, tick: TickLength, began: Size) -> Stepped {
  var ticks = List<Tick>(), time = began, clock: Size = 0, paused: Size = 0
  while clock < segment.duration {
    var is_held = false
    if segment.band is not none {
      measured = trace.temperature_at(time) else break
      is_held = segment.holds_back(clock, measured)
    }

    ticks.push(Tick { time, clock, setpoint: segment.setpoint(clock), is_held })
    time += tick
    if is_held { paused += tick } else { clock += tick }
  }

  Stepped {
    times: Times { began, ended: time, paused, is_finished: clock >= segment.duration },
    ticks,
  }
}

// Runs each segment in turn, and stops after one that's unfinished.
pub fn step(schedule: [Segment], trace: Trace, tick: TickLength) -> List<Stepped> {
  var firing = List<Stepped>(), time: Size = 0
  for segment in schedule {
    stepped = step_segment(segment, trace, tick, time)
    times = stepped.times
    firing.push(stepped)
    if not times.is_finished { break }
    time = times.ended
  }

  firing
}
