// The fast simulator. It crosses a segment with no holdback in one jump, and any other in at most
// two for each reading, however many ticks those cover.
import ./schedule { Schedule }
import ./segment { Segment }
import ./ticking { Stepped, Tick, Times }
import ./trace { Reading, Trace }
import ./units { TickLength }

// A run of ticks that are all held, or all not. `time` and `clock` are those of the first.
pub data Stretch { time: Size, clock: Size, ticks: Size, is_held: Bool }

pub data Jumped { times: Times, stretches: List<Stretch> }

pub fn Stretch.tick_at(self, index: Size, segment: Segment, tick: TickLength) -> Tick {
  clock = if @is_held { @clock } else { @clock + index * tick }
  Tick { time: @time + index * tick, clock, setpoint: segment.setpoint(clock), is_held: @is_held }
}

// Writes out every tick, as the plain simulator does.
pub fn Jumped.expand(self, segment: Segment, tick: TickLength) -> Stepped {
  var ticks = List<Tick>()
  for stretch in @stretches {
    for index in 0..stretch.ticks { ticks.push(stretch.tick_at(index, segment, tick)) }
  }

  Stepped { times: @times, ticks }
}

// Returns the ticks from `time` on that one reading decides in the same way.
fn stretch_within(
  reading: Reading,
  segment: Segment,
  tick: TickLength,
  time: Size,
  clock: Size,
) -> Stretch {
  proved require time < reading.until and clock < segment.duration

  is_held = segment.holds_back(clock, reading.temperature)
  var seconds = reading.until - time

  // A trace often has a reading for every tick, and then there's no need to divide.
  if seconds <= tick { return Stretch { time, clock, ticks: 1, is_held } }

  // While it's held the setpoint can't move, so only a new reading can release it.
  if not is_held {
    seconds = min(seconds, segment.runs_until(clock, reading.temperature) - clock)
  }

  Stretch { time, clock, ticks: seconds.ceil_div(tick), is_held }
}

// Joins stretches of the same kind, so that memory grows only with the number of pauses.
fn add_stretch(edit stretches: List<Stretch>, stretch: Stretch) {
  if stretches.last() is some(last) and last.is_held == stretch.is_held {
    stretches[stretches.size - 1].ticks += stretch.ticks
  } else {
    stretches.push(stretch)
  }
}

pub fn jump_segment(segment: Segment, trace: Trace, tick: TickLength, began: Size) -> Jumped {
  var stretches = List<Stretch>(), time = began, clock: Size = 0, paused: Size = 0
  var at = trace.index_at(began)
  while clock < segment.duration {
    stretch = if segment.band is none {
      Stretch { time, clock, ticks: (segment.duration - clock).ceil_div(tick), is_held: false }
    } else {
      at = trace.index_from(at, time)
      reading = trace.readings.get(at) else break
      stretch_within(reading, segment, tick, time, clock)
    }

    add_stretch(edit stretches, stretch)
    seconds = stretch.ticks * tick
    time += seconds
    if stretch.is_held { paused += seconds } else { clock += seconds }
  }

  Jumped {
    times: Times { began, ended: time, paused, is_finished: clock >= segment.duration },
    stretches,
  }
}

// Runs each segment in turn, and stops after one that's unfinished.
pub fn jump(schedule: Schedule, trace: Trace, tick: TickLength) -> List<Jumped> {
  var firing = List<Jumped>(), time: Size = 0
  for segment in schedule.segments {
    jumped = jump_segment(segment, trace, tick, time)
    times = jumped.times
    firing.push(jumped)
    if not times.is_finished { break }
    time = times.ended
  }

  firing
}

pub fn jump_and_expand(schedule: Schedule, trace: Trace, tick: TickLength) -> List<Stepped> {
  var firing = List<Stepped>()
  for i, jumped in jump(schedule, trace, tick) {
    firing.push(jumped.expand(schedule.segments[i], tick))
  }

  firing
}
