// The plain simulator, which steps through every tick. It defines what a firing is.
import ./course { Course, Setup, latest_release }
import ./schedule { Schedule }
import ./segment { Segment }
import ./trace { Trace }
import ./units { Temperature, TickLength, longest_tick, max_seconds }

// `time` counts seconds from the start of the firing. `clock` is the segment's, as the tick begins.
pub data Tick { time: Size, clock: Size, setpoint: Temperature, is_held: Bool }

// Why a segment has no more ticks.
pub type Ending =
  | finished
  | no_reading  // It needed one in a dropout, or after the trace had ended.
  | gave_up     // Another tick would have taken its wait past its limit.

pub data Times { began: Size, ended: Size, paused: Size, ending: Ending }

pub fn Times.is_finished(self) -> Bool { @ending is :finished }

pub data Stepped { times: Times, ticks: List<Tick> }

// This is worded from the spec, and on purpose doesn't call `holds_back`.
spec fn is_outside_band(segment: Segment, trace: Trace, row: Tick) -> Bool {
  band = segment.band else return false
  measured = trace.temperature_at(row.time) else return true
  is_cold = measured.units < row.setpoint.units - band.units
  is_hot = measured.units > row.setpoint.units + band.units
  match segment.side {
    :either => is_cold or is_hot
    :below => is_cold
    :above => is_hot
  }
}

// Whether the kiln is known to be at a full ramp's target or past it. This doesn't call
// `has_arrived`.
spec fn is_at_target(segment: Segment, trace: Trace, time: Size) -> Bool {
  measured = trace.temperature_at(time) else return false
  segment.from < segment.target <= measured or segment.from > segment.target >= measured
}

pub fn step_segment(segment: Segment, trace: Trace, tick: TickLength, began: Size) -> Stepped {
  proved require began <= course.latest_time and segment.duration <= max_seconds
  claim never panics
  claim terminates
  claim result.times.ended <= max(began, latest_release) + segment.duration * longest_tick

  // A tick is held exactly when the kiln is outside the band, and the clock counts only the others.
  claim every row in result.ticks { row.is_held == is_outside_band(segment, trace, row) }
  claim every i, row in result.ticks {
    row.time == began + i * tick and row.clock == result.ticks[..i].count(r => not r.is_held) * tick
  }

  // The setpoint follows that clock, and never passes the target.
  claim every row in result.ticks {
    row.setpoint == segment.setpoint(row.clock)
      and min(segment.from, segment.target) <= row.setpoint <= max(segment.from, segment.target)
  }

  // A soak, or a ramp with a rate, finishes exactly when its full time has run, and doesn't run a
  // tick more.
  spec is_full = segment.pace is :full
  spec waits_for_band = segment.duration == 0 and segment.band is not none
  spec ran = result.ticks.count(row => not row.is_held) * tick
  claim is_full
    or waits_for_band
    or (result.times.is_finished() == (ran >= segment.duration) and ran < segment.duration + tick)
  claim is_full or waits_for_band or every row in result.ticks { row.clock < segment.duration }

  // If it has holdback and no time to run, it's held at its target until the first tick in its
  // band.
  spec ended = result.times.ended
  spec next = Tick { time: ended, clock: ran, setpoint: segment.setpoint(ran), is_held: true }
  claim if waits_for_band {
    (every row in result.ticks { row.is_held and row.setpoint == segment.target })
      and next.setpoint == segment.target
      and result.times.is_finished() == not is_outside_band(segment, trace, next)
  }

  // A full ramp aims at its target, and finishes at the first tick when the kiln is there.
  claim if is_full {
    every row in result.ticks {
      row.setpoint == segment.target and not is_at_target(segment, trace, row.time)
    }
  }

  claim if is_full and segment.from == segment.target {
    result.times.is_finished() and result.ticks.is_empty()
  } else if is_full {
    result.times.is_finished() == is_at_target(segment, trace, ended)
  }

  // It never waits for longer than its limit.
  spec waited = if is_full { result.ticks.size * tick } else { result.times.paused }
  claim if segment.limit is some(limit) { waited <= limit }

  // It never goes on without a reading that it needs, and stops early for no other reason.
  spec needs_readings = is_full or segment.band is not none
  claim not needs_readings
    or every row in result.ticks { trace.temperature_at(row.time) is not none }
  claim match result.times.ending {
    :finished => true
    :no_reading => needs_readings and trace.temperature_at(ended) is none
    :gave_up => trace.temperature_at(ended) is not none
      and (is_full or is_outside_band(segment, trace, next))
      and segment.limit is some(limit)
      and waited + tick > limit
  }

  // The reported times are those of the ticks.
  claim result.times.began == began and result.times.ended == began + result.ticks.size * tick
  claim result.times.paused == result.ticks.count(row => row.is_held) * tick

  // It takes the course that the jumping simulator is proved to take.
  claim every way: Course {
    if way.is_of(segment, trace, tick, began) { way.has_stepped(result) }
  }

  var ticks = List<Tick>()
  var time = began
  var clock: Size = 0
  var paused: Size = 0
  var ending = Ending.finished
  while not segment.is_over(clock) {
    invariant time == began + ticks.size * tick
    invariant clock == ticks.count(row => not row.is_held) * tick
      and (segment.is_full() or clock < segment.duration + tick)
    invariant every way: Course {
      if way.is_of(segment, trace, tick, began) {
        way.clock_at(time) == clock and way.has_ticks(ticks, time)
      }
    }

    invariant time == began + clock + paused
      and time <= max(began, latest_release) + if segment.is_full() { 0 } else { clock }
    decreases max(began, latest_release) + 2 * max_seconds - time

    var is_held = false
    if segment.needs_readings() {
      measured = trace.temperature_at(time) else {
        ending = :no_reading
        break
      }

      if segment.has_arrived(measured) { break }
      if not segment.may_wait(segment.waited(time - began, paused) + tick)
          and segment.waits_for(clock, measured) {
        ending = :gave_up
        break
      }

      is_held = segment.holds_back(clock, measured)
    }

    ticks.push(Tick { time, clock, setpoint: segment.setpoint(clock), is_held })
    time += tick
    if is_held { paused += tick } else { clock += tick }
  }

  Stepped { times: Times { began, ended: time, paused, ending }, ticks }
}

// Runs each segment in turn, and stops after one that's unfinished.
pub fn step(schedule: Schedule, trace: Trace, tick: TickLength) -> List<Stepped> {
  claim never panics
  claim terminates
  claim every stepped in result { stepped.times.ended <= course.latest_time }

  // Each segment begins when the one before it has finished, and none is left out.
  claim result.size <= schedule.segments.size
  claim result.size == schedule.segments.size
    or (result.last() is some(last) and not last.times.is_finished())
  claim every i in 1..result.size { result[i - 1].times.is_finished() }
  claim every i, stepped in result {
    stepped == step_segment(
      schedule.segments[i],
      trace,
      tick,
      if i == 0 { 0 } else { result[i - 1].times.ended },
    )
  }

  claim every setup: Setup {
    if setup.is_of(schedule, trace, tick) { setup.has_steps(result) }
  }

  var firing = List<Stepped>(), time: Size = 0
  for at, segment in schedule.segments {
    invariant firing.size == at and time == (firing.last()?.times.ended else 0)
    invariant time
      <= latest_release + schedule.segments[..at].sum(each => each.duration) * longest_tick

    stepped = step_segment(segment, trace, tick, time)
    times = stepped.times
    firing.push(stepped)
    if not times.is_finished() { break }
    time = times.ended
  }

  firing
}
