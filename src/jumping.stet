// The fast simulator. It crosses a segment with no holdback in one jump, and any other in at most
// two for each reading, however many ticks those cover.
import ./schedule { Schedule }
import ./segment { Segment }
import ./ticking { Stepped, Tick, Times }
import ./trace { Reading, Trace }
import ./units { TickLength, max_seconds }

part proofs/jumping

// A run of ticks that are all held, or all not. `time` and `clock` are those of the first.
pub data Stretch { time: Size, clock: Size, ticks: Size, is_held: Bool }

pub data Jumped { times: Times, stretches: List<Stretch> }

pub fn Stretch.tick_at(self, index: Size, segment: Segment, tick: TickLength) -> Tick {
  clock = if @is_held { @clock } else { @clock + index * tick }
  Tick { time: @time + index * tick, clock, setpoint: segment.setpoint(clock), is_held: @is_held }
}

// Returns the ticks from `time` on that one reading decides in the same way.
fn stretch_within(
  reading: Reading,
  segment: Segment,
  tick: TickLength,
  time: Size,
  clock: Size,
) -> Stretch {
  proved require time < reading.until and clock < segment.duration
  claim never panics
  claim result.time == time and result.clock == clock and result.ticks > 0
  claim result.time_after(result.ticks - 1, tick) < reading.until
  claim result.clock_after(result.ticks - 1, tick) < segment.duration
  claim every later in clock..result.clock_after(result.ticks - 1, tick) + 1 {
    result.is_held == segment.holds_back(later, reading.temperature)
  }

  is_held = segment.holds_back(clock, reading.temperature)
  var seconds = reading.until - time

  // A trace often has a reading for every tick, and then there's no need to divide.
  if seconds <= tick { return Stretch { time, clock, ticks: 1, is_held } }

  // While it's held the setpoint can't move, so only a new reading can release it.
  if not is_held {
    seconds = min(seconds, segment.runs_until(clock, reading.temperature) - clock)
  }

  Stretch { time, clock, ticks: seconds.ceil_div(tick), is_held }
}

// Joins stretches of the same kind, so that memory grows only with the number of pauses.
fn add_stretch(edit stretches: List<Stretch>, stretch: Stretch) {
  if stretches.last() is some(last) and last.is_held == stretch.is_held {
    stretches[stretches.size - 1].ticks += stretch.ticks
  } else {
    stretches.push(stretch)
  }
}

fn jump_segment(segment: Segment, trace: Trace, tick: TickLength, began: Size) -> Jumped {
  proved require began <= latest_start and segment.duration <= max_seconds
  claim never panics
  claim terminates
  claim is_whole_run(result, segment, trace, tick, began)
  claim result.times.ended <= max(began, latest_release) + segment.duration * longest_tick

  var stretches = List<Stretch>(), time = began, clock: Size = 0, paused: Size = 0
  var at = trace.index_at(began)
  while clock < segment.duration {
    invariant is_run(stretches, segment, trace, tick, began)
    invariant time == time_at(stretches, stretches.size, tick, began)
    invariant clock == clock_at(stretches, stretches.size, tick)
    invariant time == began + clock + paused and stretches.size <= clock + paused
    invariant time <= max(began, latest_release) + clock
    invariant clock == 0 or (segment.duration > 0 and clock < segment.duration + tick)
    invariant at <= trace.readings.size and (at == 0 or trace.readings[at - 1].until <= time)
    decreases max(began, latest_release) + 2 * max_seconds - time

    stretch = if segment.band is none {
      Stretch { time, clock, ticks: (segment.duration - clock).ceil_div(tick), is_held: false }
    } else {
      at = trace.index_from(at, time)
      reading = trace.readings.get(at) else break
      stretch_within(reading, segment, tick, time, clock)
    }

    prove is_sound(stretch, segment, trace, tick) by {
      if segment.band is none {
        free_stretch_is_sound(stretch, segment, trace, tick)
      } else {
        reading_stretch_is_sound(stretch, segment, trace, tick, at)
      }
    }

    spec before = stretches
    add_stretch(edit stretches, stretch)
    proof adding_keeps_run(before, stretch, stretches, segment, trace, tick, began)
    seconds = stretch.ticks * tick
    time += seconds
    if stretch.is_held { paused += seconds } else { clock += seconds }
  }

  Jumped {
    times: Times { began, ended: time, paused, is_finished: clock >= segment.duration },
    stretches,
  }
}

// Runs each segment in turn, and stops after one that's unfinished.
pub fn jump(schedule: Schedule, trace: Trace, tick: TickLength) -> List<Jumped> {
  claim never panics
  claim terminates

  // These are what `jump_and_expand` needs, to prove that this is the same as stepping.
  claim result.size <= schedule.segments.size
  claim result.size == schedule.segments.size
    or (result.last() is some(last) and not last.times.is_finished)
  claim every i in 1..result.size { result[i - 1].times.is_finished }
  claim every i, jumped in result {
    is_whole_run(jumped, schedule.segments[i], trace, tick, start_of(result, i))
  }

  var firing = List<Jumped>(), time: Size = 0
  for i, segment in schedule.segments {
    invariant time
      <= latest_release + schedule.segments[..i].sum(segment => segment.duration) * longest_tick
    invariant firing.size == i and time == start_of(firing, i)
    invariant every k, done in firing {
      done.times.is_finished
        and is_whole_run(done, schedule.segments[k], trace, tick, start_of(firing, k))
    }

    jumped = jump_segment(segment, trace, tick, time)
    times = jumped.times
    firing.push(jumped)
    if not times.is_finished { break }
    time = times.ended
  }

  firing
}

// Writes out every tick of a segment's stretches, as the listing does.
fn expand(
  segment: Segment,
  trace: Trace,
  tick: TickLength,
  began: Size,
  jumped: Jumped,
) -> Stepped {
  proved require is_whole_run(jumped, segment, trace, tick, began)
  claim same as ticking.step_segment

  var ticks = List<Tick>()
  for j, stretch in jumped.stretches {
    // The plain run makes one pass for each tick, and is where this stretch begins.
    invariant ticking.step_segment.after(ticks.size).ticks == ticks
    invariant ticking.step_segment.after(ticks.size).time
      == time_at(jumped.stretches, j, tick, began)
    invariant ticking.step_segment.after(ticks.size).clock == clock_at(jumped.stretches, j, tick)
    invariant ticking.step_segment.after(ticks.size).paused
      == time_at(jumped.stretches, j, tick, began) - began - clock_at(jumped.stretches, j, tick)

    for index in 0..stretch.ticks {
      invariant ticking.step_segment.after(ticks.size).ticks == ticks
      invariant ticking.step_segment.after(ticks.size).time == stretch.time_after(index, tick)
      invariant ticking.step_segment.after(ticks.size).clock == stretch.clock_after(index, tick)
      invariant ticking.step_segment.after(ticks.size).paused
        == stretch.time_after(index, tick) - began - stretch.clock_after(index, tick)

      prove is_decided(stretch, index, segment, trace, tick)
      ticks.push(stretch.tick_at(index, segment, tick))
    }
  }

  Stepped { times: jumped.times, ticks }
}

// Jumping gives exactly the ticks and the times that stepping does.
pub fn jump_and_expand(schedule: Schedule, trace: Trace, tick: TickLength) -> List<Stepped> {
  claim same as ticking.step

  var firing = List<Stepped>()
  jumps = jump(schedule, trace, tick)
  for i, jumped in jumps {
    invariant if i == 0 or jumps[i - 1].times.is_finished {
      ticking.step.after(i).firing == firing and ticking.step.after(i).time == start_of(jumps, i)
    } else {
      ticking.step(schedule, trace, tick) == firing
    }

    firing.push(expand(schedule.segments[i], trace, tick, jumped.times.began, jumped))
  }

  firing
}
