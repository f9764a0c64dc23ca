// How a segment's clock goes from one tick to the next.
part of course

pub proof fn first_tick(course: Course) { claim course.clock_at(course.began) == 0 }

pub proof fn next_tick(course: Course, time: Int, clock: Int) {
  require course.clock_at(time) == clock
  claim course.clock_at(time + course.tick) == match course.is_held(time, clock) {
    some(is_held) => if is_held { clock } else { clock + course.tick }
    none => none
  }
}

// There's no gap in a segment's ticks, and none between two of them.
pub proof fn a_later_tick(course: Course, time: Int, later: Int) {
  require time < later and course.clock_at(time) is not none and course.clock_at(later) is not none
  decreases later - course.began
  claim time + course.tick <= later and course.clock_at(time + course.tick) is not none

  if time < later - course.tick { a_later_tick(course, time, later - course.tick) }
  if time > later - course.tick { a_later_tick(course, later - course.tick, time) }
}

// Every tick before one that's reached has what it needs.
pub proof fn an_earlier_tick(course: Course, time: Int, later: Int) {
  require course.clock_at(later) is not none and course.began <= time < later
  require time % course.tick == 0 and later % course.tick == 0
  decreases later - time
  claim course.clock_at(time) is some(clock) and course.is_held(time, clock) is not none

  if time < later - course.tick { an_earlier_tick(course, time, later - course.tick) }
}

proof fn only_one_ending(course: Course, a: Times, b: Times) {
  require course.has_times(a) and course.has_times(b)
  claim a == b

  if a.ended < b.ended { a_later_tick(course, a.ended, b.ended) }

  if b.ended < a.ended { a_later_tick(course, b.ended, a.ended) }
}

proof fn the_same_segments(setup: Setup, times: [Times], run: [Stepped], count: Int) {
  require setup.starts_with(times) and setup.has_steps(run)
  require 0 <= count <= min(times.size, run.size)
  claim every i in 0..count {
    run[i].times == times[i] and setup.course(times, i).has_ticks(run[i].ticks, times[i].ended)
  }

  if count > 0 {
    the_same_segments(setup, times, run, count - 1)
    last = setup.course(times, count - 1)
    only_one_ending(last, times[count - 1], run[count - 1].times)
  }
}

// A clock that's known is known on a tick, and not far past the segment's end or the log's. The
// wait so far is within the limit.
pub proof fn limits_of_a_clock(course: Course, time: Int) {
  require course.clock_at(time) is not none
  decreases max(time - course.began, 0)

  spec clock = course.clock_at(time) else 0
  claim time >= course.began and (course.began % course.tick != 0 or time % course.tick == 0)
  claim clock == 0
    or course.segment.is_full()
    or (course.segment.duration > 0 and clock < course.segment.duration + course.tick)
  claim course.segment.band is not none or clock == time - course.began
  claim not course.segment.needs_readings()
    or time == course.began
    or time < end_of(course.log) + course.tick
  claim if course.segment.limit is some(limit) {
    (if course.segment.is_full() { clock } else { time - course.began - clock }) <= limit
  }

  if time > course.began { limits_of_a_clock(course, time - course.tick) }
}

// No segment ends later than this, so no time overflows.
pub const latest_release = max_seconds + 1 + longest_tick
pub const latest_time = latest_release + max_seconds * longest_tick

spec fn planned(segments: [Segment]) -> Int { segments.sum(segment => segment.duration) }

pub spec fn Setup.is_in_range(self) -> Bool {
  planned(@segments) <= max_seconds and end_of(@log) <= max_seconds + 1
}

proof fn limit_of_a_start(setup: Setup, times: [Times], index: Int) {
  require setup.is_in_range() and setup.starts_with(times) and 0 <= index <= times.size
  decreases index
  claim start_of(times, index) % setup.tick == 0
  claim start_of(times, index) <= latest_release + planned(setup.segments[..index]) * longest_tick

  if index > 0 {
    limit_of_a_start(setup, times, index - 1)
    limits_of_a_clock(setup.course(times, index - 1), times[index - 1].ended)
  }
}

pub proof fn limit_of_a_time(setup: Setup, times: [Times], index: Int, time: Int) {
  require setup.is_in_range() and setup.starts_with(times)
  require 0 <= index <= times.size and index < setup.segments.size
  require setup.course(times, index).clock_at(time) is not none
  claim 0 <= time <= latest_time and time % setup.tick == 0
  claim setup.segments[index].duration <= max_seconds

  limit_of_a_start(setup, times, index)
  limits_of_a_clock(setup.course(times, index), time)
}

pub proof fn ends_rise(setup: Setup, times: [Times]) {
  require setup.starts_with(times)
  claim every each in times { each.began <= each.ended <= start_of(times, times.size) }
  claim every j in 0..times.size {
    every i in 0..j { times[i].ended <= times[j].began }
  }

  prove every j in 0..times.size {
    every i in 0..j + 1 { times[i].ended <= times[j].ended }
  }
}

// A run of ticks that are all held, or all not, moves the clock as one jump does.
pub proof fn steady_ticks(course: Course, time: Int, clock: Int, ticks: Int, is_held: Bool) {
  require course.clock_at(time) == clock and ticks >= 0
  require every at in time..time + (ticks - 1) * course.tick + 1 {
    course.is_held(at, if is_held { clock } else { clock + at - time }) == is_held
  }

  decreases ticks
  claim course.clock_at(time + ticks * course.tick)
    == if is_held { clock } else { clock + ticks * course.tick }
  claim every at in time..time + ticks * course.tick {
    if course.clock_at(at) is some(then) { course.is_held(at, then) == is_held }
  }

  if ticks > 0 {
    steady_ticks(course, time, clock, ticks - 1, is_held)
    last = time + (ticks - 1) * course.tick
    no_tick_between(course, last)
  }
}

pub proof fn no_tick_between(course: Course, time: Int) {
  require course.clock_at(time) is not none
  claim every at in time + 1..time + course.tick { course.clock_at(at) is none }
}

// Readings from later on change none of the ticks so far.
pub proof fn a_longer_log(course: Course, log: [Entry], until: Int) {
  spec longer = Course { ..course, log }

  require course.clock_at(until) is not none and course.began >= 0
  require every time in 0..end_of(course.log) {
    measured_at(log, course.max_gap, time) == measured_at(course.log, course.max_gap, time)
  }

  decreases max(until - course.began, 0)

  claim longer.clock_at(until) == course.clock_at(until)
  claim if course.clock_at(until) is some(clock) and course.ending(until, clock) != :no_reading {
    longer.ending(until, clock) == course.ending(until, clock)
  }

  claim every time in course.began..until {
    longer.clock_at(time) == course.clock_at(time)
      and if course.clock_at(time) is some(clock) {
        longer.is_held(time, clock) == course.is_held(time, clock)
      }
  }

  if until > course.began {
    a_longer_log(course, log, until - course.tick)
    no_tick_between(course, until - course.tick)
  }
}
