// What the jumping simulator finds: when each segment began and ended, and when holdback paused the
// clock. Every tick can be worked out again from those.
import ./course { Course, Setup }
import ./dropout { Dropout, MaxGap }
import ./logged { Entry }
import ./pauses { Pause, are_tidy, is_paused }
import ./schedule { Schedule }
import ./segment { Segment }
import ./ticking { Times }
import ./trace { Trace }
import ./units { TickLength }

// `times` stops after a segment that's unfinished.
pub type Firing {
  pub readonly schedule: Schedule,
  pub readonly tick: TickLength,
  pub readonly max_gap: MaxGap,
  pub readonly times: List<Times>,
  pub readonly dropout: Dropout?,  // The one that stopped it.
  pub readonly has_pauses: Bool,   // Whether they were kept.
  pub readonly pauses: List<Pause>,
  pub readonly log: ProofOnly<List<Entry>>,  // The readings that it was run against.
}
  claim is_firing(@setup(), @times, @has_pauses, @pauses)
  claim is_reason(@log, @max_gap, @times, @dropout)

pub spec fn Firing.setup(self) -> Setup {
  Setup { segments: @schedule.segments, log: @log, max_gap: @max_gap, tick: @tick }
}

// The course of one of the segments that it got to.
pub spec fn Firing.course(self, index: Int) -> Course {
  require 0 <= index < @schedule.segments.size

  @setup().course(@times, index)
}

pub spec fn is_firing(setup: Setup, times: [Times], has_pauses: Bool, pauses: [Pause]) -> Bool {
  opaque
  setup.is_in_range()
    and setup.has_times(times)
    and (not has_pauses
      or (setup.has_pauses(times, pauses)
        and are_tidy(pauses, setup.tick, course.start_of(times, times.size))))
}

// Whether the times lack a reading in just this dropout, or if there's none, only after the log's
// end.
pub spec fn is_reason(log: [Entry], max_gap: Int, times: [Times], stop: Dropout?) -> Bool {
  last = times.last() else return stop is none
  gap = stop else return last.ending is not :no_reading or last.ended >= logged.end_of(log)
  last.ending is :no_reading
    and gap.before < last.ended < gap.after
    and logged.is_dropout(log, max_gap, gap.before, gap.after)
}

// Jumping equals ticking. Every firing has the plain simulator's times, whether or not it kept its
// pauses. If it did, they cover just the ticks that the plain simulator holds.
pub proof fn jumping_equals_ticking(firing: Firing, trace: Trace) {
  require trace.follows(firing.log) and trace.max_gap == firing.max_gap
  claim if ticking.step(firing.schedule, trace, firing.tick) returns run {
    firing.times == run.map(stepped => stepped.times)
  }

  claim if firing.has_pauses and ticking.step(firing.schedule, trace, firing.tick) returns run {
    every stepped in run {
      every row in stepped.ticks { row.is_held == is_paused(firing.pauses, row.time) }
    }
  }

  unfold is_firing(firing.setup(), firing.times, firing.has_pauses, firing.pauses)
  course.stepping_fits(firing.schedule, trace, firing.setup(), firing.times)
}

// No full ramp or segment with holdback has a tick between two readings that are too far apart. A
// firing is only finished once its ticks have given each segment its full time, so none of that was
// in a dropout. This is worded from the readings' times, and on purpose doesn't call `measured_at`.
pub proof fn no_tick_that_needs_a_reading_is_in_a_dropout(
  firing: Firing,
  index: Int,
  next: Int,
  time: Int,
) {
  require logged.is_rising(firing.log) and 0 < next < firing.log.size
  require firing.log[next].time - firing.log[next - 1].time > firing.max_gap
  require firing.log[next - 1].time < time < firing.log[next].time and time % firing.tick == 0
  require 0 <= index < min(firing.times.size, firing.schedule.segments.size)
  require firing.schedule.segments[index].band is not none
    or firing.schedule.segments[index].pace is :full
  claim time < firing.times[index].began or time >= firing.times[index].ended

  firing_basics(firing)
  logged.an_entry_stands(firing.log, firing.max_gap, next - 1, time)
  times = firing.times[index]
  if times.began <= time < times.ended {
    course.an_earlier_tick(firing.course(index), time, times.ended)
  }
}

// A full ramp goes on only while the kiln is short of its target, and finishes just when it's
// there.
pub proof fn a_full_ramp_ends_at_its_target(firing: Firing, index: Int, time: Int) {
  require 0 <= index < min(firing.times.size, firing.schedule.segments.size)

  spec ramp = firing.schedule.segments[index]
  spec times = firing.times[index]

  require ramp.pace is :full and time % firing.tick == 0

  claim if times.began <= time < times.ended { not firing.is_at_target(ramp, time) }
  claim if ramp.from == ramp.target {
    times.ending is :finished and times.ended == times.began
  } else {
    (times.ending is :finished) == firing.is_at_target(ramp, times.ended)
  }

  claim times.paused == 0

  firing_basics(firing)
  course.limits_of_a_clock(firing.course(index), times.ended)
  if times.began <= time < times.ended {
    course.an_earlier_tick(firing.course(index), time, times.ended)
  }
}

// A segment with holdback never finishes without a reading in its band. That's the reading of its
// last tick, or if it has no time to run, of the tick at which it ends.
pub proof fn holdback_finishes_only_in_its_band(firing: Firing, index: Int) {
  require 0 <= index < min(firing.times.size, firing.schedule.segments.size)

  spec segment = firing.schedule.segments[index]
  spec times = firing.times[index]

  require segment.band is not none and times.ending is :finished

  spec ran = times.ended - times.began - times.paused
  spec back = if segment.duration == 0 { 0 } else { firing.tick }
  claim times.began <= times.ended - back
    and 0 <= ran - back
    and firing.is_in_band(segment, ran - back, times.ended - back)
}

// No segment waits past its limit. One gives up only if its limit has no room for another tick, and
// the firing then goes no further and isn't finished.
pub proof fn no_wait_is_past_its_limit(firing: Firing, index: Int) {
  require 0 <= index < min(firing.times.size, firing.schedule.segments.size)

  spec segment = firing.schedule.segments[index]
  spec times = firing.times[index]
  spec wait = if segment.pace is :full { times.ended - times.began } else { times.paused }
  claim if segment.limit is some(limit) { wait <= limit }
  claim if times.ending is :gave_up {
    segment.limit is some(limit)
      and wait + firing.tick > limit
      and index == firing.times.size - 1
      and not firing.is_finished()
  }

  course.limits_of_a_clock(firing.course(index), times.ended)
}

// What a replay needs to know.
pub proof fn firing_basics(firing: Firing) {
  claim firing.setup().has_times(firing.times)
  claim not firing.has_pauses
    or (firing.setup().has_pauses(firing.times, firing.pauses)
      and are_tidy(firing.pauses, firing.tick, firing.ended()))
  claim every j in 0..firing.times.size {
    every i in 0..j { firing.times[i].ended <= firing.times[j].began }
  }

  claim every times in firing.times {
    times.began <= times.ended <= min(firing.ended(), course.latest_time)
      and times.ended % firing.tick == 0
  }

  prove every i, times in firing.times {
    times.ended <= course.latest_time and times.ended % firing.tick == 0
  } by {
    course.limit_of_a_time(firing.setup(), firing.times, i, times.ended)
  }
}

pub fn Firing.new(
  take schedule: Schedule,
  tick: TickLength,
  max_gap: MaxGap,
  take times: List<Times>,
  dropout: Dropout?,
  has_pauses: Bool,
  take pauses: List<Pause>,
  log: ProofOnly<List<Entry>>,
) -> Firing {
  proved require is_firing(
    Setup { segments: schedule.segments, log, max_gap, tick },
    times,
    has_pauses,
    pauses,
  )
  proved require is_reason(log, max_gap, times, dropout)

  Firing { schedule, tick, max_gap, times, dropout, has_pauses, pauses, log }
}

pub fn Firing.ended(self) -> Size { @times.last()?.ended else 0 }

// Whether the kiln is known to be at a full ramp's target, or past it.
pub spec fn Firing.is_at_target(self, ramp: Segment, time: Int) -> Bool {
  measured = logged.measured_at(@log, @max_gap, time) else return false
  if ramp.target > ramp.from {
    measured >= ramp.target.units
  } else {
    measured <= ramp.target.units
  }
}

// Whether the kiln is known to be in a segment's band, around the setpoint for this clock.
pub spec fn Firing.is_in_band(self, segment: Segment, clock: Int, time: Int) -> Bool {
  if not 0 <= clock <= segment.duration { return false }
  band = segment.band else return false
  measured = logged.measured_at(@log, @max_gap, time) else return false
  error = measured - segment.setpoint(clock).units
  (segment.side is :above or error >= -band.units)
    and (segment.side is :below or error <= band.units)
}

pub fn Firing.is_finished(self) -> Bool {
  // It's finished just when every segment of the schedule has had its full time on the clock, or
  // got the kiln to its target if it's a full ramp, or into its band if it has one and no time.
  claim result == every i, segment in @schedule.segments {
    @times.get(i) is some(times)
      and if segment.pace is :full {
        segment.from == segment.target or @is_at_target(segment, times.ended)
      } else if segment.duration == 0 and segment.band is not none {
        @is_in_band(segment, 0, times.ended)
      } else {
        times.ended - times.began - times.paused >= segment.duration
      }
  }

  @times.size == @schedule.segments.size and @times.all(times => times.is_finished())
}
