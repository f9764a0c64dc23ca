// What stepping through every tick does, in a form that proofs can follow from any time on. The
// plain simulator is proved to do just this, and so is the jumping one, so neither proof has to
// know the other's code.
import ./dropout { MaxGap }
import ./logged { Entry, end_of, measured_at }
import ./pauses { Pause, is_paused }
import ./schedule { Schedule }
import ./segment { Segment }
import ./ticking { Ending, Stepped, Tick, Times }
import ./trace { Trace }
import ./units { TickLength, longest_tick, max_seconds }

part proofs/course

// A segment that begins at `began`, and the readings that it's run against.
pub spec data Course {
  segment: Segment,
  log: List<Entry>,
  max_gap: MaxGap,
  tick: TickLength,
  began: Int,
}

pub spec fn Course.is_of(self, segment: Segment, trace: Trace, tick: Int, began: Int) -> Bool {
  @segment == segment
    and trace.follows(@log)
    and @max_gap == trace.max_gap
    and @tick == tick
    and @began == began
}

spec fn Course.is_outside_band(self, clock: Int, measured: Int) -> Bool {
  if not 0 <= clock <= @segment.duration { return false }
  band = @segment.band else return false
  setpoint = @segment.setpoint(clock).units
  (@segment.side is not :above and measured < setpoint - band.units)
    or (@segment.side is not :below and measured > setpoint + band.units)
}

spec fn Course.ending_of_full_ramp(self, time: Int) -> Ending? {
  (from, target) = (@segment.from.units, @segment.target.units)
  if from == target { return :finished }
  measured = measured_at(@log, @max_gap, time) else return :no_reading
  if from < target <= measured or from > target >= measured { return :finished }
  limit = @segment.limit else return none
  if time - @began + @tick > limit { :gave_up } else { none }
}

// Why the segment has no tick at this time, or none if it has one.
pub spec fn Course.ending(self, time: Int, clock: Int) -> Ending? {
  if @segment.pace is :full { return @ending_of_full_ramp(time) }
  if @segment.band is none {
    return if clock >= @segment.duration { :finished } else { none }
  }

  if 0 < @segment.duration <= clock { return :finished }
  measured = measured_at(@log, @max_gap, time) else return :no_reading
  if @segment.duration == 0 and not @is_outside_band(clock, measured) { return :finished }
  limit = @segment.limit else return none
  waited = time - @began - clock
  if @is_outside_band(clock, measured) and waited + @tick > limit { :gave_up } else { none }
}

// Whether a tick is held. It's none if there's no such tick.
pub spec fn Course.is_held(self, time: Int, clock: Int) -> Bool? {
  if clock < 0 or @ending(time, clock) is not none { return none }
  measured_at(@log, @max_gap, time) is some(measured) and @is_outside_band(clock, measured)
}

// The segment's clock at `time`, or none if its ticks never get to that time.
pub spec fn Course.clock_at(self, time: Int) -> Int? {
  opaque

  decreases max(time - @began, 0)
  claim if result is some(clock) { 0 <= clock <= time - @began }

  if time <= @began {
    return if time == @began { 0 } else { none }
  }

  clock = try @clock_at(time - @tick)
  if try @is_held(time - @tick, clock) { clock } else { clock + @tick }
}

pub spec fn Course.has_tick(self, row: Tick) -> Bool {
  @clock_at(row.time) == row.clock
    and @is_held(row.time, row.clock) == row.is_held
    and row.setpoint == @segment.setpoint(row.clock)
}

pub spec fn Course.has_times(self, times: Times) -> Bool {
  clock = @clock_at(times.ended) else return false
  @ending(times.ended, clock) == times.ending
    and times.began == @began
    and times.paused == times.ended - @began - clock
}

// Whether these are all of its ticks before `until`.
pub spec fn Course.has_ticks(self, ticks: [Tick], until: Int) -> Bool {
  until == @began + ticks.size * @tick
    and every i, row in ticks { row.time == @began + i * @tick and @has_tick(row) }
}

pub spec fn Course.has_stepped(self, stepped: Stepped) -> Bool {
  opaque
  @has_times(stepped.times) and @has_ticks(stepped.ticks, stepped.times.ended)
}

// Whether its ticks from `from` up to `until` are held just when these pauses say.
pub spec fn Course.has_pauses(self, pauses: [Pause], from: Int, until: Int) -> Bool {
  every time in from..until {
    if @clock_at(time) is some(clock) { @is_held(time, clock) == is_paused(pauses, time) }
  }
}

// All that decides a firing.
pub spec data Setup { segments: List<Segment>, log: List<Entry>, max_gap: MaxGap, tick: TickLength }

pub spec fn Setup.is_of(self, schedule: Schedule, trace: Trace, tick: Int) -> Bool {
  @segments == schedule.segments
    and trace.follows(@log)
    and @max_gap == trace.max_gap
    and @tick == tick
}

// Each segment begins when the one before it has ended.
pub spec fn start_of(times: [Times], index: Int) -> Int { times.get(index - 1)?.ended else 0 }

pub spec fn Setup.course(self, times: [Times], index: Int) -> Course {
  require 0 <= index < @segments.size

  Course {
    segment: @segments[index],
    log: @log,
    max_gap: @max_gap,
    tick: @tick,
    began: start_of(times, index),
  }
}

// Whether these are the times of the first few segments.
pub spec fn Setup.starts_with(self, times: [Times]) -> Bool {
  times.size <= @segments.size and every i, each in times {
    @course(times, i).has_times(each) and (each.is_finished() or i == times.size - 1)
  }
}

// A firing goes on to the schedule's end, or to a segment that's unfinished.
pub spec fn Setup.has_times(self, times: [Times]) -> Bool {
  @starts_with(times)
    and (times.size == @segments.size or (times.last() is some(last) and not last.is_finished()))
}

pub spec fn Setup.has_pauses(self, times: [Times], pauses: [Pause]) -> Bool {
  times.size <= @segments.size
    and every i, each in times { @course(times, i).has_pauses(pauses, each.began, each.ended) }
}

// Whether each of these segments takes its course, from the end of the one before it.
pub spec fn Setup.has_steps(self, run: [Stepped]) -> Bool {
  run.size <= @segments.size and every i, stepped in run {
    began = if i == 0 { 0 } else { run[i - 1].times.ended }
    Course { segment: @segments[i], log: @log, max_gap: @max_gap, tick: @tick, began }.has_stepped(
      stepped
    )
  }
}

pub spec fn Setup.has_run(self, times: [Times], run: [Stepped]) -> Bool {
  @has_times(times) and run.size == times.size and every i, stepped in run {
    stepped.times == times[i] and @course(times, i).has_ticks(stepped.ticks, times[i].ended)
  }
}

// Times that fit are the plain simulator's, and its ticks fit too.
pub proof fn stepping_fits(schedule: Schedule, trace: Trace, setup: Setup, times: [Times]) {
  require setup.is_of(schedule, trace, setup.tick) and setup.has_times(times)
  claim if ticking.step(schedule, trace, setup.tick) returns run { setup.has_run(times, run) }

  run = ticking.step(schedule, trace, setup.tick)
  the_same_segments(setup, times, run, min(run.size, times.size))
}

// No other ticks fit.
pub proof fn only_one_run(setup: Setup, times: [Times], a: [Stepped], b: [Stepped]) {
  require setup.has_run(times, a) and setup.has_run(times, b)
  claim a == b
}
