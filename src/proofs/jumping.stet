// Why jumping equals ticking. `is_sound` says that the simulator is somewhere on the course that
// stepping takes, and there's a lemma for each way in which it moves on.
part of jumping

spec fn Progress.setup(self, schedule: Schedule) -> Setup {
  Setup { segments: schedule.segments, log: @log, max_gap: @max_gap, tick: @tick }
}

spec fn Progress.course(self, schedule: Schedule) -> Course {
  require @times.size < schedule.segments.size

  Course {
    segment: schedule.segments[@times.size],
    log: @log,
    max_gap: @max_gap,
    tick: @tick,
    began: @began,
  }
}

// Whether these are the times and the pauses of some segments that have finished.
spec fn is_past(setup: Setup, times: [Times], keeps_pauses: Bool, pauses: [Pause]) -> Bool {
  opaque
  setup.is_in_range()
    and setup.starts_with(times)
    and (every each in times { each.is_finished() })
    and (not keeps_pauses or setup.has_pauses(times, pauses))
}

spec fn Progress.is_sound(self, schedule: Schedule) -> Bool {
  opaque

  claim if result { @times.size <= schedule.segments.size }

  if @times.size > schedule.segments.size or @began != start_of(@times, @times.size) {
    return false
  }

  if not is_past(@setup(schedule), @times, @keeps_pauses, @pauses) { return false }
  if @keeps_pauses and not are_tidy(@pauses, @tick, @time) { return false }
  if @times.size == schedule.segments.size {
    return @time == @began and @clock == 0 and not @has_given_up
  }

  @course(schedule).clock_at(@time) == @clock
    and (not @has_given_up or @course(schedule).ending(@time, @clock) == :gave_up)
    and (not @keeps_pauses or @course(schedule).has_pauses(@pauses, @began, @time))
}

spec fn Progress.needs_readings(self, schedule: Schedule) -> Bool {
  schedule.segments.get(@times.size) is some(segment) and segment.needs_readings()
}

// Whether it has finished or given up, or else has got to `time` and needs a reading to go on.
spec fn Progress.has_reached(self, schedule: Schedule, time: Int) -> Bool {
  segment = schedule.segments.get(@times.size) else return true
  @has_given_up or (@time >= time and segment.needs_readings() and not segment.is_over(@clock))
}

// If there's a dropout, it has to be one of the log's, and a tick that needs a reading falls in it.
spec fn Progress.has_reached_or_stopped(
  self,
  schedule: Schedule,
  time: Int,
  stop: Dropout?,
) -> Bool {
  gap = stop else return @has_reached(schedule, time)
  @times.size < schedule.segments.size
    and not @has_given_up
    and @has_reached(schedule, gap.before + 1)
    and @time < gap.after
    and logged.is_dropout(@log, @max_gap, gap.before, gap.after)
}

// Whether this reading is taken at `time`, and the next at `next` if there are seconds between
// them. Before a trace's first reading, `time` is -1.
spec fn is_gap(log: [Entry], max_gap: Int, hundredths: Int, time: Int, next: Int) -> Bool {
  -1 <= time < next <= max_seconds + 1
    and -100_000_000 <= hundredths <= 100_000_000
    and (time < 0 or measured_at(log, max_gap, time) == hundredths)
    and (next == time + 1 or (time >= 0 and measured_at(log, max_gap, next) is not none))
    and every at in time + 1..next {
      measured_at(log, max_gap, at) == if next - time <= max_gap { hundredths } else { none }
    }
}

// Whether the kiln really is in the span's range, from `from` on.
spec fn Span.is_true(self, log: [Entry], max_gap: Int, from: Int) -> Bool {
  @lowest <= @highest
    and @until <= max_seconds + 1
    and logged.stays_within(log, max_gap, from, @until, @lowest.units, @highest.units)
}

// What the code needs to know, so as not to panic.
proof fn what_is_known(progress: Progress, schedule: Schedule) {
  require progress.is_sound(schedule)
  claim progress.began + progress.clock <= progress.time
  claim not progress.keeps_pauses or are_tidy(progress.pauses, progress.tick, progress.time)
  claim if schedule.segments.get(progress.times.size) is some(segment) {
    progress.time <= course.latest_time
      and progress.time % progress.tick == 0
      and segment.duration <= max_seconds
      and segment.may_wait(segment.waited(progress.time - progress.began, progress.paused()))
  }

  if progress.times.size < schedule.segments.size {
    course.limit_of_a_time(
      progress.setup(schedule),
      progress.times,
      progress.times.size,
      progress.time,
    )
    course.limits_of_a_clock(progress.course(schedule), progress.time)
  }
}

// Whether it's in the same segment, with the same readings, and has left its earlier pauses alone.
spec fn Progress.goes_on_from(self, before: Progress) -> Bool {
  @tick == before.tick
    and @max_gap == before.max_gap
    and @keeps_pauses == before.keeps_pauses
    and @log == before.log
    and @times == before.times
    and @began == before.began
    and not @has_given_up
    and @time >= before.time
    and (not @keeps_pauses or every time in 0..before.time {
      is_paused(@pauses, time) == is_paused(before.pauses, time)
    })
}

proof fn going_on(before: Progress, after: Progress, schedule: Schedule) {
  require before.is_sound(schedule) and before.times.size < schedule.segments.size
  require after.goes_on_from(before) and before.course(schedule).clock_at(after.time) == after.clock
  require not before.keeps_pauses
    or (are_tidy(after.pauses, before.tick, after.time)
      and before.course(schedule).has_pauses(after.pauses, before.time, after.time))
  claim after.is_sound(schedule)

  setup = before.setup(schedule)
  course.ends_rise(setup, before.times)
}

// Whether it has gone on by some ticks that are all held, or all not.
spec fn Progress.has_jumped(self, before: Progress, ticks: Int, is_held: Bool) -> Bool {
  @goes_on_from(before)
    and @time == before.time + ticks * @tick
    and @clock == (if is_held { before.clock } else { before.clock + ticks * @tick })
    and (not @keeps_pauses
      or (are_tidy(@pauses, @tick, @time)
        and every time in before.time..@time { is_paused(@pauses, time) == is_held }))
}

proof fn running_freely(before: Progress, after: Progress, schedule: Schedule) {
  require before.is_sound(schedule) and before.times.size < schedule.segments.size

  spec segment = schedule.segments[before.times.size]

  require not segment.needs_readings() and before.time == before.began and not before.has_given_up
  require after == Progress { ..before, time: after.time, clock: after.clock }
  require after.clock % before.tick == 0 and after.clock < segment.duration + before.tick
  require after.time == before.time + after.clock

  claim after.is_sound(schedule)

  course.steady_ticks(before.course(schedule), before.time, 0, after.clock / before.tick, false)
}

proof fn jumping_a_span(
  before: Progress,
  after: Progress,
  schedule: Schedule,
  span: Span,
  jump: Jump,
) {
  require before.is_sound(schedule) and before.needs_readings(schedule)
  require span.is_true(before.log, before.max_gap, before.time)
  require jump.is_decided(
    span,
    schedule.segments[before.times.size],
    before.tick,
    before.time,
    before.clock,
  )
  require after.has_jumped(before, jump.ticks, jump.is_held)

  spec segment = schedule.segments[before.times.size]

  require not segment.is_over(before.clock)
  require segment.may_wait(
    after.time - after.began - if segment.is_full() { 0 } else { after.clock }
  )

  claim after.is_sound(schedule)

  way = before.course(schedule)
  prove every at in before.time..before.time + (jump.ticks - 1) * before.tick + 1 {
    way.is_held(at, if jump.is_held { before.clock } else { before.clock + at - before.time })
      == jump.is_held
  } by {
    later = if jump.is_held { before.clock } else { before.clock + at - before.time }
    measured = measured_at(before.log, before.max_gap, at) else 0
    prove jump.is_held == way.segment.holds_back(later, units.Degrees.units(measured))
  }

  course.steady_ticks(way, before.time, before.clock, jump.ticks, jump.is_held)
  going_on(before, after, schedule)
}

proof fn giving_up(before: Progress, after: Progress, schedule: Schedule) {
  require before.is_sound(schedule) and before.times.size < schedule.segments.size
  require before.course(schedule).ending(before.time, before.clock) == :gave_up
  require after == Progress { ..before, has_given_up: true }
  claim after.is_sound(schedule)
}

// Whether `times` is the list so far, and then the current segment's.
spec fn Progress.closes_with(self, times: [Times], ending: Ending) -> Bool {
  times.size == @times.size + 1
    and (every i, each in @times { times[i] == each })
    and times[@times.size].began == @began
    and times[@times.size].ended == @time
    and times[@times.size].paused == @time - @began - @clock
    and times[@times.size].ending == ending
}

proof fn closing(progress: Progress, schedule: Schedule, times: [Times], ending: Ending) {
  spec setup = progress.setup(schedule)

  require progress.is_sound(schedule) and progress.times.size < schedule.segments.size
  require progress.course(schedule).ending(progress.time, progress.clock) == ending
  require progress.closes_with(times, ending)

  claim setup.is_in_range() and setup.starts_with(times)
  claim every each in progress.times { each.is_finished() }
  claim not progress.keeps_pauses or setup.has_pauses(times, progress.pauses)

  unfold progress.is_sound(schedule)
}

proof fn ending_a_segment(before: Progress, after: Progress, schedule: Schedule) {
  require before.is_sound(schedule) and before.times.size < schedule.segments.size
  require before.course(schedule).ending(before.time, before.clock) == :finished
  require before.closes_with(after.times, :finished)
  require after == Progress { ..before, times: after.times, began: before.time, clock: 0 }
  claim after.is_sound(schedule)

  closing(before, schedule, after.times, :finished)
}

proof fn finishing(progress: Progress, schedule: Schedule, times: [Times], stop: Dropout?) {
  require progress.is_sound(schedule)
    and progress.has_reached_or_stopped(schedule, end_of(progress.log), stop)
  require if progress.times.size < schedule.segments.size {
    progress.closes_with(times, if progress.has_given_up { :gave_up } else { :no_reading })
  } else {
    times == progress.times
  }

  claim is_firing(progress.setup(schedule), times, progress.keeps_pauses, progress.pauses)
  claim is_reason(progress.log, progress.max_gap, times, stop)

  // A segment that's under way has given up, or needs a reading that the log lacks, so its course
  // ends here.
  if progress.times.size < schedule.segments.size {
    closing(progress, schedule, times, times[progress.times.size].ending)
  }
}

proof fn reading_more(before: Progress, after: Progress, schedule: Schedule) {
  require before.is_sound(schedule) and after == Progress { ..before, log: after.log }
  require end_of(after.log) <= max_seconds + 1
  require every time in 0..end_of(before.log) {
    measured_at(after.log, before.max_gap, time) == measured_at(before.log, before.max_gap, time)
  }

  claim after.is_sound(schedule)

  (was, now, times) = (before.setup(schedule), after.setup(schedule), before.times)
  prove every i, each in times {
    now.course(times, i).has_times(each)
      and (not before.keeps_pauses
        or now.course(times, i).has_pauses(before.pauses, each.began, each.ended))
  } by {
    course.a_longer_log(was.course(times, i), after.log, each.ended)
  }

  if times.size < schedule.segments.size {
    course.a_longer_log(before.course(schedule), after.log, before.time)
  }
}

proof fn reading_a_block(
  before: Progress,
  after: Progress,
  schedule: Schedule,
  block: Block,
  latest: i32,
) {
  spec ended = end_of(before.log)
  spec max_gap = before.max_gap

  require before.is_sound(schedule) and after == Progress { ..before, log: after.log }
  require after.log == before.log + block.log and blocks.is_temperature(latest)
  require if ended == 0 {
    block.began == 0
  } else {
    0 < ended <= block.began and measured_at(before.log, max_gap, ended - 1) == latest
  }

  claim after.is_sound(schedule)
    and block.is_in(after.log, max_gap)
    and end_of(after.log) == block.ended
  claim every time in 0..ended {
    measured_at(after.log, max_gap, time) == measured_at(before.log, max_gap, time)
  }

  claim is_gap(after.log, max_gap, latest, ended - 1, block.began)
  claim measured_at(after.log, max_gap, block.ended - 1) == block.latest

  logged.adding_entries(before.log, block.log, max_gap)
  logged.an_entry_stands(block.log, max_gap, 0, block.began)
  reading_more(before, after, schedule)
}

proof fn a_gap_in_a_block(block: Block, log: [Entry], max_gap: Int, index: Int) {
  require block.is_in(log, max_gap) and 0 <= index < block.log.size

  spec entry = block.log[index]
  spec next = logged.until_of(block.log, index)
  claim is_gap(log, max_gap, entry.hundredths, entry.time, next)

  logged.an_entry_stands(block.log, max_gap, index, entry.time)
  if index + 1 < block.log.size { logged.an_entry_stands(block.log, max_gap, index + 1, next) }
  prove every at in entry.time + 1..next {
    measured_at(log, max_gap, at)
      == if next - entry.time <= max_gap { entry.hundredths } else { none }
  } by {
    logged.an_entry_stands(block.log, max_gap, index, at)
  }
}

proof fn a_span_of_readings(
  block: Block,
  log: [Entry],
  max_gap: Int,
  first: Int,
  end: Int,
  span: Span,
) {
  require block.is_in(log, max_gap) and block.longest_gap <= max_gap
  require 0 <= first < end <= block.log.size
  require span.until == logged.until_of(block.log, end - 1)
  require every i in first..end {
    span.lowest.units <= block.log[i].hundredths <= span.highest.units
  }

  claim span.is_true(log, max_gap, block.log[first].time)

  logged.entries_in_a_range(block.log, max_gap, first, end, span.lowest.units, span.highest.units)
}

// The shortcut at the band's edge.

// Whether the group's readings each stand for a tick's length, up to `until`.
spec fn is_group(
  readings: Readings,
  first: Int,
  until: Int,
  log: [Entry],
  max_gap: Int,
  tick: TickLength,
) -> Bool {
  if not 0 <= first <= blocks.capacity - readings_per_group { return false }
  began = readings.base + readings.offsets[first]
  0 <= began < until <= min(began + readings_per_group * tick, max_seconds + 1)
    and stand_for_a_tick(
      readings.hundredths[first..first + readings_per_group],
      began,
      until,
      log,
      max_gap,
      tick,
    )
}

spec fn stand_for_a_tick(
  group: [i32],
  began: Int,
  until: Int,
  log: [Entry],
  max_gap: Int,
  tick: TickLength,
) -> Bool {
  opaque
  every k, hundredths in group {
    every time in began + k * tick..min(began + (k + 1) * tick, until) {
      measured_at(log, max_gap, time) == hundredths
    }
  }
}

proof fn a_reading_for_each_tick(
  block: Block,
  log: [Entry],
  max_gap: Int,
  readings: Readings,
  first: Int,
  end: Int,
) {
  require block.is_in(log, max_gap) and block.longest_gap <= max_gap
  require readings.are_of(block) and 1 <= block.step <= units.longest_tick
  require every i, entry in block.log { entry.time == block.began + i * block.step }
  require 0 <= first < readings.count and first % readings_per_group == 0
  require end == min(first + readings_per_group, readings.count)
  claim is_group(readings, first, logged.until_of(block.log, end - 1), log, max_gap, block.step)

  (began, until) = (block.log[first].time, logged.until_of(block.log, end - 1))
  prove block.began <= began < until <= block.ended
  prove every k in 0..readings_per_group {
    every time in began + k * block.step..min(began + (k + 1) * block.step, until) {
      measured_at(log, max_gap, time) == readings.hundredths[first + k]
    }
  } by {
    logged.an_entry_stands(block.log, max_gap, first + k, time)
  }
}

proof fn a_tick_in_a_group(
  readings: Readings,
  first: Int,
  until: Int,
  log: [Entry],
  max_gap: Int,
  tick: TickLength,
  time: Int,
  k: Int,
) {
  require is_group(readings, first, until, log, max_gap, tick) and 0 <= k < readings_per_group

  spec began = readings.base + readings.offsets[first]

  require began + k * tick <= time < min(began + (k + 1) * tick, until)

  claim measured_at(log, max_gap, time) == readings.hundredths[first + k]
}

// Whether the mask says which of these ticks are held, however far the clock has got by each.
spec fn holds_as_masked(way: Course, time: Int, clock: Int, ticks: Int, held: u64) -> Bool {
  every k in 0..ticks {
    every later in clock..clock + (ticks - 1) * way.tick + 1 {
      way.is_held(time + k * way.tick, later) == has_bit(held, k)
    }
  }
}

spec fn ones_below(mask: u64, count: Int) -> Int {
  claim 0 <= result <= max(count, 0)

  if count <= 0 { 0 } else { ones_below(mask, count - 1) + Int(has_bit(mask, count - 1)) }
}

proof fn counting_ones(mask: u64, count: Int) {
  require 0 <= count <= 16
  decreases count
  claim ones_below(mask, count) == (mask & ((u64(1) <<% count) -% 1)).count_ones()

  if count > 0 {
    counting_ones(mask, count - 1)
    prove (mask & ((u64(1) <<% count) -% 1)).count_ones()
      == (mask & ((u64(1) <<% (count - 1)) -% 1)).count_ones()
        + Int(has_bit(mask, count - 1)) by bits
  }
}

proof fn masked_ticks(
  way: Course,
  time: Int,
  clock: Int,
  ticks: Int,
  held: u64,
  pauses: [Pause],
  done: Int,
) {
  require way.clock_at(time) == clock and holds_as_masked(way, time, clock, ticks, held)
  require 0 <= done <= ticks
  decreases done
  claim way.clock_at(time + done * way.tick) == clock + (done - ones_below(held, done)) * way.tick
  claim if every k in 0..ticks { is_paused(pauses, time + k * way.tick) == has_bit(held, k) } {
    way.has_pauses(pauses, time, time + done * way.tick)
  }

  if done > 0 {
    k = done - 1
    masked_ticks(way, time, clock, ticks, held, pauses, k)
    course.no_tick_between(way, time + k * way.tick)
  }
}

proof fn crossing_a_mask(
  before: Progress,
  after: Progress,
  schedule: Schedule,
  ticks: Int,
  held: u64,
) {
  require before.is_sound(schedule) and before.times.size < schedule.segments.size
  require 0 <= ticks <= 16 and held < 1 << ticks
  require holds_as_masked(before.course(schedule), before.time, before.clock, ticks, held)
  require after.goes_on_from(before) and after.time == before.time + ticks * before.tick
  require after.clock == before.clock + (ticks - held.count_ones()) * before.tick
  require not before.keeps_pauses
    or (are_tidy(after.pauses, before.tick, after.time) and every k in 0..ticks {
      is_paused(after.pauses, before.time + k * before.tick) == has_bit(held, k)
    })

  claim after.is_sound(schedule)

  counting_ones(held, ticks)
  prove held & ((u64(1) <<% ticks) -% 1) == held by bits
  masked_ticks(before.course(schedule), before.time, before.clock, ticks, held, after.pauses, ticks)
  going_on(before, after, schedule)
}

// Whether each segment has its times, and its ticks before `time`.
spec fn is_expanded(firing: Firing, run: [Stepped], time: Int) -> Bool {
  run.size == firing.times.size
    and run.size <= firing.schedule.segments.size
    and every i, stepped in run {
      times = firing.times[i]
      stepped.times == times
        and firing.course(i).has_ticks(stepped.ticks, min(max(time, times.began), times.ended))
    }
}
