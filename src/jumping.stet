// The fast simulator. It crosses a segment that needs no readings in one jump, and so too a whole
// block of readings that are all in the band, all on one side of it, or all short of a full ramp's
// target. It takes the blocks as they come, and never looks back at one.
import masks
import ./blocks { Block, Readings }
import ./course { Course, Setup, start_of }
import ./dropout { Dropout, MaxGap, covered_until }
import ./firing { Firing, firing_basics, is_firing, is_reason }
import ./logged { Entry, end_of, measured_at }
import ./pauses { Pause, add_held_ticks, add_pause, are_tidy, is_paused }
import ./replay { Replay }
import ./schedule { Schedule }
import ./segment { Segment }
import ./ticking { Ending, Stepped, Times }
import ./trace { Trace }
import ./units { Temperature, TickLength, max_seconds, ticks_in }

part proofs/jumping

// The kiln stays from `lowest` to `highest` in the seconds before `until`.
data Span { lowest: Temperature, highest: Temperature, until: Size }

// Whether every temperature in the range ends the segment.
inline fn Span.ends(self, segment: Segment) -> Bool {
  segment.has_arrived(@lowest) and segment.has_arrived(@highest)
}

// A run of ticks that are all held, or all not.
data Jump { ticks: Size, is_held: Bool }

// Whether its ticks are all in the span and the segment, and every temperature in the span's range
// holds them or not as it says, and doesn't end the segment.
spec fn Jump.is_decided(
  self,
  span: Span,
  segment: Segment,
  tick: Int,
  time: Int,
  clock: Size,
) -> Bool {
  last = (@ticks - 1) * tick
  if @ticks == 0 or time + last >= span.until { return false }
  if segment.is_full() {
    return not (@is_held or segment.has_arrived(span.lowest) or segment.has_arrived(span.highest))
  }

  last_clock = if @is_held { clock } else { clock + last }
  (if segment.ends_on_reading() { @is_held } else { last_clock < segment.duration })
    and every later in clock..last_clock + 1 {
      every measured in span.lowest.units..span.highest.units + 1 {
        @is_held == segment.holds_back(later, units.Degrees.units(measured))
      }
    }
}

// Returns the ticks from `time` on that the span decides in the same way. Returns none if the first
// of them depends on where in the span's range the kiln is.
inline fn jump_within(
  span: Span,
  segment: Segment,
  tick: TickLength,
  time: Size,
  clock: Size,
) -> Jump? {
  require time < span.until and not segment.is_over(clock) and span.lowest <= span.highest
  require not span.ends(segment)
  claim never panics
  claim terminates
  claim span.lowest < span.highest or result is not none
  claim if result is some(jump) { jump.is_decided(span, segment, tick, time, clock) }

  var seconds = span.until - time
  if segment.is_full() {
    if segment.has_arrived(span.lowest) or segment.has_arrived(span.highest) { return none }
    return Jump { ticks: ticks_in(seconds, tick), is_held: false }
  }

  nearest = segment.setpoint(clock).clamp(span.lowest, span.highest)
  is_held = segment.holds_back(clock, nearest)

  // While it's held the setpoint can't move, so only a new reading can release it.
  if not is_held {
    if segment.holds_back(clock, span.lowest) or segment.holds_back(clock, span.highest) {
      return none
    }

    if seconds > tick {
      // The end of the range that a ramp leaves behind first.
      trailing = if segment.target > segment.from { span.lowest } else { span.highest }
      seconds = min(seconds, segment.runs_until(clock, trailing) - clock)
    }
  }

  Jump { ticks: ticks_in(seconds, tick), is_held }
}

pub type Simulator {
  schedule: Schedule,
  progress: Progress,
  ended: Size = 0,           // The second after the last reading so far.
  latest: i32 = 0,           // That reading's temperature.
  dropout: Dropout? = none,  // The one that has stopped the firing.
}
  // It has done what stepping would, with all the readings that it has had.
  claim @progress.is_sound(@schedule)
    and @progress.has_reached_or_stopped(@schedule, @ended, @dropout)
  claim @ended == end_of(@progress.log) and blocks.is_temperature(@latest)
  claim @ended == 0 or measured_at(@progress.log, @progress.max_gap, @ended - 1) == @latest

pub spec fn Simulator.log(self) -> [Entry] { @progress.log }

pub spec fn Simulator.is_for(
  self,
  schedule: Schedule,
  tick: TickLength,
  max_gap: MaxGap,
  keeps_pauses: Bool,
) -> Bool {
  @schedule == schedule
    and @progress.tick == tick
    and @progress.max_gap == max_gap
    and @progress.keeps_pauses == keeps_pauses
}

type Progress {
  tick: TickLength,
  max_gap: MaxGap,
  keeps_pauses: Bool,
  times: List<Times> = [],
  pauses: List<Pause> = [],
  began: Size = 0,  // When the current segment did.
  time: Size = 0,
  clock: Size = 0,
  has_given_up: Bool = false,
  log: ProofOnly<List<Entry>> = proof_only([]),
}

// Only a firing with its pauses can be replayed, but they take memory.
pub fn Simulator.new(
  take schedule: Schedule,
  tick: TickLength,
  max_gap: MaxGap,
  keeps_pauses: Bool,
) -> Simulator {
  claim never panics
  claim terminates
  claim result.is_for(schedule, tick, max_gap, keeps_pauses) and result.log() == []

  var progress = Progress { tick, max_gap, keeps_pauses }
  progress.settle(schedule)
  Simulator { schedule, progress }
}

// There's none once the firing has finished or given up.
inline fn Progress.current_segment(self, schedule: Schedule) -> read Segment? {
  if @has_given_up { none } else { schedule.segments.get(@times.size) }
}

fn Progress.paused(self) -> Size { @time - @began - @clock }

fn Progress.times_so_far(self, ending: Ending) -> Times {
  Times { began: @began, ended: @time, paused: @paused(), ending }
}

fn Progress.end_segment(edit self) {
  @times.push(@times_so_far(:finished))
  @began = @time
  @clock = 0
}

// Ends the segment if its time has run, and jumps across any that follow and need no reading.
fn Progress.settle(edit self, schedule: Schedule) {
  proved require @is_sound(schedule) and (@time == @began or @needs_readings(schedule))
  proved require not @has_given_up
  claim never panics
  claim terminates
  claim @is_sound(schedule) and @has_reached(schedule, old @time)
  claim @time >= old @time and @times.size >= old @times.size

  for at, segment in schedule.segments[@times.size..] {
    invariant @times.size == old @times.size + at and @time >= old @time

    // Only a segment that needs readings can be partly done, so any other is crossed from its
    // start.
    invariant @is_sound(schedule) and (@time == @began or @needs_readings(schedule))

    spec before = self
    proof what_is_known(self, schedule)
    if not segment.needs_readings() {
      @clock = segment.duration.round_up(@tick)
      @time += @clock
      proof running_freely(before, self, schedule)
    }

    if not segment.is_over(@clock) { return }
    spec finished = self
    @end_segment()
    proof ending_a_segment(finished, self, schedule)
  }
}

// Goes as far into the span as it decides the ticks, and returns whether that was all the way.
inline fn Progress.cross(edit self, schedule: Schedule, span: Span, from: ProofOnly<Int>) -> Bool {
  proved require @is_sound(schedule) and @has_reached(schedule, from)
  proved require span.is_true(@log, @max_gap, from)
  claim never panics
  claim terminates
  claim @is_sound(schedule) and @has_reached(schedule, from)
  claim if result { @has_reached(schedule, span.until) } else { span.lowest < span.highest }

  while @time < span.until {
    invariant @is_sound(schedule) and @has_reached(schedule, from)
    decreases max(span.until - @time, 0) + schedule.segments.size - @times.size

    segment = @current_segment(schedule) else break
    spec before = self
    proof what_is_known(self, schedule)
    if span.ends(segment) {
      @end_segment()
      proof ending_a_segment(before, self, schedule)
      @settle(schedule)
      continue
    }

    var jump = jump_within(span, segment, @tick, @time, @clock) else return false

    // This is `waits_for`, spelled out for speed, since the jump already knows whether it's held.
    // The limit is tested first, since noise at the band's edge makes `is_held` hard to predict.
    if segment.limit is not none and (jump.is_held or segment.is_full()) {
      jump.ticks =
        segment.ticks_allowed(jump.ticks, @tick, segment.waited(@time - @began, @paused()))
      if jump.ticks == 0 {
        @has_given_up = true
        proof giving_up(before, self, schedule)
        break
      }
    }

    seconds = jump.ticks * @tick
    proof units.ticks_later(@time, jump.ticks, @tick)
    if jump.is_held and @keeps_pauses {
      add_pause(edit @pauses, Pause { began: @time, ended: @time + seconds })
    }

    @time += seconds
    if not jump.is_held { @clock += seconds }
    proof jumping_a_span(before, self, schedule, span, jump)
    if segment.is_over(@clock) { @settle(schedule) }
  }

  true
}

fn span(lowest: i32, highest: i32, until: Size) -> Span {
  Span { lowest: blocks.temperature(lowest), highest: blocks.temperature(highest), until }
}

pub fn Simulator.add(edit self, block: Block) {
  // The blocks have to come in order, from second 0.
  require if @ended == 0 { block.began == 0 } else { block.began >= @ended }
  claim never panics
  claim terminates
  claim @log() == (old self).log() + block.log

  spec before = @progress
  @progress.log = proof_only(@progress.log + block.log)
  proof reading_a_block(before, @progress, @schedule, block, @latest)
  if @dropout is none {
    @dropout = @progress.cross_gap(@schedule, @latest, @ended - 1, block.began)
      else @progress.cross_block(@schedule, block)
  }

  @ended = block.ended
  @latest = block.latest
}

// `settle` leaves it in a segment that needs readings, if there's any left.
fn Progress.needs_reading_before(self, schedule: Schedule, time: Size) -> Bool {
  @current_segment(schedule) is not none and @time < time
}

// Goes from the reading taken at `time` up to the next. If a tick that needs one falls in a dropout
// between them, it stops there and returns the dropout. Before the first reading, `time` is -1.
fn Progress.cross_gap(
  edit self,
  schedule: Schedule,
  hundredths: i32,
  time: Int,
  next: Size,
) -> Dropout? {
  proved require @is_sound(schedule) and @has_reached(schedule, time)
  proved require is_gap(@log, @max_gap, hundredths, time, next)
  claim never panics
  claim terminates
  claim @is_sound(schedule) and @has_reached_or_stopped(schedule, next, result)

  covered = span(hundredths, hundredths, covered_until(time, next, @max_gap))
  _ = @cross(schedule, covered, proof_only(max(time, 0)))
  if @needs_reading_before(schedule, next) { Dropout { before: time, after: next } } else { none }
}

// Returns the dropout that stops it, if one does.
fn Progress.cross_block(edit self, schedule: Schedule, block: Block) -> Dropout? {
  proved require @is_sound(schedule) and @has_reached(schedule, block.began)
  proved require block.is_in(@log, @max_gap) and end_of(@log) == block.ended
  claim never panics
  claim terminates
  claim @is_sound(schedule) and @has_reached_or_stopped(schedule, block.ended, result)

  if not @needs_reading_before(schedule, block.ended) { return none }
  if block.longest_gap > @max_gap { return @cross_gaps(schedule, block) }
  whole = span(block.lowest, block.highest, block.ended)
  proof a_span_of_readings(block, @log, @max_gap, 0, block.log.size, whole)
  if not @cross(schedule, whole, proof_only(block.began)) { @cross_readings(schedule, block) }
  none
}

// A block's range says nothing of a tick in a dropout, so this goes a reading at a time.
fn Progress.cross_gaps(edit self, schedule: Schedule, block: Block) -> Dropout? {
  proved require @is_sound(schedule) and @has_reached(schedule, block.began)
  proved require block.is_in(@log, @max_gap) and end_of(@log) == block.ended
  claim never panics
  claim terminates
  claim @is_sound(schedule) and @has_reached_or_stopped(schedule, block.ended, result)

  var readings = Readings {}
  block.unpack(edit readings)
  for i in 0..readings.count {
    invariant @is_sound(schedule) and @has_reached(schedule, logged.until_of(block.log, i - 1))

    proof a_gap_in_a_block(block, @log, @max_gap, i)
    stop = @cross_gap(schedule, readings.hundredths[i], readings.time(i), readings.until(i))
    if stop is not none { return stop }
  }

  none
}

const readings_per_group = 16

// Most of a block that meets the band's edge is still clear of it, so this tries small groups of
// readings before it goes one at a time.
simd fn Progress.cross_readings(edit self, schedule: Schedule, block: Block) {
  proved require @is_sound(schedule) and @has_reached(schedule, block.began)
  proved require block.is_in(@log, @max_gap) and end_of(@log) == block.ended
  proved require block.longest_gap <= @max_gap
  claim never panics
  claim terminates
  claim @is_sound(schedule) and @has_reached(schedule, block.ended)

  var readings = Readings {}
  block.unpack(edit readings)
  for group in 0..readings.count.ceil_div(readings_per_group) {
    invariant @has_reached(
      schedule,
      logged.until_of(block.log, min(group * readings_per_group, readings.count) - 1),
    )

    first = group * readings_per_group
    end = min(first + readings_per_group, readings.count)
    var lowest = block.highest, highest = block.lowest
    for i in first..end {
      lowest = min(lowest, readings.hundredths[i])
      highest = max(highest, readings.hundredths[i])
    }

    until = readings.until(end - 1)
    proof a_span_of_readings(block, @log, @max_gap, first, end, span(lowest, highest, until))
    if @cross(schedule, span(lowest, highest, until), proof_only(block.log[first].time)) {
      continue
    }

    if block.is_even() and block.step == @tick {
      proof a_reading_for_each_tick(block, @log, @max_gap, readings, first, end)
      if @cross_ticks(schedule, readings, first, until) { continue }
    }

    for i in first..end {
      invariant @is_sound(schedule) and @has_reached(schedule, logged.until_of(block.log, i - 1))

      reading = span(readings.hundredths[i], readings.hundredths[i], readings.until(i))
      proof a_span_of_readings(block, @log, @max_gap, i, i + 1, reading)
      _ = @cross(schedule, reading, proof_only(block.log[i].time))
    }
  }
}

// Crosses a group that has a reading for each tick. Noise at the band's edge holds ticks at random,
// so for as long as the setpoint is steady it tests them all at once, with no branch. Returns false
// if it has stopped short, at a segment that a reading ends or that's close to its limit.
inline fn Progress.cross_ticks(
  edit self,
  schedule: Schedule,
  readings: Readings,
  first: Size,
  until: Size,
) -> Bool {
  proved require is_group(readings, first, until, @log, @max_gap, @tick)
  proved require @is_sound(schedule)
    and @has_reached(schedule, readings.base + readings.offsets[first])
  claim never panics
  claim terminates
  claim @is_sound(schedule)
    and @has_reached(schedule, if result { until } else { readings.base + readings.offsets[first] })

  group = readings.hundredths[first..first + readings_per_group]
  while @time < until {
    invariant @is_sound(schedule)
      and @has_reached(schedule, readings.base + readings.offsets[first])
    decreases max(until - @time, 0)

    segment = @current_segment(schedule) else break
    spec before = self
    proof what_is_known(self, schedule)
    if segment.ends_on_reading() or not segment.may_wait(@paused() + readings_per_group * @tick) {
      return false
    }

    band = i32((segment.band else panic("`settle` crosses a segment with no holdback")).units)
    setpoint = i32(segment.setpoint(@clock).units)
    low = if segment.side is :above { i32.min_value() } else { setpoint - band }
    high = if segment.side is :below { i32.max_value() } else { setpoint + band }
    outside = masks.bitmask_x16(k => (group[k] < low) | (group[k] > high))
    done = ticks_in(@time - readings.time(first) + 1, @tick) - 1
    ticks = ticks_in(min(until - @time, segment.steady_until(@clock) - @clock), @tick)
    held = bits_from(outside, done, ticks)
    prove every k in 0..ticks {
      measured_at(@log, @max_gap, @time + k * @tick) == group[done + k]
    } by {
      a_tick_in_a_group(readings, first, until, @log, @max_gap, @tick, @time + k * @tick, done + k)
    }

    prove holds_as_masked(@course(schedule), @time, @clock, ticks, held)
    if @keeps_pauses {
      add_held_ticks(edit @pauses, held, @time, @tick, proof_only(ticks))
    }

    @time += ticks * @tick
    @clock += (ticks - held.count_ones()) * @tick
    proof crossing_a_mask(before, self, schedule, ticks, held)
    if @clock >= segment.duration { @settle(schedule) }
  }

  true
}

inline fn bits_from(mask: u16, first: Size, count: Size) -> u64 {
  proved require first + count <= 16
  claim never panics
  claim result < 1 << count and result.count_ones() <= count
  claim every k in 0..count { has_bit(result, k) == has_bit(mask, first + k) }

  (u64(mask) >> first) & ((1 << count) - 1)
}

// Call this when the trace has ended. A segment that's still under way is then unfinished.
pub fn Simulator.finish(take self) -> Firing {
  claim never panics
  claim terminates
  claim @is_for(result.schedule, result.tick, result.max_gap, result.has_pauses)
    and result.log == @log()

  Simulator { schedule, progress: reached, dropout: stop, .. } = take self
  var progress = reached
  spec before = progress
  if progress.times.size < schedule.segments.size {
    progress.times.push(
      progress.times_so_far(if progress.has_given_up { :gave_up } else { :no_reading })
    )
  }

  proof finishing(before, schedule, progress.times, stop)
  Progress { tick, max_gap, keeps_pauses, times, pauses, log, .. } = take progress
  Firing(schedule, tick, max_gap, times, stop, keeps_pauses, pauses, log)
}

pub fn jump(
  schedule: Schedule,
  trace: [Block],
  tick: TickLength,
  max_gap: MaxGap,
  keeps_pauses: Bool,
) -> Firing {
  require trace.is_empty() or trace[0].began == 0
  require every i in 1..trace.size { trace[i - 1].ended <= trace[i].began }
  claim never panics
  claim terminates
  claim result.schedule == schedule and result.tick == tick and result.has_pauses == keeps_pauses
  claim result.log == blocks.log_of(trace) and result.max_gap == max_gap

  var simulator = Simulator(schedule, tick, max_gap, keeps_pauses)
  for block in trace { simulator.add(block) }
  simulator.finish()
}

// Writes out every tick of a firing, as the listing does.
pub fn expand(firing: Frozen<Firing>) -> List<Stepped> {
  require firing.has_pauses
  claim never panics
  claim terminates
  claim firing.setup().has_run(firing.times, result)

  var segments = firing.times.map(times => Stepped { times, ticks: [] }), replay = Replay(firing)
  proof firing_basics(firing)
  loop {
    invariant replay.firing == firing and is_expanded(firing, segments, replay.time)
    decreases firing.ended() - replay.time

    stretch = replay.next(firing.ended()) else break
    segment = firing.schedule.segments[stretch.segment]
    spec way = firing.course(stretch.segment)
    edit ticks = segments[stretch.segment].ticks
    prove way.has_ticks(ticks, stretch.time)
    for index in 0..stretch.ticks {
      invariant way.has_ticks(ticks, stretch.time + index * firing.tick)

      ticks.push(stretch.tick_at(index, segment, firing.tick))
    }
  }

  segments
}

// Jumping gives exactly the ticks and the times that stepping does. No command calls this, and it's
// here for its claim. `jumping_equals_ticking` covers the segments' times and which ticks are held.
// This adds each tick's clock and setpoint, from packing a Trace through to `expand`, which `bench`
// times. Since the claim is a `same as`, the tests also run both simulators and compare them.
pub fn jump_and_expand(schedule: Schedule, trace: Trace, tick: TickLength) -> List<Stepped> {
  claim same as ticking.step

  firing = Frozen.of(jump(schedule, blocks.of_trace(trace), tick, trace.max_gap, true))
  run = expand(firing)
  proof course.stepping_fits(schedule, trace, firing.setup(), firing.times)
  proof course.only_one_run(firing.setup(), firing.times, run, ticking.step(schedule, trace, tick))
  run
}
