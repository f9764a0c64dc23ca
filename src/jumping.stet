// The fast simulator. It crosses a segment with no holdback in one jump, and so too a whole block
// of readings that are all in the band, or all on one side of it. It takes the blocks as they come,
// and never looks back at one.
import masks
import ./blocks { Block, Readings }
import ./firing { Firing }
import ./pauses { Pause, add_pause }
import ./replay { Replay }
import ./schedule { Schedule }
import ./segment { Segment }
import ./ticking { Stepped, Times }
import ./trace { Trace }
import ./units { Temperature, TickLength, ticks_in }

// The kiln stays from `lowest` to `highest` in the seconds before `until`.
data Span { lowest: Temperature, highest: Temperature, until: Size }

// A run of ticks that are all held, or all not.
data Jump { ticks: Size, is_held: Bool }

// Returns the ticks from `time` on that the span decides in the same way. Returns none if the first
// of them depends on where in the span's range the kiln is.
inline fn jump_within(
  span: Span,
  segment: Segment,
  tick: TickLength,
  time: Size,
  clock: Size,
) -> Jump? {
  require time < span.until and clock < segment.duration and span.lowest <= span.highest
  claim never panics
  claim span.lowest < span.highest or result is not none
  claim if result is some(jump) {
    last = (jump.ticks - 1) * tick
    last_clock = if jump.is_held { clock } else { clock + last }
    jump.ticks > 0
      and time + last < span.until
      and last_clock < segment.duration
      and every later in clock..last_clock + 1 {
        every measured in span.lowest.units..span.highest.units + 1 {
          jump.is_held == segment.holds_back(later, units.Degrees.units(measured))
        }
      }
  }

  nearest = segment.setpoint(clock).clamp(span.lowest, span.highest)
  is_held = segment.holds_back(clock, nearest)
  var seconds = span.until - time

  // While it's held the setpoint can't move, so only a new reading can release it.
  if not is_held {
    if segment.holds_back(clock, span.lowest) or segment.holds_back(clock, span.highest) {
      return none
    }

    if seconds > tick {
      // The end of the range that a ramp leaves behind first.
      trailing = if segment.target > segment.from { span.lowest } else { span.highest }
      seconds = min(seconds, segment.runs_until(clock, trailing) - clock)
    }
  }

  Jump { ticks: ticks_in(seconds, tick), is_held }
}

// Between calls it has either finished, or is in a segment with holdback that has time left to run.
pub type Simulator {
  schedule: Schedule,
  progress: Progress,
  latest: i32 = 0,  // The last reading so far, which stands until the next block.
}

type Progress {
  tick: TickLength,
  keeps_pauses: Bool,
  times: List<Times> = [],
  pauses: List<Pause> = [],
  began: Size = 0,  // When the current segment did.
  time: Size = 0,
  clock: Size = 0,
}

// Only a firing with its pauses can be replayed, but they take memory.
pub fn Simulator.new(take schedule: Schedule, tick: TickLength, keeps_pauses: Bool) -> Simulator {
  var progress = Progress { tick, keeps_pauses }
  progress.settle(schedule)
  Simulator { schedule, progress }
}

fn Progress.times_so_far(self, is_finished: Bool) -> Times {
  Times { began: @began, ended: @time, paused: @time - @began - @clock, is_finished }
}

// Ends the segment if its time has run, and jumps across any that follow and need no reading.
fn Progress.settle(edit self, schedule: Schedule) {
  for segment in schedule.segments[@times.size..] {
    if segment.band is none {
      @clock = segment.duration.round_up(@tick)
      @time += @clock
    }

    if @clock < segment.duration { return }
    @times.push(@times_so_far(true))
    @began = @time
    @clock = 0
  }
}

// Goes as far into the span as it decides the ticks, and returns whether that was all the way.
inline fn Progress.cross(edit self, schedule: Schedule, span: Span) -> Bool {
  while @time < span.until {
    segment = schedule.segments.get(@times.size) else break
    jump = jump_within(span, segment, @tick, @time, @clock) else return false
    seconds = jump.ticks * @tick
    if jump.is_held and @keeps_pauses {
      add_pause(edit @pauses, Pause { began: @time, ended: @time + seconds })
    }

    @time += seconds
    if not jump.is_held {
      @clock += seconds
      if @clock >= segment.duration { @settle(schedule) }
    }
  }

  true
}

fn span(lowest: i32, highest: i32, until: Size) -> Span {
  Span { lowest: blocks.temperature(lowest), highest: blocks.temperature(highest), until }
}

// The blocks have to come in order, from second 0.
pub fn Simulator.add(edit self, block: Block) {
  _ = @progress.cross(@schedule, span(@latest, @latest, block.began))
  if not @progress.cross(@schedule, span(block.lowest, block.highest, block.ended)) {
    @progress.cross_readings(@schedule, block)
  }

  @latest = block.latest
}

const readings_per_group = 16

// Most of a block that meets the band's edge is still clear of it, so this tries small groups of
// readings before it goes one at a time.
simd fn Progress.cross_readings(edit self, schedule: Schedule, block: Block) {
  var readings = Readings {}
  block.unpack(edit readings)
  for first in 0..readings.count by readings_per_group {
    end = min(first + readings_per_group, readings.count)
    var lowest = block.highest, highest = block.lowest
    for hundredths in readings.hundredths[first..end] {
      lowest = min(lowest, hundredths)
      highest = max(highest, hundredths)
    }

    if @cross(schedule, span(lowest, highest, readings.until(end - 1))) { continue }
    if block.is_even() and block.step == @tick {
      @cross_ticks(schedule, readings, first, readings.until(end - 1))
      continue
    }

    for i in first..end {
      hundredths = readings.hundredths[i]
      _ = @cross(schedule, span(hundredths, hundredths, readings.until(i)))
    }
  }
}

// Crosses a group that has a reading for each tick. Noise at the band's edge holds ticks at random,
// so for as long as the setpoint is steady it tests them all at once, with no branch.
inline fn Progress.cross_ticks(
  edit self,
  schedule: Schedule,
  readings: Readings,
  first: Size,
  until: Size,
) {
  group = readings.hundredths[first..first + readings_per_group]
  while @time < until {
    segment = schedule.segments.get(@times.size) else return
    band = i32((segment.band else panic("`settle` crosses a segment with no holdback")).units)
    setpoint = i32(segment.setpoint(@clock).units)
    (low, high) = (setpoint - band, setpoint + band)
    outside = masks.bitmask_x16(k => (group[k] < low) | (group[k] > high))
    done = ticks_in(@time - readings.time(first) + 1, @tick) - 1
    ticks = ticks_in(min(until - @time, segment.steady_until(@clock) - @clock), @tick)
    held = (u64(outside) >> done) & ((1 << ticks) - 1)
    if @keeps_pauses { @add_pauses(held) }
    @time += ticks * @tick
    @clock += (ticks - held.count_ones()) * @tick
    if @clock >= segment.duration { @settle(schedule) }
  }
}

// `held` has a bit for each tick from now on.
inline fn Progress.add_pauses(edit self, held: u64) {
  var starts = held & ~(held << 1), ends = ~held & (held << 1)
  while starts != 0 {
    began = @time + masks.first_set_bit(starts) * @tick
    add_pause(edit @pauses, Pause { began, ended: @time + masks.first_set_bit(ends) * @tick })
    starts = masks.clear_first_set_bit(starts)
    ends = masks.clear_first_set_bit(ends)
  }
}

// Call this when the trace has ended. A segment that's still under way is then unfinished.
pub fn Simulator.finish(take self) -> Firing {
  last = @progress.times_so_far(false)
  var times = take @progress.times
  if times.size < @schedule.segments.size { times.push(last) }
  Firing {
    schedule: take @schedule,
    tick: @progress.tick,
    times,
    has_pauses: @progress.keeps_pauses,
    pauses: take @progress.pauses,
  }
}

pub fn jump(schedule: Schedule, trace: [Block], tick: TickLength, keeps_pauses: Bool) -> Firing {
  var simulator = Simulator(schedule, tick, keeps_pauses)
  for block in trace { simulator.add(block) }
  simulator.finish()
}

// Writes out every tick of a firing, as the listing does.
pub fn expand(firing: Frozen<Firing>) -> List<Stepped> {
  var segments = firing.times.map(times => Stepped { times, ticks: [] }), replay = Replay(firing)
  while replay.next(firing.ended()) is some(stretch) {
    segment = firing.schedule.segments[stretch.segment]
    edit ticks = segments[stretch.segment].ticks
    for index in 0..stretch.ticks { ticks.push(stretch.tick_at(index, segment, firing.tick)) }
  }

  segments
}

// Jumping gives exactly the ticks and the times that stepping does.
pub fn jump_and_expand(schedule: Schedule, trace: Trace, tick: TickLength) -> List<Stepped> {
  tested claim same as ticking.step

  expand(Frozen.of(jump(schedule, blocks.of_trace(trace), tick, true)))
}
