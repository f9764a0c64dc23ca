// Why jumping equals ticking. `jump_segment` shows that its stretches follow on from each other,
// and that each tick in them is held or not as the trace says. `expand` then follows the plain
// simulator's run through those ticks, one pass at a time.
part of jumping

// Bounds on time, which show that nothing overflows. No tick is held after `latest_release`.
const longest_tick = 86_400
const latest_release = max_seconds + 1 + longest_tick
const latest_start = latest_release + max_seconds * longest_tick

spec fn Stretch.time_after(self, ticks: Int, tick: Int) -> Int { @time + ticks * tick }

spec fn Stretch.clock_after(self, ticks: Int, tick: Int) -> Int {
  if @is_held { @clock } else { @clock + ticks * tick }
}

// Whether the plain simulator would make this tick of the stretch, and hold it or not in the same
// way.
spec fn is_decided(
  stretch: Stretch,
  index: Int,
  segment: Segment,
  trace: Trace,
  tick: Int,
) -> Bool {
  opaque
  time = stretch.time_after(index, tick)
  clock = stretch.clock_after(index, tick)
  if time < 0 or not 0 <= clock < segment.duration { return false }
  if segment.band is none { return not stretch.is_held }
  time < trace.end()
    and trace.temperature_at(time) is some(measured)
    and stretch.is_held == segment.holds_back(clock, measured)
}

spec fn is_sound(stretch: Stretch, segment: Segment, trace: Trace, tick: Int) -> Bool {
  every index in 0..stretch.ticks { is_decided(stretch, index, segment, trace, tick) }
}

// The time and the clock after the first `j` stretches.
spec fn time_at(stretches: [Stretch], j: Int, tick: Int, began: Int) -> Int {
  if stretches.get(j - 1) is some(last) { last.time_after(last.ticks, tick) } else { began }
}

spec fn clock_at(stretches: [Stretch], j: Int, tick: Int) -> Int {
  if stretches.get(j - 1) is some(last) { last.clock_after(last.ticks, tick) } else { 0 }
}

// Whether the stretches are sound, and each begins where the one before it ended.
spec fn is_run(
  stretches: [Stretch],
  segment: Segment,
  trace: Trace,
  tick: Int,
  began: Int,
) -> Bool {
  every j, stretch in stretches {
    stretch.time == time_at(stretches, j, tick, began)
      and stretch.clock == clock_at(stretches, j, tick)
      and is_sound(stretch, segment, trace, tick)
  }
}

// Whether they also go on for as long as the plain simulator would, and the times are theirs.
spec fn is_whole_run(
  jumped: Jumped,
  segment: Segment,
  trace: Trace,
  tick: Int,
  began: Int,
) -> Bool {
  times = jumped.times
  clock = clock_at(jumped.stretches, jumped.stretches.size, tick)
  is_run(jumped.stretches, segment, trace, tick, began)
    and times.began == began
    and times.ended == time_at(jumped.stretches, jumped.stretches.size, tick, began)
    and times.paused == times.ended - began - clock
    and times.is_finished == (clock >= segment.duration)
    and (times.is_finished or (segment.band is not none and times.ended >= trace.end()))
}

spec fn start_of(firing: [Jumped], i: Int) -> Int { firing.get(i - 1)?.times.ended else 0 }

proof fn free_stretch_is_sound(stretch: Stretch, segment: Segment, trace: Trace, tick: TickLength) {
  require segment.band is none and not stretch.is_held
  require stretch.clock_after(stretch.ticks - 1, tick) < segment.duration
  claim is_sound(stretch, segment, trace, tick)
}

proof fn reading_stretch_is_sound(
  stretch: Stretch,
  segment: Segment,
  trace: Trace,
  tick: TickLength,
  at: Size,
) {
  require segment.band is not none
  require at < trace.readings.size and trace.is_index_at(at, stretch.time)
  require stretch.time_after(stretch.ticks - 1, tick) < trace.readings[at].until
  require stretch.clock_after(stretch.ticks - 1, tick) < segment.duration
  require every later in stretch.clock..stretch.clock_after(stretch.ticks - 1, tick) + 1 {
    stretch.is_held == segment.holds_back(later, trace.readings[at].temperature)
  }

  claim is_sound(stretch, segment, trace, tick)
}

proof fn joining_is_sound(
  first: Stretch,
  second: Stretch,
  joined: Stretch,
  segment: Segment,
  trace: Trace,
  tick: TickLength,
) {
  require is_sound(first, segment, trace, tick) and is_sound(second, segment, trace, tick)
  require second.time == first.time_after(first.ticks, tick)
    and second.clock == first.clock_after(first.ticks, tick)
  require joined.time == first.time
    and joined.clock == first.clock
    and joined.ticks == first.ticks + second.ticks
  require joined.is_held == first.is_held and second.is_held == first.is_held
  claim is_sound(joined, segment, trace, tick)

  prove every index in 0..joined.ticks { is_decided(joined, index, segment, trace, tick) } by {
    if index >= first.ticks {
      prove is_decided(second, index - first.ticks, segment, trace, tick)
    }
  }
}

proof fn adding_keeps_run(
  before: [Stretch],
  stretch: Stretch,
  after: [Stretch],
  segment: Segment,
  trace: Trace,
  tick: TickLength,
  began: Size,
) {
  require is_run(before, segment, trace, tick, began) and is_sound(stretch, segment, trace, tick)
  require stretch.time == time_at(before, before.size, tick, began)
  require stretch.clock == clock_at(before, before.size, tick)
  require if before.last() is some(last) and last.is_held == stretch.is_held {
    last.ticks + stretch.ticks <= 1 << 56
      and after == before.with_item_at(before.size - 1, Stretch {
        ..last,
        ticks: last.ticks + stretch.ticks,
      })
  } else {
    after == before + [stretch]
  }

  claim is_run(after, segment, trace, tick, began)
  claim time_at(after, after.size, tick, began) == stretch.time_after(stretch.ticks, tick)
  claim clock_at(after, after.size, tick) == stretch.clock_after(stretch.ticks, tick)

  if before.last() is some(last) and last.is_held == stretch.is_held {
    joining_is_sound(last, stretch, after[before.size - 1], segment, trace, tick)
  }
}
