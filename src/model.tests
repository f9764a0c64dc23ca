import random
import ./blocks
import ./jumping
import ./samples { schedule_of }
import ./segment { Segment, Side }
import ./trace { Trace }
import ./units { Band, Seconds }

// The plain model steps through every tick, and passes its time and temperature to `record`.
// Returns why the firing can't finish, if it can't.
fn Kiln.plain_fire<E>(
  self,
  schedule: Schedule,
  tick: TickLength,
  record: fn(Seconds, Temperature) fails E,
) -> Stall? {
  decay = (-F64(tick) / @time_constant.float_seconds()).exp()
  room = F64(@room.units)
  top = F64(@top.units)
  var hundredths = room, time = 0, recorded: Int? = none
  for i, segment in schedule.segments {
    var clock: Size = 0, waited = 0
    is_full = segment.pace is :full
    waits_for_band = segment.duration == 0 and segment.band is not none
    while if is_full {
      segment.from != segment.target
    } else {
      waits_for_band or clock < segment.duration
    } {
      now = Seconds.of(time) else return :too_long
      measured = Degrees.units(hundredths.round().to_int() else panic("it's between room and top"))
      if recorded != time { record(now, measured) }
      recorded = time

      is_rising = segment.target > segment.from
      if is_full
          and if is_rising { measured >= segment.target } else { measured <= segment.target } {
        break
      }

      if waits_for_band and not segment.holds_back(clock, measured) { break }
      setpoint = segment.setpoint(clock)
      var aim = setpoint
      if is_full or segment.holds_back(clock, measured) {
        nearest = setpoint.clamp(@room, @top)
        waited += tick
        if segment.limit is some(limit) {
          if waited > limit { return :gave_up(i + 1, limit) }
        } else if if is_full { nearest != setpoint } else { segment.holds_back(clock, nearest) } {
          return :out_of_reach(i + 1, setpoint, nearest)
        }
      } else {
        clock += tick
        if segment.pace is :rate(_) { aim = segment.setpoint(clock) }
      }

      coolest = room + (hundredths - room) * decay
      hottest = top + (hundredths - top) * decay
      hundredths = min(max(F64(aim.units), coolest), hottest)
      time += tick
    }
  }

  none
}

fn fired(
  kiln: Kiln,
  segments: [Segment],
  tick: TickLength,
  piece_ticks: Size = 1000,
) -> (Trace, Stall?) {
  schedule = schedule_of(segments)
  var trace = Trace(units.max_seconds), fire = kiln.light(tick), time = 0
  while fire.next_piece(schedule, piece_ticks) is some(piece) {
    expect piece.began == time
    for run in piece.runs {
      trace.add(time, run.temperature)
      time += run.ticks * tick
      if run.ticks > 1 { trace.add(time - tick, run.temperature) }
    }
  }

  (trace, fire.stall)
}

fn expect_plain_trace(kiln: Kiln, segments: [Segment], tick: TickLength, piece_ticks: Size) {
  var plain = Trace(units.max_seconds)
  plain_stall =
    kiln.plain_fire(schedule_of(segments), tick, (time, measured) => plain.add(time, measured))
  (trace, stall) = fired(kiln, segments, tick, piece_ticks)
  expect trace.readings == plain.readings and stall == plain_stall
}

// Targets go a little past what a kiln from -1 to 1 can reach, and ramps are both too slow and too
// fast for it. Some soaks and ramps have no time to run.
fn drawn_segments(edit rng: random.Rng) -> List<Segment> {
  var segments = List<Segment>(), from: Temperature = 0
  for _ in 0..rng.below(6) {
    target = if rng.below(8) == 0 { from } else { Degrees.units(rng.below(220) - 110) }
    band: Band? = if rng.below(3) == 0 { none } else { Degrees.units(rng.below(20)) }
    rate = Degrees.units(300 + rng.below(1 << rng.below(17)))
    side = Side.all[rng.below(3)]
    limit: Seconds? = if rng.below(3) == 0 { rng.below(1 << rng.below(14)) } else { none }
    segments.push(match rng.below(3) {
      0 => Segment.soak(target, max(rng.below(1200) - 300, 0), band, side, limit)
      1 => Segment.ramp(from, target, rate, band, side, limit)
      else => Segment.full_ramp(from, target, limit)
    })

    from = target
  }

  segments
}

fn drawn_kiln(edit rng: random.Rng) -> Kiln {
  Kiln { room: -1, top: 1, time_constant: 1s * (1 + rng.below(1 << rng.below(9))) }
}

test "skipping steady ticks gives the plain model's trace" (seed: u32) {
  var rng = random.new(seed)
  segments = drawn_segments(edit rng)
  kiln = drawn_kiln(edit rng)
  expect_plain_trace(kiln, segments, [1, 1, 2, 7, 60][rng.below(5)], 1 + rng.below(300))
}

test "the simulator finishes or gives up on the model's trace just as the model did" (seed: u32) {
  var rng = random.new(seed)
  segments = drawn_segments(edit rng)
  tick = [1, 2, 7, 60][rng.below(4)]
  (trace, stall) = fired(drawn_kiln(edit rng), segments, tick)
  firing = jumping.jump(schedule_of(segments), blocks.of_trace(trace), tick, trace.max_gap, false)
  expect firing.is_finished() == (stall is none)
  expect (firing.times.last()?.ending == :gave_up) == (stall is some(:gave_up(_, _)))
  if stall is some(:gave_up(number, _)) {
    expect firing.times.size == number and firing.ended() == trace.end() - 1
  }
}

// In a second, this kiln can get to any of the targets from any other.
test "a kiln that can keep up is never held, whatever the tick and however tight the band" (
  steps: List<(u8, u16, u8)>,
  seconds: u16,
) {
  var segments = List<Segment>(), from: Temperature = 0
  for (above, pace, time) in steps.first_items(4) {
    target = Degrees(500 + Int(above))
    segments.push(Segment.ramp(from, target, Degrees(500 + Int(pace)), 0))
    segments.push(Segment.soak(target, Int(time), 0))
    from = target
  }

  tick = Int(seconds) + 1
  (trace, stall) = fired(Kiln { room: 0, top: 2000, time_constant: 1s }, segments, tick)
  firing = jumping.jump(schedule_of(segments), blocks.of_trace(trace), tick, trace.max_gap, false)
  expect stall is none and firing.is_finished()
  expect firing.ended() == segments.sum(segment => segment.duration.round_up(tick))
}

test "the model stops at the same tick as the plain one when time runs out" {
  segments = [Segment.soak(1000, units.max_seconds - each(0, 80_000, 160_000), 5)]
  expect_plain_trace(Kiln {}, segments, 80_000, 5000)
}

test "at full power the kiln gets 63% of the way in one time constant, whatever the tick" {
  kiln = Kiln { room: 0, top: 1000, time_constant: 1h }
  (trace, _) = fired(kiln, [Segment.soak(2000, 7200, none)], each(1, 60, 3600))
  expect trace.temperature_at(3600) == 632.12
}

test "the kiln keeps up with a gentle ramp, and cools no faster than it loses heat" {
  kiln = Kiln { room: 0, top: 1000, time_constant: 1h }
  (trace, _) = fired(kiln, [Segment.ramp(0, 100, 60, none), Segment.soak(0, 7200, none)], 60)
  expect trace.temperature_at(3000) == 50
  expect trace.temperature_at(6000) == 100
  expect trace.temperature_at(9600) == 36.79
}

test "a band that the kiln can never reach is reported" {
  expect fired(Kiln {}, [Segment.soak(1405.01, 60, 5)], 60).1 == :out_of_reach(1, 1405.01, 1400)
  expect fired(Kiln {}, [Segment.soak(14, 60, 5)], 60).1 == :out_of_reach(1, 14, 20)
  expect fired(Kiln {}, [Segment.soak(1405.01, 0, 5)], 60).1 == :out_of_reach(1, 1405.01, 1400)
  expect fired(Kiln {}, [Segment.soak(1405, each(0, 60), 5)], 60).1 is none
}

test "a band on one side only waits for a kiln that's on that side" {
  expect fired(Kiln {}, [Segment.soak(1500, 60, 5, :below)], 60).1 == :out_of_reach(1, 1500, 1400)
  expect fired(Kiln {}, [Segment.soak(0, 60, 5, :above)], 60).1 == :out_of_reach(1, 0, 20)
  expect fired(Kiln {}, [Segment.soak(1500, 60, 5, :above), Segment.soak(0, 60, 5, :below)], 60).1
    is none
}

test "a segment with a limit waits for a band that's out of reach until it gives up" {
  (trace, stall) =
    fired(Kiln { time_constant: 1s }, [Segment.soak(1500, 60, 5, limit: 100_030)], 60)
  expect stall == :gave_up(1, 100_030) and trace.end() == 100_021
}

test "a full ramp can reach the kiln's top or the room's temperature, but nothing past them" {
  expect fired(Kiln {}, [Segment.full_ramp(20, 1400), Segment.full_ramp(1400, 20)], 60).1 is none
  expect fired(Kiln {}, [Segment.full_ramp(20, 1400.01)], 60).1 == :out_of_reach(1, 1400.01, 1400)
  expect fired(Kiln {}, [Segment.full_ramp(500, 19.99)], 60).1 == :out_of_reach(1, 19.99, 20)
  expect fired(Kiln {}, [Segment.full_ramp(0, 10), Segment.full_ramp(2000, 1500)], 60).1 is none
}

test "the reading that ends a full ramp is there once, whatever follows" {
  next = each(
    Segment.full_ramp(800, 800),
    Segment.full_ramp(800, 900, 0),
    Segment.full_ramp(800, 1500),
    Segment.soak(800, 0, 1),
    Segment.soak(800, 1, none),
  )
  (trace, _) = fired(Kiln {}, [Segment.full_ramp(20, 800), next], 3600, each(1, 4, 5))
  expect trace.end() == 14_401 and trace.temperature_at(14_400) == 800
}

test "the reading that ends a soak of 0s is there once, whatever follows" {
  next = each(
    Segment.soak(800, 0, none),
    Segment.ramp(800, 800, 1, 0),
    Segment.soak(900, 0, 1, limit: 0),
  )
  (trace, _) = fired(Kiln {}, [Segment.soak(800, 0, 5), next], 3600, each(1, 4, 5))
  expect trace.end() == 14_401 and trace.temperature_at(14_400) == 800
}

test "a firing can't outlast the longest trace" {
  schedule = [Segment.soak(1000, units.max_seconds, 5)]
  expect fired(Kiln { time_constant: 1000h }, schedule, 86_400).1 == :too_long
}

test "the model's trace is just long enough to finish the schedule" (
  targets: List<u8>,
  band: u8,
  seconds: u8,
) {
  var schedule = List<Segment>(), from: Temperature = 0
  for target in targets {
    schedule.push(Segment.ramp(from, Degrees(target), 100_000, Degrees(band)))
    from = Degrees(target)
    schedule.push(Segment.soak(from, 20, Degrees(band)))
  }

  tick = Int(seconds) + 1
  (trace, stall) = fired(Kiln { room: 0, top: 255, time_constant: 20s }, schedule, tick)
  expect stall is none
  firing = jumping.jump(schedule_of(schedule), blocks.of_trace(trace), tick, trace.max_gap, true)
  expect firing.is_finished()
  if firing.times.last() is some(last) { expect last.ended == trace.end() - 1 + tick }
}
