import ./blocks
import ./jumping
import ./samples { schedule_of }
import ./segment { Segment }
import ./trace { Trace }

fn fired(kiln: Kiln, schedule: [Segment], tick: TickLength) -> (Trace, Stall?) {
  var trace = Trace()
  stall =
    kiln.fire(schedule_of(schedule), tick, (time, temperature) => trace.add(time, temperature))
  (trace, stall)
}

test "at full power it gets 63% of the way in one time constant, whatever the tick" {
  kiln = Kiln { room: 0, top: 1000, time_constant: 1h }
  (trace, _) = fired(kiln, [Segment.soak(2000, 7200, none)], each(1, 60, 3600))
  expect trace.temperature_at(3600) == 632.12
}

test "it follows a gentle ramp a tick behind, and cools no faster than it loses heat" {
  kiln = Kiln { room: 0, top: 1000, time_constant: 1h }
  (trace, _) = fired(kiln, [Segment.ramp(0, 100, 60, none), Segment.soak(0, 7200, none)], 60)
  expect trace.temperature_at(3000) == 49
  expect trace.temperature_at(6000) == 99
  expect trace.temperature_at(9600) == 36.42
}

test "a band that the kiln can never reach is reported" {
  expect fired(Kiln {}, [Segment.soak(1405.01, 60, 5)], 60).1 == :out_of_reach(1, 1405.01, 1400)
  expect fired(Kiln {}, [Segment.soak(14, 60, 5)], 60).1 == :out_of_reach(1, 14, 20)
  expect fired(Kiln {}, [Segment.soak(1405, 60, 5)], 60).1 is none
}

test "a firing can't outlast the longest trace" {
  schedule = [Segment.soak(1000, units.max_seconds, 5)]
  expect fired(Kiln { time_constant: 1000h }, schedule, 86_400).1 == :too_long
}

test "the model's trace is just long enough to finish the schedule" (
  targets: List<u8>,
  band: u8,
  seconds: u8,
) {
  var schedule = List<Segment>(), from: Temperature = 0
  for target in targets {
    schedule.push(Segment.ramp(from, Degrees(target), 100_000, Degrees(band)))
    from = Degrees(target)
    schedule.push(Segment.soak(from, 20, Degrees(band)))
  }

  tick = Int(seconds) + 1
  (trace, stall) = fired(Kiln { room: 0, top: 255, time_constant: 20s }, schedule, tick)
  expect stall is none
  firing = jumping.jump(schedule_of(schedule), blocks.of_trace(trace), tick)
  expect firing.is_finished()
  if firing.times.last() is some(last) { expect last.ended == trace.end() - 1 + tick }
}
