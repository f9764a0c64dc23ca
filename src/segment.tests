test "a ramp moves at its rate, up or down" {
  heating = Segment.ramp(20, 120, 100, none)
  expect heating.duration == 3600
  expect [0, 1, 36, 1800, 3599, 3600].map(clock => "{heating.setpoint(clock)}")
    == ["20.00", "20.02", "21.00", "70.00", "119.97", "120.00"]

  cooling = Segment.ramp(10, -10, 60, none)
  expect cooling.duration == 1200
  expect cooling.setpoint(900) == -5
}

test "a ramp that would overshoot in its last second stops at its target" {
  ramp = Segment.ramp(0, 10, 14_400, none)
  expect ramp.duration == 3
  expect ramp.setpoint(2) == 8
  expect ramp.setpoint(3) == 10
}

expect Segment.ramp(500, 500, 100, none).duration == 0
expect Segment.soak(1222, 600, none).setpoint(each(0, 599, 600)) == 1222

test "the slowest and the fastest ramp across every temperature have exact setpoints" {
  slowest = Segment.ramp(-1_000_000, 1_000_000, 0.01, none)
  expect slowest.setpoint(slowest.duration - 1) == 999_999.99
  expect Segment.ramp(1_000_000, -1_000_000, 1_000_000, none).setpoint(3600) == 0
}

test "the band is on both sides of the setpoint, and includes its edges" {
  soak = Segment.soak(100, 60, 5)
  expect not soak.holds_back(0, each(95, 100, 105))
  expect soak.holds_back(0, each(94.99, 105.01))
  expect not Segment.soak(100, 60, none).holds_back(0, 900)
}

test "a band on one side lets the kiln be anywhere on the other" {
  below = Segment.soak(100, 60, 5, :below)
  expect below.holds_back(0, 94.99) and not below.holds_back(0, each(95, 105.01, 1_000_000))
  above = Segment.soak(100, 60, 5, :above)
  expect above.holds_back(0, 105.01) and not above.holds_back(0, each(105, 94.99, -1_000_000))
}

test "a ramp only leaves the kiln behind on the side that it's moving away from" {
  expect Segment.ramp(0, 100, 3600, 5, each(Side.either, Side.below)).runs_until(0, 0) == 6
  expect Segment.ramp(0, 100, 3600, 5, :above).runs_until(0, 0) == 100
  expect Segment.ramp(100, 0, 3600, 5, each(Side.either, Side.above)).runs_until(0, 100) == 6
  expect Segment.ramp(100, 0, 3600, 5, :below).runs_until(0, 100) == 100
}

test "a full ramp ends at its target or past it, in its own direction" {
  rising = Segment.full_ramp(700, 804)
  expect rising.has_arrived(each(804, 900)) and not rising.has_arrived(803.99)
  falling = Segment.full_ramp(804, 482)
  expect falling.has_arrived(each(482, 20)) and not falling.has_arrived(482.01)
  expect falling.setpoint(0) == 482
}

test "a reading ends a full ramp, and a segment with holdback and no time to run" {
  segment = each(Segment.full_ramp(20, 100), Segment.soak(100, 0, 5), Segment.ramp(100, 100, 1, 5))
  expect segment.ends_on_reading() and not segment.is_over(each(0, 60))
  expect segment.has_arrived(100) and not segment.waits_for(0, 100)
  expect segment.waits_for(0, 94.99) and not segment.has_arrived(94.99)
}

test "the clock ends a segment that has time to run, or needs no readings" {
  segment = each(Segment.soak(100, 60, 5), Segment.soak(100, 0, none))
  expect not segment.ends_on_reading() and not segment.has_arrived(100)
  expect segment.is_over(segment.duration)
}

test "a full ramp whose target is where it starts is over at once" {
  expect Segment.full_ramp(100, 100).is_over(0)
}
