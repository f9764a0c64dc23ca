import random
import ./replay { Stretch }
import ./samples { schedule_of, trace_of }
import ./segment { Side }
import ./units { Band, Degrees, Rate, Seconds, Temperature }

// Everything is within a few hundredths of a degree, so that readings often meet a band's edge.
type Small = Int where 0 <= it <= 12
type Positive = Int where 1 <= it <= 12

type Kind = soak | ramp | full
data Plan { kind: Kind, target: Small, pace: Positive, band: Small?, side: Side, patience: Small? }

// These go from no wait at all to more than a block of ticks.
fn Plan.limit(self) -> Seconds? { @patience.map(n => n * n * n) }

// A limit often ends a firing early, so each is also tried with none.
fn with_limits_and_without(plans: [Plan]) -> List<Plan> {
  has_limits = each(true, false)
  plans.map(plan => if has_limits { plan } else { Plan { ..plan, patience: none } })
}

fn segments_of(plans: [Plan]) -> List<Segment> {
  var segments = List<Segment>(), from: Temperature = 0
  for plan in with_limits_and_without(plans) {
    target = Degrees.units(plan.target)
    band: Band? = plan.band.map(units => Degrees.units(units))
    rate: Rate = Degrees.units(plan.pace * plan.pace * 70)
    segments.push(match plan.kind {
      :soak => Segment.soak(target, 3 * (plan.pace - 1), band, plan.side, plan.limit())
      :ramp => Segment.ramp(from, target, rate, band, plan.side, plan.limit())
      :full => Segment.full_ramp(from, target, plan.limit())
    })

    from = target
  }

  segments
}

// `--summary` runs the simulator without its pauses.
fn expect_plain_summary(schedule: Schedule, trace: Trace, packed: [Block], tick: TickLength) {
  firing = jump(schedule, packed, tick, trace.max_gap, false)
  run = ticking.step(schedule, trace, tick)
  expect firing.times == run.map(stepped => stepped.times) and firing.pauses.is_empty()
  expect firing.is_finished()
    == (run.count(stepped => stepped.times.is_finished()) == schedule.segments.size)
}

test "jumping equals ticking" (
  plans: List<Plan>,
  readings: List<(Positive, Small)>,
  tick: Positive,
  trust: Positive?,
) {
  var trace = Trace(trust.map(gap => gap * gap) else max_seconds), time = 0
  for (gap, units) in readings {
    trace.add(time, Degrees.units(units))
    time += gap * gap
  }

  schedule = schedule_of(segments_of(plans))
  expect jump_and_expand(schedule, trace, tick) == ticking.step(schedule, trace, tick)
  expect_plain_summary(schedule, trace, blocks.of_trace(trace), tick)
}

// The kiln wanders after the setpoint, so that blocks lie inside the band, outside it and across
// it.
test "jumping equals ticking over many blocks" (plans: List<Plan>, seed: u32, tick: Positive) {
  var rng = random.new(seed), trace = Trace(max_seconds), time = 0, from: Temperature = 0
  var segments = List<Segment>()
  for plan in with_limits_and_without(plans.first_items(4)) {
    target = Degrees.units(10 * plan.target)
    band: Band? = plan.band.map(units => Degrees.units(3 * units))
    segment = if plan.kind is :soak {
      Segment.soak(target, 150 * plan.pace, band, plan.side, plan.limit())
    } else {
      Segment.ramp(from, target, Degrees.units(200 * plan.pace), band, plan.side, plan.limit())
    }

    // For a full ramp, the kiln goes at the pace of that one.
    segments.push(
      if plan.kind is :full { Segment.full_ramp(from, target, plan.limit()) } else { segment }
    )
    from = target
    began = time
    var error = 0, noise = 1 + rng.below(8), longest_gap = 1 + rng.below(2) * rng.below(9)
    while time < began + segment.duration + 300 {
      if rng.below(400) == 0 { error = rng.below(2) * (rng.below(81) - 40) }
      trace.add(time, segment.setpoint(time - began) + Degrees.units(error + rng.below(noise)))
      time += 1 + rng.below(longest_gap)
    }
  }

  schedule = schedule_of(segments)
  expect jump_and_expand(schedule, trace, tick) == ticking.step(schedule, trace, tick)
  expect_plain_summary(schedule, trace, blocks.of_trace(trace), tick)
}

// A Trace would join equal readings, which would no longer be one to a tick, so this packs its own.
test "jumping equals ticking when there's a reading for each tick" (
  plans: List<Plan>,
  seed: u32,
  tick: Positive,
) {
  var rng = random.new(seed), trace = Trace(max_seconds), packer = blocks.Packer(), time = 0
  late = rng.below(tick)
  for i in 0..rng.below(1200) {
    measured = Degrees.units(rng.below(13))
    trace.add(time, measured)
    packer.add(time, measured)
    time += if i == blocks.capacity - 1 { tick + late } else { tick }
  }

  schedule = schedule_of(segments_of(plans.repeat(8).first_items(60)))
  packed = packer.finish()
  expect expand(Frozen.of(jump(schedule, packed, tick, trace.max_gap, true)))
    == ticking.step(schedule, trace, tick)
  expect_plain_summary(schedule, trace, packed, tick)
}

// Dropouts fall inside blocks and between them, and many of them are between two ticks.
test "jumping equals ticking wherever the dropouts fall" (
  plans: List<Plan>,
  seed: u32,
  tick: Positive,
  max_gap: Positive,
) {
  var rng = random.new(seed), trace = Trace(max_gap), packer = blocks.Packer(), time = 0
  var packed = List<Block>(), gaps = List<Dropout>()
  step = [1, tick, max_gap][rng.below(3)]
  rarity = 1 << rng.below(10)
  for _ in 0..rng.below(1200) {
    measured = Degrees.units(rng.below(13))
    trace.add(time, measured)
    packer.add(time, measured)
    is_odd = rng.below(rarity) == 0
    if is_odd and rng.below(2) == 0 { packed += replace(edit packer, blocks.Packer()).finish() }
    gap = if is_odd { max_gap + rng.below(3) } else { step }
    if gap > max_gap { gaps.push(Dropout { before: time, after: time + gap }) }
    time += gap
  }

  packed += packer.finish()
  schedule = schedule_of(segments_of(plans.repeat(8).first_items(60)))
  firing = Frozen.of(jump(schedule, packed, tick, max_gap, true))
  expect expand(firing) == ticking.step(schedule, trace, tick)
  expect_plain_summary(schedule, trace, packed, tick)

  is_stopped = firing.times.last()?.ending == :no_reading and firing.ended() < trace.end()
  expect firing.dropout
    == gaps
      .first_where(gap => is_stopped and gap.before < firing.ended() < gap.after)
      .map(gap => gap)
}

fn stretches_of(segment: Segment, trace: Trace) -> List<Stretch> {
  jumped = Frozen.of(jump(schedule_of([segment]), blocks.of_trace(trace), 1, trace.max_gap, true))
  var stretches = List<Stretch>(), replay = Replay(jumped)
  while replay.next(jumped.ended()) is some(stretch) { stretches.push(stretch) }
  stretches
}

test "a century with no holdback is one jump" {
  century = 100 * 365 * 24 * 3600
  expect stretches_of(Segment.soak(500, century, none), Trace(max_seconds))
    == [Stretch { segment: 0, time: 0, clock: 0, ticks: century, is_held: false }]
}

test "a slow ramp jumps to the band's edge, and then across the wait" {
  trace = trace_of([(0, 0), (1_000_000_000, 100), (2_000_000_000, 100)])
  expect stretches_of(Segment.ramp(0, 100, 0.01, 50), trace) == [
    Stretch { segment: 0, time: 0, clock: 0, ticks: 18_003_600, is_held: false },
    Stretch { segment: 0, time: 18_003_600, clock: 18_003_600, ticks: 981_996_400, is_held: true },
    Stretch {
      segment: 0,
      time: 1_000_000_000,
      clock: 18_003_600,
      ticks: 17_996_400,
      is_held: false,
    },
  ]
}

test "a long wait is one jump, up to the reading that ends it or to a limit" {
  trace = trace_of([(0, 0), (9_000_000_000, 100)])
  (segment, ticks, is_held) = each(
    (Segment.full_ramp(0, 100), 9_000_000_000, false),
    (Segment.full_ramp(0, 100, 8_000_000_000), 8_000_000_000, false),
    (Segment.soak(100, 1, 5, :below, 8_000_000_000), 8_000_000_000, true),
    (Segment.soak(100, 0, 5), 9_000_000_000, true),
  )
  expect stretches_of(segment, trace) == [Stretch { segment: 0, time: 0, clock: 0, ticks, is_held }]
}

test "readings that all stay in the band make one stretch" {
  trace = trace_of([(0, 99), (1, 100), (2, 101), (9, 100)])
  expect stretches_of(Segment.soak(100, 10, 1), trace).size == 1
}
