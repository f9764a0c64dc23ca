import random
import ./jumping
import ./samples { schedule_of, trace_of }
import ./ticking
import ./schedule { Schedule }
import ./trace { Trace }
import ./units { Band, Degrees }

fn plain_rows(schedule: Schedule, trace: Trace, tick: TickLength) -> Text {
  var text = ""
  for i, stepped in ticking.step(schedule, trace, tick) {
    for row in stepped.ticks {
      measured = trace.temperature_at(row.time).map(temperature => "{temperature}") else ""
      state = if row.is_held { "held" } else { "running" }
      text.add("{row.time},{i + 1},{row.setpoint},{measured},{state}\n")
    }
  }

  text
}

fn expect_plain_rows(segments: [Segment], trace: Trace, tick: TickLength, piece_ticks: Size) {
  schedule = schedule_of(segments)
  packed = blocks.of_trace(trace)
  firing = Frozen.of(jumping.jump(schedule, packed, tick, trace.max_gap, true))
  var rows = Buffer(), rest = Listing(firing, packed)
  while rest.next_piece(piece_ticks) is some(piece) { piece.write(edit rows) }

  expect rows.text().utf8_lossy() == plain_rows(schedule, trace, tick)
}

// Each firing is around a temperature at which cells change their width, or stop fitting.
test "the pieces make up the plain listing" (seed: u32) {
  var rng = random.new(seed), segments = List<Segment>(), trace = Trace(units.max_seconds), time = 0
  middle = [0, 1000, 10_000, 48_200, 100_000, 1_000_000][rng.below(6)]
  tick = [1, 1, 2, 7, 60, 1001][rng.below(6)]
  var from: Temperature = Degrees.units(middle)
  for _ in 0..3 {
    target = Degrees.units(middle - 10 + rng.below(21))
    band: Band? = if rng.below(3) == 0 { none } else { Degrees.units(15 + rng.below(15)) }
    rate = Degrees.units(1 + (50 + rng.below(1 << rng.below(13))) / tick)
    is_soak = rng.below(2) == 0
    segments.push(
      if is_soak {
        Segment.soak(target, rng.below(1200 * tick), band)
      } else {
        Segment.ramp(from, target, rate, band)
      }
    )
    from = target
  }

  step = [1, tick, tick, 3 * tick, 60 * tick][rng.below(5)]
  has_gaps = rng.below(2) == 0
  outlier = [0, 0, 300, 900][rng.below(4)]
  for i in 0..rng.below(2500) {
    trace.add(
      time,
      Degrees.units(middle - 20 + 2 * rng.below(20) + i % 2 + Int(i % 700 == 699) * outlier),
    )
    time += step + if has_gaps and rng.below(400) == 0 { rng.below(3 * tick) } else { 0 }
  }

  expect_plain_rows(segments, trace, tick, 50 + rng.below(2000))
}

// A dropout may be inside a block or after it, among cells of one width, of several or too wide.
test "a tick in a dropout has no measured temperature" (seed: u32) {
  var rng = random.new(seed), time = 0
  middle = [0, 1000, 48_200, 1_000_000][rng.below(4)]
  spread = [1, 20, 2000][rng.below(3)]
  tick = [1, 1, 2, 7, 60][rng.below(5)]
  step = [1, tick, tick, 3 * tick][rng.below(4)]
  var trace = Trace(max(step - 1 + rng.below(3), 1))
  rarity = 1 << (2 + rng.below(12))
  for i in 0..rng.below(1600) {
    trace.add(time, Degrees.units(middle + rng.below(spread) - i % 2))
    is_late = rng.below(if i % blocks.capacity == blocks.capacity - 1 { 2 } else { rarity }) == 0
    time += step + if is_late { 1 + rng.below(1 << rng.below(11)) } else { 0 }
  }

  segments = [Segment.soak(5, min(time, 5000 * tick), none)]
  expect_plain_rows(segments, trace, tick, 50 + rng.below(2000))
}

test "a full ramp's rows go on for as long as it waits" {
  trace = trace_of([(0, 20), (1500, 99.99), (4321, 100), (5000, 100)])
  expect_plain_rows([Segment.full_ramp(20, 100), Segment.soak(100, 60, 1)], trace, each(1, 7), 700)
}

test "a row may have a segment number of four digits" {
  expect_plain_rows(List.filled(1010, Segment.soak(5, 2, 1)), trace_of([(0, 5), (3000, 5)]), 1, 700)
}

test "a row may have a time of twelve digits" {
  schedule = schedule_of([Segment.soak(5, 1, none)])
  var writer = Writer { tick: 1, measured: Column(1, 1) }, out = Buffer()
  stretch = Stretch { segment: 0, time: 99_999_999_999, clock: 0, ticks: 2, is_held: true }
  writer.add_stretch(schedule.segments[0], [], stretch, edit out)
  expect out.text() == "99999999999,1,5.00,,held\n100000000000,1,5.00,,held\n".bytes
}
