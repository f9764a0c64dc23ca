import random
import ./samples { trace_of }

fn packed(readings: [(Seconds, Temperature)]) -> List<Block> {
  var packer = Packer()
  for (time, measured) in readings { packer.add(time, measured) }
  packer.finish()
}

fn unpacked(blocks: [Block]) -> List<(Seconds, Temperature)> {
  var all = List<(Seconds, Temperature)>(), readings = Readings {}
  for block in blocks {
    block.unpack(edit readings)
    hundredths = readings.hundredths[..readings.count]
    expect block.lowest == hundredths.min() and block.highest == hundredths.max()
    expect block.latest == hundredths.last()
    expect block.began == readings.time(0) and block.ended == readings.time(readings.count - 1) + 1
    gaps = List.filled_by(readings.count - 1, i => readings.time(i + 1) - readings.time(i))
    expect block.longest_gap == (gaps.max() else 0)
    for i, value in hundredths { all.push((readings.time(i), temperature(value))) }
  }

  all
}

test "readings of any spread come back as they went in" (seed: u32, count: u16, a: u8, b: u8) {
  var rng = random.new(seed), readings = List<(Seconds, Temperature)>(), time = 0
  spread = min(1 << (a % 29), 200_000_001)
  for _ in 0..count % 1200 {
    if time > units.max_seconds { break }
    hundredths = rng.below(spread) - 100_000_000
    readings.push(
      (time, Degrees.units(if seed % 4 == 0 { hundredths / 10 * 10 } else { hundredths }))
    )
    time += 1 + Int(seed % 3) + rng.below(1 << (b % 33))
  }

  expect unpacked(packed(readings)) == readings
  trace = trace_of(readings)
  expect to_trace(of_trace(trace), trace.max_gap).readings == trace.readings
}

test "the widest temperatures and times come back as they went in" {
  readings: List<(Seconds, Temperature)> = [
    (0, -1_000_000),
    (1, 1_000_000),
    ((1 << 31) - 1, 0),
    (1 << 31, 5),
    (10_000_000_000, -0.01),
  ]
  expect unpacked(packed(readings)) == readings
}

test "even times take no room, and five degrees of noise take nine bits" {
  readings: List<(Seconds, Temperature)> =
    List.filled_by(capacity, i => (60 * i, Degrees.units(48_200 + i)))
  expect packed(readings).map(block => block.words.size * 32) == [9 * capacity]
}

test "five degrees of noise take six bits if the log has one decimal" {
  readings: List<(Seconds, Temperature)> =
    List.filled_by(capacity, i => (i, Degrees.units(48_200 + i / 10 * 10)))
  expect packed(readings).map(block => block.words.size * 32) == [6 * capacity]
}

test "readings that no trace could have aren't packed" {
  var readings = Readings { count: 4 }
  readings.offsets[..4].copy_from([0, 1, 2, 3])
  expect Block.pack(readings) is not none

  match each(0..5) {
    0 => readings.offsets[2] = 1
    1 => readings.hundredths[1] = 100_000_001
    2 => readings.hundredths[3] = -100_000_001
    3 => readings.base = max_seconds - 2

    // Each of these is ahead of the one before it, if the difference wraps.
    else => readings.offsets[1..4].copy_from([2_000_000_000, -1_000_000_000, 5])
  }

  expect Block.pack(readings) is none
}
