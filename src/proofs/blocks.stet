// What a block's words hold.
part of blocks

// How much later a reading is than it would be if they were all `step` apart.
spec fn delay_at(log: [Entry], step: Int, index: Int) -> Int {
  require 0 <= index < log.size

  log[index].time - log[0].time - index * step
}

spec fn is_packed(
  log: [Entry],
  words: [u32],
  lowest: i32,
  highest: i32,
  step: i32,
  is_in_tenths: Bool,
) -> Bool {
  opaque
  if not 0 < log.size <= capacity or not 0 <= highest - lowest <= i32.max_value() { return false }
  delay = delay_at(log, step, log.size - 1)
  if step <= 0 or not 0 <= delay <= i32.max_value() { return false }
  temperatures = Layout.of(log.size, (highest - lowest) / unit(is_in_tenths))
  delays = Layout.of(log.size, delay)
  size = temperatures.size()
  words.size == size + delays.size() and every i, entry in log {
    entry.hundredths == lowest + temperatures.number(words[..size], i) * unit(is_in_tenths)
      and delay_at(log, step, i) == delays.number(words[size..], i)
      and 0 <= delay_at(log, step, i) <= delay
      and entry.time - log[0].time <= i32.max_value()
  }
}

proof fn delays_grow(log: [Entry], step: Int) {
  require log.size > 0 and step > 0
  require every i in 1..log.size { step <= log[i].time - log[i - 1].time }
  claim is_rising(log)
  claim every i in 0..log.size {
    0 <= delay_at(log, step, i) <= delay_at(log, step, log.size - 1)
  }

  prove every j in 0..log.size {
    every i in 0..j + 1 { delay_at(log, step, i) <= delay_at(log, step, j) }
  }
}

// Whether the log's entries are the trace's first `count` readings.
spec fn is_log_of(trace: Trace, count: Int, log: [Entry]) -> Bool {
  log.size == count <= trace.readings.size and every i, entry in log {
    entry.time == trace.readings[i].time and entry.hundredths == trace.readings[i].temperature.units
  }
}

proof fn follows_its_own_readings(trace: Trace, log: [Entry]) {
  require is_log_of(trace, trace.readings.size, log)
  claim trace.follows(log)

  // Both go by the latest reading, and by how far off the next one is.
  prove every time: Size {
    trace.temperature_at(time)?.units == measured_at(log, trace.max_gap, time)
  }
}

pub proof fn blocks_rise(trace: [Block]) {
  require are_in_order(trace)
  claim every j in 0..trace.size {
    every i in 0..j { trace[i].ended <= trace[j].began }
  }
}

// When a block begins, or the trace ends if there's no such block.
pub spec fn start_of_block(trace: [Block], index: Int) -> Int {
  trace.get(index)?.began else end_of(log_of(trace))
}

// A block's last reading stands until the next block, unless there's a dropout.
pub proof fn a_block_stands(trace: [Block], max_gap: Int, index: Int, time: Int) {
  require are_in_order(trace) and 0 <= index < trace.size
  require trace[index].began <= time < start_of_block(trace, index + 1)
  decreases trace.size
  claim measured_at(log_of(trace), max_gap, time)
    == logged.measured_before(trace[index].log, max_gap, start_of_block(trace, index + 1), time)

  blocks_rise(trace)
  front = trace[..trace.size - 1]
  logged.adding_entries(log_of(front), trace[trace.size - 1].log, max_gap)
  if index < front.size {
    a_block_stands(front, max_gap, index, min(time, end_of(log_of(front)) - 1))
  }
}
