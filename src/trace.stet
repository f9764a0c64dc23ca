// The kiln's measured temperature over time, as the plain simulator takes it. Each reading stands
// until the next one, unless there's a dropout between them, and nothing is known after the last.
import ./dropout { MaxGap }
import ./logged { Entry, measured_at }
import ./units { Seconds, Temperature }

pub data Reading { time: Seconds, temperature: Temperature }

pub type Trace { pub readonly max_gap: MaxGap, pub readonly readings: List<Reading> = [] }
  claim @readings.is_empty() or @readings[0].time == 0
  claim every j in 0..@readings.size {
    every i in 0..j { @readings[i].time < @readings[j].time }
  }

// Whether it gives the log's temperature at every second, and none where the log has none.
pub spec fn Trace.follows(self, log: [Entry]) -> Bool {
  @end() == logged.end_of(log) and every time: Size {
    @temperature_at(time)?.units == measured_at(log, @max_gap, time)
  }
}

pub fn Trace.new(max_gap: MaxGap) -> Trace {
  claim result.follows([]) and result.max_gap == max_gap

  Trace { max_gap }
}

// The second after the last reading.
pub fn Trace.end(self) -> Size {
  if @readings.last() is some(last) { last.time + 1 } else { 0 }
}

// A trace starts at second 0, and goes forward.
pub fn Trace.can_add(self, time: Seconds) -> Bool {
  if @readings.is_empty() { time == 0 } else { time >= @end() }
}

pub fn Trace.add(edit self, time: Seconds, temperature: Temperature) {
  require @can_add(time)

  // The reading is the one found at its time, and the last. The past stays as it was, and the
  // reading before this one stands until now, unless that's too long.
  claim @temperature_at(time) == temperature and @end() == time + 1
  claim every earlier in 0..time {
    last = (old self).end() - 1
    is_known = earlier <= last or time - last <= @max_gap
    @temperature_at(earlier)
      == if is_known { (old self).temperature_at(min(earlier, last)) } else { none }
  }

  claim every log: List<Entry> {
    if (old self).follows(log) {
      @follows(log + [Entry { time, hundredths: temperature.units }])
    }
  }

  // A reading that repeats the one before it is dropped, unless that would leave a dropout.
  if @readings.last_items(2) is [before, last]
      and last.temperature == before.temperature
      and time - before.time <= @max_gap {
    _ = @readings.pop()
  }

  @readings.push(Reading { time, temperature })
}

// Whether just this many readings have been taken by `time`.
pub spec fn Trace.is_count_at(self, count: Int, time: Int) -> Bool {
  0 <= count <= @readings.size
    and (count == 0 or @readings[count - 1].time <= time)
    and (count == @readings.size or time < @readings[count].time)
}

pub fn Trace.count_at(self, time: Size) -> Size {
  claim @is_count_at(result, time)

  @readings.partition_point(reading => reading.time <= time)
}

pub fn Trace.temperature_at(self, time: Size) -> Temperature? {
  claim if time >= @end() { result is none }
  claim every i, reading in @readings {
    if @is_count_at(i + 1, time) {
      stands = @readings.get(i + 1) is some(next) and next.time - reading.time <= @max_gap
      result == if time == reading.time or stands { reading.temperature } else { none }
    }
  }

  if time >= @end() { return none }
  count = @count_at(time)
  latest = @readings[count - 1]
  if latest.time < time and @readings[count].time - latest.time > @max_gap { return none }
  latest.temperature
}
