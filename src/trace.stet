// The kiln's measured temperature over time, as the plain simulator takes it. Each reading stands
// until the next one, and nothing is known after the last.
import ./logged { Entry, measured_at }
import ./units { Seconds, Temperature, max_seconds }

// A reading covers the seconds from the end of the one before it, or from 0, up to `until`.
pub data Reading { temperature: Temperature, until: End }
type End = Int where 1 <= it <= max_seconds + 1

pub type Trace { pub readonly readings: List<Reading> = [] }
  claim every j in 0..@readings.size {
    every i in 0..j { @readings[i].until < @readings[j].until }
  }

// Whether it gives the log's temperature at every second, and none where the log has none.
pub spec fn Trace.follows(self, log: [Entry]) -> Bool {
  @end() == logged.end_of(log)
    and every time: Size { @temperature_at(time)?.units == measured_at(log, time) }
}

pub fn Trace.new() -> Trace {
  claim result.follows([])

  Trace {}
}

// The first second that has no reading.
pub fn Trace.end(self) -> Size { @readings.last()?.until else 0 }

// A trace starts at second 0, and goes forward.
pub fn Trace.can_add(self, time: Seconds) -> Bool {
  if @readings.is_empty() { time == 0 } else { time >= @end() }
}

pub fn Trace.add(edit self, time: Seconds, temperature: Temperature) {
  require @can_add(time)

  // The reading is the one found at its time, and the last. The past stays as it was, and the
  // reading before this one stands until now.
  claim @temperature_at(time) == temperature and @end() == time + 1
  claim every earlier in 0..time {
    @temperature_at(earlier) == (old self).temperature_at(min(earlier, (old self).end() - 1))
  }

  claim every log: List<Entry> {
    if (old self).follows(log) {
      @follows(log + [Entry { time, hundredths: temperature.units }])
    }
  }

  if not @readings.is_empty() {
    edit last = @readings[@readings.size - 1]

    // A steady temperature is kept as one reading, which the simulator can cross in one jump.
    if last.temperature == temperature {
      last.until = time + 1
      return
    }

    last.until = time
  }

  @readings.push(Reading { temperature, until: time + 1 })
}

// Whether `index` is that of the reading which covers `time`, or is just past the last reading if
// none does.
pub spec fn Trace.is_index_at(self, index: Int, time: Int) -> Bool {
  0 <= index <= @readings.size
    and (index == 0 or @readings[index - 1].until <= time)
    and (index == @readings.size or time < @readings[index].until)
}

pub fn Trace.index_at(self, time: Size) -> Size {
  claim @is_index_at(result, time)

  @readings.partition_point(reading => reading.until <= time)
}

pub fn Trace.temperature_at(self, time: Size) -> Temperature? {
  claim (result is none) == (time >= @end())
  claim every i, reading in @readings {
    if @is_index_at(i, time) { result == reading.temperature }
  }

  @readings.get(@index_at(time))?.temperature
}
