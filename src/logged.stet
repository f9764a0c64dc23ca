// What a trace means, for claims to use. A log is the list of readings as they were written down,
// and both the plain simulator's Trace and the packed blocks are proved to stand for one.

pub spec data Entry { time: Int, hundredths: Int }

pub spec fn is_rising(log: [Entry]) -> Bool {
  every j in 0..log.size {
    every i in 0..j { log[i].time < log[j].time }
  }
}

// The first second that has no reading.
pub spec fn end_of(log: [Entry]) -> Int {
  if log.size == 0 { 0 } else { log[log.size - 1].time + 1 }
}

// Each reading stands until the next, and the last covers only its own second.
pub spec fn measured_at(log: [Entry], time: Int) -> Int? {
  opaque
  if time >= end_of(log) { none } else { latest_at(log, time) }
}

spec fn latest_at(log: [Entry], time: Int) -> Int? {
  last = log.last() else return none
  if last.time <= time { last.hundredths } else { latest_at(log[..log.size - 1], time) }
}

pub proof fn nothing_after_the_end(log: [Entry], time: Int) {
  about measured_at(log, time)
  claim if time >= end_of(log) { measured_at(log, time) is none }
}

// A later reading leaves the past alone, and the one before it now stands until then.
pub proof fn adding_an_entry(log: [Entry], entry: Entry, time: Int) {
  require entry.time >= end_of(log)

  about measured_at(log + [entry], time)
  claim measured_at(log + [entry], time)
    == if time > entry.time {
      none
    } else if time == entry.time {
      entry.hundredths
    } else {
      measured_at(log, min(time, end_of(log) - 1))
    }
}

// The second at which an entry gives way to the next, or the log ends.
pub spec fn until_of(log: [Entry], index: Int) -> Int {
  if 0 <= index + 1 < log.size { log[index + 1].time } else { end_of(log) }
}

pub proof fn an_entry_stands(log: [Entry], index: Int, time: Int) {
  require is_rising(log) and 0 <= index < log.size
  require log[index].time <= time < until_of(log, index)
  claim measured_at(log, time) == log[index].hundredths

  prove every size in index + 1..log.size + 1 {
    latest_at(log[..size], time) == log[index].hundredths
  }
}
