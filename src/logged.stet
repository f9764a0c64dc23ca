// What a trace means, for claims to use. A log is the list of readings as they were written down,
// and both the plain simulator's Trace and the packed blocks are proved to stand for one.

pub spec data Entry { time: Int, hundredths: Int }

pub spec fn is_rising(log: [Entry]) -> Bool {
  every j in 0..log.size {
    every i in 0..j { log[i].time < log[j].time }
  }
}

// The first second that has no reading.
pub spec fn end_of(log: [Entry]) -> Int {
  if log.size == 0 { 0 } else { log[log.size - 1].time + 1 }
}

// Each reading stands until the next, and the last covers only its own second.
pub spec fn measured_at(log: [Entry], time: Int) -> Int? {
  opaque
  if time >= end_of(log) { none } else { latest_at(log, time) }
}

spec fn latest_at(log: [Entry], time: Int) -> Int? {
  last = log.last() else return none
  if last.time <= time { last.hundredths } else { latest_at(log[..log.size - 1], time) }
}

pub proof fn nothing_after_the_end(log: [Entry], time: Int) {
  about measured_at(log, time)
  claim if time >= end_of(log) { measured_at(log, time) is none }
}

// A later reading leaves the past alone, and the one before it now stands until then.
pub proof fn adding_an_entry(log: [Entry], entry: Entry, time: Int) {
  require entry.time >= end_of(log)

  about measured_at(log + [entry], time)
  claim measured_at(log + [entry], time)
    == if time > entry.time {
      none
    } else if time == entry.time {
      entry.hundredths
    } else {
      measured_at(log, min(time, end_of(log) - 1))
    }
}

// The second at which an entry gives way to the next, or the log ends.
pub spec fn until_of(log: [Entry], index: Int) -> Int {
  if 0 <= index + 1 < log.size { log[index + 1].time } else { end_of(log) }
}

pub proof fn an_entry_stands(log: [Entry], index: Int, time: Int) {
  require is_rising(log) and 0 <= index < log.size
  require log[index].time <= time < until_of(log, index)
  claim measured_at(log, time) == log[index].hundredths
}

// More readings leave the past alone, and the last of the past stands until the first of them.
pub proof fn adding_entries(log: [Entry], more: [Entry]) {
  require more.size > 0 and is_rising(more) and more[0].time >= end_of(log)
  decreases more.size
  claim every time in 0..end_of(more) {
    measured_at(log + more, time)
      == if time < more[0].time {
        measured_at(log, min(time, end_of(log) - 1))
      } else {
        measured_at(more, time)
      }
  }

  front = more[..more.size - 1]
  if more.size > 1 { adding_entries(log, front) }
}

// Whether the kiln is known to be in this range for all of these seconds.
pub spec fn stays_within(log: [Entry], from: Int, until: Int, lowest: Int, highest: Int) -> Bool {
  every time in from..until {
    measured_at(log, time) is some(measured) and lowest <= measured <= highest
  }
}

pub proof fn entries_in_a_range(log: [Entry], first: Int, end: Int, lowest: Int, highest: Int) {
  require is_rising(log) and 0 <= first < end <= log.size
  require every i in first..end { lowest <= log[i].hundredths <= highest }
  decreases end
  claim stays_within(log, log[first].time, until_of(log, end - 1), lowest, highest)

  if end > first + 1 { entries_in_a_range(log, first, end - 1, lowest, highest) }
}
