// What a trace means, for claims to use. A log is the list of readings as they were written down,
// and both the plain simulator's Trace and the packed blocks are proved to stand for one.

pub spec data Entry { time: Int, hundredths: Int }

pub spec fn is_rising(log: [Entry]) -> Bool {
  every j in 0..log.size {
    every i in 0..j { log[i].time < log[j].time }
  }
}

// The second after the last reading.
pub spec fn end_of(log: [Entry]) -> Int {
  if log.size == 0 { 0 } else { log[log.size - 1].time + 1 }
}

// A reading covers its own second, and stands until the next if that's at most `max_gap` later.
pub spec fn measured_at(log: [Entry], max_gap: Int, time: Int) -> Int? {
  opaque
  last = log.last() else return none
  if time > last.time { return none }
  if time == last.time { return last.hundredths }
  front = log[..log.size - 1]
  before = front.last() else return none
  if time <= before.time { return measured_at(front, max_gap, time) }
  if last.time - before.time <= max_gap { before.hundredths } else { none }
}

// Whether there's a reading at both of these times and none between, and they're too far apart.
pub spec fn is_dropout(log: [Entry], max_gap: Int, before: Int, after: Int) -> Bool {
  after - before > max_gap
    and measured_at(log, max_gap, before) is not none
    and measured_at(log, max_gap, after) is not none
    and every time in before + 1..after { measured_at(log, max_gap, time) is none }
}

pub proof fn nothing_after_the_end(log: [Entry], max_gap: Int, time: Int) {
  about measured_at(log, max_gap, time)
  claim if time >= end_of(log) { measured_at(log, max_gap, time) is none }
}

// What's measured before `next`, if that's when the log's next reading is taken. The past stays as
// it was, and the last reading stands until then unless there's a dropout.
pub spec fn measured_before(log: [Entry], max_gap: Int, next: Int, time: Int) -> Int? {
  last = end_of(log) - 1
  if time <= last or next - last <= max_gap {
    measured_at(log, max_gap, min(time, last))
  } else {
    none
  }
}

pub proof fn adding_an_entry(log: [Entry], entry: Entry, max_gap: Int, time: Int) {
  require entry.time >= end_of(log)

  about measured_at(log + [entry], max_gap, time)
  claim measured_at(log + [entry], max_gap, time)
    == if time > entry.time {
      none
    } else if time == entry.time {
      entry.hundredths
    } else {
      measured_before(log, max_gap, entry.time, time)
    }
}

// The second at which an entry gives way to the next, or the log ends.
pub spec fn until_of(log: [Entry], index: Int) -> Int {
  if 0 <= index + 1 < log.size { log[index + 1].time } else { end_of(log) }
}

pub proof fn an_entry_stands(log: [Entry], max_gap: Int, index: Int, time: Int) {
  require is_rising(log) and 0 <= index < log.size
  require log[index].time <= time < until_of(log, index)
  decreases log.size
  claim measured_at(log, max_gap, time)
    == if time == log[index].time or until_of(log, index) - log[index].time <= max_gap {
      log[index].hundredths
    } else {
      none
    }

  if log.size > 1 and time <= log[log.size - 2].time {
    an_entry_stands(log[..log.size - 1], max_gap, index, time)
  }
}

pub proof fn adding_entries(log: [Entry], more: [Entry], max_gap: Int) {
  require more.size > 0 and is_rising(more) and more[0].time >= end_of(log)
  decreases more.size
  claim every time in 0..end_of(more) {
    measured_at(log + more, max_gap, time)
      == if time < more[0].time {
        measured_before(log, max_gap, more[0].time, time)
      } else {
        measured_at(more, max_gap, time)
      }
  }

  front = more[..more.size - 1]
  if more.size > 1 { adding_entries(log, front, max_gap) }
}

// Whether the kiln is known to be in this range for all of these seconds.
pub spec fn stays_within(
  log: [Entry],
  max_gap: Int,
  from: Int,
  until: Int,
  lowest: Int,
  highest: Int,
) -> Bool {
  every time in from..until {
    measured_at(log, max_gap, time) is some(measured) and lowest <= measured <= highest
  }
}

pub proof fn entries_in_a_range(
  log: [Entry],
  max_gap: Int,
  first: Int,
  end: Int,
  lowest: Int,
  highest: Int,
) {
  require is_rising(log) and 0 <= first < end <= log.size
  require every i in 1..log.size { log[i].time - log[i - 1].time <= max_gap }
  require every i in first..end { lowest <= log[i].hundredths <= highest }
  decreases end
  claim stays_within(log, max_gap, log[first].time, until_of(log, end - 1), lowest, highest)

  if end > first + 1 {
    entries_in_a_range(log, max_gap, first, end - 1, lowest, highest)
  }
}
