// The table of when each segment really began and ended, and the firing's totals.
import unicode
import ./dropout { Dropout }
import ./firing { Firing }
import ./segment { Segment }
import ./trace_file { Outage }
import ./units { Seconds, time_text }

// `outage` is the one that the trace ends with.
pub fn text(firing: Firing, outage: Outage?) -> Text {
  var rows: List<List<Text>> = [["segment", "began", "ended", "paused", "plan"]]
  for i, segment in firing.schedule.segments {
    rows.push(match firing.times.get(i) {
      some(times) => [
        "{i + 1}",
        time_text(times.began),
        if times.is_finished() { time_text(times.ended) } else { "-" },
        time_text(times.paused),
        describe(segment),
      ]
      none => ["{i + 1}", "-", "-", "-", describe(segment)]
    })
  }

  unicode.format_table(rows, [:right, :right, :right, :right]) + totals(firing, outage)
}

fn totals(firing: Firing, outage: Outage?) -> Text {
  paused = firing.times.sum(times => times.paused)
  "paused by holdback: {time_text(paused)}\n{outcome(firing, outage)}\n"
}

fn outcome(firing: Firing, outage: Outage?) -> Text {
  // Only a firing that has finished gets a total.
  claim result.starts_with("total firing time") == firing.is_finished()
  claim result.starts_with("unfinished") == not firing.is_finished()

  if firing.is_finished() { return "total firing time: {time_text(firing.ended())}" }
  "unfinished: {why_stopped(firing, outage)}"
}

fn why_stopped(firing: Firing, outage: Outage?) -> Text {
  ended = time_text(firing.ended())
  if firing.times.last() is some(last) and last.ending is :gave_up {
    waited =
      firing.schedule.segments[firing.times.size - 1].waited(last.ended - last.began, last.paused)
    "segment {firing.times.size} gave up at {ended}, after waiting {time_text(waited)}"
  } else {
    "segment {firing.times.size} needs a reading at {ended}, but {lack(firing, outage).text()}"
  }
}

pub type Lack = dropout(Dropout) | outage(Outage) | ended

// Why a firing that stopped for a reading had none.
pub fn lack(firing: Firing, outage: Outage?) -> Lack {
  if firing.dropout is some(gap) { return :dropout(gap) }
  if outage is some(lost) and firing.ended() <= lost.last_row { :outage(lost) } else { :ended }
}

fn Lack.text(self) -> Text {
  match self {
    :dropout(gap) => "the trace has none between {time_text(gap.before)} and {time_text(gap.after)}"
    :outage(lost) => "the trace has only lost temperatures after {time_text(lost.last_good)}"
    :ended => "the trace has ended"
  }
}

// What standard error says of a segment that gave up. `number` counts from 1.
pub fn why_gave_up(number: Int, limit: Seconds) -> Text {
  "segment {number} gave up, since it would have waited past its limit of {units.duration_text(limit)}"
}

fn describe(segment: Segment) -> Text {
  var plan = match segment.pace {
    :full => "ramp to {short(segment.target)} at full"
    :rate(rate) => "ramp to {short(segment.target)} at {short(rate)}/h"
    :soak => "soak at {short(segment.target)} for {units.duration_text(segment.duration)}"
  }

  if segment.band is some(band) { plan.add(" holdback {short(band)}") }
  if segment.side is not :either { plan.add(" {segment.side.name}") }
  if segment.limit is some(limit) { plan.add(" limit {units.duration_text(limit)}") }
  plan
}

fn short(degrees: units.Degrees) -> Text { degrees.text().without_trailing_zeros() }
