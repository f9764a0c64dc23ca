// The table of when each segment really began and ended, and the firing's totals.
import unicode
import ./outcome { Outcome }
import ./segment { Segment }
import ./units { time_text }

pub fn text(outcome: Outcome) -> Text {
  firing = outcome.firing
  var rows: List<List<Text>> = [["segment", "began", "ended", "paused", "plan"]]
  for i, segment in firing.schedule.segments {
    rows.push(match firing.times.get(i) {
      some(times) => [
        "{i + 1}",
        time_text(times.began),
        if times.is_finished() { time_text(times.ended) } else { "-" },
        time_text(times.paused),
        describe(segment),
      ]
      none => ["{i + 1}", "-", "-", "-", describe(segment)]
    })
  }

  unicode.format_table(rows, [:right, :right, :right, :right]) + totals(outcome)
}

fn totals(outcome: Outcome) -> Text {
  paused = outcome.firing.times.sum(times => times.paused)
  "paused by holdback: {time_text(paused)}\n{last_line(outcome)}\n"
}

fn last_line(outcome: Outcome) -> Text {
  // Only a firing that has finished gets a total.
  claim result.starts_with("total firing time") == outcome.firing.is_finished()
  claim result.starts_with("unfinished") == not outcome.firing.is_finished()

  stop = outcome.stop else return "total firing time: {time_text(outcome.firing.ended())}"
  "unfinished: {stop.summary_text()}"
}

fn describe(segment: Segment) -> Text {
  var plan = match segment.pace {
    :full => "ramp to {short(segment.target)} at full"
    :rate(rate) => "ramp to {short(segment.target)} at {short(rate)}/h"
    :soak => "soak at {short(segment.target)} for {units.duration_text(segment.duration)}"
  }

  if segment.band is some(band) { plan.add(" holdback {short(band)}") }
  if segment.side is not :either { plan.add(" {segment.side.name}") }
  if segment.limit is some(limit) { plan.add(" limit {units.duration_text(limit)}") }
  plan
}

fn short(degrees: units.Degrees) -> Text { degrees.text().without_trailing_zeros() }
