import ./samples { plan, with_damage }
import ./units { Seconds }

fn parse(text: Str) -> List<Segment> {
  var parser = Parser()
  for line in text.lines() { parser.add_line(line) }
  parser.schedule.segments
}

test "each ramp starts where the line before it ended" {
  text = """
    # A comment, and then a blank line.

    start at 20.5
    ramp to 600 at 100/h   # slowly
    soak at 650 for 1h30m holdback 7.5
    ramp to -5 at 0.5/h holdback 0
    """
  expect parse(text) == [
    Segment.ramp(20.5, 600, 100, none),
    Segment.soak(650, 5400, 7.5),
    Segment.ramp(650, -5, 0.5, 0),
  ]
}

data Line { target: Temperature, kind: Kind, band: Band?, side: Side, limit: Seconds? }
type Kind = ramp(Rate) | soak(Seconds) | full

test "a schedule has just the segments that were written" (start: Temperature, lines: List<Line>) {
  var text = "start at {start}\n", segments = List<Segment>(), from = start
  for line in lines {
    band = if line.kind is :full { none } else { line.band }
    side = if band is none { Side.either } else { line.side }
    limit = if band is none and line.kind is not :full { none } else { line.limit }
    (words, segment) = match line.kind {
      :full => ("ramp to {line.target} at full", Segment.full_ramp(from, line.target, limit))
      :ramp(rate) => (
        "ramp to {line.target} at {rate}/h",
        Segment.ramp(from, line.target, rate, band, side, limit),
      )
      :soak(time) =>
        ("soak at {line.target} for {time}s", Segment.soak(line.target, time, band, side, limit))
    }

    text.add(words)
    if band is some(width) { text.add(" holdback {width}") }
    if side is not :either { text.add(" {side.name}") }
    if limit is some(time) { text.add(" limit {time}s") }
    text.add("\n")
    segments.push(segment)
    from = line.target
    if segments.sum(planned => planned.duration) > 10_000_000_000 {
      expect parse(text) fails :too_long
      return
    }

    expect parse(text) == segments
  }
}

expect parse("soak at 90 for 1m") == [Segment.soak(90, 60, none)]
expect parse("ramp to 600 at {each("100/h", "full")}") fails :no_start

expect parse(
  "start at 0\nramp to 9 at full {each("holdback 5", "below", "limit 1h holdback 5", "limit")}"
) fails :bad_full_ending

expect parse("soak at 90 for 1m\nstart at 20") fails :late_start
expect parse(each("cool to 20", "start at 20 holdback 5", "soak at 90")) fails :bad_segment
expect parse("soak at {each("hot", "1000000.01", "1.234")} for 1m") fails :bad_temperature
expect parse("soak at 90 for 30") fails :bad_duration
expect parse("soak at 90 for 1m {each("holdback", "hold 5", "holdback 5 6")}") fails :bad_ending

expect parse(
  "soak at 90 for 1m {each("below", "above holdback 5", "holdback below 5")}"
) fails :bad_ending

expect parse("soak at 90 for 1m holdback 5 {each("either", "below above")}") fails :bad_ending
expect parse("soak at 90 for 1m {each("limit 1h", "limit 1h holdback 5")}") fails :bad_ending

expect parse(
  "soak at 90 for 1m holdback 5 {each("limit", "limit 1h below", "limit 1h limit 1h")}"
) fails :bad_ending

expect parse(
  "soak at 90 for 1m holdback 5 limit {each("30", "-1s", "10000000001s")}"
) fails :bad_duration

expect parse("soak at 90 for 1m holdback {each("-1", "wide", "1000001")}") fails :bad_band
expect parse("start at 0\nramp to 9 at {each("0/h", "-5/h", "5", "5/m")}") fails :bad_rate
expect parse("soak at 90 for 10000000000s").size == 1
expect parse("soak at 90 for 10000000000s\nsoak at 90 for 1s") fails :too_long
expect parse("start at -1000000\nramp to 1000000 at 0.01/h") fails :too_long

test "only a comment may be in another encoding" {
  var parser = Parser()
  parser.add_line(['#', 0xb0])
  expect parser.add_line([0xb0]) fails :not_utf8
}

test "a damaged schedule is read or refused" (position: u16, new_byte: u8?) {
  var parser = Parser()
  input = with_damage(plan, position, new_byte)
  for line in input.split('\n') {
    parser.add_line(line) catch Problem(_) { return }
  }
}
