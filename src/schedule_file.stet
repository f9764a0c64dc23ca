// Reads a firing schedule, a line at a time:
//
//     start at 20
//     ramp to 600 at 100/h            # a comment
//     soak at 600 for 1h30m holdback 10 below limit 1h
//     ramp to 482 at full
import ./problem { Problem }
import ./schedule { Schedule }
import ./segment { Segment, Side }
import ./skipped
import ./units { Band, Degrees, Rate, Seconds, Temperature }

pub type Parser {
  pub readonly schedule: Schedule = Schedule(),
  setpoint: Temperature? = none,  // Where the next ramp would start.
}
  // A ramp starts from the target before it, so the setpoint doesn't leap as it begins.
  claim every i in 1..@schedule.segments.size {
    @schedule.segments[i].pace is :soak
      or @schedule.segments[i].from == @schedule.segments[i - 1].target
  }
  claim if @schedule.segments.last() is some(last) { @setpoint == last.target }

pub fn Parser.new() -> Parser { Parser {} }

pub fn Parser.add_line(edit self, line: [u8]) {
  text = skipped.strip_comment(line).utf8() else fail Problem.not_utf8
  words = text.words().list()
  match words {
    [] => {}
    ["start", "at", start] => {
      if @setpoint is not none { fail Problem.late_start }
      @setpoint = read_temperature(start)
    }
    ["ramp", "to", target, "at", "full", ..] => {
      from = @setpoint else fail Problem.no_start
      @add(
        Segment.full_ramp(from, read_temperature(target), read_limit(words[5..], :bad_full_ending))
      )
    }
    ["ramp", "to", target, "at", speed, ..] => {
      from = @setpoint else fail Problem.no_start
      (to, rate) = (read_temperature(target), read_rate(speed))
      (band, side, limit) = read_holdback(words[5..])
      @add(Segment.ramp(from, to, rate, band, side, limit))
    }
    ["soak", "at", target, "for", time, ..] => {
      (duration, temperature) = (read_duration(time), read_temperature(target))
      (band, side, limit) = read_holdback(words[5..])
      @add(Segment.soak(temperature, duration, band, side, limit))
    }
    else => fail Problem.bad_segment
  }
}

fn Parser.add(edit self, segment: Segment) {
  proved require segment.pace is :soak or @setpoint == segment.from

  @schedule.add(segment)
  @setpoint = segment.target
}

fn read_temperature(word: Str) -> Temperature {
  units.parse_temperature(word) else fail Problem.bad_temperature
}

fn read_rate(word: Str) -> Rate {
  number = word.strip_suffix("/h") else fail Problem.bad_rate
  degrees = Degrees.read(number) else fail Problem.bad_rate
  Rate.of(degrees) else fail Problem.bad_rate
}

fn read_duration(word: Str) -> Seconds { units.parse_duration(word) else fail Problem.bad_duration }

fn read_holdback(ending: [Str]) -> (Band?, Side, Seconds?) {
  if ending.is_empty() { return (none, :either, none) }
  ["holdback", band, ..] = ending else fail Problem.bad_ending
  (side, rest) = match ending[2..] {
    ["below", ..] => (Side.below, ending[3..])
    ["above", ..] => (Side.above, ending[3..])
    else => (Side.either, ending[2..])
  }

  limit = read_limit(rest, :bad_ending)
  (read_band(band), side, limit)
}

// Any other words are refused with `problem`.
fn read_limit(ending: [Str], problem: Problem) -> Seconds? {
  if ending.is_empty() { return none }
  ["limit", time] = ending else fail problem
  read_duration(time)
}

fn read_band(word: Str) -> Band {
  degrees = Degrees.read(word) else fail Problem.bad_band
  Band.of(degrees) else fail Problem.bad_band
}
