// Reads a firing schedule, a line at a time:
//
//     start at 20
//     ramp to 600 at 100/h            # a comment
//     soak at 600 for 1h30m holdback 10 below
import ./problem { Problem }
import ./schedule { Schedule }
import ./segment { Segment, Side }
import ./skipped
import ./units { Band, Degrees, Rate, Temperature }

pub type Parser {
  pub readonly schedule: Schedule = Schedule(),
  setpoint: Temperature? = none,  // Where the next ramp would start.
}
  // A ramp starts from the target before it, so the setpoint doesn't leap as it begins.
  claim every i in 1..@schedule.segments.size {
    @schedule.segments[i].rate is none
      or @schedule.segments[i].from == @schedule.segments[i - 1].target
  }
  claim if @schedule.segments.last() is some(last) { @setpoint == last.target }

pub fn Parser.new() -> Parser { Parser {} }

pub fn Parser.add_line(edit self, line: [u8]) {
  text = skipped.strip_comment(line).utf8() else fail Problem.not_utf8
  words = text.words().list()
  match words {
    [] => {}
    ["start", "at", start] => {
      if @setpoint is not none { fail Problem.late_start }
      @setpoint = read_temperature(start)
    }
    ["ramp", "to", target, "at", speed, ..] => {
      from = @setpoint else fail Problem.no_start
      (to, rate) = (read_temperature(target), read_rate(speed))
      (band, side) = read_holdback(words[5..])
      @add(Segment.ramp(from, to, rate, band, side))
    }
    ["soak", "at", target, "for", time, ..] => {
      duration = units.parse_duration(time) else fail Problem.bad_duration
      temperature = read_temperature(target)
      (band, side) = read_holdback(words[5..])
      @add(Segment.soak(temperature, duration, band, side))
    }
    else => fail Problem.bad_segment
  }
}

fn Parser.add(edit self, segment: Segment) {
  proved require segment.rate is none or @setpoint == segment.from

  @schedule.add(segment)
  @setpoint = segment.target
}

fn read_temperature(word: Str) -> Temperature {
  units.parse_temperature(word) else fail Problem.bad_temperature
}

fn read_rate(word: Str) -> Rate {
  number = word.strip_suffix("/h") else fail Problem.bad_rate
  degrees = Degrees.read(number) else fail Problem.bad_rate
  Rate.of(degrees) else fail Problem.bad_rate
}

fn read_holdback(ending: [Str]) -> (Band?, Side) {
  match ending {
    [] => (none, :either)
    ["holdback", band] => (read_band(band), :either)
    ["holdback", band, "below"] => (read_band(band), :below)
    ["holdback", band, "above"] => (read_band(band), :above)
    else => fail Problem.bad_ending
  }
}

fn read_band(word: Str) -> Band {
  degrees = Degrees.read(word) else fail Problem.bad_band
  Band.of(degrees) else fail Problem.bad_band
}
