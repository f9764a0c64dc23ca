// The numbers that a firing is made of. Their ranges are far beyond any kiln's, and are only there
// to keep the arithmetic exact in 64 bits.

pub const seconds_per_hour = 3600
pub const max_seconds = 10_000_000_000
pub const longest_tick = 24 * seconds_per_hour

// Celsius or Fahrenheit, as long as the schedule and the trace agree.
pub type Degrees = Decimal(2)
pub type Temperature = Degrees where -1_000_000 <= it <= 1_000_000

// Degrees per hour.
pub type Rate = Degrees where 0 < it <= 1_000_000

// How far the kiln may be from the setpoint, on either side.
pub type Band = Degrees where 0 <= it <= 1_000_000

pub type Seconds = Int where 0 <= it <= max_seconds

// The seconds from one tick to the next.
pub type TickLength = Int where 1 <= it <= longest_tick

// How many ticks begin in this many seconds. Dividing is slow, and the usual cases don't need it.
pub inline fn ticks_in(seconds: Size, tick: TickLength) -> Size {
  require seconds > 0
  claim (result - 1) * tick < seconds <= result * tick

  if tick == 1 { seconds } else if seconds <= tick { 1 } else { seconds.ceil_div(tick) }
}

pub proof fn ticks_later(time: Int, ticks: Int, tick: TickLength) {
  require time % tick == 0
  claim (time + ticks * tick) % tick == 0
}

pub proof fn whole_ticks(from: Int, until: Int, ticks: Int, tick: TickLength) {
  require from % tick == 0 and until % tick == 0
  require (ticks - 1) * tick < until - from <= ticks * tick
  claim until == from + ticks * tick
}

pub fn parse_temperature(text: Str) -> Temperature? { Temperature.of(try Degrees.read(text)) }

// What "{temperature}" gives, for this many hundredths.
pub spec fn temperature_text(hundredths: Int) -> [u8] {
  opaque
  fixed_point_text(hundredths, 2)
}

pub proof fn two_places(hundredths: Int) {
  spec size = hundredths.abs()
  claim temperature_text(hundredths)
    == (if hundredths < 0 { "-" } else { "" })
      + signed_decimal(size / 100)
      + ['.', u8('0' + size / 10 % 10), u8('0' + size % 10)]
}

// Appends what "{temperature}" would, without making a Text for each of millions of ticks.
pub fn write_temperature(edit out: List<u8>, temperature: Temperature) {
  claim out == old out + temperature_text(temperature.units)

  if temperature < 0 { out.push('-') }
  hundredths = temperature.units.abs()
  out.extend_number(hundredths / 100, 10)
  out.extend(['.', '0' + u8(hundredths / 10 % 10), '0' + u8(hundredths % 10)])
}

test "a temperature is written as std writes it" (temperature: Temperature) {
  var out = List<u8>()
  write_temperature(edit out, temperature)
  expect out == "{temperature}".bytes
}

const duration_units: [(u8, Int); 3] = [('h', seconds_per_hour), ('m', 60), ('s', 1)]

// Reads a time such as 1h30m or 45s. A bare number isn't one, since it could be in any unit.
pub fn parse_duration(text: Str) -> Seconds? {
  if text.is_empty() { return none }
  var rest = text.bytes, seconds = 0
  for (letter, unit) in duration_units {
    (digits, some(after)) = rest.cut(letter) else continue
    seconds += (try Seconds.of(try digits.parse_digits(10))) * unit
    rest = after
  }

  if rest.is_empty() { Seconds.of(seconds) } else { none }
}

expect parse_duration("1h30m5s") == 5405
expect parse_duration("90m") == 5400
expect parse_duration("0s") == 0
expect parse_duration("10000000000s") == max_seconds
expect parse_duration(each("", "30", "h", "1h30", "5m1h", "1.5h", "-1s", "10000000001s")) is none
expect parse_duration("9223372036854775807h") is none

// Writes a time as a schedule does.
pub fn duration_text(seconds: Size) -> Text {
  if seconds == 0 { return "0s" }
  var text = "", rest = seconds
  for (letter, unit) in duration_units {
    if rest >= unit { text.add("{rest / unit}{Char(letter)}") }
    rest %= unit
  }

  text
}

expect duration_text(3605) == "1h5s"

test "a written time reads back" (seconds: Seconds) {
  expect parse_duration(duration_text(seconds)) == seconds
}

// Writes hours, minutes and seconds, as a kiln's controller shows them.
pub fn time_text(seconds: Size) -> Text {
  "{seconds / seconds_per_hour}:{(seconds / 60 % 60).zero_pad(2)}:{(seconds % 60).zero_pad(2)}"
}

expect time_text(0) == "0:00:00"
expect time_text(100 * 3600 + 65) == "100:01:05"
