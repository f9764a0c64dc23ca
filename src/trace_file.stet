// Reads and writes a trace, a line at a time. It may have a header, blank lines and comments.
//
//     seconds,temperature
//     0,20.5
//     60,22.25
import ./problem { Problem }
import ./trace { Trace }
import ./units { Seconds, Temperature }

pub type Parser { pub readonly trace: Trace = Trace(), is_first_row: Bool = true }

pub fn Parser.new() -> Parser { Parser {} }

pub fn Parser.add_line(edit self, line: [u8]) {
  row = line.cut('#').0.trim()
  if row.is_empty() { return }
  if replace(edit @is_first_row, false) and is_header(row) { return }

  (first, some(second)) = row.cut(',') else fail Problem.bad_reading
  number = first.trim().parse_digits(10) else fail Problem.bad_time
  time = Seconds.of(number) else fail Problem.bad_time
  text = second.trim().utf8() else fail Problem.not_utf8
  temperature = units.parse_temperature(text) else fail Problem.bad_temperature
  if not @trace.can_add(time) {
    fail if @trace.readings.is_empty() { Problem.late_first_reading } else { Problem.out_of_order }
  }

  @trace.add(time, temperature)
}

// A header has no digit in its first column, so a mistyped reading isn't skipped as one.
fn is_header(row: [u8]) -> Bool {
  (first, rest) = row.cut(',')
  rest is not none and not first.any(byte => byte.is_digit())
}

pub const header = "seconds,temperature\n"

pub fn write_row(edit out: List<u8>, time: Seconds, temperature: Temperature) {
  out.extend_number(time, 10)
  out.push(',')
  units.write_temperature(edit out, temperature)
  out.push('\n')
}
