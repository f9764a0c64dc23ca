import ./sample_traces { Parsed, any_log, plain_parse, sample_gap, shortest_gap }
import ./samples { log, trace_of, with_damage }
import ./trace { Trace }

fn parse(text: Str) -> Trace {
  var parser = Parser()
  parser.add_lines(text)
  blocks.to_trace(parser.finish(sample_gap).0, shortest_gap)
}

test "a header, comments, blank lines and spaces are all optional" {
  text = each("0,20.5\n60,-3\n", "# Tuesday\n\ntime,probe 1\n 0 , 20.50\n\n60,-3  # lid open\n")
  expect parse(text).readings == trace_of([(0, 20.5), (60, -3)]).readings
}

expect parse("").end() == 0
expect parse("0,20\n10000000000,20\n").end() == 10_000_000_001
expect parse(each("20.5", "hello", "0 20")) fails :bad_reading
expect parse("0,20\n{each("time", "-1", "1.5", "10000000001", "")},20") fails :bad_time
expect parse("x0,20") fails :bad_time
expect parse("0,{each("", "NaN", "20,21", "1000000.01")}") fails :bad_temperature
expect parse("{each("time", "timing", "Seconds", "")},min temp  # hours\n0,20\n").end() == 1
expect parse("{each("h", "Time (min)", "elapsed_ms", "éHRS")},temp\n0,20") fails :not_seconds
expect parse("5,20") fails :late_first_reading
expect parse("0,20\n5,20\n{each(0, 4, 5)},21") fails :out_of_order

test "a comment after a number needs a space or a tab, and no other comment does" {
  expect parse("0,20\n5,21{each("#", "# lid", "\r#")}{each("\n", "")}") fails :hash_in_number
  expect parse("#1\ntime,probe 1#2\n0,20 #3\n5,#N/A\n6,nan#4\n9,21\t#5\n").readings
    == trace_of([(0, 20), (9, 21)]).readings
}

test "a lost temperature may be in either case, with spaces and a comment" {
  form = each("", "nan", "NaN", "err", "ERR", "open", "oPEn")
  row = each("5,{form}", " 5 ,\t{form} \r", "5,{form}# plug", "5, {form}  # 21")
  expect parse("0,20\n{row}\n6,{form}\n9,21\n").readings == trace_of([(0, 20), (9, 21)]).readings
}

test "a log that ends with lost temperatures lasts until its last row, if that's soon enough" {
  expect parse("0,20\n5,21\n6,\n{5 + sample_gap},nan\n").readings
    == trace_of([(0, 20), (5, 21), (5 + sample_gap, 21)]).readings
  expect parse("0,20\n5,21\n6,\n{6 + sample_gap},nan\n").readings
    == trace_of([(0, 20), (5, 21)]).readings
}

expect parse("0,20\n9999999999,21\n10000000000,\n").temperature_at(10_000_000_000) == 21

test "a word that only looks like a lost temperature is refused" {
  text =
    each("error", "na", "-nan", "n a n", "nan nan", "nan,", ",", "20nan", "-", ".", "inf", "\0")
  expect parse("0,20\n5,{text}\n9,21") fails :bad_temperature
}

expect parse("time,probe\n0,{each("", "nan", "err", "open")}\n5,20") fails :bad_temperature
expect parse("0,20\n{each("5", "nan", "5 nan")}") fails :bad_reading
expect parse("0,20\n{each("", "nan", "1.5", "10000000001")},nan") fails :bad_time
expect parse("0,20\n5,{each("", "nan")}\r9,21") fails :bad_temperature
expect parse("0,20\n5,{each("20", "")}\n{each(0, 4, 5)},{each("21", "nan")}") fails :out_of_order

fn parse_or_refuse(text: [u8]) -> Parsed {
  var parser = Parser()
  parser.add_lines(text) catch problem { return :bad_line(parser.lines, problem) }
  (packed, tail) = parser.finish(sample_gap)
  :readings(blocks.to_trace(packed, shortest_gap).readings, tail)
}

test "a last row with no newline is left out, whether or not its temperature is lost" {
  row = each("9,21", "9,21 # lid", "9,21\r", "9,", "9,nan")
  expect parse_or_refuse("0,20\n\n{row}")
    == :readings(trace_of([(0, 20)]).readings, Tail { cut_line: 3, outage: none })
  expect parse_or_refuse("{each("", "\u{feff}")}0,20")
    == :readings([], Tail { cut_line: 1, outage: none })
}

test "a last line that isn't a row needs no newline" {
  text = each("0,20\n# done", "0,20\n ", "0,20\n\r", "time,probe", "\u{feff}")
  expect parse_or_refuse(text) == parse_or_refuse("{text}\n")
}

// This goes by the text alone, since the plain parser could share a mistake.
test "a temperature is read from all of its word, and never from a part" (
  temperature: units.Temperature,
  position: u8,
  is_inserted: Bool,
) {
  word = "{temperature}".into_bytes()
  at = Int(position) % (word.size + 1)
  for stray in u8('!')..='~' {
    damaged = concat([word[..at], [stray], word[min(at + Int(not is_inserted), word.size)..]])
    if parse_or_refuse(concat(["0,20\n5,", damaged, "\n"])) is :readings(readings, _) {
      // A comment in place of the temperature leaves it lost.
      whole = if damaged[0] == '#' { 20 } else { units.parse_temperature(damaged.utf8_lossy()) }
      expect readings.last()?.temperature == whole
    }
  }
}

test "a long log is read as the plain parser reads it" (seed: u32) {
  text = any_log(seed, if seed % 8 == 0 { 1200 } else { 200 })
  expect parse_or_refuse(text) == plain_parse(text)
}

test "a log with a wrong byte anywhere in a line is read as the plain parser reads it" {
  (first, ending) = each((100, "\n"), (1_234_500, "\r\n"), (1_234_567_800, "\n"))
  forms = each(["482.53", "481.07"], ["482.53", "99.5", "1222.25", "7", "0.5", "12345", ".25"])
  lines = List.filled_by(60, i => "{first + i},{forms[i % forms.size]}{ending}")
  var text = concat(["0,20\n", lines.join("")])
  at = 5 + lines[..43].sum(line => line.size) + each(0..lines[43].size + lines[44].size)
  text[at] = each(u8('0'), '9', '/', ':', '.', ',', '-', ' ', '#', '\n', 0xb5)
  expect parse_or_refuse(text) == plain_parse(text)
}

test "a lost temperature anywhere among scanned lines is read as the plain parser reads it" {
  ending = each("\n", "\r\n")
  forms = each(["482.53"], ["482", "481"], ["482.53", "99.5", "7"])
  var lines = List.filled_by(100, i => "{100 + i},{forms[i % forms.size]}{ending}")

  // Its time may be that of the row before it, or the row after.
  at = each(0, 1, 40, 41, 42, 43, 44, 99)
  lines[at] = "{100 + at + each(-1, 0, 1)},{each("", "nan", "open", "nap")}{ending}"
  text = concat(["0,20\n", lines.join("")])
  expect parse_or_refuse(text) == plain_parse(text)
}

test "a damaged trace is read or refused" (position: u16, new_byte: u8?) {
  var parser = Parser()
  input = with_damage(log, position, new_byte)
  for line in input.split('\n') {
    parser.add_lines(concat([line, "\n"])) catch Problem(_) { return }
  }
}
