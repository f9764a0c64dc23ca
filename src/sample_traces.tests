// The plain trace parser, and generated files to compare the fast one with it on.
import random
import ./problem { Problem }
import ./trace { Reading, Trace }
import ./trace_file { Outage, Tail }
import ./units { Degrees, Seconds, Temperature }

pub type Parsed = readings(List<Reading>, Tail) | bad_line(Int, Problem)

// With this, a Trace keeps even the readings that repeat, whose times say where the dropouts are.
pub const shortest_gap = 1

// The --max-gap that the parsers are given. Generated logs end on both sides of it.
pub const sample_gap = 60

pub fn plain_parse(text: [u8]) -> Parsed {
  var trace = Trace(shortest_gap), is_first_row = true, times = List<Seconds>()
  var cut_line: Size? = none
  whole_lines = text.count(byte => byte == '\n')
  for index, line in (text.strip_prefix([0xef, 0xbb, 0xbf]) else text).lines() {
    (content, comment) = line.cut('#')
    if hides_a_line(comment else "") { return :bad_line(index + 1, :hidden_line) }
    row = content.trim()
    if row.is_empty() { continue }
    (first, rest) = row.cut(',')
    is_header = rest is not none and not first.any(byte => byte.is_digit())
    if replace(edit is_first_row, false) and is_header {
      if hides_a_line(row) { return :bad_line(index + 1, :hidden_line) }
      if is_in_another_unit(first) { return :bad_line(index + 1, :not_seconds) }
      continue
    }

    (time, temperature) = read_row(times, row) catch problem {
      return :bad_line(index + 1, problem)
    }

    is_spaced = comment is none or content.ends_with(" ") or content.ends_with("\t")
    if temperature is not none and not is_spaced { return :bad_line(index + 1, :hash_in_number) }
    if index == whole_lines {
      cut_line = index + 1
      break
    }

    times.push(time)
    if temperature is some(good) { trace.add(time, good) }
  }

  var outage: Outage? = none
  if trace.readings.last() is some(good) and times.last() is some(last) and last > good.time {
    outage = Outage { last_good: good.time, last_row: last }
    if last - good.time <= sample_gap { trace.add(last, good.temperature) }
  }

  :readings(trace.readings, Tail { cut_line, outage })
}

fn hides_a_line(text: [u8]) -> Bool {
  text.cut('\r').1 is some(after) and after.any(byte => not byte.is_space())
}

fn is_in_another_unit(heading: [u8]) -> Bool {
  spaced = heading.lower_ascii().map(byte => if byte is 'a'..='z' { byte } else { ' ' })
  "ms msec millis milliseconds min mins minute minutes h hr hrs hour hours".words()
    .any(unit => concat([" ", spaced, " "]).contains(" {unit} "))
}

// `times` has the time of every row before it, with a temperature or without.
fn read_row(times: [Seconds], row: [u8]) -> (Seconds, Temperature?) {
  (first, some(second)) = row.cut(',') else fail Problem.bad_reading
  number = first.trim().parse_digits(10) else fail Problem.bad_time
  time = Seconds.of(number) else fail Problem.bad_time
  text = second.trim().utf8() else fail Problem.not_utf8
  if times.last() is some(before) and time <= before and is_lost(text) { fail Problem.out_of_order }
  if not times.is_empty() and is_lost(text) { return (time, none) }
  temperature = units.parse_temperature(text) else fail Problem.bad_temperature
  if times.is_empty() and time != 0 { fail Problem.late_first_reading }
  if times.last() is some(before) and time <= before { fail Problem.out_of_order }
  (time, temperature)
}

fn is_lost(text: Str) -> Bool { text.lower_ascii() is "" | "nan" | "err" | "open" }

fn pick<T: Copy>(edit rng: random.Rng, choices: [T]) -> T { choices[rng.below(choices.size)] }

const odd_lines: List<Text> = [
  "",
  "# a comment",
  "# a comment\r5,20",
  "time,probe",
  "Time (min),probe",
  "0,20",
  "\u{feff}",
  "#".repeat(300),
  " ",
  ",",
  "7",
]

const lost_samples: List<Text> = ["", " ", "nan", "NaN", "err", "ERR", "open", " Open "]

// A log as some logger would write it. Its numbers are near where they gain a digit, and about half
// of the logs have something odd, which is usually a mistake. Half lose temperatures now and then.
pub fn any_log(seed: Int, max_lines: Size) -> List<u8> {
  var rng = random.new(seed), lines = List<Text>()
  ending = pick(edit rng, ["\n", "\n", "\n", "\r\n", "\r\n", "  # 1\n"])
  comma = pick(edit rng, [",", ",", ",", ",", ", "])
  step = pick(edit rng, [1, 1, 60, 1_000_003])
  jitter = pick(edit rng, [1, 1, 3])
  style = rng.below(6)
  middle =
    pick(edit rng, [0, 500, 2000, 10_000, 48_200, 100_000, 123_400, -4000, 1_200_000, 99_999_900])
  var time = max(10.pow(rng.below(11)) - rng.below(2 * max_lines) * step, 1)
  if rng.below(2) == 0 { lines.push("seconds,temperature") }
  lines.push("0,20")
  loses_one_in = pick(edit rng, [0, 0, 0, 2, 20, 100])
  for _ in 0..rng.below(max_lines) {
    hundredths = middle - 100 + rng.below(201)
    full = "{Degrees.units(hundredths)}"
    measured = match style {
      0 => full[..full.size - 1]
      1 => full[..full.size - 3]
      2 | 3 => full.without_trailing_zeros()
      else => full
    }

    is_good = loses_one_in == 0 or rng.below(loses_one_in) > 0
    lines.push("{time}{comma}{if is_good { measured } else { pick(edit rng, lost_samples) }}")
    time += step + rng.below(jitter)
  }

  oddity = rng.below(8)
  at = rng.below(lines.size)
  if oddity == 0 { lines.insert(at, pick(edit rng, odd_lines)) }
  if oddity == 1 { lines.insert(at, copy lines[at]) }
  var text =
    concat([pick(edit rng, ["", "", "\u{feff}"]), lines.join(ending), pick(edit rng, ["", ending])])
  if oddity == 2 {
    text[rng.below(text.size)] = pick(edit rng, "09/:.,-+e# \r\n".bytes)
  }

  if oddity == 3 { text[rng.below(text.size)] ^= 1 << rng.below(8) }
  if oddity == 4 { _ = text.remove(rng.below(text.size)) }
  text
}
