// Reads a run of trace lines that differ only in their digits, as most of a log's do. One vector
// load checks a few lines against the first, and one shuffle lines up their digits.
import masks
import ./blocks { Readings, capacity }

const load_bytes = 64

// A line's digits are lined up as eight for its time, and then eight for its hundredths.
const slots = 16

// Two lines have to fit in a load.
type Stride = Int where 4 <= it <= load_bytes / 2

// Where the parts of a line are, as in "1234567,-482.53\r\n".
data Form { time: Field, is_negative: Bool, whole: Field, decimals: Field, stride: Stride }
data Field { start: Size, end: Size }

fn Field.size(self) -> Int { @end - @start }

const digits = ascii_set("0123456789")

fn digits_at(text: [u8], start: Size) -> Field { Field { start, end: text.skip(start, digits) } }

// Any line of a form that this returns is a reading, with its numbers in range.
fn form_of_first_line(text: [u8]) -> Form? {
  line = text.first_items(load_bytes / 2)
  time = digits_at(line, 0)
  if not 1 <= time.size() <= 10 or line.get(time.end) != ',' { return none }
  sign_at = line.skip(time.end + 1, " ")
  is_negative = line.get(sign_at) == '-'
  whole = digits_at(line, sign_at + Int(is_negative))
  decimals = digits_at(line, whole.end + Int(line.get(whole.end) == '.'))
  if not 1 <= whole.size() <= 6 or decimals.size() > 2 { return none }
  newline_at = decimals.end + Int(line.get(decimals.end) == '\r')
  if line.get(newline_at) != '\n' { return none }
  Form { time, is_negative, whole, decimals, stride: newline_at + 1 }
}

type Pattern {
  stride: Stride,
  lines_per_load: Int where 2 <= it <= 4,
  is_negative: Bool,

  // A time's digits before its last eight have to be the same in every line, and are worth this.
  base: Size,

  // After an exclusive or with `expected`, no byte may be above its limit.
  expected: [u8; load_bytes] = [0; load_bytes],
  limits: [u8; load_bytes] = [255; load_bytes],

  // The byte for each slot. One with no digit takes a newline, which has become a zero.
  order: [u8; load_bytes],
}

fn pattern_of_first_line(text: [u8]) -> Pattern? {
  form = try form_of_first_line(text)
  time = Field { start: max(form.time.end - 8, 0), end: form.time.end }
  var pattern = Pattern {
    stride: form.stride,
    lines_per_load: min(load_bytes / form.stride, 4),
    is_negative: form.is_negative,
    base: (text[..time.start].parse_digits(10) else 0) * 100_000_000,
    order: [u8(form.stride - 1); load_bytes],
  }

  places = [(time, 8 - time.size()), (form.whole, 14 - form.whole.size()), (form.decimals, 14)]
  for line in 0..pattern.lines_per_load {
    at = line * form.stride
    pattern.expected[at..at + form.stride].copy_from(text[..form.stride])
    pattern.limits[at..at + form.stride].fill(0)
    for (field, first_slot) in places {
      for i in 0..field.size() {
        pattern.expected[at + field.start + i] = '0'
        pattern.limits[at + field.start + i] = 9
        pattern.order[line * slots + first_slot + i] = u8(at + field.start + i)
      }
    }
  }

  pattern
}

pub type Scanner {
  pattern: Pattern? = none,
  lined_up: [u8; (capacity + 4) * slots] = [0; (capacity + 4) * slots],
}

pub fn Scanner.new() -> Scanner { Scanner {} }

// Reads lines from the start of `text` while they're like the first, and returns their size in
// bytes. It leaves the last few, and doesn't check that the times rise.
pub fn Scanner.read(edit self, text: [u8], edit readings: Readings) -> Size {
  readings.count = 0
  if @pattern is some(pattern) { readings.count = line_up(text, pattern, edit @lined_up) }
  if readings.count == 0 {
    @pattern = pattern_of_first_line(text)
    if @pattern is some(pattern) { readings.count = line_up(text, pattern, edit @lined_up) }
  }

  pattern = @pattern else return 0
  readings.base = pattern.base
  add_up(@lined_up, edit readings)
  if pattern.is_negative {
    for edit hundredths in readings.hundredths[..readings.count] { hundredths = -hundredths }
  }

  readings.count * pattern.stride
}

// Returns the number of lines.
simd fn line_up(
  text: [u8],
  pattern: Pattern,
  edit lined_up: [u8; (capacity + 4) * slots],
) -> blocks.Count {
  var expected = [u8(0); load_bytes], limits = [u8(0); load_bytes], order = [u8(0); load_bytes]
  for k in 0..load_bytes { expected[k] = pattern.expected[k] }
  for k in 0..load_bytes { limits[k] = pattern.limits[k] }
  for k in 0..load_bytes { order[k] = pattern.order[k] % load_bytes }
  lines = pattern.lines_per_load
  step = lines * pattern.stride
  var at: Size = 0, count: Size = 0
  while count < capacity and at + load_bytes <= text.size {
    var row = [u8(0); load_bytes], shuffled = [u8(0); load_bytes]
    for k in 0..load_bytes { row[k] = text[at + k] ^ expected[k] }
    if masks.bitmask_x64(k => row[k] > limits[k]) != 0 { break }
    for k in 0..load_bytes { shuffled[k] = row[Int(order[k] % load_bytes)] }
    for k in 0..load_bytes { lined_up[count * slots + k] = shuffled[k] }
    at += step
    count += lines
  }

  min(count, capacity)
}

const lanes = 16

// Joins digits into pairs, those into fours and those into eights, which are a few vector
// instructions each. Goes on to the end of a row of lanes, past `count`.
simd fn add_up(lined_up: [u8; (capacity + 4) * slots], edit readings: Readings) {
  for row in 0..readings.count.ceil_div(lanes) {
    var quads = [i16(0); 4 * lanes]
    for part in 0..4 {
      at = (row * lanes + part * 4) * slots
      var pairs = [i16(0); 32], four = [i32(0); 16]
      for k in 0..32 {
        pairs[k] = i16(lined_up[at + 2 * k]) * 10 + i16(lined_up[at + 2 * k + 1])
      }

      for k in 0..16 { four[k] = i32(pairs[2 * k]) * 100 + i32(pairs[2 * k + 1]) }
      for k in 0..16 { quads[part * 16 + k] = i16.wrap(four[k]) }
    }

    var numbers = [i32(0); 32]
    for k in 0..32 {
      numbers[k] = i32(quads[2 * k]) * 10_000 + i32(quads[2 * k + 1])
    }

    for k in 0..lanes { readings.offsets[row * lanes + k] = numbers[2 * k] }
    for k in 0..lanes { readings.hundredths[row * lanes + k] = numbers[2 * k + 1] }
  }
}
