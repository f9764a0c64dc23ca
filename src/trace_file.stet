// Reads a trace. It may have a header, blank lines and comments.
//
//     seconds,temperature
//     0,20.5
//     30,nan
//     60,22.25
//
// A row whose temperature is lost adds no reading. The one before it already stands until the next,
// and repeating it would hide a dropout.
//
// A last row with no newline may have been cut anywhere, as 780 may to 78. Such a cut row is
// checked like any other, and then left out.
import ./blocks { Block, Packer, Readings }
import ./dropout { MaxGap }
import ./logged { Entry }
import ./problem { Problem }
import ./ragged_lines
import ./skipped
import ./uniform_lines
import ./units { Seconds, Temperature }

pub type Parser {
  pub readonly lines: Size = 0,  // After a failure, this is the number of the bad line.
  packer: Packer = Packer(),
  lost_at: Seconds? = none,  // The time of the latest row whose temperature was lost.
  cut_line: Size? = none,
  is_first_row: Bool = true,

  // This is false for a Piece, which may be from anywhere in a file. So its first reading needn't
  // be at second 0, and it can't begin with a byte-order mark.
  is_whole_file: Bool = true,
}

// What the end of a file had, besides readings.
pub data Tail {
  cut_line: Size?,  // The number of a last row that was left out, since it had no newline.
  outage: Outage?,
}

// Rows at the end of a file that have all lost their temperatures. Both of these are times.
pub data Outage { last_good: Size, last_row: Seconds }

// A blank line may have a comment.
type Line = blank | header | row(Row)

// `temperature` is none if it was lost.
data Row { time: Seconds, temperature: Temperature? }

pub fn Parser.new() -> Parser { Parser {} }

const byte_order_mark: [u8; 3] = [0xef, 0xbb, 0xbf]

// Takes whole lines. Only the file's last line may lack its newline.
pub fn Parser.add_lines(edit self, text: [u8]) {
  var at: Size = 0
  if @is_whole_file and @lines == 0 and text.starts_with(byte_order_mark) { at = 3 }

  // Each time that scanning fails in a row, twice as many lines are read without trying it.
  var unscanned = 1, scanners = Scanners {}
  while at < text.size {
    if @add_scanned(text, at, edit scanners) is some(size) {
      at += size
      unscanned = 1
      continue
    }

    for _ in 0..unscanned {
      (line, rest) = text[at..].cut('\n')
      if rest is none { return @check_cut_line(line) }
      @add_line(line)
      at += line.size + 1
      if at >= text.size { return }
    }

    unscanned = min(2 * unscanned, blocks.capacity)
  }
}

type Scanners {
  uniform: uniform_lines.Scanner = uniform_lines.Scanner(),
  ragged: ragged_lines.Scanner = ragged_lines.Scanner(),
  readings: Readings = Readings {},
}

// Fewer than this aren't worth a block of their own.
const min_scanned_lines = 32

// Adds a block of lines from `start` and returns their size, or else does nothing. It
// leaves anything unusual to `read_line`, which alone says what's wrong with a line.
fn Parser.add_scanned(edit self, text: [u8], start: Size, edit scanners: Scanners) -> Size? {
  edit readings = scanners.readings
  var size = scanners.uniform.read(text[start..], edit readings)
  if readings.count < min_scanned_lines { size = scanners.ragged.read(text, start, edit readings) }
  if readings.count < min_scanned_lines { return none }
  block = try Block.pack(readings)
  if not @can_add(block.began) { return none }
  @packer.add_block(block)
  @lines += readings.count
  @is_first_row = false
  size
}

inline fn Parser.add_line(edit self, line: [u8]) {
  @lines += 1
  match @read_line(line) {
    :blank => return
    :header => {}
    :row(row) => @add_row(row)
  }

  @is_first_row = false
}

// Takes a last line that has no newline.
fn Parser.check_cut_line(edit self, line: [u8]) {
  // It adds no reading, and doesn't carry the last one any further.
  claim @packer.log() == (old @packer).log() and @lost_at == old @lost_at

  @lines += 1
  if @read_line(line) is :row(_) { @cut_line = @lines }
}

inline fn Parser.add_row(edit self, row: Row) {
  proved require row.temperature is not none or @may_lose(row.time)

  // A row whose temperature is lost adds no reading.
  claim if row.temperature is none {
    @packer.log() == (old @packer).log()
      and @packer.latest == old @packer.latest
      and @packer.ended == old @packer.ended
      and @lost_at == row.time
  }

  if row.temperature is some(good) { @packer.add(row.time, good) } else { @lost_at = row.time }
}

// Says what the next line is, or fails if it's damaged.
inline fn Parser.read_line(self, line: [u8]) -> Line {
  content = skipped.strip_comment(line)
  text = content.trim()
  if text.is_empty() { return :blank }
  if @is_first_row and is_header(text) {
    skipped.pass_over(text)
    if names_another_unit(text.cut(',').0) { fail Problem.not_seconds }
    return :header
  }

  row = read_row(text)
  @check_place(row)

  // The `#` may be part of the number, as in 1.#QNAN.
  touches_comment = content.size < line.size and content.last() is not some(' ' | '\t')
  if touches_comment and row.temperature is not none { fail Problem.hash_in_number }
  :row(row)
}

inline fn read_row(text: [u8]) -> Row {
  (first, some(second)) = text.cut(',') else fail Problem.bad_reading
  number = first.trim().parse_digits(10) else fail Problem.bad_time
  time = Seconds.of(number) else fail Problem.bad_time
  word = second.trim().utf8() else fail Problem.not_utf8
  Row { time, temperature: read_temperature(word) }
}

// Returns none if the temperature is lost.
inline fn read_temperature(word: Str) -> Temperature? {
  // What isn't a number has to be one of the lost forms.
  claim if succeeds { result == units.parse_temperature(word) }
  claim succeeds == (units.parse_temperature(word) is not none or is_lost(word))

  if units.parse_temperature(word) is some(temperature) { return temperature }
  if not is_lost(word) { fail Problem.bad_temperature }
  none
}

// A lost temperature has to come after a good one, and after every other row.
spec fn Parser.may_lose(self, time: Int) -> Bool {
  0 < @packer.ended <= time and (@lost_at else -1) < time
}

// Fails if the row can't come next.
inline fn Parser.check_place(self, row: Row) {
  claim if row.temperature is none { succeeds == @may_lose(row.time) }

  if row.temperature is none and @packer.latest is none { fail Problem.bad_temperature }
  if not @can_add(row.time) {
    fail if @packer.ended == 0 { Problem.late_first_reading } else { Problem.out_of_order }
  }
}

const lost_forms: List<Text> = ["", "nan", "err", "open"]

fn is_lost(temperature: Str) -> Bool {
  lost_forms.any(form => temperature.equals_no_case_ascii(form))
}

// A trace starts at second 0, and goes forward.
inline fn Parser.can_add(self, time: Seconds) -> Bool {
  if @lost_at is some(lost) and time <= lost { return false }
  if @is_whole_file and @packer.ended == 0 { time == 0 } else { time >= @packer.ended }
}

// Returns the blocks that have been filled since the last call.
pub fn Parser.take_blocks(edit self) -> List<Block> { @packer.take_blocks() }

// The lost temperatures since the last good one, if there are any.
fn Parser.outage(self) -> Outage? {
  last_row = try @lost_at
  last_good = try Size.of(@packer.ended - 1)
  if last_row > last_good { Outage { last_good, last_row } } else { none }
}

// Returns the rest of the blocks, and how the file ended. After an outage, the last good
// temperature is repeated for the last row, unless that's too long after it to be trusted.
pub fn Parser.finish(take self, max_gap: MaxGap) -> (List<Block>, Tail) {
  spec before = old @packer
  spec last_good_at = before.ended - 1
  claim if old @lost_at is some(lost)
      and before.latest is some(last)
      and 0 < lost - last_good_at <= max_gap {
    blocks.log_of(result.0) == before.log() + [Entry { time: lost, hundredths: last.units }]
  } else {
    blocks.log_of(result.0) == before.log()
  }

  // It makes up no temperature, and trusts none for too long.
  claim every entry in blocks.log_of(result.0)[before.log().size..] {
    entry.hundredths == before.latest?.units and entry.time - last_good_at <= max_gap
  }

  tail = Tail { cut_line: @cut_line, outage: @outage() }
  if tail.outage is some(lost)
      and lost.last_row - lost.last_good <= max_gap
      and @packer.latest is some(good) {
    @packer.add(lost.last_row, good)
  }

  (@packer.finish(), tail)
}

// Some lines from anywhere in a file, which were parsed without knowing what came before.
pub type Piece { lines: Size, lost_at: Seconds?, blocks: List<Block> }

// Returns none if there's a header, a bad line or a cut row, or if the first row's temperature is
// lost.
pub fn parse_piece(text: [u8]) -> Piece? {
  var parser = Parser { is_first_row: false, is_whole_file: false }
  parser.add_lines(text) catch Problem(_) { return none }
  if parser.cut_line is not none { return none }
  Piece { lines: parser.lines, lost_at: parser.lost_at, blocks: parser.packer.finish() }
}

// Does what `add_lines` would with the piece's text, or else does nothing and returns false.
pub fn Parser.add_piece(edit self, take piece: Piece) -> Bool {
  if piece.blocks.first() is some(first) {
    if not @can_add(first.began) { return false }
    @is_first_row = false
  }

  @lines += piece.lines
  @lost_at = piece.lost_at else @lost_at
  for block in take piece.blocks { @packer.add_block(block) }
  true
}

// A header has no digit in its first column, so a mistyped reading isn't skipped as one.
fn is_header(row: [u8]) -> Bool {
  (first, rest) = row.cut(',')
  rest is not none and not first.any(byte => byte.is_digit())
}

const other_units: List<Text> = [
  "ms", "msec", "millis", "milliseconds",
  "min", "mins", "minute", "minutes",
  "h", "hr", "hrs", "hour", "hours",
]

fn names_another_unit(heading: [u8]) -> Bool {
  words = heading.split_where(byte => not byte.is_letter())
  words.any(word => other_units.any(unit => word.equals_no_case_ascii(unit)))
}
