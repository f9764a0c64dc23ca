// Reads a trace. It may have a header, blank lines and comments.
//
//     seconds,temperature
//     0,20.5
//     30,nan
//     60,22.25
//
// A row whose temperature is lost adds no reading. The one before it already stands until the next,
// and repeating it would hide a dropout.
import ./blocks { Block, Packer, Readings }
import ./dropout { MaxGap }
import ./logged { Entry }
import ./problem { Problem }
import ./ragged_lines
import ./skipped
import ./uniform_lines
import ./units { Seconds }

pub type Parser {
  pub readonly lines: Size = 0,  // After a failure, this is the number of the bad line.
  packer: Packer = Packer(),
  lost_at: Seconds? = none,  // The time of the latest row whose temperature was lost.
  cut_line: Size? = none,
  is_first_row: Bool = true,
  is_whole_file: Bool = true,
}

// What the end of a file had, besides readings.
pub data Tail {
  cut_line: Size?,  // The number of a last row that was left out, since it had no newline.
  outage: Outage?,
}

// Rows at the end of a file that have all lost their temperatures. Both of these are times.
pub data Outage { last_good: Size, last_row: Size }

pub fn Parser.new() -> Parser { Parser {} }

const byte_order_mark: [u8; 3] = [0xef, 0xbb, 0xbf]

// Takes whole lines. Only the file's last line may lack its newline.
pub fn Parser.add_lines(edit self, text: [u8]) {
  var at: Size = 0
  if @is_whole_file and @lines == 0 and text.starts_with(byte_order_mark) { at = 3 }

  // Each time that scanning fails in a row, twice as many lines are read without trying it.
  var unscanned = 1, scanners = Scanners {}
  while at < text.size {
    if @add_scanned(text, at, edit scanners) is some(size) {
      at += size
      unscanned = 1
      continue
    }

    for _ in 0..unscanned {
      (line, rest) = text[at..].cut('\n')
      if rest is none { return @check_cut_line(line) }
      @add_line(line)
      at += line.size + 1
      if at >= text.size { return }
    }

    unscanned = min(2 * unscanned, blocks.capacity)
  }
}

type Scanners {
  uniform: uniform_lines.Scanner = uniform_lines.Scanner(),
  ragged: ragged_lines.Scanner = ragged_lines.Scanner(),
  readings: Readings = Readings {},
}

// Fewer than this aren't worth a block of their own.
const min_scanned_lines = 32

// Adds a block of lines from `start` and returns their size, or else does nothing. It
// leaves anything unusual to `add_line`, which alone says what's wrong with a line.
fn Parser.add_scanned(edit self, text: [u8], start: Size, edit scanners: Scanners) -> Size? {
  edit readings = scanners.readings
  var size = scanners.uniform.read(text[start..], edit readings)
  if readings.count < min_scanned_lines { size = scanners.ragged.read(text, start, edit readings) }
  if readings.count < min_scanned_lines { return none }
  block = try Block.pack(readings)
  if not @can_add(block.began) { return none }
  @packer.add_block(block)
  @lines += readings.count
  @is_first_row = false
  size
}

inline fn Parser.add_line(edit self, line: [u8]) {
  @lines += 1
  content = skipped.strip_comment(line)
  row = content.trim()
  if row.is_empty() { return }
  if replace(edit @is_first_row, false) and is_header(row) {
    skipped.pass_over(row)
    if names_another_unit(row.cut(',').0) { fail Problem.not_seconds }
    return
  }

  @add_row(
    row,
    touches_comment: content.size < line.size and content.last() is not some(' ' | '\t'),
  )
}

// A line with no newline may have been cut anywhere, as 780 may to 78. So it's only tried on a copy
// of the parser, to see whether it's damaged and whether it's a row.
fn Parser.check_cut_line(edit self, line: [u8]) {
  // It adds no reading, and doesn't carry the last one any further.
  claim @packer.log() == (old @packer).log() and @lost_at == old @lost_at

  var trial = copy self
  @lines += 1
  trial.add_line(line)
  if trial.packer.ended != @packer.ended or trial.lost_at != @lost_at { @cut_line = @lines }
}

inline fn Parser.add_row(edit self, row: [u8], touches_comment: Bool) {
  (first, some(second)) = row.cut(',') else fail Problem.bad_reading
  number = first.trim().parse_digits(10) else fail Problem.bad_time
  time = Seconds.of(number) else fail Problem.bad_time
  text = second.trim().utf8() else fail Problem.not_utf8
  temperature = units.parse_temperature(text) else return @add_lost(time, text)
  if not @can_add(time) {
    fail if @packer.ended == 0 { Problem.late_first_reading } else { Problem.out_of_order }
  }

  // The `#` may be part of the number, as in 1.#QNAN.
  if touches_comment { fail Problem.hash_in_number }
  @packer.add(time, temperature)
}

fn Parser.add_lost(edit self, time: Seconds, temperature: Str) {
  // The row adds no reading, and has to come after a good temperature and after every other row.
  claim @packer.log() == (old @packer).log()
  claim @packer.latest == old @packer.latest and @packer.ended == old @packer.ended
  claim succeeds
    == (is_lost(temperature) and 0 < @packer.ended <= time and (old @lost_at else -1) < time)
  claim if succeeds { @lost_at == time }

  if not is_lost(temperature) or @packer.latest is none { fail Problem.bad_temperature }
  if not @can_add(time) { fail Problem.out_of_order }
  @lost_at = time
}

const lost_forms: List<Text> = ["", "nan", "err", "open"]

fn is_lost(temperature: Str) -> Bool {
  lost_forms.any(form => temperature.equals_no_case_ascii(form))
}

// A trace starts at second 0, and goes forward.
fn Parser.can_add(self, time: Seconds) -> Bool {
  if @lost_at is some(lost) and time <= lost { return false }
  if @is_whole_file and @packer.ended == 0 { time == 0 } else { time >= @packer.ended }
}

// Returns the blocks that have been filled since the last call.
pub fn Parser.take_blocks(edit self) -> List<Block> { @packer.take_blocks() }

pub fn Parser.tail(self) -> Tail {
  var tail = Tail { cut_line: @cut_line, outage: none }
  if @lost_at is some(lost) and lost >= @packer.ended {
    tail.outage = Outage { last_good: @packer.ended - 1, last_row: lost }
  }

  tail
}

// If the file ends with lost temperatures, the last good one is repeated for its last row, unless
// that's too long after it to be trusted.
pub fn Parser.finish(take self, max_gap: MaxGap) -> List<Block> {
  spec before = old @packer
  spec last_good_at = before.ended - 1
  claim if old @lost_at is some(lost)
      and before.latest is some(last)
      and 0 < lost - last_good_at <= max_gap {
    blocks.log_of(result) == before.log() + [Entry { time: lost, hundredths: last.units }]
  } else {
    blocks.log_of(result) == before.log()
  }

  // It makes up no temperature, and trusts none for too long.
  claim every entry in blocks.log_of(result)[before.log().size..] {
    entry.hundredths == before.latest?.units and entry.time - last_good_at <= max_gap
  }

  if @lost_at is some(lost)
      and @packer.latest is some(good)
      and @packer.ended <= lost < @packer.ended + max_gap {
    @packer.add(lost, good)
  }

  @packer.finish()
}

// Some lines from anywhere in a file, which were parsed without knowing what came before.
pub type Piece { lines: Size, lost_at: Seconds?, blocks: List<Block> }

// Returns none if there's a header, a bad line or a cut row, or if the first row's temperature is
// lost.
pub fn parse_piece(text: [u8]) -> Piece? {
  var parser = Parser { is_first_row: false, is_whole_file: false }
  parser.add_lines(text) catch Problem(_) { return none }
  if parser.cut_line is not none { return none }
  Piece { lines: parser.lines, lost_at: parser.lost_at, blocks: parser.packer.finish() }
}

// Does what `add_lines` would with the piece's text, or else does nothing and returns false.
pub fn Parser.add_piece(edit self, take piece: Piece) -> Bool {
  if piece.blocks.first() is some(first) {
    if not @can_add(first.began) { return false }
    @is_first_row = false
  }

  @lines += piece.lines
  @lost_at = piece.lost_at else @lost_at
  for block in take piece.blocks { @packer.add_block(block) }
  true
}

// A header has no digit in its first column, so a mistyped reading isn't skipped as one.
fn is_header(row: [u8]) -> Bool {
  (first, rest) = row.cut(',')
  rest is not none and not first.any(byte => byte.is_digit())
}

const other_units: List<Text> = [
  "ms", "msec", "millis", "milliseconds",
  "min", "mins", "minute", "minutes",
  "h", "hr", "hrs", "hour", "hours",
]

fn names_another_unit(heading: [u8]) -> Bool {
  words = heading.split_where(byte => not byte.is_letter())
  words.any(word => other_units.any(unit => word.equals_no_case_ascii(unit)))
}
