// Reads a run of trace lines whose temperatures differ in length, as they do if a logger leaves out
// trailing zeros or the kiln is near 100 degrees. It finds the newlines, takes a word from each
// side of each, and then works on many lines' words at once.
import masks
import ./blocks { Count, Readings, capacity }

const load_bytes = 64
const lanes = 16
const room = capacity + load_bytes + 1

type TimeWidth = Int where 1 <= it <= 10
type ReturnWidth = Int where 0 <= it <= 1

// Each array has an item for each newline, from the one before the first line.
pub type Scanner {
  newlines: [u32; room] = [0; room],      // Where it is, counting from the first.
  times: [u64; room] = [0; room],         // The eight bytes before the next line's comma.
  temperatures: [u64; room] = [0; room],  // The last eight of the line that it ends.
}

pub fn Scanner.new() -> Scanner { Scanner {} }

const digits = ascii_set("0123456789")

// No line that can be read is longer.
const longest_line = 20

// Reads lines from `start` while they have a time as long as the first's, a comma, and a
// temperature of up to seven bytes with no sign. Returns their size in bytes. It needs a few bytes
// before them, leaves the last few lines, and doesn't check that the times rise.
pub fn Scanner.read(edit self, text: [u8], start: Size, edit readings: Readings) -> Size {
  readings.count = 0
  if start < margin { return 0 }
  first = text[start..].first_items(longest_line)
  width = TimeWidth.of(first.skip(0, digits)) else return 0
  return_width = Int(first.cut('\n').0.ends_with("\r"))
  nearby = text[start - margin..].first_items(margin + capacity * longest_line + 2 * load_bytes)
  var count = @take_words(nearby, width, return_width)
  count = @convert(count, width, return_width, edit readings)

  // The words leave out any carriage return, and a time's digits before its last eight.
  leading = first[..max(width - 8, 0)]
  if return_width > 0 or not leading.is_empty() {
    for i in 0..count {
      line = text[start + @newlines[i]..start + @newlines[i + 1] - 1]
      if (return_width > 0 and line.last() != '\r')
          or (leading.size > 0 and line[0] != leading[0])
          or (leading.size > 1 and line[1] != leading[1]) {
        count = i
        break
      }
    }
  }

  readings.base = (leading.parse_digits(10) else 0) * 100_000_000
  readings.count = count
  @newlines[count]
}

// The bytes before a line that its words can reach: a word, a carriage return and a newline.
const margin = 10

// The first line begins at `margin`. Returns how many lines there are.
simd fn Scanner.take_words(
  edit self,
  text: [u8],
  width: TimeWidth,
  return_width: ReturnWidth,
) -> Count {
  var at: Size = 0, count: Size = 0
  while count <= capacity and at + margin + load_bytes + 16 <= min(text.size, 1 << 20) {
    var found = masks.bitmask_x64(k => text[at + margin - 1 + k] == '\n')
    total = found.count_ones()

    // Taking five, whether or not there are that many, saves a branch that can't be predicted.
    for k in 0..5 {
      @take_words_at(count + k, text, at + masks.first_set_bit(found), width, return_width)
      found = masks.clear_first_set_bit(found)
    }

    for k in 5..total {
      @take_words_at(count + k, text, at + masks.first_set_bit(found), width, return_width)
      found = masks.clear_first_set_bit(found)
    }

    count += total
    at += load_bytes
  }

  (count - 1).clamp(0, capacity)
}

inline fn Scanner.take_words_at(
  edit self,
  index: Size,
  text: [u8],
  newline: Size,
  width: TimeWidth,
  return_width: ReturnWidth,
) {
  @newlines[index] = u32(newline)
  @times[index] = text.load_le64(newline + margin + width - 8)
  @temperatures[index] = text.load_le64(newline + margin - 9 - return_width)
}

// An exclusive or with these turns digits into their values, and a comma and a point into these.
const zeros: u64 = 0x3030_3030_3030_3030
const comma: u64 = ',' ^ '0'
const point: u64 = '.' ^ '0'

// Has a bit set if any byte is above nine.
inline fn non_digits(word: u64) -> u64 {
  (word | (word +% 0x7676_7676_7676_7676)) & 0x8080_8080_8080_8080
}

// The multiplications are meant to lose their high bits.
inline fn four_digits(word: u32) -> u32 {
  pairs = ((word *% (10 * 256 + 1)) >> 8) & 0x00ff_00ff
  (pairs *% (100 * 65_536 + 1)) >> 16
}

// Returns how many of the lines come before the first that it can't read. Rows of lanes go on past
// that one, with numbers that mean nothing, so their arithmetic wraps.
simd fn Scanner.convert(
  self,
  count: Count,
  width: TimeWidth,
  return_width: ReturnWidth,
  edit readings: Readings,
) -> Count {
  time_bytes = u64.max_value() <<% (8 * max(8 - width, 0))
  longest = u32(width + return_width + 9)
  for row in 0..count.ceil_div(lanes) {
    first = row * lanes
    var wrong = [u64(0); lanes]
    var spare = [u64(0); lanes]
    var time = [u64(0); lanes]
    var aligned = [u64(0); lanes]
    for k in 0..lanes {
      spare[k] = u64(longest -% (@newlines[first + k + 1] -% @newlines[first + k]))
    }

    for k in 0..lanes { time[k] = (@times[first + k] ^ zeros) & time_bytes }
    for k in 0..lanes {
      // The comma comes after `spare` bytes of the time, and those are cleared.
      shift = Int((spare[k] <<% 3) & 63)
      after_time = ((@temperatures[first + k + 1] ^ zeros) >> shift) ^ comma
      word = after_time <<% shift

      // This puts five digits before the point, which becomes a zero, and two after it.
      has_two = word & (0xff << 40) == point << 40
      has_one = word & (0xff << 48) == point << 48
      moved: u64 = if has_two {
        word
      } else if has_one {
        word >> 8
      } else {
        (word >> 24) | (point << 40)
      }

      lost: u64 = if has_two { 0 } else if has_one { 0 } else { word & 0xff_ffff }
      aligned[k] = moved ^ (point << 40)
      wrong[k] = non_digits(aligned[k])
        | non_digits(time[k])
        | lost
        | (after_time & 0xff)
        | ((spare[k] + 1) >> 3)
    }

    for k in 0..lanes {
      seconds = four_digits(u32.wrap(time[k])) *% 10_000 +% four_digits(u32(time[k] >> 32))
      readings.offsets[first + k] = i32.wrap(seconds)
    }

    for k in 0..lanes {
      // The digit before the point moves into the point's place.
      end = u32(aligned[k] >> 32)
      hundredths = four_digits(u32.wrap(aligned[k])) *% 1000
        +% four_digits((end & 0xffff_0000) | ((end & 0xff) << 8))
      readings.hundredths[first + k] = i32.wrap(hundredths)
    }

    wrong_lanes = masks.bitmask_x16(k => wrong[k] != 0)
    if wrong_lanes != 0 { return min(first + masks.first_set_bit(wrong_lanes), count) }
  }

  count
}
