// The cells of a CSV row as words of up to eight bytes, with the first byte lowest, so that each
// takes one store to write. Numbers that don't fit are written by slower code.

pub type Width = Int where 0 <= it <= 8

pub inline fn width(cell: u64) -> Width { (cell.bit_width() + 7) / 8 }

pub fn of_text(text: Str) -> u64 {
  require text.size <= 8

  text.bytes.load_le64_padded()
}

pub inline fn fits(hundredths: Int) -> Bool { 0 <= hundredths < 1_000_000 }

// Splits a number below 100, in each half of the word, into its two digits.
inline fn digit_pairs(pairs: u32) -> u32 {
  tens = ((pairs *% 103) >> 10) & 0x000f_000f
  (pairs <<% 8) -% tens *% (10 * 256 - 1)
}

// A temperature that `fits`, and then the byte `ending`. It has no branches or guards, so that a
// loop of them is vectorized.
pub inline fn of_temperature(hundredths: u32, ending: u8) -> u64 {
  whole = hundredths / 100
  hundreds = (whole *% 5243) >> 19
  before = digit_pairs(hundreds | ((whole -% hundreds *% 100) <<% 16)) | 0x3030_3030
  after = (digit_pairs(hundredths -% whole *% 100) <<% 8) | 0x0030_302e | (u32(ending) << 24)
  zeros: u32 = if whole < 10 { 24 } else if whole < 100 { 16 } else if whole < 1000 { 8 } else { 0 }
  (u64(before) | (u64(after) << 32)) >> Int(zeros)
}

// The last three digits of a time and a comma, for each second in a thousand.
pub const time_endings: [u32; 1000] = make_time_endings()

fn make_time_endings() -> [u32; 1000] {
  var endings = [u32(0); 1000]
  for i in 0..1000 { endings[i] = u32(of_text("{i.zero_pad(3)},")) }
  endings
}

// The other digits of a time, which a thousand seconds share.
pub type Thousands { pub readonly cell: u64 = 0, began: Size = 0 }

pub fn Thousands.new() -> Thousands { Thousands {} }

// Moves on to `time`, and returns its index in `time_endings`, or none if it has too few digits or
// too many.
pub inline fn Thousands.move_to(edit self, time: Size) -> Size? {
  if not 1000 <= time < 100_000_000_000 { return none }
  if not 0 <= time - @began < 1000 {
    @began = time - time % 1000
    @cell = of_text("{time / 1000}")
  }

  time - @began
}
