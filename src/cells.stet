// The cells of a CSV row as words of up to eight bytes, with the first byte lowest, so that each
// takes one store to write. Numbers that don't fit are written by slower code.
import ./units { temperature_text }

part proofs/cells

pub type Width = Int where 0 <= it <= 8

pub inline fn width(cell: u64) -> Width { (cell.bit_width() + 7) / 8 }

// Whether the cell's bytes are just this text.
pub spec fn spells(cell: u64, text: [u8]) -> Bool {
  text.size <= 8
    and width(cell) == text.size
    and every k, byte in text { u8.wrap(cell >> (8 * k)) == byte }
}

pub fn of_text(text: Str) -> u64 {
  require text.size <= 8
  claim if text.size > 0 and text[text.size - 1] != 0 { spells(result, text) } by {
    width_of_bytes(result, text.size)
  }

  text.bytes.load_le64_padded()
}

pub inline fn fits(hundredths: Int) -> Bool { 0 <= hundredths < 1_000_000 }

// Splits a number below 100, in each half of the word, into its two digits.
inline fn digit_pairs(pairs: u32) -> u32 {
  claim if pairs & 0xffff < 100 and pairs >> 16 < 100 {
    (low, high) = (pairs & 0x7f, (pairs >> 16) & 0x7f)
    result == (low / 10) | ((low % 10) << 8) | ((high / 10) << 16) | ((high % 10) << 24)
  } by bits

  tens = ((pairs *% 103) >> 10) & 0x000f_000f
  (pairs <<% 8) -% tens *% (10 * 256 - 1)
}

// A temperature that `fits`, and then the byte `ending`. It has no branches or guards, so that a
// loop of them is vectorized.
pub inline fn of_temperature(hundredths: u32, ending: u8) -> u64 {
  claim if fits(hundredths) and ending != 0 {
    spells(result, temperature_text(hundredths) + [ending])
      and width(result)
        == 5 + Int(hundredths >= 1000) + Int(hundredths >= 10_000) + Int(hundredths >= 100_000)
  }

  whole = hundredths / 100
  hundreds = (whole *% 5243) >> 19
  before = digit_pairs(hundreds | ((whole -% hundreds *% 100) <<% 16)) | 0x3030_3030
  after = (digit_pairs(hundredths -% whole *% 100) <<% 8) | 0x0030_302e | (u32(ending) << 24)
  zeros: u32 = if whole < 10 { 24 } else if whole < 100 { 16 } else if whole < 1000 { 8 } else { 0 }
  proof if fits(hundredths) and ending != 0 { the_digits(hundredths, ending, before, after, zeros) }

  (u64(before) | (u64(after) << 32)) >> Int(zeros)
}

// The last three digits of a time and a comma, for each second in a thousand.
pub const time_endings: TimeEndings = make_time_endings()

pub type TimeEndings { pub readonly cells: [u32; 1000] }
  claim every second in 0..1000 { spells(@cells[second], three_digits(second) + ",") }

fn make_time_endings() -> TimeEndings {
  var cells = [u32(0); 1000]
  for i in 0..1000 {
    proof padding_three_digits(i)
    cells[i] = u32(of_text("{i.zero_pad(3)},"))
  }

  TimeEndings { cells }
}

// The other digits of a time, which a thousand seconds share.
pub type Thousands { pub readonly cell: u64 = 0, began: Size = 0 }
  claim @began % 1000 == 0 and (@began == 0 or spells(@cell, signed_decimal(@began / 1000)))

pub fn Thousands.new() -> Thousands { Thousands {} }

// Moves on to `time`, and returns its index in `time_endings`, or none if it has too few digits or
// too many.
pub inline fn Thousands.move_to(edit self, time: Size) -> Size? {
  claim if result is some(second) {
    time >= 1000 and second == time % 1000 and spells(@cell, signed_decimal(time / 1000))
  }

  if not 1000 <= time < 100_000_000_000 { return none }
  if not 0 <= time - @began < 1000 {
    @began = time - time % 1000
    @cell = of_text("{time / 1000}")
  }

  time - @began
}
