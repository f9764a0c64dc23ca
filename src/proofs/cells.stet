// Why a cell's bytes are a number's digits.
part of cells

spec fn digit(number: Int) -> u8 { u8('0' + number.abs() % 10) }

pub spec fn three_digits(number: Int) -> [u8] {
  [digit(number / 100), digit(number / 10), digit(number)]
}

proof fn padding_three_digits(number: Int) {
  require 0 <= number < 1000
  claim zero_padded(number, 3) == three_digits(number)
}

pub proof fn splitting_a_time(time: Int) {
  require time >= 1000
  claim signed_decimal(time) == signed_decimal(time / 1000) + three_digits(time % 1000)
}

proof fn last_digit(number: Int) {
  require number >= 0
  claim signed_decimal(number)
    == if number < 10 { [digit(number)] } else { signed_decimal(number / 10) + [digit(number)] }
}

pub proof fn a_short_number(number: Int) {
  require 0 <= number < 100_000_000

  spec text = signed_decimal(number)
  claim 1 <= text.size <= 8 and text[text.size - 1] != 0
  claim number >= 1000 or text.size <= 3
}

proof fn width_of_bytes(cell: u64, size: Int) {
  require 1 <= size <= 8 and u8.wrap(cell >> (8 * (size - 1))) != 0
  require every k in 0..8 { k < size or u8.wrap(cell >> (8 * k)) == 0 }
  claim width(cell) == size by bits
}

// `before` has four digits, and `after` has the point, two more and the ending.
proof fn the_digits(hundredths: u32, ending: u8, before: u32, after: u32, zeros: u32) {
  spec whole = hundredths / 100
  spec cell = (u64(before) | (u64(after) << 32)) >> Int(zeros)

  require fits(hundredths) and ending != 0
  require before == digit_pairs((whole / 100) | ((whole % 100) <<% 16)) | 0x3030_3030
  require after == (digit_pairs(hundredths % 100) <<% 8) | 0x0030_302e | (u32(ending) << 24)
  require zeros
    == if whole < 10 { 24 } else if whole < 100 { 16 } else if whole < 1000 { 8 } else { 0 }

  claim spells(cell, temperature_text(hundredths) + [ending]) and width(cell) == 8 - zeros / 8

  word = u64(before) | (u64(after) << 32)
  bytes_of_pairs(whole / 100, whole % 100, hundredths % 100, ending, word)
  text = [
    digit(whole / 1000),
    digit(whole / 100),
    digit(whole / 10),
    digit(whole),
    '.',
    digit(hundredths / 10),
    digit(hundredths),
    ending,
  ]
  dropping_bytes(word, text, zeros / 8)
  units.two_places(hundredths)
  last_digit(whole)
  last_digit(whole / 10)
  last_digit(whole / 100)
  last_digit(whole / 1000)
  prove temperature_text(hundredths) + [ending] == text[zeros / 8..]
}

proof fn bytes_of_pairs(a: u32, b: u32, c: u32, ending: u8, word: u64) {
  require a < 100 and b < 100 and c < 100
  require word
    == u64(digit_pairs(a | (b <<% 16)) | 0x3030_3030)
      | (u64((digit_pairs(c) <<% 8) | 0x0030_302e | (u32(ending) << 24)) << 32)
  claim u8.wrap(word) == '0' + a / 10 and u8.wrap(word >> 8) == '0' + a % 10 by bits
  claim u8.wrap(word >> 16) == '0' + b / 10 and u8.wrap(word >> 24) == '0' + b % 10 by bits
  claim u8.wrap(word >> 32) == '.' and u8.wrap(word >> 56) == ending by bits
  claim u8.wrap(word >> 40) == '0' + c / 10 and u8.wrap(word >> 48) == '0' + c % 10 by bits
}

proof fn dropping_bytes(word: u64, text: [u8], count: Int) {
  require text.size == 8 and text[7] != 0 and 0 <= count <= 3
  require every k in 0..8 { u8.wrap(word >> (8 * k)) == text[k] }
  claim spells(word >> (8 * count), text[count..])

  cell = word >> (8 * count)
  prove every k in 0..8 {
    u8.wrap(cell >> (8 * k)) == if k + count < 8 { u8.wrap(word >> (8 * (k + count))) } else { 0 }
  } by bits
}
