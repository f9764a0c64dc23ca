// Why unpacking undoes packing. Each lane is a stream of bits, in every sixteenth word.
part of layout

// The `bits` bits that begin `used` bits into `low`, and may run on into `high`.
spec fn field(low: u32, high: u32, used: Bits, bits: Bits) -> u32 {
  joined = if used + bits > 32 { (low >> used) | (high <<% (32 - used)) } else { low >> used }
  joined & ((u32(1) <<% bits) -% 1)
}

spec fn field_at(words: [u32], start: Int, lane: Int, bits: Bits) -> u32 {
  if start < 0 or bits == 0 { return 0 }
  at = start / 32 * lanes + lane
  field(words.get(at) else 0, words.get(at + lanes) else 0, start % 32, bits)
}

// A field that ends below bit `top` of a word isn't changed by what's added from there up.
proof fn adding_above(word: u32, other: u32, number: u32, top: Bits, used: Bits, bits: Bits) {
  claim if used + bits <= top {
    field(word | (number <<% top), 0, used, bits) == field(word, 0, used, bits)
  } by bits

  claim if used + bits <= 32 + top {
    field(other, word | (number <<% top), used, bits) == field(other, word, used, bits)
  } by bits
}

proof fn adding_a_field(word: u32, number: u32, used: Bits, bits: Bits) {
  require word < 1 << used and number < 1 << bits

  spec low = word | (number <<% used)
  claim if used + bits < 32 {
    field(low, 0, used, bits) == number and low < 1 << (used + bits)
  } by bits

  claim if used + bits >= 32 {
    high = number >> (32 - used)
    field(low, high, used, bits) == number and high < 1 << (used + bits - 32)
  } by bits
}

// `before` and `after` are the words so far, and end with the row of them that's being filled.
proof fn adding_a_row(layout: Layout, before: [u32], after: [u32], numbers: [u32], row: Int) {
  spec at = row * layout.bits / 32 * lanes
  spec used = row * layout.bits % 32

  require 0 <= row < layout.rows and layout.bits > 0 and numbers.size == lanes
  require before.size == at + lanes
  require after.size == at + if used + layout.bits >= 32 { 2 * lanes } else { lanes }
  require every j in 0..at { after[j] == before[j] }
  require every k in 0..lanes { after[at + k] == before[at + k] | (numbers[k] <<% used) }
  require if used + layout.bits >= 32 {
    every k in 0..lanes { after[at + lanes + k] == numbers[k] >> (32 - used) }
  }

  require every k in 0..lanes { before[at + k] < 1 << used }

  claim every i in 0..row * lanes { layout.number(after, i) == layout.number(before, i) } by {
    start = i / lanes * layout.bits
    k = i % lanes
    adding_above(
      before[at + k],
      before[start / 32 * lanes + k],
      numbers[k],
      used,
      start % 32,
      layout.bits,
    )
  }

  claim every k in 0..lanes {
    if numbers[k] < 1 << layout.bits {
      layout.number(after, row * lanes + k) == numbers[k]
        and after[after.size - lanes + k] < 1 << ((used + layout.bits) % 32)
    }
  } by {
    adding_a_field(before[at + k], numbers[k], used, layout.bits)
  }
}

pub proof fn only_its_words_matter(layout: Layout, a: [u32], b: [u32], index: Int) {
  require 0 <= index < layout.rows * lanes and a.size >= layout.size() and b.size >= layout.size()
  require every j in 0..layout.size() { a[j] == b[j] }
  claim layout.number(a, index) == layout.number(b, index)
}
