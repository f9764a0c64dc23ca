// Numbers are packed 16 side by side, so that a row of them is a vector. The last row is filled up
// with numbers that mean nothing, which is why the arithmetic on rows wraps.
import ./blocks { Count, Index, capacity }

part proofs/layout

pub const lanes = 16
type Bits = Int where 0 <= it < 32
pub data Layout { rows: Int where 0 <= it <= capacity / lanes, bits: Bits }

pub fn Layout.of(count: Count, largest: Int) -> Layout {
  proved require 0 <= largest <= i32.max_value()
  claim never panics
  claim (result.rows - 1) * lanes < count <= result.rows * lanes
  claim largest < 1 << result.bits

  Layout { rows: count.ceil_div(lanes), bits: u32(largest).bit_width() }
}

pub fn Layout.size(self) -> Size { (@rows * @bits).ceil_div(32) * lanes }

// The number that's packed at `index`.
pub spec fn Layout.number(self, words: [u32], index: Int) -> Int {
  opaque
  if index < 0 { return 0 }
  field_at(words, index / lanes * @bits, index % lanes, @bits)
}

// Packs `number(i)` for each `i` below `count`.
pub inline fn Layout.pack(self, edit words: [u32], count: Count, number: fn(Index) -> i32) {
  proved require words.size >= @size() and (@rows - 1) * lanes < count <= @rows * lanes
  proved require every i in 0..count { 0 <= number(i) < 1 << @bits }
  claim every i in 0..count { @number(words, i) == number(i) }

  if @bits == 0 { return }
  var word = [u32(0); lanes], used: Bits = 0, at: Size = 0
  for row in 0..@rows {
    invariant at == row * @bits / 32 * lanes and used == row * @bits % 32
    invariant every k in 0..lanes { row * lanes > count or word[k] < 1 << used }
    invariant every i in 0..min(row * lanes, count) { @number(words[..at] + word, i) == number(i) }

    spec before = words[..at] + word
    var numbers = [u32(0); lanes]
    for k in 0..lanes { numbers[k] = u32.wrap(number(row * lanes + k)) }
    for k in 0..lanes { word[k] |= numbers[k] <<% used }
    if used + @bits >= 32 {
      words[at..at + lanes].copy_from(word)
      at += lanes
      for k in 0..lanes { word[k] = numbers[k] >> (32 - used) }
    }

    proof adding_a_row(self, before, words[..at] + word, numbers, row)
    used = (used + @bits) % 32
  }

  spec whole = words[..at] + word
  if used > 0 { words[at..at + lanes].copy_from(word) }
  prove every i in 0..count { @number(words, i) == @number(whole, i) } by {
    only_its_words_matter(self, words, whole, i)
  }
}

// Stores what `make` returns for each index and its number, to the end of the last row.
pub inline fn Layout.unpack(
  self,
  words: [u32],
  edit out: [i32; capacity],
  make: fn(Index, i32) -> i32,
) {
  proved require words.size >= @size()
  claim every i in 0..@rows * lanes { out[i] == make(i, i32.wrap(@number(words, i))) }

  mask = (u32(1) << @bits) - 1
  for row in 0..@rows {
    at = row * @bits / 32 * lanes
    used = row * @bits % 32
    var numbers = [u32(0); lanes]
    if @bits > 0 {
      word = words[at..at + lanes]
      for k in 0..lanes { numbers[k] = word[k] >> used }
    }

    if used + @bits > 32 {
      word = words[at + lanes..at + 2 * lanes]
      for k in 0..lanes { numbers[k] |= word[k] <<% (32 - used) }
    }

    prove every k in 0..lanes { numbers[k] & mask == @number(words, row * lanes + k) }

    for k in 0..lanes {
      out[row * lanes + k] = make(row * lanes + k, i32.wrap(numbers[k] & mask))
    }
  }
}
