// A trace as `run` keeps it: in blocks of a few hundred readings. A block knows its lowest and
// highest temperature, which is usually all that the simulator needs. The readings themselves are
// packed into as few bits as that range allows, and evenly spaced times take none.
import ./trace { Trace }
import ./units { Degrees, Seconds, Temperature }

pub const capacity = 512
pub type Count = Int where 0 <= it <= capacity

// The first `count` items are readings, each taken `offsets[i]` seconds after `base`.
pub data Readings {
  base: Size = 0,
  count: Count = 0,
  offsets: [i32; capacity] = [0; capacity],
  hundredths: [i32; capacity] = [0; capacity],
}

pub fn Readings.time(self, index: Size) -> Size { @base + @offsets[index] }

// A reading stands until the next. The last one here is only known to cover its own second.
pub fn Readings.until(self, index: Size) -> Size {
  if index + 1 < @count { @time(index + 1) } else { @time(index) + 1 }
}

pub type Block {
  pub readonly began: Seconds,
  pub readonly ended: Size,  // The second after the last reading.
  pub readonly step: i32,    // The shortest time between two readings.
  pub readonly lowest: i32,  // These three are in hundredths of a degree.
  pub readonly highest: i32,
  pub readonly latest: i32,
  count: u16,
  is_in_tenths: Bool,  // Whether `words` counts tenths of a degree, and not hundredths.

  // How far each reading is above the lowest, and then how much later it is than `step` would say.
  words: List<u32>,
}

pub fn temperature(hundredths: i32) -> Temperature { Degrees.units(hundredths) }

// The first second that has no reading.
pub fn ended(trace: [Block]) -> Size { trace.last()?.ended else 0 }

// How much later the last reading is than it would be if they were all `step` apart.
fn Block.delay(self) -> Int { @ended - 1 - @began - (Int(@count) - 1) * @step }

fn Block.unit(self) -> i32 {
  if @is_in_tenths { 10 } else { 1 }
}

fn Block.temperature_layout(self) -> Layout { Layout.of(@count, (@highest - @lowest) / @unit()) }

pub fn Block.is_even(self) -> Bool { @delay() == 0 }

// Divides a multiple of ten by ten, with the inverse of five. Any other number, unless it's
// negative, gives more than `largest_tenth`.
inline fn tenth(number: i32) -> u32 { (u32.wrap(number) *% 0xcccc_cccd).rotate_right(1) }

const largest_tenth = u32.max_value() / 10

inline fn Readings.is_in_tenths(self, lowest: i32, highest: i32) -> Bool {
  // The range settles it for most blocks that aren't.
  if lowest == highest or (highest - lowest) % 10 != 0 { return false }
  var largest: u32 = 0
  for i in 0..@count { largest = max(largest, tenth(@hundredths[i] -% lowest)) }
  largest <= largest_tenth
}

// Returns none unless the times rise. No offset may be negative.
pub simd fn Block.pack(readings: Readings) -> Block? {
  require readings.count > 0

  count = readings.count
  var lowest = readings.hundredths[0], highest = lowest, step = i32.max_value()
  for i in 0..count {
    lowest = min(lowest, readings.hundredths[i])
    highest = max(highest, readings.hundredths[i])
  }

  for i in 1..count {
    step = min(step, readings.offsets[i] -% readings.offsets[i - 1])
  }

  if step <= 0 { return none }

  var block = Block {
    began: readings.time(0),
    ended: readings.time(count - 1) + 1,
    step,
    lowest,
    highest,
    latest: readings.hundredths[count - 1],
    count: u16(count),
    is_in_tenths: readings.is_in_tenths(lowest, highest),
    words: [],
  }

  temperatures = block.temperature_layout()
  delays = Layout.of(count, block.delay())
  block.words = List.filled(temperatures.size() + delays.size(), 0)
  if block.is_in_tenths {
    temperatures.pack(edit block.words[..], i => i32.wrap(tenth(readings.hundredths[i] -% lowest)))
  } else {
    temperatures.pack(edit block.words[..], i => readings.hundredths[i] -% lowest)
  }

  delays.pack(
    edit block.words[temperatures.size()..],
    i => readings.offsets[i] -% readings.offsets[0] -% i32(i) *% step,
  )
  block
}

// Starts to bring the readings into this core's cache, for a block that will be unpacked soon.
pub fn Block.prefetch(self) {
  for at in 0..@words.size by lanes { @words.prefetch(at) }
}

pub simd fn Block.unpack(self, edit readings: Readings) {
  temperatures = @temperature_layout()
  delays = Layout.of(@count, @delay())
  unit = @unit()
  readings.base = @began
  readings.count = @count
  temperatures.unpack(@words, (i, above) => { readings.hundredths[i] = @lowest +% above *% unit })
  delays.unpack(@words[temperatures.size()..], (i, delay) => {
    readings.offsets[i] = i32(i) *% @step +% delay
  })
}

// Numbers are packed 16 side by side, so that a row of them is a vector. The last row is filled up
// with numbers that mean nothing, which is why the arithmetic on rows wraps.
const lanes = 16
pub type Index = Int where 0 <= it < capacity
type Bits = Int where 0 <= it < 32
data Layout { rows: Int where 0 <= it <= capacity / lanes, bits: Bits }

fn Layout.of(count: Count, largest: Int) -> Layout {
  Layout { rows: count.ceil_div(lanes), bits: u32(largest).bit_width() }
}

fn Layout.size(self) -> Size { (@rows * @bits).ceil_div(32) * lanes }

inline fn Layout.pack(self, edit words: [u32], number: fn(Index) -> i32) {
  if @bits == 0 { return }
  var word = [u32(0); lanes], used: Bits = 0, at: Size = 0
  for row in 0..@rows {
    var numbers = [u32(0); lanes]
    for k in 0..lanes { numbers[k] = u32.wrap(number(row * lanes + k)) }
    for k in 0..lanes { word[k] |= numbers[k] <<% used }
    if used + @bits >= 32 {
      words[at..at + lanes].copy_from(word)
      at += lanes
      for k in 0..lanes { word[k] = numbers[k] >> (32 - used) }
    }

    used = (used + @bits) % 32
  }

  if used > 0 { words[at..at + lanes].copy_from(word) }
}

inline fn Layout.unpack(self, words: [u32], found: fn(Index, i32)) {
  mask = (u32(1) << @bits) - 1
  for row in 0..@rows {
    at = row * @bits / 32 * lanes
    used = row * @bits % 32
    var numbers = [u32(0); lanes]
    if @bits > 0 {
      word = words[at..at + lanes]
      for k in 0..lanes { numbers[k] = word[k] >> used }
    }

    if used + @bits > 32 {
      word = words[at + lanes..at + 2 * lanes]
      for k in 0..lanes { numbers[k] |= word[k] <<% (32 - used) }
    }

    for k in 0..lanes { found(row * lanes + k, i32.wrap(numbers[k] & mask)) }
  }
}

// Gathers readings into blocks.
pub type Packer {
  pub readonly ended: Size = 0,  // The second after the last reading.
  blocks: List<Block> = [],
  pending: Readings = Readings {},
}

pub fn Packer.new() -> Packer { Packer {} }

pub fn Packer.add(edit self, time: Seconds, measured: Temperature) {
  require time >= @ended

  if @pending.count == capacity or time - @pending.base > i32.max_value() { @flush() }
  if @pending.count == 0 { @pending.base = time }
  @pending.offsets[@pending.count] = i32(time - @pending.base)
  @pending.hundredths[@pending.count] = i32(measured.units)
  @pending.count += 1
  @ended = time + 1
}

pub fn Packer.add_block(edit self, take block: Block) {
  require block.began >= @ended

  @flush()
  @ended = block.ended
  @blocks.push(block)
}

fn Packer.flush(edit self) {
  if @pending.count == 0 { return }
  @blocks.push(Block.pack(@pending) else panic("`add` takes only rising times"))
  @pending.count = 0
}

// Returns the blocks so far, which may leave out the latest readings.
pub fn Packer.take_blocks(edit self) -> List<Block> { replace(edit @blocks, []) }

pub fn Packer.finish(take self) -> List<Block> {
  @flush()
  @blocks
}

// The plain simulator takes a Trace, so these two convert.
pub fn of_trace(trace: Trace) -> List<Block> {
  var packer = Packer(), time: Size = 0
  for reading in trace.readings {
    packer.add(time, reading.temperature)
    time = reading.until
  }

  if trace.readings.last() is some(last) and packer.ended < time {
    packer.add(time - 1, last.temperature)
  }

  packer.finish()
}

pub fn to_trace(blocks: [Block]) -> Trace {
  var trace = Trace(), readings = Readings {}
  for block in blocks {
    block.unpack(edit readings)
    for i in 0..readings.count {
      trace.add(readings.time(i), temperature(readings.hundredths[i]))
    }
  }

  trace
}
