// A trace as `run` keeps it: in blocks of a few hundred readings. A block knows its lowest and
// highest temperature, which is usually all that the simulator needs. The readings themselves are
// packed into as few bits as that range allows, and evenly spaced times take none.
import ./dropout { MaxGap }
import ./layout { Layout, lanes }
import ./logged { Entry, end_of, is_rising, measured_at }
import ./trace { Trace }
import ./units { Degrees, Seconds, Temperature, max_seconds }

part proofs/blocks

pub const capacity = 512
pub type Count = Int where 0 <= it <= capacity
pub type Index = Int where 0 <= it < capacity

// The first `count` items are readings, each taken `offsets[i]` seconds after `base`.
pub data Readings {
  base: Size = 0,
  count: Count = 0,
  offsets: [i32; capacity] = [0; capacity],
  hundredths: [i32; capacity] = [0; capacity],
}

// Whether these are the block's readings.
pub spec fn Readings.are_of(self, block: Block) -> Bool {
  @base == block.began and @count == block.log.size and every i, entry in block.log {
    @base + @offsets[i] == entry.time and @hundredths[i] == entry.hundredths
  }
}

pub fn Readings.time(self, index: Size) -> Size { @base + @offsets[index] }

// When the next reading is taken. The last one here is only known to cover its own second.
pub fn Readings.until(self, index: Size) -> Size {
  if index + 1 < @count { @time(index + 1) } else { @time(index) + 1 }
}

pub spec fn Readings.log(self) -> [Entry] {
  opaque

  claim result.size == @count
  claim every i, entry in result {
    entry.time == @base + @offsets[i] and entry.hundredths == @hundredths[i]
  }

  range_list(0, @count).map(i => Entry { time: @base + @offsets[i], hundredths: @hundredths[i] })
}

// Whether a trace could have these readings.
spec fn Readings.are_valid(self) -> Bool {
  (every i in 0..@count { @offsets[i] >= 0 and is_temperature(@hundredths[i]) })
    and (every i in 1..@count { @offsets[i - 1] < @offsets[i] })
    and (@count == 0 or @base + @offsets[@count - 1] <= max_seconds)
}

pub type Block {
  pub readonly began: Seconds,
  pub readonly ended: Size,       // The second after the last reading.
  pub readonly step: i32,         // The shortest time between two readings.
  pub readonly longest_gap: i32,  // This is 0 if there's only one reading.
  pub readonly lowest: i32,       // These three are in hundredths of a degree.
  pub readonly highest: i32,
  pub readonly latest: i32,
  count: u16,
  is_in_tenths: Bool,  // Whether `words` counts tenths of a degree, and not hundredths.

  // How far each reading is above the lowest, and then how much later it is than `step` would say.
  words: List<u32>,
  pub readonly log: ProofOnly<List<Entry>>,  // The readings that were packed.
}
  // Its times are those of its readings, and its range covers every one of them.
  claim 0 < @count <= capacity and @log.size == @count and is_rising(@log)
  claim @began == @log[0].time and @ended == end_of(@log) and @ended <= max_seconds + 1
  claim is_temperature(@lowest) and is_temperature(@highest)
  claim every entry in @log { @lowest <= entry.hundredths <= @highest }
  claim @latest == @log[@count - 1].hundredths
  claim every i in 1..@count { @log[i].time - @log[i - 1].time <= @longest_gap }
  claim is_packed(@log, @words, @lowest, @highest, @step, @is_in_tenths)

pub inline fn is_temperature(hundredths: i32) -> Bool { -100_000_000 <= hundredths <= 100_000_000 }

pub fn temperature(hundredths: i32) -> Temperature { Degrees.units(hundredths) }

// The second after the last reading.
pub fn ended(trace: [Block]) -> Size { trace.last()?.ended else 0 }

// How much later the last reading is than it would be if they were all `step` apart.
fn Block.delay(self) -> Int { @ended - 1 - @began - (Int(@count) - 1) * @step }

fn unit(is_in_tenths: Bool) -> i32 {
  if is_in_tenths { 10 } else { 1 }
}

pub fn Block.is_even(self) -> Bool {
  claim never panics
  claim if result {
    every i, entry in @log { entry.time == @began + i * @step }
  }

  @delay() == 0
}

// Whether its readings are the ones that stand in this log, for the seconds that it covers.
pub spec fn Block.is_in(self, log: [Entry], max_gap: Int) -> Bool {
  every time in @began..@ended {
    measured_at(log, max_gap, time) == measured_at(@log, max_gap, time)
  }
}

// Divides a multiple of ten by ten, with the inverse of five. Any other number, unless it's
// negative, gives more than `largest_tenth`.
inline fn tenth(number: i32) -> u32 {
  claim if number >= 0 and result <= largest_tenth { result * 10 == number }

  (u32.wrap(number) *% 0xcccc_cccd).rotate_right(1)
}

const largest_tenth = u32.max_value() / 10

inline fn Readings.is_in_tenths(self, lowest: i32, highest: i32) -> Bool {
  proved require is_temperature(lowest) and is_temperature(highest)
  claim if result {
    every i in 0..@count { tenth(@hundredths[i] -% lowest) <= largest_tenth }
  }

  // The range settles it for most blocks that aren't.
  if lowest == highest or (highest - lowest) % 10 != 0 { return false }
  var largest: u32 = 0
  for i in 0..@count { largest = max(largest, tenth(@hundredths[i] -% lowest)) }
  largest <= largest_tenth
}

// The scanners' readings come here unchecked, so this returns none if a trace couldn't have them.
pub simd fn Block.pack(readings: Readings) -> Block? {
  require readings.count > 0
  claim never panics
  claim (result is not none) == readings.are_valid()
  claim if result is some(block) { block.log == readings.log() }

  count = readings.count
  var lowest = readings.hundredths[0], highest = lowest
  for i in 0..count {
    invariant every j in 0..i { lowest <= readings.hundredths[j] <= highest }

    lowest = min(lowest, readings.hundredths[i])
    highest = max(highest, readings.hundredths[i])
  }

  var step = i32.max_value(), longest_gap: i32 = 0, earliest = readings.offsets[0]
  for i in 1..count {
    invariant every j in 0..i { earliest <= readings.offsets[j] }
    invariant earliest < 0 or every j in 1..i {
      step <= readings.offsets[j] - readings.offsets[j - 1] <= longest_gap
    }

    gap = readings.offsets[i] -% readings.offsets[i - 1]
    step = min(step, gap)
    longest_gap = max(longest_gap, gap)
    earliest = min(earliest, readings.offsets[i])
  }

  if step <= 0 or earliest < 0 or not is_temperature(lowest) or not is_temperature(highest) {
    return none
  }

  last = Seconds.of(readings.base + readings.offsets[count - 1]) else return none
  spec log = readings.log()
  proof delays_grow(log, step)
  is_in_tenths = readings.is_in_tenths(lowest, highest)
  temperatures = Layout.of(count, (highest - lowest) / unit(is_in_tenths))
  delays = Layout.of(count, last - readings.time(0) - (count - 1) * step)
  size = temperatures.size()
  var words = List.filled(size + delays.size(), u32(0))
  if is_in_tenths {
    temperatures.pack(
      edit words[..size],
      count,
      i => i32.wrap(tenth(readings.hundredths[i] -% lowest)),
    )
  } else {
    temperatures.pack(edit words[..size], count, i => readings.hundredths[i] -% lowest)
  }

  prove every i in 0..count {
    log[i].hundredths == lowest + temperatures.number(words[..size], i) * unit(is_in_tenths)
  }

  spec front = words[..size]
  prove every i in 0..count {
    readings.offsets[i] -% readings.offsets[0] -% i32(i) *% step == delay_at(log, step, i)
  }

  delays.pack(
    edit words[size..],
    count,
    i => readings.offsets[i] -% readings.offsets[0] -% i32(i) *% step,
  )
  prove words[..size] == front
  prove is_packed(log, words, lowest, highest, step, is_in_tenths)

  Block {
    began: readings.time(0),
    ended: last + 1,
    step,
    longest_gap,
    lowest,
    highest,
    latest: readings.hundredths[count - 1],
    count: u16(count),
    is_in_tenths,
    words,
    log: proof_only(log),
  }
}

// Starts to bring the readings into this core's cache, for a block that will be unpacked soon.
pub fn Block.prefetch(self) {
  for at in 0..@words.size by lanes { @words.prefetch(at) }
}

pub simd fn Block.unpack(self, edit readings: Readings) {
  // It gives back just what was packed.
  claim never panics
  claim readings.are_of(self)

  scale = unit(@is_in_tenths)
  temperatures = Layout.of(@count, (@highest - @lowest) / scale)
  delays = Layout.of(@count, @delay())
  size = temperatures.size()
  readings.base = @began
  readings.count = @count
  temperatures.unpack(
    @words[..size],
    edit readings.hundredths,
    (_, above) => @lowest +% above *% scale,
  )
  delays.unpack(@words[size..], edit readings.offsets, (i, delay) => i32(i) *% @step +% delay)
}

// All the readings of some blocks.
pub spec fn log_of(blocks: [Block]) -> [Entry] {
  claim end_of(result) == if blocks.size == 0 { 0 } else { blocks[blocks.size - 1].ended }
  claim (result.size == 0) == (blocks.size == 0)
  claim blocks.size == 0 or result[0].time == blocks[0].began

  last = blocks.last() else return []
  log_of(blocks[..blocks.size - 1]) + last.log
}

pub spec fn are_in_order(blocks: [Block]) -> Bool {
  every i in 1..blocks.size { blocks[i - 1].ended <= blocks[i].began }
}

// Whether they're in order from second 0.
pub spec fn are_a_trace(blocks: [Block]) -> Bool {
  are_in_order(blocks) and (blocks.size == 0 or blocks[0].began == 0)
}

// Gathers readings into blocks.
pub type Packer {
  pub readonly ended: Size = 0,              // The second after the last reading.
  pub readonly latest: Temperature? = none,  // That reading's temperature.
  blocks: List<Block> = [],
  pending: Readings = Readings {},
}
  claim are_in_order(@blocks) and @pending.are_valid()
  claim (@latest is none) == (@ended == 0)
  claim if @pending.count == 0 {
    ended(@blocks) <= @ended
  } else {
    ended(@blocks) <= @pending.base + @pending.offsets[0]
      and @ended == @pending.base + @pending.offsets[@pending.count - 1] + 1
  }

// The readings that it has been given, and hasn't yet handed on.
pub spec fn Packer.log(self) -> [Entry] { log_of(@blocks) + @pending.log() }

pub fn Packer.new() -> Packer {
  claim result.log() == [] and result.ended == 0

  Packer {}
}

pub fn Packer.add(edit self, time: Seconds, measured: Temperature) {
  require time >= @ended
  claim never panics
  claim @log() == (old self).log() + [Entry { time, hundredths: measured.units }]
  claim @ended == time + 1 and @latest == measured

  if @pending.count == capacity or time - @pending.base > i32.max_value() { @flush() }
  if @pending.count == 0 { @pending.base = time }
  @pending.offsets[@pending.count] = i32(time - @pending.base)
  @pending.hundredths[@pending.count] = i32(measured.units)
  @pending.count += 1
  @ended = time + 1
  @latest = measured
}

pub fn Packer.add_block(edit self, take block: Block) {
  require block.began >= @ended
  claim @log() == (old self).log() + block.log and @ended == block.ended
  claim @latest?.units == block.log[block.log.size - 1].hundredths

  @flush()
  @ended = block.ended
  @latest = temperature(block.latest)
  @blocks.push(block)
}

fn Packer.flush(edit self) {
  claim never panics
  claim @pending.count == 0 and log_of(@blocks) == (old self).log() and @ended == old @ended
  claim @latest == old @latest

  if @pending.count == 0 { return }
  @blocks.push(Block.pack(@pending) else panic("`add` takes only rising times"))
  @pending.count = 0
}

// Returns the blocks so far, which may leave out the latest readings.
pub fn Packer.take_blocks(edit self) -> List<Block> {
  claim log_of(result) + @log() == (old self).log() and are_in_order(result)
  claim @latest == old @latest and @ended == old @ended

  replace(edit @blocks, [])
}

pub fn Packer.finish(take self) -> List<Block> {
  claim never panics
  claim log_of(result) == @log() and are_in_order(result)

  @flush()
  @blocks
}

// The plain simulator takes a Trace, so these two convert.
pub fn of_trace(trace: Trace) -> List<Block> {
  claim never panics
  claim are_a_trace(result) and trace.follows(log_of(result))

  var packer = Packer()
  for reading in trace.readings { packer.add(reading.time, reading.temperature) }

  proof follows_its_own_readings(trace, packer.log())
  packer.finish()
}

pub fn to_trace(blocks: [Block], max_gap: MaxGap) -> Trace {
  claim result.follows(log_of(blocks)) and result.max_gap == max_gap

  var trace = Trace(max_gap), readings = Readings {}
  for at, block in blocks {
    block.unpack(edit readings)
    for i in 0..readings.count {
      invariant trace.follows(log_of(blocks[..at]) + block.log[..i])

      trace.add(readings.time(i), temperature(readings.hundredths[i]))
    }
  }

  trace
}
