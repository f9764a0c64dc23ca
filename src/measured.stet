// The listing's `measured` column: the reading that stands at each tick, going forward. A tick gets
// a key, which picks its cell from a palette.
import ./blocks { Block, Count, Index, Readings, are_a_trace, capacity, log_of }
import ./cells { Width, spells }
import ./dropout { MaxGap, covered_until }
import ./logged { Entry, measured_at }
import ./units { Temperature, TickLength, temperature_text, ticks_in }

part proofs/measured

pub type Key = u16 where it <= capacity
type Palette = [u64; capacity + 1]

// The key of a tick that has no reading. Its cell is the palette's last, which never changes.
const blank: Key = capacity
const blank_cell = cells.of_text(",")

// A vector of keys is stored at once, and may reach past the last that's wanted.
const keys_per_store = 16

pub type Column {
  // Each cell ends with its comma. They all have this width, unless it's none.
  pub readonly palette: Palette = [blank_cell; capacity + 1],
  pub readonly width: Width? = none,
  pub readonly tick: TickLength,
  pub readonly max_gap: MaxGap,

  // A kiln changes slowly, so a palette of consecutive temperatures serves many blocks.
  palette_start: i32 = 0,
  palette_end: i32 = 0,

  // The block that's unpacked, when the next one begins, and the current reading.
  source: Source = :past_end,
  next_block: Size = 0,
  block_until: Size = 0,
  has_dropout: Bool = false,  // In it, or before the next.
  readings: Readings = Readings {},
  reading_keys: [Key; capacity] = [0; capacity],
  index: Size = 0,

  // If readings and ticks aren't one to one, these are the keys of the ticks in a short window.
  window_keys: [Key; capacity + keys_per_store] = [0; capacity + keys_per_store],
  window_count: Count = 0,
  window_until: Size = 0,
  window_index: Size = 0,  // The last reading in the window, which may be ahead of `index`.
}

type Source = one_per_tick | uneven | too_wide | past_end

// The column's text, with its comma.
pub spec fn measured_text(hundredths: Int?) -> [u8] {
  (if hundredths is some(known) { temperature_text(known) } else { [] }) + ","
}

// Whether the cell has that text, and the width if there is one.
pub spec fn shows(cell: u64, width: Width?, hundredths: Int?) -> Bool {
  opaque
  spells(cell, measured_text(hundredths)) and (width is none or width == cells.width(cell))
}

pub fn Column.new(tick: TickLength, max_gap: MaxGap) -> Column {
  claim result.tick == tick and result.max_gap == max_gap and result.is_new()

  Column { tick, max_gap }
}

// Call this before asking about `time`.
pub inline fn Column.move_to(edit self, trace: [Block], time: Size) {
  proved require @can_move_to(trace, time) and time % @tick == 0
  claim @is_at(trace, time)

  if time >= @block_until { @load(trace, time) }
  if time >= @window_until and @needs_window(time) { @fill_window(time, proof_only(log_of(trace))) }
}

const blank_keys: [Key; capacity] = [blank; capacity]

// Returns the keys of one or more ticks from `time` on, or of none if the temperatures there don't
// fit in cells.
pub inline fn Column.keys_from(self, trace: ProofOnly<List<Block>>, time: Size) -> [Key] {
  proved require @is_at(trace, time) and time % @tick == 0
  claim every i, key in result {
    shows(@palette[key], @width, measured_at(log_of(trace), @max_gap, time + i * @tick))
  }

  if @source is :past_end { return blank_keys[..] }
  if @source is :too_wide { return blank_keys[..0] }
  if @needs_window(time) {
    left = ticks_in(@window_until - time, @tick)
    proof units.whole_ticks(time, @window_until, left, @tick)
    return @window_keys[@window_count - left..@window_count]
  }

  first = ticks_in(time - @readings.base + 1, @tick) - 1
  end = min(@readings.count, first + ticks_in(@block_until - time, @tick))
  proof a_reading_for_each_tick(self, log_of(trace), time, first, end)
  @reading_keys[first..end]
}

pub fn Column.temperature_at(edit self, trace: ProofOnly<List<Block>>, time: Size) -> Temperature? {
  proved require @is_at(trace, time)
  claim never panics
  claim terminates
  claim result?.units == measured_at(log_of(trace), @max_gap, time) and @is_at(trace, time)

  if @source is :past_end { return none }
  while @until(@index) <= time { @index += 1 }
  if time >= @covered_until(@index) { return none }
  blocks.temperature(@readings.hundredths[@index])
}

inline fn Column.needs_window(self, time: Size) -> Bool {
  @source is :uneven or (@source is :one_per_tick and time > @readings.time(@readings.count - 1))
}

inline fn Column.until(self, index: Size) -> Size {
  if index + 1 < @readings.count { @readings.time(index + 1) } else { @block_until }
}

inline fn Column.covered_until(self, index: Size) -> Int {
  covered_until(@readings.time(index), @until(index), @max_gap)
}

// Unpacks the block that covers `time`.
fn Column.load(edit self, trace: [Block], time: Size) {
  proved require @follows(trace) and time >= @block_until
  claim never panics
  claim terminates
  claim @follows(trace) and @is_ready(log_of(trace), time) and @has_loaded(trace, time)

  @window_until = 0
  if time >= blocks.ended(trace) {
    @source = :past_end
    @width = 1
    return
  }

  @next_block += 1
  if trace.get(@next_block) is some(next) and next.began <= time {
    @next_block = trace.partition_point(block => block.began <= time)
  }

  if trace.get(@next_block) is some(next) { next.prefetch() }
  trace.prefetch(@next_block + 2)
  block = trace[@next_block - 1]
  block.unpack(edit @readings)
  @block_until = trace.get(@next_block)?.began else block.ended
  proof a_loaded_block(trace, @max_gap, @next_block - 1, @readings)
  @index = 0
  @window_index = 0
  if not cells.fits(block.lowest) or not cells.fits(block.highest) {
    @source = :too_wide
    return
  }

  @has_dropout = block.longest_gap > @max_gap or @block_until - (block.ended - 1) > @max_gap
  is_one_per_tick = block.is_even() and block.step == @tick and not @has_dropout
  @source = if is_one_per_tick { :one_per_tick } else { :uneven }
  width = width_of(block.lowest)
  @width = if width == width_of(block.highest) and not @has_dropout { width } else { none }
  @choose_keys(block.lowest, block.highest)
  proof the_same_width(self, block.lowest, block.highest)
}

fn width_of(hundredths: i32) -> Width {
  proved require cells.fits(hundredths)
  claim result == width_for(hundredths)

  cells.width(cells.of_temperature(u32(hundredths), ','))
}

const lanes = 16

simd fn Column.choose_keys(edit self, lowest: i32, highest: i32) {
  proved require cells.fits(lowest) and cells.fits(highest) and lowest <= highest
  proved require every i in 0..@readings.count { lowest <= @readings.hundredths[i] <= highest }
  proved require is_palette(@palette, @palette_start, @palette_end)
  claim is_palette(@palette, @palette_start, @palette_end)
    and @palette[blank] == old @palette[blank]
  claim every i in 0..@readings.count {
    is_cell(@palette[@reading_keys[i]], @readings.hundredths[i])
  }

  count = @readings.count
  if highest - lowest >= capacity {
    // It's less work to give each reading a cell of its own.
    make_cells(count, edit @palette, i => @readings.hundredths[i])
    @palette_end = @palette_start
    for i in 0..count { @reading_keys[i] = u16(i) }
    return
  }

  if lowest < @palette_start or highest >= @palette_end {
    needed = highest - lowest + 1
    size = min(2 * needed + lanes, capacity)
    first = lowest - (size - needed) / 2
    make_cells(size, edit @palette, i => first +% i32(i))
    (@palette_start, @palette_end) = (first, first + size)
  }

  // The palette covers every reading, so the mask only spares the loop a guard.
  proof unfold is_palette(@palette, @palette_start, @palette_end)
  start = @palette_start
  for i in 0..count {
    @reading_keys[i] = u16.wrap(@readings.hundredths[i] -% start) & (capacity - 1)
  }
}

// Goes on to the end of a row of lanes. A cell means nothing if its temperature doesn't fit.
inline fn make_cells(count: Count, edit made: Palette, hundredths_at: fn(Index) -> i32) {
  claim made[blank] == old made[blank]
  claim every i in 0..count {
    if cells.fits(hundredths_at(i)) { is_cell(made[i], hundredths_at(i)) }
  }

  for row in 0..count.ceil_div(lanes) {
    var hundredths = [u32(0); lanes]
    for k in 0..lanes { hundredths[k] = u32.wrap(hundredths_at(row * lanes + k)) }
    for k in 0..lanes {
      made[row * lanes + k] = cells.of_temperature(hundredths[k], ',')
    }
  }
}

simd fn Column.fill_window(edit self, from: Size, log: ProofOnly<List<Entry>>) {
  proved require @source is :uneven | :one_per_tick
  proved require @is_ready(log, from) and @window_until <= from < @block_until and from % @tick == 0
  proved require @block_until <= units.max_seconds + 1
  claim never panics
  claim terminates
  claim @is_ready(log, from) and from < @window_until

  var time = from, count: Size = 0, index = @window_index
  (tick, has_dropout) = (@tick, @has_dropout)
  loop {
    invariant time == from + count * tick and time < @block_until and count < capacity
    invariant index < @readings.count and time_of(@readings, index) <= time
    invariant is_window(@window_keys[..count], from, tick, @palette, @width, log, @max_gap)
    decreases (@readings.count - index, capacity - count)

    next = @until(index)
    if time < next {
      covered = if has_dropout { @covered_until(index) } else { next }
      (key, until) = if time < covered { (@reading_keys[index], covered) } else { (blank, next) }
      end = min(count + ticks_in(until - time, tick), capacity)
      fill_keys(edit @window_keys, count, end, key)
      time += (end - count) * tick
      count = end
      if count == capacity or time >= @block_until { break }
    }

    if not has_dropout or time >= next { index += 1 }
  }

  @window_index = index
  @window_count = count
  @window_until = time
}

inline fn fill_keys(edit keys: [Key; capacity + keys_per_store], first: Size, end: Size, key: Key) {
  require first < end <= capacity
  claim keys[..first] == (old keys)[..first] and every j in first..end { keys[j] == key }

  var at = first
  while at < end {
    for k in 0..keys_per_store { keys[at + k] = key }
    at += keys_per_store
  }
}
