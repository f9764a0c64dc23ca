// The listing's `measured` column: the reading that stands at each tick, going forward.
import ./blocks { Block, Readings, capacity }
import ./cells { Width }
import ./units { Temperature, TickLength, ticks_in }

// A vector of cells is stored at once, and may reach past the last that's wanted.
const cells_per_store = 8

pub type Column {
  tick: TickLength,

  // The block that's unpacked, which stands until `block_until`, and the current reading in it.
  readings: Readings = Readings {},
  block_until: Size = 0,
  index: Size = 0,
  has_cells: Bool = false,
  width: Width? = none,
  is_one_per_tick: Bool = false,
  reading_cells: [u64; capacity] = [0; capacity],

  // If readings and ticks aren't one to one, these are the cells of the ticks in a short window.
  tick_cells: [u64; capacity + cells_per_store] = [0; capacity + cells_per_store],
  window_count: blocks.Count = 0,
  window_until: Size = 0,
  window_index: Size = 0,  // The last reading in the window, which may be ahead of `index`.
}

pub fn Column.new(tick: TickLength) -> Column { Column { tick } }

// Unpacks the block that covers `time`, unless it's past the end of the trace.
fn Column.load(edit self, trace: [Block], time: Size) {
  next = trace.partition_point(block => block.began <= time)
  block = trace[next - 1]
  block.unpack(edit @readings)
  @block_until = trace.get(next)?.began else block.ended
  @index = 0
  @window_index = 0
  @is_one_per_tick = block.is_even() and block.step == @tick
  @has_cells = cells.fits(block.lowest) and cells.fits(block.highest)
  if not @has_cells { return }
  width = cells.width(cells.of_temperature(u32(block.lowest), ','))
  is_one_width = width == cells.width(cells.of_temperature(u32(block.highest), ','))
  @width = if is_one_width { width } else { none }
  make_cells(@readings, edit @reading_cells)
}

const lanes = 16

// Goes on to the end of a row of lanes, past `count`.
simd fn make_cells(readings: Readings, edit made: [u64; capacity]) {
  for row in 0..readings.count.ceil_div(lanes) {
    var hundredths = [u32(0); lanes]
    for k in 0..lanes {
      hundredths[k] = u32.wrap(readings.hundredths[row * lanes + k])
    }

    for k in 0..lanes {
      made[row * lanes + k] = cells.of_temperature(hundredths[k], ',')
    }
  }
}

// Returns whether a reading covers `time`.
inline fn Column.reach(edit self, trace: [Block], time: Size) -> Bool {
  if time < @block_until { return true }
  if time >= blocks.ended(trace) { return false }
  @load(trace, time)
  true
}

inline fn Column.until(self, index: Size) -> Size {
  if index + 1 < @readings.count { @readings.time(index + 1) } else { @block_until }
}

pub fn Column.temperature_at(edit self, trace: [Block], time: Size) -> Temperature? {
  if not @reach(trace, time) { return none }
  while @until(@index) <= time { @index += 1 }
  blocks.temperature(@readings.hundredths[@index])
}

inline fn Column.needs_window(self, time: Size) -> Bool {
  not @is_one_per_tick or time > @readings.time(@readings.count - 1)
}

// Call this before `cells_from`.
pub inline fn Column.move_to(edit self, trace: [Block], time: Size) {
  if @reach(trace, time) and time >= @window_until and @needs_window(time) { @fill_window(time) }
}

const no_readings = [u64(','); capacity]

// Returns the cells of one or more ticks from `time` on, each with its comma, or of none if the
// temperatures there don't fit in cells.
pub inline fn Column.cells_from(self, time: Size) -> [u64] {
  if time >= @block_until { return no_readings[..] }
  if not @has_cells { return no_readings[..0] }
  if @needs_window(time) {
    return @tick_cells[@window_count - ticks_in(@window_until - time, @tick)..@window_count]
  }

  first = ticks_in(time - @readings.base + 1, @tick) - 1
  @reading_cells[first..min(@readings.count, first + ticks_in(@block_until - time, @tick))]
}

// The width of all of those cells, unless they may differ.
pub fn Column.width_at(self, time: Size) -> Width? {
  if time >= @block_until { 1 } else { @width }
}

simd fn Column.fill_window(edit self, from: Size) {
  var time = from, count: Size = 0, index = @window_index
  while count < capacity and time < @block_until {
    while @until(index) <= time { index += 1 }
    end = min(count + ticks_in(@until(index) - time, @tick), capacity)
    row = [@reading_cells[index]; cells_per_store]
    for at in count..end by cells_per_store { @tick_cells[at..at + cells_per_store].copy_from(row) }
    time += (end - count) * @tick
    count = end
  }

  @window_index = index
  @window_count = count
  @window_until = time
}
