// Why the stores write the listing's rows. Cells make up a row, rows a stretch, and stretches a
// piece.
part of listing

// The rows of the ticks from `from` up to `until`.
pub spec fn rows_between(firing: Firing, from: Int, until: Int) -> [u8] {
  decreases max(until - from, 0)

  if until <= from { return [] }
  rows_between(firing, from, until - firing.tick) + row_at(firing, until - firing.tick)
}

spec fn row_at(firing: Firing, time: Int) -> [u8] {
  opaque
  index = firing.times.find_where(times => time < times.ended) else return []
  if index >= firing.schedule.segments.size { return [] }
  way = firing.course(index)
  clock = way.clock_at(time) else return []
  is_held = way.is_held(time, clock) else return []
  row_text(
    index,
    time,
    way.segment.setpoint(clock).units,
    measured_at(firing.log, firing.max_gap, time),
    is_held,
  )
}

// Pieces that meet make up the rows of both.
pub proof fn joining_pieces(firing: Firing, from: Int, middle: Int, ticks: Int) {
  spec until = middle + ticks * firing.tick

  require from <= middle and ticks >= 0
  decreases ticks

  claim rows_between(firing, from, until)
    == rows_between(firing, from, middle) + rows_between(firing, middle, until)

  if ticks > 0 { joining_pieces(firing, from, middle, ticks - 1) }
}

proof fn a_row(firing: Firing, index: Int, time: Int, clock: Size, is_held: Bool) {
  require 0 <= index < min(firing.times.size, firing.schedule.segments.size)

  spec way = firing.course(index)

  require way.clock_at(time) == clock
    and way.is_held(time, clock) == is_held
    and time < firing.times[index].ended

  claim row_at(firing, time) == row_text(
    index,
    time,
    way.segment.setpoint(clock).units,
    measured_at(firing.log, firing.max_gap, time),
    is_held,
  )

  firing_basics(firing)
}

proof fn whole_segments(firing: Firing, run: [Stepped], count: Int) {
  require firing.setup().has_run(firing.times, run) and 0 <= count <= run.size
  decreases count
  claim rows_between(firing, 0, course.start_of(firing.times, count))
    == plain_listing(run[..count], firing.log, firing.max_gap)

  if count > 0 {
    whole_segments(firing, run, count - 1)
    ticks = run[count - 1].ticks
    some_ticks(firing, count - 1, ticks, ticks.size)
  }
}

proof fn some_ticks(firing: Firing, index: Int, ticks: [Tick], count: Int) {
  require 0 <= index < min(firing.times.size, firing.schedule.segments.size)
    and 0 <= count <= ticks.size

  spec way = firing.course(index)

  require way.has_ticks(ticks, firing.times[index].ended)
  decreases count

  claim rows_between(firing, 0, way.began + count * firing.tick)
    == rows_between(firing, 0, way.began) + ticks[..count].flat_map(
      row => row_text(
        index,
        row.time,
        row.setpoint.units,
        measured_at(firing.log, firing.max_gap, row.time),
        row.is_held,
      )
    )

  if count > 0 {
    some_ticks(firing, index, ticks, count - 1)
    last = ticks[count - 1]
    a_row(firing, index, last.time, last.clock, last.is_held)
  }
}

spec fn setpoint_in(stretch: Stretch, segment: Segment, tick: Int, index: Int) -> Int {
  clock = if stretch.is_held { stretch.clock } else { stretch.clock + index * tick }
  if 0 <= clock <= 1 << 56 { segment.setpoint(clock).units } else { 0 }
}

// The rows of a stretch's first `count` ticks.
spec fn rows_of(
  stretch: Stretch,
  segment: Segment,
  tick: Int,
  log: [Entry],
  max_gap: Int,
  count: Int,
) -> [u8] {
  if count <= 0 { return [] }
  time = stretch.time + (count - 1) * tick
  setpoint = setpoint_in(stretch, segment, tick, count - 1)
  rows_of(stretch, segment, tick, log, max_gap, count - 1)
    + row_text(stretch.segment, time, setpoint, measured_at(log, max_gap, time), stretch.is_held)
}

proof fn a_stretch_of_rows(firing: Firing, from: Int, stretch: Stretch, count: Int) {
  require stretch.is_in(firing) and from <= stretch.time and 0 <= count <= stretch.ticks
  decreases count
  claim rows_between(firing, from, stretch.time + count * firing.tick)
    == rows_between(firing, from, stretch.time) + rows_of(
      stretch,
      firing.schedule.segments[stretch.segment],
      firing.tick,
      firing.log,
      firing.max_gap,
      count,
    )

  if count > 0 {
    a_stretch_of_rows(firing, from, stretch, count - 1)
    passed = (count - 1) * firing.tick
    clock = if stretch.is_held { stretch.clock } else { stretch.clock + passed }
    a_row(firing, stretch.segment, stretch.time + passed, clock, stretch.is_held)
  }
}

spec fn Writer.is_ready(self, trace: [Block], time: Int) -> Bool {
  @measured.tick == @tick
    and @measured.can_move_to(trace, time)
    and if @segment is some(index) and @segment_cell is some(cell) {
      spells(cell, signed_decimal(index + 1) + ",")
    }
}

spec fn text_of(cell: u64) -> [u8] {
  opaque

  claim spells(cell, result)

  range_list(0, cells.width(cell)).map(k => u8.wrap(cell >> (8 * k)))
}

proof fn one_spelling(cell: u64, text: [u8]) {
  require spells(cell, text)
  claim text_of(cell) == text
}

spec fn row_of_cells(shared: Shared, second: Int, measured: u64) -> [u8] {
  opaque
  text_of(shared.thousands)
    + cells.three_digits(second)
    + ","
    + text_of(shared.segment)
    + text_of(shared.setpoint)
    + text_of(measured)
    + text_of(shared.state)
}

spec fn rows_of_cells(shared: Shared, tick: Int, measured: Column, keys: [Key]) -> [u8] {
  last = keys.last() else return []
  rows_of_cells(shared, tick, measured, keys[..keys.size - 1])
    + row_of_cells(shared, shared.second + (keys.size - 1) * tick, measured.palette[last])
}

spec fn have_its_width(keys: [Key], measured: Column) -> Bool {
  every key in keys {
    measured.width is none or measured.width == cells.width(measured.palette[key])
  }
}

// The cells that some rows share, and a key for each, make up just those rows.
proof fn shared_cells(
  stretch: Stretch,
  segment: Segment,
  log: [Entry],
  done: Int,
  shared: Shared,
  column: Column,
  keys: [Key],
) {
  spec tick = column.tick
  spec time = stretch.time + done * tick
  spec setpoint = setpoint_in(stretch, segment, tick, done)

  require done >= 0
    and time >= 1000
    and shared.second == time % 1000
    and shared.second + (keys.size - 1) * tick < 1000
  require spells(shared.thousands, signed_decimal(time / 1000))
  require spells(shared.segment, signed_decimal(stretch.segment + 1) + ",")
  require spells(shared.setpoint, temperature_text(setpoint) + ",")
  require spells(shared.state, if stretch.is_held { "held\n" } else { "running\n" })
  require every i in 0..keys.size { setpoint_in(stretch, segment, tick, done + i) == setpoint }
  require every i, key in keys {
    shows(column.palette[key], column.width, measured_at(log, column.max_gap, time + i * tick))
  }

  decreases keys.size

  claim shared.segment != 0 and have_its_width(keys, column)
  claim rows_of(stretch, segment, tick, log, column.max_gap, done + keys.size)
    == rows_of(stretch, segment, tick, log, column.max_gap, done)
      + rows_of_cells(shared, tick, column, keys)

  if keys.size > 0 {
    last = keys.size - 1
    shared_cells(stretch, segment, log, done, shared, column, keys[..last])
    then = time + last * tick
    cell = column.palette[keys[last]]
    cells_of_a_row(
      shared,
      cell,
      stretch.segment,
      then,
      setpoint,
      measured_at(log, column.max_gap, then),
      stretch.is_held,
    )
  }
}

proof fn cells_of_a_row(
  shared: Shared,
  cell: u64,
  segment: Int,
  time: Int,
  setpoint: Int,
  measured: Int?,
  is_held: Bool,
) {
  spec state = if is_held { "held\n" } else { "running\n" }

  require time >= 1000 and spells(shared.thousands, signed_decimal(time / 1000))
  require spells(shared.segment, signed_decimal(segment + 1) + ",")
  require spells(shared.setpoint, temperature_text(setpoint) + ",")
  require spells(cell, measured_text(measured)) and spells(shared.state, state)

  claim row_of_cells(shared, time % 1000, cell)
    == row_text(segment, time, setpoint, measured, is_held)

  one_spelling(shared.setpoint, temperature_text(setpoint) + ",")
  cells.splitting_a_time(time)
}

spec fn has_cell(bytes: [u8], at: Int, cell: u64) -> Bool {
  0 <= at <= bytes.size - cells.width(cell)
    and every k in 0..cells.width(cell) { bytes[at + k] == u8.wrap(cell >> (8 * k)) }
}

proof fn after_four_bytes(cell: u32) {
  require cell != 0
  claim cells.width(u64(cell) << 32) == 4 + cells.width(cell) by bits
  claim every k in 0..4 {
    u8.wrap((u64(cell) << 32) >> (8 * (k + 4))) == u8.wrap(u64(cell) >> (8 * k))
  } by bits
}

proof fn a_stored_row(bytes: [u8], at: Int, shared: Shared, second: Int, measured: u64) {
  spec ending_at = at + cells.width(shared.thousands)
  spec setpoint_at = ending_at + 4 + cells.width(shared.segment)
  spec cell_at = setpoint_at + cells.width(shared.setpoint)
  spec state_at = cell_at + cells.width(measured)

  require 0 <= second < 1000 and has_cell(bytes, at, shared.thousands)
  require has_cell(bytes, ending_at, time_endings.cells[second])
  require has_cell(bytes, ending_at + 4, shared.segment)
    and has_cell(bytes, setpoint_at, shared.setpoint)
  require has_cell(bytes, cell_at, measured) and has_cell(bytes, state_at, shared.state)

  claim bytes[..state_at + cells.width(shared.state)]
    == bytes[..at] + row_of_cells(shared, second, measured)
}
