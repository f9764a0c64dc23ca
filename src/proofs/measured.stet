// Why each tick's key picks the cell of the reading that stands at that tick.
part of measured

spec fn time_of(readings: Readings, index: Index) -> Int { readings.base + readings.offsets[index] }

spec fn until_of(readings: Readings, index: Index, until: Int) -> Int {
  if index + 1 < readings.count { time_of(readings, index + 1) } else { until }
}

// What's measured at `time`, from this reading up to the next.
spec fn shown_at(readings: Readings, index: Index, until: Int, max_gap: Int, time: Int) -> Int? {
  taken = time_of(readings, index)
  stands = until_of(readings, index, until) - taken <= max_gap
  if time == taken or stands { readings.hundredths[index] } else { none }
}

spec fn all_stand(readings: Readings, until: Int, max_gap: Int) -> Bool {
  every i in 0..readings.count {
    until_of(readings, i, until) - time_of(readings, i) <= max_gap
  }
}

// Whether these are the readings that stand in the log, from the first of them up to `until`.
spec fn cover(readings: Readings, until: Int, log: [Entry], max_gap: Int) -> Bool {
  opaque
  every i in 0..readings.count {
    0 <= time_of(readings, i) < until_of(readings, i, until) <= until
      and blocks.is_temperature(readings.hundredths[i])
      and every time in time_of(readings, i)..until_of(readings, i, until) {
        measured_at(log, max_gap, time) == shown_at(readings, i, until, max_gap, time)
      }
  }
}

spec fn width_for(hundredths: Int) -> Int {
  5 + Int(hundredths >= 1000) + Int(hundredths >= 10_000) + Int(hundredths >= 100_000)
}

spec fn is_cell(cell: u64, hundredths: Int) -> Bool {
  opaque
  spells(cell, measured_text(hundredths)) and cells.width(cell) == width_for(hundredths)
}

spec fn is_palette(palette: Palette, start: Int, end: Int) -> Bool {
  opaque
  end - start <= capacity and every hundredths in max(start, 0)..min(end, 1_000_000) {
    is_cell(palette[hundredths - start], hundredths)
  }
}

spec fn are_keys(
  keys: [Key; capacity],
  readings: Readings,
  palette: Palette,
  width: Width?,
) -> Bool {
  opaque
  every i in 0..readings.count { shows(palette[keys[i]], width, readings.hundredths[i]) }
}

// Whether these are the keys of the ticks from `from` on.
spec fn is_window(
  keys: [Key],
  from: Int,
  tick: Int,
  palette: Palette,
  width: Width?,
  log: [Entry],
  max_gap: Int,
) -> Bool {
  every i, key in keys {
    shows(palette[key], width, measured_at(log, max_gap, from + i * tick))
  }
}

// Whether it knows which block comes next.
spec fn Column.follows(self, trace: [Block]) -> Bool {
  are_a_trace(trace)
    and @next_block <= trace.size
    and @block_until == blocks.start_of_block(trace, @next_block)
    and is_palette(@palette, @palette_start, @palette_end)
    and @palette[blank] == blank_cell
}

// Whether what it has unpacked is right, and hasn't gone past `time`.
spec fn Column.is_ready(self, log: [Entry], time: Int) -> Bool {
  if @source is :past_end { return time >= @block_until }
  window_began = @window_until - @window_count * @tick
  cover(@readings, @block_until, log, @max_gap)
    and @readings.base <= time
    and @index < @readings.count
    and time_of(@readings, @index) <= time
    and (@source is :too_wide
      or (are_keys(@reading_keys, @readings, @palette, @width)
        and (if @has_dropout {
          @source is :uneven and shows(@palette[blank], @width, none)
        } else {
          all_stand(@readings, @block_until, @max_gap)
        })
        and @window_index < @readings.count
        and time_of(@readings, @window_index) <= max(time, @window_until)
        and @window_until % @tick == 0
        and (time >= @window_until
          or (window_began <= time
            and is_window(
              @window_keys[..@window_count],
              window_began,
              @tick,
              @palette,
              @width,
              log,
              @max_gap,
            )))))
    and (@source is not :one_per_tick
      or every i in 0..@readings.count { @readings.offsets[i] == i * @tick })
}

spec fn Column.has_loaded(self, trace: [Block], time: Int) -> Bool {
  if @source is not :past_end { return time < @block_until }
  time >= logged.end_of(log_of(trace)) and shows(@palette[blank], @width, none)
}

pub spec fn Column.is_new(self) -> Bool {
  @source is :past_end
    and @next_block == 0
    and @block_until == 0
    and @palette_start == @palette_end
    and @palette[blank] == blank_cell
}

pub spec fn Column.can_move_to(self, trace: [Block], time: Int) -> Bool {
  opaque
  @follows(trace) and @is_ready(log_of(trace), time)
}

pub spec fn Column.is_at(self, trace: [Block], time: Size) -> Bool {
  opaque
  @follows(trace)
    and @is_ready(log_of(trace), time)
    and @has_loaded(trace, time)
    and (time < @window_until
      or @source is :past_end | :too_wide
      or (@source is :one_per_tick and time <= time_of(@readings, @readings.count - 1)))
}

pub proof fn starting(column: Column, trace: [Block], time: Size) {
  require column.is_new() and are_a_trace(trace)
  claim column.can_move_to(trace, time)
}

pub proof fn going_on(column: Column, trace: [Block], time: Size, later: Int) {
  require column.is_at(trace, time) and time <= later
  claim column.can_move_to(trace, later)
}

proof fn a_loaded_block(trace: [Block], max_gap: Int, index: Int, readings: Readings) {
  require are_a_trace(trace) and 0 <= index < trace.size and readings.are_of(trace[index])

  spec until = blocks.start_of_block(trace, index + 1)
  claim cover(readings, until, log_of(trace), max_gap)
  claim if max(trace[index].longest_gap, until - (trace[index].ended - 1)) <= max_gap {
    all_stand(readings, until, max_gap)
  }

  claim time_of(readings, 0) == trace[index].began
  claim every i in 0..readings.count {
    trace[index].lowest <= readings.hundredths[i] <= trace[index].highest
  }

  block = trace[index]

  prove every i in 0..readings.count {
    block.began <= time_of(readings, i) < until_of(readings, i, until) <= until
  }

  prove every i in 0..readings.count {
    every time in time_of(readings, i)..until_of(readings, i, until) {
      measured_at(log_of(trace), max_gap, time) == shown_at(readings, i, until, max_gap, time)
    }
  } by {
    blocks.a_block_stands(trace, max_gap, index, time)
    logged.an_entry_stands(block.log, max_gap, i, min(time, block.ended - 1))
  }
}

// If the lowest and the highest have the same width, so do all between.
proof fn the_same_width(column: Column, lowest: Int, highest: Int) {
  require every i in 0..column.readings.count {
    lowest <= column.readings.hundredths[i] <= highest
      and is_cell(column.palette[column.reading_keys[i]], column.readings.hundredths[i])
  }

  require column.width is none
    or (column.width == width_for(lowest) and column.width == width_for(highest))
  claim are_keys(column.reading_keys, column.readings, column.palette, column.width)
}

proof fn a_reading_for_each_tick(column: Column, log: [Entry], time: Int, first: Int, end: Int) {
  spec tick = column.tick

  require column.source is :one_per_tick and column.is_ready(log, time)
  require first * tick <= time - column.readings.base < (first + 1) * tick
  require 0 <= first <= end <= column.readings.count
    and time + (end - first - 1) * tick < column.block_until

  claim is_window(
    column.reading_keys[first..end],
    time,
    tick,
    column.palette,
    column.width,
    log,
    column.max_gap,
  )

  prove every i in 0..end - first {
    measured_at(log, column.max_gap, time + i * tick) == column.readings.hundredths[first + i]
  } by {
    prove time_of(column.readings, first + i)
      <= time + i * tick
      < until_of(column.readings, first + i, column.block_until)
  }
}
