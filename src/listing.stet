// The setpoint of every tick, as CSV. It's made in pieces that don't depend on each other, so they
// can be made on any core, and a long firing takes no more memory than a short one.
import ./blocks { Block }
import ./buffers { Buffer }
import ./cells { Thousands, Width, time_endings }
import ./firing
import ./measured { Column, Key }
import ./replay { Replay, Stretch }
import ./segment { Segment }
import ./ticking { Tick }
import ./units { Temperature, TickLength, ticks_in }

pub const header = "seconds,segment,setpoint,measured,state\n"

// The ticks from a place in a firing up to `until`.
pub type Piece { pub readonly from: Replay, pub readonly until: Size }
  claim @from.time < @until <= @from.firing.ended() and @until % @from.firing.tick == 0

// Cuts off the next piece, of up to `ticks` ticks.
pub fn next_piece(edit replay: Replay, ticks: Size) -> Piece? {
  require ticks > 0

  // Each piece begins where the one before it ended, and they go on to the firing's end.
  claim (result is none) == (old replay.time == replay.firing.ended())
  claim replay.firing == old replay.firing
  claim if result is some(piece) { piece.from == old replay and piece.until == replay.time }

  ended = replay.firing.ended()
  if replay.time >= ended { return none }
  proof firing.firing_basics(replay.firing)
  proof units.ticks_later(replay.time, ticks, replay.firing.tick)
  piece = Piece { from: replay, until: min(replay.time + ticks * replay.firing.tick, ended) }
  while replay.next(piece.until) is not none {}
  piece
}

// The most that five cells take.
const row_room = 40

pub fn Piece.write(self, trace: [Block], edit out: Buffer) {
  tick = @from.firing.tick
  var writer = Writer { tick, measured: Column(tick) }, replay = @from
  out.reserve(ticks_in(@until - replay.time, tick) * row_room)
  while replay.next(@until) is some(stretch) {
    writer.add_stretch(@from.firing.schedule.segments[stretch.segment], trace, stretch, edit out)
  }
}

type Writer {
  tick: TickLength,
  measured: Column,
  thousands: Thousands = Thousands(),
  segment: Size? = none,
  segment_cell: u32? = none,
  scratch: List<u8> = [],
}

// What a run of rows have in common. `second` is the first row's index in `time_endings`.
data Shared { thousands: u64, second: Size, segment: u32, setpoint: u64, state: u64 }

const held = cells.of_text("held\n")
const running = cells.of_text("running\n")

fn Writer.add_stretch(
  edit self,
  segment: Segment,
  trace: [Block],
  stretch: Stretch,
  edit out: Buffer,
) {
  if @segment != stretch.segment {
    number = stretch.segment + 1
    @segment = stretch.segment
    @segment_cell = if number < 1000 { u32(cells.of_text("{number},")) } else { none }
  }

  var done: Size = 0
  while done < stretch.ticks {
    row = stretch.tick_at(done, segment, @tick)
    @measured.move_to(trace, row.time)
    keys = @measured.keys_from(row.time)
    if not keys.is_empty()
        and cells.fits(row.setpoint.units)
        and @segment_cell is some(segment_cell)
        and @thousands.move_to(row.time) is some(second) {
      var seconds = 1000 - second
      if not row.is_held {
        seconds = min(seconds, segment.steady_until(row.clock) - row.clock)
      }

      count = min(min(stretch.ticks - done, keys.size), ticks_in(seconds, @tick))
      shared = Shared {
        thousands: @thousands.cell,
        second,
        segment: segment_cell,
        setpoint: cells.of_temperature(u32(row.setpoint.units), ','),
        state: if row.is_held { held } else { running },
      }

      out.add_with(
        count * row_room,
        (edit room) => write_rows(edit room, shared, @tick, @measured, keys[..count]),
      )
      done += count
    } else {
      @scratch.clear()
      write_any_row(edit @scratch, stretch.segment, row, @measured.temperature_at(row.time))
      out.add(@scratch)
      done += 1
    }
  }
}

// Returns how many bytes the rows take. Its caller isn't `simd`, so that this isn't inlined there,
// where its loop would run short of registers.
simd fn write_rows(
  edit out: [u8],
  shared: Shared,
  tick: TickLength,
  measured: Column,
  keys: [Key],
) -> Size {
  require out.size >= keys.size * row_room
  require shared.second + (keys.size - 1) * tick < 1000

  if measured.width is some(width) {
    store_rows(edit out, shared, tick, measured, keys, _ => width)
  } else {
    store_rows(edit out, shared, tick, measured, keys, cells.width)
  }
}

// Each store covers the unused end of the one before it.
inline fn store_rows(
  edit out: [u8],
  shared: Shared,
  tick: TickLength,
  measured: Column,
  keys: [Key],
  width_of: fn(u64) -> Width,
) -> Size {
  require out.size >= keys.size * row_room
  require shared.second + (keys.size - 1) * tick < 1000

  segment = u64(shared.segment) << 32
  ending_at = cells.width(shared.thousands)
  setpoint_at = ending_at + cells.width(segment)
  measured_at = setpoint_at + cells.width(shared.setpoint)
  state_width = cells.width(shared.state)
  var cell_by_cell = [u8(0); 32], start = [u8(0); 32]
  cell_by_cell.store_le64(0, shared.thousands)
  cell_by_cell.store_le64(ending_at, segment)
  cell_by_cell.store_le64(setpoint_at, shared.setpoint)
  for k in 0..32 { start[k] = cell_by_cell[k] }

  var at: Size = 0
  for i, key in keys {
    invariant at <= i * row_room

    cell = measured.palette[key]
    state_at = measured_at + width_of(cell)
    for k in 0..32 { out[at + k] = start[k] }
    out.store_le32(at + ending_at, time_endings.cells[shared.second + i * tick])
    out.store_le64(at + measured_at, cell)
    out.store_le64(at + state_at, shared.state)
    at += state_at + state_width
  }

  at
}

fn write_any_row(edit out: List<u8>, segment: Size, row: Tick, measured: Temperature?) {
  out.extend_number(row.time, 10)
  out.push(',')
  out.extend_number(segment + 1, 10)
  out.push(',')
  units.write_temperature(edit out, row.setpoint)
  out.push(',')
  if measured is some(temperature) { units.write_temperature(edit out, temperature) }
  if row.is_held { out.extend(",held\n") } else { out.extend(",running\n") }
}
