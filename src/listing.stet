// The setpoint of every tick, as CSV. It's made in pieces that don't depend on each other, so they
// can be made on any core, and a long firing takes no more memory than a short one.
import ./blocks { Block, are_a_trace, log_of }
import ./buffers { Buffer }
import ./cells { Thousands, Width, spells, time_endings }
import ./firing { Firing, firing_basics }
import ./logged { Entry, measured_at }
import ./measured { Column, Key, measured_text, shows }
import ./replay { Replay, Stretch }
import ./segment { Segment }
import ./ticking { Stepped, Tick }
import ./trace { Trace }
import ./units { Temperature, TickLength, temperature_text, ticks_in }
import ./course

part proofs/listing

pub const header = "seconds,segment,setpoint,measured,state\n"

// `segment` counts from 0.
pub spec fn row_text(
  segment: Int,
  time: Int,
  setpoint: Int,
  measured: Int?,
  is_held: Bool,
) -> [u8] {
  opaque
  signed_decimal(time)
    + ","
    + signed_decimal(segment + 1)
    + ","
    + temperature_text(setpoint)
    + ","
    + measured_text(measured)
    + if is_held { "held\n" } else { "running\n" }
}

// A row for each of the plain simulator's ticks.
pub spec fn plain_listing(run: [Stepped], log: [Entry], max_gap: Int) -> [u8] {
  last = run.last() else return []
  plain_listing(run[..run.size - 1], log, max_gap) + last.ticks.flat_map(
    row => row_text(
      run.size - 1,
      row.time,
      row.setpoint.units,
      measured_at(log, max_gap, row.time),
      row.is_held,
    )
  )
}

// The rows of a whole firing are those of the plain simulator's ticks.
pub proof fn the_rows_are_the_plain_ones(firing: Firing, trace: Trace) {
  require trace.follows(firing.log) and trace.max_gap == firing.max_gap
  claim if ticking.step(firing.schedule, trace, firing.tick) returns run {
    rows_between(firing, 0, firing.ended()) == plain_listing(run, firing.log, firing.max_gap)
  }

  course.stepping_fits(firing.schedule, trace, firing.setup(), firing.times)
  whole_segments(firing, ticking.step(firing.schedule, trace, firing.tick), firing.times.size)
}

// The rows from a place in a firing on.
pub type Listing { pub readonly replay: Replay, trace: Frozen<List<Block>> }
  // Its measured temperatures are the ones that the firing was run against.
  claim are_a_trace(@trace) and log_of(@trace) == @replay.firing.log

pub fn Listing.new(take firing: Frozen<Firing>, take trace: List<Block>) -> Listing {
  proved require firing.has_pauses and are_a_trace(trace) and log_of(trace) == firing.log
  claim result.replay.firing == firing and result.replay.time == 0

  Listing { replay: Replay(firing), trace: Frozen.of(trace) }
}

// The rows from a place in a firing up to `until`.
pub type Piece { pub readonly from: Listing, pub readonly until: Size }
  claim @from.replay.time < @until <= @from.replay.firing.ended()
    and @until % @from.replay.firing.tick == 0

// Cuts off the next piece, of up to `ticks` ticks.
pub fn Listing.next_piece(edit self, ticks: Size) -> Piece? {
  require ticks > 0

  // Each piece begins where the one before it ended, and they go on to the firing's end.
  claim (result is none) == (old @replay.time == @replay.firing.ended())
  claim @replay.firing == old @replay.firing
  claim if result is some(piece) { piece.from == old self and piece.until == @replay.time }

  ended = @replay.firing.ended()
  if @replay.time >= ended { return none }
  proof firing_basics(@replay.firing)
  proof units.ticks_later(@replay.time, ticks, @replay.firing.tick)
  piece = Piece { from: self, until: min(@replay.time + ticks * @replay.firing.tick, ended) }
  while @replay.next(piece.until) is not none {}
  piece
}

// The most that five cells take.
const row_room = 40

pub fn Piece.write(self, edit out: Buffer) {
  spec from = @from.replay.time
  claim never panics
  claim terminates
  claim out.text() == (old out).text() + rows_between(@from.replay.firing, from, @until)

  firing = @from.replay.firing
  trace = @from.trace.value
  proof firing_basics(firing)
  var writer = Writer { tick: firing.tick, measured: Column(firing.tick, firing.max_gap) }
  var replay = @from.replay
  out.reserve(ticks_in(@until - replay.time, firing.tick) * row_room)

  // A new column can begin anywhere in the trace.
  proof measured.starting(writer.measured, trace, replay.time)
  loop {
    invariant replay.firing == firing and from <= replay.time <= @until
    invariant writer.tick == firing.tick
      and writer.measured.max_gap == firing.max_gap
      and writer.is_ready(trace, replay.time)
    invariant out.text() == (old out).text() + rows_between(firing, from, replay.time)
    decreases @until - replay.time

    stretch = replay.next(@until) else break
    prove firing.course(stretch.segment).is_held(
      stretch.time + (stretch.ticks - 1) * firing.tick,
      if stretch.is_held {
        stretch.clock
      } else {
        stretch.clock + (stretch.ticks - 1) * firing.tick
      },
    ) is not none
    writer.add_stretch(firing.schedule.segments[stretch.segment], trace, stretch, edit out)
    proof a_stretch_of_rows(firing, from, stretch, stretch.ticks)
  }
}

type Writer {
  tick: TickLength,
  measured: Column,
  thousands: Thousands = Thousands(),
  segment: Size? = none,
  segment_cell: u32? = none,
  scratch: List<u8> = [],
}

// What a run of rows have in common. `second` is the first row's index in `time_endings`.
data Shared { thousands: u64, second: Size, segment: u32, setpoint: u64, state: u64 }

const held = cells.of_text("held\n")
const running = cells.of_text("running\n")

fn Writer.add_stretch(
  edit self,
  segment: Segment,
  trace: [Block],
  stretch: Stretch,
  edit out: Buffer,
) {
  proved require @is_ready(trace, stretch.time) and stretch.time % @tick == 0
  proved require stretch.segment < 1 << 56
    and stretch.time + stretch.ticks * @tick <= course.latest_time
  proved require stretch.clock <= stretch.time
    and (stretch.is_held
      or segment.is_full()
      or stretch.clock + (stretch.ticks - 1) * @tick < segment.duration)
  claim never panics
  claim terminates
  claim @is_ready(trace, stretch.time + stretch.ticks * @tick)
  claim out.text()
    == (old out).text()
      + rows_of(stretch, segment, @tick, log_of(trace), @measured.max_gap, stretch.ticks)

  if @segment != stretch.segment {
    number = stretch.segment + 1
    @segment = stretch.segment
    @segment_cell = if number < 1000 { u32(cells.of_text("{number},")) } else { none }
  }

  var done: Size = 0
  while done < stretch.ticks {
    invariant done <= stretch.ticks and @segment == stretch.segment
    invariant @is_ready(trace, stretch.time + done * @tick)
    invariant out.text()
      == (old out).text() + rows_of(stretch, segment, @tick, log_of(trace), @measured.max_gap, done)

    row = stretch.tick_at(done, segment, @tick)
    proof units.ticks_later(stretch.time, done, @tick)
    @measured.move_to(trace, row.time)
    keys = @measured.keys_from(proof_only(trace), row.time)
    if not keys.is_empty()
        and cells.fits(row.setpoint.units)
        and @segment_cell is some(segment_cell)
        and @thousands.move_to(row.time) is some(second) {
      var seconds = 1000 - second
      if not row.is_held and not segment.is_full() {
        seconds = min(seconds, segment.steady_until(row.clock) - row.clock)
      }

      count = min(min(stretch.ticks - done, keys.size), ticks_in(seconds, @tick))
      shared = Shared {
        thousands: @thousands.cell,
        second,
        segment: segment_cell,
        setpoint: cells.of_temperature(u32(row.setpoint.units), ','),
        state: if row.is_held { held } else { running },
      }

      proof shared_cells(stretch, segment, log_of(trace), done, shared, @measured, keys[..count])
      out.add_with(
        count * row_room,
        (edit room) => write_rows(edit room, shared, @tick, @measured, keys[..count]),
      )
      done += count
    } else {
      @scratch.clear()
      write_any_row(
        edit @scratch,
        stretch.segment,
        row,
        @measured.temperature_at(proof_only(trace), row.time),
      )
      out.add(@scratch)
      done += 1
    }

    proof measured.going_on(@measured, trace, row.time, stretch.time + done * @tick)
  }
}

// Returns how many bytes the rows take. Its caller isn't `simd`, so that this isn't inlined there,
// where its loop would run short of registers.
simd fn write_rows(
  edit out: [u8],
  shared: Shared,
  tick: TickLength,
  measured: Column,
  keys: [Key],
) -> Size {
  require out.size >= keys.size * row_room
  require shared.second + (keys.size - 1) * tick < 1000
  proved require shared.segment != 0 and have_its_width(keys, measured)
  claim result <= out.size and out[..result] == rows_of_cells(shared, tick, measured, keys)

  if measured.width is some(width) {
    store_rows(edit out, shared, tick, measured, keys, _ => width)
  } else {
    store_rows(edit out, shared, tick, measured, keys, cells.width)
  }
}

// Each store covers the unused end of the one before it.
inline fn store_rows(
  edit out: [u8],
  shared: Shared,
  tick: TickLength,
  measured: Column,
  keys: [Key],
  width_of: fn(u64) -> Width,
) -> Size {
  require out.size >= keys.size * row_room
  require shared.second + (keys.size - 1) * tick < 1000
  proved require shared.segment != 0
  proved require every key in keys {
    width_of(measured.palette[key]) == cells.width(measured.palette[key])
  }

  claim result <= out.size and out[..result] == rows_of_cells(shared, tick, measured, keys)

  segment = u64(shared.segment) << 32
  proof after_four_bytes(shared.segment)
  ending_at = cells.width(shared.thousands)
  setpoint_at = ending_at + cells.width(segment)
  cell_at = setpoint_at + cells.width(shared.setpoint)
  state_width = cells.width(shared.state)
  var cell_by_cell = [u8(0); 32], start = [u8(0); 32]
  cell_by_cell.store_le64(0, shared.thousands)
  cell_by_cell.store_le64(ending_at, segment)
  cell_by_cell.store_le64(setpoint_at, shared.setpoint)
  for k in 0..32 { start[k] = cell_by_cell[k] }

  prove has_cell(start, 0, shared.thousands)
    and has_cell(start, ending_at + 4, shared.segment)
    and has_cell(start, setpoint_at, shared.setpoint)
  var at: Size = 0
  for i, key in keys {
    invariant at <= i * row_room and out[..at] == rows_of_cells(shared, tick, measured, keys[..i])

    spec before = out[..at]
    cell = measured.palette[key]
    state_at = cell_at + width_of(cell)
    for k in 0..32 { out[at + k] = start[k] }
    out.store_le32(at + ending_at, time_endings.cells[shared.second + i * tick])
    out.store_le64(at + cell_at, cell)
    out.store_le64(at + state_at, shared.state)
    prove out[..at] == before
    proof a_stored_row(out, at, shared, shared.second + i * tick, cell)
    at += state_at + state_width
  }

  at
}

fn write_any_row(edit out: List<u8>, segment: Size, row: Tick, measured: Temperature?) {
  claim out
    == old out + row_text(segment, row.time, row.setpoint.units, measured?.units, row.is_held)

  out.extend_number(row.time, 10)
  out.push(',')
  out.extend_number(segment + 1, 10)
  out.push(',')
  units.write_temperature(edit out, row.setpoint)
  out.push(',')
  if measured is some(temperature) { units.write_temperature(edit out, temperature) }
  if row.is_held { out.extend(",held\n") } else { out.extend(",running\n") }
}
