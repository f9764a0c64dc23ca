// Writes the model's trace, in the format that trace_file reads.
import ./buffers { Buffer }
import ./cells { Thousands, time_endings }
import ./model { Piece }
import ./units { Temperature, TickLength, ticks_in }

pub const header = "seconds,temperature\n"

// The most that three cells take.
const row_room = 20

pub simd fn write(piece: Piece, tick: TickLength, edit out: Buffer) {
  var time = piece.began, thousands = Thousands(), scratch = List<u8>()
  out.reserve(piece.runs.sum(run => run.ticks) * row_room)
  for run in piece.runs {
    var left = run.ticks
    while left > 0 {
      var count: Size = 1
      if cells.fits(run.temperature.units) and thousands.move_to(time) is some(second) {
        count = min(left, ticks_in(1000 - second, tick))
        cell = cells.of_temperature(u32(run.temperature.units), '\n')
        out.add_with(
          count * row_room,
          (edit room) => write_rows(edit room, thousands.cell, second, tick, count, cell),
        )
      } else {
        scratch.clear()
        write_any_row(edit scratch, time, run.temperature)
        out.add(scratch)
      }

      time += count * tick
      left -= count
    }
  }
}

// Each store covers the unused end of the one before it. Returns how many bytes the rows take.
inline fn write_rows(
  edit out: [u8],
  thousands: u64,
  second: Size,
  tick: TickLength,
  count: Size,
  temperature: u64,
) -> Size {
  require out.size >= count * row_room and second + (count - 1) * tick < 1000

  ending_at = cells.width(thousands)
  width = ending_at + 4 + cells.width(temperature)
  var at: Size = 0
  if ending_at <= 4 {
    // The time and its comma fit in one store.
    for i in 0..count {
      out.store_le64(
        at,
        thousands | (u64(time_endings.cells[second + i * tick]) << (8 * ending_at)),
      )
      out.store_le64(at + ending_at + 4, temperature)
      at += width
    }
  } else {
    for i in 0..count {
      out.store_le64(at, thousands)
      out.store_le32(at + ending_at, time_endings.cells[second + i * tick])
      out.store_le64(at + ending_at + 4, temperature)
      at += width
    }
  }

  at
}

fn write_any_row(edit out: List<u8>, time: Size, temperature: Temperature) {
  out.extend_number(time, 10)
  out.push(',')
  units.write_temperature(edit out, temperature)
  out.push('\n')
}
