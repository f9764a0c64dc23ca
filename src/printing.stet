// Prints long output, which is made in pieces on all cores.
import cores
import io
import net { ThisCore }
import ./cells { Buffer }

// The buffers that have been printed, each with the core that last filled it.
type SpareBuffers { spares: List<(Int, Buffer)> = [] }

locked port Spares = SpareBuffers { take_one, put }

// A core's own buffer is likely to be in its cache still.
fn SpareBuffers.take_one(edit self, core: Int) -> Buffer {
  if @spares.is_empty() { return Buffer() }
  @spares.remove(@spares.find_last_where(spare => spare.0 == core) else 0).1
}

fn SpareBuffers.put(edit self, core: Int, take buffer: Buffer) {
  buffer.clear()
  @spares.push((core, buffer))
}

pub fn print(text: [u8]) { io.with_stdout(add => add(text)) }

// Prints what `write` makes of each piece that `next` takes from `source`, in order, and returns
// what's left of `source`.
pub inline fn print_pieces<Source: Owned, Piece: Owned>(
  take source: Source,
  next: concurrent fn(edit Source) -> Piece?,
  write: concurrent fn(Piece, edit Buffer),
) -> Source {
  with Spares = SpareBuffers {} {
    (_, rest) = cores.fold_stream(
      source,
      next,
      :in_order,
      (),
      piece => {
        core = ThisCore.me()
        var buffer = Spares.take_one(core)
        write(piece, edit buffer)
        (core, buffer)
      },
      (edit _, take filled) => {
        (core, buffer) = take filled
        print(buffer.text())
        Spares.put(core, buffer)
      },
    )
    rest
  }
}
