// Prints long output, which is made in pieces on all cores.
import cores
import io
import ./buffers { Buffer }

pub fn print(text: [u8]) { io.with_stdout(add => add(text)) }

// Output of up to this many pieces is done sooner than the other cores could start.
const pieces_on_one_core = 4

// Prints what `write` makes of each piece that `next` takes from `source`, in order, and returns
// what's left of `source`.
pub inline fn print_pieces<Source: Owned, Piece: Owned>(
  take source: Source,
  next: concurrent fn(edit Source) -> Piece?,
  write: concurrent fn(Piece, edit Buffer),
) -> Source {
  for _ in 0..pieces_on_one_core {
    piece = next(edit source) else return source
    var buffer = buffers.borrow()
    write(piece, edit buffer)
    print_buffer(buffer)
  }

  (_, rest) = cores.fold_stream(
    source,
    next,
    :in_order,
    (),
    piece => {
      var buffer = buffers.borrow()
      write(piece, edit buffer)
      buffer
    },
    (edit _, take buffer) => print_buffer(buffer),
  )
  rest
}

fn print_buffer(take buffer: Buffer) {
  print(buffer.text())
  buffers.give_back(buffer)
}
