// Reads a trace from a file or a stream, and passes on its blocks as they come.
import cores
import io
import ./blocks { Block }
import ./buffers { Buffer }
import ./dropout { MaxGap }
import ./problem { Problem }
import ./trace_file { Parser, Tail }

pub data BadLine { number: Size, problem: Problem }

// A file of up to this many pieces is read sooner than the other cores could start.
const pieces_on_one_core = 4

// Calls `add` with each block in order, and returns the state that it has built up and how the file
// ended. Reads standard input if there's no path.
pub inline fn fold<State: Owned>(
  path: Path?,
  piece_bytes: Size,
  max_gap: MaxGap,
  take state: State,
  add: concurrent fn(edit State, take Block),
) -> (State, Tail) {
  file = if path is some(named) { io.open(named) } else { io.open_stdin() }
  var folding = Folding { parser: Parser(), state }
  size = if file is some(opened) { regular_size(opened) } else { 0 }
  if file is some(opened) and size > pieces_on_one_core * piece_bytes {
    folding = cores.fold(
      List.filled_by(size.ceil_div(piece_bytes), i => i * piece_bytes),
      :in_order,
      folding,
      from => (from, with_lines(opened, size, from, piece_bytes, trace_file.parse_piece)),
      (edit so_far, take parsed) => {
        // What's amiss in a piece depends on the lines before it, so that one is read again.
        (from, piece) = take parsed
        is_added = if take piece is some(sound) { so_far.parser.add_piece(sound) } else { false }
        if not is_added {
          with_lines(opened, size, from, piece_bytes, text => add_lines(edit so_far.parser, text))
        }

        for block in so_far.parser.take_blocks() { add(edit so_far.state, block) }
      },
    )
  } else {
    var reader = if take file is some(opened) { opened.into_reader() } else { io.stdin() }
    while fill_lines(edit reader) is some(count) {
      add_lines(edit folding.parser, reader.buffered()[..count])
      reader.skip(count)
      for block in folding.parser.take_blocks() { add(edit folding.state, block) }
    }
  }

  (rest, tail) = folding.parser.finish(max_gap)
  for block in take rest { add(edit folding.state, block) }
  (folding.state, tail)
}

// How far `fold` has got: its parser, and the caller's state.
type Folding<State> { parser: Parser, state: State }

fn add_lines(edit parser: Parser, text: [u8]) {
  parser.add_lines(text) catch problem { fail BadLine { number: parser.lines, problem } }
}

// Returns 0 for what has to be read in order, such as a named pipe.
fn regular_size(file: io.File) -> Size {
  stat = file.stat()
  if stat.kind is :file { stat.size } else { 0 }
}

// Waits for at least one line, and returns how many of the buffered bytes are whole lines.
fn fill_lines(edit reader: io.Reader) -> Size? {
  var searched: Size = 0
  while reader.fill(searched + 1) > searched {
    if reader.buffered()[searched..].find_last('\n') is some(at) { return searched + at + 1 }
    searched = reader.buffered().size
  }

  if searched > 0 { searched } else { none }
}

// The usual line ends well within this many bytes.
const line_bytes = 64

// Calls `use` with the lines that begin in the `count` bytes at `from`.
inline fn with_lines<T: Owned, E>(
  file: io.File,
  size: Size,
  from: Size,
  count: Size,
  use: fn([u8]) -> T fails E | io.Error,
) -> T {
  // A line begins after a newline, so look for one from the byte before.
  at = max(from - 1, 0)
  last = min(from + count, size) - 1 - at
  var buffer = buffers.borrow()
  buffer.reserve(count + line_bytes)
  read_more(file, at, min(last + line_bytes, size - at), edit buffer)
  start = if from == 0 { 0 } else { buffer.text()[..last].find_or_end('\n') + 1 }
  var end = start
  if start <= last {
    while not buffer.text()[last..].has('\n') and at + buffer.text().size < size {
      had = buffer.text().size
      read_more(file, at + had, min(had, size - at - had), edit buffer)
    }

    end = min(last + buffer.text()[last..].find_or_end('\n') + 1, buffer.text().size)
  }

  result = use(buffer.text()[start..end])
  buffers.give_back(buffer)
  result
}

// As an io.Reader does, this fails with `busy` if the file has become shorter.
fn read_more(file: io.File, at: Size, count: Size, edit buffer: Buffer) {
  buffer.add_with(count, (edit room) => {
    if file.read_at(at, edit room) < count { fail file.error(:busy) }
    count
  })
}
