// Buffers that the cores use again and again, for the pieces that they read and print.
import net { ThisCore }

// Text with room after it, which cells may be stored over. The room is only zeroed once.
pub type Buffer { bytes: List<u8> = [], size: Size = 0, core: Int = 0 } where size <= bytes.size

pub fn Buffer.new() -> Buffer { Buffer {} }

pub fn Buffer.text(self) -> [u8] { @bytes[..@size] }

pub fn Buffer.reserve(edit self, size: Size) { @bytes.reserve(max(size - @bytes.size, 0)) }

// `write` returns how much of the room it has used.
pub inline fn Buffer.add_with<E>(edit self, room: Size, write: fn(edit [u8]) -> Size fails E) {
  @bytes.grow_to(@size + room, 0)
  @size += write(edit @bytes[@size..@size + room])
}

pub fn Buffer.add(edit self, text: [u8]) {
  @add_with(text.size, (edit room) => {
    room.copy_from(text)
    text.size
  })
}

type SpareBuffers { spares: List<Buffer> = [] }

locked port Spares = SpareBuffers { take_one, put }
default Spares = SpareBuffers {}

// A buffer that this core filled last is likely to be in its cache still.
fn SpareBuffers.take_one(edit self, core: Int) -> Buffer {
  if @spares.is_empty() { return Buffer() }
  @spares.remove(@spares.find_last_where(spare => spare.core == core) else 0)
}

fn SpareBuffers.put(edit self, take buffer: Buffer) { @spares.push(buffer) }

// Returns an empty buffer.
pub fn borrow() -> Buffer {
  core = ThisCore.me()
  var buffer = Spares.take_one(core)
  buffer.size = 0
  buffer.core = core
  buffer
}

pub fn give_back(take buffer: Buffer) { Spares.put(buffer) }
