// A queue of messages in a fixed ring of bytes. A message takes only the room that it needs, so one
// queue holds many short signals or a few long lists.

import ./timing { PayloadSize }

// Each payload follows its size, in two bytes, and the address that it's for.
pub const entry_overhead = 3

pub type Queue<n> { bytes: [u8; n] = [0; n], start: Size = 0, pub readonly used: Size = 0 }
  where start <= n and used <= n

pub fn Queue.new() -> Queue<n> { Queue {} }

// Returns false, and changes nothing, if there's no room.
pub fn Queue.push(edit self, to: u8, payload: [u8]) -> Bool {
  require payload.size <= 0xffff
  claim result == (old @used + entry_overhead + payload.size <= n)
  claim if not result { identical(self, old self) }

  if payload.size > n - @used - entry_overhead { return false }
  [low, high] = u16(payload.size).le_bytes()
  @append([low, high, to])
  @append(payload)
  true
}

// The size of the oldest payload.
pub fn Queue.next_size(self) -> PayloadSize? {
  if @used < entry_overhead { return none }
  Int(@bytes[@position(0)]) + 256 * Int(@bytes[@position(1)])
}

// Moves the oldest payload into `out`, which has to be just its size, and returns who it's for.
pub fn Queue.pop(edit self, edit out: [u8]) -> u8 {
  require @next_size() == out.size

  size = entry_overhead + out.size
  if size > @used { panic("a queue's entry is longer than the queue") }
  to = @bytes[@position(2)]
  from = @position(entry_overhead)
  before_wrap = min(out.size, n - from)
  out[..before_wrap].copy_from(@bytes[from..from + before_wrap])
  out[before_wrap..].copy_from(@bytes[..out.size - before_wrap])
  @start = @position(size)
  @used -= size
  to
}

fn Queue.append(edit self, piece: [u8]) {
  require @used + piece.size <= n

  to = @position(@used)
  before_wrap = min(piece.size, n - to)
  @bytes[to..to + before_wrap].copy_from(piece[..before_wrap])
  @bytes[..piece.size - before_wrap].copy_from(piece[before_wrap..])
  @used += piece.size
}

// Where in the ring the byte is that comes `offset` bytes after the oldest.
fn Queue.position(self, offset: Size) -> Size {
  require offset <= n

  if @start + offset < n { @start + offset } else { @start + offset - n }
}
