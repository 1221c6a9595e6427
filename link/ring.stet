// A fixed ring of bytes, which are added at one end and taken from the other.

pub type Ring<n> { bytes: [u8; n] = [0; n], start: Size = 0, pub readonly used: Size = 0 }
  where start <= n and used <= n

// The bytes that it holds, oldest first.
pub spec fn Ring.contents(self) -> [u8] {
  claim result.size == @used

  (@bytes[@start..] + @bytes[..@start])[..@used]
}

pub fn Ring.new() -> Ring<n> {
  claim result.used == 0

  Ring {}
}

pub fn Ring.append(edit self, piece: [u8]) {
  require @used + piece.size <= n
  claim @contents() == (old self).contents() + piece

  to = @position(@used)
  before_wrap = min(piece.size, n - to)
  @bytes[to..to + before_wrap].copy_from(piece[..before_wrap])
  @bytes[..piece.size - before_wrap].copy_from(piece[before_wrap..])
  @used += piece.size
}

pub fn Ring.byte_at(self, offset: Size) -> u8 {
  require offset < @used
  claim result == @contents()[offset]

  @bytes[@position(offset)]
}

// Drops the oldest `skipped` bytes, and then moves as many into `out` as it holds.
pub fn Ring.remove(edit self, skipped: Size, edit out: [u8]) {
  require skipped + out.size <= @used
  claim out == (old self).contents()[skipped..skipped + out.size]
  claim @contents() == (old self).contents()[skipped + out.size..]

  from = @position(skipped)
  before_wrap = min(out.size, n - from)
  out[..before_wrap].copy_from(@bytes[from..from + before_wrap])
  out[before_wrap..].copy_from(@bytes[..out.size - before_wrap])
  @start = @position(skipped + out.size)
  @used -= skipped + out.size
}

// Where in the ring the byte is that comes `offset` bytes after the oldest.
fn Ring.position(self, offset: Size) -> Size {
  require offset <= n

  if @start + offset < n { @start + offset } else { @start + offset - n }
}
