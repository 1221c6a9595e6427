// What two stations say to each other about a list. Each note is the payload of one list frame, and
// numbers are little-endian.
//
//   code         12 bytes  the rest
//   1 offer      stamp     size (8), patience (4)
//   2 piece      stamp     offset (8), some of the list's bytes
//   3 progress   stamp     received (8)
//   4 arrived    stamp
//   5 too large  stamp
//
// The sender offers a list until it's told of progress, even of 0 bytes, and from then on sends
// only pieces. Pieces are ignored without their offer, so a receiver that restarts can't get a list
// again.

import ../link/timing { PayloadSize, Span }

const heading_size = 13
pub const piece_overhead = heading_size + 8

// The size of an offer. It leaves room for a few bytes in a piece too.
pub const least_payload = heading_size + 12

// A largest payload that can carry lists.
pub type NoteLimit = Int where least_payload <= it <= 0xffff

// A list's name, which its sender never gives twice: the start number (4), and a count (8).
pub data Stamp { start: u32, count: u64 = 0 }

// At a billion lists a second, the count would wrap after five centuries.
pub fn Stamp.next(self) -> Stamp { Stamp { start: @start, count: @count +% 1 } }

pub data Offer { list: Stamp, size: Size, patience: Span }
pub data Piece { list: Stamp, offset: Size, bytes: [u8] }

pub type Answer =
  | progress(Stamp, Size)  // The list has the receiver's room, and this many bytes are in it.
  | arrived(Stamp)
  | too_large(Stamp)

pub type Note = offer(Offer) | piece(Piece) | answer(Answer)

pub fn Answer.size(self) -> PayloadSize {
  match self {
    :progress(_, _) => heading_size + 8
    :too_large(_) | :arrived(_) => heading_size
  }
}

pub fn Note.size(self) -> Int {
  match self {
    :offer(_) => least_payload
    :piece(piece) => piece_overhead + piece.bytes.size
    :answer(answer) => answer.size()
  }
}

pub fn write(note: Note, edit out: [u8]) {
  require out.size == note.size()
  claim read(out) == note

  match note {
    :offer(offer) => {
      write_heading(1, offer.list, edit out)
      out.store_le64(heading_size, u64(offer.size))
      out.store_le32(heading_size + 8, u32(offer.patience))
    }
    :piece(piece) => {
      write_heading(2, piece.list, edit out)
      out.store_le64(heading_size, u64(piece.offset))
      out[piece_overhead..].copy_from(piece.bytes)
    }
    :answer(:progress(list, received)) => {
      write_heading(3, list, edit out)
      out.store_le64(heading_size, u64(received))
    }
    :answer(:arrived(list)) => write_heading(4, list, edit out)
    :answer(:too_large(list)) => write_heading(5, list, edit out)
  }
}

fn write_heading(code: u8, stamp: Stamp, edit out: [u8]) {
  require out.size >= heading_size

  out[0] = code
  out.store_le32(1, stamp.start)
  out.store_le64(5, stamp.count)
}

// Returns none for anything but one whole note.
pub fn read(bytes: [u8]) -> Note? {
  if bytes.size < heading_size { return none }
  list = Stamp { start: bytes.load_le32(1), count: bytes.load_le64(5) }
  match bytes[0] {
    1 if bytes.size == least_payload => {
      patience = try Span.of(bytes.load_le32(heading_size + 8))
      :offer(Offer { list, size: try read_size(bytes), patience })
    }
    2 if bytes.size >= piece_overhead =>
      :piece(Piece { list, offset: try read_size(bytes), bytes: bytes[piece_overhead..] })
    3 if bytes.size == heading_size + 8 => :answer(:progress(list, try read_size(bytes)))
    4 if bytes.size == heading_size => :answer(:arrived(list))
    5 if bytes.size == heading_size => :answer(:too_large(list))
    else => none
  }
}

fn read_size(bytes: [u8]) -> Size? {
  require bytes.size >= heading_size + 8

  Size.of(bytes.load_le64(heading_size))
}
