// What two stations say to each other about a list. Each note is the payload of one list frame, and
// numbers are little-endian.
//
//   code         12 bytes  the rest
//   1 offer      list      size (8), patience (4)
//   2 piece      ticket    offset (8), some of the list's bytes
//   3 grant      list      ticket (12)
//   4 too large  list
//   5 progress   ticket    received (8)
//   6 arrived    ticket
//
// The sender offers a list until it's granted a ticket, and then sends pieces under that one ticket
// only. A receiver that restarts knows none of its old tickets, so it can't get the list again.

import ../link/timing { PayloadSize, Span }

const heading_size = 13
pub const piece_overhead = heading_size + 8

// The size of an offer or a grant. It leaves room for a few bytes in a piece too.
pub const least_payload = heading_size + 12

// A largest payload that can carry lists.
pub type NoteLimit = Int where least_payload <= it <= 0xffff

// A name that a machine never gives twice: its start number (4), and a count since it started (8).
// The sender stamps each list, and the receiver each ticket.
pub data Stamp { start: u32, count: u64 = 0 }

// At a billion stamps a second, the count would wrap after five centuries.
pub fn Stamp.next(self) -> Stamp { Stamp { start: @start, count: @count +% 1 } }

pub data Offer { list: Stamp, size: Size, patience: Span }
pub data Piece { ticket: Stamp, offset: Size, bytes: [u8] }

pub type Answer =
  | grant(Stamp, Stamp)  // The list, and its ticket.
  | too_large(Stamp)
  | progress(Stamp, Size)  // The receiver has this many bytes from the list's start.
  | arrived(Stamp)

pub type Note = offer(Offer) | piece(Piece) | answer(Answer)

pub fn Answer.size(self) -> PayloadSize {
  match self {
    :grant(_, _) => least_payload
    :progress(_, _) => heading_size + 8
    :too_large(_) | :arrived(_) => heading_size
  }
}

pub fn Note.size(self) -> Int {
  match self {
    :offer(_) => least_payload
    :piece(piece) => piece_overhead + piece.bytes.size
    :answer(answer) => answer.size()
  }
}

pub fn write(note: Note, edit out: [u8]) {
  require out.size == note.size()

  match note {
    :offer(offer) => {
      write_heading(1, offer.list, edit out)
      out.store_le64(heading_size, u64(offer.size))
      out.store_le32(heading_size + 8, u32(offer.patience))
    }
    :piece(piece) => {
      write_heading(2, piece.ticket, edit out)
      out.store_le64(heading_size, u64(piece.offset))
      out[piece_overhead..].copy_from(piece.bytes)
    }
    :answer(:grant(list, ticket)) => {
      write_heading(3, list, edit out)
      out.store_le32(heading_size, ticket.start)
      out.store_le64(heading_size + 4, ticket.count)
    }
    :answer(:too_large(list)) => write_heading(4, list, edit out)
    :answer(:progress(ticket, received)) => {
      write_heading(5, ticket, edit out)
      out.store_le64(heading_size, u64(received))
    }
    :answer(:arrived(ticket)) => write_heading(6, ticket, edit out)
  }
}

fn write_heading(code: u8, stamp: Stamp, edit out: [u8]) {
  require out.size >= heading_size

  out[0] = code
  out.store_le32(1, stamp.start)
  out.store_le64(5, stamp.count)
}

// Returns none for anything but one whole note.
pub fn read(bytes: [u8]) -> Note? {
  if bytes.size < heading_size { return none }
  stamp = read_stamp(bytes, 1)
  match bytes[0] {
    1 if bytes.size == least_payload => {
      patience = try Span.of(bytes.load_le32(heading_size + 8))
      :offer(Offer { list: stamp, size: try read_size(bytes), patience })
    }
    2 if bytes.size >= piece_overhead =>
      :piece(Piece { ticket: stamp, offset: try read_size(bytes), bytes: bytes[piece_overhead..] })
    3 if bytes.size == least_payload => :answer(:grant(stamp, read_stamp(bytes, heading_size)))
    4 if bytes.size == heading_size => :answer(:too_large(stamp))
    5 if bytes.size == heading_size + 8 => :answer(:progress(stamp, try read_size(bytes)))
    6 if bytes.size == heading_size => :answer(:arrived(stamp))
    else => none
  }
}

fn read_stamp(bytes: [u8], at: Size) -> Stamp {
  require at + 12 <= bytes.size

  Stamp { start: bytes.load_le32(at), count: bytes.load_le64(at + 4) }
}

fn read_size(bytes: [u8]) -> Size? {
  require bytes.size >= heading_size + 8

  Size.of(bytes.load_le64(heading_size))
}
