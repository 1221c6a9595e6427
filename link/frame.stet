// The frames on the cable. Silence marks where each one ends, and numbers are little-endian.
//
//   kind          1 byte  1 byte     body                       4 bytes
//   1 urgent      from    to         the payload                CRC-32C of all that's before it
//   2 bulk        from    to         the payload
//   3 token       from    to         booked (4), counted (4)
//   4 farewell    from    to         booked (4), counted (4)
//   5 invitation  from    successor  reach (1), room (4), settings (11), cleared (1)
//   6 roll call   from    reach
//   7 answer      from    to
//   8 list        from    to         a note about a list, as in lists/note.stet
//
// The settings are target (4), slot (4), max_payload (2) and invite_every (1).

import crc
import ./address { Address, everyone }
import ./ledger { Ledger }
import ./timing {
  Rotations, Settings, Span, answer_size, envelope_size, invitation_size, token_size,
}

pub const header_size = 3
const checksum_size = envelope_size - header_size

// Stands for a ledger's total that isn't known.
const unknown: u32 = 0xffff_ffff

// A kind's code is its position here, counting from 1, so this order is part of the format.
type Kind = urgent | bulk | token | farewell | invitation | roll_call | answer | list

pub type Priority = urgent | bulk

// The payload is borrowed from the bytes that were received. `to` is an address, or `everyone`.
pub data Message { from: Address, to: u8, priority: Priority, payload: [u8] }

// A farewell is a token whose sender is leaving the circle.
pub data Token { to: Address, ledger: Ledger, is_farewell: Bool = false }

// Asks the outsiders between its sender and that station's successor to answer, if they're within
// `reach` addresses of the sender, their share fits in `room`, and they have the same settings.
// Those within `cleared` addresses aren't asked, since the search has moved on from them.
pub data Invitation {
  successor: Address,
  reach: u8,
  room: Span,
  settings: Settings,
  cleared: u8 = 0,
}

// A station that has no circle yet is its own successor.
pub fn Invitation.is_from_founder(self, from: Address) -> Bool { @successor == from }

// A roll call asks the members within that many addresses of its sender to answer.
pub type Control = token(Token) | invitation(Invitation) | roll_call(u8) | answer(Address)

// It's bulk, like a message, but has a kind of its own so that a message can hold any bytes.
pub data ListFrame { from: Address, to: u8, payload: [u8] }

pub type Frame = message(Message) | control(Address, Control) | list(ListFrame)

// Makes a frame around a payload that's already at out[header_size..], and returns its size.
pub fn seal_message(
  from: Address,
  to: u8,
  priority: Priority,
  payload_size: Size,
  edit out: [u8],
) -> Size {
  require envelope_size + payload_size <= out.size
  claim result == envelope_size + payload_size
  claim is_message(out[..result], from, to, priority, (old out)[header_size..][..payload_size])

  kind: Kind = match priority {
    :urgent => :urgent
    :bulk => :bulk
  }

  seal(kind, from, to, envelope_size + payload_size, edit out)
}

// The same, for a note about a list.
pub fn seal_list(from: Address, to: Address, payload_size: Size, edit out: [u8]) -> Size {
  require envelope_size + payload_size <= out.size
  claim result == envelope_size + payload_size
  claim is_list(out[..result], from, to, (old out)[header_size..][..payload_size])

  seal(:list, from, to, envelope_size + payload_size, edit out)
}

// Writes a frame at the start of `out`, and returns its size.
pub fn write_control(from: Address, control: Control, edit out: [u8]) -> Size {
  require out.size >= invitation_size
  claim result == control.size()
  claim is_control(out[..result], from, control)

  match control {
    :token(token) => {
      out.store_le32(header_size, total_to_wire(token.ledger.booked))
      out.store_le32(header_size + 4, total_to_wire(token.ledger.counted))
      kind: Kind = if token.is_farewell { :farewell } else { :token }
      seal(kind, from, token.to, token_size, edit out)
    }
    :invitation(invitation) => {
      out[header_size] = invitation.reach
      out.store_le32(header_size + 1, u32(invitation.room))
      out.store_le32(header_size + 5, u32(invitation.settings.target))
      out.store_le32(header_size + 9, u32(invitation.settings.slot))
      out.store_le16(header_size + 13, u16(invitation.settings.max_payload))
      out[header_size + 15] = u8(invitation.settings.invite_every)
      out[header_size + 16] = invitation.cleared
      seal(:invitation, from, invitation.successor, invitation_size, edit out)
    }
    :roll_call(reach) => seal(:roll_call, from, reach, envelope_size, edit out)
    :answer(to) => seal(:answer, from, to, answer_size, edit out)
  }
}

pub fn Control.size(self) -> Size {
  match self {
    :token(_) => token_size
    :invitation(_) => invitation_size
    :roll_call(_) => envelope_size
    :answer(_) => answer_size
  }
}

// Whether the header is that of a message or a list for some other station. It may be damaged,
// since this doesn't read the checksum.
pub fn looks_like_message_for_other(bytes: [u8], own_address: Address) -> Bool {
  bytes.size >= envelope_size
    and read_kind(bytes[0]) is some(:urgent | :bulk | :list)
    and bytes[2] != own_address
    and bytes[2] != everyone
}

fn read_kind(code: u8) -> Kind? { Kind.all.get(Int(code) - 1) }

// Returns none for anything but one whole, undamaged frame.
pub fn read(bytes: [u8]) -> Frame? {
  claim if result is some(frame) { is_frame(bytes, frame) }
  claim every frame: Frame {
    if is_frame(bytes, frame) { result == frame }
  }

  if bytes.size < envelope_size { return none }
  end = bytes.size - checksum_size
  if bytes.load_le32(end) != crc.crc32c(0, bytes[..end]) { return none }

  kind = try read_kind(bytes[0])
  from = try Address.of(bytes[1])
  (to, body) = (bytes[2], bytes[header_size..end])
  match kind {
    :urgent => :message(Message { from, to, priority: :urgent, payload: body })
    :bulk => :message(Message { from, to, priority: :bulk, payload: body })
    :list => :list(ListFrame { from, to, payload: body })
    else => :control(from, try read_control(kind, to, body))
  }
}

fn read_control(kind: Kind, to: u8, body: [u8]) -> Control? {
  size = envelope_size + body.size
  match kind {
    :token | :farewell if size == token_size => {
      ledger = Ledger { booked: Span.of(body.load_le32(0)), counted: Span.of(body.load_le32(4)) }
      :token(Token { to: try Address.of(to), ledger, is_farewell: kind == :farewell })
    }
    :invitation if size == invitation_size => :invitation(try read_invitation(to, body))
    :roll_call if size == envelope_size => :roll_call(to)
    :answer if size == answer_size => :answer(try Address.of(to))
    else => none
  }
}

fn read_invitation(to: u8, body: [u8]) -> Invitation? {
  require envelope_size + body.size == invitation_size

  settings = Settings {
    target: try Span.of(body.load_le32(5)),
    slot: try Span.of(body.load_le32(9)),
    max_payload: body.load_le16(13),
    invite_every: try Rotations.of(body[15]),
  }

  room = try Span.of(body.load_le32(1))
  Invitation { successor: try Address.of(to), reach: body[0], room, settings, cleared: body[16] }
}

fn total_to_wire(total: Span?) -> u32 {
  if total is some(span) { u32(span) } else { unknown }
}

fn seal(kind: Kind, from: Address, to: u8, size: Size, edit out: [u8]) -> Size {
  require envelope_size <= size <= out.size
  claim result == size and is_sealed(out[..size], Int(kind) + 1, from, to)
  claim body_of(out[..size]) == body_of((old out)[..size])

  out[0] = u8(Int(kind) + 1)
  out[1] = from
  out[2] = to
  end = size - checksum_size
  out.store_le32(end, crc.crc32c(0, out[..end]))
  size
}

// The format again, as the table at the top gives it. The claims are written in terms of this,
// which is never compiled, and shares no code with the reader or the writers.

pub spec fn is_frame(bytes: [u8], frame: Frame) -> Bool {
  match frame {
    :message(message) =>
      is_message(bytes, message.from, message.to, message.priority, message.payload)
    :control(from, control) => is_control(bytes, from, control)
    :list(list) => is_list(bytes, list.from, list.to, list.payload)
  }
}

pub spec fn is_list(bytes: [u8], from: Address, to: u8, payload: [u8]) -> Bool {
  is_sealed(bytes, 8, from, to) and body_of(bytes) == payload
}

pub spec fn is_message(
  bytes: [u8],
  from: Address,
  to: u8,
  priority: Priority,
  payload: [u8],
) -> Bool {
  is_sealed(bytes, if priority is :urgent { 1 } else { 2 }, from, to) and body_of(bytes) == payload
}

pub spec fn is_control(bytes: [u8], from: Address, control: Control) -> Bool {
  match control {
    :token(token) => bytes.size == 15
      and is_sealed(bytes, if token.is_farewell { 4 } else { 3 }, from, token.to)
      and bytes.load_le32(3) == (token.ledger.booked else 0xffff_ffff)
      and bytes.load_le32(7) == (token.ledger.counted else 0xffff_ffff)
    :invitation(invitation) => bytes.size == 24
      and is_sealed(bytes, 5, from, invitation.successor)
      and bytes[3] == invitation.reach
      and bytes.load_le32(4) == invitation.room
      and bytes.load_le32(8) == invitation.settings.target
      and bytes.load_le32(12) == invitation.settings.slot
      and bytes.load_le16(16) == invitation.settings.max_payload
      and bytes[18] == invitation.settings.invite_every
      and bytes[19] == invitation.cleared
    :roll_call(reach) => bytes.size == 7 and is_sealed(bytes, 6, from, reach)
    :answer(to) => bytes.size == 7 and is_sealed(bytes, 7, from, to)
  }
}

spec fn is_sealed(bytes: [u8], code: Int, from: u8, to: u8) -> Bool {
  has_good_checksum(bytes) and bytes[0] == code and bytes[1] == from and bytes[2] == to
}

spec fn has_good_checksum(bytes: [u8]) -> Bool {
  bytes.size >= 7 and bytes.load_le32(bytes.size - 4) == crc.crc32c_of(0, bytes[..bytes.size - 4])
}

spec fn body_of(bytes: [u8]) -> [u8] {
  require bytes.size >= 7

  bytes[3..bytes.size - 4]
}

// No damage within one byte goes unnoticed, whichever byte it is, and however long the frame.
pub proof fn damaged_byte_is_noticed(sent: [u8], heard: [u8], frame: Frame, at: Size, byte: u8) {
  require is_frame(sent, frame), at < sent.size, byte != sent[at]
  require heard == sent.with_item_at(at, byte)
  claim read(heard) is none

  end = sent.size - 4
  if at < end { crc.crc32c_shows_change(0, sent[..end], at, byte) }
}
