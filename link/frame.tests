fn control_bytes(from: Address, control: Control) -> List<u8> {
  var out = [u8(0); invitation_size]
  size = write_control(from, control, edit out)
  copy out[..size]
}

fn message_bytes(from: Address, to: u8, priority: Priority, payload: [u8]) -> List<u8> {
  var out = List.filled(envelope_size + payload.size, u8(0))
  out[header_size..header_size + payload.size].copy_from(payload)
  _ = seal_message(from, to, priority, payload.size, edit out)
  out
}

// CRC-32C, a bit at a time.
fn with_checksum(bytes: [u8]) -> List<u8> {
  var sum = ~u32(0)
  for byte in bytes {
    sum ^= u32(byte)
    for _ in 0..8 {
      sum = if sum & 1 == 1 { (sum >> 1) ^ 0x82f6_3b78 } else { sum >> 1 }
    }
  }

  concat([bytes, (~sum).le_bytes()])
}

test "the format, worked by hand" {
  token = Token { to: 9, ledger: Ledger { booked: 0x0102 } }
  expect control_bytes(7, :token(token)) == with_checksum([3, 7, 9, 2, 1, 0, 0, 255, 255, 255, 255])
  expect control_bytes(7, :token(Token { ..token, is_farewell: true }))[0] == 4

  settings = Settings { target: 0x0a0b_0c0d, slot: 0x0102, max_payload: 0x0304, invite_every: 16 }
  invitation = Invitation { successor: 20, reach: 6, room: 300, settings, cleared: 2 }
  expect control_bytes(7, :invitation(invitation))
    == with_checksum([5, 7, 20, 6, 44, 1, 0, 0, 13, 12, 11, 10, 2, 1, 0, 0, 4, 3, 16, 2])
  expect control_bytes(7, :roll_call(128)) == with_checksum([6, 7, 128])
  expect control_bytes(9, :answer(7)) == with_checksum([7, 9, 7])
  expect message_bytes(7, 255, :urgent, "hi") == with_checksum([1, 7, 255, 'h', 'i'])
  expect message_bytes(7, 9, :bulk, "") == with_checksum([2, 7, 9])
}

test "a control frame reads back" (from: Address, control: Control) {
  expect read(control_bytes(from, control)) == :control(from, control)
}

test "a message reads back" (from: Address, to: u8, priority: Priority, payload: List<u8>) {
  bytes = message_bytes(from, to, priority, payload)
  expect read(bytes) == :message(Message { from, to, priority, payload })
}

test "a list's frame reads back, and not as a message" (
  from: Address,
  to: Address,
  body: List<u8>,
) {
  var out = concat([[0, 0, 0], body, [0, 0, 0, 0]])
  expect seal_list(from, to, body.size, edit out) == out.size
  expect out == with_checksum(concat([[8, from, to], body]))
  expect read(out) == :list(ListFrame { from, to, payload: body })
}

test "a frame that's cut short, or has a flipped bit, isn't read" {
  bytes = message_bytes(7, 9, :bulk, "sash 1180 x 640")
  for size in 0..bytes.size { expect read(bytes[..size]) is none }
  for bit in 0..8 * bytes.size {
    var damaged = copy bytes
    damaged[bit / 8] ^= u8(1) << (bit % 8)
    expect read(damaged) is none
  }
}

test "a good checksum doesn't excuse a wrong kind, size or address" {
  expect read(with_checksum([0, 7, 9])) is none
  expect read(with_checksum([9, 7, 9])) is none
  expect read(with_checksum([3, 7, 9, 0])) is none
  expect read(with_checksum([7, 7, 9, 0])) is none
  expect read(with_checksum([1, 255, 9])) is none
  expect read(with_checksum([3, 7, 255, 0, 0, 0, 0, 0, 0, 0, 0])) is none
}
