import ../tokenbus { Settings }

const settings = Settings { target: 1000, slot: 4, max_payload: 100 }

// Returns station 2 of a new circle, as its second token arrives, which is 32 after its first.
fn holder() -> Node {
  var stations = [Node(settings, 1, 50, 0), Node(settings, 2, 50, 0)], out = [u8(0); 107]
  for speaker in [0, 1, 0, 1, 0] {
    now = stations[speaker].deadline() else panic("the cable is silent")
    size = stations[speaker].poll(now, edit out) else panic("it's this one's turn")
    _ = stations[1 - speaker].signal_ended(now + size, out[..size])
  }

  stations[1]
}

test "a full turn with the latest host, worked by hand" {
  var station = holder()
  start = station.last_turn() else panic("it has the token")
  bulk = Request.send(:bulk, 1, List.filled(100, 0))
  step = Step {
    requests: [:send(:urgent, 1, List.filled(38, 0)), bulk],
    lateness: 9,
    replies: [Reply { bytes: [0] }],
  }

  // The spare time is 968. An invitation leaves 922 of it, so a ninth bulk message can start.
  pass = hold_token(edit station, [step] + List.filled(20, Step { ..step, replies: [] }))
  expect pass.arrival - start == 50 + 45 + 9 * 112 + 20
  expect pass.token.to == 1 and not pass.token.is_farewell
}

test "noise draws out a turn's search, and a station that leaves ends its turn with a farewell" {
  var station = holder()
  start = station.last_turn() else panic("it has the token")
  step = Step { requests: [:leave, :rejoin, :leave], delay: 9, replies: [Reply { bytes: [0] }] }
  pass = hold_token(edit station, List.filled(20, step))
  expect pass.arrival - start == 9 * 41 + 20
  expect pass.token.is_farewell
}
