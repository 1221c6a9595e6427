const first_list = Stamp { start: 7 }

// Ten bytes for station 2 were handed over at 100, with a patience of 1000. A piece holds four.
fn offering() -> Outbox {
  var outbox = Outbox(List.filled(20, 0), 7)
  outbox.begin(100, 2, "0123456789", 1000)
  outbox
}

fn granted() -> Outbox {
  var outbox = offering()
  outbox.hear(200, 2, :progress(first_list, 0))
  outbox
}

// All that it sends in a turn with no end of spare time.
fn Outbox.drain(edit self, turn: Time) -> List<Text> {
  var sent = List<Text>()
  while @next_note(turn, 25)?.size() is some(size) {
    var out = List.filled(size, u8(0))
    expect @pop(turn, 25, edit out) == 2
    sent.push(match note.read(out) {
      some(:offer(offer)) => "list {offer.list.count} of {offer.size}, for {offer.patience}"
      some(:piece(piece)) if piece.list == first_list => "{piece.offset}:{piece.bytes.utf8_lossy()}"
      else => panic("a sender has no other notes")
    })
  }

  sent
}

test "a list is offered once in each turn, until it's given the room" {
  var outbox = offering()
  for turn in [110, 120] { expect outbox.drain(turn) == ["list 0 of 10, for 1000"] }
  outbox.hear(125, 2, :progress(first_list, 0))
  expect outbox.drain(130) == ["0:0123", "4:4567", "8:89"]
  expect outbox.drain(140) == ["10:"]
}

test "the sender goes back to the first byte that the receiver lacks" {
  var outbox = granted()
  _ = outbox.drain(210)
  outbox.hear(220, 2, :progress(first_list, 4))
  expect outbox.drain(230) == ["4:4567", "8:89"]
}

test "a list has one outcome, nothing is sent after it, and the next has a new stamp" {
  (start, answer, outcome) = each(
    (granted(), Answer.arrived(first_list), Outcome.delivered),
    (offering(), Answer.too_large(first_list), Outcome.too_large),
  )

  var outbox = start
  expect outbox.take_outcome() is none
  outbox.hear(300, 2, answer)
  outbox.check_patience(5000)
  expect outbox.drain(5000) == [] and outbox.deadline() is none
  expect outbox.take_outcome() == outcome
  expect outbox.take_outcome() is none

  outbox.begin(6000, 2, "", 5)
  outbox.hear(6001, 2, answer)
  expect outbox.drain(6002) == ["list 1 of 0, for 5"]
}

test "only the receiver's room, or more bytes than ever before, renews the patience" {
  expect offering().deadline() == 1100
  var outbox = granted()
  expect outbox.deadline() == 1200
  for (now, received, deadline) in [
    (300, 0, 1200),
    (400, 8, 1400),
    (500, 0, 1400),
    (600, 8, 1400),
  ] {
    outbox.hear(now, 2, :progress(first_list, received))
    expect outbox.deadline() == deadline
  }

  outbox.check_patience(1399)
  expect outbox.take_outcome() is none
  outbox.hear(1400, 2, :progress(first_list, 9))
  expect outbox.take_outcome() == :unconfirmed
}

test "an answer about anything else changes nothing" {
  start = each(offering(), granted())
  other = each(first_list.next(), Stamp { start: 6 })
  (from, answer) = each(
    (2, Answer.progress(other, 4)),
    (2, Answer.arrived(other)),
    (2, Answer.too_large(other)),
    (2, Answer.progress(first_list, 11)),
    (3, Answer.progress(first_list, 4)),
    (3, Answer.arrived(first_list)),
    (3, Answer.too_large(first_list)),
  )

  var outbox = copy start
  outbox.hear(300, u8(from), answer)
  expect outbox == start
}
