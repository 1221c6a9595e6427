import ./note { Stamp }

const first_list = Stamp { start: 7 }
const target = 50

fn small_inbox() -> Inbox { Inbox(List.filled(8, 0)) }

fn Inbox.offer(edit self, now: Time, from: Address, size: Size, list: Stamp = first_list) {
  @hear_offer(now, from, Offer { list, size, patience: 1000 }, target)
}

fn Inbox.piece(
  edit self,
  now: Time,
  from: Address,
  offset: Size,
  bytes: Str,
  list: Stamp = first_list,
) {
  @hear_piece(now, from, Piece { list, offset, bytes: bytes.bytes }, target)
}

fn Inbox.drain(edit self) -> List<(Address, Answer)> {
  var sent = List<(Address, Answer)>()
  while @next_size() is some(size) {
    var out = List.filled(size, u8(0))
    to = @pop(edit out)
    some(:answer(answer)) = note.read(out) else panic("a receiver has no other notes")
    sent.push((to, answer))
  }

  sent
}

fn Inbox.shown(self) -> Text? {
  @received().map(list => "{list.from}:{list.bytes.utf8_lossy()}")
}

test "pieces are only taken in order, and the program sees none until it has all" {
  var inbox = small_inbox()
  for now in [10, 20] {
    inbox.offer(now, 1, 6)
    expect inbox.drain() == [(1, :progress(first_list, 0))]
  }

  for (offset, bytes) in [(0, "ab"), (0, "xx"), (4, "ef"), (2, "toolong")] {
    inbox.piece(30, 1, offset, bytes)
  }

  inbox.release()
  expect inbox.drain() == [(1, :progress(first_list, 2))] and inbox.shown() is none
  inbox.piece(40, 1, 2, "cdef")
  expect inbox.drain() == [(1, :arrived(first_list))] and inbox.shown() == "1:abcdef"
}

test "a list that has arrived is confirmed again, and not got again, even after another" {
  var inbox = small_inbox()
  bytes = each("", "a")
  for from in [Address(1), 2] {
    inbox.offer(10, from, bytes.size)
    expect inbox.shown() is none
    inbox.piece(10, from, 0, bytes)
    expect inbox.shown() == "{from}:{bytes}"
    inbox.release()
  }

  _ = inbox.drain()
  inbox.offer(20, 1, bytes.size)
  inbox.piece(20, 1, 0, bytes)
  expect inbox.drain() == [(1, :arrived(first_list))] and inbox.contents is :empty
}

test "pieces are ignored without their offer" {
  var inbox = small_inbox()
  inbox.piece(10, 1, 0, each("", "a"))
  expect inbox.drain() == [] and inbox.contents is :empty
}

test "a list that's held is untouched, and one that's too large is told so meanwhile" {
  var inbox = small_inbox()
  inbox.offer(10, 1, 8)
  inbox.piece(10, 1, 0, "abcdefgh")
  inbox.offer(5000, 1, 2, first_list.next())
  inbox.piece(5000, 1, 0, "xx", first_list.next())
  inbox.offer(5000, 2, 9)
  expect inbox.drain() == [(2, :too_large(first_list))] and inbox.shown() == "1:abcdefgh"
}

test "a sender's new list replaces its half-received one, whose pieces are then ignored" {
  var inbox = small_inbox()
  inbox.offer(10, 1, 4)
  inbox.piece(10, 1, 0, "ab")
  second_list = each(first_list.next(), Stamp { start: 8 })
  inbox.offer(20, 1, 4, second_list)
  inbox.piece(30, 1, 0, "ab")
  inbox.piece(30, 1, 2, "yz", second_list)
  expect inbox.drain() == [(1, :progress(second_list, 0))]
}

test "a half-received list is dropped after its patience, and starts again if it comes back" {
  var inbox = small_inbox()
  inbox.offer(10, 1, 4)
  inbox.piece(100, 1, 0, "ab")
  _ = inbox.drain()
  inbox.offer(1099, 2, 2)
  expect inbox.drain() == []
  inbox.offer(1100, 2, 2)
  inbox.piece(1110, 1, 2, "cd")
  expect inbox.drain() == [(2, :progress(first_list, 0))]
  inbox.piece(1120, 2, 0, "yz")
  inbox.release()

  inbox.piece(1130, 1, 2, "cd")
  expect inbox.drain() == [(2, :arrived(first_list)), (1, :progress(first_list, 0))]
  inbox.piece(1140, 1, 0, "abcd")
  expect inbox.shown() == "1:abcd"
}

test "a half-received list goes on after any silence, if no other has asked for the room" {
  var inbox = small_inbox()
  inbox.offer(10, 1, 4)
  inbox.piece(100, 1, 0, "ab")
  inbox.piece(9000, 1, 2, "cd")
  expect inbox.shown() == "1:abcd"
}

test "senders are answered in turn, however often one of them asks" {
  var inbox = small_inbox(), answered = List<Address>(), out = [u8(0); 13]
  for _ in 0..6 {
    for from in [Address(200), 0, 254] { inbox.offer(10, from, 9) }
    answered.push(inbox.pop(edit out))
  }

  expect answered == [200, 254, 0, 200, 254, 0]
}

// Station 3's list is held, while 2 and then 1 wait for the room.
fn inbox_with_waiters(heard_from_2: [Time]) -> Inbox {
  var inbox = small_inbox()
  inbox.offer(0, 3, 0)
  inbox.piece(0, 3, 0, "")
  inbox.offer(10, 2, 0)
  inbox.offer(20, 1, 0)
  for now in heard_from_2 { inbox.offer(now, 2, 0) }
  inbox.release()
  inbox
}

test "the room goes to the list that has waited longest, whoever asks first" {
  var inbox = inbox_with_waiters([]), served = List<Address>()
  for now in 30..33 {
    inbox.offer(now, 3, 0, first_list.next())
    for from in [Address(1), 2] { inbox.offer(now, from, 0) }
    :part(from, _) = inbox.contents else panic("one of them has the room")
    served.push(from)
    inbox.piece(now, from, 0, "", if from == 3 { first_list.next() } else { first_list })
    inbox.release()
  }

  expect served == [2, 1, 3]
}

test "a silent waiter keeps its place for two targets or twice its longest pause, within its patience" {
  (heard, kept_until) = each((List<Time>(), 110), ([210, 220], 620), ([910], 1910))
  var inbox = inbox_with_waiters(heard)
  inbox.offer(kept_until - 1, 1, 0)
  expect inbox.contents is :empty
  inbox.offer(kept_until, 1, 0)
  expect inbox.contents == :part(1, 0)
}
