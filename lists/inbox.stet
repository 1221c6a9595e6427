// The receiving side of lists: room for one at a time, and a record of each sender's latest.

import ../link/address { Address, everyone }
import ../link/timing { PayloadSize, Span, Time }
import ./answers { Answers }
import ./note { Answer, Offer, Piece }

// The bytes are borrowed from the station's room.
pub data ReceivedList { from: Address, bytes: [u8] }

// Whose list is in the room, and how many bytes of it.
pub type Contents = empty | part(Address, Size) | whole(Address, Size)

// This outlasts the list's stay in the room, so that a sender that missed `arrived` is told again.
pub data Record {
  offer: Offer,
  first_heard: Time,
  last_heard: Time,
  longest_pause: Int = 0,
  has_arrived: Bool = false,
}

pub type Inbox {
  pub readonly room: List<u8>,
  pub readonly contents: Contents = :empty,
  pub readonly records: List<Record?>,
  pub readonly answers: Answers,
} where records.size == everyone
  claim every record in @records { (record?.offer.size else 0) <= @room.size }
  claim if @contents is :whole(_, size) { size <= @room.size }

  // A whole list stays untouched until it's released.
  claim every pub method except [release] {
    if old @contents is :whole(_, _) { @contents == old @contents and @room == old @room }
  }

pub fn Inbox.new(take room: List<u8>) -> Inbox {
  records = List.filled<Record?>(everyone, none)
  Inbox { room, records, answers: Answers() }
}

pub fn Inbox.received(self) -> ReceivedList? {
  :whole(from, size) = @contents else return none
  ReceivedList { from, bytes: @room[..size] }
}

pub fn Inbox.release(edit self) {
  if @contents is :whole(_, _) { @contents = :empty }
}

// A list that has to wait gets no answer, and is offered again.
pub fn Inbox.hear_offer(edit self, now: Time, from: Address, offer: Offer, target: Span) {
  if @records[from]?.offer != offer { @forget(from) }
  if offer.size > @room.size { return @answers.set(from, :too_large(offer.list)) }
  if @records[from] is none {
    @records[from] = Record { offer, first_heard: now, last_heard: now }
  }

  received = @ask_for_room(now, from, target)
  @answers.set(from, received.map(size => Answer.progress(offer.list, size)))
}

// A machine sends one list at a time, so one that offers another has given up its last.
fn Inbox.forget(edit self, from: Address) {
  @records[from] = none
  if @contents is :part(sender, _) and sender == from { @contents = :empty }
}

pub fn Inbox.hear_piece(edit self, now: Time, from: Address, piece: Piece, target: Span) {
  record = @records[from] else return
  if record.offer.list != piece.list { return }
  if record.has_arrived { return @answers.set(from, :arrived(piece.list)) }

  var received = @ask_for_room(now, from, target) else return
  if piece.offset == received and piece.bytes.size <= record.offer.size - received {
    @room[received..received + piece.bytes.size].copy_from(piece.bytes)
    received += piece.bytes.size
  }

  if received == record.offer.size {
    @contents = :whole(from, received)
    if edit @records[from] is some(kept) { kept.has_arrived = true }
    @answers.set(from, :arrived(piece.list))
  } else {
    @contents = :part(from, received)
    @answers.set(from, :progress(piece.list, received))
  }
}

// Returns how much of this sender's list is in the room, or none if it can't have the room now.
fn Inbox.ask_for_room(edit self, now: Time, from: Address, target: Span) -> Size? {
  edit record = @records[from] else return none
  if record.has_arrived { return none }
  record.longest_pause = max(record.longest_pause, now - record.last_heard)
  record.last_heard = now
  since = record.first_heard

  if @contents is :part(sender, received) and sender == from { return received }
  if not @is_free(now) or @has_waiter_from_before(since, now, target) { return none }
  @contents = :part(from, 0)
  0
}

fn Inbox.is_free(self, now: Time) -> Bool {
  match @contents {
    :empty => true
    :part(sender, _) =>
      @records[sender] is some(record) and now - record.last_heard >= record.offer.patience
    :whole(_, _) => false
  }
}

// The room goes to the list that was first heard of, so that list after list can't keep it.
fn Inbox.has_waiter_from_before(self, since: Time, now: Time, target: Span) -> Bool {
  @records.any(
    each => each is some(other) and other.first_heard < since and other.is_waiting(now, target)
  )
}

// The room isn't kept empty for long for a sender that has died or given up. But no fixed time
// could tell that from one that's short of spare time, so each pause that it ends earns it a longer
// one.
fn Record.is_waiting(self, now: Time, target: Span) -> Bool {
  silence = now - @last_heard
  not @has_arrived and silence < @offer.patience and silence / 2 < max(@longest_pause, target)
}

pub fn Inbox.next_size(self) -> PayloadSize? { (try @answers.first()).1.size() }

// Writes the next answer into `out`, which has to be just its size, and returns who it's for.
pub fn Inbox.pop(edit self, edit out: [u8]) -> Address {
  require @next_size() == out.size

  (to, answer) = @answers.first() else panic("it has a size")
  note.write(:answer(answer), edit out)
  @answers.set(to, none)
  to
}
