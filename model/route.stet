// The lists from one machine to another, to prove that each arrives exact and at most once, and
// that its outcome is true. Each method is one thing that can happen, so the proof covers any order
// of them, at any times. A note is either lost, or heard before the next thing happens.

import ../link/address { Address }
import ../link/timing { Span, Time }
import ../lists/exchange { Exchange }
import ../lists/note { Answer, NoteLimit, Offer, Stamp }

pub type Route {
  from: Address,
  to: Address,
  target: Span,
  pub readonly sender: Exchange,
  pub readonly receiver: Exchange,
  start_numbers: List<u32>,  // All that the sender has used.
  // The sender's latest list, who it's for, and whether the receiver has got it.
  handed: List<u8> = [],
  handed_for: Address,
  pub readonly has_got: Bool = false,
}
  claim @start_numbers.has(@sender.outbox.next_list.start)

  // The receiver knows no stamp that the sender is yet to give.
  claim if @receiver.inbox.records[@from] is some(record) { @is_given(record.offer.list) }
  claim if @receiver.inbox.answers.owed[@from] is some(answer) { @is_given(list_of(answer)) }
  claim if @sender.outbox.progress is :under_way(transfer) {
    @is_given(transfer.offer.list)
      and transfer.to == @handed_for
      and @sender.outbox.room[..transfer.offer.size] == @handed
  }

  // What the receiver has of the list that's under way is true, and so is what it will say of it.
  claim if @sender.outbox.progress is :under_way(transfer) and transfer.to == @to {
    @is_record_true(transfer.offer)
      and @is_answer_true(transfer.offer)
      and if transfer.confirmed is none { not @has_got }
  }

  // The outcome is true.
  claim if @handed_for == @to and @sender.outbox.progress == :ended(:delivered) { @has_got }
  claim if @handed_for == @to and @sender.outbox.progress == :ended(:too_large) { not @has_got }

  // The receiver gets nothing in this sender's name, except from the sender.
  claim every pub method except [sender_speaks] {
    if @holds_senders_list() {
      (old self).holds_senders_list()
        and @receiver.inbox.received() == (old @receiver).inbox.received()
    }
  }

  // Only a new list makes the model forget that the last was got.
  claim every pub method except [hand_over, sender_speaks] { @has_got == old @has_got }

pub fn Route.new(from: Address, to: Address, target: Span, room: Size, start_number: u32) -> Route {
  (sender, receiver) = (Exchange(room, room, start_number), Exchange(room, room, 0))
  Route { from, to, target, sender, receiver, start_numbers: [start_number], handed_for: to }
}

// The sender may have lists for other machines too.
pub fn Route.hand_over(edit self, now: Time, to: Address, list: [u8], patience: Span) {
  proved require @sender.outbox.next_list.count < u64.max_value()

  if @sender.outbox.progress is not :idle or list.size > @sender.outbox.room.size { return }
  @sender.outbox.begin(now, to, list, patience)
  @handed = list
  @handed_for = to
  @has_got = false
}

// `heard` is the time on the receiver's clock, or none if the note is lost.
pub fn Route.sender_speaks(edit self, turn: Time, limit: NoteLimit, heard: Time?) {
  spec had_none = (old @receiver).inbox.received() is none

  // What arrives is just what was handed over, for this receiver, and it hasn't arrived before.
  claim if had_none and @receiver.inbox.received() is some(list) {
    list.from == @from
      and list.bytes == @handed
      and @handed_for == @to
      and not old @has_got
      and @has_got
  } else {
    @has_got == old @has_got and @receiver.inbox.received() == (old @receiver).inbox.received()
  }

  claim @handed == old @handed

  var payload = List.filled(@sender.next_size(turn, limit) else return, u8(0))
  if @sender.pop(turn, limit, edit payload) != @to { return }
  had_list = @receiver.inbox.received() is not none
  @receiver.hear(heard else return, @from, payload, @target)
  if not had_list and @receiver.inbox.received() is not none { @has_got = true }
}

pub fn Route.receiver_speaks(edit self, turn: Time, limit: NoteLimit, heard: Time?) {
  var payload = List.filled(@receiver.next_size(turn, limit) else return, u8(0))
  if @receiver.pop(turn, limit, edit payload) != @from { return }
  @sender.hear(heard else return, @to, payload, @target)
}

// Any bytes at all may come from the other addresses.
pub fn Route.sender_overhears(edit self, now: Time, other: Address, payload: [u8]) {
  if other != @to { @sender.hear(now, other, payload, @target) }
}

pub fn Route.receiver_overhears(edit self, now: Time, other: Address, payload: [u8]) {
  if other != @from { @receiver.hear(now, other, payload, @target) }
}

// The receiver may have lists of its own, for anyone.
pub fn Route.receiver_hands_over(edit self, now: Time, to: Address, list: [u8], patience: Span) {
  _ = @receiver.outbox.take_outcome()
  if @receiver.outbox.progress is :idle and list.size <= @receiver.outbox.room.size {
    @receiver.outbox.begin(now, to, list, patience)
  }
}

pub fn Route.check_patience(edit self, now: Time) { @sender.outbox.check_patience(now) }
pub fn Route.take_outcome(edit self) { _ = @sender.outbox.take_outcome() }
pub fn Route.release(edit self) { @receiver.inbox.release() }

pub fn Route.restart_sender(edit self, rooms: (Size, Size), start_number: u32) {
  proved require not @start_numbers.has(start_number)

  @sender = Exchange(rooms.0, rooms.1, start_number)
  @start_numbers.push(start_number)
}

pub fn Route.restart_receiver(edit self, rooms: (Size, Size), start_number: u32) {
  @receiver = Exchange(rooms.0, rooms.1, start_number)
}

spec fn Route.holds_senders_list(self) -> Bool { @receiver.inbox.received()?.from == @from }

spec fn Route.is_given(self, list: Stamp) -> Bool {
  next = @sender.outbox.next_list
  @start_numbers.has(list.start) and (list.start != next.start or list.count < next.count)
}

spec fn Route.is_record_true(self, offer: Offer) -> Bool {
  inbox = @receiver.inbox
  record = inbox.records[@from] else return true
  if record.offer.list != offer.list { return true }
  record.offer == offer
    and record.has_arrived == @has_got
    and if inbox.contents is :part(sender, size) and sender == @from {
      size <= @handed.size and size <= inbox.room.size and inbox.room[..size] == @handed[..size]
    }
}

spec fn Route.is_answer_true(self, offer: Offer) -> Bool {
  match @receiver.inbox.answers.owed[@from] {
    some(:arrived(list)) if list == offer.list => @has_got
    some(:too_large(list)) if list == offer.list => not @has_got
    else => true
  }
}

spec fn list_of(answer: Answer) -> Stamp {
  match answer {
    :progress(list, _) | :arrived(list) | :too_large(list) => list
  }
}
