// The sending side of a list: one at a time, from its handing over to its outcome.

import ../link/address { Address }
import ../link/timing { Instant, Span, Time }
import ./note { Answer, Note, NoteLimit, Offer, Piece, Stamp, piece_overhead }

pub type Outcome =
  | delivered    // The receiver has it whole, for its program to take.
  | too_large    // It exceeds the receiver's room, and nothing was delivered.
  | unconfirmed  // No progress was confirmed for the whole patience. It may have arrived, or not.

pub type Progress = idle | under_way(Transfer) | ended(Outcome)

pub data Transfer {
  to: Address,
  offer: Offer,
  expires: Instant,
  // The most bytes that the receiver has ever confirmed, once it has given the list its room.
  confirmed: Size? = none,
  // Where the next piece starts.
  next: Size = 0,
  // When the last turn began in which it sent anything.
  last_turn: Time? = none,
} where next <= offer.size

pub type Outbox {
  pub readonly room: List<u8>,
  pub readonly next_list: Stamp,
  pub readonly progress: Progress = :idle,
}
  claim if @progress is :under_way(transfer) { transfer.offer.size <= @room.size }

  // A list is under way until it has an outcome, which is kept until it's taken.
  claim every pub method except [begin, take_outcome] {
    if old @progress is :under_way(_) { @progress is not :idle } else { @progress == old @progress }
  }

  // Only an answer can put off the end of the patience.
  claim every pub method except [begin, hear] {
    @deadline() is none or @deadline() == (old self).deadline()
  }

pub fn Outbox.new(take room: List<u8>, start_number: u32) -> Outbox {
  Outbox { room, next_list: Stamp { start: start_number } }
}

pub fn Outbox.begin(edit self, now: Time, to: Address, list: [u8], patience: Span) {
  require @progress is :idle and list.size <= @room.size
  claim @deadline() == now + patience

  @room[..list.size].copy_from(list)
  offer = Offer { list: @next_list, size: list.size, patience }
  @progress = :under_way(Transfer { to, offer, expires: now + patience })
  @next_list = @next_list.next()
}

pub fn Outbox.take_outcome(edit self) -> Outcome? {
  claim if old @progress is :ended(outcome) {
    result == outcome and @progress is :idle
  } else {
    result is none and @progress == old @progress
  }

  :ended(outcome) = @progress else return none
  @progress = :idle
  outcome
}

// When the patience runs out, unless progress is confirmed first.
pub fn Outbox.deadline(self) -> Instant? {
  if @progress is :under_way(transfer) { transfer.expires } else { none }
}

pub fn Outbox.check_patience(edit self, now: Time) {
  claim if old @progress is :under_way(transfer) and transfer.expires <= now {
    @progress == :ended(:unconfirmed)
  } else {
    @progress == old @progress
  }

  if @deadline() is some(expires) and expires <= now { @progress = :ended(:unconfirmed) }
}

pub fn Outbox.hear(edit self, now: Time, from: Address, answer: Answer) {
  // The patience starts anew just when more is confirmed than ever before. That can't go on past
  // the list's size, so no answers can keep it from having an outcome.
  claim if old @progress is :under_way(before) and @progress is :under_way(after) {
    after.offer == before.offer
      and if after.confirmed == before.confirmed {
        after.expires == before.expires
      } else {
        (before.confirmed else -1) < (after.confirmed else -1) <= after.offer.size
          and after.expires == now + after.offer.patience
      }
  }

  claim if old @progress is :under_way(before) {
    (@progress == :ended(:unconfirmed)) == (before.expires <= now)
  }

  @check_patience(now)
  :under_way(transfer) = edit @progress else return
  if from != transfer.to { return }

  own = transfer.offer.list
  match answer {
    :progress(list, received) if list == own and received <= transfer.offer.size => {
      // Only one station speaks at a time, so no piece is still on its way. The rest were lost.
      transfer.next = received

      // A list that was dropped starts again, and mustn't be able to do so for ever.
      if received > (transfer.confirmed else -1) {
        transfer.confirmed = received
        transfer.expires = now + transfer.offer.patience
      }
    }
    :arrived(list) if list == own => @progress = :ended(:delivered)
    :too_large(list) if list == own => @progress = :ended(:too_large)
    else => {}
  }
}

// What there is to send in the turn that began at this time. With no bytes to send, it asks for an
// answer once in each turn: by its offer, or else by an empty piece.
pub fn Outbox.next_note(self, turn: Time, limit: NoteLimit) -> Note? {
  claim if result is some(next) { @progress is :under_way(_) and next.size() <= limit }

  :under_way(transfer) = @progress else return none
  has_bytes = transfer.confirmed is not none and transfer.next < transfer.offer.size
  if not has_bytes and transfer.last_turn == turn { return none }
  if transfer.confirmed is none { return :offer(transfer.offer) }
  bytes = @room[transfer.next..transfer.piece_end(limit)]
  :piece(Piece { list: transfer.offer.list, offset: transfer.next, bytes })
}

// Writes that note into `out`, which has to be just its size, and returns who it's for.
pub fn Outbox.pop(edit self, turn: Time, limit: NoteLimit, edit out: [u8]) -> Address {
  require @next_note(turn, limit)?.size() == out.size

  note.write(@next_note(turn, limit) else panic("it has a size"), edit out)
  :under_way(transfer) = edit @progress else panic("it has a note")
  transfer.last_turn = turn
  if transfer.confirmed is not none { transfer.next = transfer.piece_end(limit) }
  transfer.to
}

fn Transfer.piece_end(self, limit: NoteLimit) -> Size {
  min(@next + limit - piece_overhead, @offer.size)
}
