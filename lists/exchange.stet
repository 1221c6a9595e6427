// All that a station keeps for lists, in both directions.

import ../link/address { Address }
import ../link/timing { PayloadSize, Span, Time }
import ./inbox { Inbox }
import ./note { NoteLimit }
import ./outbox { Outbox }

pub type Exchange { pub outbox: Outbox, pub inbox: Inbox, answered_last: Bool = false }

pub fn Exchange.new(sending: Size, receiving: Size, start_number: u32) -> Exchange {
  Exchange {
    outbox: Outbox(List.filled(sending, 0), start_number),
    inbox: Inbox(List.filled(receiving, 0)),
  }
}

pub fn Exchange.hear(edit self, now: Time, from: Address, payload: [u8], target: Span) {
  match note.read(payload) else return {
    :offer(offer) => @inbox.hear_offer(now, from, offer, target)
    :piece(piece) => @inbox.hear_piece(now, from, piece, target)
    :answer(answer) => @outbox.hear(now, from, answer)
  }
}

// The size of the next note, if there's one to send in the turn that began at this time.
pub fn Exchange.next_size(self, turn: Time, limit: NoteLimit) -> PayloadSize? {
  if @is_answer_next(turn, limit) {
    @inbox.next_size()
  } else {
    @outbox.next_note(turn, limit)?.size()
  }
}

// Writes that note into `out`, which has to be just its size, and returns who it's for.
pub fn Exchange.pop(edit self, turn: Time, limit: NoteLimit, edit out: [u8]) -> Address {
  require @next_size(turn, limit) == out.size

  @answered_last = @is_answer_next(turn, limit)
  if @answered_last { @inbox.pop(edit out) } else { @outbox.pop(turn, limit, edit out) }
}

// The two directions take turns, so that neither starves the other.
fn Exchange.is_answer_next(self, turn: Time, limit: NoteLimit) -> Bool {
  @inbox.next_size() is not none and (not @answered_last or @outbox.next_note(turn, limit) is none)
}
