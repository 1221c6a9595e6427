// What `Station.poll`'s claims say, and the terms that a Station's claims are written in. They
// compare the station before a call with the station after it. `sent` is the frame that the call
// wrote, and is empty if there was none. None of this is compiled.

part of tokenbus

// Promises about messages and turns

// A message leaves its queue just when it's written, whole, and the oldest goes first.
spec fn leaves_queue_as_written<u, b>(
  before: Station<u, b>,
  after: Station<u, b>,
  priority: Priority,
  sent: [u8],
) -> Bool {
  queued = before.queued(priority)
  if priority_of(sent) == priority {
    queued.size > 0
      and is_message(sent, after.address(), queued[0].to, priority, queued[0].payload)
      and after.queued(priority) == queued[1..]
  } else {
    after.queued(priority) == queued
  }
}

// The oldest urgent message is written just when it fits what's left of the reservation.
spec fn urgent_is_written_first<u, b>(before: Station<u, b>, now: Time, sent: [u8]) -> Bool {
  if before.link.has_token() and before.link.deadline() is some(due) and due <= now {
    (priority_of(sent) == :urgent)
      == (before.queued(:urgent).first() is some(entry)
        and before.settings().message_cost(entry.payload.size) <= before.link.turn.reserved)
  }
}

spec fn bulk_needs_spare_time(before: Access, sent: [u8]) -> Bool {
  if priority_of(sent) == :bulk { before.has_token() and before.turn.spare > 0 }
}

// A turn doesn't end with spare time left and bulk waiting.
spec fn spare_time_is_used<u, b>(before: Access, after: Station<u, b>) -> Bool {
  if before.has_token() and not after.link.has_token() {
    (after.queued(:bulk).size == 0 and after.next_note_size() is none) or after.link.turn.spare == 0
  }
}

// Promises about lists

// A list's frames are written only in spare time, take no reserved time, and are within the largest
// payload.
spec fn list_is_sent_as_bulk(before: Access, after: Access, sent: [u8]) -> Bool {
  if is_for_list(sent) {
    before.has_token()
      and before.turn.spare > 0
      and after.turn.reserved == before.turn.reserved
      and sent.size <= 7 + after.settings.max_payload
  }
}

// Neither lists nor bulk messages get two frames running while the other waits.
spec fn lists_and_bulk_take_turns<u, b>(
  before: Station<u, b>,
  after: Station<u, b>,
  sent: [u8],
) -> Bool {
  if is_for_list(sent) {
    after.sent_list_last and (not before.sent_list_last or after.queued(:bulk).size == 0)
  } else if priority_of(sent) == :bulk {
    not after.sent_list_last and (before.sent_list_last or after.next_note_size() is none)
  } else {
    after.sent_list_last == before.sent_list_last
  }
}

// A list is `unconfirmed` just when its patience has run out, in the circle or out of it.
spec fn patience_is_kept(before: outbox.Progress, after: outbox.Progress, now: Time) -> Bool {
  :under_way(transfer) = before else return true
  if transfer.expires <= now {
    after == :ended(:unconfirmed)
  } else {
    after is :under_way(going_on) and going_on.expires == transfer.expires
  }
}

// Steps in the proof of twice the target

// A holder keeps its turn and its place until it writes the token, even while it waits for answers.
spec fn turn_lasts_until_token(before: Access, after: Access, sent: [u8]) -> Bool {
  if before.can_speak() and sent.size > 0 {
    if after.can_speak() {
      not is_token(sent) and after.is_inviting() == is_invitation(sent)
    } else {
      frame.is_control(sent, after.address, :token(after.passed_token()))
    }
  }
}

// A holder whose host is within its slot speaks, and doesn't put off the time by which its turn has
// to end.
spec fn turn_ends_no_later(before: Access, after: Access, now: Time, size: Size?) -> Bool {
  if before.speaks_in_time(now) {
    size is some(duration)
      and after.silence.since == now + duration
      and if after.has_token() { after.turn_ends() <= before.turn_ends() }
  }
}

// Once it has chosen a newcomer, it invites nobody else before it passes the token.
spec fn admits_one_in_a_turn(before: Access, after: Access) -> Bool {
  if before.can_speak()
      and after.can_speak()
      and (before.is_admitting() or after.successor != before.successor) {
    after.is_admitting()
  }
}

// A circle's first frame is a token that has booked just its founder.
spec fn first_token_books_founder(before: Access, after: Access, now: Time, sent: [u8]) -> Bool {
  if before.standing is not :member and after.standing is :member {
    frame.is_control(sent, after.address, :token(after.passed_token()))
      and after.ledger.booked == after.settings.share(after.reservation)
      and after.ledger.counted == after.ledger.booked
      and after.silence.since == now + sent.size
      and after.arrived is none
  }
}

// Terms

// The messages that `send` has taken and `poll` is yet to send, oldest first.
internal spec fn Station.queued(self, priority: Priority) -> [Entry] {
  match priority {
    :urgent => @urgent.entries
    :bulk => @bulk.entries
  }
}

spec fn Station.room_left(self, priority: Priority) -> Int {
  size = if priority is :urgent { urgent_bytes } else { bulk_bytes }
  size - room_taken(@queued(priority))
}

spec fn after_hearing<n>(
  before: Access,
  now: Time,
  from: Address,
  control: frame.Control,
  urgent: Queue<n>,
) -> Access {
  var link = before
  link.hear_control(now, from, control, urgent)
  link
}

spec fn Station.list_progress(self) -> outbox.Progress { @lists?.outbox.progress else :idle }

spec fn after_note(before: Exchange, now: Time, list: frame.ListFrame, target: Span) -> Exchange {
  var lists = before
  lists.hear(now, list.from, list.payload, target)
  lists
}

spec fn is_token(bytes: [u8]) -> Bool { bytes.first() is some(3 | 4) }
spec fn is_invitation(bytes: [u8]) -> Bool { bytes.first() == 5 }
spec fn is_for_list(bytes: [u8]) -> Bool { bytes.first() == 8 }

// Which kind of message a frame's first byte makes it, if any.
spec fn priority_of(bytes: [u8]) -> Priority? {
  match try bytes.first() {
    1 => :urgent
    2 => :bulk
    else => none
  }
}
