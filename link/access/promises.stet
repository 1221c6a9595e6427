// What `hear_control` and `poll` promise, by subject. Each compares the link before the call with
// the link after it. None of this is compiled.

part of access

// Turns

// Nothing that it hears starts a turn, or adds to one, but a token that's addressed to it.
spec fn only_own_token_starts_turn(before: Access, after: Access, control: Control) -> Bool {
  if after.has_token() and not is_token_for(before, control) {
    before.has_token() and after.turn == before.turn
  }
}

// A member's turn has its whole reservation, and as spare time all of the time by which the token
// was early. A station that the token has no room for can only pass it on.
spec fn turn_starts_with_its_due(
  before: Access,
  after: Access,
  now: Time,
  control: Control,
) -> Bool {
  if not is_token_for(before, control) { return true }
  if after.standing is not :member { return not after.has_token() or after.turn == Turn.empty() }

  after.has_token()
    and after.arrived == now
    and after.turn.reserved == after.reservation
    and (after.turn.spare > 0)
      == (before.standing is :member and is_early(after.settings, before.arrived, now))
    and if after.turn.spare > 0 {
      before.arrived is some(then) and now + after.turn.spare == then + after.settings.target
    }
}

// A turn with a new token has no spare time, and the next rotation is measured from its start.
spec fn new_token_is_not_early(before: Access, after: Access, now: Time, action: Action?) -> Bool {
  if before.is_idle() and before.standing is :member and action is not none {
    after.arrived == now and after.turn.spare == 0
  }
}

// An urgent message goes ahead of anything else, just when it fits what's left of the reservation.
spec fn urgent_goes_first(
  before: Access,
  now: Time,
  urgent: PayloadSize?,
  action: Action?,
) -> Bool {
  if before.has_token() and before.deadline() is some(due) and due <= now {
    (action == :send_queued(:urgent))
      == (urgent is some(size) and before.settings.message_cost(size) <= before.turn.reserved)
  }
}

// Bulk and a holder's invitations only start in spare time, and none of that is passed on with the
// token while bulk is waiting.
spec fn bulk_gets_just_spare_time(before: Access, bulk: PayloadSize?, action: Action?) -> Bool {
  match action {
    some(:send_queued(:bulk)) => before.has_token() and before.turn.spare > 0
    some(:send(:invitation(_))) if before.has_token() => before.turn.spare > 0
    some(:send(:token(_))) if before.has_token() => bulk is none or before.turn.spare == 0
    else => true
  }
}

// A holder sends only what's part of a turn, and each frame takes just its own cost from that. So
// no time is overspent or thrown away.
spec fn frame_is_charged_to_turn(
  before: Access,
  after: Access,
  urgent: PayloadSize?,
  bulk: PayloadSize?,
  action: Action?,
) -> Bool {
  if not before.has_token() { return true }
  sent = action else return after.turn == before.turn
  cost = charge(before.settings, sent, urgent, bulk) else return false
  if sent is :send_queued(:urgent) {
    after.turn.reserved == before.turn.reserved - cost and after.turn.spare == before.turn.spare
  } else {
    after.turn.reserved == before.turn.reserved
      and after.turn.spare == max(before.turn.spare - cost, 0)
  }
}

// Admission

// An invitation shows its sender's settings. A member's offers all the room that the bookings
// leave.
spec fn invitation_is_true(before: Access, after: Access, action: Action?) -> Bool {
  some(:send(:invitation(invitation))) = action else return true
  invitation.settings == after.settings
    and if before.has_token() {
      after.ledger.booked is some(booked)
        and booked + invitation.room + after.settings.overrun() == after.settings.target
    }
}

// An outsider that matches and fits takes up an invitation that reaches it.
spec fn takes_up_fitting_invitation(
  before: Access,
  after: Access,
  now: Time,
  from: Address,
  control: Control,
) -> Bool {
  if control is :invitation(invitation)
      and is_open_to(before, from, invitation)
      and invitation.settings == after.settings
      and invitation.cleared < (after.address - from + 256) % 256 <= invitation.reach
      and after.settings.share(after.reservation) <= invitation.room {
    after.standing is :invited
      and after.inviter == from
      and after.successor == invitation.successor
      and after.phase == :answering(from, now + gap)
  }
}

// An outsider only answers an inviter that has its settings.
spec fn answers_only_its_match(
  before: Access,
  after: Access,
  now: Time,
  from: Address,
  control: Control,
) -> Bool {
  if after.inviter != before.inviter
      or (after.standing is not :member
        and after.phase is :answering(_, _)
        and after.phase != before.phase) {
    control is :invitation(invitation)
      and invitation.settings == after.settings
      and after.inviter == from
      and after.phase == :answering(from, now + gap)
  }
}

spec fn answer_is_owed(before: Access, action: Action?) -> Bool {
  if action is some(:send(:answer(to))) { before.phase is :answering(caller, _) and caller == to }
}

// An outsider that wants a place becomes mismatched just when it's invited with other settings.
spec fn mismatch_is_reported(
  before: Access,
  after: Access,
  from: Address,
  control: Control,
) -> Bool {
  if control is :invitation(invitation)
      and is_open_to(before, from, invitation)
      and invitation.settings != before.settings {
    after.standing is :mismatched and after.is_idle()
  } else {
    after.standing is not :mismatched or before.standing is :mismatched
  }
}

// When its inviter's token comes, a newcomer gets in just if that shows room for it.
spec fn gets_in_if_it_fits(before: Access, after: Access, from: Address, control: Control) -> Bool {
  if control is :token(token)
      and token.to == before.address
      and before.standing is :invited
      and before.inviter == from
      and after.successor != after.address
      and token.ledger.is_known()
      and before.keeps_to_reservation()
      and room_shown(after.settings, from, control) is some(room) {
    (after.standing is :member) == (after.settings.share(before.reservation) <= room)
  }
}

// Only its inviter's token lets a newcomer in, and only if the bookings, its own share and the
// longest overrun fit the target.
spec fn gets_in_only_if_booked(
  before: Access,
  after: Access,
  from: Address,
  control: Control,
) -> Bool {
  if after.standing is :member and before.standing is not :member {
    before.standing is :invited
      and before.inviter == from
      and control is :token(token)
      and after.ledger.booked is some(booked)
      and booked_on_arrival(from, token) == booked - after.settings.share(after.reservation)
      and booked + after.settings.overrun() <= after.settings.target
  }
}

// A founder's partner is a station that has answered its invitation.
spec fn founds_only_if_answered(before: Access, after: Access) -> Bool {
  if after.standing is :member and before.standing is not :member {
    before.phase is :collecting(call)
      and call.purpose is :found_circle
      and call.answers == :nearest(after.successor)
  }
}

// A station is only told that it's refused by a frame that shows too little room for it.
spec fn refusal_has_cause(before: Access, after: Access, from: Address, control: Control) -> Bool {
  if after.standing is :refused and before.standing is not :refused {
    room_shown(after.settings, from, control) is some(room)
      and room < after.settings.share(after.reservation)
  }
}

// A member only loses its place to a token that passes over it, that has no room for it, or that
// leaves it alone in the circle.
spec fn loses_place_only_to_token(
  before: Access,
  after: Access,
  from: Address,
  control: Control,
) -> Bool {
  if before.standing is not :member or after.standing is :member { return true }
  :token(token) = control else return false
  if token.to != before.address { return is_between(from, before.address, token.to) }

  (token.is_farewell and from == before.successor)
    or before.successor == before.address
    or (from <= before.address
      and (token.ledger.counted else 0) + before.settings.share(before.reservation)
        > before.settings.capacity())
}

// A member only gives up its place if it's told to, or if nobody answers its roll call.
spec fn gives_up_place_only_if_alone(before: Access, after: Access) -> Bool {
  if before.standing is :member and after.standing is not :member and after.wants_place {
    before.phase is :collecting(call)
      and call.purpose is :skip_dead
      and call.answers is :silence
      and call.search.reach == 255
  }
}

// Reservations

// A member's reservation only changes as a turn begins, and to what it has asked for.
spec fn reservation_changes_only_as_asked(before: Access, after: Access, control: Control) -> Bool {
  if after.standing is :member and after.reservation != before.reservation {
    is_token_for(before, control) and after.reservation == after.asked
  }
}

// A smaller reservation only has to wait for the oversize messages.
spec fn less_waits_for_messages(before: Access, after: Access, control: Control) -> Bool {
  if is_token_for(before, control)
      and after.standing is :member
      and after.asked < before.reservation {
    (after.reservation == after.asked) == (after.oversize_count == 0)
  }
}

// A larger reservation only has to wait for the token to show room.
spec fn more_waits_for_room(
  before: Access,
  after: Access,
  from: Address,
  control: Control,
) -> Bool {
  if is_token_for(before, control)
      and after.standing is :member
      and after.asked > before.reservation {
    (share, capacity) = (after.settings.share(after.asked), after.settings.capacity())
    added = if before.standing is :member { after.asked - before.reservation } else { share }
    (after.reservation == after.asked)
      == (control is :token(token)
        and booked_on_arrival(from, token) is some(booked)
        and token.ledger.counted is some(counted)
        and booked + added <= capacity
        and (from > after.address or counted + share <= capacity))
  }
}

// The only turn that `poll` begins is one with a new token, which shows no room for a larger
// reservation.
spec fn new_token_allows_only_less(before: Access, after: Access, action: Action?) -> Bool {
  if after.standing is :member {
    begins_turn = before.is_idle() and action is not none
    after.reservation
      == if begins_turn and before.oversize_count == 0 {
        min(after.asked, before.reservation)
      } else {
        before.reservation
      }
  }
}

// A station never gives up time that a queued message needs, and one that's put out keeps no other
// time beyond what it asked for.
spec fn keeps_just_needed_time(before: Access, after: Access, urgent: [Entry]) -> Bool {
  if not before.has_counted(urgent) or not before.has_time_for(urgent) { return true }

  after.reservation >= min(before.reservation, before.asked)
    and after.has_time_for(urgent)
    and if before.needs_all_it_keeps(urgent) { after.needs_all_it_keeps(urgent) }
}
