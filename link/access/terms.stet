// The terms that claims about a link are written in. None of this is compiled.

part of access

// Whether the station is partway through a turn.
pub spec fn Access.has_token(self) -> Bool { @phase is :holding or @is_inviting() }

pub spec fn Access.is_inviting(self) -> Bool {
  @phase is :collecting(call) and call.purpose is :fill_gap
}

// The token that it sent, if that's what it has just done.
pub spec fn Access.passed_token(self) -> Token {
  Token { to: @successor, ledger: @ledger, is_farewell: @standing is not :member }
}

pub spec fn Access.is_giving_way(self) -> Bool {
  @standing is not :member and @silence.knows_of_other_circle()
}

pub spec fn Access.can_stop_if_left(self) -> Bool { @standing is not :left or @is_idle() }

// Whether it's an outsider with nothing to send, that counts no silence from before this time.
pub spec fn Access.waits_from(self, time: Time) -> Bool {
  @standing is not :member | :invited and @is_idle() and (@silence.wait_start() else time) >= time
}

pub spec fn Access.is_admitting(self) -> Bool { @phase is :holding and @newcomers.is_admitting() }

// Whether it's a member's turn, and the cable is free for it.
pub spec fn Access.can_speak(self) -> Bool {
  @has_token() and @standing is :member and not @is_cable_busy
}

// Whether it can speak, and a poll at this time is neither early nor over a slot late.
pub spec fn Access.speaks_in_time(self, now: Time) -> Bool {
  @can_speak() and @deadline() is some(due) and due <= now <= due + @settings.slot
}

// The latest that a holder's deadline for passing the token can come to be.
pub spec fn Access.turn_ends(self) -> Int {
  closes = if @phase is :collecting(call) { call.closes } else { 0 }
  max(closes, @silence.since + gap) + @turn.time_left(@settings)
}

// Whether it knows just how many of these messages a smaller reservation has to wait for.
pub spec fn Access.has_counted(self, urgent: [Entry]) -> Bool {
  @oversize_count == urgent.count(entry => @settings.message_cost(entry.payload.size) > @asked)
}

pub spec fn Access.has_time_for(self, urgent: [Entry]) -> Bool {
  every entry in urgent { @settings.message_cost(entry.payload.size) <= @reservation }
}

// An outsider only has more than it asked for if one of these messages takes all of that.
pub spec fn Access.needs_all_it_keeps(self, urgent: [Entry]) -> Bool {
  if @standing is not :member and @reservation > @asked {
    any entry in urgent { @settings.message_cost(entry.payload.size) == @reservation }
  }
}

// No turn has more time than the reservation in force. An outsider keeps no time that it could give
// up, and one that has left waits for nothing.
pub spec fn Access.keeps_to_reservation(self) -> Bool {
  (not @has_token() or @turn.reserved <= if @standing is :member { @reservation } else { 0 })
    and (@standing is :member or @oversize_count > 0 or @reservation <= @asked)
    and (@standing is not :left or @reservation >= @asked)
}

pub spec fn Access.has_same_place(self, other: Access) -> Bool {
  @reservation == other.reservation
    and @settings == other.settings
    and @standing == other.standing
    and @turn == other.turn
    and @phase == other.phase
    and @ledger == other.ledger
}

spec fn is_token_for(station: Access, control: Control) -> Bool {
  control is :token(token) and token.to == station.address
}

// Whether it's an outsider that wants a place, in the gap that the invitation is for.
spec fn is_open_to(station: Access, from: Address, invitation: Invitation) -> Bool {
  station.standing is not :member
    and station.wants_place
    and is_between(from, station.address, invitation.successor)
}

// The bookings that a token stands for at its receiver, where a new lap may start.
spec fn booked_on_arrival(from: Address, token: Token) -> Int? {
  if from > token.to { token.ledger.counted } else { token.ledger.booked }
}

// The largest share that a frame has room for at its receiver, if it says.
spec fn room_shown(settings: Settings, from: Address, control: Control) -> Int? {
  match control {
    :invitation(invitation) => invitation.room
    :token(token) =>
      settings.capacity() - max(booked_on_arrival(from, token) else 0, try token.ledger.counted)
    :roll_call(_) | :answer(_) => none
  }
}

// What an action takes from a turn, or none if it's no part of one. The token is paid for by the
// station's share.
spec fn charge(
  settings: Settings,
  action: Action,
  urgent: PayloadSize?,
  bulk: PayloadSize?,
) -> Int? {
  match action {
    :send_queued(:urgent) => settings.message_cost(try urgent)
    :send_queued(:bulk) => settings.message_cost(try bulk)
    :send(:invitation(_)) => settings.invitation_cost()
    :send(:token(_)) => 0
    :send(:roll_call(_) | :answer(_)) => none
  }
}
