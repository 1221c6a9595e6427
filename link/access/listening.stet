// What a station does about the signals that it hears.

part of access

// A station that was passing the token takes any signal to be its successor's. One that holds the
// token takes it to be a second token's, and drops its own. If that leaves none, it's replaced.
pub fn Access.signal_began(edit self) {
  @is_cable_busy = true
  if @phase is :passing(_) | :holding {
    @phase = :idle

    // An outsider that was told to leave was only staying to pass that token on.
    if not @wants_place { @finish_leaving_if_outside() }
  }
}

// The signal was noise, or a frame that was damaged.
pub fn Access.hear_noise(edit self, now: Time) {
  @silence.hear_noise(now, @settings, @is_idle())
  @end_signal()
  if edit @phase is :collecting(call) { call.answers = :noise }
}

pub fn Access.hear_message(edit self, now: Time) {
  @silence.hear_signal(now)
  @end_signal()
  @phase = :idle
}

pub fn Access.hear_control<n>(
  edit self,
  now: Time,
  from: Address,
  control: Control,
  urgent: Queue<n>,
) {
  spec is_own_token = control is :token(token) and token.to == (old @address)

  // Nothing that it hears starts a turn, or adds to one, but a token that's addressed to it.
  claim if @has_token() and not is_own_token { (old self).has_token() and @turn == old @turn }

  // A turn has the whole reservation, and has spare time only if the token has come back early.
  claim if is_own_token and @standing is :member {
    @has_token()
      and @arrived == now
      and @turn.reserved == @reservation
      and (@turn.spare > 0) == (old @standing is :member and is_early(@settings, old @arrived, now))
  }

  // A member's reservation only changes as a turn begins, and to what it has asked for. A smaller
  // one just has to wait for the oversize messages, and a larger one for the token to show room.
  claim if @standing is :member and @reservation != old @reservation {
    is_own_token and @reservation == @asked
  }

  claim if is_own_token and @standing is :member and @asked < old @reservation {
    (@reservation == @asked) == (@oversize_count == 0)
  }

  claim if is_own_token and @standing is :member and @asked > old @reservation {
    added = if old @standing is :member {
      @asked - old @reservation
    } else {
      @settings.share(@asked)
    }

    (@reservation == @asked)
      == (control is :token(token)
        and booked_on_arrival(from, token) is some(booked)
        and token.ledger.counted is some(counted)
        and booked + added <= @settings.capacity()
        and (from > @address or counted + @settings.share(@asked) <= @settings.capacity()))
  }

  // It never gives up time that a queued message needs.
  claim if @reservation < old @reservation and @has_counted(urgent.entries) {
    @reservation >= @asked and @has_time_for(urgent.entries)
  }

  // A station that's put out, and wants its place back, needs no more room than it had.
  claim if @standing is not :member | :left { @reservation <= old @reservation }

  // The spare time is all of the time by which the token was early.
  claim if is_own_token and @standing is :member and @turn.spare > 0 {
    old @arrived is some(then) and now + @turn.spare == then + @settings.target
  }

  // A member only loses its place to a token that passes over it, that has no room for it, or that
  // leaves it alone in the circle.
  claim if old @standing is :member and @standing is not :member {
    control is :token(token)
      and if is_own_token {
        (token.is_farewell and from == old @successor)
          or old @successor == @address
          or (from <= @address
            and (token.ledger.counted else 0) + @settings.share(old @reservation)
              > @settings.capacity())
      } else {
        is_between(from, @address, token.to)
      }
  }

  claim if @has_token() and @standing is not :member and is_own_token { @turn == Turn.empty() }

  // A newcomer gets in only if the bookings, its own share and the longest overrun fit the target.
  claim if @standing is :member and old @standing is not :member {
    control is :token(token)
      and @ledger.booked is some(booked)
      and booked_on_arrival(from, token) == booked - @settings.share(@reservation)
      and booked + @settings.overrun() <= @settings.target
  }

  // It only answers an inviter that has its settings, and only that station's token lets it in.
  claim if @inviter != old @inviter
      or (@standing is not :member and @phase is :answering(_, _) and @phase != old @phase) {
    control is :invitation(invitation)
      and invitation.settings == @settings
      and @inviter == from
      and @phase == :answering(from, now + gap)
  }

  claim if @standing is :member and old @standing is not :member {
    old @standing is :invited and old @inviter == from
  }

  // An outsider that wants a place becomes mismatched just when it's invited with other settings.
  spec is_mismatch = control is :invitation(invitation)
    and invitation.settings != (old @settings)
    and is_between(from, old @address, invitation.successor)
    and old @standing is not :member
    and old @wants_place

  claim if is_mismatch { @standing is :mismatched and @is_idle() }
  claim if @standing is :mismatched and old @standing is not :mismatched { is_mismatch }

  // One that matches and fits answers an invitation that reaches it, and gets in when the token
  // comes.
  claim if control is :invitation(invitation)
      and invitation.settings == @settings
      and old @standing is not :member
      and old @wants_place
      and is_between(from, @address, invitation.successor)
      and invitation.cleared < (@address - from + 256) % 256 <= invitation.reach
      and @settings.share(@reservation) <= invitation.room {
    @standing is :invited
      and @inviter == from
      and @successor == invitation.successor
      and @phase == :answering(from, now + gap)
  }

  claim if control is :token(token)
      and is_own_token
      and old @standing is :invited
      and old @inviter == from
      and @successor != @address
      and token.ledger.is_known()
      and (old self).keeps_to_reservation()
      and room_shown(@settings, from, control) is some(room) {
    (@standing is :member) == (@settings.share(old @reservation) <= room)
  }

  // A station is only told that it's refused by a frame that shows too little room for it.
  claim if @standing is :refused and old @standing is not :refused {
    room_shown(@settings, from, control) is some(room) and room < @settings.share(@reservation)
  }

  @end_signal()
  @silence.hear_control(now, from, control, @settings, @address, @is_idle())

  // Only a token's holder sends anything but an answer, so any call of this station's is over.
  if control is not :answer(_) { @phase = :idle }

  match control {
    :token(token) => @hear_token(now, from, token, urgent)
    :invitation(invitation) => @hear_invitation(now, from, invitation)
    :roll_call(reach) => if @standing is :member and distance(from, @address) <= reach {
      @phase = :answering(from, now + gap)
    }
    :answer(to) => if edit @phase is :collecting(call) and to == @address {
      call.hear_answer(from, to)
    }
  }
}

fn Access.end_signal(edit self) {
  @signal_began()
  @is_cable_busy = false
}

fn Access.hear_token<n>(edit self, now: Time, from: Address, token: Token, urgent: Queue<n>) {
  if @standing is not :member | :invited { return }

  // The circle goes on without this station, which has to be invited and booked anew.
  if is_between(from, @address, token.to) { return @stand_outside(:waiting, urgent) }

  // Another station with this address has got in, and the token that comes back will be for that
  // one.
  if @standing is :invited and from == @address { return @stand_outside(:waiting, urgent) }

  if token.is_farewell and from == @successor { @successor = token.to }
  if token.to != @address { return }

  // A token doesn't show its sender's settings, and a newcomer only knows its inviter's.
  if @standing is :invited and @inviter != from { return }

  // The only other member has left, and a circle needs two.
  if @successor == @address { return @stand_outside(:waiting, urgent) }
  @take_token(now, from, token.ledger, urgent)
}

fn Access.take_token<n>(edit self, now: Time, from: Address, ledger: Ledger, urgent: Queue<n>) {
  @phase = :holding
  @ledger = ledger
  if from > @address { @ledger.start_lap() }
  @shrink()
  has_room = if @standing is :member {
    @ledger.count(@share(), @capacity)
  } else {
    @ledger.admit(@share(), @capacity)
  }

  // With no room, it still has to pass the token on, which it does with a farewell.
  if not has_room {
    @stand_outside(
      if @standing is :invited and not @ledger.is_known() { :waiting } else { :refused },
      urgent,
    )
    @turn = Turn.empty()
    return
  }

  if @standing is :invited { @enter_circle() }
  @grow()
  @turn = Turn.begin(@settings, @reservation, @arrived, now)
  @arrived = now
}

fn Access.enter_circle(edit self) {
  @standing = :member
  @arrived = none
  @newcomers.end_pause()
}

fn Access.hear_invitation(edit self, now: Time, from: Address, invitation: Invitation) {
  if @standing is :member or not @wants_place { return }
  if not is_between(from, @address, invitation.successor) { return }

  if invitation.settings != @settings {
    @standing = :mismatched
  } else if @share() > invitation.room {
    @standing = :refused
  } else if invitation.cleared < distance(from, @address) <= invitation.reach {
    @standing = :invited
    @inviter = from
    @successor = invitation.successor
    @phase = :answering(from, now + gap)
  }
}
