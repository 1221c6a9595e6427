// What a station does about the signals that it hears.

part of access

// A station that was passing the token takes any signal to be its successor's. One that holds the
// token takes it to be a second token's, and drops its own. If that leaves none, it's replaced.
pub fn Access.signal_began(edit self) {
  @is_cable_busy = true
  if @phase is :passing(_) | :holding {
    @phase = :idle

    // An outsider that was told to leave was only staying to pass that token on.
    if not @wants_place { @finish_leaving_if_outside() }
  }
}

// The signal was noise, or a frame that was damaged.
pub fn Access.hear_noise(edit self, now: Time) {
  @silence.hear_noise(now, @settings, @is_idle())
  @end_signal()
  if edit @phase is :collecting(call) { call.answers = :noise }
}

pub fn Access.hear_message(edit self, now: Time) {
  @silence.hear_signal(now)
  @end_signal()
  @phase = :idle
}

pub fn Access.hear_control<n>(
  edit self,
  now: Time,
  from: Address,
  control: Control,
  urgent: Queue<n>,
) {
  // Promises about turns. promises.stet spells out all that are named here.
  claim only_own_token_starts_turn(old self, self, control)
  claim turn_starts_with_its_due(old self, self, now, control)

  // Promises about admission.
  claim takes_up_fitting_invitation(old self, self, now, from, control)
  claim answers_only_its_match(old self, self, now, from, control)
  claim mismatch_is_reported(old self, self, from, control)
  claim gets_in_if_it_fits(old self, self, from, control)
  claim gets_in_only_if_booked(old self, self, from, control)
  claim refusal_has_cause(old self, self, from, control)
  claim loses_place_only_to_token(old self, self, from, control)

  // Promises about reservations. One that wants its place back needs no more room than it had.
  claim reservation_changes_only_as_asked(old self, self, control)
  claim less_waits_for_messages(old self, self, control)
  claim more_waits_for_room(old self, self, from, control)
  claim keeps_just_needed_time(old self, self, urgent.entries)
  claim if @standing is not :member | :left { @reservation <= old @reservation }

  @end_signal()
  @silence.hear_control(now, from, control, @settings, @address, @is_idle())

  // Only a token's holder sends anything but an answer, so any call of this station's is over.
  if control is not :answer(_) { @phase = :idle }

  match control {
    :token(token) => @hear_token(now, from, token, urgent)
    :invitation(invitation) => @hear_invitation(now, from, invitation)
    :roll_call(reach) => if @standing is :member and distance(from, @address) <= reach {
      @phase = :answering(from, now + gap)
    }
    :answer(to) => if edit @phase is :collecting(call) and to == @address {
      call.hear_answer(from, to)
    }
  }
}

fn Access.end_signal(edit self) {
  @signal_began()
  @is_cable_busy = false
}

fn Access.hear_token<n>(edit self, now: Time, from: Address, token: Token, urgent: Queue<n>) {
  if @standing is not :member | :invited { return }

  // The circle goes on without this station, which has to be invited and booked anew.
  if is_between(from, @address, token.to) { return @stand_outside(:waiting, urgent) }

  // Another station with this address has got in, and the token that comes back will be for that
  // one.
  if @standing is :invited and from == @address { return @stand_outside(:waiting, urgent) }

  if token.is_farewell and from == @successor { @successor = token.to }
  if token.to != @address { return }

  // A token doesn't show its sender's settings, and a newcomer only knows its inviter's.
  if @standing is :invited and @inviter != from { return }

  // The only other member has left, and a circle needs two.
  if @successor == @address { return @stand_outside(:waiting, urgent) }
  @take_token(now, from, token.ledger, urgent)
}

fn Access.take_token<n>(edit self, now: Time, from: Address, ledger: Ledger, urgent: Queue<n>) {
  @phase = :holding
  @ledger = ledger
  if from > @address { @ledger.start_lap() }
  @shrink()
  has_room = if @standing is :member {
    @ledger.count(@share(), @capacity)
  } else {
    @ledger.admit(@share(), @capacity)
  }

  // With no room, it still has to pass the token on, which it does with a farewell.
  if not has_room {
    @stand_outside(
      if @standing is :invited and not @ledger.is_known() { :waiting } else { :refused },
      urgent,
    )
    @turn = Turn.empty()
    return
  }

  if @standing is :invited { @enter_circle() }
  @grow()
  @turn = Turn.begin(@settings, @reservation, @arrived, now)
  @arrived = now
}

fn Access.enter_circle(edit self) {
  @standing = :member
  @arrived = none
  @newcomers.end_pause()
}

fn Access.hear_invitation(edit self, now: Time, from: Address, invitation: Invitation) {
  if @standing is :member or not @wants_place { return }
  if not is_between(from, @address, invitation.successor) { return }

  if invitation.settings != @settings {
    @standing = :mismatched
  } else if @share() > invitation.room {
    @standing = :refused
  } else if invitation.cleared < distance(from, @address) <= invitation.reach {
    @standing = :invited
    @inviter = from
    @successor = invitation.successor
    @phase = :answering(from, now + gap)
  }
}
