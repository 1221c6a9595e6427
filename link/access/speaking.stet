// When a station next speaks, and what it says.

part of access

// When `poll` will next have something to do, unless a signal begins or ends first.
pub fn Access.deadline(self) -> Int? {
  match @phase {
    // An answer doesn't give way to another, or the caller might miss the nearest station.
    :answering(_, due) => due
    _ if @is_cable_busy => none
    :idle if @standing is :left => none
    :idle => @silence.deadline(@settings, @address, @standing is :member)
    :holding => @silence.since + gap
    :passing(_) => @silence.since + @settings.reply_time()
    :collecting(call) => max(call.closes, @silence.since + gap)
  }
}

// Whatever each has heard, two stations never break the same silence together. The later one has
// time to hear the earlier begin. One that's waiting for another circle doesn't break it at all.
pub proof fn waits_differ(a: Access, b: Access) {
  require a.settings == b.settings and a.address != b.address
  require not a.is_giving_way() and not b.is_giving_way()
  claim if a.silence_limit() is some(one) and b.silence_limit() is some(other) {
    max(one - other, other - one) >= a.settings.reply_time()
  }
}

// `bulk` is the size of the next payload that's waiting for spare time.
pub inline fn Access.poll<n>(
  edit self,
  now: Time,
  urgent: Queue<n>,
  bulk: PayloadSize?,
) -> Action? {
  claim if result == :send_queued(:bulk) { (old self).has_token() and old @turn.spare > 0 }

  // An urgent message goes ahead of anything else, just when it fits what's left of the
  // reservation.
  claim if (old self).has_token() and (old self).deadline() is some(due) and due <= now {
    (result == :send_queued(:urgent))
      == (urgent.next_size() is some(size) and @settings.message_cost(size) <= old @turn.reserved)
  }

  // All that a holder sends, apart from the token, is charged to its turn.
  claim if (old self).has_token()
      and result is some(action)
      and (bulk else 0) <= @settings.max_payload {
    charge(@settings, action, urgent.next_size(), bulk) is some(cost)
      and @turn.time_left(@settings) + cost <= (old @turn).time_left(@settings)
  }

  // Each frame costs the turn just what it takes, so no reserved or spare time is thrown away.
  claim if (old self).has_token() {
    cost = if result is some(action) {
      charge(@settings, action, urgent.next_size(), bulk) else 0
    } else {
      0
    }

    if result == :send_queued(:urgent) {
      @turn.reserved == old @turn.reserved - cost and @turn.spare == old @turn.spare
    } else {
      @turn.reserved == old @turn.reserved and @turn.spare == max(old @turn.spare - cost, 0)
    }
  }

  // So no frame puts off the time by which the turn has to end, if the host is within its slot.
  claim if (old self).can_speak()
      and (old self).deadline() is some(due)
      and due <= now <= due + @settings.slot
      and (bulk else 0) <= @settings.max_payload
      and @has_token() {
    @turn_ends() <= (old self).turn_ends()
  }

  // A member only gives up its place if it's told to, or if nobody answers its roll call.
  claim if old @standing is :member and @standing is not :member and @wants_place {
    old @phase is :collecting(call)
      and call.purpose is :skip_dead
      and call.answers is :silence
      and call.search.reach == 255
  }

  // A founder's partner is a station that has answered its invitation.
  claim if @standing is :member and old @standing is not :member {
    old @phase is :collecting(call)
      and call.purpose is :found_circle
      and call.answers == :nearest(@successor)
  }

  // An invitation shows the station's own settings, and it sends no answer that it doesn't owe.
  claim if result is some(:send(:invitation(invitation))) { invitation.settings == @settings }
  claim if result is some(:send(:answer(to))) {
    old @phase is :answering(caller, _) and caller == to
  }

  // A holder passes the token with spare time left only if no bulk is waiting.
  claim if (old self).has_token() and result is some(:send(:token(_))) {
    bulk is none or @turn.spare == 0
  }

  // A member's invitation offers all the room that the bookings leave.
  claim if (old self).has_token() and result is some(:send(:invitation(invitation))) {
    @ledger.booked is some(booked)
      and booked + invitation.room + @settings.overrun() == @settings.target
  }

  // A turn with a new token has no spare time, and the next rotation is measured from its start.
  claim if (old self).is_idle() and old @standing is :member and result is not none {
    @arrived == now and @turn.spare == 0
  }

  // That's the only turn that begins here, and its token shows no room for a larger reservation.
  claim if @standing is :member {
    begins_turn = (old self).is_idle() and result is not none
    @reservation
      == if begins_turn and old @oversize_count == 0 {
        min(@asked, old @reservation)
      } else {
        old @reservation
      }
  }

  claim if @standing is not :left { @reservation <= old @reservation }

  // It doesn't speak while a circle with other settings may be about to replace its token.
  claim if (old self).is_giving_way() and (old self).is_idle() { result is none }

  if now < try @deadline() { return none }
  if @is_idle() and not @silence.may_break(now, @standing is :member) { return none }

  match @phase {
    :idle if @standing is :member => {
      @replace_lost_token(now)
      @use_turn(now, urgent, bulk)
    }
    :idle => @found_circle(now, Search.within(255), urgent)
    :holding => @use_turn(now, urgent, bulk)
    :passing(:first) => @pass_token(now, :second, urgent)
    :passing(:second) => @call_roll(now, Search.within(255))
    :answering(caller, _) => @send(now, :answer(caller), :idle)
    :collecting(call) => match call.purpose {
      :found_circle => @finish_founding(now, call, urgent)
      :skip_dead => @finish_roll_call(now, call, urgent)
      :fill_gap => {
        if @newcomers.finish_call(call, @address) is some(newcomer) { @successor = newcomer }
        @use_turn(now, urgent, bulk)
      }
    }
  }
}

// A new token hasn't come back from anywhere, so it isn't early.
fn Access.replace_lost_token(edit self, now: Time) {
  @ledger = Ledger {}
  @shrink()
  @turn = Turn.begin(@settings, @reservation, none, now)
  @arrived = now
}

// Urgent messages go first, then an invitation if one is due, then bulk messages, and then the
// token. A call to this would add about 2 ns to each frame.
inline fn Access.use_turn<n>(edit self, now: Time, urgent: Queue<n>, bulk: PayloadSize?) -> Action {
  if urgent.next_size() is some(size) and @turn.spend_reserved(@settings.message_cost(size)) {
    if @oversize_count > 0 and @settings.message_cost(size) > @asked { @oversize_count -= 1 }
    return @send_queued(now, :urgent, size)
  }

  if @turn.spare > 0 and @invite(now) is some(invitation) { return invitation }
  if bulk is some(size) and @turn.spend_spare(@settings.message_cost(size)) {
    return @send_queued(now, :bulk, size)
  }

  @pass_token(now, :first, urgent)
}

fn Access.pass_token<n>(edit self, now: Time, attempt: Attempt, urgent: Queue<n>) -> Action {
  if not @wants_place { @stand_outside(:left, urgent) }
  @newcomers.finish_admitting()
  token = Token { to: @successor, ledger: @ledger, is_farewell: @standing is not :member }
  @send(now, :token(token), if token.is_farewell { :idle } else { :passing(attempt) })
}

// The successor has missed the token twice, so this looks for the next member that's alive.
fn Access.call_roll(edit self, now: Time, search: Search) -> Action {
  @call(now, :roll_call(search.reach), :skip_dead, search)
}

fn Access.finish_roll_call<n>(edit self, now: Time, call: Call, urgent: Queue<n>) -> Action? {
  if call.answers is :nearest(survivor) {
    @successor = survivor
    return @pass_token(now, :first, urgent)
  }

  // Every other member is dead, or this station has been cut off from them.
  if call.answers is :silence and call.search.reach == 255 { @stand_outside(:waiting, urgent) }
  @phase = :idle

  // A roll call skips no address, since a damaged answer would then cost a member its place.
  search = try call.next_search()
  if search.asks_nobody() { none } else { @call_roll(now, search) }
}

// Spends spare time on one call of an invitation. A search that runs out of time goes on next turn.
fn Access.invite(edit self, now: Time) -> Action? {
  search = try @newcomers.next_search(now, addresses_between(@address, @successor), @settings)
  room = try @ledger.room(@capacity)
  if not @turn.spend_spare(@settings.invitation_cost()) { return none }
  @call(now, @invitation(@successor, search, room), :fill_gap, search)
}

fn Access.invitation(self, successor: Address, search: Search, room: Span) -> Control {
  (cleared, reach) = (search.cleared, search.reach)
  :invitation(Invitation { successor, cleared, reach, room, settings: @settings })
}

// An outsider that hears no circle invites the whole cable to form one with it.
fn Access.found_circle<n>(edit self, now: Time, search: Search, urgent: Queue<n>) -> Action? {
  if @standing is :invited { @stand_outside(:waiting, urgent) }
  if @standing is :left { return none }

  @silence.take_founding_turn()
  @call(now, @invitation(@address, search, @capacity - @share()), :found_circle, search)
}

fn Access.finish_founding<n>(edit self, now: Time, call: Call, urgent: Queue<n>) -> Action? {
  @phase = :idle
  match @newcomers.choose(call, @address) {
    :newcomer(partner) => {
      @enter_circle()
      @successor = partner
      @ledger = Ledger.founded(@share())
      @pass_token(now, :first, urgent)
    }
    :unfinished(search) => @found_circle(now, search, urgent)
    :nobody => none
  }
}

fn Access.call(edit self, now: Time, control: Control, purpose: Purpose, search: Search) -> Action {
  closes = now + control.size() + @settings.answer_window()
  @send(now, control, :collecting(Call { purpose, search, closes }))
}

fn Access.send(edit self, now: Time, control: Control, next: Phase) -> Action {
  @silence.send_until(now + control.size())
  @phase = next
  :send(control)
}

fn Access.send_queued(edit self, now: Time, priority: Priority, size: PayloadSize) -> Action {
  @silence.send_until(now + envelope_size + size)
  @phase = :holding
  :send_queued(priority)
}
