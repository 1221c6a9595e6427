// Decides when a station may speak, and what it says to keep the circle going. This is the whole
// protocol, without the bytes and the queues.

import ./address { Address, addresses_between, distance, is_between }
import ./call { Call, Purpose }
import ./frame { Control, Invitation, Priority, Token }
import ./ledger { Ledger }
import ./newcomers { Newcomers }
import ./queue { Entry, Queue }
import ./search { Search }
import ./silence { Silence }
import ./timing { Instant, PayloadSize, Settings, Span, Time, Turn, envelope_size, gap, is_early }

pub type Standing =
  | waiting     // It's outside the circle, and will answer an invitation.
  | refused     // It's waiting too, but the circle had no room for its reservation.
  | mismatched  // It's waiting too, but was invited by a station with other settings.
  | invited     // It has answered an invitation, and hopes for the token.
  | member
  | left  // Its host has taken it out of the circle. It still receives messages.

pub type Action = send_queued(Priority) | send(Control)

type Phase =
  | idle
  | holding
  | passing(Attempt)  // It has sent the token, and is listening for its successor to begin.
  | answering(Address, Instant)  // It owes this caller an answer, from this time on.
  | collecting(Call)

type Attempt = first | second

pub type Access {
  pub readonly settings: Settings,
  pub readonly address: Address,
  // The reservation that's in force, and the one that its host last asked for.
  pub readonly reservation: Span,
  pub readonly asked: Span,
  // How many urgent messages cost more than that. This saves looking through them on each turn.
  pub readonly oversize_count: Size = 0,
  capacity: Span,
  pub readonly standing: Standing = :waiting,
  wants_place: Bool = true,
  pub readonly successor: Address,
  // The station whose invitation it last took up.
  pub readonly inviter: Address? = none,
  phase: Phase = :idle,
  is_cable_busy: Bool = false,
  pub readonly silence: Silence,
  // When the token last arrived, if it has since this station joined.
  pub readonly arrived: Time? = none,
  pub readonly turn: Turn = Turn.empty(),
  pub readonly ledger: Ledger = Ledger {},
  newcomers: Newcomers = Newcomers.new(),
} where settings.share(max(reservation, asked)) <= capacity == settings.capacity()
  // Spare time only comes with a token that has arrived, and doesn't outlast it.
  claim every pub method except [hear_control] {
    if @has_token() and @turn.spare > 0 {
      (old self).has_token() and @turn.spare <= old @turn.spare
    }
  }

  // Nothing that the host asks for loses the token, changes a turn or unseats a member. Only what
  // the station sends or hears can.
  claim every pub method except [poll, signal_began, hear_noise, hear_message, hear_control] {
    if old @phase is :holding or old @standing is :member {
      @phase == old @phase
        and @turn == old @turn
        and (@standing is :member) == (old @standing is :member)
    }
  }

  // One that has left has nothing more to send, so its host can stop.
  claim every pub method {
    if (old self).can_stop_if_left() { @can_stop_if_left() }
  }

  // A request stands until the next.
  claim every pub method except [ask] { @asked == old @asked }
  claim every pub method {
    if (old self).keeps_to_reservation() { @keeps_to_reservation() }
  }

  // Only a token that it hears, or one that it makes, changes a member's reservation.
  claim every pub method except [poll, hear_control] {
    if @standing is :member { @reservation == old @reservation }
  }

  // A station wants a place until it's told to leave.
  claim every pub method except [leave] { @wants_place or not old @wants_place }

  // Only what it hears from another address can invite it.
  claim @inviter != @address
  claim every pub method except [hear_control] {
    @inviter == old @inviter and (@standing is not :invited or old @standing is :invited)
  }

  // Noise and messages neither put a station in the circle nor take it out.
  claim every pub method except [poll, hear_control] {
    (@standing is :member) == (old @standing is :member)
  }

// Returns none if the reservation would overrun the target even on an empty cable.
pub fn Access.new(settings: Settings, address: Address, reservation: Span, now: Time) -> Access? {
  claim (result is none) == (settings.share(reservation) > settings.capacity())
  claim if result is some(access) { access.wants_place and access.inviter is none }
  claim if result is some(access) { access.keeps_to_reservation() and access.can_stop_if_left() }

  capacity = try Span.of(settings.capacity())
  if settings.share(reservation) > capacity { return none }
  Access {
    settings,
    address,
    reservation,
    asked: reservation,
    capacity,
    successor: address,
    silence: Silence(now),
  }
}

// A station that's in the circle, is about to be, or holds the token, leaves as it passes that on.
pub fn Access.leave(edit self) {
  @wants_place = false
  if @phase is not :holding { @finish_leaving_if_outside() }
}

fn Access.finish_leaving_if_outside(edit self) {
  if @standing is :waiting | :refused | :mismatched {
    @standing = :left
    @phase = :idle
    @grow_outside()
  }
}

pub fn Access.rejoin(edit self) {
  claim @wants_place

  @wants_place = true
  if @standing is :left {
    @standing = :waiting
    @silence.forget_wait()
  }
}

// Every way out of the circle, or out of being invited, comes through here. A station that wants
// its place back doesn't take a larger reservation, which might keep it out. One that doesn't has
// yet to leave while it has a token to pass on.
fn Access.stand_outside<n>(edit self, reason: Standing, urgent: Queue<n>) {
  // An outsider has already given up all the time that it can.
  has_time_to_give = @standing is :member and @asked < @reservation
  @standing = if @wants_place or @phase is :holding { reason } else { :left }
  if has_time_to_give { @shrink_outside(() => urgent.longest()) }
  if @standing is :left { @grow_outside() }
}

// Changing the reservation

// Returns false, and changes nothing, if it would overrun the target even on an empty cable.
pub fn Access.ask<n>(edit self, reservation: Span, urgent: Queue<n>) -> Bool {
  claim result == (@settings.share(reservation) + @settings.overrun() <= @settings.target)
  claim if result {
    @asked == reservation and @has_counted(urgent.entries)
  } else {
    self == old self
  }

  if @settings.share(reservation) > @capacity { return false }
  (count, longest) = urgent.count_over(reservation - @settings.message_cost(0))
  @asked = reservation
  @oversize_count = count
  if @standing is not :member { @shrink_outside(() => longest) }

  // An invited station has answered for the reservation that it has, and there may be no more room.
  if @standing is not :member | :invited { @grow_outside() }
  true
}

// An outsider can't send what's oversize until it's let in, so it keeps just enough for that.
// Finding the size of the longest urgent message may take a pass over the whole queue.
fn Access.shrink_outside(edit self, find_longest: pure fn() -> PayloadSize) {
  needed = if @oversize_count > 0 { @settings.message_cost(find_longest()) } else { @asked }
  if needed >= @reservation { return }
  @reservation = needed
  if @standing is :refused { @standing = :waiting }
}

fn Access.grow_outside(edit self) {
  if @asked <= @reservation { return }
  @reservation = @asked

  // A founder has offered all the room that its old reservation left.
  if @phase is :collecting(call) and call.purpose is :found_circle { @phase = :idle }
}

// These two are for the start of a turn. The time that's given up stays booked until the next lap.
fn Access.shrink(edit self) {
  if @asked < @reservation and @oversize_count == 0 { @reservation = @asked }
}

// More time is booked like a newcomer's share. If there's no room, it's tried again on each turn.
fn Access.grow(edit self) {
  if @asked > @reservation and @ledger.admit(@asked - @reservation, @capacity) {
    @reservation = @asked
  }
}

fn Access.share(self) -> Span { @settings.share(@reservation) }

// Listening

pub fn Access.is_idle(self) -> Bool { @phase is :idle }

// A station that was passing the token takes any signal to be its successor's. One that holds the
// token takes it to be a second token's, and drops its own. If that leaves none, it's replaced.
pub fn Access.signal_began(edit self) {
  @is_cable_busy = true
  if @phase is :passing(_) | :holding {
    @phase = :idle

    // An outsider that was told to leave was only staying to pass that token on.
    if not @wants_place { @finish_leaving_if_outside() }
  }
}

// The signal was noise, or a frame that was damaged.
pub fn Access.hear_noise(edit self, now: Time) {
  @silence.hear_noise(now, @settings, @is_idle())
  @end_signal()
  if edit @phase is :collecting(call) { call.answers = :noise }
}

pub fn Access.hear_message(edit self, now: Time) {
  @silence.hear_signal(now)
  @end_signal()
  @phase = :idle
}

pub fn Access.hear_control<n>(
  edit self,
  now: Time,
  from: Address,
  control: Control,
  urgent: Queue<n>,
) {
  spec is_own_token = control is :token(token) and token.to == (old @address)

  // Nothing that it hears starts a turn, or adds to one, but a token that's addressed to it.
  claim if @has_token() and not is_own_token { (old self).has_token() and @turn == old @turn }

  // A turn has the whole reservation, and has spare time only if the token has come back early.
  claim if is_own_token and @standing is :member {
    @has_token()
      and @arrived == now
      and @turn.reserved == @reservation
      and (@turn.spare > 0) == (old @standing is :member and is_early(@settings, old @arrived, now))
  }

  // A member's reservation only changes as a turn begins, and to what it has asked for. A smaller
  // one just has to wait for the oversize messages, and a larger one for the token to show room.
  claim if @standing is :member and @reservation != old @reservation {
    is_own_token and @reservation == @asked
  }

  claim if is_own_token and @standing is :member and @asked < old @reservation {
    (@reservation == @asked) == (@oversize_count == 0)
  }

  claim if is_own_token and @standing is :member and @asked > old @reservation {
    added = if old @standing is :member {
      @asked - old @reservation
    } else {
      @settings.share(@asked)
    }

    (@reservation == @asked)
      == (control is :token(token)
        and booked_on_arrival(from, token) is some(booked)
        and token.ledger.counted is some(counted)
        and booked + added <= @settings.capacity()
        and (from > @address or counted + @settings.share(@asked) <= @settings.capacity()))
  }

  // It never gives up time that a queued message needs.
  claim if @reservation < old @reservation and @has_counted(urgent.entries) {
    @reservation >= @asked and @has_time_for(urgent.entries)
  }

  // A station that's put out, and wants its place back, needs no more room than it had.
  claim if @standing is not :member | :left { @reservation <= old @reservation }

  // The spare time is all of the time by which the token was early.
  claim if is_own_token and @standing is :member and @turn.spare > 0 {
    old @arrived is some(then) and now + @turn.spare == then + @settings.target
  }

  // A member only loses its place to a token that passes over it, that has no room for it, or that
  // leaves it alone in the circle.
  claim if old @standing is :member and @standing is not :member {
    control is :token(token)
      and if is_own_token {
        (token.is_farewell and from == old @successor)
          or old @successor == @address
          or (from <= @address
            and (token.ledger.counted else 0) + @settings.share(old @reservation)
              > @settings.capacity())
      } else {
        is_between(from, @address, token.to)
      }
  }

  claim if @has_token() and @standing is not :member and is_own_token { @turn == Turn.empty() }

  // A newcomer gets in only if the bookings, its own share and the longest overrun fit the target.
  claim if @standing is :member and old @standing is not :member {
    control is :token(token)
      and @ledger.booked is some(booked)
      and booked_on_arrival(from, token) == booked - @settings.share(@reservation)
      and booked + @settings.overrun() <= @settings.target
  }

  // It only answers an inviter that has its settings, and only that station's token lets it in.
  claim if @inviter != old @inviter
      or (@standing is not :member and @phase is :answering(_, _) and @phase != old @phase) {
    control is :invitation(invitation)
      and invitation.settings == @settings
      and @inviter == from
      and @phase == :answering(from, now + gap)
  }

  claim if @standing is :member and old @standing is not :member {
    old @standing is :invited and old @inviter == from
  }

  // An outsider that wants a place becomes mismatched just when it's invited with other settings.
  spec is_mismatch = control is :invitation(invitation)
    and invitation.settings != (old @settings)
    and is_between(from, old @address, invitation.successor)
    and old @standing is not :member
    and old @wants_place

  claim if is_mismatch { @standing is :mismatched and @is_idle() }
  claim if @standing is :mismatched and old @standing is not :mismatched { is_mismatch }

  // One that matches and fits answers an invitation that reaches it, and gets in when the token
  // comes.
  claim if control is :invitation(invitation)
      and invitation.settings == @settings
      and old @standing is not :member
      and old @wants_place
      and is_between(from, @address, invitation.successor)
      and invitation.cleared < (@address - from + 256) % 256 <= invitation.reach
      and @settings.share(@reservation) <= invitation.room {
    @standing is :invited
      and @inviter == from
      and @successor == invitation.successor
      and @phase == :answering(from, now + gap)
  }

  claim if control is :token(token)
      and is_own_token
      and old @standing is :invited
      and old @inviter == from
      and @successor != @address
      and token.ledger.is_known()
      and (old self).keeps_to_reservation()
      and room_shown(@settings, from, control) is some(room) {
    (@standing is :member) == (@settings.share(old @reservation) <= room)
  }

  // A station is only told that it's refused by a frame that shows too little room for it.
  claim if @standing is :refused and old @standing is not :refused {
    room_shown(@settings, from, control) is some(room) and room < @settings.share(@reservation)
  }

  @end_signal()
  @silence.hear_control(now, from, control, @settings, @address, @is_idle())

  // Only a token's holder sends anything but an answer, so any call of this station's is over.
  if control is not :answer(_) { @phase = :idle }

  match control {
    :token(token) => @hear_token(now, from, token, urgent)
    :invitation(invitation) => @hear_invitation(now, from, invitation)
    :roll_call(reach) => if @standing is :member and distance(from, @address) <= reach {
      @phase = :answering(from, now + gap)
    }
    :answer(to) => if edit @phase is :collecting(call) and to == @address {
      call.hear_answer(from, to)
    }
  }
}

fn Access.end_signal(edit self) {
  @signal_began()
  @is_cable_busy = false
}

fn Access.hear_token<n>(edit self, now: Time, from: Address, token: Token, urgent: Queue<n>) {
  if @standing is not :member | :invited { return }

  // The circle goes on without this station, which has to be invited and booked anew.
  if is_between(from, @address, token.to) { return @stand_outside(:waiting, urgent) }

  // Another station with this address has got in, and the token that comes back will be for that
  // one.
  if @standing is :invited and from == @address { return @stand_outside(:waiting, urgent) }

  if token.is_farewell and from == @successor { @successor = token.to }
  if token.to != @address { return }

  // A token doesn't show its sender's settings, and a newcomer only knows its inviter's.
  if @standing is :invited and @inviter != from { return }

  // The only other member has left, and a circle needs two.
  if @successor == @address { return @stand_outside(:waiting, urgent) }
  @take_token(now, from, token.ledger, urgent)
}

fn Access.take_token<n>(edit self, now: Time, from: Address, ledger: Ledger, urgent: Queue<n>) {
  @phase = :holding
  @ledger = ledger
  if from > @address { @ledger.start_lap() }
  @shrink()
  has_room = if @standing is :member {
    @ledger.count(@share(), @capacity)
  } else {
    @ledger.admit(@share(), @capacity)
  }

  // With no room, it still has to pass the token on, which it does with a farewell.
  if not has_room {
    @stand_outside(
      if @standing is :invited and not @ledger.is_known() { :waiting } else { :refused },
      urgent,
    )
    @turn = Turn.empty()
    return
  }

  if @standing is :invited { @enter_circle() }
  @grow()
  @turn = Turn.begin(@settings, @reservation, @arrived, now)
  @arrived = now
}

fn Access.enter_circle(edit self) {
  @standing = :member
  @arrived = none
  @newcomers.end_pause()
}

fn Access.hear_invitation(edit self, now: Time, from: Address, invitation: Invitation) {
  if @standing is :member or not @wants_place { return }
  if not is_between(from, @address, invitation.successor) { return }

  if invitation.settings != @settings {
    @standing = :mismatched
  } else if @share() > invitation.room {
    @standing = :refused
  } else if invitation.cleared < distance(from, @address) <= invitation.reach {
    @standing = :invited
    @inviter = from
    @successor = invitation.successor
    @phase = :answering(from, now + gap)
  }
}

// Speaking

// When `poll` will next have something to do, unless a signal begins or ends first.
pub fn Access.deadline(self) -> Int? {
  match @phase {
    // An answer doesn't give way to another, or the caller might miss the nearest station.
    :answering(_, due) => due
    _ if @is_cable_busy => none
    :idle if @standing is :left => none
    :idle => @silence.deadline(@settings, @address, @standing is :member)
    :holding => @silence.since + gap
    :passing(_) => @silence.since + @settings.reply_time()
    :collecting(call) => max(call.closes, @silence.since + gap)
  }
}

// Whatever each has heard, two stations never break the same silence together. The later one has
// time to hear the earlier begin. One that's waiting for another circle doesn't break it at all.
pub proof fn waits_differ(a: Access, b: Access) {
  require a.settings == b.settings and a.address != b.address
  require not a.is_giving_way() and not b.is_giving_way()
  claim if a.silence_limit() is some(one) and b.silence_limit() is some(other) {
    max(one - other, other - one) >= a.settings.reply_time()
  }
}

// `bulk` is the size of the next payload that's waiting for spare time.
pub inline fn Access.poll<n>(
  edit self,
  now: Time,
  urgent: Queue<n>,
  bulk: PayloadSize?,
) -> Action? {
  claim if result == :send_queued(:bulk) { (old self).has_token() and old @turn.spare > 0 }

  // An urgent message goes ahead of anything else, just when it fits what's left of the
  // reservation.
  claim if (old self).has_token() and (old self).deadline() is some(due) and due <= now {
    (result == :send_queued(:urgent))
      == (urgent.next_size() is some(size) and @settings.message_cost(size) <= old @turn.reserved)
  }

  // All that a holder sends, apart from the token, is charged to its turn.
  claim if (old self).has_token()
      and result is some(action)
      and (bulk else 0) <= @settings.max_payload {
    charge(@settings, action, urgent.next_size(), bulk) is some(cost)
      and @turn.time_left(@settings) + cost <= (old @turn).time_left(@settings)
  }

  // Each frame costs the turn just what it takes, so no reserved or spare time is thrown away.
  claim if (old self).has_token() {
    cost = if result is some(action) {
      charge(@settings, action, urgent.next_size(), bulk) else 0
    } else {
      0
    }

    if result == :send_queued(:urgent) {
      @turn.reserved == old @turn.reserved - cost and @turn.spare == old @turn.spare
    } else {
      @turn.reserved == old @turn.reserved and @turn.spare == max(old @turn.spare - cost, 0)
    }
  }

  // So no frame puts off the time by which the turn has to end, if the host is within its slot.
  claim if (old self).can_speak()
      and (old self).deadline() is some(due)
      and due <= now <= due + @settings.slot
      and (bulk else 0) <= @settings.max_payload
      and @has_token() {
    @turn_ends() <= (old self).turn_ends()
  }

  // A member only gives up its place if it's told to, or if nobody answers its roll call.
  claim if old @standing is :member and @standing is not :member and @wants_place {
    old @phase is :collecting(call)
      and call.purpose is :skip_dead
      and call.answers is :silence
      and call.search.reach == 255
  }

  // A founder's partner is a station that has answered its invitation.
  claim if @standing is :member and old @standing is not :member {
    old @phase is :collecting(call)
      and call.purpose is :found_circle
      and call.answers == :nearest(@successor)
  }

  // An invitation shows the station's own settings, and it sends no answer that it doesn't owe.
  claim if result is some(:send(:invitation(invitation))) { invitation.settings == @settings }
  claim if result is some(:send(:answer(to))) {
    old @phase is :answering(caller, _) and caller == to
  }

  // A holder passes the token with spare time left only if no bulk is waiting.
  claim if (old self).has_token() and result is some(:send(:token(_))) {
    bulk is none or @turn.spare == 0
  }

  // A member's invitation offers all the room that the bookings leave.
  claim if (old self).has_token() and result is some(:send(:invitation(invitation))) {
    @ledger.booked is some(booked)
      and booked + invitation.room + @settings.overrun() == @settings.target
  }

  // A turn with a new token has no spare time, and the next rotation is measured from its start.
  claim if (old self).is_idle() and old @standing is :member and result is not none {
    @arrived == now and @turn.spare == 0
  }

  // That's the only turn that begins here, and its token shows no room for a larger reservation.
  claim if @standing is :member {
    begins_turn = (old self).is_idle() and result is not none
    @reservation
      == if begins_turn and old @oversize_count == 0 {
        min(@asked, old @reservation)
      } else {
        old @reservation
      }
  }

  claim if @standing is not :left { @reservation <= old @reservation }

  // It doesn't speak while a circle with other settings may be about to replace its token.
  claim if (old self).is_giving_way() and (old self).is_idle() { result is none }

  if now < try @deadline() { return none }
  if @is_idle() and not @silence.may_break(now, @standing is :member) { return none }

  match @phase {
    :idle if @standing is :member => {
      @replace_lost_token(now)
      @use_turn(now, urgent, bulk)
    }
    :idle => @found_circle(now, Search.within(255), urgent)
    :holding => @use_turn(now, urgent, bulk)
    :passing(:first) => @pass_token(now, :second, urgent)
    :passing(:second) => @call_roll(now, Search.within(255))
    :answering(caller, _) => @send(now, :answer(caller), :idle)
    :collecting(call) => match call.purpose {
      :found_circle => @finish_founding(now, call, urgent)
      :skip_dead => @finish_roll_call(now, call, urgent)
      :fill_gap => {
        if @newcomers.finish_call(call, @address) is some(newcomer) { @successor = newcomer }
        @use_turn(now, urgent, bulk)
      }
    }
  }
}

// A new token hasn't come back from anywhere, so it isn't early.
fn Access.replace_lost_token(edit self, now: Time) {
  @ledger = Ledger {}
  @shrink()
  @turn = Turn.begin(@settings, @reservation, none, now)
  @arrived = now
}

// Urgent messages go first, then an invitation if one is due, then bulk messages, and then the
// token. A call to this would add about 2 ns to each frame.
inline fn Access.use_turn<n>(edit self, now: Time, urgent: Queue<n>, bulk: PayloadSize?) -> Action {
  if urgent.next_size() is some(size) and @turn.spend_reserved(@settings.message_cost(size)) {
    if @oversize_count > 0 and @settings.message_cost(size) > @asked { @oversize_count -= 1 }
    return @send_queued(now, :urgent, size)
  }

  if @turn.spare > 0 and @invite(now) is some(invitation) { return invitation }
  if bulk is some(size) and @turn.spend_spare(@settings.message_cost(size)) {
    return @send_queued(now, :bulk, size)
  }

  @pass_token(now, :first, urgent)
}

fn Access.pass_token<n>(edit self, now: Time, attempt: Attempt, urgent: Queue<n>) -> Action {
  if not @wants_place { @stand_outside(:left, urgent) }
  @newcomers.finish_admitting()
  token = Token { to: @successor, ledger: @ledger, is_farewell: @standing is not :member }
  @send(now, :token(token), if token.is_farewell { :idle } else { :passing(attempt) })
}

// The successor has missed the token twice, so this looks for the next member that's alive.
fn Access.call_roll(edit self, now: Time, search: Search) -> Action {
  @call(now, :roll_call(search.reach), :skip_dead, search)
}

fn Access.finish_roll_call<n>(edit self, now: Time, call: Call, urgent: Queue<n>) -> Action? {
  if call.answers is :nearest(survivor) {
    @successor = survivor
    return @pass_token(now, :first, urgent)
  }

  // Every other member is dead, or this station has been cut off from them.
  if call.answers is :silence and call.search.reach == 255 { @stand_outside(:waiting, urgent) }
  @phase = :idle

  // A roll call skips no address, since a damaged answer would then cost a member its place.
  search = try call.next_search()
  if search.asks_nobody() { none } else { @call_roll(now, search) }
}

// Spends spare time on one call of an invitation. A search that runs out of time goes on next turn.
fn Access.invite(edit self, now: Time) -> Action? {
  search = try @newcomers.next_search(now, addresses_between(@address, @successor), @settings)
  room = try @ledger.room(@capacity)
  if not @turn.spend_spare(@settings.invitation_cost()) { return none }
  @call(now, @invitation(@successor, search, room), :fill_gap, search)
}

fn Access.invitation(self, successor: Address, search: Search, room: Span) -> Control {
  (cleared, reach) = (search.cleared, search.reach)
  :invitation(Invitation { successor, cleared, reach, room, settings: @settings })
}

// An outsider that hears no circle invites the whole cable to form one with it.
fn Access.found_circle<n>(edit self, now: Time, search: Search, urgent: Queue<n>) -> Action? {
  if @standing is :invited { @stand_outside(:waiting, urgent) }
  if @standing is :left { return none }

  @silence.take_founding_turn()
  @call(now, @invitation(@address, search, @capacity - @share()), :found_circle, search)
}

fn Access.finish_founding<n>(edit self, now: Time, call: Call, urgent: Queue<n>) -> Action? {
  @phase = :idle
  match @newcomers.choose(call, @address) {
    :newcomer(partner) => {
      @enter_circle()
      @successor = partner
      @ledger = Ledger.founded(@share())
      @pass_token(now, :first, urgent)
    }
    :unfinished(search) => @found_circle(now, search, urgent)
    :nobody => none
  }
}

fn Access.call(edit self, now: Time, control: Control, purpose: Purpose, search: Search) -> Action {
  closes = now + control.size() + @settings.answer_window()
  @send(now, control, :collecting(Call { purpose, search, closes }))
}

fn Access.send(edit self, now: Time, control: Control, next: Phase) -> Action {
  @silence.send_until(now + control.size())
  @phase = next
  :send(control)
}

fn Access.send_queued(edit self, now: Time, priority: Priority, size: PayloadSize) -> Action {
  @silence.send_until(now + envelope_size + size)
  @phase = :holding
  :send_queued(priority)
}

// The claims above are written in terms of these definitions, which are never compiled.

// Whether the station is partway through a turn.
pub spec fn Access.has_token(self) -> Bool { @phase is :holding or @is_inviting() }

pub spec fn Access.is_inviting(self) -> Bool {
  @phase is :collecting(call) and call.purpose is :fill_gap
}

// The token that it sent, if that's what it has just done.
pub spec fn Access.passed_token(self) -> Token {
  Token { to: @successor, ledger: @ledger, is_farewell: @standing is not :member }
}

// How long the cable has to be silent before this station speaks without the token.
spec fn Access.silence_limit(self) -> Int? {
  if @standing is :left {
    none
  } else {
    @silence.wait_length(@settings, @address, @standing is :member)
  }
}

pub spec fn Access.is_giving_way(self) -> Bool {
  @standing is not :member and @silence.knows_of_other_circle()
}

pub spec fn Access.can_stop_if_left(self) -> Bool { @standing is not :left or @is_idle() }

// Whether it's an outsider with nothing to send, that counts no silence from before this time.
pub spec fn Access.waits_from(self, time: Time) -> Bool {
  @standing is not :member | :invited and @is_idle() and (@silence.wait_start() else time) >= time
}

pub spec fn Access.is_admitting(self) -> Bool { @phase is :holding and @newcomers.is_admitting() }

// Whether it's a member's turn, and the cable is free for it.
pub spec fn Access.can_speak(self) -> Bool {
  @has_token() and @standing is :member and not @is_cable_busy
}

// The latest that a holder's deadline for passing the token can come to be.
pub spec fn Access.turn_ends(self) -> Int {
  closes = if @phase is :collecting(call) { call.closes } else { 0 }
  max(closes, @silence.since + gap) + @turn.time_left(@settings)
}

// Whether it knows just how many of these messages a smaller reservation has to wait for.
pub spec fn Access.has_counted(self, urgent: [Entry]) -> Bool {
  @oversize_count == urgent.count(entry => @settings.message_cost(entry.payload.size) > @asked)
}

pub spec fn Access.has_time_for(self, urgent: [Entry]) -> Bool {
  every entry in urgent { @settings.message_cost(entry.payload.size) <= @reservation }
}

// Whether one of these messages takes its whole reservation.
pub spec fn Access.is_all_needed_by(self, urgent: [Entry]) -> Bool {
  any entry in urgent { @settings.message_cost(entry.payload.size) == @reservation }
}

// No turn has more time than the reservation in force. An outsider keeps no time that it could give
// up, and one that has left waits for nothing.
pub spec fn Access.keeps_to_reservation(self) -> Bool {
  (not @has_token() or @turn.reserved <= if @standing is :member { @reservation } else { 0 })
    and (@standing is :member or @oversize_count > 0 or @reservation <= @asked)
    and (@standing is not :left or @reservation >= @asked)
}

pub spec fn Access.has_same_place(self, other: Access) -> Bool {
  @reservation == other.reservation
    and @settings == other.settings
    and @standing == other.standing
    and @turn == other.turn
    and @phase == other.phase
    and @ledger == other.ledger
}

// The bookings that a token stands for at its receiver, where a new lap may start.
spec fn booked_on_arrival(from: Address, token: Token) -> Int? {
  if from > token.to { token.ledger.counted } else { token.ledger.booked }
}

// The largest share that a frame has room for at its receiver, if it says.
spec fn room_shown(settings: Settings, from: Address, control: Control) -> Int? {
  match control {
    :invitation(invitation) => invitation.room
    :token(token) =>
      settings.capacity() - max(booked_on_arrival(from, token) else 0, try token.ledger.counted)
    :roll_call(_) | :answer(_) => none
  }
}

// What an action takes from a turn, or none if it's no part of one. The token is paid for by the
// station's share.
spec fn charge(
  settings: Settings,
  action: Action,
  urgent: PayloadSize?,
  bulk: PayloadSize?,
) -> Int? {
  match action {
    :send_queued(:urgent) => settings.message_cost(try urgent)
    :send_queued(:bulk) => settings.message_cost(try bulk)
    :send(:invitation(_)) => settings.invitation_cost()
    :send(:token(_)) => 0
    :send(:roll_call(_) | :answer(_)) => none
  }
}
