// When a station next speaks, and what it says.

part of access

// When `poll` will next have something to do, unless a signal begins or ends first.
pub fn Access.deadline(self) -> Int? {
  match @phase {
    // An answer doesn't give way to another, or the caller might miss the nearest station.
    :answering(_, due) => due
    _ if @is_cable_busy => none
    :idle => @silence.deadline(try @silence_limit())
    :holding => @silence.since + gap
    :passing(_) => @silence.since + @settings.reply_time()
    :collecting(call) => max(call.closes, @silence.since + gap)
  }
}

// How long the cable has to be silent before this station speaks without the token.
fn Access.silence_limit(self) -> Int? {
  if @standing is :left { return none }
  @silence.wait_length(@settings, @address, @standing is :member)
}

// Whatever each has heard, two stations never break the same silence together. The later one has
// time to hear the earlier begin. One that's waiting for another circle doesn't break it at all.
pub proof fn waits_differ(a: Access, b: Access) {
  require a.settings == b.settings and a.address != b.address
  require not a.is_giving_way() and not b.is_giving_way()
  claim if a.silence_limit() is some(one) and b.silence_limit() is some(other) {
    max(one - other, other - one) >= a.settings.reply_time()
  }
}

// `bulk` is the size of the next payload that's waiting for spare time.
pub inline fn Access.poll<n>(
  edit self,
  now: Time,
  urgent: Queue<n>,
  bulk: PayloadSize?,
) -> Action? {
  // Promises about turns. promises.stet spells out all that are named here.
  claim new_token_is_not_early(old self, self, now, result)
  claim urgent_goes_first(old self, now, urgent.next_size(), result)
  claim bulk_gets_just_spare_time(old self, bulk, result)
  claim frame_is_charged_to_turn(old self, self, urgent.next_size(), bulk, result)

  // Promises about admission. It founds no circle while one with other settings may be running.
  claim invitation_is_true(old self, self, result)
  claim answer_is_owed(old self, result)
  claim founds_only_if_answered(old self, self)
  claim gives_up_place_only_if_alone(old self, self)
  claim if (old self).is_giving_way() and (old self).is_idle() { result is none }

  // Promises about reservations. Only leaving brings a larger one into force here.
  claim new_token_allows_only_less(old self, self, result)
  claim keeps_just_needed_time(old self, self, urgent.entries)
  claim if @standing is not :left { @reservation <= old @reservation }

  // A step that only model/host.stet needs: no frame puts off the time by which a turn has to end.
  claim if (old self).speaks_in_time(now)
      and (bulk else 0) <= @settings.max_payload
      and @has_token() {
    @turn_ends() <= (old self).turn_ends()
  }

  if now < try @deadline() { return none }
  if @is_idle() and not @silence.may_break(now, @standing is :member) { return none }

  match @phase {
    :idle if @standing is :member => {
      @replace_lost_token(now)
      @use_turn(now, urgent, bulk)
    }
    :idle => @found_circle(now, Search.within(255), urgent)
    :holding => @use_turn(now, urgent, bulk)
    :passing(:first) => @pass_token(now, :second, urgent)
    :passing(:second) => @call_roll(now, Search.within(255))
    :answering(caller, _) => @send(now, :answer(caller), :idle)
    :collecting(call) => match call.purpose {
      :found_circle => @finish_founding(now, call, urgent)
      :skip_dead => @finish_roll_call(now, call, urgent)
      :fill_gap => {
        if @newcomers.finish_call(call, @address) is some(newcomer) { @successor = newcomer }
        @use_turn(now, urgent, bulk)
      }
    }
  }
}

// A new token hasn't come back from anywhere, so it isn't early.
fn Access.replace_lost_token(edit self, now: Time) {
  @ledger = Ledger {}
  @shrink()
  @turn = Turn.begin(@settings, @reservation, none, now)
  @arrived = now
}

// Urgent messages go first, then an invitation if one is due, then bulk messages, and then the
// token. A call to this would add about 2 ns to each frame.
inline fn Access.use_turn<n>(edit self, now: Time, urgent: Queue<n>, bulk: PayloadSize?) -> Action {
  if urgent.next_size() is some(size) and @turn.spend_reserved(@settings.message_cost(size)) {
    if @oversize_count > 0 and @settings.message_cost(size) > @asked { @oversize_count -= 1 }
    return @send_queued(now, :urgent, size)
  }

  if @turn.spare > 0 and @invite(now) is some(invitation) { return invitation }
  if bulk is some(size) and @turn.spend_spare(@settings.message_cost(size)) {
    return @send_queued(now, :bulk, size)
  }

  @pass_token(now, :first, urgent)
}

fn Access.pass_token<n>(edit self, now: Time, attempt: Attempt, urgent: Queue<n>) -> Action {
  if not @wants_place { @stand_outside(:left, urgent) }
  @newcomers.finish_admitting()
  token = Token { to: @successor, ledger: @ledger, is_farewell: @standing is not :member }
  @send(now, :token(token), if token.is_farewell { :idle } else { :passing(attempt) })
}

// The successor has missed the token twice, so this looks for the next member that's alive.
fn Access.call_roll(edit self, now: Time, search: Search) -> Action {
  @call(now, :roll_call(search.reach), :skip_dead, search)
}

fn Access.finish_roll_call<n>(edit self, now: Time, call: Call, urgent: Queue<n>) -> Action? {
  if call.answers is :nearest(survivor) {
    @successor = survivor
    return @pass_token(now, :first, urgent)
  }

  // Every other member is dead, or this station has been cut off from them.
  if call.answers is :silence and call.search.reach == 255 { @stand_outside(:waiting, urgent) }
  @phase = :idle

  // A roll call skips no address, since a damaged answer would then cost a member its place.
  search = try call.next_search()
  if search.asks_nobody() { none } else { @call_roll(now, search) }
}

// Spends spare time on one call of an invitation. A search that runs out of time goes on next turn.
fn Access.invite(edit self, now: Time) -> Action? {
  search = try @newcomers.next_search(now, addresses_between(@address, @successor), @settings)
  room = try @ledger.room(@capacity)
  if not @turn.spend_spare(@settings.invitation_cost()) { return none }
  @call(now, @invitation(@successor, search, room), :fill_gap, search)
}

fn Access.invitation(self, successor: Address, search: Search, room: Span) -> Control {
  (cleared, reach) = (search.cleared, search.reach)
  :invitation(Invitation { successor, cleared, reach, room, settings: @settings })
}

// An outsider that hears no circle invites the whole cable to form one with it.
fn Access.found_circle<n>(edit self, now: Time, search: Search, urgent: Queue<n>) -> Action? {
  if @standing is :invited { @stand_outside(:waiting, urgent) }
  if @standing is :left { return none }

  @silence.take_founding_turn()
  @call(now, @invitation(@address, search, @capacity - @share()), :found_circle, search)
}

fn Access.finish_founding<n>(edit self, now: Time, call: Call, urgent: Queue<n>) -> Action? {
  @phase = :idle
  match @newcomers.choose(call, @address) {
    :newcomer(partner) => {
      @enter_circle()
      @successor = partner
      @ledger = Ledger.founded(@share())
      @pass_token(now, :first, urgent)
    }
    :unfinished(search) => @found_circle(now, search, urgent)
    :nobody => none
  }
}

fn Access.call(edit self, now: Time, control: Control, purpose: Purpose, search: Search) -> Action {
  closes = now + control.size() + @settings.answer_window()
  @send(now, control, :collecting(Call { purpose, search, closes }))
}

fn Access.send(edit self, now: Time, control: Control, next: Phase) -> Action {
  @silence.send_until(now + control.size())
  @phase = next
  :send(control)
}

fn Access.send_queued(edit self, now: Time, priority: Priority, size: PayloadSize) -> Action {
  @silence.send_until(now + envelope_size + size)
  @phase = :holding
  :send_queued(priority)
}
