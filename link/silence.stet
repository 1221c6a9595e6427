// When a station may break a silence, by speaking without the token. A member does that to replace
// a lost token, and an outsider to try to found a circle.
//
// Stations wait in order of rank, each long enough to hear the one before it begin. Members come
// first, so that a lost token doesn't cost the circle its bookings. Outsiders follow, and those
// that have had their turn at founding come last. An outsider that has heard a circle with other
// settings waits for all of that circle's ranks before its own wait starts.

import ./address { Address }
import ./frame { Control }
import ./timing { Instant, Settings, Time, invitation_size }

// A rank is an address plus one of these, so no two stations have the same.
const member_rank = 0
const outsider_rank = 255
const had_turn_rank = outsider_rank + 256
const after_last_rank = had_turn_rank + 255

pub type Silence {
  // When the last signal ended, or when this station's own frame will.
  pub readonly since: Instant,
  wait: Wait = :since_last_signal,
  // Whether this round of tries to found a circle has got as far as the station's address.
  has_had_founding_turn: Bool = false,
  strangers: Strangers = :unheard,
}

// When the station's wait is counted from.
type Wait =
  | since_last_signal
  | since(Instant)
  | unstarted  // Its host may have been away, so nothing counts until it's next told the time.

// What the station knows of others whose settings differ from its own.
type Strangers = unheard | without_circle(Settings) | in_circle(Settings)

pub fn Silence.new(now: Time) -> Silence { Silence { since: now } }

// Waiting

// When an idle station next has to call `may_break`, given its `wait_length`.
pub fn Silence.deadline(self, length: Size) -> Int {
  if @wait_start() is some(start) { start + length } else { @since }
}

// Call this once the deadline has come. It returns false if the station's own wait is yet to run.
pub fn Silence.may_break(edit self, now: Time, is_member: Bool) -> Bool {
  proved require (@wait_start() else now) <= now

  match (@wait_start(), @strangers) {
    (none, _) => @wait = :since(now)
    (some(start), :in_circle(settings)) if not is_member => @outlast_circle(settings, start)
    else => {
      @wait = :since_last_signal
      return true
    }
  }

  false
}

// The strangers' circle has no member left to replace its token. A fault may have put them all out,
// so the station's own wait only starts once they've had time to found it again, or one has tried.
fn Silence.outlast_circle(edit self, strangers: Settings, start: Time) {
  @strangers = :without_circle(strangers)
  @wait = :since(start + wait_of_rank(strangers, after_last_rank))
}

pub fn Silence.wait_start(self) -> Instant? {
  match @wait {
    :since_last_signal => @since
    :since(start) => start
    :unstarted => none
  }
}

pub fn Silence.wait_length(self, settings: Settings, address: Address, is_member: Bool) -> Int {
  if is_member { return wait_of_rank(settings, member_rank + u16(address)) }

  // A circle with other settings replaces a lost token at its own pace.
  if @strangers is :in_circle(strangers) { return wait_of_rank(strangers, outsider_rank) }
  first_rank: u16 = if @has_had_founding_turn { had_turn_rank } else { outsider_rank }
  wait_of_rank(settings, first_rank + address)
}

fn wait_of_rank(settings: Settings, rank: u16) -> Int {
  settings.answer_window() + (1 + rank) * settings.reply_time()
}

// What the station does

pub fn Silence.send_until(edit self, end: Instant) {
  @since = end
  @wait = :since_last_signal
}

pub fn Silence.take_founding_turn(edit self) {
  @has_had_founding_turn = true
  @strangers = :unheard  // Any answers that follow are to its own invitation.
}

// The cable may have been busy all the time that the station's host was away.
pub fn Silence.forget_wait(edit self) { @wait = :unstarted }

// What the station hears. It's idle if it has no token, call or answer under way.

pub fn Silence.hear_signal(edit self, now: Time) {
  @since = max(@since, now)
  @wait = :since_last_signal
}

pub fn Silence.hear_noise(edit self, now: Time, settings: Settings, is_idle: Bool) {
  // Founders that share an address may collide on every try. So noise that comes when all outsiders
  // have had theirs starts a new round, in which those that only heard it go first.
  if is_idle
      and now - invitation_size
        >= (@wait_start() else now) + wait_of_rank(settings, had_turn_rank) {
    @has_had_founding_turn = false
  }

  @hear_signal(now)
}

pub inline fn Silence.hear_control(
  edit self,
  now: Time,
  from: Address,
  control: Control,
  settings: Settings,
  address: Address,
  is_idle: Bool,
) {
  @strangers.hear(from, control, settings)
  :invitation(invitation) = control else return @hear_signal(now)
  waiting_since = @wait_start() else now
  @hear_signal(now)
  if not is_idle { return }

  // Outsiders take turns to try founding a circle, so one that fits with nobody can't block the
  // rest. One that counts at another pace than this station only pauses the wait.
  if invitation.settings.slot != settings.slot or @strangers is :in_circle(_) {
    @wait = :since(min(waiting_since + invitation.settings.invitation_cost(), now))
  } else if invitation.is_from_founder(from) {
    @has_had_founding_turn = address <= from
  }
}

inline fn Strangers.hear(edit self, from: Address, control: Control, own: Settings) {
  :invitation(invitation) = control else {
    // The other frames don't show their settings, but they show that a founder has a partner.
    if self is :without_circle(settings) { self = :in_circle(settings) }
    return
  }

  // A founder that speaks while a circle's token is lost doesn't show that the circle has gone.
  if invitation.settings == own {
    self = :unheard
  } else if not invitation.is_from_founder(from) {
    self = :in_circle(invitation.settings)
  } else if self is not :in_circle(_) {
    self = :without_circle(invitation.settings)
  }
}

pub spec fn Silence.knows_of_other_circle(self) -> Bool { @strangers is :in_circle(_) }
