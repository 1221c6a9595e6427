// The timed-token rule: what each frame costs, and how much a station may send in one turn.
//
// All times are in byte times, so a frame of n bytes is on the cable for a time of n.

// A reading of the host's clock. At ten gigabits a second, the range lasts for over a century.
pub type Time = Int where 0 <= it <= 1 << 62

// A reading of the clock, or a timer that's set from one.
pub type Instant = Int where 0 <= it <= (1 << 62) + (1 << 50)

// A length of time. The token carries these in four bytes, and keeps the top value for "unknown".
pub type Span = Int where 0 <= it < 0xffff_ffff

// A queue stores each payload's size in two bytes.
pub type PayloadSize = Int where 0 <= it <= 0xffff

// Recovery from a fault can take this many target rotations, so it can't be large.
pub type Rotations = Int where 1 <= it <= 16

// The silence that separates one frame from the next.
pub const gap = 1

// Sizes on the cable. Every frame has an envelope, which is its header and its checksum.
pub const envelope_size = 7
pub const token_size = envelope_size + 8
pub const invitation_size = envelope_size + 17
pub const answer_size = envelope_size

// Two stations share a circle only if all four of their settings are equal.
pub data Settings {
  // The rotation that the stations aim for. Without faults, none takes over twice as long.
  target: Span,
  // The time that a signal takes from one end of the cable to the other, plus the most that a host
  // can be late in calling its station.
  slot: Span = 4,
  max_payload: PayloadSize = 256,
  // A member invites newcomers at most once in this many target rotations. Recovery can take that
  // long too, since a station that a fault has put out has to be invited back. And on a cable
  // that's many frames long, a second token may go unnoticed until then.
  invite_every: Rotations = 4,
}

// The longest that can pass between the end of one frame and the start of the next.
pub fn Settings.pause(self) -> Int { gap + @slot }

// The time that a message uses up. To send n signals on each turn, reserve n times their cost.
pub fn Settings.message_cost(self, payload_size: PayloadSize) -> Int {
  @pause() + envelope_size + payload_size
}

// How long after a frame has ended its sender is sure to have heard a reply begin.
pub fn Settings.reply_time(self) -> Int { 2 * @pause() }

// How long after a call has ended its sender is sure to have heard all of the answers.
pub fn Settings.answer_window(self) -> Int { @reply_time() + answer_size }

pub fn Settings.invitation_cost(self) -> Int { @pause() + invitation_size + @answer_window() }

// What a station takes from each rotation: its reservation, and the time to pass the token on.
pub fn Settings.share(self, reservation: Span) -> Int { reservation + @pause() + token_size }

// The most that can be spent in one piece of spare time, which may start at the last moment.
pub fn Settings.overrun(self) -> Int { max(@message_cost(@max_payload), @invitation_cost()) }

// The most that the stations' shares may add up to. It's negative if the target is too short.
pub fn Settings.capacity(self) -> Int { @target - @overrun() }

// The size of a buffer that can hold any frame.
pub fn Settings.longest_frame(self) -> Int { max(envelope_size + @max_payload, invitation_size) }

// What a station may still spend while it holds the token.
pub type Turn { pub readonly reserved: Span, pub readonly spare: Span }

// Allows nothing but passing the token on.
pub fn Turn.empty() -> Turn {
  claim result.reserved == 0 and result.spare == 0

  Turn { reserved: 0, spare: 0 }
}

// `previous` is when this station last got the token, if it has had it since it joined.
pub fn Turn.begin(settings: Settings, reservation: Span, previous: Time?, now: Time) -> Turn {
  claim result.reserved == reservation
  claim (result.spare > 0) == is_early(settings, previous, now)
  claim if result.spare > 0 {
    previous is some(then) and now + result.spare == then + settings.target
  }

  // A clock that has run backward says nothing about how early the token is.
  if previous is some(then) and then <= now and now - then < settings.target {
    return Turn { reserved: reservation, spare: settings.target - (now - then) }
  }

  Turn { reserved: reservation, spare: 0 }
}

// An urgent frame has to fit in what's left of the reservation.
pub fn Turn.spend_reserved(edit self, cost: Size) -> Bool {
  claim result == (cost <= old @reserved)
  claim @reserved == old @reserved - if result { cost } else { 0 }
  claim @spare == old @spare

  if cost > @reserved { return false }
  @reserved -= cost
  true
}

// Anything else only has to start within the spare time, or a long frame might never be sent.
pub fn Turn.spend_spare(edit self, cost: Size) -> Bool {
  claim result == (old @spare > 0)
  claim @spare == max(old @spare - cost, 0)
  claim @reserved == old @reserved

  if @spare == 0 { return false }
  @spare = max(@spare - cost, 0)
  true
}

// The most time that the rest of the turn can take, before the token is passed on.
pub spec fn Turn.time_left(self, settings: Settings) -> Int {
  @reserved + if @spare > 0 { @spare + settings.overrun() } else { 0 }
}

// Whether the token has come back, and in less than the target time.
pub spec fn is_early(settings: Settings, previous: Time?, now: Time) -> Bool {
  previous is some(then) and 0 <= now - then < settings.target
}
