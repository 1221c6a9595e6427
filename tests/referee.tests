// Watches the bytes on a cable that has no faults, and checks the rules of timing and admission. It
// works from SPEC.md and the frame format, and calls none of the package's code.

import ../simulation { Machine }
import ../tokenbus { Settings }
import ./mail { Mail }

pub type Referee {
  settings: Settings,
  // When the token last reached each station that's in the circle.
  arrivals: Map<u8, Int> = Map(),
  turn: SeenTurn? = none,
  busy_until: Int = 0,
  // How many more laps have to start before all the time that's been given up is free.
  laps_until_free: Int = 2,
  call: SeenCall? = none,
  // When each member's last search for newcomers was seen to be over.
  searches_ended: Map<u8, Int> = Map(),
  pub readonly longest_rotation: Int = 0,
}

// These are in the order of their codes, from 1.
type Kind = urgent | bulk | token | farewell | invitation | roll_call | answer | list
type SeenFrame { kind: Kind, from: u8, to: u8, body: [u8], size: Int }

fn SeenFrame.of(bytes: [u8]) -> SeenFrame {
  (kind, size) = (Kind.all[bytes[0] - 1], bytes.size)
  SeenFrame { kind, from: bytes[1], to: bytes[2], body: bytes[3..size - 4], size }
}

// `spare` is how early the token came back. Each frame is counted with the longest pause before it.
type SeenTurn { holder: u8, start: Int, spare: Int, urgent_time: Int = 0, spare_used: Int = 0 }

// A holder's invitation, while it waits for the answers.
type SeenCall { reaches_successor: Bool, answers: Int = 0 }

pub fn Referee.new(settings: Settings) -> Referee { Referee { settings } }

// Starts to watch a circle that's already going, given when each member last got the token.
pub fn Referee.resume(settings: Settings, take arrivals: Map<u8, Int>) -> Referee {
  Referee { settings, arrivals }
}

// A member has begun its turn with a smaller reservation.
pub fn Referee.see_time_given_up(edit self) { @laps_until_free = max(@laps_until_free, 1) }

pub fn travel_time(from: Machine, to: Machine) -> Int { max(1, (from.place - to.place).abs()) }

// A message takes a gap of 1, a slot and an envelope of 7, besides its payload. This is negative if
// the time is too short for any.
pub fn longest_payload_within(settings: Settings, time: Int) -> Int { time - 1 - settings.slot - 7 }

// `mail` says what's waiting in the sender's queues.
pub fn Referee.see(edit self, time: Int, bytes: [u8], machines: Map<u8, Machine>, mail: Mail) {
  frame = SeenFrame.of(bytes)
  (kind, from) = (frame.kind, frame.from)
  sender = machines.get(from) else panic("only machines send")
  if edit @turn is some(turn) and kind is not :answer {
    // Only the holder speaks, and never over anyone else.
    expect from == turn.holder and time > @busy_until

    pause = 1 + @settings.slot
    turn.check_reservation(frame, pause, sender.reservation, mail.next_size(from, :urgent))
    turn.check_spare_time(time, frame, pause, mail.next_size(from, :bulk) is not none)
  }

  if @turn is not none { @check_invitations(time, frame) }
  @busy_until = max(@busy_until, time + frame.size)
  if kind is :farewell {
    _ = @arrivals.swap_remove(from)
    _ = @searches_ended.swap_remove(from)
    @laps_until_free = 2

    // The circle ends if only one station is left in it.
    if @arrivals.all((address, _) => address == frame.to) {
      @arrivals.clear()
      @searches_ended.clear()
      @turn = none
      return
    }
  }

  if kind is :token | :farewell {
    receiver = machines.get(frame.to) else panic("the token went to no machine")
    expect receiver.settings == sender.settings
    @check_token(frame, machines)
    @see_arrival(receiver.address, time + frame.size + travel_time(sender, receiver))
    @check_bookings(machines)
  }
}

fn SeenTurn.check_reservation(
  edit self,
  frame: SeenFrame,
  pause: Int,
  reservation: Int,
  next_urgent: Int?,
) {
  if frame.kind is :urgent {
    @urgent_time += pause + frame.size
    expect @urgent_time <= reservation
  } else if next_urgent is some(size) {
    // Nothing else is sent while an urgent message that fits the reservation is waiting.
    expect @urgent_time + pause + 7 + size > reservation
  }
}

fn SeenTurn.check_spare_time(
  edit self,
  time: Int,
  frame: SeenFrame,
  pause: Int,
  is_bulk_waiting: Bool,
) {
  match frame.kind {
    // Bulk, lists and invitations start within the spare time, both by their costs and by the
    // clock.
    :bulk | :list | :invitation => {
      expect @spare_used < @spare
      expect time - pause - @urgent_time < @start + @spare
      @spare_used += pause + frame.size + if frame.kind is :invitation { 2 * pause + 7 } else { 0 }
    }

    // No spare time is given away while bulk is waiting, and the turn took no more than it cost.
    :token | :farewell => {
      if is_bulk_waiting { expect @spare_used >= @spare }
      expect time - pause <= @start + @urgent_time + @spare_used
    }
    else => {}
  }
}

// A member leaves `invite_every` target rotations between one search and the next.
fn Referee.check_invitations(edit self, time: Int, frame: SeenFrame) {
  (kind, from) = (frame.kind, frame.from)
  if kind is :answer {
    if edit @call is some(call) { call.answers += 1 }
    return
  }

  if @call.take() is some(call)
      and (call.answers == 1 or (call.answers == 0 and call.reaches_successor)) {
    @searches_ended[from] = time
  }

  if kind is not :invitation { return }
  if @searches_ended.get(from) is some(ended) {
    expect time - ended >= @settings.invite_every * @settings.target
  }

  @call = SeenCall { reaches_successor: from +% frame.body[0] +% 1 == frame.to }
}

// A token's bookings cover the whole circle. Once a lap has gone by with nobody leaving or giving
// up time, they cover nothing else.
fn Referee.check_token(edit self, frame: SeenFrame, machines: Map<u8, Machine>) {
  (from, to, booked) = (frame.from, frame.to, Int(frame.body.load_le32(0)))
  circle = machines.values().filter(machine => {
    @arrivals.has(machine.address) or (machine.address == from and frame.kind is :token)
  })

  expect shares(@settings, circle) <= booked <= @settings.target
  if @laps_until_free == 0 { expect booked == shares(@settings, circle) }
  if to < from { @laps_until_free = max(@laps_until_free - 1, 0) }
}

fn Referee.see_arrival(edit self, holder: u8, time: Int) {
  @check_waits(time)
  rotation = @arrivals.get(holder).map(previous => time - previous)
  @longest_rotation = max(@longest_rotation, rotation else 0)
  spare = if rotation is some(length) { max(@settings.target - length, 0) } else { 0 }
  @turn = SeenTurn { holder, start: time, spare }
  @arrivals[holder] = time
}

// Nobody has waited for the token for over twice the target time.
pub fn Referee.check_waits(self, now: Int) {
  for _, arrival in @arrivals { expect now - arrival <= 2 * @settings.target }
}

fn Referee.check_bookings(self, machines: Map<u8, Machine>) {
  circle = machines.values().filter(machine => @arrivals.has(machine.address))
  expect fits(@settings, circle)
}

// Whether the reservations, the token's passes and the longest overrun are within the target.
pub fn fits(settings: Settings, machines: [Machine]) -> Bool {
  pause = 1 + settings.slot
  overrun = max(pause + 7 + settings.max_payload, 3 * pause + 24 + 7)
  shares(settings, machines) + overrun <= settings.target
}

fn shares(settings: Settings, machines: [Machine]) -> Int {
  machines.sum(machine => machine.reservation + 1 + settings.slot + 15)
}
