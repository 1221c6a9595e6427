// Watches the bytes on a cable that has no faults, and checks the rules of timing and admission. It
// works from SPEC.md and the frame format, and calls none of the package's code.

import ../simulation { Machine }
import ../tokenbus { Settings }

pub type Referee {
  settings: Settings,
  // When the token last reached each station that's in the circle.
  arrivals: Map<u8, Int> = Map(),
  turn: SeenTurn? = none,
  busy_until: Int = 0,
  pub readonly longest_rotation: Int = 0,
}

type SeenTurn { holder: u8, is_early: Bool, urgent_time: Int = 0 }

pub fn Referee.new(settings: Settings) -> Referee { Referee { settings } }

// Starts to watch a circle that's already going, given when each member last got the token.
pub fn Referee.resume(settings: Settings, take arrivals: Map<u8, Int>) -> Referee {
  Referee { settings, arrivals }
}

pub fn travel_time(from: Machine, to: Machine) -> Int { max(1, (from.place - to.place).abs()) }

// `next_urgent` is the size of the payload that's first in the sender's urgent queue.
pub fn Referee.see(
  edit self,
  time: Int,
  frame: [u8],
  machines: Map<u8, Machine>,
  next_urgent: Int?,
) {
  (kind, from) = (frame[0], frame[1])
  sender = machines.get(from) else panic("only machines send")
  is_answer = kind == 7
  if edit @turn is some(turn) and not is_answer {
    // Only the holder speaks, and never over anyone else.
    expect from == turn.holder and time > @busy_until

    pause = 1 + @settings.slot
    if kind == 1 { turn.urgent_time += pause + frame.size }
    expect turn.urgent_time <= sender.reservation
    if kind == 2 { expect turn.is_early }

    // Nothing else is sent while an urgent message that fits the reservation is waiting.
    if kind != 1 and next_urgent is some(size) {
      expect turn.urgent_time + pause + 7 + size > sender.reservation
    }
  }

  @busy_until = max(@busy_until, time + frame.size)
  if kind == 4 {
    _ = @arrivals.swap_remove(from)

    // The circle ends if only one station is left in it.
    if @arrivals.all((address, _) => address == frame[2]) {
      @arrivals.clear()
      @turn = none
      return
    }
  }

  if kind == 3 or kind == 4 {
    receiver = machines.get(frame[2]) else panic("the token went to no machine")
    @see_arrival(receiver.address, time + frame.size + travel_time(sender, receiver))
    @check_bookings(machines)
  }
}

fn Referee.see_arrival(edit self, holder: u8, time: Int) {
  @check_waits(time)
  rotation = @arrivals.get(holder).map(previous => time - previous)
  @longest_rotation = max(@longest_rotation, rotation else 0)
  @turn = SeenTurn { holder, is_early: rotation is some(length) and length < @settings.target }
  @arrivals[holder] = time
}

// Nobody has waited for the token for over twice the target time.
pub fn Referee.check_waits(self, now: Int) {
  for _, arrival in @arrivals { expect now - arrival <= 2 * @settings.target }
}

fn Referee.check_bookings(self, machines: Map<u8, Machine>) {
  circle = machines.values().filter(machine => @arrivals.has(machine.address))
  expect fits(@settings, circle)
}

// Whether the reservations, the token's passes and the longest overrun are within the target.
pub fn fits(settings: Settings, machines: [Machine]) -> Bool {
  pause = 1 + settings.slot
  overrun = max(pause + 7 + settings.max_payload, 3 * pause + 12 + 7)
  machines.sum(machine => machine.reservation + pause + 15) + overrun <= settings.target
}
