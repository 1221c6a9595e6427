// Hosts a real Station through one turn without faults, to prove how long its frames keep the
// cable. Whatever isn't up to the station is an argument, so the proof covers every choice of it.

import ../link/access { Access }
import ../link/frame { Token, is_control }
import ../link/timing { token_size }
import ../tokenbus { Address, Priority, Span, Station, Time }

pub type Node = Station<64, 4096>

const last_time = 1 << 62

// What happens around one frame of a turn. By default, nothing is asked for and nothing is late.
pub data Step {
  requests: List<Request> = [],
  // How long after the deadline the host polls, and how much longer a token then takes to be heard.
  // Over a slot in all would be a fault, so they're cut down to that.
  lateness: Span = 0,
  delay: Span = 0,
  // What comes back, if the frame is an invitation.
  replies: List<Reply> = [],
}

pub type Request =
  | send(Priority, u8, List<u8>)
  | send_list(Time, u8, List<u8>, Span)
  | take_outcome
  | release_list
  | leave
  | rejoin
  | ask_for_reservation(Span)

// An answer, or noise, which ends this long before the last moment that the invitation allows.
pub data Reply { margin: Span = 0, bytes: List<u8> }

// A token on the cable, and when it will have been heard.
pub data Pass { bytes: List<u8>, from: Address, token: Token, arrival: Time }

// Polls the holder until it passes the token on.
pub fn hold_token(edit station: Node, steps: [Step]) -> Pass {
  spec before = old station.link
  proved require station.link.can_speak() and heard_by(before) <= last_time
  claim terminates
  claim never panics
  claim is_same_turn(before, station.link)
  claim is_passed_by(result, station.link)
  claim before.silence.since <= result.arrival <= heard_by(before)

  // No room is promised twice. A newcomer isn't booked until the token reaches it, so a holder only
  // waits for answers while it has let nobody in.
  claim before speak(holder, _) {
    if holder.link.is_inviting() { holder.link.successor == old station.link.successor }
  }

  var rest = steps
  loop {
    invariant is_same_turn(before, station.link) and station.link.can_speak()
    invariant station.link.turn_ends() <= before.turn_ends()
    invariant station.link.successor == before.successor or station.link.is_admitting()
    decreases station.link.turn.time_left(station.settings())

    step = rest.first() else Step {}
    rest = rest[min(1, rest.size)..]
    make_requests(edit station, step.requests)
    if speak(edit station, step) is some(pass) { return pass }
  }
}

fn make_requests(edit station: Node, requests: [Request]) {
  proved require station.link.can_speak()
  claim is_undisturbed(old station.link, station.link)

  for request in requests {
    invariant is_undisturbed(old station.link, station.link)

    match request {
      :send(priority, to, payload) => station.send(priority, to, payload) catch _ {}
      :send_list(now, to, list, patience) => station.send_list(now, to, list, patience) catch _ {}
      :take_outcome => _ = station.take_outcome()
      :release_list => station.release_list()
      :leave => station.leave()
      :rejoin => station.rejoin()
      :ask_for_reservation(reservation) => station.ask_for_reservation(reservation) catch _ {}
    }
  }
}

// Sends one frame, and returns it if it's the token.
fn speak(edit station: Node, step: Step) -> Pass? {
  spec before = old station.link
  proved require station.link.can_speak() and heard_by(before) <= last_time
  claim never panics
  claim is_same_turn(before, station.link)
  claim if result is some(pass) {
    is_passed_by(pass, station.link) and pass.arrival <= heard_by(before)
  } else {
    station.link.can_speak()
      and station.link.turn_ends() <= before.turn_ends()
      and station.link.turn.time_left(before.settings) < before.turn.time_left(before.settings)
  }

  claim if result is none
      and (before.is_admitting() or station.link.successor != before.successor) {
    station.link.is_admitting()
  }

  slot = station.settings().slot
  due = station.link.deadline() else panic("a holder has a deadline")
  var out = List.filled(station.settings().longest_frame(), u8(0))
  size = station.poll(due + min(step.lateness, slot), edit out) else panic("a holder speaks")

  // `poll` tells a turn's frames apart by their first bytes, and this model by reading them. These
  // steps join the two, so that a holder is known to wait after an invitation and stop at a token.
  spec sent = frame.read(out[..size])
  prove if sent is some(:control(_, :invitation(_))) { out[..size].first() == 5 }
  prove if sent is some(:control(_, :token(_))) { out[..size].first() is some(3 | 4) }

  // A turn that's over has written the token, and that reads back as itself. So the match below
  // can't miss the end of a turn, and returns the bookings that the holder had.
  prove station.link.can_speak()
    or is_control(out[..size], station.address(), :token(station.link.passed_token()))
  prove station.link.can_speak()
    or sent == :control(station.address(), :token(station.link.passed_token()))

  match frame.read(out[..size]) {
    some(:control(from, :token(token))) => {
      arrival = due + min(step.lateness + step.delay, slot) + size
      return Pass { bytes: out[..size], from, token, arrival }
    }
    some(:control(_, :invitation(_))) => hear_replies(edit station, step.replies)
    else => {}
  }

  none
}

fn hear_replies(edit station: Node, replies: [Reply]) {
  proved require station.link.can_speak() and station.link.is_inviting()
  proved require heard_by(station.link) <= last_time
  claim never panics
  claim is_undisturbed(old station.link, station.link)

  for reply in replies {
    invariant is_undisturbed(old station.link, station.link) and station.link.is_inviting()

    // Any other frame would have to come from a second token.
    if frame.read(reply.bytes) is none | some(:control(_, :answer(_))) {
      closes = station.link.deadline() else panic("a holder has a deadline")
      station.signal_began()
      _ = station.signal_ended(max(closes - 1 - reply.margin, 0), reply.bytes)
    }
  }
}

// The latest that the next station can hear the token.
pub spec fn heard_by(holder: Access) -> Int {
  holder.turn_ends() + holder.settings.slot + token_size
}

spec fn is_same_turn(before: Access, after: Access) -> Bool {
  is_same_machine(before, after)
    and (after.standing is not :member or after.reservation == before.reservation)
    and after.arrived == before.arrived
    and after.ledger == before.ledger
    and after.silence.since >= before.silence.since
}

pub spec fn is_same_machine(before: Access, after: Access) -> Bool {
  after.settings == before.settings and after.address == before.address
}

spec fn is_undisturbed(before: Access, after: Access) -> Bool {
  is_same_turn(before, after)
    and after.can_speak()
    and after.turn == before.turn
    and after.successor == before.successor
    and after.is_admitting() == before.is_admitting()
    and after.turn_ends() == before.turn_ends()
}

spec fn is_passed_by(pass: Pass, sender: Access) -> Bool {
  is_control(pass.bytes, pass.from, :token(pass.token))
    and pass.from == sender.address
    and pass.token.ledger == sender.ledger
    and pass.arrival >= sender.silence.since
}
