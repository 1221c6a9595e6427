// The timed-token bound. This file is only here for its proof, so the package's users can't import
// it.

import ./link/timing { Settings, Span, Time, Turn }

// A station's turn. `previous` is when it last had the token, and none for a newcomer.
pub data Visit { reservation: Span, previous: Time?, requests: List<Request> }

// Something that the station wants to send, in any order, and what it costs.
pub type Request = reserved(Size) | spare(Size)

// Takes the token once around the circle, using the stations' own rule for what they may send, and
// returns when it's back. It arrives at the first station at `start`.
pub fn rotate(settings: Settings, start: Time, visits: [Visit]) -> Int {
  // The stations have been admitted.
  proved require shares(settings, visits) <= settings.capacity()

  // Each last had the token before this rotation began, however long before.
  proved require every visit in visits { (visit.previous else start) <= start }

  claim result - start <= 2 * settings.target

  var now: Time = start
  for index, visit in visits {
    // Spare time always ends within a target of the start, so all that can follow it is one overrun
    // and the stations' shares.
    invariant start <= now
    invariant now - start
      <= settings.target + settings.overrun() + shares(settings, visits[..index])

    now = take_turn(settings, visit, now)
  }

  now
}

// Returns when the token reaches the next station.
fn take_turn(settings: Settings, visit: Visit, arrival: Time) -> Int {
  spec spare_ends = (visit.previous else 0) + settings.target + settings.overrun()
  claim arrival <= result <= max(arrival, spare_ends) + settings.share(visit.reservation)

  var turn = Turn.begin(settings, visit.reservation, visit.previous, arrival), now: Int = arrival
  for request in visit.requests {
    invariant now + turn.time_left(settings) <= max(arrival, spare_ends) + visit.reservation

    match request {
      :reserved(cost) => if turn.spend_reserved(cost) { now += cost }
      :spare(cost) => if cost <= settings.overrun() and turn.spend_spare(cost) { now += cost }
    }
  }

  now + settings.pause() + timing.token_size
}

spec fn shares(settings: Settings, visits: [Visit]) -> Int {
  visits.sum(visit => settings.share(visit.reservation))
}
