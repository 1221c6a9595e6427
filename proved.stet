// The timed-token bound, for a circle of real Stations that hand each other the token as bytes.
// This file is only here for its proof, so the package's users can't import it.

import ./link/access { Access }
import ./link/frame { is_control }
import ./model/host { Node, Pass, Step, hold_token, is_same_machine }
import ./tokenbus { Address, Settings, Span, Time }

const addresses = 255

// This leaves room on the clock for a few more rotations.
const last_start = 1 << 61

// Each address has a station. An outsider may be in any state, so one also stands for an empty
// place. `pass` is the token that was sent last, and `at` is the next address on its way.
pub data Circle { settings: Settings, stations: List<Node>, pass: Pass, at: Size }

// What a station has heard since the token last came by, any reservation that it has then asked
// for, and what happens in its turn if it gets one.
pub data Visit { overheard: List<List<u8>> = [], asked: Span? = none, steps: List<Step> = [] }

// The proof stops at these. That the first two take a fault is only tested.
pub type Mishap = member_passed_over | token_not_taken | member_refused

// Polls a station on a cable that has no circle, and returns one if that founds it.
pub fn found(
  settings: Settings,
  take stations: List<Node>,
  founder: Address,
  now: Time,
  delay: Span,
) -> Circle? {
  proved require are_ready(settings, stations, now) and now <= last_start
  proved require every station in stations { station.link.standing is not :member }
  claim if result is some(circle) { circle.is_sound() }

  var out = List.filled(settings.longest_frame(), u8(0))
  size = try stations[founder].poll(now, edit out)
  if stations[founder].standing() is not :member { return none }
  :control(from, :token(token)) = try frame.read(out[..size]) else return none
  pass = Pass { bytes: out[..size], from, token, arrival: now + size + delay }
  prove bookings(stations[..founder]) == 0
  Circle { settings, stations, pass, at: (Int(founder) + 1) % addresses }
}

// Takes the token once around, from any address, while stations join, leave, change their
// reservations and send what they like.
pub fn Circle.rotate(edit self, visits: [Visit]) fails Mishap {
  spec start = old self
  proved require @is_sound() and @at < addresses and @pass.arrival <= last_start
  proved require visits.size == addresses
  claim never panics
  claim terminates
  claim never fails :member_refused
  claim if succeeds {
    @is_sound() and @at == start.at and @settings == start.settings
  }

  claim if succeeds and @stations[@at].link.standing is :member { @pass.token.to == @at }
  claim if succeeds { @pass.arrival - start.pass.arrival <= 2 * @settings.target }

  // Spare time always ends within a target of the start, so all that can follow it is one overrun
  // and the stations' shares. Those from before the top of the circle are booked in the next lap.
  spec spare_ends = start.pass.arrival + @settings.target + @settings.overrun()
  origin = @at
  for address in origin..addresses {
    invariant @is_sound() and @at == address and @settings == start.settings
    invariant every i in 0..addresses {
      origin <= i < address or identical(@stations[i], start.stations[i])
    }

    invariant @pass.arrival <= spare_ends + @counted() - start.counted()
    invariant @counted() >= start.counted()

    @advance(visits[address])
  }

  spec spent = @counted() - start.counted()
  @at = 0
  for address in 0..origin {
    invariant @is_sound() and @at == address and @settings == start.settings
    invariant every i in address..origin { identical(@stations[i], start.stations[i]) }
    invariant @pass.arrival <= spare_ends + spent + @counted()
    invariant @uncounted() >= spent + bookings(start.stations[address..origin])

    @advance(visits[address])
  }

  if @stations[origin].standing() is :member and @pass.token.to != origin {
    fail :member_passed_over
  }
}

// Moves on by one address. The circle is sound after each, so the bound holds for every member's
// rotations, though they overlap.
fn Circle.advance(edit self, visit: Visit) fails Mishap {
  spec before = old self
  spec station = before.stations[before.at].link
  proved require @is_sound() and @at < addresses and @pass.arrival <= last_start + (1 << 40)
  claim never panics
  claim never fails :member_refused
  claim if succeeds {
    @is_sound()
      and @at == before.at + 1
      and @settings == before.settings
      and is_paid_for(station, before.pass, @pass)
      and every i in 0..addresses {
        i == before.at or identical(@stations[i], before.stations[i])
      }
  }

  reach(edit @stations[@at], edit @pass, visit)
  @at += 1
}

// Brings the token to a station, or past it.
fn reach(edit station: Node, edit pass: Pass, visit: Visit) fails Mishap {
  spec before = old station.link
  proved require is_valid(station.link.settings, pass) and is_ready(station.link, pass.arrival)
  proved require uncounted_at(pass, station.link.address) >= booking(station.link)
  proved require pass.arrival <= last_start + (1 << 40)
  claim never panics
  claim never fails :member_refused
  claim is_same_machine(before, station.link)
  claim if succeeds {
    is_valid(before.settings, pass) and is_ready(station.link, pass.arrival)
  }

  claim if succeeds { is_paid_for(before, old pass, pass) }
  claim if succeeds {
    counted_at(pass, before.address + 1)
      >= counted_at(old pass, before.address) + booking(station.link)
  }

  overhear(edit station, pass.arrival, visit.overheard)
  if visit.asked is some(reservation) { ask(edit station, reservation) }
  was_member = station.standing() is :member
  if pass.from == station.address() { fail :token_not_taken }
  if pass.token.to != station.address() {
    if was_member { fail :member_passed_over }
    return
  }

  hear_token(edit station, pass)
  if station.standing() is not :member {
    fail if was_member and not station.link.is_idle() {
      Mishap.member_refused
    } else {
      :token_not_taken
    }
  }

  pass = hold_token(edit station, visit.steps)
}

fn overhear(edit station: Node, now: Time, signals: [List<u8>]) {
  spec before = old station.link
  proved require is_ready(station.link, now)
  claim is_same_machine(before, station.link) and is_ready(station.link, now)
  claim booking(station.link) <= booking(before) and station.link.arrived == before.arrived

  for bytes in signals {
    invariant is_same_machine(before, station.link) and is_ready(station.link, now)
    invariant booking(station.link) <= booking(before) and station.link.arrived == before.arrived

    // That would be a second token.
    if frame.read(bytes) is some(:control(_, :token(token))) and token.to == station.address() {
      continue
    }

    station.signal_began()
    _ = station.signal_ended(now, bytes)
  }
}

fn ask(edit station: Node, reservation: Span) {
  spec before = old station.link
  claim is_same_machine(before, station.link) and booking(station.link) == booking(before)
  claim station.link.arrived == before.arrived
    and station.link.silence.since == before.silence.since

  station.ask_for_reservation(reservation) catch _ {}
}

fn hear_token(edit station: Node, pass: Pass) {
  spec before = old station.link
  proved require is_valid(station.link.settings, pass) and is_ready(station.link, pass.arrival)
  proved require pass.token.to == station.link.address and pass.from != station.link.address
  proved require uncounted_at(pass, station.link.address) >= booking(station.link)
  claim is_same_machine(before, station.link)
  claim if before.standing is :member { station.link.standing is :member or station.link.is_idle() }
  claim if station.link.standing is :member {
    station.link.can_speak()
      and station.link.arrived == pass.arrival
      and station.link.silence.since == pass.arrival
      and host.heard_by(station.link) <= spare_limit(before, pass) + booking(station.link)
  }

  claim if station.link.standing is :member {
    station.link.ledger.booked is some(booked)
      and station.link.ledger.counted is some(counted)
      and counted == counted_at(pass, before.address) + booking(station.link)
      and booked - counted
        == uncounted_at(pass, before.address) - min(booking(before), booking(station.link))
      and booked <= before.settings.capacity()
  }

  station.signal_began()
  _ = station.signal_ended(pass.arrival, pass.bytes)
}

// The claims above are written in terms of these definitions, which are never compiled.

// The token has counted the members that it has been to in this lap, and has room for the rest.
pub spec fn Circle.is_sound(self) -> Bool {
  are_ready(@settings, @stations, @pass.arrival)
    and is_valid(@settings, @pass)
    and @at <= addresses
    and bookings(@stations[..@at]) <= @counted()
    and bookings(@stations[@at..]) <= @uncounted()
}

// The members' shares never overrun the target rotation.
pub proof fn members_fit(circle: Circle) {
  require circle.is_sound()
  claim bookings(circle.stations) + circle.settings.overrun() <= circle.settings.target
}

spec fn are_ready(settings: Settings, stations: [Node], now: Int) -> Bool {
  stations.size == addresses and every address, station in stations {
    station.link.address == address
      and station.link.settings == settings
      and is_ready(station.link, now)
  }
}

// A station's clock isn't ahead of the cable's.
spec fn is_ready(station: Access, now: Int) -> Bool {
  station.silence.since <= now and (station.arrived else 0) <= now
}

spec fn is_valid(settings: Settings, pass: Pass) -> Bool {
  is_control(pass.bytes, pass.from, :token(pass.token))
    and pass.token.ledger.booked is some(booked)
    and pass.token.ledger.counted is some(counted)
    and counted <= booked <= settings.capacity()
}

// Whatever a visit took beyond its spare time was added to the lap's count, and it used up no
// booking but its own.
spec fn is_paid_for(station: Access, before: Pass, after: Pass) -> Bool {
  (here, next) = (station.address, station.address + 1)
  spent = counted_at(after, next) - counted_at(before, here)
  spent >= 0
    and before.arrival <= after.arrival <= spare_limit(station, before) + spent
    and uncounted_at(after, next) >= uncounted_at(before, here) - booking(station)
}

// The latest that a turn would end if it had only spare time.
spec fn spare_limit(station: Access, pass: Pass) -> Int {
  max(pass.arrival, (station.arrived else 0) + station.settings.target + station.settings.overrun())
}

// The lap's count as the token comes to an address. It starts again past the top of the circle.
spec fn counted_at(pass: Pass, address: Int) -> Int {
  if pass.from >= address { 0 } else { pass.token.ledger.counted else 0 }
}

// What's booked there, and is yet to be counted in this lap.
spec fn uncounted_at(pass: Pass, address: Int) -> Int {
  (booked, counted) = (pass.token.ledger.booked else 0, pass.token.ledger.counted else 0)
  if pass.from >= address { counted } else { booked - counted }
}

spec fn Circle.counted(self) -> Int { counted_at(@pass, @at) }
spec fn Circle.uncounted(self) -> Int { uncounted_at(@pass, @at) }

spec fn bookings(stations: [Node]) -> Int { stations.sum(station => booking(station.link)) }

spec fn booking(station: Access) -> Int {
  if station.standing is :member { station.settings.share(station.reservation) } else { 0 }
}
