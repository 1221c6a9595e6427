import codec
import ./tests/factory { station_at }

const test_settings = Settings { target: 1000, slot: 4, max_payload: 100 }

type SmallBus = Bus<64, 256>

test "a machine that the cable can't take is refused" {
  var bus = SmallBus(test_settings, 3)
  bus.switch_on(Machine { address: 1, reservation: 50, place: 3, lateness: 1 })
  expect bus.switch_on(Machine { address: 1, reservation: 50 }) fails BadMachine.address_in_use
  expect bus.switch_on(Machine {
    address: 2,
    reservation: 50,
    place: 4,
  }) fails BadMachine.off_the_cable

  expect bus.switch_on(Machine {
    address: 2,
    reservation: 50,
    lateness: 2,
  }) fails BadMachine.too_slow_for_slot

  expect bus.switch_on(Machine {
    address: 2,
    reservation: 1000,
  }) fails tokenbus.ReservationTooLarge {}
}

test "a machine can have its own settings, even for longer frames than the cable's" {
  var bus = SmallBus(test_settings, 3), sizes = List<Int>()
  settings = Settings { target: 3000, max_payload: 200 }
  for address in [Address(1), 2] {
    bus.switch_on(Machine { address, reservation: 1000, settings })
  }

  bus.switch_on(Machine { address: 3, reservation: 800 })
  expect bus.station(1)?.settings() == settings and bus.station(3)?.settings() == test_settings

  station_at(edit bus, 1).send(:bulk, 2, [0; 200])
  bus.run(10_000, event => if event.what is :received(message) { sizes.push(message.payload.size) })
  expect sizes == [200]
}

test "the first moments of a circle, worked by hand" {
  var bus = SmallBus(test_settings, 3), log = List<Text>()
  bus.switch_on(Machine { address: 0, reservation: 50 })
  bus.switch_on(Machine { address: 1, reservation: 50, place: 3, lateness: 1 })
  station_at(edit bus, 1).send(:urgent, 0, "stop")

  var start: Int? = none
  bus.run(10_000, event => {
    start = start else event.time
    what = match event.what {
      :sent(bytes) => "sent {bytes.size}"
      :received(message) => "received {message.payload.utf8_lossy()}"
      :got_token(rotation) => "got the token after {rotation else 0}"
      :became(standing) => "became {standing.name}"
      :got_list(_) | :list_ended(_) => panic("nobody sends a list")
    }

    log.push("{event.time - (start else 0)}: {event.station} {what}")
  })

  expect log[..14] == [
    "0: 0 sent 24",
    "27: 1 became invited",
    "29: 1 sent 7",
    "41: 0 became member",
    "41: 0 sent 15",
    "59: 1 got the token after 0",
    "59: 1 became member",
    "61: 1 sent 11",
    "74: 1 sent 15",
    "75: 0 received stop",
    "92: 0 got the token after 0",
    "93: 0 sent 15",
    "111: 1 got the token after 52",
    "113: 1 sent 24",
  ]
}

test "answers that collide are sorted out, and everyone joins" {
  var bus = SmallBus(test_settings, 3)
  for address in [Address(200), 7, 8, 254, 0] {
    bus.switch_on(Machine { address, reservation: 50 })
  }

  bus.run(10_000, _ => {})
  expect bus.members() == [0, 7, 8, 200, 254]
}

// Stations 0 and 1 are in a circle at the start of the cable. Those at places 2 and 3, which have
// those addresses, only listen.
fn bus_with_listeners() -> SmallBus {
  var bus = SmallBus(test_settings, 3)
  for place in 0..4 {
    bus.switch_on(Machine { address: u8(place), reservation: 50, place })
  }

  for address in [Address(2), 3] { station_at(edit bus, address).leave() }

  bus.run(10_000, _ => {})
  bus
}

// Has station 0 send to everyone, and returns who received it.
fn broadcast(edit bus: SmallBus) -> List<Address> {
  station_at(edit bus, 0).send(:urgent, tokenbus.everyone, "stop")
  var receivers = List<Address>(), arrived_by = Int.max_value()
  while bus.now <= arrived_by {
    bus.run(50, event => match event.what {
      :sent([1, ..]) => arrived_by = event.time + 11 + 3
      :received(_) => receivers.push(event.station)
      else => {}
    })
  }

  receivers
}

test "a burst of noise reaches a station after the cable's delay, and lasts as long as was asked" {
  var bus = SmallBus(test_settings, 3), busy_at = List<Int>()
  bus.switch_on(Machine { address: 1, reservation: 50, place: 3 })
  bus.run(100, _ => {})
  duration = each(0, 1, 40)
  bus.jam(1, duration)
  for time in 100..200 {
    bus.run(1, _ => {})
    if bus.station(1)?.deadline() is none { busy_at.push(time) }
  }

  expect busy_at == List.filled_by(duration, i => 102 + i)
}

test "frames are damaged at about the rate that was asked" {
  var bus = bus_with_listeners(), lost = 0
  (rate, fewest, most) = each((0.0, 0, 0), (0.01, 2, 20), (0.3, 250, 350), (0.9, 865, 935))
  bus.damage_frames(1.0, 1)
  bus.damage_frames(rate, 1)
  for _ in 0..500 {
    lost += 2 - broadcast(edit bus).count(address => address >= 2)
  }

  expect fewest <= lost <= most
}

test "a station hears nothing from when it goes deaf until it's repaired" {
  var bus = bus_with_listeners()
  expect broadcast(edit bus) == [1, 2, 3]
  expect bus.set_deaf(2, true)
  expect broadcast(edit bus) == [1, 3]
  expect bus.set_deaf(2, false)
  expect broadcast(edit bus) == [1, 2, 3]
}

test "nothing crosses a cut until it's mended" {
  var bus = bus_with_listeners()
  bus.cut(1)
  expect broadcast(edit bus) == [1]
  bus.cut(2)
  expect broadcast(edit bus) == [1, 2]
  bus.mend()
  expect broadcast(edit bus) == [1, 2, 3]
}

// Runs until station 0 has sent the first byte of a message to everyone.
fn start_broadcast(edit bus: SmallBus) {
  station_at(edit bus, 0).send(:urgent, tokenbus.everyone, "stop")
  while bus.station(0)?.has_queued(:urgent) == true {
    bus.run(1, _ => {})
  }
}

test "a machine that's switched off stops partway through its frame" {
  var bus = bus_with_listeners()
  start_broadcast(edit bus)

  bytes_sent = each(10, 11)
  bus.run(bytes_sent - 1, _ => {})
  expect bus.switch_off(0)
  var received = 0
  bus.run(100, event => if event.what is :received(_) { received += 1 })
  expect received == if bytes_sent == 11 { 3 } else { 0 }
  expect not bus.switch_off(0) and not bus.set_deaf(0, true)
}

test "the cable falls silent as soon as a sender is switched off" {
  var bus = bus_with_listeners()
  start_broadcast(edit bus)
  expect bus.switch_off(0)
  bus.run(4, _ => {})
  expect bus.station(1)?.deadline() is not none
}

test "a station that misses the start of a frame can't make it out" {
  var bus = bus_with_listeners(), receivers = List<Address>()
  expect bus.set_deaf(2, true)
  start_broadcast(edit bus)
  bus.run(2, _ => {})
  expect bus.set_deaf(2, false)
  bus.run(100, event => if event.what is :received(_) { receivers.push(event.station) })
  expect receivers == [1, 3]
}

test "a station's first turn after it rejoins has no rotation to report" {
  var bus = bus_with_listeners()
  for _ in 0..2 {
    var rotations = List<Int?>()
    station_at(edit bus, 2).rejoin()
    bus.run(10_000, event => if event.station == 2 and event.what is :got_token(rotation) {
      rotations.push(rotation)
    })

    expect rotations[0] is none and rotations[1] is not none
    station_at(edit bus, 2).leave()
    bus.run(1000, _ => {})
  }
}

test "a station that leaves or comes back between two runs is reported" {
  var bus = bus_with_listeners(), standings = List<Standing>()
  for is_back in [true, false] {
    edit station = station_at(edit bus, 2)
    if is_back { station.rejoin() } else { station.leave() }
    bus.run(1, event => if event.what is :became(standing) { standings.push(standing) })
  }

  expect standings == [:waiting, :left]
}

test "a station that replaces a lost token reports how long it waited" {
  var bus = bus_with_listeners(), longest = [0, 0]
  bus.jam(1, 5000)
  bus.run(6000, event => if event.what is :got_token(rotation) {
    longest[event.station] = max(longest[event.station], rotation else 0)
  })

  expect longest[0] > 5000 and longest[1] > 5000
}

data Stop {}

test "an observer that stops the run when a station has left doesn't destroy its farewell" {
  var bus = bus_with_listeners()
  station_at(edit bus, 1).leave()
  expect bus.run(1000, event => if event.what is :became(:left) { fail Stop {} }) fails Stop {}

  // That takes 15 to send and 1 to arrive, and ends the circle.
  bus.run(17, _ => {})
  expect bus.members().is_empty()
}

// Plays a morning with traffic, noise and comings and goings, and returns its events. The observer
// has this chance of stopping the run at each, which is then resumed.
fn morning(seed: Int, stop_rate: Probability) -> List<Text> {
  var bus = SmallBus(test_settings, 3), plot = random.new(seed), stops = random.new(seed + 1)
  for place in 0..4 {
    bus.switch_on(Machine { address: u8(place), reservation: 50, place, list_room: 200 })
  }

  bus.damage_frames(0.02, seed)

  var log = List<Text>()
  for until in 2500..6000 by 250 {
    now = bus.now
    edit station = station_at(edit bus, u8(plot.below(4)))
    station.send(tokenbus.Priority.all[plot.below(2)], tokenbus.everyone, [u8(plot.below(256))])
    station.release_list()
    station.send_list(now, u8(plot.below(4)), plot.bytes(plot.below(200)), 1500) catch _ {}
    if plot.chance(0.2) { station.leave() } else { station.rejoin() }
    if plot.chance(0.1) { bus.jam(1, 40) }
    while bus.now < until {
      bus.run(until - bus.now, event => {
        log.push(describe(event))
        if stops.chance(stop_rate) { fail Stop {} }
      }) catch Stop(_) {}
    }
  }

  log
}

fn describe(event: Event) -> Text {
  what = match event.what {
    :sent(bytes) => "sent {codec.hex(bytes)}"
    :received(message) => "received {codec.hex(message.payload)}"
    :got_token(rotation) => "got the token after {rotation else 0}"
    :became(standing) => "became {standing.name}"
    :got_list(list) => "got {codec.hex(list.bytes)} from {list.from}"
    :list_ended(outcome) => "was told {outcome.name}"
  }

  "{event.time}: {event.station} {what}"
}

test "a run that's stopped and resumed at any events is the same run" (seed: u32) {
  expect morning(seed, each(0.1, 1.0)) == morning(seed, 0.0)
}
