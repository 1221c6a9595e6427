const test_settings = Settings { target: 1000, slot: 4, max_payload: 100 }

type SmallBus = Bus<64, 256>

test "a machine that the cable can't take is refused" {
  var bus = SmallBus(test_settings, 3)
  bus.switch_on(Machine { address: 1, reservation: 50, place: 3, lateness: 1 })
  expect bus.switch_on(Machine { address: 1, reservation: 50 }) fails BadMachine.address_in_use
  expect bus.switch_on(Machine {
    address: 2,
    reservation: 50,
    place: 4,
  }) fails BadMachine.off_the_cable

  expect bus.switch_on(Machine {
    address: 2,
    reservation: 50,
    lateness: 2,
  }) fails BadMachine.too_slow_for_slot

  expect bus.switch_on(Machine {
    address: 2,
    reservation: 1000,
  }) fails tokenbus.ReservationTooLarge {}
}

test "the first moments of a circle, worked by hand" {
  var bus = SmallBus(test_settings, 3), log = List<Text>()
  bus.switch_on(Machine { address: 0, reservation: 50 })
  bus.switch_on(Machine { address: 1, reservation: 50, place: 3, lateness: 1 })
  if edit bus.station(1) is some(station) { station.send(:urgent, 0, "stop") }

  var start: Int? = none
  bus.run(10_000, event => {
    start = start else event.time
    what = match event.what {
      :sent(bytes) => "sent {bytes.size}"
      :received(message) => "received {message.payload.utf8_lossy()}"
      :got_token(rotation) => "got the token after {rotation else 0}"
      :became(standing) => "became {standing.name}"
    }

    log.push("{event.time - (start else 0)}: {event.station} {what}")
  })

  expect log[..14] == [
    "0: 0 sent 12",
    "15: 1 became invited",
    "17: 1 sent 7",
    "29: 0 became member",
    "29: 0 sent 15",
    "47: 1 got the token after 0",
    "47: 1 became member",
    "49: 1 sent 11",
    "62: 1 sent 15",
    "63: 0 received stop",
    "80: 0 got the token after 0",
    "81: 0 sent 15",
    "99: 1 got the token after 52",
    "101: 1 sent 12",
  ]
}

test "answers that collide are sorted out, and everyone joins" {
  var bus = SmallBus(test_settings, 3)
  for address in [Address(200), 7, 8, 254, 0] {
    bus.switch_on(Machine { address, reservation: 50 })
  }

  bus.run(10_000, _ => {})
  expect bus.members() == [0, 7, 8, 200, 254]
}
