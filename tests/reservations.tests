// Machines among the six change their reservations. These need larger queues than a Trial has.

import ../tokenbus { Outcome, Standing }
import ./factory { Factory, run_until, six_addresses, station_at, the_six, usual_machine }
import ./list_helpers { cutting_list, patience }

type Shop {
  bus: Factory,
  // What has happened since it settled.
  turns_of_10: List<Int> = [],  // How many urgent messages each carried.
  got_by_30: List<List<u8>> = [],
  lists_got_by_10: List<List<u8>> = [],
  outcomes: List<Outcome> = [],
  standings: List<(u8, Standing)> = [],
}

fn Shop.new() -> Shop {
  var bus = the_six(list_room: 20_000)

  // The token has just reached machine 1, so it's between the others' turns.
  while bus.station(1)?.last_turn() != bus.now - 1 {
    bus.run(1, _ => {})
  }

  Shop { bus }
}

fn Shop.run(edit self, duration: Int) {
  @bus.run(duration, event => match (event.station, event.what) {
    (10, :got_token(_)) => @turns_of_10.push(0)
    (10, :sent(frame)) => if frame[0] == 1 { @turns_of_10[@turns_of_10.size - 1] += 1 }
    (10, :got_list(list)) => @lists_got_by_10.push(list.bytes)
    (30, :received(message)) => @got_by_30.push(message.payload)
    (_, :list_ended(outcome)) => @outcomes.push(outcome)
    (address, :became(standing)) => @standings.push((address, standing))
    else => {}
  })
}

// What it has asked for, and what's in force.
fn Shop.readings(self, address: u8) -> (Int, Int) {
  (station_at(@bus, address).asked_reservation(), station_at(@bus, address).reservation())
}

// Runs until machine 10 has finished this many more turns, and returns what each carried.
fn Shop.take_turns(edit self, count: Int) -> List<Int> {
  before = @turns_of_10.size
  while @turns_of_10.size < before + count { @run(1) }
  while (station_at(@bus, 11).last_turn() else 0) < (station_at(@bus, 10).last_turn() else 0) {
    @run(1)
  }

  copy @turns_of_10[before..]
}

fn Shop.change(edit self, reservation: Int) {
  station_at(edit @bus, 10).ask_for_reservation(reservation)
  _ = @take_turns(3)
  expect @readings(10) == (reservation, reservation)
}

fn Shop.queue_signals(edit self, count: Int) {
  for index in 0..count { station_at(edit @bus, 10).send(:urgent, 30, [u8(index); 8]) }
}

test "a larger reservation is in force by the third turn, and nobody's standing changes" {
  var shop = Shop()
  station_at(edit shop.bus, 10).ask_for_reservation(300)
  expect shop.readings(10) == (300, 100)
  _ = shop.take_turns(3)
  expect shop.readings(10) == (300, 300)

  shop.queue_signals(20)
  expect shop.take_turns(3) == [15, 5, 0]
  expect shop.got_by_30.size == 20 and shop.standings == []
}

test "a smaller reservation limits each turn, and each urgent message" {
  var shop = Shop()
  shop.change(40)
  shop.queue_signals(5)
  expect shop.take_turns(3) == [2, 2, 1]
  expect station_at(edit shop.bus, 10).send(:urgent, 30, [0; 28]) succeeds
  expect station_at(edit shop.bus, 10).send(:urgent, 30, [0; 29]) fails :over_reservation
}

test "with a reservation of 0, only bulk messages go" {
  var shop = Shop()
  shop.change(0)
  expect station_at(edit shop.bus, 10).send(:urgent, 30, "") fails :over_reservation
  station_at(edit shop.bus, 10).send(:bulk, 30, "sash")
  shop.run(10_000)
  expect shop.got_by_30 == [copy "sash".bytes]
}

test "a message that was over the reservation goes once that has grown" {
  var shop = Shop()
  message = cutting_list(1, 200)
  expect station_at(edit shop.bus, 10).send(:urgent, 30, message) fails :over_reservation
  shop.change(212)
  station_at(edit shop.bus, 10).send(:urgent, 30, message)
  expect shop.take_turns(1) == [1] and shop.got_by_30 == [message]
}

test "a request doesn't change the turn that's under way" {
  var shop = Shop()
  shop.queue_signals(10)
  while shop.turns_of_10 != [1] { shop.run(1) }
  station_at(edit shop.bus, 10).ask_for_reservation(300)
  _ = shop.take_turns(0)
  expect shop.readings(10) == (300, 100)
  _ = shop.take_turns(1)
  expect shop.turns_of_10 == [5, 5]
}

test "only the last request counts, and one for what's in force cancels" {
  var shop = Shop()
  last = each(60, 100)
  station_at(edit shop.bus, 10).ask_for_reservation(300)
  station_at(edit shop.bus, 10).ask_for_reservation(last)
  while shop.turns_of_10.size < 3 {
    expect shop.readings(10) == (last, 100) or shop.readings(10) == (last, last)
    shop.run(1)
  }

  expect shop.readings(10) == (last, last)
  _ = shop.take_turns(0)
  shop.queue_signals(5)
  expect shop.take_turns(2) == if last == 60 { [3, 2] } else { [5, 0] }
}

test "a list and bulk messages that are under way outlast a change at both ends" {
  var shop = Shop()
  (list, messages) = (cutting_list(0), List.filled_by(20, seed => cutting_list(seed + 1, 256)))
  now = shop.bus.now
  station_at(edit shop.bus, 1).send_list(now, 10, list, patience)
  for message in messages { station_at(edit shop.bus, 10).send(:bulk, 30, message) }
  shop.run(2000)
  for address in [u8(1), 10] { station_at(edit shop.bus, address).ask_for_reservation(200) }
  shop.run(200_000)

  expect shop.lists_got_by_10 == [list] and shop.outcomes == [:delivered]
  expect shop.got_by_30 == messages and shop.standings == []
  expect shop.readings(1) == (200, 200) and shop.readings(10) == (200, 200)
}

test "a refused machine gets in when it asks for less, or when the others do" {
  var shop = Shop()
  shop.bus.switch_on(usual_machine(40, reservation: 1600))
  shop.run(100_000)
  expect station_at(shop.bus, 40).standing() is :refused

  if each(true, false) {
    station_at(edit shop.bus, 40).ask_for_reservation(1400)
    expect shop.readings(40) == (1400, 1400)
  } else {
    for address in [u8(10), 11] { station_at(edit shop.bus, address).ask_for_reservation(20) }
  }

  shop.run(100_000)
  expect shop.bus.members() == six_addresses + [40]
}

test "a machine that has left changes at once, and rejoins with that" {
  var shop = Shop()
  station_at(edit shop.bus, 10).leave()
  while station_at(shop.bus, 10).standing() is not :left { shop.run(1) }
  station_at(edit shop.bus, 10).ask_for_reservation(300)
  expect shop.readings(10) == (300, 300) and station_at(shop.bus, 10).standing() is :left

  shop.queue_signals(20)
  station_at(edit shop.bus, 10).rejoin()
  expect shop.take_turns(2) == [15, 5]
}

// Requests that have to wait. The six shares leave room for 1,512 more.

test "a member that asks for more than there's room for keeps its place, until another makes room" {
  var shop = Shop()
  station_at(edit shop.bus, 10).ask_for_reservation(1613)
  shop.run(100_000)
  shop.queue_signals(6)
  _ = shop.take_turns(0)
  expect shop.readings(10) == (1613, 100) and shop.standings == []

  if each(true, false) {
    station_at(edit shop.bus, 1).ask_for_reservation(99)
  } else {
    station_at(edit shop.bus, 1).leave()
  }

  shop.run(10_000)
  expect shop.readings(10) == (1613, 1613) and shop.got_by_30.size == 6
}

test "a member that's waiting for more than there's room for comes back after a cut" {
  var shop = Shop()
  station_at(edit shop.bus, 1).ask_for_reservation(1613)
  now = shop.bus.now
  station_at(edit shop.bus, 1).send_list(now, 10, cutting_list(0), patience)
  shop.run(2000)
  shop.bus.cut(0)
  shop.run(20_000)
  expect not shop.bus.members().has(1)

  shop.bus.mend()
  shop.run(100_000)
  expect shop.bus.members() == six_addresses and shop.readings(1) == (1613, 100)
  expect shop.outcomes == [:delivered]
}

test "a refused machine gets in when it asks for less than its queued message costs" {
  var shop = Shop()
  shop.bus.switch_on(usual_machine(40, reservation: 1600))
  station_at(edit shop.bus, 40).send(:urgent, 30, cutting_list(1, 200))
  shop.run(100_000)
  station_at(edit shop.bus, 40).ask_for_reservation(100)
  expect shop.readings(40) == (100, 212)

  shop.run(100_000)
  expect shop.readings(40) == (100, 100) and shop.got_by_30 == [cutting_list(1, 200)]
}

test "a machine that asks for less and leaves keeps no time for a message that has gone" {
  var shop = Shop()
  shop.change(212)
  (long, short) = (cutting_list(1, 200), cutting_list(2, 30))
  for message in [long, short] { station_at(edit shop.bus, 10).send(:urgent, 30, message) }
  station_at(edit shop.bus, 10).ask_for_reservation(40)
  station_at(edit shop.bus, 10).leave()
  while station_at(shop.bus, 10).standing() is not :left { shop.run(1) }
  shop.run(100)
  expect shop.got_by_30 == [long] and shop.readings(10) == (40, 42)

  // That leaves 112 free.
  shop.bus.switch_on(usual_machine(40, reservation: 1500))
  shop.run(100_000)
  expect station_at(shop.bus, 40).standing() is :member

  station_at(edit shop.bus, 10).rejoin()
  shop.run(100_000)
  expect shop.bus.members() == six_addresses + [40]
  expect shop.got_by_30 == [long, short] and shop.readings(10) == (40, 40)
}

test "a request that's waiting takes the time of a machine that restarts, until it's given back" {
  var bus = the_six(list_room: 20_000)
  station_at(edit bus, 10).ask_for_reservation(1700)
  run_until(edit bus, 105_000)
  expect station_at(bus, 10).reservation() == 100

  expect bus.switch_off(20)
  run_until(edit bus, 107_000)
  bus.switch_on(usual_machine(20, list_room: 20_000))
  run_until(edit bus, 207_000)
  expect station_at(bus, 10).reservation() == 1700 and station_at(bus, 20).standing() is :refused

  station_at(edit bus, 10).ask_for_reservation(100)
  run_until(edit bus, 307_000)
  expect bus.members() == six_addresses
}

test "an outsider that has asked for less stays refused until there's room for its queued message" {
  var shop = Shop { bus: the_six(list_room: 20_000) }

  // That leaves 92 free.
  shop.bus.switch_on(usual_machine(40, reservation: 1400))
  shop.run(100_000)
  shop.bus.switch_on(usual_machine(50, reservation: 212))
  station_at(edit shop.bus, 50).send(:urgent, 30, cutting_list(1, 200))
  station_at(edit shop.bus, 50).ask_for_reservation(40)
  shop.run(100_000)
  expect station_at(shop.bus, 50).standing() is :refused and shop.readings(50) == (40, 212)

  station_at(edit shop.bus, 40).leave()
  shop.run(100_000)
  expect station_at(shop.bus, 50).standing() is :member and shop.readings(50) == (40, 40)
  expect shop.got_by_30 == [cutting_list(1, 200)]
}
