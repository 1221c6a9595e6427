// Lists between machines whose hosts choose their own rooms and start numbers, or leave partway.

import ../tokenbus { Address, ListRoom, Outcome, Station }
import ./factory { Factory, station_at, the_six, usual_machine, usual_settings }
import ./list_helpers { cutting_list, patience }

// The six, with the lists that each has got and the outcomes that each has been told, in order.
type Hosts {
  bus: Factory,
  got: List<(Address, List<u8>)> = [],
  told: List<(Address, Outcome)> = [],
}

fn Hosts.new() -> Hosts { Hosts { bus: the_six(list_room: 20_000) } }

fn Hosts.run_until(edit self, time: Int) {
  @bus.run(time - @bus.now, event => match event.what {
    :got_list(list) => @got.push((event.station, list.bytes))
    :list_ended(outcome) => @told.push((event.station, outcome))
    else => {}
  })
}

// The cable would give it equal rooms, and a start number of the cable's choosing.
fn Hosts.restart(edit self, address: Address, take room: ListRoom) {
  (machine, now) = (usual_machine(address), @bus.now)
  expect @bus.switch_off(address)
  @bus.switch_on(machine)
  edit station = station_at(edit @bus, address)
  station = Station(usual_settings, address, machine.reservation, now, room)
}

fn Hosts.hand_over(
  edit self,
  from: Address,
  to: Address,
  list: [u8],
  own_patience: Int = patience,
) {
  now = @bus.now
  station_at(edit @bus, from).send_list(now, to, list, own_patience)
}

test "a machine's room for sending and its room for receiving are separate" {
  var hosts = Hosts()
  hosts.restart(1, ListRoom(sending: 1000, receiving: 10, start_number: 100))
  hosts.restart(10, ListRoom(sending: 20, receiving: 1000, start_number: 101))
  hosts.run_until(200_000)
  expect hosts.hand_over(1, 10, cutting_list(1, 1001)) fails :over_room
  expect hosts.hand_over(10, 1, cutting_list(1, 21)) fails :over_room

  hosts.hand_over(1, 10, cutting_list(1, 1000))
  hosts.run_until(210_000)
  hosts.hand_over(10, 1, cutting_list(2, 11))
  hosts.run_until(220_000)
  hosts.hand_over(10, 1, cutting_list(3, 10))
  hosts.run_until(230_000)
  expect hosts.told == [(1, :delivered), (10, :too_large), (10, :delivered)]
  expect hosts.got == [(10, cutting_list(1, 1000)), (1, cutting_list(3, 10))]
}

test "start numbers that differ only in a high bit keep two lists apart" {
  var hosts = Hosts()
  hosts.restart(1, ListRoom(20_000, 20_000, start_number: 1))
  hosts.run_until(200_000)
  hosts.hand_over(1, 10, cutting_list(1), 1_000_000)
  hosts.run_until(206_000)
  hosts.restart(1, ListRoom(20_000, 20_000, start_number: each(u32(65_537), 2_147_483_649)))
  hosts.hand_over(1, 10, cutting_list(2), 1_000_000)
  hosts.run_until(306_000)
  expect hosts.got == [(10, cutting_list(2))] and hosts.told == [(1, :delivered)]
}

test "a machine that leaves partway through a list gets it, but only confirms it if it rejoins" {
  var hosts = Hosts()
  hosts.hand_over(1, 10, cutting_list(1))
  hosts.run_until(105_000)
  station_at(edit hosts.bus, 10).leave()
  hosts.run_until(130_000)
  expect hosts.got == [(10, cutting_list(1))]

  rejoins = each(false, true)
  hosts.run_until(if rejoins { 150_000 } else { 205_000 })
  expect hosts.told == []
  if rejoins { station_at(edit hosts.bus, 10).rejoin() }
  hosts.run_until(if rejoins { 170_000 } else { 210_000 })
  expect hosts.told == [(1, if rejoins { :delivered } else { :unconfirmed })]

  // With its room free again, it could get the list a second time.
  station_at(edit hosts.bus, 10).release_list()
  hosts.run_until(300_000)
  expect hosts.got.size == 1
}
