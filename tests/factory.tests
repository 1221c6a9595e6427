// The simulated factory that most tests are set in, and the six machines that it usually has.

import ../simulation { Bus, Machine }
import ../tokenbus { Address, Settings, Span, Station }

pub type Factory = Bus<512, 8192>

pub const usual_settings = Settings { target: 2500, slot: 4, max_payload: 256, invite_every: 4 }
pub const usual_length = 3
pub const six_addresses: [u8] = [1, 10, 11, 20, 21, 30]

pub fn empty_factory(settings: Settings = usual_settings) -> Factory {
  Factory(settings, usual_length)
}

// Machine 1 stands at one end of the cable, and the others at the other.
pub fn usual_machine(
  address: Address,
  reservation: Span = 100,
  list_room: Size? = none,
) -> Machine {
  Machine { address, reservation, place: if address == 1 { 0 } else { usual_length }, list_room }
}

// They've run for 100,000, with nothing queued.
pub fn the_six(list_room: Size? = none) -> Factory {
  var bus = empty_factory()
  for address in six_addresses { bus.switch_on(usual_machine(address, list_room: list_room)) }
  run_until(edit bus, 100_000)
  expect bus.members() == six_addresses
  bus
}

pub fn run_until(edit bus: Factory, time: Int) {
  bus.run(time - bus.now, _ => {})
}

pub fn station_at<u, b>(bus: Bus<u, b>, address: Address) -> edit Station<u, b> {
  bus.station(address) else panic("it's switched on")
}

// The cable refuses an address that's in use, so it knows this machine by `label` instead.
pub fn switch_on_twin<u, b>(edit bus: Bus<u, b>, machine: Machine, label: u8) {
  bus.switch_on(Machine { ..machine, address: label })
  now = bus.now
  edit station = station_at(edit bus, label)
  station = Station<u, b>(station.settings(), machine.address, machine.reservation, now)
}
