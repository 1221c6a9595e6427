// The factory that the owner's cases for leaving and rejoining are set in.

import ../simulation { Bus, Machine }
import ../tokenbus { Address, Settings, Station }
import ./list_factory { addresses }

pub type Factory = Bus<512, 4096>

// They've run for 100,000.
pub fn the_six() -> Factory {
  var bus = Factory(Settings { target: 2500, slot: 4, max_payload: 256, invite_every: 4 }, 3)
  for address in addresses {
    bus.switch_on(Machine { address, reservation: 100, place: if address == 1 { 0 } else { 3 } })
  }

  bus.run(100_000, _ => {})
  expect bus.members() == addresses
  bus
}

pub fn station_at(bus: Factory, address: Address) -> edit Station<512, 4096> {
  bus.station(address) else panic("it's switched on")
}
