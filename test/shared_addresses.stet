// Puts as many pairs with a shared address as the simulated cable can hold before one newcomer.

import ../simulation { Bus, Machine }
import ../tokenbus { Settings, Station }

const settings = Settings { target: 2500 }
const reservation = 40

fn main() -> u8 {
  var bus = Bus<64, 4096>(settings, 3)
  for address in [u8(0), 1] { bus.switch_on(Machine { address, reservation }) }
  bus.run(50_000, _ => {})

  // The cable refuses an address that's in use, so each odd machine's station is replaced
  // afterward.
  for label in 2..=254 {
    bus.switch_on(Machine { address: u8(label), reservation, place: label % 4 })
    twin = Station<64, 4096>(settings, u8(label - label % 2), reservation, bus.now)
    edit station = bus.station(u8(label)) else panic("it was just switched on")
    station = twin
  }

  var longest_rotation = 0
  bus.run(100_000, event => if event.what is :got_token(rotation) {
    longest_rotation = max(longest_rotation, rotation else 0)
  })

  Console.print("{bus.members().size} members, and a longest rotation of {longest_rotation}")
  if bus.members() == [0, 1, 254] and longest_rotation <= 2 * settings.target { 0 } else { 1 }
}
