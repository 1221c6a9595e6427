// Sends long lists: on the most crowded cable, where 254 machines wait for one receiver, at the
// least payload, and at a size of 100 MB.

import ../simulation { Bus, Machine }
import ../tokenbus { Settings, least_list_payload }

const million = 1_000_000
const endless = 4_000_000_000

data ListArrived { at: u8 }

fn list_from(address: u8, size: Size) -> List<u8> {
  List.filled_by(size, i => u8((i + address) % 251))
}

// Each machine but 0 sends a list to 0, and 0 sends one to 1. Returns whether all were delivered.
fn are_delivered(settings: Settings, machines: Int, size: Size) -> Bool {
  var bus = Bus<64, 64>(settings, 3)
  for index in 0..machines {
    address = u8(index)
    bus.switch_on(Machine { address, reservation: 0, place: index % 4, list_room: size })
    edit station = bus.station(address) else panic("it was just switched on")
    station.send_list(0, if address == 0 { 1 } else { 0 }, list_from(address, size), endless)
  }

  var exact = 0, delivered = 0, ended = 0, longest_rotation = 0
  while ended < machines {
    bus.run(settings.target, event => match event.what {
      :got_list(list) => {
        if list.bytes == list_from(list.from, size) { exact += 1 }
        fail ListArrived { at: event.station }
      }
      :list_ended(outcome) => {
        ended += 1
        if outcome is :delivered { delivered += 1 }
      }
      :got_token(rotation) => longest_rotation = max(longest_rotation, rotation else 0)
      :sent(_) | :received(_) | :became(_) => {}
    }) catch ListArrived(arrived) {
      if edit bus.station(arrived.at) is some(station) { station.release_list() }
    }
  }

  Console.print("{machines} lists of {size}: {exact} exact, {delivered} delivered by {bus.now}")
  exact == machines and delivered == machines and longest_rotation <= 2 * settings.target
}

fn main() -> u8 {
  results = [
    are_delivered(Settings { target: 100_000, max_payload: 65_535 }, 255, million / 5),
    are_delivered(Settings { target: 2500, max_payload: least_list_payload }, 2, million),
    are_delivered(Settings { target: 200_000, max_payload: 65_535 }, 2, 100 * million),
  ]

  if results.all(is_right => is_right) { 0 } else { 1 }
}
