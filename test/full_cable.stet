// Floods the largest cable that the settings allow: all 255 addresses, switched on together, with
// the longest payload, and reservations that fill the target rotation to the last byte time.
// Halfway through, half of the machines give their reservations to the others.

import ../simulation { Bus, Machine }
import ../tokenbus { Settings }

const stations = 255
const longest_payload = 65_535
const reservation = 200

// Each station adds a token pass of 20 to its reservation, and the longest frame costs 12 more than
// its payload.
const target = stations * (reservation + 20) + longest_payload + 12

// The last address has no partner.
fn later_reservation(index: Int) -> Int {
  if index == stations - 1 { reservation } else if index % 2 == 0 { 2 * reservation } else { 0 }
}

fn main() -> u8 {
  var bus = Bus<512, 65_538>(Settings { target, max_payload: longest_payload }, 3)
  for index in 0..stations {
    bus.switch_on(Machine { address: u8(index), reservation, place: index % 4, lateness: 1 })
  }

  bus.run(10 * target, _ => {})
  members = bus.members().size

  payload = List.filled_by(longest_payload, i => u8(i % 251))
  var longest_rotation = 0, bulk_senders = Set<u8>(), wrong_payloads = 0

  // The spare time moves on by a station in each rotation, which may take twice the target.
  for round in 0..2 * (stations + 1) {
    for index in 0..stations {
      edit station = bus.station(u8(index)) else panic("it was switched on")
      to = u8((index + 100) % stations)
      if round == stations { station.ask_for_reservation(later_reservation(index)) }
      limit = min(station.reservation(), station.asked_reservation())
      if limit > 0 {
        station.send(:urgent, to, payload[..limit - 12]) catch :queue_full {}
      }

      station.send(:bulk, to, payload) catch :queue_full {}
    }

    bus.run(target, event => match event.what {
      :got_token(rotation) => longest_rotation = max(longest_rotation, rotation else 0)
      :received(message) => if message.priority is :bulk {
        bulk_senders.add(message.from)
        if message.payload != payload { wrong_payloads += 1 }
      }
      :sent(_) | :became(_) | :got_list(_) | :list_ended(_) => {}
    })
  }

  var changed = 0
  for index in 0..stations {
    station = bus.station(u8(index)) else panic("it was switched on")
    if station.standing() is :member and station.reservation() == later_reservation(index) {
      changed += 1
    }
  }

  Console.print("{changed} members ended with the reservation that they asked for")
  Console.print(
    "{members} members, of which {bulk_senders.size} sent bulk ({wrong_payloads} wrong)"
  )
  Console.print("longest rotation {longest_rotation}, with a target of {target}")
  is_right = members == stations and bulk_senders.size == stations and wrong_payloads == 0
  if is_right and changed == stations and longest_rotation <= 2 * target { 0 } else { 1 }
}
