// A circle has a fault while machines that match each other wait beside it, as `mismatched`.

import ../simulation { Bus, Machine }
import ../tokenbus { Address, Settings }

type Factory = Bus<512, 4096>

// Machines 1 and 2 have been beside the circle for 100,000.
fn circle_and_pair(slot: Int, circle: [Address], wrong_slot: Int) -> Factory {
  right = Settings { target: 2500, slot }
  var bus = Factory(right, 3)
  for address in circle {
    bus.switch_on(Machine { address, reservation: 100, place: 3 })
  }

  bus.run(100_000, _ => {})

  settings = Settings { ..right, slot: wrong_slot }
  for address in [Address(1), 2] {
    bus.switch_on(Machine { address, reservation: 100, settings })
  }

  bus.run(100_000, event => expect event.what is not :became(:member))
  expect bus.members() == circle
  expect [Address(1), 2].all(address => bus.station(address)?.standing() == :mismatched)
  bus
}

// Nobody else may become a member meanwhile.
fn expect_circle_back(edit bus: Factory, circle: [Address], duration: Int, target: Int = 2500) {
  bus.run(duration, event => if event.what is :became(:member) { expect circle.has(event.station) })
  expect bus.members() == circle
  for address in circle {
    expect bus.station(address)?.last_turn() is some(turn) and bus.now - turn <= 2 * target
  }
}

test "two machines with a shorter slot don't take over when the token is lost" {
  (slot, circle, wrong_slot) = each((4, [Address(210), 211, 212], 3), (50, [30, 31, 32], 4))
  var bus = circle_and_pair(slot, circle, wrong_slot)
  bus.jam(0, 20)
  expect_circle_back(edit bus, circle, 300_000 - bus.now)
}

test "two machines with a shorter slot found their own circle once the other has gone" {
  circle = [Address(210), 211, 212]
  var bus = circle_and_pair(4, circle, 3)
  for address in circle { expect bus.switch_off(address) }
  bus.run(100_000, _ => {})
  expect bus.members() == [1, 2]
}
