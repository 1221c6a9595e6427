// Correctly set machines on a cable that has no circle and no faults. They all have to get in.

import ../simulation { Bus, Machine }
import ../tokenbus { Address, Settings }

type Factory = Bus<512, 4096>

fn expect_all_in(edit bus: Factory, addresses: [Address], until: Int) {
  while bus.members() != addresses and bus.now < until {
    bus.run(min(5000, until - bus.now), _ => {})
  }

  expect bus.members() == addresses
}

// Machines 2 and 3 have been on at the far end since time 0, when 1 and 4 start at the near end.
fn two_at_each_end(length: Int, start: Int) -> Factory {
  var bus = Factory(Settings { target: 2500, slot: length }, length)
  for address in [Address(2), 3] {
    bus.switch_on(Machine { address, reservation: 100, place: length })
  }

  bus.run(start, _ => {})
  for address in [Address(1), 4] { bus.switch_on(Machine { address, reservation: 100 }) }
  bus
}

test "four machines on a long cable that are switched on 100 apart form a circle" {
  var bus = two_at_each_end(50, 100)
  bus.run(500_000 - bus.now, _ => {})
  expect bus.members() == [1, 2, 3, 4]
}

test "four machines on a long cable form a circle, however far apart they're switched on" {
  var bus = two_at_each_end(each(50, 100), each(0..=400))
  expect_all_in(edit bus, [1, 2, 3, 4], until: 500_000)
}
