// Correctly set machines on a cable that has no circle and no faults. They all have to get in.

import random
import ../simulation { Bus, Machine }
import ../tokenbus { Address, Settings }

type Factory = Bus<512, 4096>

fn expect_all_in(edit bus: Factory, addresses: [Address], until: Int) {
  while bus.members() != addresses and bus.now < until {
    bus.run(min(5000, until - bus.now), _ => {})
  }

  expect bus.members() == addresses
}

// Machines 2 and 3 have been on at the far end since time 0, when 1 and 4 start at the near end.
fn two_at_each_end(length: Int, start: Int) -> Factory {
  var bus = Factory(Settings { target: 2500, slot: length }, length)
  for address in [Address(2), 3] {
    bus.switch_on(Machine { address, reservation: 100, place: length })
  }

  bus.run(start, _ => {})
  for address in [Address(1), 4] { bus.switch_on(Machine { address, reservation: 100 }) }
  bus
}

test "four machines on a long cable that are switched on 100 apart form a circle" {
  var bus = two_at_each_end(50, 100)
  bus.run(500_000 - bus.now, _ => {})
  expect bus.members() == [1, 2, 3, 4]
}

test "four machines on a long cable form a circle, however far apart they're switched on" {
  var bus = two_at_each_end(each(50, 100), each(0..=400))
  expect_all_in(edit bus, [1, 2, 3, 4], until: 500_000)
}

// The ends of the cable and evenly spaced addresses are likely, since those make for ties.
fn random_machines(edit rng: random.Rng, settings: Settings, length: Int) -> List<Machine> {
  (first, spacing) = (rng.below(255), rng.between(1, 36))
  List.filled_by(rng.between(2, 7), index => Machine {
    address: u8((first + index * spacing) % 255),
    reservation: 100,
    place: if rng.chance(0.8) { length * rng.below(2) } else { rng.between(0, length) },
    lateness: rng.between(0, settings.slot - length),
  })
}

test "any machines form a circle, even if they're timed to speak at once" (seed: u32) {
  var rng = random.new(seed)
  slot = rng.between(1, 300)
  (settings, length) = (Settings { target: 2500 + 12 * slot, slot }, slot - rng.below(slot) / 4)
  machines = random_machines(edit rng, settings, length)
  addresses = machines.map(machine => machine.address).sorted()

  // README.md gives the time of a first invitation. Each machine's is due at about the same moment,
  // or else some time after.
  step = 2 * (slot + 1)
  starts = machines.map(machine => {
    delay = if rng.chance(0.5) { rng.below(slot) } else { rng.below(256 * step) }
    (step * (255 - machine.address) + delay, machine)
  })

  var bus = Factory(settings, length)
  for (start, machine) in starts.sorted_by(((start, _)) => start) {
    bus.run(start - bus.now, _ => {})
    bus.switch_on(machine)
  }

  expect_all_in(edit bus, addresses, until: bus.now + 3000 * step + 20 * settings.target)
}

test "any machines form a circle when they rejoin a silent cable together" (seed: u32) {
  var rng = random.new(seed)
  slot = rng.between(1, 300)
  (settings, length) = (Settings { target: 2500 + 12 * slot, slot }, slot - rng.below(slot) / 4)
  machines = random_machines(edit rng, settings, length)
  addresses = machines.map(machine => machine.address).sorted()

  var bus = Factory(settings, length)
  for machine in machines { bus.switch_on(machine) }
  step = 2 * (slot + 1)
  bus.run(rng.below(600 * step), _ => {})
  for address in addresses {
    if edit bus.station(address) is some(station) { station.leave() }
  }

  bus.run(1000 * step, _ => {})
  for address in addresses {
    edit station = bus.station(address) else panic("it's switched on")
    expect station.standing() is :left
    station.rejoin()
    if rng.chance(0.3) {
      bus.run(rng.below(2 * step), _ => {})
    }
  }

  expect_all_in(edit bus, addresses, until: bus.now + 3000 * step + 20 * settings.target)
}
