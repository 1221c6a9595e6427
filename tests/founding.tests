// Correctly set machines on a cable that has no circle and no faults. All that fit have to get in.

import random
import ../simulation { Machine }
import ../tokenbus { Address, Settings }
import ./factory { Factory, empty_factory, run_until, station_at, usual_machine }

fn expect_all_in(edit bus: Factory, addresses: [Address], until: Int) {
  while bus.members() != addresses and bus.now < until {
    bus.run(min(5000, until - bus.now), _ => {})
  }

  expect bus.members() == addresses
}

// Machines 2 and 3 have been on at the far end since time 0, when 1 and 4 start at the near end.
fn two_at_each_end(length: Int, start: Int) -> Factory {
  var bus = Factory(Settings { target: 2500, slot: length }, length)
  for address in [Address(2), 3] {
    bus.switch_on(Machine { address, reservation: 100, place: length })
  }

  bus.run(start, _ => {})
  for address in [Address(1), 4] { bus.switch_on(Machine { address, reservation: 100 }) }
  bus
}

test "four machines on a long cable that are switched on 100 apart form a circle" {
  var bus = two_at_each_end(50, 100)
  run_until(edit bus, 500_000)
  expect bus.members() == [1, 2, 3, 4]
}

test "four machines on a long cable form a circle, however far apart they're switched on" {
  var bus = two_at_each_end(each(50, 100), each(0..=400))
  expect_all_in(edit bus, [1, 2, 3, 4], until: 500_000)
}

test "when a member's only partner leaves, two that were refused may found the next circle" {
  var bus = empty_factory()
  for pair in [[Address(10), 11], [Address(1), 2]] {
    for address in pair { bus.switch_on(usual_machine(address, reservation: 1000)) }
    bus.run(100_000, _ => {})
  }

  expect station_at(bus, 1).standing() is :refused and station_at(bus, 2).standing() is :refused
  station_at(edit bus, 11).leave()
  run_until(edit bus, 300_000)
  expect bus.members() == [1, 2]
  expect station_at(bus, 10).standing() is :refused and station_at(bus, 11).standing() is :left
}

// Machines that are yet to be switched on, and the cable that they're for.
type Site { bus: Factory, settings: Settings, machines: List<Machine> }

// The ends of the cable and evenly spaced addresses are likely, since those make for ties.
fn Site.random(edit rng: random.Rng) -> Site {
  slot = rng.between(1, 300)
  (settings, length) = (Settings { target: 2500 + 12 * slot, slot }, slot - rng.below(slot) / 4)
  (first, spacing) = (rng.below(255), rng.between(1, 36))
  machines = List.filled_by(rng.between(2, 7), index => Machine {
    address: u8((first + index * spacing) % 255),
    reservation: 100,
    place: if rng.chance(0.8) { length * rng.below(2) } else { rng.between(0, length) },
    lateness: rng.between(0, slot - length),
  })

  Site { bus: Factory(settings, length), settings, machines }
}

fn Site.addresses(self) -> List<Address> { @machines.map(machine => machine.address).sorted() }

// How much longer each address waits on a silent cable than the one before.
fn Site.step(self) -> Int { 2 * (@settings.slot + 1) }

fn Site.expect_circle(edit self) {
  (addresses, until) = (@addresses(), @bus.now + 3000 * @step() + 20 * @settings.target)
  expect_all_in(edit @bus, addresses, until)
}

test "any machines form a circle, even if they're timed to speak at once" (seed: u32) {
  var rng = random.new(seed), site = Site.random(edit rng)

  // NOTES.md gives the time of a first invitation. Each machine's is due at about the same moment,
  // or else some time after.
  starts = site.machines.map(machine => {
    delay = rng.below(if rng.chance(0.5) { site.settings.slot } else { 256 * site.step() })
    (site.step() * (255 - machine.address) + delay, machine)
  })

  for (start, machine) in starts.sorted_by(((start, _)) => start) {
    run_until(edit site.bus, start)
    site.bus.switch_on(machine)
  }

  site.expect_circle()
}

test "any machines form a circle when they rejoin a silent cable together" (seed: u32) {
  var rng = random.new(seed), site = Site.random(edit rng)
  for machine in site.machines { site.bus.switch_on(machine) }
  step = site.step()
  site.bus.run(rng.below(600 * step), _ => {})
  for address in site.addresses() { station_at(edit site.bus, address).leave() }

  site.bus.run(1000 * step, _ => {})
  for address in site.addresses() {
    edit station = station_at(edit site.bus, address)
    expect station.standing() is :left
    station.rejoin()
    if rng.chance(0.3) {
      site.bus.run(rng.below(2 * step), _ => {})
    }
  }

  site.expect_circle()
}
