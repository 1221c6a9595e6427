// A circle has a fault while machines that match each other wait beside it, as `mismatched`.

import random
import ../simulation { Machine }
import ../tokenbus { Address, Settings }
import ./factory { Factory, empty_factory, run_until, station_at, usual_machine, usual_settings }

// Machines 1 and 2 have been beside the circle for 100,000.
fn circle_and_pair(slot: Int, circle: [Address], wrong_slot: Int) -> Factory {
  right = Settings { target: 2500, slot }
  var bus = empty_factory(right)
  for address in circle { bus.switch_on(usual_machine(address)) }

  bus.run(100_000, _ => {})

  settings = Settings { ..right, slot: wrong_slot }
  for address in [Address(1), 2] {
    bus.switch_on(Machine { address, reservation: 100, settings })
  }

  bus.run(100_000, event => expect event.what is not :became(:member))
  expect bus.members() == circle
  expect [Address(1), 2].all(address => bus.station(address)?.standing() == :mismatched)
  bus
}

// Nobody else may become a member meanwhile.
fn expect_circle_back(edit bus: Factory, circle: [Address], duration: Int) {
  bus.run(duration, event => if event.what is :became(:member) { expect circle.has(event.station) })
  expect bus.members() == circle
  for address in circle {
    expect bus.station(address)?.last_turn() is some(turn) and bus.now - turn <= 5000
  }
}

test "two machines with a shorter slot don't take over when the token is lost" {
  (slot, circle, wrong_slot) = each((4, [Address(210), 211, 212], 3), (50, [30, 31, 32], 4))
  var bus = circle_and_pair(slot, circle, wrong_slot)
  bus.jam(0, 20)
  expect_circle_back(edit bus, circle, 300_000 - bus.now)
}

test "two machines with a shorter slot found their own circle once the other has gone" {
  circle = [Address(210), 211, 212]
  var bus = circle_and_pair(4, circle, 3)
  for address in circle { expect bus.switch_off(address) }
  bus.run(100_000, _ => {})
  expect bus.members() == [1, 2]
}

test "two machines wait at the pace of a slower circle that has gone, and then found their own" {
  var bus = empty_factory()
  settings = Settings { ..usual_settings, slot: 50 }
  for address in [Address(1), 2] {
    bus.switch_on(Machine { ..usual_machine(address), settings })
  }

  run_until(edit bus, 100_000)
  for address in [Address(10), 11] { bus.switch_on(usual_machine(address)) }
  run_until(edit bus, 200_000)
  expect [Address(10), 11].all(address => station_at(bus, address).standing() is :mismatched)

  for address in [Address(1), 2] { expect bus.switch_off(address) }
  var frames = 0
  bus.run(78_000, event => if event.what is :sent(_) { frames += 1 })
  expect frames == 0

  run_until(edit bus, 285_000)
  expect bus.members() == [10, 11]
}

// A random circle of three to five, and two or three machines beside it that match each other.
type Rivals {
  bus: Factory,
  rng: random.Rng,
  right: Settings,
  circle: List<Address> = [],
  others: List<Address> = [],
}

// It stops just as the last of the others has read `mismatched` beside a circle that has all in it.
fn Rivals.random(seed: Int) -> Rivals {
  var rng = random.new(seed)
  slot = rng.between(2, if rng.chance(0.5) { 8 } else { 100 })
  (right, length) = (Settings { target: 2500, slot }, rng.between(1, min(slot - 1, 60)))
  wrong = match rng.below(4) {
    0 => Settings { ..right, target: 2501 }
    1 => Settings { ..right, slot: length }
    else => Settings { ..right, slot: rng.between(length, slot - 1) }
  }

  var rivals = Rivals { bus: Factory(right, length), rng, right }
  for _ in 0..rivals.rng.between(3, 5) { rivals.circle.push(rivals.switch_on(right)) }
  rivals.circle.sort()
  while rivals.bus.members() != rivals.circle {
    rivals.bus.run(1000, _ => {})
  }

  for _ in 0..rivals.rng.between(2, 3) { rivals.others.push(rivals.switch_on(wrong)) }
  while rivals.others.any(address => rivals.bus.station(address)?.standing() != :mismatched) {
    rivals.bus.run(10, _ => {})
  }

  rivals
}

// High addresses are likely in the circle, and low ones outside it.
fn Rivals.switch_on(edit self, settings: Settings) -> Address {
  loop {
    from_end = @rng.below(if @rng.chance(0.7) { 8 } else { 255 })
    address = Address(if settings == @right { 254 - from_end } else { from_end })
    if @bus.station(address) is not none { continue }
    place = @rng.between(0, @bus.length())
    @bus.switch_on(Machine { address, reservation: 100, place, settings })
    return address
  }
}

fn Rivals.pass_time(edit self, most: Int) {
  @bus.run(@rng.below(most), _ => {})
}

fn Rivals.jam(edit self, longest: Int) {
  duration = @rng.between(1, longest)
  @bus.jam(@rng.between(0, @bus.length()), duration)
  @bus.run(duration, _ => {})
}

fn Rivals.switch_off_member(edit self) {
  expect @bus.switch_off(@circle.remove(@rng.below(@circle.size)))
}

// Time for every station to try to found a circle, and for several rounds of invitations.
fn Rivals.long_enough(self) -> Int { 2000 * @right.reply_time() + 16 * @right.target }

type Mishap = short_jam | long_jam | many_jams | death | death_and_jam | jam_and_stranger

test "any circle comes back while machines that match each other wait beside it" (
  seed: u32,
  mishap: Mishap,
) {
  var rivals = Rivals.random(seed)
  if rivals.rng.chance(0.5) { rivals.pass_time(20_000) }
  if rivals.rng.chance(0.2) {
    for address in rivals.others {
      edit station = station_at(edit rivals.bus, address)
      station.leave()
      station.rejoin()
    }
  }

  match mishap {
    :short_jam => rivals.jam(40)
    :long_jam => rivals.jam(rivals.long_enough())
    :many_jams => for _ in 0..20 {
      rivals.jam(40)
      rivals.pass_time(300 * rivals.right.reply_time())
    }
    :death => rivals.switch_off_member()
    :death_and_jam => {
      rivals.switch_off_member()
      rivals.pass_time(20 * rivals.right.reply_time())
      rivals.jam(40)
    }
    :jam_and_stranger => {
      rivals.jam(40)
      _ = rivals.switch_on(Settings { ..rivals.right, slot: rivals.bus.length(), target: 3000 })
    }
  }

  expect_circle_back(edit rivals.bus, copy rivals.circle, rivals.long_enough())
}

test "any machines that match found a circle once no more than one of the other is left" (
  seed: u32,
) {
  var rivals = Rivals.random(seed)
  survivors = rivals.rng.below(2)
  while rivals.circle.size > survivors { rivals.switch_off_member() }

  // This one never heard the circle, and matches nobody.
  if rivals.rng.chance(0.5) {
    slot = station_at(rivals.bus, rivals.others[0]).settings().slot
    _ = rivals.switch_on(Settings { target: 3000, slot })
  }

  expect_circle_back(edit rivals.bus, rivals.others.sorted(), rivals.long_enough())
}

// The roll call is lost, so its caller takes itself to be alone, and then so does the other.
test "two members that a second fault has put out found their circle again" {
  var bus = circle_and_pair(4, [210, 211, 212], 3)
  expect bus.switch_off(212)
  expect bus.run(10_000, event => if event.what is :sent([6, ..]) {
    fail RollCall {}
  }) fails RollCall {}

  bus.jam(3, 2)
  while not bus.members().is_empty() and bus.now < 300_000 {
    bus.run(100, _ => {})
  }

  expect bus.members().is_empty()
  expect_circle_back(edit bus, [210, 211], 100_000)
}

data RollCall {}
