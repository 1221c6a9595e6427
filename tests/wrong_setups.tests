// Runs with machines that were set wrongly when they were installed. They mustn't harm the others.

import ../simulation { Bus, Machine }
import ../tokenbus { Address, Settings, Standing, everyone }
import ./draw
import ./factory { Factory, empty_factory, station_at, switch_on_twin, usual_settings }
import ./sabotage
import ./traffic { Load }
import ./trial { Trial }
import ./verdict

const long_target = Settings { ..usual_settings, target: 25_000 }

fn machine(address: Address, settings: Settings = usual_settings, place: Int = 0) -> Machine {
  Machine { address, reservation: 40, place, settings }
}

// Machines 1 and 2, in a circle.
fn running_factory() -> Factory {
  var bus = empty_factory()
  bus.switch_on(machine(1))
  bus.switch_on(machine(2, place: 1))
  bus.run(50_000, _ => {})
  bus
}

// Keeps machine 3's bulk queue full for 250,000, and returns the standings that it took. It may
// neither send nor delay anyone.
fn watch_outsider(edit bus: Factory) -> List<Standing> {
  var standings = List<Standing>(), longest_rotation = 0, frames_sent = 0
  for _ in 0..100 {
    edit outsider = station_at(edit bus, 3)
    for _ in 0..32 {
      outsider.send(:bulk, 1, [0; 256]) catch :queue_full {}
    }

    bus.run(2500, event => match event.what {
      :got_token(rotation) => longest_rotation = max(longest_rotation, rotation else 0)
      :became(standing) if event.station == 3 => standings.push(standing)
      :sent(_) if event.station == 3 => frames_sent += 1
      else => {}
    })
  }

  expect 0 < longest_rotation <= 5000
  expect frames_sent == 0
  standings
}

test "a machine with a longer target stays out, and delays nobody" {
  var bus = running_factory()
  bus.switch_on(machine(3, long_target))
  expect watch_outsider(edit bus) == [:mismatched]

  var receivers = List<Address>()
  station_at(edit bus, 1).send(:urgent, everyone, "stop")
  bus.run(5000, event => if event.what is :received(_) { receivers.push(event.station) })
  expect receivers.sorted() == [2, 3] and bus.station(3)?.has_queued(:bulk) == true

  expect bus.switch_off(3)
  bus.switch_on(machine(3))
  bus.run(25_000, _ => {})
  expect bus.members() == [1, 2, 3]
}

test "each of the other settings has to match too, and a newcomer behind gets in" {
  var bus = running_factory()
  wrong = each(
    Settings { ..usual_settings, slot: 5 },
    Settings { ..usual_settings, max_payload: 512 },
    Settings { ..usual_settings, invite_every: 5 },
  )

  bus.switch_on(machine(3, wrong))
  bus.switch_on(machine(9))
  expect watch_outsider(edit bus) == [:mismatched]
  expect bus.members() == [1, 2, 9]

  station_at(edit bus, 3).leave()
  expect bus.station(3)?.standing() == :left
}

test "a wrongly set machine that invites first doesn't found a circle with the others" {
  var bus = empty_factory()
  for newcomer in [machine(1, long_target), machine(2), machine(3)] { bus.switch_on(newcomer) }
  bus.run(100_000, _ => {})
  expect bus.members() == [2, 3] and bus.station(1)?.standing() == :mismatched
}

test "a machine with a shorter slot doesn't keep two others from founding a circle" {
  var bus = empty_factory()
  hasty = machine(1, Settings { ..usual_settings, slot: 3 })
  for newcomer in [hasty, machine(200), machine(201)] { bus.switch_on(newcomer) }
  bus.run(100_000, _ => {})
  expect bus.members() == [200, 201] and bus.station(1)?.standing() == :mismatched
}

test "a machine with a longer slot doesn't upset the others' turns to try founding" {
  var bus = empty_factory()
  bus.switch_on(machine(1, Settings { ..usual_settings, slot: 8 }))
  bus.switch_on(machine(79, long_target))
  bus.switch_on(machine(248, Settings { ..usual_settings, invite_every: 5 }))
  bus.run(10_000, _ => {})
  for address in [Address(251), 254] { bus.switch_on(machine(address)) }
  bus.run(100_000, _ => {})
  expect bus.members() == [251, 254]
}

test "a machine that restarts with other settings doesn't take its old circle's token" {
  var bus = empty_factory(long_target)
  for address in 1..=3 {
    bus.switch_on(machine(u8(address), long_target, place: address))
  }

  bus.run(50_000, _ => {})

  // All of this falls within one long turn, so 3 isn't missed.
  edit office = station_at(edit bus, 1)
  for _ in 0..15 { office.send(:bulk, 2, [0; 256]) }
  bus.run(200, _ => {})
  bus.cut(2)
  expect bus.switch_off(3)
  for address in [Address(0), 3] { bus.switch_on(machine(address, place: 3)) }
  while bus.station(3)?.standing() != :invited {
    bus.run(1, _ => {})
  }

  bus.mend()
  expect bus.station(1)?.has_queued(:bulk) == true

  bus.run(250_000, event => expect event.what is not :became(:member))
  expect bus.members() == [1, 2] and bus.station(3)?.standing() == :mismatched
}

test "machines with any wrong setting stay out, and the rest get in and keep the rules" (
  seed: u32,
  load: Load,
) {
  var trial = draw.random_trial(seed)
  for _ in 0..trial.rng.between(3, 10) {
    if trial.rng.chance(0.4) {
      draw.switch_on_mismatched(edit trial)
    } else {
      draw.switch_on_random(edit trial)
    }

    traffic.run(edit trial, trial.rng.below(8), load)
  }

  verdict.settle(edit trial, 400, load)
  verdict.check_delivery(edit trial)
}

fn switch_on_pair_at_5_and_machine_9(edit bus: Factory) {
  switch_on_twin(edit bus, machine(5, place: 2), 105)
  switch_on_twin(edit bus, machine(5, place: 3), 205)
  bus.switch_on(machine(9, place: 3))
}

// Runs for twice the target, and returns who got the token. There may be only one.
fn circle_of<u, b>(edit bus: Bus<u, b>, target: Int = usual_settings.target) -> List<Address> {
  var holders = Set<Address>(), holder: u8? = none
  bus.run(2 * target, event => match event.what {
    :got_token(_) => holders.add(event.station)
    :sent([3, from, to, ..]) => expect (replace(edit holder, to) else from) == from
    else => {}
  })

  holders.keys().sorted()
}

test "two newcomers with one address don't keep out a third" {
  var bus = running_factory()
  switch_on_pair_at_5_and_machine_9(edit bus)
  bus.run(100_000, _ => {})
  expect bus.members() == [1, 2, 9] and circle_of(edit bus) == [1, 2, 9]
}

test "two stations with one address don't keep two others from founding a circle" {
  var bus = empty_factory()
  bus.switch_on(machine(1))
  switch_on_pair_at_5_and_machine_9(edit bus)
  bus.run(100_000, _ => {})
  expect bus.members() == [1, 9] and circle_of(edit bus) == [1, 9]
}

test "when one of a pair founds a circle, the other stays out, though it had been invited" {
  var bus = empty_factory()
  bus.switch_on(machine(1))
  for place in [2, 3] {
    switch_on_twin(edit bus, machine(5, place: place), u8(100 + place))
  }

  bus.run(100_000, _ => {})
  expect bus.members() == [1, 102] and circle_of(edit bus) == [1, 102]
}

test "a pair that can't found a circle doesn't take every chance to try" {
  var bus = empty_factory()
  bus.cut(0)
  for newcomer in [machine(100), machine(120, place: 3)] { bus.switch_on(newcomer) }
  bus.run(10_000, _ => {})
  bus.mend()
  bus.jam(0, 1)

  // The pair's invitations collide, or if one host is late, they come by turns.
  twin = machine(5, each(usual_settings, long_target))
  switch_on_twin(edit bus, twin, 5)
  switch_on_twin(edit bus, Machine { ..twin, lateness: each(0, 1) }, 6)
  bus.run(100_000, _ => {})
  expect circle_of(edit bus).last_items(2) == [100, 120]
}

fn join_among_wrong_setups(seed: Int, load: Load) {
  var trial = draw.random_trial(seed)
  while trial.bus.members().is_empty() {
    draw.switch_on_random(edit trial)
    verdict.settle(edit trial, 400, :quiet)
  }

  for _ in 0..trial.rng.between(2, 8) {
    match trial.rng.below(5) {
      0 => draw.switch_on_mismatched(edit trial)
      1 | 2 => draw.switch_on_twins(edit trial, trial.rng.below(trial.settings.target / 3))
      else => draw.switch_on_random(edit trial)
    }

    traffic.run(edit trial, trial.rng.below(4), load)
  }

  verdict.settle(edit trial, 400, load)
  traffic.run(edit trial, 10, :flood)
}

test "every newcomer that fits gets in, among any shared addresses and wrong settings" (
  seed: u32,
  load: Load,
) {
  join_among_wrong_setups(seed, load)
}

test "one of a pair gets in, as the other missed the invitation, and the circle keeps the rules" {
  join_among_wrong_setups(2_047_983_392, :flood)
}

// Here a twin may be the founder, so the circle can have some in it.
test "two stations found a circle among any shared addresses, even if each has tried alone" (
  seed: u32,
  was_cut: Bool,
) {
  var trial = draw.random_trial(seed)
  trial =
    Trial(Settings { ..trial.settings, target: 4 * trial.settings.target }, trial.length, seed)
  trial.checks.dismiss_referee()
  longest_wait = 800 * trial.settings.reply_time()

  first = u8(trial.rng.below(255))
  second = u8((first + trial.rng.between(1, 254)) % 255)
  trial.switch_on(Machine { address: first, reservation: 0 })
  trial.switch_on(Machine { address: second, reservation: 0, place: trial.length })
  if was_cut {
    sabotage.cut(edit trial, 0)
    trial.watch(longest_wait)
    sabotage.mend(edit trial)
  }

  for _ in 0..trial.rng.between(1, 4) {
    draw.switch_on_twins(edit trial, reservation: 0)
    if trial.rng.chance(0.3) { draw.switch_on_mismatched(edit trial) }
    if trial.rng.chance(0.3) { trial.watch(trial.rng.below(longest_wait / 10)) }
  }

  for _ in 0..20 {
    if trial.bus.members().is_empty() { trial.watch(longest_wait) }
  }

  traffic.run(edit trial, 20, :quiet)
  circle = circle_of(edit trial.bus, trial.settings.target)
  expect circle.has(first) and circle.has(second)
}
