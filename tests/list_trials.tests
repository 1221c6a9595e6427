// Random factories in which all the machines send each other lists at once. The log of lists and
// the mail watch throughout, and so does the referee until there's a fault.

import random
import ../simulation { Machine }
import ../tokenbus { Settings, least_list_payload }
import ./draw
import ./sabotage { Blow }
import ./traffic { Load }
import ./trial { Trial }
import ./verdict

const endless = 4_000_000_000

// All of its machines fit, and most lists fit their rooms.
fn random_factory(seed: Int) -> Trial {
  var rng = random.new(seed)
  slot = rng.between(1, if rng.chance(0.3) { 40 } else { 5 })
  max_payload = least_list_payload + if rng.chance(0.3) { rng.below(3) } else { rng.below(150) }
  target = 8 * (slot + 70) + max_payload + rng.below(1000)
  length = rng.between(1, slot)
  settings = Settings { target, slot, max_payload, invite_every: rng.between(1, 4) }
  var trial = Trial(settings, length, rng.below(1 << 32))
  for index in 0..rng.between(2, 5) {
    trial.switch_on(Machine {
      address: u8(index * 51 + rng.below(51)),
      reservation: rng.below(50),
      place: rng.between(0, length),
      lateness: rng.between(0, slot - length),
      list_room: rng.between(200, 400),
    })
  }

  verdict.settle(edit trial, 400, :quiet)
  trial
}

// Lists often have the same size, so that only their stamps can tell them apart.
fn hand_over_lists(edit trial: Trial, patience: Int) {
  for from in copy trial.running {
    to = trial.rng.choice(trial.machines.keys()) else panic("there's a machine")
    if to == from or trial.checks.lists.is_sending(from) { continue }
    size = trial.rng.choice([0, 1, 100, trial.rng.below(250)]) else panic("there's a size")
    if size <= (trial.machines.get(from)?.list_room else 0) {
      trial.send_list(from, to, trial.rng.bytes(size), patience)
    }
  }
}

// Programs are slow to release their lists now and then.
fn play(edit trial: Trial, patience: Int, load: Load) {
  hand_over_lists(edit trial, patience)
  trial.hoarders =
    Set.of(copy trial.running.filter(address => Int(address) % 3 == trial.bus.now % 5))
  trial.watch(trial.rng.below(200))
  traffic.run(edit trial, trial.rng.below(if trial.rng.chance(0.2) { 30 } else { 3 }), load)
}

const disturbances: List<Blow> = [:leave_or_rejoin, :jam, :cut, :mend, :deafness(0.3), :damage(0.1)]
const with_restarts: List<Blow> = disturbances + [:restart, :restart, :restart]

// Ends all faults, and waits for every outcome.
fn finish_all(edit trial: Trial, load: Load) {
  sabotage.end_all(edit trial)
  trial.hoarders.clear()
  for address in copy trial.running {
    if trial.absent.has(address) { trial.leave_or_rejoin(address) }
  }

  for _ in 0..5000 {
    if not trial.checks.lists.is_quiet() { traffic.run(edit trial, 1, load) }
  }

  expect trial.checks.lists.is_quiet()
}

test "whatever the load and the faults, no list is lost while its patience lasts" (
  seed: u32,
  load: Load,
) {
  var trial = random_factory(seed)
  has_faults = each(false, true)
  for _ in 0..20 {
    if has_faults { sabotage.strike(edit trial, disturbances) }
    play(edit trial, endless, load)
  }

  finish_all(edit trial, load)
  expect trial.checks.lists.all.all(list => list.outcome is some(:delivered | :too_large))
}

test "changing reservations costs no machine its place or its list" (seed: u32, load: Load) {
  var trial = random_factory(seed)
  before = trial.checks.standing_changes
  for _ in 0..20 {
    draw.ask_at_random(edit trial)
    play(edit trial, endless, load)
  }

  finish_all(edit trial, load)
  expect trial.checks.standing_changes == before
  expect trial.checks.lists.all.all(list => list.outcome is some(:delivered | :too_large))
}

test "restarts and short patience never mix lists, repeat one or give a wrong outcome" (
  seed: u32,
  load: Load,
) {
  var trial = random_factory(seed)
  for _ in 0..40 {
    if trial.rng.chance(0.5) { sabotage.strike(edit trial, with_restarts) }
    play(edit trial, trial.rng.below(trial.settings.target << trial.rng.below(7)), load)
  }

  finish_all(edit trial, load)

  // Nothing is left behind that stops a later list.
  hand_over_lists(edit trial, endless)
  finish_all(edit trial, load)
  expect trial.checks.lists.all.all(list => list.patience < endless or list.outcome != :unconfirmed)
}
