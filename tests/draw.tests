// Draws a trial's cable, machines and requests at random.

import random
import ../simulation { Machine }
import ../tokenbus { Settings }
import ./factory { station_at }
import ./referee { fits }
import ./trial { Trial }

// The cable is often longer than a token, and the target often too short for all the machines.
pub fn random_trial(seed: Int) -> Trial {
  var rng = random.new(seed)
  slot = rng.between(1, if rng.chance(0.3) { 40 } else { 5 })
  max_payload = rng.between(0, 200)
  target = 8 * (slot + 30) + max_payload + rng.below(1000)
  settings = Settings { target, slot, max_payload, invite_every: rng.between(1, 4) }
  Trial(settings, rng.between(0, slot), rng.below(1 << 32))
}

// Neighboring addresses, the ends of the cable and the latest hosts are all likely. Returns none if
// the address is taken.
fn random_machine(edit trial: Trial) -> Machine? {
  address =
    u8(if trial.rng.chance(0.5) { trial.rng.below(255) } else { (251 + trial.rng.below(8)) % 255 })
  if trial.machines.has(address) or trial.twins.has(address) { return none }
  reservation = up_to(edit trial.rng, trial.settings.target / 3)
  lateness = up_to(edit trial.rng, trial.settings.slot - max(1, trial.length))
  Machine { address, reservation, place: up_to(edit trial.rng, trial.length), lateness }
}

pub fn switch_on_random(edit trial: Trial, settings: Settings? = none) {
  machine = random_machine(edit trial) else return

  // Wrong settings may have no room for it even on an empty cable, and then it can't be made.
  if settings is some(own) and not fits(own, [machine]) { return }
  trial.switch_on(Machine { ..machine, settings })
}

// Adds two or three machines with one address.
pub fn switch_on_twins(edit trial: Trial, reservation: Int) {
  first = random_machine(edit trial) else return
  trial.machines[first.address] = first
  wanted = trial.twins.size + trial.rng.between(2, 3)
  while trial.twins.size < wanted {
    drawn = random_machine(edit trial) else continue
    twin = Machine { ..drawn, address: first.address, reservation }
    trial.switch_on_twin(twin, drawn.address)
  }
}

// Adds a machine with one wrong setting, so that it matches no other.
pub fn switch_on_mismatched(edit trial: Trial, shortest_slot: Int = 0) {
  var wrong = trial.settings
  match trial.rng.below(4) {
    0 => wrong.target += trial.rng.between(-wrong.target / 10, wrong.target)
    1 => wrong.slot = shortest_slot + up_to(edit trial.rng, 2 * wrong.slot)
    2 => wrong.max_payload = up_to(edit trial.rng, wrong.max_payload + 20)
    else => wrong.invite_every = trial.rng.between(1, 16)
  }

  if wrong != trial.settings and trial.machines.all((_, other) => other.settings != wrong) {
    switch_on_random(edit trial, wrong)
  }
}

// Small requests, and those that fill the circle or overfill it, are all likely.
pub fn ask_at_random(edit trial: Trial) {
  address = trial.rng.choice(trial.running) else return
  settings = station_at(trial.bus, address).settings()
  most = (settings.capacity() - settings.share(0)) / trial.rng.between(1, 8)
  trial.ask(address, up_to(edit trial.rng, most))
}

// Both ends of the range are likely.
pub fn up_to(edit rng: random.Rng, most: Int) -> Int {
  match rng.below(4) {
    0 => 0
    1 => most
    else => rng.between(0, most)
  }
}
