// Causes faults in a trial, and ends them. The referee's rules are for a cable without faults, so
// every fault dismisses it, until `check_recovery` brings it back.

import ./draw
import ./fault_log { Burst }
import ./trial { Trial }

pub fn switch_off(edit trial: Trial, address: u8) {
  trial.checks.dismiss_referee()
  expect trial.bus.switch_off(address)
  trial.forget_station(address)
}

pub fn restart(edit trial: Trial, address: u8) {
  switch_off(edit trial, address)
  switch_on_again(edit trial, address)
}

fn switch_on_again(edit trial: Trial, address: u8) {
  trial.switch_on(trial.machines.get(address) else panic("it was on before"))
}

pub fn jam(edit trial: Trial, place: Int, duration: Int) {
  trial.checks.dismiss_referee()
  trial.bus.jam(place, duration)
  trial.checks.faults.bursts.push(Burst {
    place,
    start: trial.bus.now,
    end: trial.bus.now + duration,
  })
}

pub fn damage_frames(edit trial: Trial, rate: F64, seed: Int) {
  if rate > 0.0 { trial.checks.dismiss_referee() }
  trial.bus.damage_frames(rate, seed)
}

pub fn cut(edit trial: Trial, place: Int) {
  trial.checks.dismiss_referee()
  trial.bus.cut(place)
  trial.checks.faults.cut_after = place
  trial.checks.faults.rewired_at = trial.bus.now
}

pub fn mend(edit trial: Trial) {
  trial.bus.mend()
  trial.checks.faults.cut_after = none
  trial.checks.faults.rewired_at = trial.bus.now
}

pub fn set_deaf(edit trial: Trial, address: u8, is_deaf: Bool) {
  if is_deaf { trial.checks.dismiss_referee() }
  trial.set_listening(address, not is_deaf)
}

// Machines that are switched off stay off.
pub fn end_all(edit trial: Trial) {
  mend(edit trial)
  damage_frames(edit trial, 0.0, 0)
  for address in copy trial.running { set_deaf(edit trial, address, false) }
}

// A fault, or something else that can happen among faults.
pub type Blow =
  | power_cut
  | restart  // This often comes just as a list arrives or has its outcome.
  | jam
  | cut
  | mend
  | deafness(F64)  // With this chance the receiver breaks, and otherwise it's repaired.
  | damage(F64)    // The highest rate.
  | leave_or_rejoin
  | newcomer

// Deals one of these to a random machine or place. A machine that's off is switched on instead.
pub fn strike(edit trial: Trial, blows: [Blow]) {
  trial.checks.dismiss_referee()
  victim = trial.rng.choice(trial.machines.keys()) else panic("there's a machine")
  if not trial.running.has(victim) { return switch_on_again(edit trial, victim) }

  place = trial.rng.between(0, trial.length)
  match blows[trial.rng.below(blows.size)] {
    :power_cut => switch_off(edit trial, victim)
    :restart => {
      _ = trial.watch_for_news(trial.rng.below(3000))
      restart(edit trial, victim)
    }
    :jam => jam(edit trial, place, trial.rng.below(300))
    :cut => cut(edit trial, place)
    :mend => mend(edit trial)
    :deafness(chance) => set_deaf(edit trial, victim, trial.rng.chance(chance))
    :damage(most) => damage_frames(edit trial, most * trial.rng.float(), trial.rng.below(1000))
    :leave_or_rejoin => trial.leave_or_rejoin(victim)
    :newcomer => draw.switch_on_random(edit trial)
  }
}
