// Judges how a trial ends: the circle has to settle, and to deliver all that's queued.

import ./referee { Referee, fits }
import ./traffic { Load }
import ./trial { Trial }

// Whether each correctly set machine is either in the circle and getting turns, or refused and too
// large to join it. If there's a circle, the others have to be mismatched.
pub fn is_settled(trial: Trial) -> Bool {
  members = trial.bus.members()
  lately = trial.bus.now - 2 * trial.settings.target
  if not members.all(address => trial.has_had_turn_since(address, lately)) { return false }

  if trial.absent.any(address => trial.bus.station(address)?.standing() != :left) { return false }
  running = trial.machines.values().filter(machine => {
    trial.running.has(machine.address) and not trial.absent.has(machine.address)
  })

  circle = running.filter(machine => members.has(machine.address))
    + members.filter_map(label => copy trial.twins.get(label))
  if circle.is_empty() {
    return running.all(a => running.all(b => {
      a == b or a.settings != b.settings or not fits(trial.settings, [a, b])
    }))
  }

  circle.size >= 2 and fits(trial.settings, circle) and running.all(machine => {
    standing = trial.bus.station(machine.address)?.standing()
    if machine.settings is not none { return standing == :mismatched }
    members.has(machine.address)
      or (standing == :refused and not fits(trial.settings, circle + [machine]))
  })
}

// Runs until the circle has been settled for ten rotations, which has to happen within `limit`.
pub fn settle(edit trial: Trial, limit: Int, load: Load) {
  var streak = 0
  for _ in 0..limit + 10 {
    traffic.run(edit trial, 1, load)
    streak = if is_settled(trial) { streak + 1 } else { 0 }
    if streak == 10 { break }
  }

  expect streak == 10
}

// Runs under changing loads and then drains the queues. Every member's messages have to arrive.
pub fn check_delivery(edit trial: Trial) {
  since = trial.bus.now
  for load in [Load.light, :quiet, :flood] { traffic.run(edit trial, 4, load) }

  // How long the queues take to drain depends on the spare time, but no member may be starved of
  // it. It moves on by at least one station in each rotation, and an invitation may take it first.
  members = trial.bus.members()
  while members.any(address => trial.checks.mail.backlog(address) > 0) {
    before = members.map(address => trial.checks.mail.backlog(address))
    traffic.run(edit trial, 4 * (members.size + 1), :quiet)
    for index, address in members {
      expect trial.checks.mail.backlog(address) < max(before[index], 1)
    }
  }

  traffic.run(edit trial, 1, :quiet)
  trial.checks.mail.check_none_lost(since, trial.bus.now - trial.settings.slot - 1, trial.running)
}

// Once the faults are over, the circle has to settle, and then keep every rule again.
pub fn check_recovery(edit trial: Trial, limit: Int, load: Load) {
  settle(edit trial, limit, load)

  // The referee would miss a token that's already on its way, so it starts just after one arrives.
  members = trial.bus.members()
  while not members.is_empty() and members.all(address => not trial.has_just_got_token(address)) {
    trial.watch(1)
  }

  var arrivals = Map<u8, Int>()
  for address in members {
    arrivals[address] =
      trial.bus.station(address)?.last_turn() else panic("each member has had a turn")
  }

  trial.checks.referee = Referee.resume(trial.settings, arrivals)
  check_delivery(edit trial)
}
