// Random factories without faults, whose programs change their reservations under the referee.

import ../simulation { Machine }
import ../tokenbus { Settings }
import ./draw
import ./referee { fits }
import ./sabotage
import ./traffic { Load }
import ./trial { Trial }
import ./verdict

// The members, as they'd be if these had the reservations that they've asked for.
fn circle_after(trial: Trial, askers: [u8]) -> List<Machine> {
  trial.bus.members().map(address => {
    machine = trial.machines.get(address) else panic("it's running")
    asked = if askers.has(address) { trial.requests.get(address) } else { none }
    Machine { ..machine, reservation: asked else machine.reservation }
  })
}

test "machines that ask, join and leave at any time keep the rules, and get all that fits" (
  seed: u32,
  load: Load,
) {
  var trial = draw.random_trial(seed)
  draw.switch_on_random(edit trial)
  for _ in 0..40 {
    match trial.rng.below(8) {
      0 => draw.switch_on_random(edit trial)
      1 => trial.leave_or_rejoin(trial.rng.choice(trial.running) else panic("one machine is on"))
      else => draw.ask_at_random(edit trial)
    }

    trial.watch(trial.rng.below(100))
    traffic.run(edit trial, trial.rng.below(if trial.rng.chance(0.1) { 20 } else { 2 }), load)
  }

  verdict.settle(edit trial, 400, load)
  verdict.check_delivery(edit trial)
  verdict.settle(edit trial, 400, :quiet)
  for address in trial.bus.members() {
    if trial.requests.has(address) {
      expect not fits(trial.settings, circle_after(trial, [address]))
    }
  }
}

test "requests that fit together are each in force by the third turn" (seed: u32) {
  var trial = draw.random_trial(seed)
  for _ in 0..trial.rng.between(2, 9) { draw.switch_on_random(edit trial) }
  verdict.settle(edit trial, 400, :quiet)
  members = trial.bus.members()
  for address in copy trial.running {
    if not members.has(address) { trial.leave_or_rejoin(address) }
  }

  // Each round shares out all of the time anew, so that some have to wait for what others give up.
  for _ in 0..10 {
    trial.watch(trial.rng.below(300))
    var left = trial.settings.capacity() - members.size * trial.settings.share(0)
    var order = copy members, turns = Map<u8, Set<Int>>()
    trial.rng.shuffle(edit order)
    for address in order {
      asked = if address == order.last() { left } else { trial.rng.between(0, left) }
      left -= asked
      trial.ask(address, asked)
      while trial.send(address, :bulk, 255, trial.rng.bytes(trial.settings.max_payload)) {}
    }

    asked_at = trial.bus.now
    while not trial.requests.is_empty() {
      expect trial.watch_for_news(2 * trial.settings.target + 1)
      for address, _ in trial.requests {
        if trial.bus.station(address)?.last_turn() is some(turn) and turn >= asked_at {
          turns.get_or_insert(address, Set()).add(turn)
        }
      }
    }

    expect turns.all((_, without) => without.size <= 2) and trial.bus.members() == members
  }
}

// The trial compares each outsider's reservation with its queue.
test "a member that's put out partway through its long messages keeps time for just the rest" (
  seed: u32,
) {
  var trial = draw.random_trial(seed)
  for _ in 0..trial.rng.between(3, 6) { draw.switch_on_random(edit trial) }
  verdict.settle(edit trial, 400, :quiet)
  address = trial.rng.choice(trial.bus.members()) else return
  while traffic.offer(edit trial, address, :urgent) {}
  trial.ask(address, 0)
  trial.watch(trial.rng.below(trial.settings.target))
  if each(true, false) {
    trial.leave_or_rejoin(address)
  } else {
    sabotage.set_deaf(edit trial, address, true)
  }

  traffic.run(edit trial, 10, :quiet)
}

test "of two members that ask for the same free time, just one gets it" {
  var trial = Trial(Settings { target: 1000, slot: 4, max_payload: 100 }, 3, 1)
  for address in [u8(10), 20, 30] { trial.switch_on(Machine { address, reservation: 100 }) }
  verdict.settle(edit trial, 10, :quiet)
  trial.watch(each(0..60))

  // 1000, less 112 for the longest frame, 3 * 20 for the token and 200 for the others.
  before = trial.checks.standing_changes
  for address in [u8(10), 30] { trial.ask(address, 628) }
  verdict.check_delivery(edit trial)
  expect trial.requests.size == 1 and trial.checks.standing_changes == before
}
