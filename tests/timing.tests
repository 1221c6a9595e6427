// Runs without faults. The referee checks each frame as it goes.

import ../simulation { Machine }
import ../tokenbus { Settings }
import ./draw
import ./traffic { Load }
import ./trial { Trial }
import ./verdict

test "machines that come at any time keep the rules, and all that fit get in" (
  seed: u32,
  load: Load,
) {
  var trial = draw.random_trial(seed)
  for _ in 0..trial.rng.between(2, 9) {
    draw.switch_on_random(edit trial)
    traffic.run(edit trial, trial.rng.below(8), load)
  }

  verdict.settle(edit trial, 400, load)
  verdict.check_delivery(edit trial)
}

// This is the worst case: one station takes all of a quiet rotation's spare time, and then each of
// the others uses its whole reservation.
test "a sudden flood on a fully booked cable comes close to twice the target, but not over" {
  var trial = Trial(Settings { target: 1000, slot: 1, max_payload: 150 }, 1, 1)
  for address in 0..5 {
    trial.switch_on(Machine { address: u8(address), reservation: 151 })
  }

  verdict.settle(edit trial, 20, :quiet)
  expect trial.bus.members().size == 5

  for _ in 0..10 {
    traffic.run(edit trial, 3, :flood)
    traffic.run(edit trial, 15, :quiet)
  }

  expect trial.checks.referee is some(referee) and 1700 < referee.longest_rotation <= 2000
}

test "a reservation that fills the rotation exactly is admitted, and a byte more is refused" {
  excess = each(0, 1)
  var trial = Trial(Settings { target: 1000, slot: 4, max_payload: 100 }, 3, 1)
  trial.switch_on(Machine { address: 10, reservation: 300 })
  trial.switch_on(Machine { address: 20, reservation: 300 })
  verdict.settle(edit trial, 10, :flood)

  // 1000, less 112 for the longest frame, 3 * 20 for the token and 600 for the others.
  trial.switch_on(Machine { address: each(u8(5), 15, 25), reservation: 228 + excess })
  verdict.settle(edit trial, 40, :flood)
  expect trial.bus.members().size == 3 - excess
}

test "machines that are too large for any partner don't keep the others from forming a circle" {
  var trial = Trial(Settings { target: 1000, slot: 4, max_payload: 100 }, 3, 1)
  for address, reservation in [860, 860, 50, 50] {
    trial.switch_on(Machine { address: u8(address), reservation })
  }

  verdict.settle(edit trial, 20, :quiet)
  expect trial.bus.members() == [2, 3]
}

test "a machine that's alone keeps its messages until another comes" {
  var trial = Trial(Settings { target: 1000, slot: 4, max_payload: 100 }, 3, 1)
  trial.switch_on(Machine { address: 10, reservation: 50 })
  traffic.run(edit trial, 20, :flood)
  expect trial.bus.members().is_empty() and trial.checks.mail.backlog(10) > 0

  trial.switch_on(Machine { address: 20, reservation: 50 })
  verdict.settle(edit trial, 10, :quiet)
  expect trial.checks.mail.backlog(10) == 0
}

test "machines that leave and come back at any time keep the rules" (seed: u32, load: Load) {
  var trial = draw.random_trial(seed)
  for _ in 0..trial.rng.between(2, 9) { draw.switch_on_random(edit trial) }
  verdict.settle(edit trial, 400, load)
  for _ in 0..20 {
    trial.leave_or_rejoin(trial.rng.choice(trial.running) else panic("one machine is on"))
    trial.watch(trial.rng.below(100))
    traffic.run(edit trial, trial.rng.below(4), load)
  }

  verdict.settle(edit trial, 400, load)
  verdict.check_delivery(edit trial)
}

test "a refused machine gets in when another leaves" {
  var trial = Trial(Settings { target: 1000, slot: 4, max_payload: 100 }, 3, 1)
  for address in [u8(10), 20, 30, 40] { trial.switch_on(Machine { address, reservation: 250 }) }
  verdict.settle(edit trial, 40, :flood)
  expect trial.bus.members() == [10, 20, 30]

  trial.leave_or_rejoin(20)
  verdict.settle(edit trial, 40, :flood)
  expect trial.bus.members() == [10, 30, 40]
}
