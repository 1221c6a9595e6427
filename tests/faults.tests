// Runs with faults. The mail is checked throughout, and the referee comes back after the recovery.

import ../simulation { Machine }
import ../tokenbus { Settings }
import ./trial { Trial }

const settings = Settings { target: 1000, slot: 4, max_payload: 100 }
const addresses: [u8] = [10, 20, 30, 40, 50]

// Five machines along the cable, in a settled circle.
fn workshop() -> Trial {
  var trial = Trial(settings, 3, 1)
  for index, address in addresses {
    trial.switch_on(Machine { address, reservation: 100, place: min(index, 3), lateness: 1 })
  }

  trial.settle(10, :quiet)
  trial
}

// Runs until the token has just reached this station.
fn run_until_turn(edit trial: Trial, address: u8) {
  trial.watch(1)
  while trial.bus.station(address)?.last_turn() != trial.bus.now - 1 { trial.watch(1) }
}

// Runs without traffic, and expects that no station's standing changes.
fn expect_no_change(edit trial: Trial, duration: Int) {
  trial.bus.run(duration, event => { expect event.what is not :became(_) })
}

fn have_all_had_turns_since(trial: Trial, time: Int) -> Bool {
  trial.running.all(
    address => trial.bus.station(address)?.last_turn() is some(turn) and turn >= time
  )
}

test "dead stations are skipped within a rotation, and the others keep their places" {
  var trial = workshop()
  run_until_turn(edit trial, 10)
  for index in each([1, 1, 1], [4, 4, 4], [1, 2, 3], [1, 3, 4]) {
    if trial.running.has(addresses[index]) { trial.switch_off(addresses[index]) }
  }

  failed_at = trial.bus.now
  expect_no_change(edit trial, 1000)
  expect have_all_had_turns_since(trial, failed_at)
  trial.check_recovery(0, :light)
}

test "a machine that restarts before it's missed is admitted anew, with its new reservation" {
  var trial = workshop()
  run_until_turn(edit trial, 10)
  trial.switch_off(30)
  reservation = each(388, 389)
  trial.switch_on(Machine { address: 30, reservation })
  trial.check_recovery(10, :quiet)
  expect trial.bus.members().has(30) == (reservation == 388)
}

test "a dead station's share goes to one that was refused" {
  var trial = workshop()
  trial.switch_on(Machine { address: 35, reservation: 300 })
  trial.settle(10, :quiet)
  expect trial.bus.members() == addresses

  run_until_turn(edit trial, 10)
  trial.switch_off(50)
  trial.check_recovery(10, :quiet)
  expect trial.bus.members() == [10, 20, 30, 35, 40]
}
