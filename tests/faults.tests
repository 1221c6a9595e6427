// Runs with faults. The mail is checked throughout, and the referee comes back after the recovery.

import ../simulation { Machine }
import ../tokenbus { Rotations, Settings }
import ./draw
import ./factory { station_at }
import ./fault_log { Symptoms }
import ./sabotage { Blow }
import ./traffic { Load }
import ./trial { Trial }
import ./verdict

const settings = Settings { target: 1000, slot: 4, max_payload: 100 }
const addresses: [u8] = [10, 20, 30, 40, 50]

// Five machines along the cable, in a settled circle.
fn workshop() -> Trial {
  var trial = Trial(settings, 3, 1)
  for index, address in addresses {
    trial.switch_on(Machine { address, reservation: 100, place: min(index, 3), lateness: 1 })
  }

  verdict.settle(edit trial, 10, :quiet)
  expect trial.checks.faults.symptoms == Symptoms {}
  trial
}

// Runs until the token has just reached this station.
fn run_until_turn(edit trial: Trial, address: u8) {
  trial.watch(1)
  while not trial.has_just_got_token(address) { trial.watch(1) }
}

// Runs without traffic, and expects that no station's standing changes.
fn expect_no_change(edit trial: Trial, duration: Int) {
  before = trial.checks.standing_changes
  trial.watch(duration)
  expect trial.checks.standing_changes == before
}

fn have_all_had_turns_since(trial: Trial, time: Int) -> Bool {
  trial.running.all(address => trial.has_had_turn_since(address, time))
}

test "dead stations are skipped within a rotation, and the others keep their places" {
  var trial = workshop()
  run_until_turn(edit trial, 10)
  for index in each([1, 1, 1], [4, 4, 4], [1, 2, 3], [1, 3, 4]) {
    if trial.running.has(addresses[index]) { sabotage.switch_off(edit trial, addresses[index]) }
  }

  failed_at = trial.bus.now
  expect_no_change(edit trial, 1000)
  expect trial.checks.faults.symptoms.repeated_tokens > 0
    and trial.checks.faults.symptoms.roll_calls > 0
  expect have_all_had_turns_since(trial, failed_at)
  verdict.check_recovery(edit trial, 0, :light)
}

test "a machine that restarts before it's missed is admitted anew, with its new reservation" {
  var trial = workshop()
  run_until_turn(edit trial, 10)
  sabotage.switch_off(edit trial, 30)
  reservation = each(388, 389)
  trial.switch_on(Machine { address: 30, reservation })
  verdict.check_recovery(edit trial, 10, :quiet)
  expect trial.bus.members().has(30) == (reservation == 388)
}

test "a dead station's share goes to one that was refused" {
  var trial = workshop()
  trial.switch_on(Machine { address: 35, reservation: 300 })
  verdict.settle(edit trial, 10, :quiet)
  expect trial.bus.members() == addresses

  run_until_turn(edit trial, 10)
  sabotage.switch_off(edit trial, 50)
  verdict.check_recovery(edit trial, 10, :quiet)
  expect trial.bus.members() == [10, 20, 30, 35, 40]
}

test "a token that dies with its holder is replaced, and the others keep their places" {
  var trial = workshop()

  // This one has the lowest address, and would take a place if the circle had to start afresh.
  trial.switch_on(Machine { address: 0, reservation: 700 })
  verdict.settle(edit trial, 10, :quiet)

  victim = addresses[each(0..5)]
  run_until_turn(edit trial, victim)
  held_for = each(0, 8)
  trial.watch(held_for)
  sabotage.switch_off(edit trial, victim)
  failed_at = trial.bus.now
  expect_no_change(edit trial, 1000)

  // If it died before it began to speak, its predecessor still has the token.
  expect trial.checks.faults.symptoms.replaced_tokens == if held_for == 0 { 0 } else { 1 }
  expect trial.checks.faults.symptoms.roll_calls > 0
  sabotage.switch_off(edit trial, 0)
  expect have_all_had_turns_since(trial, failed_at)
  verdict.check_recovery(edit trial, 0, :light)
}

test "a burst of noise at any point in a rotation costs nobody their place" {
  var trial = workshop()
  trial.watch(each(0..100))
  duration = each(1, 40)
  sabotage.jam(edit trial, 1, duration)
  failed_at = trial.bus.now + 50
  expect_no_change(edit trial, 1000)
  expect have_all_had_turns_since(trial, failed_at)

  // A short burst may fall between two frames.
  if duration == 40 { expect trial.checks.faults.symptoms.replaced_tokens == 1 }
}

test "the shortest burst of noise destroys a token that it falls on, which is sent again" {
  var trial = workshop()
  run_until_turn(edit trial, addresses[each(0..5)])
  trial.watch(8)
  sabotage.jam(edit trial, 1, 1)
  expect_no_change(edit trial, 1000)
  expect trial.checks.faults.symptoms == Symptoms { repeated_tokens: 1 }
  verdict.check_recovery(edit trial, 0, :light)
}

test "when all but one die, the last waits for company" {
  var trial = workshop()
  for address in addresses[1..] { sabotage.switch_off(edit trial, address) }
  traffic.run(edit trial, 2, :quiet)
  expect trial.bus.members().is_empty()

  trial.switch_on(Machine { address: 20, reservation: 100 })
  verdict.check_recovery(edit trial, 10, :light)
  expect trial.bus.members() == [10, 20]
}

test "no damaged message gets through a noisy cable, and the circle outlasts it" (
  seed: u32,
  load: Load,
) {
  var trial = workshop()
  sabotage.damage_frames(edit trial, each(0.01, 0.3), seed)
  traffic.run(edit trial, 20, load)

  // At the low rate, it can take longer than that for a token to be hit.
  for _ in 0..1000 {
    if trial.checks.faults.symptoms.repeated_tokens == 0 { traffic.run(edit trial, 1, load) }
  }

  expect trial.checks.faults.symptoms.repeated_tokens > 0
  sabotage.damage_frames(edit trial, 0.0, seed)
  verdict.check_recovery(edit trial, 40, load)
}

test "the two circles of a cut cable become one when it's mended" {
  var trial = workshop()
  sabotage.cut(edit trial, 1)
  traffic.run(edit trial, 3, :quiet)
  failed_at = trial.bus.now
  traffic.run(edit trial, 1, :quiet)
  expect have_all_had_turns_since(trial, failed_at)
  expect trial.checks.faults.symptoms.overlaps > 0

  trial.watch(each(0..60))
  sabotage.mend(edit trial)
  verdict.check_recovery(edit trial, 10, :quiet)
  expect trial.bus.members() == addresses
}

test "two full circles that merge refuse what no longer fits" {
  var trial = Trial(settings, 3, 1)
  sabotage.cut(edit trial, 1)
  for index in 0..4 {
    trial.switch_on(Machine { address: u8(index), reservation: 400, place: 3 * (index % 2) })
  }

  traffic.run(edit trial, 10, :quiet)
  expect trial.bus.members().size == 4 and trial.checks.faults.symptoms.overlaps > 0
  trial.watch(each(0..40))
  sabotage.mend(edit trial)
  verdict.check_recovery(edit trial, 20, each(Load.all))
  expect trial.bus.members().size == 2
}

test "a station that doesn't hear its successor doubles the token, and one token is left" {
  var trial = workshop()
  traffic.run(edit trial, 2, each(Load.all))
  run_until_turn(edit trial, 20)
  sabotage.set_deaf(edit trial, 20, true)

  // Under load, a short deafness can be over before the station's turn is, and then does no harm.
  outlasts_turn = each(true, false)
  if outlasts_turn { run_until_turn(edit trial, 30) }
  trial.watch(each(40, 80, 200, 600, 5000))
  if outlasts_turn { expect trial.checks.faults.symptoms.overlaps > 0 }
  sabotage.set_deaf(edit trial, 20, false)
  verdict.check_recovery(edit trial, 20, :quiet)
  expect trial.bus.members() == addresses
}

test "a station that stays deaf talks over its successor, and drops out until it can hear" {
  var trial = workshop()
  traffic.run(edit trial, 2, each(Load.all))
  run_until_turn(edit trial, 20)
  sabotage.set_deaf(edit trial, 20, true)
  trial.watch(2000)
  expect trial.checks.faults.symptoms.overlaps > 0
  expect trial.bus.station(20)?.standing() == :waiting

  sabotage.set_deaf(edit trial, 20, false)
  verdict.check_recovery(edit trial, 20, :quiet)
  expect trial.bus.members() == addresses
}

// Whether a station is seen to pass the token, though the one before went to another.
fn sees_two_tokens(trial: Trial) -> Bool {
  var bus = copy trial.bus, holder: u8? = none, is_doubled = false
  bus.run(trial.settings.target, event => if event.what is :sent([3, from, to, ..]) {
    if (holder else from) != from { is_doubled = true }
    holder = to
  })

  is_doubled
}

// Three machines on a long, quiet cable, just as a short cut in it is mended.
fn after_short_cut(invite_every: Rotations, cut_at: Int) -> Trial {
  var trial = Trial(Settings { target: 5000, slot: 250, max_payload: 100, invite_every }, 250, 1)
  for address, place in [80, 10, 210] {
    trial.switch_on(Machine { address: u8(address), reservation: 400, place })
  }

  trial.watch(cut_at)
  sabotage.cut(edit trial, 200)
  trial.watch(1900)
  sabotage.mend(edit trial)
  trial
}

// A holder only notices a second token if it hears a signal in its turn. Here the turns are much
// shorter than the cable, so that takes an invitation, after which it listens.
test "two tokens that never meet on a long cable are one within `invite_every` rotations" {
  var trial = after_short_cut(16, 200_000)
  traffic.run(edit trial, 2, :quiet)
  expect sees_two_tokens(trial)

  traffic.run(edit trial, 16, :quiet)
  expect not sees_two_tokens(trial)
  verdict.check_recovery(edit trial, 0, :light)
}

test "every urgent message arrives from 20 rotations after a short cut" {
  var trial = after_short_cut(16, 200_000)
  traffic.run(edit trial, 20, :quiet)
  for index in 0..100 {
    expect trial.bus.members() == [0, 1, 2] and not sees_two_tokens(trial)
    (from, to, payload) = (u8(index % 3), u8((index + 1 + index % 2) % 3), [u8(index); 100])
    edit sender = station_at(edit trial.bus, from)
    sender.send(:urgent, to, payload)

    var receivers = List<u8>()
    trial.bus.run(10_000, event => if event.what is :received(message) {
      expect message.from == from and message.payload == payload
      receivers.push(event.station)
    })

    expect receivers == [to]
  }
}

test "whatever `invite_every` is, a short cut does no harm from 20 rotations after its mend" (
  invite_every: Rotations,
  wait: u16,
) {
  var trial = after_short_cut(invite_every, 200_000 + Int(wait))
  traffic.run(edit trial, 20, :quiet)
  expect trial.bus.members() == [0, 1, 2] and not sees_two_tokens(trial)
  verdict.check_recovery(edit trial, 0, :light)
}

test "founders that start at the same moment sort themselves out" {
  // These are half the circle apart, and each hears the other's whole invitation after its own.
  var trial = Trial(Settings { target: 2000, slot: 30 }, 30, 1)
  trial.checks.dismiss_referee()
  trial.switch_on(Machine { address: 128, reservation: 100 })
  trial.watch(128 * 62 + each(-30..=30))
  trial.switch_on(Machine { address: 0, reservation: 100, place: each(0, 5, 30) })
  verdict.check_recovery(edit trial, 40, :quiet)
  expect trial.bus.members() == [0, 128]
}

const blows: [Blow] = [
  :power_cut,
  :leave_or_rejoin,
  :jam,
  :cut,
  :mend,
  :deafness(0.5),
  :damage(0.2),
  :newcomer,
]

test "the circle comes back after any run of faults" (seed: u32, load: Load) {
  var trial = draw.random_trial(seed)
  for _ in 0..trial.rng.between(2, 8) { draw.switch_on_random(edit trial) }

  // A shorter slot could make it speak out of turn while a lost token is being replaced.
  if each(false, true) {
    draw.switch_on_mismatched(edit trial, shortest_slot: trial.settings.slot)
  }

  verdict.settle(edit trial, 400, load)

  has_requests = each(false, true)
  for _ in 0..trial.rng.between(1, 20) {
    if has_requests { draw.ask_at_random(edit trial) }
    sabotage.strike(edit trial, blows)
    trial.watch(trial.rng.below(200))
    traffic.run(edit trial, trial.rng.below(if trial.rng.chance(0.2) { 60 } else { 3 }), load)
  }

  sabotage.end_all(edit trial)
  verdict.check_recovery(edit trial, 400, load)
}
