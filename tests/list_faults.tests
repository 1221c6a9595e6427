// Lists on a cable with faults. The log of lists watches throughout.

import ./list_helpers { arrivals, cutting_list, finish, patience, trial_of_the_six }
import ./sabotage
import ./trial { Trial }

// Machine 1 has just handed over a list for 10.
fn sending(size: Size = 20_000) -> Trial {
  var trial = trial_of_the_six()
  trial.send_list(1, 10, cutting_list(1, size), patience)
  trial
}

fn run_until_arrival(edit trial: Trial) {
  expect trial.watch_for_news(40_000)
    and arrivals(trial) == [true]
    and trial.checks.lists.is_sending(1)
}

test "with one frame in 100 damaged, 200 lists each arrive once, in order and exact" {
  set_time_limit(120s)
  var trial = trial_of_the_six()
  sabotage.damage_frames(edit trial, 0.01, 1)
  until = trial.bus.now + 12_000_000
  for seed in 0..200 {
    trial.send_list(1, 10, cutting_list(seed), patience)
    expect finish(edit trial, 1, until - trial.bus.now) == :delivered
  }

  expect trial.checks.faults.symptoms.repeated_tokens > 0
}

test "a list survives a cut, and its sender's loss of its place" {
  var trial = sending()
  trial.watch(10_000)
  sabotage.cut(edit trial, 1)
  trial.watch(20_000)
  expect not trial.bus.members().has(1) and arrivals(trial) == [false]
  sabotage.mend(edit trial)
  expect finish(edit trial, 1, patience) == :delivered
}

fn run_until_answer(edit trial: Trial) {
  since = trial.bus.now + 50
  while trial.checks.lists.all[0].answered_at < since {
    expect trial.checks.lists.is_sending(1)
    trial.watch(1)
  }
}

test "a list survives two cuts that only outlast its patience together" {
  var trial = sending()
  trial.watch(10_000)
  run_until_answer(edit trial)

  // The first cut comes when 10 has pieces to confirm, and the second as soon as it has done so.
  trial.watch(1000)
  sabotage.cut(edit trial, 1)
  trial.watch(70_000)
  sabotage.mend(edit trial)
  run_until_answer(edit trial)
  trial.watch(40)
  sabotage.cut(edit trial, 1)
  trial.watch(70_000)
  sabotage.mend(edit trial)
  expect arrivals(trial) == [false]
  expect finish(edit trial, 1, 40_000) == :delivered
}

test "a sender that missed the last answer is told again, even after another's list" {
  var trial = sending()
  run_until_arrival(edit trial)
  sabotage.set_deaf(edit trial, 1, true)
  if each(false, true) { trial.send_list(11, 10, cutting_list(2, 1000), patience) }
  trial.watch(20_000)
  expect trial.checks.lists.is_sending(1) and not trial.checks.lists.is_sending(11)
  sabotage.set_deaf(edit trial, 1, false)
  expect finish(edit trial, 1, patience) == :delivered
}

test "a dead sender's half of a list is dropped after its patience" {
  var trial = sending()
  trial.watch(10_000)
  sabotage.switch_off(edit trial, 1)
  trial.send_list(11, 10, cutting_list(2), 300_000)
  expect finish(edit trial, 11, patience + 40_000) == :delivered
  expect arrivals(trial) == [false, true]
}

test "a sender that dies while it waits doesn't keep the room for its patience" {
  var trial = sending()
  trial.watch(1000)
  trial.send_list(11, 10, cutting_list(2), 1_000_000)
  trial.watch(10_000)
  sabotage.switch_off(edit trial, 11)
  expect finish(edit trial, 1, 40_000) == :delivered
  trial.send_list(1, 10, cutting_list(3), patience)
  expect finish(edit trial, 1, 40_000) == :delivered
}

test "a sender's first list after a restart isn't mixed with, or taken for, its last" {
  var trial = sending()
  is_halfway = each(true, false)
  trial.watch(if is_halfway { 10_000 } else { 40_000 })
  sabotage.restart(edit trial, 1)
  trial.send_list(1, 10, cutting_list(2), each(patience, 300_000))
  expect finish(edit trial, 1, 300_000) == :delivered
  expect arrivals(trial) == [not is_halfway, true]
}

test "a list for a machine that has died is unconfirmed, and no more of it is sent" {
  var trial = sending()
  trial.watch(10_000)
  sabotage.switch_off(edit trial, 10)
  expect not trial.watch_for_news(90_000)
  expect finish(edit trial, 1, 11_000) == :unconfirmed
  trial.watch(patience)
}

test "a receiver that restarts as it gets a list doesn't get it again" {
  var trial = sending(each(20_000, 1, 0))
  run_until_arrival(edit trial)
  sabotage.restart(edit trial, 10)

  if each(false, true) { trial.send_list(11, 10, cutting_list(2), patience) }
  expect finish(edit trial, 1, 101_000) == :unconfirmed
  trial.send_list(1, 10, cutting_list(3), patience)
  expect finish(edit trial, 1, 40_000) == :delivered
}
