// Lists on a cable without faults. The referee and the log of lists watch throughout.

import ../tokenbus { everyone }
import ./factory { six_addresses }
import ./list_helpers { arrivals, cutting_list, finish, patience, trial_of_the_six }

test "a list of any size is delivered on a quiet cable" {
  var trial = trial_of_the_six()
  (size, limit) =
    each((20_000, 40_000), (0, 1000), (1, 1000), (256, 1500), (257, 1500), (1_000_000, 2_000_000))
  trial.send_list(1, 10, cutting_list(1, size), patience)
  expect finish(edit trial, 1, limit) == :delivered
}

test "the same bytes handed over twice arrive twice" {
  var trial = trial_of_the_six()
  for _ in 0..2 {
    trial.send_list(1, 10, cutting_list(1), patience)
    expect finish(edit trial, 1, 40_000) == :delivered
  }

  expect arrivals(trial) == [true, true]
}

test "two machines send each other a list at the same time" {
  var trial = trial_of_the_six()
  trial.send_list(1, 10, cutting_list(1), patience)
  trial.send_list(10, 1, cutting_list(2), patience)
  for from in [u8(1), 10] { expect finish(edit trial, from, 80_000) == :delivered }
}

test "a list is too large just when it exceeds the receiver's room" {
  var trial = trial_of_the_six(room_of_10: 20_000)
  size = each(20_000, 20_001)
  trial.send_list(1, 10, cutting_list(1, size), patience)
  expect finish(edit trial, 1, 40_000) == if size == 20_000 { :delivered } else { :too_large }
  trial.watch(patience)
  expect arrivals(trial) == [size == 20_000]
}

test "lists that are refused don't disturb the one that's under way" {
  var trial = trial_of_the_six()
  trial.send_list(1, 10, cutting_list(1), patience)
  trial.watch(each(0, 5000))
  expect trial.send_list(1, everyone, cutting_list(2), patience) fails :for_everyone
  expect trial.send_list(1, 1, cutting_list(2), patience) fails :for_itself
  expect trial.send_list(1, 10, cutting_list(2), patience) fails :another_under_way
  expect finish(edit trial, 1, 40_000) == :delivered
}

test "a list for nobody, or for a machine that isn't set up, is unconfirmed after its patience" {
  var trial = trial_of_the_six(room_of_10: none)
  trial.send_list(1, each(99, 10), cutting_list(1), patience)
  expect not trial.watch_for_news(100_000)
  expect finish(edit trial, 1, 1000) == :unconfirmed
  trial.watch(10_000)
}

// The referee checks that each urgent message goes on the first turn, and that no rotation exceeds
// 5000. The mail checks that no program gets a message that wasn't sent as one.
test "a list and a flood of messages don't starve each other, or hold up urgent ones" {
  var trial = trial_of_the_six(), bulk_so_far = [0, 0]
  start = trial.bus.now
  trial.send_list(1, 10, cutting_list(1), patience)
  for elapsed in 0..500_000 by 250 {
    if not trial.checks.lists.is_sending(1) { break }
    for from in six_addresses {
      if elapsed % 2500 == 0 { expect trial.send(from, :urgent, everyone, [u8(1); 8]) }
      while from != 30 and trial.send(from, :bulk, 30, [u8(2); 256]) {}
    }

    trial.watch(250)
    if elapsed % 50_000 == 49_750 {
      for index, from in [u8(1), 10] {
        expect trial.checks.mail.bulk_received(from) > bulk_so_far[index]
        bulk_so_far[index] = trial.checks.mail.bulk_received(from)
      }
    }
  }

  expect trial.checks.lists.all[0].outcome == :delivered and bulk_so_far.all(count => count > 0)
  trial.checks.mail.check_none_lost(start, trial.bus.now - 5, six_addresses)
}

test "a sender with list after list doesn't keep another waiting" {
  var trial = trial_of_the_six()
  trial.send_list(11, 10, cutting_list(11), 1_000_000)
  for seed in 0..10 {
    trial.send_list(1, 10, cutting_list(seed), patience)
    expect finish(edit trial, 1, 100_000) == :delivered
  }

  lists = trial.checks.lists.all
  expect lists.all(list => list.outcome == :delivered)
  expect (lists[0].got_at else Int.max_value()) < (lists[2].got_at else 0)
}

test "five senders with list after list take turns at one receiver" {
  var trial = trial_of_the_six()
  senders = six_addresses.filter(address => address != 10)
  while trial.checks.lists.all.size < 20 {
    for from in senders {
      if not trial.checks.lists.is_sending(from) {
        trial.send_list(from, 10, cutting_list(trial.checks.lists.all.size, 5000), patience)
      }
    }

    expect trial.watch_for_news(patience)
  }

  for from in senders {
    expect trial.checks.lists.all.count(list => list.from == from and list.outcome == :delivered)
      == 3
  }
}

test "a list that isn't released stays as it is, and one that gave up waiting never arrives" {
  var trial = trial_of_the_six()
  trial.hoarders.add(10)
  trial.send_list(1, 10, cutting_list(1), patience)
  expect finish(edit trial, 1, 40_000) == :delivered
  second_from = u8(each(1, 11))
  trial.send_list(second_from, 10, cutting_list(2), patience)
  expect finish(edit trial, second_from, 101_000) == :unconfirmed
  expect trial.bus.station(10)?.received_list()?.bytes == cutting_list(1)[..]

  trial.hoarders.clear()
  trial.send_list(1, 10, cutting_list(3), patience)
  expect finish(edit trial, 1, 40_000) == :delivered
  trial.watch(patience)
  expect arrivals(trial) == [true, false, true]
}
