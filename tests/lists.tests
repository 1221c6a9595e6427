// Lists on a cable without faults. The referee and the log of lists watch throughout.

import ../tokenbus { everyone }
import ./list_factory { arrivals, cutting_list, factory, finish, patience }

test "a list of any size is delivered on a quiet cable" {
  var trial = factory()
  (size, limit) =
    each((20_000, 40_000), (0, 1000), (1, 1000), (256, 1500), (257, 1500), (1_000_000, 2_000_000))
  trial.send_list(1, 10, cutting_list(1, size), patience)
  expect finish(edit trial, 1, limit) == :delivered
}

test "the same bytes handed over twice arrive twice" {
  var trial = factory()
  for _ in 0..2 {
    trial.send_list(1, 10, cutting_list(1), patience)
    expect finish(edit trial, 1, 40_000) == :delivered
  }

  expect arrivals(trial) == [true, true]
}

test "two machines send each other a list at the same time" {
  var trial = factory()
  trial.send_list(1, 10, cutting_list(1), patience)
  trial.send_list(10, 1, cutting_list(2), patience)
  for from in [u8(1), 10] { expect finish(edit trial, from, 80_000) == :delivered }
}

test "a list is too large just when it exceeds the receiver's room" {
  var trial = factory(room_of_10: 20_000)
  size = each(20_000, 20_001)
  trial.send_list(1, 10, cutting_list(1, size), patience)
  expect finish(edit trial, 1, 40_000) == if size == 20_000 { :delivered } else { :too_large }
  trial.watch(patience)
  expect arrivals(trial) == [size == 20_000]
}

test "lists that are refused don't disturb the one that's under way" {
  var trial = factory()
  trial.send_list(1, 10, cutting_list(1), patience)
  trial.watch(each(0, 5000))
  expect trial.send_list(1, everyone, cutting_list(2), patience) fails :for_everyone
  expect trial.send_list(1, 1, cutting_list(2), patience) fails :for_itself
  expect trial.send_list(1, 10, cutting_list(2), patience) fails :another_under_way
  expect finish(edit trial, 1, 40_000) == :delivered
}

test "a list for nobody, or for a machine that isn't set up, is unconfirmed after its patience" {
  var trial = factory(room_of_10: none)
  trial.send_list(1, each(99, 10), cutting_list(1), patience)
  expect not trial.watch_for_news(100_000)
  expect finish(edit trial, 1, 1000) == :unconfirmed
  trial.watch(10_000)
}
