const settings = Settings { target: 1000, slot: 4, max_payload: 100 }

fn spare_time(previous: Time?, now: Time) -> Int { Turn.begin(settings, 50, previous, now).spare }

test spare_time {
  some(5000), 5300 => 700
  some(5000), 5999 => 1
  some(5000), 6000 => 0
  some(5000), 9000 => 0
  some(5000), 4999 => 0
  none, 10         => 0
}

test "the costs, worked by hand" {
  expect settings.message_cost(10) == 22
  expect settings.share(50) == 70
  expect settings.invitation_cost() == 46
  expect settings.capacity() == 1000 - 112

  // With short payloads, an invitation is the longest thing that can overrun.
  expect Settings { ..settings, max_payload: 8 }.capacity() == 1000 - 46
}

test "urgent frames can use up the reservation, but can't overrun it" {
  var turn = Turn.begin(settings, 50, none, 0)
  expect turn.spend_reserved(30)
  expect not turn.spend_reserved(21)
  expect turn.spend_reserved(20)
}

test "the last bulk frame may overrun the spare time, and no other follows it" {
  var turn = Turn.begin(settings, 0, 0, 999)
  expect turn.spend_spare(112)
  expect not turn.spend_spare(12)
}
