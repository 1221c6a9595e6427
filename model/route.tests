// The claims are about any run. These show that there are runs in which lists do arrive.

fn exchange(edit route: Route, turn: Time, is_answer_heard: Bool = true) {
  for _ in 0..3 { route.sender_speaks(turn, 25, turn) }
  route.receiver_speaks(turn, 25, if is_answer_heard { turn } else { none })
}

test "the model's list arrives, and is only `delivered` if the receiver doesn't restart first" {
  var route = Route(1, 2, 50, 10, 7)
  route.hand_over(0, 2, "0123456789", 100)
  exchange(edit route, 10)
  exchange(edit route, 20, is_answer_heard: false)
  expect route.has_got and route.receiver.inbox.received()?.bytes == "0123456789".bytes

  does_restart = each(false, true)
  if does_restart { route.restart_receiver((10, 10), 0) } else { route.release() }
  exchange(edit route, 30)
  route.check_patience(110)
  expect route.receiver.inbox.received() is none
  expect route.sender.outbox.progress
    == :ended(if does_restart { :unconfirmed } else { :delivered })
}
