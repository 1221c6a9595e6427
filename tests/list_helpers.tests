// What the tests of lists have in common.

import random
import ../tokenbus { Outcome }
import ./factory { six_addresses, usual_length, usual_machine, usual_settings }
import ./trial { Trial }

pub const patience = 100_000

// They've run for 100,000. Machine 10 has this room for lists, and the others a million bytes.
pub fn trial_of_the_six(room_of_10: Size? = 1_000_000) -> Trial {
  var trial = Trial(usual_settings, usual_length, 1)
  for address in six_addresses {
    list_room = if address == 10 { room_of_10 } else { 1_000_000 }
    trial.switch_on(usual_machine(address, list_room: list_room))
  }

  trial.watch(100_000)
  expect trial.bus.members() == six_addresses
  trial
}

pub fn cutting_list(seed: Int, size: Size = 20_000) -> List<u8> {
  var rng = random.new(seed)
  rng.bytes(size)
}

// Runs until this machine's list has its outcome, which has to happen within `limit`.
pub fn finish(edit trial: Trial, from: u8, limit: Int) -> Outcome? {
  until = trial.bus.now + limit
  while trial.checks.lists.is_sending(from) { expect trial.watch_for_news(until - trial.bus.now) }
  trial.checks.lists.all.last_where(list => list.from == from)?.outcome
}

// Which of the lists have arrived. The log checks that each did so once, exact, and from its
// sender.
pub fn arrivals(trial: Trial) -> List<Bool> {
  trial.checks.lists.all.map(list => list.got_at is not none)
}
