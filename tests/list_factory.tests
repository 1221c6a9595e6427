// The factory that the owner's cases for lists are set in.

import random
import ../simulation { Machine }
import ../tokenbus { Outcome, Settings }
import ./trial { Trial }

pub const addresses: [u8] = [1, 10, 11, 20, 21, 30]
pub const patience = 100_000

// Its machines have run for 100,000. Machine 10 has this room, and the others a million bytes.
pub fn factory(room_of_10: Size? = 1_000_000) -> Trial {
  var trial = Trial(Settings { target: 2500, slot: 4, max_payload: 256, invite_every: 4 }, 3, 1)
  for address in addresses {
    list_room = if address == 10 { room_of_10 } else { 1_000_000 }
    place = if address == 1 { 0 } else { 3 }
    trial.switch_on(Machine { address, reservation: 100, place, list_room })
  }

  trial.watch(100_000)
  expect trial.bus.members() == addresses
  trial
}

pub fn cutting_list(seed: Int, size: Size = 20_000) -> List<u8> {
  var rng = random.new(seed)
  rng.bytes(size)
}

// Runs until this machine's list has its outcome, which has to happen within `limit`.
pub fn finish(edit trial: Trial, from: u8, limit: Int) -> Outcome? {
  until = trial.bus.now + limit
  while trial.lists.is_sending(from) { expect trial.watch_for_news(until - trial.bus.now) }
  trial.lists.all.last_where(list => list.from == from)?.outcome
}

// Which of the lists have arrived. The log checks that each did so once, exact, and from its
// sender.
pub fn arrivals(trial: Trial) -> List<Bool> { trial.lists.all.map(list => list.got_at is not none) }
