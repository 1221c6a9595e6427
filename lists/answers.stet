// The answers that a receiver owes: the latest one for each sender, and each sender in its turn.

import ../link/address { Address, everyone }
import ./note { Answer }

// `next` saves a search on each poll.
pub type Answers { pub readonly owed: List<Answer?>, next: Address? = none }
  where owed.size == everyone

pub fn Answers.new() -> Answers { Answers { owed: List.filled(everyone, none) } }

// Replaces whatever was owed to this sender.
pub fn Answers.set(edit self, to: Address, answer: Answer?) {
  @owed[to] = answer
  if answer is not none {
    @next = @next else to
  } else if @next == to {
    @next = @first_owed_after(to)
  }
}

pub fn Answers.first(self) -> (Address, Answer)? {
  to = try @next
  (to, try @owed[to])
}

fn Answers.first_owed_after(self, last: Address) -> Address? {
  for step in 1..Int(everyone) {
    address = Address((last + step) % everyone)
    if @owed[address] is not none { return address }
  }

  none
}
