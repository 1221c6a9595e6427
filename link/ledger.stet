// The token's record of how much of the rotation is reserved, so that no station has to keep a list
// of the others.
//
// A lap starts when the token wraps around from the highest address to the lowest. Each member adds
// its share to the lap's count, and a finished count replaces the booked total. So the share of a
// station that has gone is free again after one whole lap without it.

import ./timing { Span }

// A token that replaces a lost one starts with both totals unknown, and admits nobody until it has
// counted a whole lap.
pub data Ledger {
  // The shares of the last whole lap, and of the newcomers since.
  booked: Span? = none,
  // The shares of this lap so far.
  counted: Span? = none,
}

// The ledger of a new circle, which has only its founder in it.
pub fn Ledger.founded(share: Span) -> Ledger { Ledger { booked: share, counted: share } }

pub fn Ledger.start_lap(edit self) {
  claim @booked == old @counted and @counted == 0

  @booked = @counted
  @counted = 0
}

pub fn Ledger.is_known(self) -> Bool { @booked is not none and @counted is not none }

// The largest share that a newcomer could be given, if that's known.
pub fn Ledger.room(self, capacity: Span) -> Span? { Span.of(capacity - try @booked) }

// Books a newcomer's share, and counts its first turn. Returns false if it has to stay out.
pub fn Ledger.admit(edit self, share: Span, capacity: Span) -> Bool {
  claim result
    == (old @booked is some(booked)
      and old @counted is some(counted)
      and max(booked, counted) + share <= capacity)

  claim if result {
    grew_by(old @booked, @booked, share) and grew_by(old @counted, @counted, share)
  }

  claim if not result { self == old self }

  booked = @booked else return false
  counted = @counted else return false
  if max(booked, counted) + share > capacity { return false }
  @booked = booked + share
  @counted = counted + share
  true
}

// Counts a member's turn. Returns false if the lap has no room for it, and it has to drop out. That
// takes a fault, such as two circles that merge when a cut cable is mended.
pub fn Ledger.count(edit self, share: Span, capacity: Span) -> Bool {
  claim result == not (old @counted is some(counted) and counted + share > capacity)
  claim if result and old @counted is not none {
    grew_by(old @counted, @counted, share)
  } else {
    self == old self
  }

  counted = @counted else return true
  if counted + share > capacity { return false }
  @counted = counted + share
  if @booked is some(booked) { @booked = max(booked, counted + share) }
  true
}

spec fn grew_by(before: Span?, after: Span?, share: Int) -> Bool {
  before is some(was) and after is some(now) and now == was + share
}
