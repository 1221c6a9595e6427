// A binary search for the nearest station that will answer a call. Each call asks every station
// within some reach. If several answer they garble each other, and the caller tries a shorter
// reach.
//
// If the answers of a single address are garbled, the next call asks nobody. Silence then shows
// that the address is shared, and the search goes on past it. More noise shows that it has another
// cause.

// A call asks those that are farther away than `cleared`, and within `reach`. The nearest is no
// farther than `bound`, unless its address is shared, and the search ends at `last`.
pub type Search { pub readonly cleared: u8, pub readonly reach: u8, bound: u8, last: u8 }
  where cleared <= reach <= bound <= last and cleared < bound

// The first call asks everyone, since usually one station answers or none does.
pub fn Search.within(last: u8) -> Search {
  require last >= 1

  Search { cleared: 0, reach: last, bound: last, last }
}

pub fn Search.asks_nobody(self) -> Bool { @reach == @cleared }

pub fn Search.reaches_end(self) -> Bool { @reach == @last }

// How far away the nearest can be, if noise has shown that to be short of the search's end.
pub fn Search.nearer_bound(self) -> u8? {
  if @bound < @last { @bound } else { none }
}

// Asks all that are farther than `distance`. Returns none if the search is past it, or ends there.
pub fn Search.beyond(self, distance: u8) -> Search? {
  if distance <= @cleared or distance >= @last { return none }
  Search { ..self, cleared: distance, reach: @last, bound: @last }
}

// Returns none if there's nobody to find.
pub fn Search.after_silence(self) -> Search? {
  claim (result is none) == if @asks_nobody() { @bound == @last } else { @reach == @bound }
  claim if result is some(next) {
    (next.cleared, next.bound) == if @asks_nobody() { (@bound, @last) } else { (@reach, @bound) }
  }

  if @asks_nobody() {
    if @bound == @last { return none }
    return Search { ..self, cleared: @bound, reach: @last, bound: @last }
  }

  if @reach == @bound { return none }
  Search { ..self, cleared: @reach, reach: @bound - (@bound - @reach) / 2 }
}

// Returns none if nobody could have answered, so that the noise had another cause.
pub fn Search.after_noise(self) -> Search? {
  claim (result is none) == @asks_nobody()
  claim if result is some(next) {
    next.cleared == @cleared and next.bound == @reach and next.reach < @reach
  }

  // No more than one address is ever taken to be shared.
  claim if result is some(next) { next.asks_nobody() == (@reach == @cleared + 1) }

  if @asks_nobody() { return none }
  Search { ..self, reach: @cleared + (@reach - @cleared) / 2, bound: @reach }
}
