// A binary search for the nearest station that will answer a call. Each call asks every station
// within some reach. If several answer they garble each other, and the caller tries a shorter
// reach.

// The nearest is farther away than `cleared`, and no farther than `bound`.
pub type Search { cleared: u8, pub readonly reach: u8, bound: u8 } where cleared < reach <= bound

// The first call asks everyone, since usually one station answers or none does.
pub fn Search.within(bound: u8) -> Search {
  require bound >= 1

  Search { cleared: 0, reach: bound, bound }
}

// Returns none if there's nobody to find.
pub fn Search.after_silence(self) -> Search? {
  claim (result is none) == (@reach == @bound)
  claim if result is some(next) { next.cleared == @reach and next.bound == @bound }

  if @reach == @bound { return none }
  Search { cleared: @reach, reach: @bound - (@bound - @reach) / 2, bound: @bound }
}

// Returns none if only one address could have answered, so that the noise had another cause.
pub fn Search.after_noise(self) -> Search? {
  claim (result is none) == (@reach == @cleared + 1)
  claim if result is some(next) {
    next.cleared == @cleared and next.bound == @reach and next.reach < @reach
  }

  if @reach - @cleared == 1 { return none }
  Search { cleared: @cleared, reach: @cleared + (@reach - @cleared) / 2, bound: @reach }
}
