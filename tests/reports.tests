// Follows each station by the simulated cable's events alone, which have to tell all of its story.

import ../tokenbus { Standing }

pub type Report { standing: Standing = :waiting, last_turn: Int? = none }

pub fn Report.new() -> Report { Report {} }

pub fn Report.see_standing(edit self, standing: Standing) {
  expect standing != @standing
  @standing = standing
  if standing is not :member { @last_turn = none }
}

pub fn Report.see_token(edit self, time: Int, rotation: Int?) {
  expect rotation == @last_turn.map(then => time - then)
  @last_turn = time
}

// Takes what the station itself says.
pub fn Report.check(self, standing: Standing, last_turn: Int?) {
  expect standing == @standing
  if standing is :member { expect last_turn == @last_turn }
}
