// An invitation or a roll call that a station has made, and what it has heard back so far.

import ./address { Address, distance }
import ./search { Search }
import ./timing { Instant }

pub data Call {
  purpose: Purpose,
  search: Search,
  closes: Instant,
  answers: Answers = :silence,
  has_several_answers: Bool = false,
}

pub type Purpose = found_circle | fill_gap | skip_dead
pub type Answers = silence | noise | nearest(Address)

pub fn Call.hear_answer(edit self, from: Address, caller: Address) {
  // On a long cable, several answers can arrive one after another, all undamaged.
  @has_several_answers = @answers is not :silence
  @answers = match @answers {
    :noise => :noise
    // Two newcomers share this address, and would both take a token that was sent to it.
    :nearest(other) if other == from and @purpose is not :skip_dead => :noise
    :nearest(other) if distance(caller, other) < distance(caller, from) => :nearest(other)
    :nearest(_) | :silence => :nearest(from)
  }
}

pub fn Call.is_crowded(self) -> Bool { @answers is :noise or @has_several_answers }

// Returns none if the search is over, whether or not it found anyone.
pub fn Call.next_search(self) -> Search? {
  match @answers {
    :silence => @search.after_silence()
    :noise => @search.after_noise()
    :nearest(_) => none
  }
}
