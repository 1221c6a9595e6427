// When a station searches for newcomers, and whose turn it is among those that answer.
//
// A search takes the nearest that answers, which then invites the rest. But if that one has gone
// again by the next search, it may never have had the time, so those behind it come first.

import ./address { Address, distance }
import ./call { Call }
import ./search { Search }
import ./timing { Instant, Settings, Time }

pub type Newcomers {
  progress: Progress = :due(0),
  // How far the last search got, if that may have left others waiting.
  left_off: Distance? = none,
}

// From this station to another.
type Distance = u8 where it > 0

// A member's progress in inviting newcomers into the gap between it and its successor.
type Progress =
  | due(Instant)
  | narrowing(Search)
  | admitting  // It has chosen a newcomer, and is yet to pass it the token.
  | finished

pub type Finding = newcomer(Address) | unfinished(Search) | nobody

pub fn Newcomers.new() -> Newcomers { Newcomers {} }

// Whose turn it is. A founder chooses its partner in the same way as a member does a newcomer.

pub fn Newcomers.choose(edit self, call: Call, inviter: Address) -> Finding {
  if call.is_crowded()
      and @left_off is some(passed)
      and call.search.beyond(passed) is some(search) {
    return :unfinished(search)
  }

  if call.answers is :nearest(newcomer) {
    are_others_waiting = call.is_crowded() or not call.search.reaches_end()
    @left_off = if are_others_waiting { Distance.of(distance(inviter, newcomer)) } else { none }
    return :newcomer(newcomer)
  }

  if call.next_search() is some(search) { return :unfinished(search) }

  // If those that it had narrowed down to have stopped answering, there may be others behind them.
  @left_off = if call.answers is :silence and call.search.nearer_bound() is some(bound) {
    Distance(bound)
  } else {
    none
  }

  :nobody
}

// The newcomer at the next address has stayed, so there's nobody to ask, and it invites the rest.
fn Newcomers.skip_search(edit self) {
  @left_off = none
  @progress = :finished
}

// When a member searches

// A station that has just joined a circle searches at its first chance.
pub fn Newcomers.end_pause(edit self) { @progress = :due(0) }

// Whom to ask now, if anyone. Call this only in spare time. `vacancies` is the size of the gap.
pub fn Newcomers.next_search(edit self, now: Time, vacancies: u8, settings: Settings) -> Search? {
  if vacancies == 0 and @left_off is none { return none }
  match @progress {
    :due(time) if now < time => {}
    :due(_) | :narrowing(_) if vacancies == 0 => @skip_search()
    :due(_) => return Search.within(vacancies)
    :narrowing(search) => return search
    // The newcomer isn't in the bookings yet, so the room that they show isn't free.
    :admitting => {}
    // The pause starts only now, when there's time for bulk, so that invitations can't take it all.
    :finished => @progress = :due(now + settings.invite_every * settings.target)
  }

  none
}

// Returns the newcomer that the token has to go to next, if this call has found one.
pub fn Newcomers.finish_call(edit self, call: Call, inviter: Address) -> Address? {
  finding = @choose(call, inviter)
  @progress = match finding {
    :newcomer(_) => :admitting
    :unfinished(search) => :narrowing(search)
    :nobody => :finished
  }

  if finding is :newcomer(newcomer) { newcomer } else { none }
}

// The token has been passed on.
pub fn Newcomers.finish_admitting(edit self) {
  if @progress is :admitting { @progress = :finished }
}

pub spec fn Newcomers.is_admitting(self) -> Bool { @progress is :admitting }
