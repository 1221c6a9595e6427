// How a station's reservation comes to be the one that its host has asked for.

part of access

// Returns false, and changes nothing, if it would overrun the target even on an empty cable.
pub fn Access.ask<n>(edit self, reservation: Span, urgent: Queue<n>) -> Bool {
  claim result == (@settings.share(reservation) + @settings.overrun() <= @settings.target)
  claim if result {
    @asked == reservation and @has_counted(urgent.entries)
  } else {
    self == old self
  }

  if @settings.share(reservation) > @capacity { return false }
  (count, longest) = urgent.count_over(reservation - @settings.message_cost(0))
  @asked = reservation
  @oversize_count = count
  if @standing is not :member { @shrink_outside(() => longest) }

  // An invited station has answered for the reservation that it has, and there may be no more room.
  if @standing is not :member | :invited { @grow_outside() }
  true
}

// An outsider can't send what's oversize until it's let in, so it keeps just enough for that.
// Finding the size of the longest urgent message may take a pass over the whole queue.
fn Access.shrink_outside(edit self, find_longest: pure fn() -> PayloadSize) {
  needed = if @oversize_count > 0 { @settings.message_cost(find_longest()) } else { @asked }
  if needed >= @reservation { return }
  @reservation = needed
  if @standing is :refused { @standing = :waiting }
}

fn Access.grow_outside(edit self) {
  if @asked <= @reservation { return }
  @reservation = @asked

  // A founder has offered all the room that its old reservation left.
  if @phase is :collecting(call) and call.purpose is :found_circle { @phase = :idle }
}

// These two are for the start of a turn. The time that's given up stays booked until the next lap.
fn Access.shrink(edit self) {
  if @asked < @reservation and @oversize_count == 0 { @reservation = @asked }
}

// More time is booked like a newcomer's share. If there's no room, it's tried again on each turn.
fn Access.grow(edit self) {
  if @asked > @reservation and @ledger.admit(@asked - @reservation, @capacity) {
    @reservation = @asked
  }
}
