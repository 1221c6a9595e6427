// Hosts a real Station that rejoins, after its host may have stopped for any length of time.

import ../tokenbus { Span, Time }
import ./host { Node }

// What its host can do next. The times are counted from when it resumed.
pub type Call = poll(Span) | signal_began | signal_ended(Span, List<u8>)

// Returns when it first speaks without having been invited, if it does.
pub fn rejoin(edit station: Node, resumed: Time, calls: [Call]) -> Time? {
  spec settings = old station.link.settings
  proved require station.link.standing is :left and resumed <= 1 << 61
  claim never panics

  // That's longer than any member waits to replace a lost token.
  claim if result is some(time) { time - resumed > 256 * settings.reply_time() }

  var out = List.filled(station.settings().longest_frame(), u8(0))
  station.rejoin()
  for call in calls {
    invariant station.link.settings == settings and station.link.waits_from(resumed)

    match call {
      :poll(after) => if station.poll(resumed + after, edit out) is not none {
        return resumed + after
      }
      :signal_began => station.signal_began()
      :signal_ended(after, bytes) => _ = station.signal_ended(resumed + after, bytes)
    }

    if station.standing() is :invited { break }
  }

  none
}
