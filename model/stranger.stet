// Hosts two real Stations whose settings differ. The bound in proved.stet is only for stations that
// have the same, so this shows that they keep apart.

import ../tokenbus { Time }
import ./host { Node }

// Nothing that a station writes can invite an outsider that has other settings, or let it in.
pub fn hear_stranger(edit outsider: Node, edit stranger: Node, sent: Time, heard: Time) {
  proved require outsider.link.settings != stranger.link.settings
  proved require outsider.link.standing is not :member
  proved require outsider.link.inviter != stranger.link.address
  claim outsider.link.standing is not :member and outsider.link.inviter == old outsider.link.inviter

  var out = List.filled(stranger.settings().longest_frame(), u8(0))
  size = stranger.poll(sent, edit out) else return
  outsider.signal_began()
  _ = outsider.signal_ended(heard, out[..size])
}
