# Notes

## Open questions
- **Should a circle recover when both stations with one address have got in?** Noise or a cut can let both in, and they can then deny other members their turns until one is switched off. The owner promised such a pair nothing, so rule 5 is taken not to cover it. Telling the two apart would need something that each has alone, such as a serial number.

## Rules that must always hold
1. Without faults, my machine gets the token back within twice the target time, whatever the others send, and whoever joins or leaves, as long as another member remains.
2. On each turn, my urgent signals get the time that I reserved. No machine takes more than it reserved for them.
3. A bulk frame starts only when the token has come back early.
4. A machine whose reservation would overrun the target rotation is refused, and one that fits is let in.
5. After a machine dies, or the token is lost or doubled, the circle comes back by itself, with one token and every live machine that fits.
6. A message never arrives damaged, twice, out of order within its queue, or at the wrong machine. Without faults, none is lost.
7. A station never needs more memory than its timers and two fixed queues, and nothing on the cable can crash it.
8. A machine is never admitted to a circle whose settings differ from its own.
9. A correctly set machine that fits is let in, even while wrongly set ones wait beside it.

## Other rules
- A station is refused if the reservations, one token pass for each station and one longest frame would together exceed the target. If reservations alone could fill it, the bound of twice the target would break.
- A message is sent once, even if noise destroys it. Acknowledging it is left to the program above the link.
- A station that's alone gets no turns, since a circle needs two. It keeps its queues and invites others now and then. So when the only other member leaves, a station loses its place with no fault, and two that were refused may found the next circle without it.
- Spare time doesn't run while a station sends urgent messages, so if the token came back early, its bulk may start after the target by as long as those took.
- Recovery may take as long as `invite_every`. A station that a fault has put out waits to be invited. On a quiet cable that's many frames long, two tokens can go around unnoticed until an invitation, and a message that's sent meanwhile may be lost.
- Urgent messages use only the reservation, and never spare time. One that could never fit it is refused by `send`.
- Bulk has no guaranteed time. When every station has some waiting, each gets the spare time about once in as many rotations as there are stations. Urgent traffic that comes and goes can make a wait several times longer.
- Invitations use spare time too, so joining takes longer under a flood. But between one search for newcomers and the next, a station always gets to send some bulk. A station lets in at most one newcomer on each turn. The pause of `invite_every` is forgotten when a station joins a circle anew.
- A station's first turn has no spare time, and nor does the turn in which it replaces a lost token.
- A refused station keeps listening, and joins when there's room. Of several that fit, the first to be invited wins, with no regard to how long they've waited.
- A station is `refused` only when a frame has shown too little room for it. A newcomer whose token has unknown bookings, as after a lost token, is `waiting` again.
- A station stays `mismatched` until one that matches invites or refuses it, or it leaves, even if the other has been switched off. On a cable with no circle, a correctly set station is `mismatched` too once a wrongly set one has invited it.
- A cable has one circle. The first two stations that match found it, whichever settings they have, and others that match each other stay out until it ends.
- The simulated cable refuses a second machine at an address. It checks a machine's lateness against the cable's slot, and its reservation against its own settings.
- The share of a station that has left or died is free again after one whole lap without it.
- A station outside the circle still receives messages, and keeps those that it has queued until it's let in. A message for an address that nobody else has is sent, and lost.
- The member with the lowest address replaces a lost token, after a silence of about `2 * (slot + 1) * (address + 2)`. So low addresses make for a quick recovery. On a cable with no circle, the first invitation comes after about `2 * (slot + 1) * (address + 257)`.
- After a fault, a live station may be passed over. It then has to be admitted again, and may find that its place has gone. When two circles merge, those that no longer fit are refused.
