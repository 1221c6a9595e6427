# Notes

## Open questions
- **What counts against the target rotation?** SPEC.md names only reservations. But passing the token takes time, and a bulk frame that starts in time may end late, so the bound of twice the target would break if reservations alone could fill it. A station is refused if the reservations, one token pass for each station and one longest frame would together exceed the target.
- **Should a frame that noise destroys be sent again?** SPEC.md only asks to recover tokens. A message is sent once, and acknowledging it is left to the program above the link.
- **Does a station that's alone get turns?** It doesn't: a circle needs two. It keeps its queues and invites others now and then. If it passed a token to itself, a machine that was plugged back in would talk over the working circle.

## Rules that must always hold
1. Without faults, my machine gets the token back within twice the target time, whatever the others send, and whoever joins or leaves.
2. On each turn, my urgent signals get the time that I reserved. No machine takes more than it reserved for them.
3. A bulk frame starts only when the token has come back early.
4. A machine whose reservation would overrun the target rotation is refused, and one that fits is let in.
5. After a machine dies, or the token is lost or doubled, the circle comes back by itself, with one token and every live machine that fits.
6. A message never arrives damaged, twice, out of order within its queue, or at the wrong machine. Without faults, none is lost.
7. A station never needs more memory than its timers and two fixed queues, and nothing on the cable can crash it.
