# Notes

## Open questions
None.

## Rules that must always hold
1. Without faults, my machine gets the token back within twice the target time, whatever the others send, and whoever joins or leaves, as long as another member remains.
2. On each turn, my urgent signals get the time that I reserved. No machine takes more than it reserved for them.
3. A bulk frame starts only when the token has come back early.
4. A machine whose reservation would overrun the target rotation is refused, and one that fits is let in.
5. After a machine dies, or the token is lost or doubled, the circle comes back by itself, with one token and every live machine that fits. But once both stations with one address have got in, recovery isn't promised until one is switched off.
6. A message never arrives damaged, twice, out of order within its queue, or at the wrong machine. Without faults, none is lost.
7. A station never needs more memory than its timers, two fixed queues, and any room for lists with its fixed bookkeeping, and nothing on the cable can crash it.
8. A machine is never admitted to a circle whose settings differ from its own.
9. A correctly set machine that fits is let in, even while wrongly set ones wait beside it.
10. A list reaches my saw exactly as it was handed over and at most once, or not at all, even if either machine restarts. It stays untouched until the program releases it.
11. If I'm told `delivered`, the saw got it. Each accepted list gets exactly one outcome, and no more of it is sent afterwards.
12. Lists take no reserved time: all that's sent for one is bulk, within the largest payload. Lists and ordinary bulk messages don't starve each other, and neither is mistaken for the other.
13. A list survives damage, cuts, lost tokens and a lost place in the circle, as long as its patience lasts. A sender with list after list can't keep another waiting for ever.
14. Changing my reservation doesn't cost my machine its place in the circle, or a list that's under way. That doesn't cover a reservation that grew while a fault hid other members, after which the machine that grew may be among those that no longer fit.
15. The reservation that I read as being in force is the one that my machine really has.
16. When a dropped list starts again, only getting further than before counts as progress, so that it can't go without an outcome for ever.
17. A member that asks for more than the circle has room for keeps its place and the reservation that it has. The request waits until there's room, or until it's replaced.
18. A smaller reservation never drops a queued urgent message. A member keeps its old reservation until all that cost more have gone, even past its third turn. An outsider's falls at once, but only to the cost of the longest, and the rest of the way when they've gone. That's the longest that's still queued, however it came to be outside, so a machine that has left keeps no time that it doesn't need.
19. A member that loses its place while it's waiting for a larger reservation comes back with the one that it had, and the request goes on waiting. If it was told to leave, or asks again while it's outside, the new one is in force at once.
20. Correctly set machines form a circle whenever they're switched on or rejoin, whatever their addresses and places.
21. A circle that loses its token or a member comes back, though `mismatched` machines that match each other wait beside it, if they've read `mismatched` beside that circle and their slot covers the cable. If the circle has really gone, they can found their own.
22. A machine that has `left` has nothing more to send, so its host may stop. Its rejoining costs nobody a message: it waits to be invited, and only tries to found a circle after a silence that it has heard since.
23. A machine that keeps leaving and rejoining keeps no other out, and goes on getting in itself.

Rules 10 to 13 promise nothing for a shared address, or for damage that the checksum misses.

## Other rules
- A station is refused if the reservations, one token pass for each station and one longest frame would together exceed the target. If reservations alone could fill it, the bound of twice the target would break.
- A message is sent once, even if noise destroys it. Only lists are acknowledged and sent again.
- A station that's alone gets no turns, since a circle needs two. It keeps its queues and invites others now and then. So when the only other member leaves, a station loses its place with no fault, and two that were refused may found the next circle without it.
- Spare time doesn't run while a station sends urgent messages, so if the token came back early, its bulk may start after the target by as long as those took.
- Recovery may take as long as `invite_every`. A station that a fault has put out waits to be invited. On a quiet cable that's many frames long, two tokens can go around unnoticed until an invitation, and a message that's sent meanwhile may be lost.
- Urgent messages use only the reservation, and never spare time. One that could never fit it is refused by `send`. So is one that's over a smaller reservation that has been asked for, or a stream of them could put the change off for ever.
- A member's new reservation comes into force at the start of a turn, by its third after asking, with no new invitation. An outsider's is in force at once. Rules 17 to 19 give the exceptions. Only the last request counts, and asking for the one in force cancels it.
- A request that would overrun the target even on an empty cable fails, and leaves any earlier one standing.
- An `invited` station has answered for the reservation that it had, so a larger one waits for its first turn. A smaller one is in force at once.
- An outsider that's trying to found a circle gives up that try if its reservation grows, since it offered room that it no longer has.
- Time that comes free goes to the first that it's enough for, with no regard to how long any has waited. A member that wants more tries on each turn, so it's usually ahead of a refused station, which needs an invitation.
- Bulk has no guaranteed time. When every station has some waiting, each gets the spare time about once in as many rotations as there are stations. Urgent traffic that comes and goes can make a wait several times longer.
- Invitations use spare time too, so joining takes longer under a flood. But between one search for newcomers and the next, a station always gets to send some bulk. A station lets in at most one newcomer on each turn. The pause of `invite_every` is forgotten when a station joins a circle anew.
- Of several that answer, the nearest to the inviter is let in. But if it has gone again by that inviter's next search, those behind it come first, and it waits for the search after. Those behind any that left partway through a search come first too. A founder chooses its partner in the same way.
- A station's first turn has no spare time, and nor does the turn in which it replaces a lost token.
- A refused station keeps listening, and joins when there's room. Of several that compete for the room, the first to be let in wins, with no regard to how long they've waited.
- A station is `refused` only when a frame has shown too little room for it. A newcomer whose token has unknown bookings, as after a lost token, is `waiting` again, and so is a refused station whose reservation has fallen.
- A station stays `mismatched` until one that matches invites or refuses it, or it leaves, even if the other has been switched off. On a cable with no circle, a correctly set station is `mismatched` too once a wrongly set one has invited it.
- A cable has one circle. The first two stations that match found it, whichever settings they have, and others that match each other stay out until it ends.
- An outsider that has heard a circle with other settings waits for about `2 * (slot + 1) * 768` of silence, by that circle's slot, before its own wait to found one starts. That's cut short once that circle has no member and somebody has tried to found one. So if faults put all of its members out, they get the first try, but not a second.
- The simulated cable refuses a second machine at an address. It checks a machine's lateness against the cable's slot, and its reservation against its own settings.
- The share of a station that has left or died is free again after one whole lap without it. Time that a member gives up is free from the next lap on.
- A station outside the circle still receives messages, and keeps those that it has queued until it's let in. A message for an address that nobody else has is sent, and lost.
- The member with the lowest address replaces a lost token, after a silence of about `2 * (slot + 1) * (address + 2)`. So low addresses make for a quick recovery. On a cable with no circle, the first invitation comes after about `2 * (slot + 1) * (address + 257)`. Outsiders try in order of address, going on from the last that tried, and one whose address has been passed in this round waits `2 * (slot + 1) * 256` longer.
- After a fault, a live station may be passed over. It then has to be admitted again, and may find that its place has gone. When two circles merge, those that no longer fit are refused.
- A list is under way until its program has taken the outcome, so that the next can't overwrite that.
- Being given the receiver's room counts as progress, and waiting for it doesn't. A list that's too large is told so even while the room is in use.
- Lists get a receiver's room in the order in which it first heard of them. One that's waiting is passed over while its sender is silent for twice its longest pause so far and twice the target, or for its patience if that's less.
- A half-received list that has been silent for its patience is dropped when another list asks for the room. If its own sender is heard first, it goes on. It's dropped at once if its sender offers another list.
- A list isn't started again for a receiver that has restarted since it gave the list its room, so that one is `unconfirmed`.
- A machine has to be in the circle to start receiving a list, and to confirm it, since it has to answer.
- When both are waiting, a machine's ordinary bulk messages and its frames for lists take turns, a frame each.
