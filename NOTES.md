# Notes

## Rules that must always hold
1. Without faults, my machine gets the token back within twice the target time, whatever the others send, and whoever joins or leaves, as long as another member remains.
2. On each turn, my urgent signals get the reservation that I read as being in force. No machine takes more than its own for them.
3. A bulk frame starts only when the token has come back early. All that's sent for a list is bulk, within the largest payload, so lists take no reserved time.
4. A machine whose reservation would overrun the target rotation is refused. Correctly set machines that fit form a circle or are let into it, whenever they're switched on or rejoin, and whatever their addresses and places. Wrongly set machines that wait beside them don't keep them out. Nor does one that keeps leaving and rejoining, which goes on getting in itself.
5. A machine is never admitted to a circle whose settings differ from its own.
6. After a machine dies, or the token is lost or doubled, the circle comes back by itself, with one token and every live machine that fits. Outsiders that match each other don't take over meanwhile, if they've read `mismatched` beside that circle and their slot covers the cable. If the circle has really gone, they can found their own. But once both stations with one address have got in, recovery isn't promised until one is switched off.
7. A message never arrives damaged, twice, out of order within its queue, or at the wrong machine. Without faults, none is lost.
8. A machine that has `left` has nothing more to send, so its host may stop. Its rejoining costs nobody a message: it waits to be invited, and only tries to found a circle after a silence that it has heard since.
9. A list reaches my saw exactly as it was handed over and at most once, or not at all, even if either machine restarts. It stays untouched until the program releases it.
10. Each accepted list gets exactly one outcome, and no more of it is sent afterwards. If I'm told `delivered`, the saw got it. When a dropped list starts again, only getting further than before counts as progress, so that it can't go without an outcome for ever.
11. A list survives damage, cuts, lost tokens and a lost place in the circle, as long as its patience lasts.
12. Lists and ordinary bulk messages don't starve each other, and neither is mistaken for the other. A sender with list after list can't keep another waiting for ever.
13. Changing my reservation doesn't cost my machine its place in the circle, or a list that's under way. A request for more than the circle has room for waits until there's room, or until it's replaced. Meanwhile the machine keeps the reservation that it has, and comes back with that if it loses its place. But if it was told to leave, or asks again while it's outside, the new one is in force at once. This doesn't cover a reservation that grew while a fault hid other members, after which the machine that grew may be among those that no longer fit.
14. A smaller reservation never drops a queued urgent message. A member keeps its old reservation until all that cost more have gone, even past its third turn. An outsider, however it came to be one, keeps just the cost of the longest that's still queued, and gives up the rest when they've gone.
15. A station never needs more memory than its timers, two fixed queues, and any room for lists with its fixed bookkeeping, and nothing on the cable can crash it.

Rules 9 to 12 promise nothing for a shared address, or for damage that the checksum misses. README.md has the known limits of the others.

## Other rules

**Turns**
- Urgent messages use only the reservation, and never spare time.
- Spare time doesn't run while a station sends urgent messages, so if the token came back early, its bulk may start after the target by as long as those took.
- A station's first turn has no spare time, and nor does the turn in which it replaces a lost token.
- Invitations use spare time too, so joining takes longer under a flood. But between one search for newcomers and the next, a station always gets to send some bulk.
- A message for an address that nobody else has is sent, and lost.

**Getting in**
- A station that's alone gets no turns, since a circle needs two. It invites others now and then.
- A cable has one circle. Other stations that match each other stay out until it ends.
- A station lets in at most one newcomer on each turn. The pause of `invite_every` is forgotten when a station joins a circle anew.
- Of several that answer, the nearest to the inviter is let in. But if it has gone again by that inviter's next search, those behind it come first, and it waits for the search after. Those behind any that left partway through a search come first too. A founder chooses its partner in the same way.
- A refused station keeps listening, and joins when there's room. Time that comes free goes to the first that it's enough for, with no regard to how long any has waited. A member that wants more tries on each turn, so it's usually ahead of a refused station, which needs an invitation.
- The share of a station that has left or died is free again after one whole lap without it. Time that a member gives up is free from the next lap on.
- A newcomer whose token has unknown bookings, as after a lost token, is `waiting` again and not `refused`. So is a refused station whose reservation has fallen.
- A station stays `mismatched` until one that matches invites or refuses it, or it leaves, even if the other has been switched off. On a cable with no circle, a correctly set station is `mismatched` too once a wrongly set one has invited it.
- An outsider that's trying to found a circle gives up that try if its reservation grows, since it offered room that it no longer has.

**Silence and faults**
- The member with the lowest address replaces a lost token, after a silence of about `2 * (slot + 1) * (address + 2)`. So low addresses make for a quick recovery.
- On a cable with no circle, the first invitation comes after about `2 * (slot + 1) * (address + 257)`. Outsiders try in order of address, going on from the last that tried, and one whose address has been passed in this round waits `2 * (slot + 1) * 256` longer.
- An outsider's longer wait for a circle with other settings is cut short once that circle has no member and somebody has tried to found one. So if faults put all of its members out, they get the first try, but not a second.
- After a fault, a live station may be passed over. It then has to be invited again, and may find that its place has gone. When two circles merge, those that no longer fit are refused.
- On a quiet cable that's many frames long, two tokens can go around unnoticed until an invitation, and a message that's sent meanwhile may be lost.

**Lists**
- A machine has to be in the circle to start receiving a list, and to confirm it, since it has to answer.
- Lists get a receiver's room in the order in which it first heard of them. One that's waiting is passed over while its sender is silent for twice its longest pause so far and twice the target, or for its patience if that's less. One that's too large is told so even while the room is in use.
- A half-received list that has been silent for its patience is dropped when another list asks for the room. If its own sender is heard first, it goes on. It's dropped at once if its sender offers another list.
- A list isn't started again for a receiver that has restarted since it gave the list its room, so that one is `unconfirmed`.

**The simulated cable**
- It refuses a second machine at an address. It checks a machine's lateness against the cable's slot, and its reservation against its own settings.
