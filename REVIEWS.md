# Reviews

## 2027-01-08, at 27249fd

I read all of the package, and called it from a project of its own, on the simulated cable. I tried reservations that change while machines leave and rejoin, wrongly set machines, regular bursts of urgent messages under a flood, the largest target, and queues from 0 bytes to 16 MB. In 3,000 random factories with lists, messages and changing reservations, half of them with faults, nothing went wrong. I found four bugs in cases set up for the purpose.

Unless a case says otherwise, the cable is `Bus<2048, 4096>(Settings { target: 2500 }, 3)`, with machine 1 at place 0 and the others at place 3. Each reserves 100, and has room for lists of 20,000 bytes. "The six" are machines 1, 10, 11, 20, 21 and 30, after they've run for 100,000.

### Bugs, worst first

**1. A machine that asks for less and leaves keeps time for a message that has already gone, and is locked out.** It takes no fault.
- Input: of the six, 10 gets a reservation of 212. It queues urgent messages of 200 and 30 bytes, asks for 40, and leaves. Its last turn carries the 200 bytes. Machine 40 then joins with 1,500, and 10 calls `rejoin()`.
- Right: once it has `left`, 10 has 42, the cost of the one message that's still queued, since "an outsider keeps just enough for the longest" (README.md). Its share of 62 fits in the 112 that's free, so it's let in (rule 4).
- Seen: it has `left` with 212, and is still `refused` 10,000,000 after rejoining, with its urgent message unsent. Asking for the same 40 again makes it 42 at once, and it gets in.

**2. Steady traffic can leave one member with no spare time at all, so that a newcomer that fits is never invited.** It takes no fault, but the cable has to be nearly booked, and the bursts have to come on about every second turn.
- Input: machines 1 to 7, where 5 reserves 600, 7 reserves 1,400 and the rest 0. From time 100,000, all keep their bulk queues full of 256-byte messages (I topped them up every 10). Then, and every 5,070 after, 5 queues six urgent messages of 88 bytes and 7 queues fourteen, which is one turn's worth. At 200,000, machine 40 is switched on with a reservation of 0, and 7 hands over a list of 100 bytes for 1, with a patience of 10,000,000.
- Right: 40 is let in, since the shares come to 2,160 of 2,232 (rule 4). NOTES.md gives bulk no guaranteed time, but only says that such traffic makes a wait "several times longer", and that joining "takes longer".
- Seen: at 100,100,000, some 40,000 rotations later, 40 is still `waiting`. Machine 7 has sent no bulk message since 200,000, while each of the others has sent over 19,000, and its list was `unconfirmed`. When the traffic stops, 40 gets in. The same happens with machines 1 to 5 reserving 0, 0, 900, 0 and 1,200, if they fill those with 88-byte messages on every second turn.

**3. Two machines that share an address and a shorter slot keep all the others from ever forming a circle.** They have to be in step: starting one a byte time later cured it.
- Input: at time 0, two stations with address 1 and a slot of 3 start at place 0 (put on the cable as in test/shared_addresses.stet), with correctly set machines 200, 201 and 202.
- Right: 200, 201 and 202 form a circle (rule 9). README.md's exception is for a slot that's "far too short", and 3 covers this cable. Neither of the pair has got in, so rule 5's exception doesn't apply either.
- Seen: after 100,000,000 there's no member, and the three haven't sent a frame. Machine 200 reads `waiting`, so nothing shows why. On a cable whose slot is 10, a pair left at the default of 4 blocks machines 10, 11 and 12 in the same way. With the right slot, the pair blocks nobody.

**4. A machine that's told to leave may never read `left`.** It takes noise just after the call, while the machine is about to pass on a token that didn't let it in.
- Input: machine 5 is switched on beside the six at 100,000. Call `jam(0, 5)` at 104,537, which loses the token. Stop at 5's `became(:waiting)`, at 104,598, and call its `leave()`, and then `jam(3, 5)`.
- Right: it has `left`. The comment on `leave` says to go on hosting it until then.
- Seen: it's still `waiting` 10,000,000 later, so such a host never shuts down. A second `leave()` makes it `left` at once.

### For the owner to decide

README.md or NOTES.md allows each of these, but each could hurt.
- **One machine's request can put another out for good.** Of the six, 10 asks for 1,700, which has to wait. If 20 restarts, 10 takes its time, and 20 stays `refused`. A spell of 1% damaged frames is enough too: 21 was still out long after it ended. And when 10 asked during a cut, the office (1) was `refused` after the mend. Should a lost member's share be kept for a while?
- **A queued urgent message can keep an outsider out.** Beside the six and a machine with 1,400, machine 50 starts with 212, queues 200 urgent bytes and asks for 40, which would fit. It keeps 212 and stays `refused`. Only a restart can drop the message. The ticket says that an outsider's request is in force at once.
- **A start number that's used twice can deliver a wrong list.** Machine 1 restarted partway through 20,000 bytes with the same number, and sent other bytes with the same size and patience. The saw got 4,700 bytes of the old list and the rest of the new, and the sender was told `delivered`. Nothing checks the list as a whole.
- **A sender that restarts partway blocks the receiver for its whole patience,** even once it's back in the circle. With a patience of 1,000,000, it made another machine's 100-byte list `unconfirmed` after 500,000 on an idle cable.
- **An `unconfirmed` list may have arrived,** as one did when I cut the cable just after its last piece. Sending it again would cut the order twice.
- **Wrongly set machines can own the cable.** Machines 1 and 2 with a target of 2,501 founded the circle, and kept ten correct ones out. When I joined two running circles with different targets, a member of the correct one ended up `mismatched` in 143 of 200 runs.
- **A shared address on both sides of a cut stops others' turns.** After circles 1, 5 and 5, 9 were joined, 9 ended up with no turns in all 50 runs.
- **A member can lose its place when its only partner leaves.** Machines 10 and 11 were the circle, and 1 and 2 were refused, all with 1,000. When 11 left, 1 and 2 founded the next circle, and 10 was `refused`.
- **A circle needs a long silence to start.** One byte time of noise in every 2,500 kept machines 1 and 10 from founding one for as long as it lasted.

I didn't see the harm that README.md names for a lone machine whose slot is far too short: with 4 against 1,000, the circle still recovered from a jam.
