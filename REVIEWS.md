# Reviews

## 2027-01-08, at 27249fd

I read all of the package, and called it from a project of its own, on the simulated cable. I tried reservations that change while machines leave and rejoin, wrongly set machines, regular bursts of urgent messages under a flood, the largest target, and queues from 0 bytes to 16 MB. In 3,000 random factories with lists, messages and changing reservations, half of them with faults, nothing went wrong. I found four bugs in cases set up for the purpose.

Unless a case says otherwise, the cable is `Bus<2048, 4096>(Settings { target: 2500 }, 3)`, with machine 1 at place 0 and the others at place 3. Each reserves 100, and has room for lists of 20,000 bytes. "The six" are machines 1, 10, 11, 20, 21 and 30, after they've run for 100,000.

### Bugs, worst first

**1. A machine that asks for less and leaves keeps time for a message that has already gone, and is locked out.** It takes no fault.
- Input: of the six, 10 gets a reservation of 212. It queues urgent messages of 200 and 30 bytes, asks for 40, and leaves. Its last turn carries the 200 bytes. Machine 40 then joins with 1,500, and 10 calls `rejoin()`.
- Right: once it has `left`, 10 has 42, the cost of the one message that's still queued, since "an outsider keeps just enough for the longest" (README.md). Its share of 62 fits in the 112 that's free, so it's let in (rule 4).
- Seen: it has `left` with 212, and is still `refused` 10,000,000 after rejoining, with its urgent message unsent. Asking for the same 40 again makes it 42 at once, and it gets in.

**2. Steady traffic can leave one member with no spare time at all, so that a newcomer that fits is never invited.** It takes no fault, but the cable has to be nearly booked, and the bursts have to come on about every second turn.
- Input: machines 1 to 7, where 5 reserves 600, 7 reserves 1,400 and the rest 0. From time 100,000, all keep their bulk queues full of 256-byte messages (I topped them up every 10). Then, and every 5,070 after, 5 queues six urgent messages of 88 bytes and 7 queues fourteen, which is one turn's worth. At 200,000, machine 40 is switched on with a reservation of 0, and 7 hands over a list of 100 bytes for 1, with a patience of 10,000,000.
- Right: 40 is let in, since the shares come to 2,160 of 2,232 (rule 4). NOTES.md gives bulk no guaranteed time, but only says that such traffic makes a wait "several times longer", and that joining "takes longer".
- Seen: at 100,100,000, some 40,000 rotations later, 40 is still `waiting`. Machine 7 has sent no bulk message since 200,000, while each of the others has sent over 19,000, and its list was `unconfirmed`. When the traffic stops, 40 gets in. The same happens with machines 1 to 5 reserving 0, 0, 900, 0 and 1,200, if they fill those with 88-byte messages on every second turn.

**3. Two machines that share an address and a shorter slot keep all the others from ever forming a circle.** They have to be in step: starting one a byte time later cured it.
- Input: at time 0, two stations with address 1 and a slot of 3 start at place 0 (put on the cable as in test/shared_addresses.stet), with correctly set machines 200, 201 and 202.
- Right: 200, 201 and 202 form a circle (rule 9). README.md's exception is for a slot that's "far too short", and 3 covers this cable. Neither of the pair has got in, so rule 5's exception doesn't apply either.
- Seen: after 100,000,000 there's no member, and the three haven't sent a frame. Machine 200 reads `waiting`, so nothing shows why. On a cable whose slot is 10, a pair left at the default of 4 blocks machines 10, 11 and 12 in the same way. With the right slot, the pair blocks nobody.

**4. A machine that's told to leave may never read `left`.** It takes noise just after the call, while the machine is about to pass on a token that didn't let it in.
- Input: machine 5 is switched on beside the six at 100,000. Call `jam(0, 5)` at 104,537, which loses the token. Stop at 5's `became(:waiting)`, at 104,598, and call its `leave()`, and then `jam(3, 5)`.
- Right: it has `left`. The comment on `leave` says to go on hosting it until then.
- Seen: it's still `waiting` 10,000,000 later, so such a host never shuts down. A second `leave()` makes it `left` at once.

### For the owner to decide

README.md or NOTES.md allows each of these, but each could hurt.
- **One machine's request can put another out for good.** Of the six, 10 asks for 1,700, which has to wait. If 20 restarts, 10 takes its time, and 20 stays `refused`. A spell of 1% damaged frames is enough too: 21 was still out long after it ended. And when 10 asked during a cut, the office (1) was `refused` after the mend. Should a lost member's share be kept for a while?
- **A queued urgent message can keep an outsider out.** Beside the six and a machine with 1,400, machine 50 starts with 212, queues 200 urgent bytes and asks for 40, which would fit. It keeps 212 and stays `refused`. Only a restart can drop the message. The ticket says that an outsider's request is in force at once.
- **A start number that's used twice can deliver a wrong list.** Machine 1 restarted partway through 20,000 bytes with the same number, and sent other bytes with the same size and patience. The saw got 4,700 bytes of the old list and the rest of the new, and the sender was told `delivered`. Nothing checks the list as a whole.
- **A sender that restarts partway blocks the receiver for its whole patience,** even once it's back in the circle. With a patience of 1,000,000, it made another machine's 100-byte list `unconfirmed` after 500,000 on an idle cable.
- **An `unconfirmed` list may have arrived,** as one did when I cut the cable just after its last piece. Sending it again would cut the order twice.
- **Wrongly set machines can own the cable.** Machines 1 and 2 with a target of 2,501 founded the circle, and kept ten correct ones out. When I joined two running circles with different targets, a member of the correct one ended up `mismatched` in 143 of 200 runs.
- **A shared address on both sides of a cut stops others' turns.** After circles 1, 5 and 5, 9 were joined, 9 ended up with no turns in all 50 runs.
- **A member can lose its place when its only partner leaves.** Machines 10 and 11 were the circle, and 1 and 2 were refused, all with 1,000. When 11 left, 1 and 2 founded the next circle, and 10 was `refused`.
- **A circle needs a long silence to start.** One byte time of noise in every 2,500 kept machines 1 and 10 from founding one for as long as it lasted.

I didn't see the harm that README.md names for a lone machine whose slot is far too short: with 4 against 1,000, the circle still recovered from a jam.

## 2027-01-08, at 4dc676a

The code is the same as above, so those four bugs still stand. I read the package, and looked where that review didn't: founders that speak at once on long cables, wrongly set machines that wait beside a circle when it has a fault, machines that keep coming and going, a host that stops once it has `left`, and lists with a large target. I found four more bugs. The cable, the machines and "the six" are as above, unless a case says otherwise.

I also ran 80,000 random factories with slots of up to 1,000. In a quarter each, founders were timed to collide, all rejoined a silent cable together, one machine died under a flood, or machines left, rejoined and changed reservations in quick succession. Two hit bug 2. In the rest, every live machine got in and kept its place, and without faults no urgent message was lost and no rotation was too long. An importer with other queue sizes (100 and 777) was released in 21 s.

### Bugs, worst first

**1. One lost token lets two `mismatched` machines put a whole running circle out for good.** The two have to match each other and have a shorter slot, and all the members need high addresses.
- Input: machines 210, 211 and 212 form a circle. At 100,000, machines 1 and 2 are switched on at place 0 with a slot of 3, and become `mismatched`. At 200,000, call `jam(0, 20)`. Switching off 212 partway through a frame does the same.
- Right: the circle comes back with every live member (rules 5 and 9). Neither of README.md's exceptions applies: only one circle was running, and a slot of 3 covers this cable. Even of a slot that's far too short, it says that the machine "stays out".
- Seen: 1 and 2 are a circle by 202,147, and 210, 211 and 212 are `mismatched` from 202,209. They still are 10,000,000 later. It happened for every lowest member from 205 up. With two machines left at the default slot of 4, it happened from 116 up on a cable whose slot is 10, and from 24 up on one whose slot is 50.

**2. Four correctly set machines on a long cable may never form a circle.** It takes no fault and no shared address.
- Input: `Bus<2048, 4096>(Settings { target: 2500, slot: 50 }, 50)`. Switch on 2 and 3 at place 50 at time 0, and 1 and 4 at place 0 at time 100.
- Right: all four get in (rule 4), since their shares come to 664 of 2,186.
- Seen: after 100,000,000, none has ever been a member, and all four read `invited`. Restarting machine 3 cured it. Any start from 87 to 117 failed too. With a length and slot of 100 that window is 131 wide, and below 35 I found none. The two random factories that failed had five and seven machines, with addresses such as 3, 96, 152, 251 and 253, and one began with `rejoin()` calls.

**3. A machine that keeps leaving and rejoining keeps a newcomer out of an almost empty circle.** It takes no fault and no bulk traffic.
- Input: beside the six, switch on 5 and 7 at 100,000. Then, and every 10,000 after, 5 queues an urgent message of 8 bytes and calls `rejoin()`. It calls `leave()` as it sends that.
- Right: 7 is let in, since all eight shares come to 960 of 2,232 (rule 4). NOTES.md's "the first to be invited wins" is about machines that compete for room.
- Seen: by 10,100,000, machine 7 has been `invited` 970 times and never a member. It got in within 20,000 once 5 stopped. Periods of 2,500 and 6,250 kept it out too, but 10,500 didn't, and nor did a visitor at address 8.

**4. A machine that wasn't hosted while it had `left` speaks out of turn when it rejoins, and destroys others' urgent messages.** The comment on `leave` says to go on hosting it "until it has `left`", and that its queues are kept until it rejoins. Nothing says that it has to hear the cable in between.
- Input: of the six, 10 leaves. To play a host that stops, copy its station at `became(:left)`. At 120,000, machines 1, 11, 20 and 21 each queue 20 urgent messages of 8 bytes for 30. At 120,012, when the cable is silent where 10 stands, put the copy back and call `rejoin()`.
- Right: 10 waits to be invited, and all 80 messages arrive (rule 6), as they do if it's hosted throughout.
- Seen: 10 sends a frame at once, and 79 arrive. Of 500 successive times to rejoin, 358 lost one or two messages. So did 9 of the 10 among them at which the cable was silent, where the host had no signal to report. Being away for 3,000 did no harm, and for 6,000 did.

### For the owner to decide

README.md or NOTES.md allows each of these, but each could hurt.
- **Two saws with one address both get the list.** Beside the six, a second machine 10 stayed `waiting`, as README.md says. Both then got all 20,000 bytes of a list, and the sender was told `delivered`. An order number wouldn't stop each from cutting it once. Should a station report that it has heard its own address?
- **A list can't be withdrawn, so one saw's restart stops the office's lists to all the others.** Machine 10 restarted partway through a list with a patience of 1,000,000. It was a member again within 20,000, but that list could no longer finish, and machine 1 couldn't send another until the patience had run out.
- **One broken receiver keeps destroying the others' urgent messages.** With 21 deaf for 10,000,000, 263 of 80,000 between healthy members were lost. Machine 21 only reads `waiting`.
- **With a large target, a little damage makes lists many times slower.** Between two machines, 1% damaged frames made a list of 1,000,000 bytes take 3% longer with a target of 2,500, but 2.9 times as long with 100,000, and 13 times with 1,000,000.
- **A saw that has `left` can still get a list, and never confirms it.** Machine 10 was told to leave 5,000 after a list of 20,000 bytes was handed over. It got the whole list, and the sender was told `unconfirmed`, with no fault. NOTES.md says that a machine has to be in the circle to receive a list, which is only so at the list's start.
