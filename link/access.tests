// These tests play the rest of the circle to station 20, whose share is 70 of a capacity of 888.
const settings = Settings { target: 1000, slot: 4, max_payload: 100 }

fn outsider(invite_every: timing.Rotations = 4) -> Access {
  Access.new(Settings { ..settings, invite_every }, 20, 50, 0) else panic("the reservation fits")
}

fn token(to: Address, booked: Span, counted: Span) -> Control {
  :token(Token { to, ledger: Ledger { booked, counted } })
}

fn invitation(
  successor: Address,
  reach: u8,
  room: Span,
  sender_settings: Settings = settings,
) -> Control {
  :invitation(Invitation { successor, reach, room, settings: sender_settings })
}

// An urgent queue with payloads of these sizes.
fn queue_of(sizes: [PayloadSize]) -> Queue<128> {
  var urgent = Queue<128>.new()
  for size in sizes { expect urgent.push(10, List.filled(size, 0)) }
  urgent
}

// Hears a frame with no urgent message queued.
fn Access.hear(edit self, now: Time, from: Address, control: Control) {
  @hear_control(now, from, control, queue_of([]))
}

// Waits for the deadline, and polls.
fn Access.next(edit self, urgent: PayloadSize? = none, bulk: PayloadSize? = none) -> Action? {
  waiting = if urgent is some(size) { queue_of([size]) } else { queue_of([]) }
  @poll(try @deadline(), waiting, bulk)
}

// Returns an outsider that has answered an invitation from 10, whose successor is 30.
fn invited() -> Access {
  var access = outsider()
  access.hear(100, 10, invitation(30, 19, 70))
  _ = access.next()
  access
}

// Returns the station between 10 and `successor`, just after its first turn, which was at time 200.
fn member(successor: Address, invite_every: timing.Rotations = 4) -> Access {
  var access = outsider(invite_every)
  access.hear(100, 10, invitation(successor, 10, 500, access.settings))
  _ = access.next()
  access.hear(200, 10, token(20, 300, 100))
  _ = access.next()
  access
}

test "an outsider answers an invitation, and joins when the token comes" {
  var access = outsider()
  access.hear(100, 10, invitation(30, 19, 70))
  expect access.poll(100, queue_of([]), none) is none
  expect access.next() == :send(:answer(10))

  // A first turn has no rotation to time, so it has no bulk.
  access.hear(200, 10, token(20, 818, 100))
  expect access.standing is :member
  expect access.next(bulk: 1) == :send(token(30, 888, 170))
}

test "an outsider keeps quiet if the invitation is for others, or has no room for it" {
  var access = outsider()
  access.hear(100, 10, each(invitation(15, 255, 500), invitation(30, 9, 500)))
  expect access.standing is :waiting and access.phase is :idle

  access.hear(200, 10, invitation(30, 19, 69))
  expect access.standing is :refused and access.phase is :idle
}

test "an outsider with other settings is mismatched, room or not, until one that matches invites it" {
  var access = outsider()
  access.hear(100, 10, invitation(30, 19, each(0, 500), Settings { ..settings, slot: 5 }))
  expect access.standing is :mismatched and access.phase is :idle

  access.hear(200, 10, invitation(30, 19, 500))
  expect access.next() == :send(:answer(10))
}

test "a mismatched station waits for a founder's circle at its pace, but not for a lone founder" {
  var access = outsider()
  access.hear(100, 10, invitation(10, 255, 500, Settings { ..settings, slot: 49 }))
  expect access.standing is :mismatched and access.deadline() == 100 + 17 + 276 * 10

  access.hear(200, 40, each(:answer(10), token(10, 300, 100)))
  expect access.deadline() == 200 + 107 + 256 * 100
  expect access.next() is none
  expect access.deadline() == 200 + 107 + 767 * 100 + 17 + 276 * 10
  expect access.next() == :send(invitation(20, 255, 818))
}

test "a founder doesn't take an answer to its own invitation for a sign of another circle" {
  var access = outsider()
  access.hear(100, 10, invitation(10, 255, 500, Settings { ..settings, slot: 49 }))
  expect access.next() == :send(invitation(20, 255, 818))
  for _ in 0..2 { access.hear(access.silence.since + 8, 40, :answer(20)) }

  while not access.is_idle() { _ = access.next() }
  expect access.deadline() == access.silence.since + 17 + 532 * 10
}

test "an outsider ignores a token that it didn't ask for" {
  var access = outsider()
  access.hear(200, 10, token(20, 300, 100))
  expect access.standing is :waiting and access.phase is :idle
}

test "a silent cable leads an outsider to found a circle with the nearest that answers" {
  var access = outsider()
  expect access.next() == :send(invitation(20, 255, 818))
  access.hear_noise(access.silence.since + 9)
  expect access.next() == :send(invitation(20, 127, 818))
  access.hear(access.silence.since + 8, 40, :answer(20))
  access.hear(access.silence.since + 8, 90, :answer(20))
  expect access.next() == :send(token(40, 70, 70))
  expect access.standing is :member
}

test "a turn has urgent frames up to the reservation, then bulk while the token is early" {
  var access = member(21)
  access.hear(1050, 10, token(20, 370, 100))
  expect access.next(13, 100) == :send_queued(:urgent)
  expect access.next(13, 100) == :send_queued(:urgent)
  expect access.next(13, 100) == :send_queued(:bulk)
  expect access.next(13, 100) == :send_queued(:bulk)
  expect access.next(13, 100) == :send(token(21, 370, 170))
}

test "a late token allows urgent frames, but no bulk or invitation" {
  var access = member(30)
  access.hear(1200, 10, token(20, 370, 100))
  expect access.next(38, 1) == :send_queued(:urgent)
  expect access.next(none, 1) == :send(token(30, 370, 170))
}

test "a member invites newcomers in its spare time, and passes the token to one that answers" {
  var access = member(30)
  access.hear(300, 10, token(20, 370, 100))
  expect access.next() == :send(invitation(30, 9, 518))
  access.hear(access.silence.since + 9, 25, :answer(20))
  expect access.next() == :send(token(25, 370, 170))
}

// Gives a member early tokens from this time on, until it invites.
fn start_search(edit access: Access, from: Time) {
  for now in from..from + 10_000 by 500 {
    access.hear(now, 10, token(20, 370, 100))
    if access.next() is :send(:invitation(_)) { return }
  }
}

test "those behind a newcomer that has gone again come first, unless it stayed until the next search" {
  var access = member(30)
  newcomer = each(Address(21), 25)
  start_search(edit access, 300)
  for from in [28, newcomer] { access.hear(access.silence.since + 8, from, :answer(20)) }

  expect access.next() == :send(token(newcomer, 370, 170))

  has_stayed = each(false, true)
  if has_stayed {
    start_search(edit access, 1000)
    if access.phase is :collecting(_) { expect access.next() is :send(:token(_)) }
  }

  access.hear(20_000, newcomer, farewell(30, 440, 240))
  start_search(edit access, 21_000)
  access.hear_noise(access.silence.since + 8)
  expect access.next() is :send(:invitation(call))
    and (call.cleared, call.reach) == if has_stayed { (0, 4) } else { (newcomer - 20, 9) }
}

test "invitations leave some spare time for bulk, however little there is" {
  var access = member(30)
  access.hear(1199, 10, token(20, 370, 100))
  expect access.next(bulk: 1) is :send(:invitation(_))
  expect access.next(bulk: 1) is :send(:token(_))

  access.hear(50_000, 10, token(20, 370, 100))
  expect access.next(bulk: 1) is :send(:token(_))
  access.hear(50_999, 10, token(20, 370, 100))
  expect access.next(bulk: 1) == :send_queued(:bulk)
}

test "a member invites again after just `invite_every` target rotations" {
  invite_every = each(1..=16)
  var access = member(30, invite_every)
  access.hear(300, 10, token(20, 370, 100))
  expect access.next() is :send(:invitation(_))
  expect access.poll(342, queue_of([]), none) is :send(:token(_))

  // The second of these tokens is early, so it has time for an invitation.
  due = 342 + 1000 * invite_every
  access.hear(due - 100, 10, token(20, 370, 100))
  expect access.next() is :send(:token(_))
  access.hear(due - 2, 10, token(20, 370, 100))
  now = each(due - 1, due)
  expect (access.poll(now, queue_of([]), none) is :send(:invitation(_))) == (now == due)
}

fn farewell(to: Address, booked: Span?, counted: Span?) -> Control {
  :token(Token { to, ledger: Ledger { booked, counted }, is_farewell: true })
}

test "a member that leaves takes a last turn, and then ignores invitations until it rejoins" {
  var access = member(21)
  access.leave()
  access.hear(300, 10, token(20, 370, 100))
  expect access.next(urgent: 1) == :send_queued(:urgent)
  expect access.next() == :send(farewell(21, 370, 170))

  access.hear(400, 10, invitation(21, 10, 500))
  expect access.standing is :left and access.deadline() is none
  access.rejoin()
  access.hear(500, 10, invitation(21, 10, 500))
  expect access.next() == :send(:answer(10))
}

test "a station that rejoins counts no silence from before its host resumed" {
  var access = outsider()
  access.signal_began()
  access.leave()
  access.rejoin()
  expect access.deadline() is none

  // Another slot's invitation would only pause a wait that had started.
  if each(true, false) {
    access.hear_noise(50_000)
  } else {
    access.hear(50_000, 10, invitation(10, 255, 500, Settings { ..settings, slot: 5 }))
  }

  expect access.deadline() == 50_000 + 17 + 276 * 10
}

test "a member closes the gap that its successor leaves" {
  var access = member(30)
  access.hear(250, 30, farewell(40, 370, 200))
  expect access.successor == 40

  access.hear(280, 40, farewell(20, 370, 300))
  expect access.standing is :waiting and access.phase is :idle
}

test "a station that the token has no room for passes it straight on" {
  var newcomer = invited()
  newcomer.hear(200, 10, token(20, 819, 100))
  expect newcomer.next(1, 1) == :send(farewell(30, 819, 100))
  expect newcomer.standing is :refused

  var access = member(30)
  access.hear(300, 10, token(20, 819, 819))
  expect access.next(1, 1) == :send(farewell(30, 819, 819))
  expect access.standing is :refused
}

test "a newcomer whose token has unknown bookings passes it on, and is waiting but not refused" {
  var access = invited()
  ledger = each(Ledger {}, Ledger { counted: 100 }, Ledger { booked: 100 })
  access.hear(200, 10, :token(Token { to: 20, ledger }))
  expect access.next(1, 1) == :send(farewell(30, ledger.booked, ledger.counted))
  expect access.standing is :waiting
}

test "a member that the lap has no room for is refused, even if the bookings are unknown" {
  var access = member(30)
  access.hear(300, 10, :token(Token { to: 20, ledger: Ledger { counted: 819 } }))
  expect access.standing is :refused
}

test "a station that answered, but wasn't chosen, is outside once the token passes over it" {
  var access = invited()
  access.leave()
  access.hear(200, 10, token(15, 300, 100))
  expect access.standing is :invited
  access.hear(220, 15, token(30, 350, 150))
  expect access.standing is :left
}

test "a successor that's silent gets the token twice, and is then skipped" {
  var access = member(30)
  expect access.next() == :send(token(30, 370, 170))
  expect access.next() == :send(:roll_call(255))
  access.hear_noise(access.silence.since + 9)
  expect access.next() == :send(:roll_call(127))
  access.hear(access.silence.since + 9, 60, :answer(20))
  expect access.next() == :send(token(60, 370, 170))
}

test "a member whose roll call nobody answers is no longer in a circle" {
  var access = member(30)
  _ = access.next()
  expect access.next() == :send(:roll_call(255))
  expect access.next() is none
  expect access.standing is :waiting
}

test "a roll call that's garbled down to one address is given up, and skips nobody" {
  var access = member(30)
  _ = access.next()
  for reach in [u8(255), 127, 63, 31, 15, 7, 3, 1] {
    expect access.next() == :send(:roll_call(reach))
    access.hear_noise(access.silence.since + 9)
  }

  expect access.next() is none and access.standing is :member
}

test "only the members within its reach answer a roll call, even if another answer has begun" {
  var access = member(30), stranger = outsider()
  access.hear(300, 5, :roll_call(14))
  stranger.hear(300, 5, :roll_call(255))
  expect access.phase is :idle and stranger.phase is :idle

  access.hear(400, 5, :roll_call(15))
  access.signal_began()
  expect access.next() == :send(:answer(5))
}

test "a member replaces a lost token, with no spare time and no knowledge of the bookings" {
  var access = member(30)
  access.hear_noise(220)
  expect access.deadline() == 220 + 17 + 21 * 10
  expect access.next(1, 1) == :send_queued(:urgent)
  expect access.next(none, 1) == :send(:token(Token { to: 30, ledger: Ledger {} }))
}

test "a member that replaces a lost token times its next rotation from then" {
  var access = member(21)
  access.hear_noise(5000)
  expect access.poll(5227, queue_of([]), none) is :send(:token(_))
  expect access.arrived == 5227

  rotation = each(999, 1000)
  access.hear(5227 + rotation, 10, token(20, 370, 100))
  expect (access.next(bulk: 1) == :send_queued(:bulk)) == (rotation == 999)
}

test "a holder that hears anyone else drops its token" {
  var access = member(21)
  access.hear(300, 10, token(20, 370, 100))
  expect access.next(bulk: 10) == :send_queued(:bulk)
  access.signal_began()
  expect access.deadline() is none
  access.hear_noise(400)
  expect access.phase is :idle and access.standing is :member
}

test "a caller that hears another holder, and not an answer, drops its token" {
  var access = member(30)
  access.hear(300, 10, token(20, 370, 100))
  expect access.next() is :send(:invitation(_))
  if each(true, false) { access.hear_message(325) } else { access.hear(325, 40, token(50, 0, 0)) }

  expect access.phase is :idle and access.standing is :member
}

test "the last member replaces a lost token before the first outsider founds a rival circle" {
  var last = Access.new(settings, 254, 50, 0) else panic("the reservation fits")
  last.enter_circle()
  first = Access.new(settings, 0, 50, 0) else panic("the reservation fits")
  expect last.deadline() == 2567 and first.deadline() == 2577
}

test "a station waits just a reply time for its successor, even if a signal ends as it sends" {
  var access = member(30)
  expect access.deadline() == 201 + 15 + 10
  access.hear_noise(210)
  expect access.deadline() == 201 + 15 + 17 + 21 * 10
}

test "a farewell is sent only once, and the station then keeps quiet" {
  var access = member(21)
  access.leave()
  access.hear(300, 10, token(20, 370, 100))
  expect access.next() == :send(farewell(21, 370, 170))
  expect access.deadline() is none
}

test "a founder that's told to leave doesn't found a circle, even if it has been answered" {
  var access = outsider()
  _ = access.next()
  access.hear(access.silence.since + 8, 40, :answer(20))
  access.leave()
  expect access.deadline() is none and access.standing is :left
}

test "an invited station that's told to leave doesn't answer again, or invite" {
  var access = invited()
  access.leave()
  access.hear(150, 10, invitation(30, 19, 70))
  expect access.next() is none
  expect access.standing is :left
}

test "an invited station whose token never comes goes back to waiting, and invites" {
  var access = invited()
  expect access.next() == :send(invitation(20, 255, 818))
  expect access.standing is :waiting
}

test "a caller doesn't take an answer that's for another, or one that follows garbled ones" {
  var access = outsider()
  _ = access.next()
  access.hear(access.silence.since + 8, 40, :answer(21))
  expect access.next() is none

  // The noise may have hidden a nearer station.
  _ = access.next()
  access.hear_noise(access.silence.since + 8)
  access.hear(access.silence.since + 8, 40, :answer(20))
  expect access.next() == :send(invitation(20, 127, 818))
}

test "two whole answers from one address count as garbled" {
  var access = outsider()
  _ = access.next()
  for _ in 0..2 { access.hear(access.silence.since + 8, 40, :answer(20)) }

  expect access.next() == :send(invitation(20, 127, 818))
}

test "a caller leaves a gap after noise that outlasts its call" {
  var access = outsider()
  _ = access.poll(5000, queue_of([]), none)
  access.hear_noise(5100)
  expect access.deadline() == 5101
}

test "a member that's admitted anew invites at its first chance" {
  var access = member(30)
  for start in [300, 800] {
    access.hear(start, 10, token(20, 370, 100))
    expect access.next() is :send(:invitation(_))
    expect access.next() is :send(:token(_))

    access.hear(start + 100, 10, token(30, 370, 100))
    access.hear(start + 200, 10, invitation(30, 19, 70))
    access.hear(start + 300, 10, token(20, 300, 100))
    expect access.next() is :send(:token(_))
  }
}

test "a station that's told to leave still passes on a token that had no room for it" {
  var access = invited()
  ledger = each(Ledger {}, Ledger { booked: 819, counted: 100 })
  access.hear(200, 10, :token(Token { to: 20, ledger }))
  access.leave()

  // Its host may switch it off as soon as it has left.
  expect access.standing is not :left
  expect access.next() == :send(farewell(30, ledger.booked, ledger.counted))
  expect access.standing is :left
}

test "a newcomer that was told to leave hasn't left while it has a token to pass on" {
  var access = invited()
  access.leave()
  ledger = each(Ledger {}, Ledger { booked: 819, counted: 100 })
  access.hear(200, 10, :token(Token { to: 20, ledger }))
  expect access.standing is not :left

  // Noise makes it drop the token.
  if each(true, false) {
    access.signal_began()
  } else {
    expect access.next() == :send(farewell(30, ledger.booked, ledger.counted))
  }

  expect access.standing is :left and access.deadline() is none
}

test "a member's larger reservation is booked at the start of a turn, if there's room to the byte" {
  var access = member(21)
  expect access.ask(150, queue_of([])) and access.reservation == 50
  access.hear(1200, 10, token(20, 789, 100))
  expect access.next(100) == :send(token(21, 789, 170))
  expect access.reservation == 50 and access.standing is :member

  access.hear(2200, 10, token(20, 788, 100))
  expect access.reservation == 150
  expect access.next(100) == :send_queued(:urgent)
  expect access.next(100) == :send(token(21, 888, 270))
}

test "a member's smaller reservation is counted at once, and stays booked for the rest of the lap" {
  var access = member(21)
  expect access.ask(10, queue_of([])) and access.reservation == 50
  access.hear(1200, 10, token(20, 370, 100))
  expect access.reservation == 10
  expect access.next(0) == :send(token(21, 370, 130))
}

test "a reservation can shrink but not grow while the bookings are unknown" {
  var access = member(21)
  asked = each(10, 150)
  expect access.ask(asked, queue_of([]))
  if each(true, false) {
    access.hear(300, 10, :token(Token { to: 20, ledger: Ledger { counted: 100 } }))
  } else {
    access.hear_noise(220)
    expect access.next() == :send(:token(Token { to: 21, ledger: Ledger {} }))
  }

  expect access.reservation == min(asked, 50) and access.standing is :member
}

test "a member keeps its reservation until the turn after its last oversize message" {
  var access = member(21)
  expect access.ask(20, queue_of([8, 18, 8, 18]))
  for start in [1200, 2200] {
    access.hear(start, 10, token(20, 370, 100))
    for size in [8, 18] { expect access.next(size) == :send_queued(:urgent) }
    expect access.next() == :send(token(21, 370, 170)) and access.reservation == 50
  }

  access.hear(3200, 10, token(20, 370, 100))
  expect access.reservation == 20
}

test "an outsider's reservation changes at once, as far as its oversize messages allow" {
  var access = outsider()
  expect access.ask(868, queue_of([])) and access.reservation == 868
  access.hear(100, 10, invitation(30, 19, 70))
  before = access
  expect not access.ask(869, queue_of([])) and access == before and access.standing is :refused

  expect access.ask(0, queue_of([18]))
  expect access.reservation == 30 and access.standing is :waiting
}

test "an invited station gets in with what it answered for, and grows if its token has room" {
  var access = invited()
  expect access.ask(150, queue_of([])) and access.reservation == 50
  booked = each(718, 719)
  access.hear(200, 10, token(20, booked, 100))
  expect access.standing is :member and access.reservation == if booked == 718 { 150 } else { 50 }

  access = invited()
  expect access.ask(10, queue_of([])) and access.reservation == 10 and access.standing is :invited
}

test "a founder whose reservation grows doesn't take a partner for room that it no longer has" {
  var access = outsider()
  expect access.next() == :send(invitation(20, 255, 818))
  access.hear(access.silence.since + 8, 40, :answer(20))
  if each(true, false) {
    expect access.ask(150, queue_of([])) and access.next() == :send(invitation(20, 255, 718))
  } else {
    expect access.ask(10, queue_of([])) and access.next() == :send(token(40, 30, 30))
  }
}

test "a member that's passed over takes a smaller reservation at once, but not a larger one" {
  var access = member(30)
  asked = each(10, 800)
  expect access.ask(asked, queue_of([]))
  access.hear(300, 10, token(30, 370, 100))
  expect access.standing is :waiting and access.reservation == min(asked, 50)

  if each(true, false) { access.leave() } else { expect access.ask(asked, queue_of([])) }
  expect access.reservation == asked
}

test "a request in a member's last turn is in force once it has left" {
  var access = member(21)
  access.leave()
  access.hear(300, 10, token(20, 370, 100))
  asked = each(10, 800)
  expect access.ask(asked, queue_of([])) and access.reservation == 50
  expect access.next() == :send(farewell(21, 370, 170))
  expect access.standing is :left and access.reservation == asked
}

type WayOut = passed_over | no_room | left_alone | unanswered | told_to_leave

test "however a member is put out, it keeps just the time that its longest queued message needs" {
  var access = member(21)
  expect access.ask(10, queue_of([38, 8, 18]))
  access.hear(1200, 10, token(20, 370, 100))
  expect access.next(urgent: 38) == :send_queued(:urgent)

  rest = queue_of([8, 18])
  match each(WayOut.all) {
    :passed_over => access.hear_control(1300, 10, token(21, 370, 100), rest)
    :no_room => access.hear_control(1300, 10, token(20, 888, 888), rest)
    :left_alone => access.hear_control(1300, 21, farewell(20, 370, 100), rest)
    :unanswered => for now in [1300, 1400, 1500, 1600] { _ = access.poll(now, rest, none) }
    :told_to_leave => {
      access.leave()
      _ = access.poll(1300, rest, none)
    }
  }

  expect access.standing is not :member and access.reservation == 30
}
