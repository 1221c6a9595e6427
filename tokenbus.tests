const test_settings = Settings { target: 1000, slot: 4, max_payload: 100 }

type Small = Station<32, 128>

// Two stations on a cable with no delay. Each step lets the one with the earlier deadline speak.
type Pair {
  stations: List<Small>,
  received: List<Text> = [],
  kinds: List<u8> = [],  // Of the frames that were sent.
  now: Time = 0,
  clocks_started: [Time; 2] = [0, 0],
}

fn Pair.new() -> Pair {
  Pair { stations: [Small(test_settings, 1, 20, 0), Small(test_settings, 2, 20, 0)] }
}

fn Pair.step(edit self) {
  due = [0, 1].map(
    i => (@stations[i].deadline() else panic("the cable is silent")) + @clocks_started[i]
  )
  speaker = if due[0] <= due[1] { 0 } else { 1 }
  @now = max(@now, due[speaker])
  var out = [u8(0); 107]
  size = @stations[speaker].poll(@now - @clocks_started[speaker], edit out) else return
  @kinds.push(out[0])
  @now += size
  edit listener = @stations[1 - speaker]
  listener.signal_began()
  if listener.signal_ended(@now - @clocks_started[1 - speaker], out[..size]) is some(message) {
    @received.push("{message.from} {message.priority.name} {message.payload.utf8_lossy()}")
  }
}

test "two stations form a circle, and deliver urgent messages ahead of bulk" {
  var pair = Pair()
  pair.stations[0].send(:bulk, 2, "list")
  pair.stations[0].send(:urgent, 3, "not you")
  pair.stations[1].send(:bulk, 1, "report")
  pair.stations[1].send(:urgent, everyone, "stop")
  for _ in 0..20 { pair.step() }

  expect pair.stations.all(station => station.standing() is :member)
  expect pair.received == ["2 urgent stop", "2 bulk report", "1 bulk list"]
  expect not pair.stations[0].has_queued(:urgent) and not pair.stations[0].has_queued(:bulk)
}

test "a reservation that could never fit is refused at once" {
  expect Small(test_settings, 1, 868, 0) succeeds
  expect Small(test_settings, 1, 869, 0) fails ReservationTooLarge {}
  expect Small(Settings { target: 0 }, 1, 0, 0) fails ReservationTooLarge {}
}

test "a message that could never be sent is refused, so that it can't block its queue" {
  var station = Small(test_settings, 1, 20, 0)
  expect station.send(:bulk, 2, [0; 101]) fails :over_max_payload
  expect station.send(:urgent, 2, [0; 9]) fails :over_reservation
  expect station.send(:urgent, 2, [0; 8]) succeeds

  station = Small(test_settings, 1, 200, 0)
  expect station.send(:urgent, 2, [0; 30]) fails :over_queue_size
  expect station.send(:urgent, 2, [0; 29]) succeeds
}

test "a full bulk queue doesn't hold up urgent messages" {
  var station = Small(test_settings, 1, 20, 0)
  station.send(:bulk, 2, [0; 100])
  expect station.send(:bulk, 2, [0; 23]) fails :queue_full
  expect station.send(:urgent, 2, "stop") succeeds
}

test "garbled answers that look like a message for another station still count as noise" {
  var station = Small(test_settings, 1, 20, 0), out = [u8(0); 107]
  expect station.poll(5000, edit out) == 24 and out[3] == 255
  station.signal_began()
  expect station.signal_ended(5032, [2, 9, 9, 0, 0, 0, 0]) is none

  // It asks again, with half the reach.
  expect station.poll(5041, edit out) == 24 and out[3] == 127
}

test "a whole message, unlike noise, makes a caller give way" {
  var station = Small(test_settings, 1, 20, 0), out = [u8(0); 107]
  expect station.poll(5000, edit out) == 24
  size = frame.seal_message(9, each(1, 8), :bulk, 0, edit out)
  station.signal_began()
  _ = station.signal_ended(5032, out[..size])
  expect station.poll(5041, edit out) is none
}

test "each queue says whether it has a message, even an empty one" {
  var station = Small(test_settings, 1, 20, 0)
  priority = each(Priority.all)
  station.send(priority, 2, "")
  for other in Priority.all { expect station.has_queued(other) == (other == priority) }
}

test "`invite_every` runs from 1 to 16, so that recovery can't take longer" {
  for rotations in [1, 16] {
    invite_every = Rotations.of(rotations) else panic("it's in range")
    expect Small(Settings { ..test_settings, invite_every }, 1, 20, 0) succeeds
  }

  expect Rotations.of(each(0, 17, 100)) is none
  expect Settings { target: 1000 }.invite_every == 4
}

fn with_lists(address: Address, settings: Settings = test_settings) -> Small {
  Small(settings, address, 20, 0, ListRoom(sending: 1000, receiving: 1000, start_number: 1))
}

test "two stations send each other a list at once, down to the least payload" {
  settings = Settings { ..test_settings, max_payload: each(least_list_payload, 100) }
  var pair = Pair { stations: [with_lists(1, settings), with_lists(2, settings)] }
  lists = [List.filled_by(1000, i => u8(i % 251)), List.filled_by(999, i => u8(i % 13))]
  for from in 0..2 {
    pair.stations[from].send_list(0, u8(2 - from), lists[from], 10_000)
  }

  for _ in 0..1000 { pair.step() }

  expect pair.received == []
  for index, edit station in pair.stations {
    expect station.received_list() == ReceivedList { from: u8(2 - index), bytes: lists[1 - index] }
    expect station.take_outcome() == :delivered and station.take_outcome() is none
    station.release_list()
    expect station.received_list() is none
  }
}

test "a list is refused at once, with the reason" {
  var station = with_lists(1)
  expect station.send_list(0, everyone, "a", 10) fails :for_everyone
  expect station.send_list(0, 1, "a", 10) fails :for_itself
  expect station.send_list(0, 2, [0; 1001], 10) fails :over_room
  expect station.send_list(0, 2, [0; 1000], 10) succeeds
  expect station.send_list(0, 3, "a", 10) fails :another_under_way

  // An outcome can't be overwritten before the program has seen it.
  var out = [u8(0); 107]
  _ = station.poll(10, edit out)
  expect station.send_list(10, 3, "a", 10) fails :another_under_way
  expect station.take_outcome() == :unconfirmed
  expect station.send_list(10, 3, "a", 10) succeeds

  station = Small(test_settings, 1, 20, 0)
  expect station.send_list(0, 2, "", 10) fails :not_set_up
  station = with_lists(1, Settings { ..test_settings, max_payload: 24 })
  expect station.send_list(0, 2, "", 10) fails :max_payload_too_small
}

test "the patience runs for a station that has left, or that never hears the cable fall silent" {
  var station = with_lists(1), out = [u8(0); 107]
  if each(true, false) { station.leave() } else { station.signal_began() }
  station.send_list(100, 2, "a", 50_000)
  expect station.deadline() == 50_100
  expect station.poll(50_099, edit out) is none and station.take_outcome() is none
  expect station.poll(50_100, edit out) is none and station.take_outcome() == :unconfirmed
  expect station.deadline() is none
}

test "a list and bulk messages take turns, and a message may look just like a list's frame" {
  var pair = Pair { stations: [with_lists(1), with_lists(2)] }
  pair.stations[0].send_list(0, 2, [7; 1000], 10_000)
  while pair.kinds.count(kind => kind == 8) < 3 { pair.step() }

  offer = concat([[1], [0; 24]])
  for _ in 0..3 { pair.stations[0].send(:bulk, 2, offer) }
  pair.kinds.clear()
  for _ in 0..100 { pair.step() }
  expect pair.kinds[..6] == [2, 8, 2, 8, 2, 8]
  expect pair.received.size == 3 and pair.stations[1].received_list()?.bytes.size == 1000
}

test "a station that restarts with its clock at 0 neither mixes two lists nor gets one again" {
  var pair = Pair { stations: [with_lists(1), with_lists(2)] }
  (restarted, steps) = (each(0, 1), each(0..60))
  pair.stations[0].send_list(0, 2, [1; 200], 20_000)
  for _ in 0..steps { pair.step() }

  var got = List<List<u8>>(), outcomes = List<Outcome>()
  pair.collect(edit got, edit outcomes)
  pair.clocks_started[restarted] = pair.now
  pair.stations[restarted] = Small(test_settings, u8(restarted + 1), 20, 0, ListRoom(200, 200, 0))
  if restarted == 0 { pair.stations[0].send_list(0, 2, [2; 200], 20_000) }
  while pair.now < 50_000 {
    pair.step()
    pair.collect(edit got, edit outcomes)
  }

  (first, second) = (List.filled(200, u8(1)), List.filled(200, u8(2)))
  if restarted == 0 {
    expect (got == [first, second] or got == [second]) and outcomes.last() == :delivered
  } else {
    expect outcomes.size == 1 and (got == [first] or (got == [] and outcomes == [:unconfirmed]))
  }
}

fn Pair.collect(edit self, edit got: List<List<u8>>, edit outcomes: List<Outcome>) {
  if @stations[1].received_list() is some(list) { got.push(list.bytes) }
  @stations[1].release_list()
  if @stations[0].take_outcome() is some(outcome) { outcomes.push(outcome) }
}

// The stamps are small, so that they often match the station's own.
data Forgery { from: Address, code: u8, stamp: Bool, number: u8, rest: List<u8> }

test "no notes with good checksums crash a station, or reach its program as messages" (
  forgeries: List<Forgery>,
) {
  settings = Settings { ..test_settings, max_payload: each(24, 25, 100) }
  var pair = Pair { stations: [with_lists(1, settings), with_lists(2, settings)] }
  pair.stations[0].send_list(0, 2, [1; 200], 20_000) catch :max_payload_too_small {}
  for _ in 0..8 { pair.step() }

  for forgery in forgeries {
    (code, to) = (1 + forgery.code % 5, 1 + forgery.from % 2)
    heading = concat([[code], u32(1).le_bytes(), u64(if forgery.stamp { 1 } else { 0 }).le_bytes()])
    body = concat([heading, u64(forgery.number).le_bytes(), forgery.rest, [0; 4]])
    size = [25, 21 + forgery.rest.size, 21, 13, 13][code - 1]
    var bytes = concat([[0; 3], body[..size], [0; 4]])
    _ = frame.seal_list(forgery.from, to, size, edit bytes)
    expect pair.stations[to - 1].signal_ended(pair.now, bytes) is none
    for _ in 0..3 { pair.step() }
  }

  expect pair.received == [] and (settings.max_payload >= 25 or not pair.kinds.has(8))
}

test "a request that could never fit fails, and leaves the earlier one standing" {
  var pair = Pair()
  for _ in 0..20 { pair.step() }
  edit station = pair.stations[0]
  expect (station.asked_reservation(), station.reservation()) == (20, 20)
  station.ask_for_reservation(868)
  expect station.ask_for_reservation(each(869, 0xffff_fffe)) fails ReservationTooLarge {}
  expect (station.asked_reservation(), station.reservation()) == (868, 20)
}

test "until a change is in force, an urgent message has to fit both reservations" {
  var pair = Pair()
  for _ in 0..20 { pair.step() }
  edit station = pair.stations[0]
  station.ask_for_reservation(15)
  expect station.send(:urgent, 2, "stop") fails :over_reservation
  expect station.send(:urgent, 2, "off") succeeds

  station.ask_for_reservation(100)
  expect station.send(:urgent, 2, [0; 9]) fails :over_reservation
  expect station.send(:urgent, 2, [0; 8]) succeeds
}

test "urgent messages that are over a smaller reservation still go, in order, before it's in force" {
  var pair = Pair()
  is_member = each(true, false)
  if is_member {
    for _ in 0..20 { pair.step() }
  }

  for text in ["a", "stop", "b", "halt!", "c"] { pair.stations[0].send(:urgent, 2, text) }
  asked = each(0, 13)
  pair.stations[0].ask_for_reservation(asked)
  expect pair.stations[0].reservation() == if is_member { 20 } else { 17 }
  for _ in 0..40 { pair.step() }

  expect pair.received == ["a", "stop", "b", "halt!", "c"].map(text => "1 urgent {text}")
  expect pair.stations[0].reservation() == asked
}

test "a request looks at every message of a long queue" {
  var station = Station<65_538, 0>(test_settings, 1, 20, 0)
  for _ in 0..21_844 { station.send(:urgent, 2, "") }
  station.send(:urgent, 2, "off")
  station.ask_for_reservation(0)
  expect station.link.oversize_count == 21_845 and station.reservation() == 15
}
