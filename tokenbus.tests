const test_settings = Settings { target: 1000, slot: 4, max_payload: 100 }

type Small = Station<32, 128>

// Two stations on a cable with no delay. Each step lets the one with the earlier deadline speak.
type Pair { stations: List<Small>, received: List<Text> = [] }

fn Pair.new() -> Pair {
  Pair { stations: [Small(test_settings, 1, 20, 0), Small(test_settings, 2, 20, 0)] }
}

fn Pair.step(edit self) {
  speaker = @stations.find_min_by(station => station.deadline() else Int.max_value()) else return
  now = @stations[speaker].deadline() else return
  var out = [u8(0); 107]
  size = @stations[speaker].poll(now, edit out) else return
  edit listener = @stations[1 - speaker]
  listener.signal_began()
  if listener.signal_ended(now + size, out[..size]) is some(message) {
    @received.push("{message.from} {message.priority.name} {message.payload.utf8_lossy()}")
  }
}

test "two stations form a circle, and deliver urgent messages ahead of bulk" {
  var pair = Pair()
  pair.stations[0].send(:bulk, 2, "list")
  pair.stations[0].send(:urgent, 3, "not you")
  pair.stations[1].send(:bulk, 1, "report")
  pair.stations[1].send(:urgent, everyone, "stop")
  for _ in 0..20 { pair.step() }

  expect pair.stations.all(station => station.standing() is :member)
  expect pair.received == ["2 urgent stop", "2 bulk report", "1 bulk list"]
  expect not pair.stations[0].has_queued(:urgent) and not pair.stations[0].has_queued(:bulk)
}

test "a reservation that could never fit is refused at once" {
  expect Small(test_settings, 1, 868, 0) succeeds
  expect Small(test_settings, 1, 869, 0) fails ReservationTooLarge {}
  expect Small(Settings { target: 0 }, 1, 0, 0) fails ReservationTooLarge {}
}

test "a message that could never be sent is refused, so that it can't block its queue" {
  var station = Small(test_settings, 1, 20, 0)
  expect station.send(:bulk, 2, [0; 101]) fails :over_max_payload
  expect station.send(:urgent, 2, [0; 9]) fails :over_reservation
  expect station.send(:urgent, 2, [0; 8]) succeeds

  station = Small(test_settings, 1, 200, 0)
  expect station.send(:urgent, 2, [0; 30]) fails :over_queue_size
  expect station.send(:urgent, 2, [0; 29]) succeeds
}

test "a full bulk queue doesn't hold up urgent messages" {
  var station = Small(test_settings, 1, 20, 0)
  station.send(:bulk, 2, [0; 100])
  expect station.send(:bulk, 2, [0; 23]) fails :queue_full
  expect station.send(:urgent, 2, "stop") succeeds
}

test "garbled answers that look like a message for another station still count as noise" {
  var station = Small(test_settings, 1, 20, 0), out = [u8(0); 107]
  expect station.poll(5000, edit out) == 24 and out[3] == 255
  station.signal_began()
  expect station.signal_ended(5032, [2, 9, 9, 0, 0, 0, 0]) is none

  // It asks again, with half the reach.
  expect station.poll(5041, edit out) == 24 and out[3] == 127
}

test "a whole message, unlike noise, makes a caller give way" {
  var station = Small(test_settings, 1, 20, 0), out = [u8(0); 107]
  expect station.poll(5000, edit out) == 24
  size = frame.seal_message(9, each(1, 8), :bulk, 0, edit out)
  station.signal_began()
  _ = station.signal_ended(5032, out[..size])
  expect station.poll(5041, edit out) is none
}

test "each queue says whether it has a message, even an empty one" {
  var station = Small(test_settings, 1, 20, 0)
  priority = each(Priority.all)
  station.send(priority, 2, "")
  for other in Priority.all { expect station.has_queued(other) == (other == priority) }
}

test "`invite_every` runs from 1 to 16, so that recovery can't take longer" {
  for rotations in [1, 16] {
    invite_every = Rotations.of(rotations) else panic("it's in range")
    expect Small(Settings { ..test_settings, invite_every }, 1, 20, 0) succeeds
  }

  expect Rotations.of(each(0, 17, 100)) is none
  expect Settings { target: 1000 }.invite_every == 4
}
