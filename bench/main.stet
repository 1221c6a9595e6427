// Times what a host pays for each frame, on a circle of two stations and one bystander.

import ../tokenbus { Settings, Station }

const settings = Settings { target: 100_000, max_payload: 1500, invite_every: 16 }
const frames = 5_000_000

type Node = Station<64, 8192>

// With no payload size, the stations only pass the token.
fn time_frames(title: Str, payload_size: Size?) {
  var nodes = [Node(settings, 1, 0, 0), Node(settings, 2, 0, 0), Node(settings, 3, 0, 0)]
  nodes[2].leave()
  payload = List.filled(payload_size else 0, u8(7))
  var wire = [u8(0); 1507], delivered = 0
  start = Clock.monotonic()
  for _ in 0..frames {
    first = nodes[0].deadline() else panic("the cable is silent")
    second = nodes[1].deadline() else panic("the cable is silent")
    (speaker, now) = if first <= second { (0, first) } else { (1, second) }
    if payload_size is not none and not nodes[speaker].has_queued(:bulk) {
      nodes[speaker].send(:bulk, u8(2 - speaker), payload)
    }

    size = nodes[speaker].poll(now, edit wire) else continue
    for listener in [1 - speaker, 2] {
      nodes[listener].signal_began()
      if nodes[listener].signal_ended(now + size, wire[..size]) is not none { delivered += 1 }
    }
  }

  nanoseconds = (Clock.monotonic() - start).micros() * 1000 / frames
  Console.print("{title}: {nanoseconds} ns a frame, for all three stations ({delivered} delivered)")
}

fn main() {
  time_frames("tokens", none)
  time_frames("16-byte messages", 16)
  time_frames("1500-byte messages", 1500)
}
