// Runs without faults, with hosts whose lateness changes from one call to the next. On the
// simulated cable each host is always as late, and that leaves slack in the bound.

import ../tokenbus { Settings, Station }

type Node = Station<64, 4096>

// A cable with no delay. Each host polls `lateness` after its deadline.
type Wire { stations: List<Node>, now: Int = 0, lateness: Int = 0, longest_rotation: Int = 0 }

// Lets the next station speak, and the others hear it.
fn Wire.step(edit self) {
  times = @stations.map(station => station.deadline() else Int.max_value())
  speaker = times.find_min_by(time => time) else panic("there's a station")
  start = times[speaker] + @lateness
  var out = [u8(0); 107]
  size = @stations[speaker].poll(start, edit out) else return
  @now = start + size
  for index in 0..@stations.size {
    if index != speaker { @hear(index, out[..size]) }
  }
}

fn Wire.hear(edit self, index: Int, bytes: [u8]) {
  edit station = @stations[index]
  before = station.last_turn()
  station.signal_began()
  _ = station.signal_ended(@now, bytes)
  if before is some(then) and station.last_turn() is some(turn) {
    @longest_rotation = max(@longest_rotation, turn - then)
  }
}

test "a turn that outlasts the pause between invitations doesn't give one place to two machines" {
  // The shares of 10, 20 and one newcomer fill the rotation exactly.
  settings = Settings { target: 10_000, slot: 500, max_payload: 100, invite_every: 1 }
  var wire = Wire { stations: [Node(settings, 10, 0, 0), Node(settings, 20, 2286, 0)] }

  // With prompt hosts, 20's second turn has nearly a whole target of spare time.
  while wire.longest_rotation == 0 { wire.step() }
  wire.lateness = 500
  wire.stations.push(Node(settings, 30, 4644, wire.now))
  for _ in 0..2 { wire.step() }
  expect wire.stations[2].standing() is :invited

  // Bulk takes all but a byte time of what's left, and urgent messages draw the turn out. Meanwhile
  // another machine is switched on, between 20 and the one that it has invited.
  for _ in 0..15 { wire.stations[1].send(:bulk, 10, [0; 55]) }
  wire.step()
  for _ in 0..4 { wire.stations[1].send(:urgent, 10, [0; 13]) }
  wire.stations.push(Node(settings, 25, 4644, wire.now))
  for newcomer in [2, 3] {
    for _ in 0..9 { wire.stations[newcomer].send(:urgent, 10, [0; 4]) }
  }

  for _ in 0..100 { wire.step() }
  expect wire.longest_rotation <= 2 * settings.target
  expect wire.stations[2..].map(station => station.standing()) == [:member, :refused]
}
