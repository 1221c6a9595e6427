// Runs without faults, with hosts whose lateness changes from one call to the next. On the
// simulated cable each host is always as late, and that leaves slack in the bound.

import random
import ../tokenbus { Priority, Settings, Station, everyone }
import ./fault_log { FaultLog, Symptoms }

type Node = Station<64, 4096>

// A cable with no delay. Each host is `lateness` late in all, and one that has been late in hearing
// a signal end has that much less left for polling.
type Wire {
  stations: List<Node>,
  now: Int = 0,
  lateness: Int = 0,
  slow_listener: Int? = none,
  heard_at: Map<Int, Int> = Map(),
  longest_rotation: Int = 0,
  faults: FaultLog = FaultLog.new(),
}

fn Wire.poll_time(self, index: Int) -> Int? {
  hearing_lag = max((@heard_at.get(index) else 0) - @now, 0)
  max(@lateness - hearing_lag, 0) + try @stations[index].deadline()
}

// Lets the next station speak, and the others hear it.
fn Wire.step(edit self) {
  times = List.filled_by(@stations.size, index => @poll_time(index) else Int.max_value())
  speaker = times.find_min_by(time => time) else panic("there's a station")
  var out = [u8(0); 107], is_garbled = false
  size = @stations[speaker].poll(times[speaker], edit out) else return
  @faults.see_sent(times[speaker], out[..size])
  @now = times[speaker] + size

  // Only a station that owes an answer speaks over another.
  for index in 0..@stations.size {
    if index == speaker { continue }
    @stations[index].signal_began()
    if @stations[index].deadline() is none { continue }
    expect @stations[index].poll(times[index], edit out) == 7
    @now = max(@now, times[index] + 7)
    is_garbled = true
  }

  for index in 0..@stations.size {
    if is_garbled { @hear(index, []) } else if index != speaker { @hear(index, out[..size]) }
  }
}

fn Wire.hear(edit self, index: Int, bytes: [u8]) {
  lag = if @slow_listener == index { @lateness } else { 0 }
  time = max(@now + lag, @heard_at.get(index) else 0)
  @heard_at[index] = time

  edit station = @stations[index]
  before = station.last_turn()
  station.signal_began()
  _ = station.signal_ended(time, bytes)
  if before is some(then) {
    expect station.standing() is :member
    @longest_rotation = max(@longest_rotation, time - then)
  }
}

test "a turn that outlasts the pause between invitations doesn't give one place to two machines" {
  // The shares of 10, 20 and one newcomer fill the rotation exactly.
  settings = Settings { target: 10_012, slot: 500, max_payload: 100, invite_every: 1 }
  var wire = Wire { stations: [Node(settings, 10, 0, 0), Node(settings, 20, 2286, 0)] }

  // With prompt hosts, 20's second turn has nearly a whole target of spare time.
  while wire.longest_rotation == 0 { wire.step() }
  wire.lateness = 500
  wire.stations.push(Node(settings, 30, 4644, wire.now))
  for _ in 0..2 { wire.step() }
  expect wire.stations[2].standing() is :invited

  // Bulk takes all but a byte time of what's left, and urgent messages draw the turn out. Meanwhile
  // another machine is switched on, between 20 and the one that it has invited.
  for _ in 0..15 { wire.stations[1].send(:bulk, 10, [0; 55]) }
  wire.step()
  for _ in 0..4 { wire.stations[1].send(:urgent, 10, [0; 13]) }
  wire.stations.push(Node(settings, 25, 4644, wire.now))
  for newcomer in [2, 3] {
    for _ in 0..9 { wire.stations[newcomer].send(:urgent, 10, [0; 4]) }
  }

  for _ in 0..100 { wire.step() }
  expect wire.longest_rotation <= 2 * settings.target
  expect wire.stations[2..].map(station => station.standing()) == [:member, :refused]
}

test "the bound holds however the hosts' lateness changes, in hearing and in polling" (seed: u32) {
  var rng = random.new(seed)
  slot = rng.between(1, 500)
  target = 20 * (slot + 30)
  settings = Settings { target, slot, max_payload: 100, invite_every: rng.between(1, 2) }

  // Four of the six fit.
  reservation = settings.capacity() / 4 - settings.share(0)
  var wire = Wire { stations: [] }, addresses = [u8(0), 1, 2, 100, 101, 254]
  rng.shuffle(edit addresses)
  for address in addresses {
    wire.stations.push(Node(settings, address, reservation, wire.now))
    for _ in 0..200 {
      if rng.chance(0.1) { wire.lateness = [0, slot, rng.below(slot)][rng.below(3)] }
      wire.slow_listener = rng.below(addresses.size)
      if rng.chance(0.05) {
        flood(edit wire.stations[rng.below(wire.stations.size)], edit rng)
      }

      wire.step()
    }
  }

  expect wire.longest_rotation <= 2 * target and wire.faults.symptoms == Symptoms {}
  expect wire.stations.count(station => station.standing() is :member) == 4
}

fn flood(edit station: Node, edit rng: random.Rng) {
  for _ in 0..20 {
    for priority in Priority.all {
      payload = rng.bytes(rng.below(if priority is :urgent { 20 } else { 101 }))
      station.send(priority, everyone, payload) catch :queue_full {}
    }
  }
}
