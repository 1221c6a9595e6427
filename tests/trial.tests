// A simulated factory under random traffic, with the referee and the mail's checks watching it.

import random
import ../simulation { Bus, Happening, Machine }
import ../tokenbus { Priority, Settings }
import ./checks { Checks }
import ./factory { station_at, switch_on_twin }
import ./mail { Letter }
import ./referee { Referee, fits, longest_payload_within }

pub type Load = quiet | light | flood

pub type Trial {
  pub settings: Settings,
  pub length: Int,
  pub bus: Bus<200, 1000>,
  pub rng: random.Rng,
  // Every machine that has ever been on, and the addresses of those that are on now.
  pub machines: Map<u8, Machine> = Map(),
  pub running: List<u8> = [],
  pub absent: Set<u8> = Set(),  // Those that have been told to leave.
  // The reservations that aren't yet in force. `machines` has those that the stations say are.
  pub readonly requests: Map<u8, Int> = Map(),
  // The machines that share an address, by their labels.
  twins: Map<u8, Machine> = Map(),
  pub hoarders: Set<u8> = Set(),  // Those whose programs don't release their lists.
  pub checks: Checks,
}

pub fn Trial.new(settings: Settings, length: Int, seed: Int) -> Trial {
  bus = Bus<200, 1000>(settings, length)
  Trial { settings, length, bus, rng: random.new(seed), checks: Checks(settings) }
}

// The cable is often longer than a token, and the target often too short for all the machines.
pub fn Trial.random(seed: Int) -> Trial {
  var rng = random.new(seed)
  slot = rng.between(1, if rng.chance(0.3) { 40 } else { 5 })
  max_payload = rng.between(0, 200)
  target = 8 * (slot + 30) + max_payload + rng.below(1000)
  settings = Settings { target, slot, max_payload, invite_every: rng.between(1, 4) }
  Trial(settings, rng.between(0, slot), rng.below(1 << 32))
}

pub fn Trial.switch_on(edit self, machine: Machine) {
  @bus.switch_on(machine)
  @machines[machine.address] = machine
  @running.push(machine.address)
  @checks.see_switched_on(machine.address)
}

// Neighboring addresses, the ends of the cable and the latest hosts are all likely. Returns none if
// the address is taken.
fn Trial.random_machine(edit self) -> Machine? {
  address = u8(if @rng.chance(0.5) { @rng.below(255) } else { (251 + @rng.below(8)) % 255 })
  if @machines.has(address) or @twins.has(address) { return none }
  reservation = @up_to(@settings.target / 3)
  lateness = @up_to(@settings.slot - max(1, @length))
  Machine { address, reservation, place: @up_to(@length), lateness }
}

pub fn Trial.switch_on_random(edit self, settings: Settings? = none) {
  machine = @random_machine() else return

  // Wrong settings may have no room for it even on an empty cable, and then it can't be made.
  if settings is some(own) and not fits(own, [machine]) { return }
  @switch_on(Machine { ..machine, settings })
}

// Adds two or three machines with one address. They're promised nothing, so
// they don't count as running.
pub fn Trial.switch_on_twins(edit self, reservation: Int) {
  first = @random_machine() else return
  @machines[first.address] = first
  wanted = @twins.size + @rng.between(2, 3)
  while @twins.size < wanted {
    drawn = @random_machine() else continue
    twin = Machine { ..drawn, address: first.address, reservation }
    switch_on_twin(edit @bus, twin, drawn.address)
    @twins[drawn.address] = twin
  }
}

// Adds a machine with one wrong setting, so that it matches no other.
pub fn Trial.switch_on_mismatched(edit self, shortest_slot: Int = 0) {
  var wrong = @settings
  match @rng.below(4) {
    0 => wrong.target += @rng.between(-wrong.target / 10, wrong.target)
    1 => wrong.slot = shortest_slot + @up_to(2 * wrong.slot)
    2 => wrong.max_payload = @up_to(wrong.max_payload + 20)
    else => wrong.invite_every = @rng.between(1, 16)
  }

  if wrong != @settings and @machines.all((_, other) => other.settings != wrong) {
    @switch_on_random(wrong)
  }
}

// The machine has lost its power, and with that all that its station held.
pub fn Trial.forget_station(edit self, address: u8) {
  @running.retain(other => other != address)
  _ = @absent.swap_remove(address)
  _ = @requests.swap_remove(address)
  @checks.see_switched_off(address)
}

// Whether the host tells its station of signals. To stop is a fault, unless the station has left.
pub fn Trial.set_listening(edit self, address: u8, is_listening: Bool) {
  expect @bus.set_deaf(address, not is_listening)
  _ = @checks.faults.deaf_since.swap_remove(address)
  if not is_listening { @checks.faults.deaf_since[address] = @bus.now }
}

pub fn Trial.leave_or_rejoin(edit self, address: u8) {
  edit station = station_at(edit @bus, address)
  if @absent.has(address) {
    _ = @absent.swap_remove(address)
    station.rejoin()
  } else {
    @absent.add(address)
    station.leave()
  }

  @check_and_record_reservations()
}

pub fn Trial.ask(edit self, address: u8, reservation: Int) {
  edit station = station_at(edit @bus, address)
  (before, was_member) = (station.reservation(), station.standing() is :member)
  station.ask_for_reservation(reservation)
  if was_member {
    expect station.standing() is :member and station.reservation() == before
  }

  @requests[address] = reservation
  @check_and_record_reservations()
}

// Small requests, and those that fill the circle or overfill it, are all likely.
pub fn Trial.ask_at_random(edit self) {
  address = @rng.choice(@running) else return
  settings = station_at(@bus, address).settings()
  @ask(address, @up_to((settings.capacity() - settings.share(0)) / @rng.between(1, 8)))
}

// The referee holds each machine to the reservation that it reads as being in force.
fn Trial.check_and_record_reservations(edit self) {
  for address, asked in copy @requests {
    station = station_at(@bus, address)
    edit machine = @machines.get(address) else panic("it's running")
    @checks.check_request(@bus.now, station, asked, before: machine.reservation)
    machine.reservation = station.reservation()
    if machine.reservation == asked { _ = @requests.swap_remove(address) }
  }
}

fn Trial.up_to(edit self, most: Int) -> Int {
  match @rng.below(4) {
    0 => 0
    1 => most
    else => @rng.between(0, most)
  }
}

// Runs for this many target rotations.
pub fn Trial.run(edit self, rotations: Int, load: Load) {
  for _ in 0..2 * rotations {
    for address in copy @running {
      for priority in Priority.all {
        match load {
          :quiet => {}
          :light => if @rng.chance(0.2) { _ = @offer(address, priority) }
          :flood => while @offer(address, priority) {}
        }
      }
    }

    @watch(@settings.target / 2)
  }
}

// Tries to queue one random message.
pub fn Trial.offer(edit self, from: u8, priority: Priority) -> Bool {
  in_force = @machines.get(from)?.reservation else 0
  reservation = min(in_force, @requests.get(from) else in_force)
  settings = station_at(@bus, from).settings()
  longest = if priority is :urgent {
    min(longest_payload_within(settings, reservation), 190)
  } else {
    200
  }

  if longest < 0 { return false }
  payload = @rng.bytes(@up_to(min(longest, settings.max_payload)))
  to = if @rng.chance(0.3) { 255 } else { @rng.choice(@running) else 255 }
  @send(from, priority, to, payload)
}

// Returns false if the queue is full.
pub fn Trial.send(edit self, from: u8, priority: Priority, to: u8, payload: [u8]) -> Bool {
  edit station = station_at(edit @bus, from)
  station.send(priority, to, payload) catch :queue_full { return false }
  @checks.mail.queue(from, Letter { priority, to, payload })
  true
}

pub fn Trial.send_list(edit self, from: u8, to: u8, bytes: [u8], patience: Int) {
  now = @bus.now
  edit station = station_at(edit @bus, from)
  station.send_list(now, to, bytes, patience)
  @checks.lists.hand_over(now, from, to, bytes, patience)
}

pub fn Trial.watch(edit self, duration: Int) {
  until = @bus.now + duration
  while @watch_for_news(until - @bus.now) {}
}

// Stops early, and returns true, when a list arrives or has its outcome, or a reservation may have
// changed.
pub fn Trial.watch_for_news(edit self, duration: Int) -> Bool {
  @release_lists()
  has_news = @run_until_news(duration)
  @check_and_record_reservations()
  if not has_news { @checks.check_end_of_run(@bus) }
  has_news
}

fn Trial.release_lists(edit self) {
  for address in copy @checks.lists.held.keys() {
    edit station = @bus.station(address) else continue
    @checks.lists.check_held(address, station.received_list())
    if not @hoarders.has(address) {
      station.release_list()
      _ = @checks.lists.held.swap_remove(address)
    }
  }
}

data News {}

fn Trial.run_until_news(edit self, duration: Int) -> Bool {
  @bus.run(duration, event => {
    // Twins are promised nothing, so only what they send is checked. One of them can get in, if the
    // others were switched on too late to hear its invitation.
    if @twins.get(event.station) is some(twin) {
      if event.what is not :sent(_) { return }
      @machines[twin.address] = twin
    }

    @checks.see(event, @machines)
    if is_news(event.what, has_request: @requests.has(event.station)) { fail News {} }
  }) catch News(_) {
    return true
  }

  false
}

fn is_news(what: Happening, has_request: Bool) -> Bool {
  match what {
    :got_list(_) | :list_ended(_) => true
    // The farewell of a machine that has left is yet to be reported, and is part of its last turn.
    :sent(_) | :received(_) | :became(:left) => false
    :became(_) | :got_token(_) => has_request
  }
}

// Whether each correctly set machine is either in the circle and getting turns, or refused and too
// large to join it. If there's a circle, the others have to be mismatched.
pub fn Trial.is_settled(self) -> Bool {
  members = @bus.members()
  if not members.all(address => @has_had_turn_since(address, @bus.now - 2 * @settings.target)) {
    return false
  }

  if @absent.any(address => @bus.station(address)?.standing() != :left) { return false }
  running = @machines.values().filter(machine => {
    @running.has(machine.address) and not @absent.has(machine.address)
  })

  circle = running.filter(machine => members.has(machine.address))
    + members.filter_map(label => copy @twins.get(label))
  if circle.is_empty() {
    return running.all(a => running.all(b => {
      a == b or a.settings != b.settings or not fits(@settings, [a, b])
    }))
  }

  circle.size >= 2 and fits(@settings, circle) and running.all(machine => {
    standing = @bus.station(machine.address)?.standing()
    if machine.settings is not none { return standing == :mismatched }
    members.has(machine.address)
      or (standing == :refused and not fits(@settings, circle + [machine]))
  })
}

// Runs until the circle has been settled for ten rotations, which has to happen within `limit`.
pub fn Trial.settle(edit self, limit: Int, load: Load) {
  var streak = 0
  for _ in 0..limit + 10 {
    @run(1, load)
    streak = if @is_settled() { streak + 1 } else { 0 }
    if streak == 10 { break }
  }

  expect streak == 10
}

// Runs under changing loads and then drains the queues. Every member's messages have to arrive.
pub fn Trial.check_delivery(edit self) {
  since = @bus.now
  for load in [Load.light, :quiet, :flood] { @run(4, load) }

  // How long the queues take to drain depends on the spare time, but no member may be starved of
  // it. It moves on by at least one station in each rotation, and an invitation may take it first.
  members = @bus.members()
  while members.any(address => @checks.mail.backlog(address) > 0) {
    before = members.map(address => @checks.mail.backlog(address))
    @run(4 * (members.size + 1), :quiet)
    for index, address in members { expect @checks.mail.backlog(address) < max(before[index], 1) }
  }

  @run(1, :quiet)
  @checks.mail.check_none_lost(since, @bus.now - @settings.slot - 1, @running)
}

pub fn Trial.has_had_turn_since(self, address: u8, time: Int) -> Bool {
  @bus.station(address)?.last_turn() is some(turn) and turn >= time
}

pub fn Trial.has_just_got_token(self, address: u8) -> Bool {
  @has_had_turn_since(address, @bus.now - 1)
}

// Once the faults are over, the circle has to settle, and then keep every rule again.
pub fn Trial.check_recovery(edit self, limit: Int, load: Load) {
  @settle(limit, load)

  // The referee would miss a token that's already on its way, so it starts just after one arrives.
  members = @bus.members()
  while not members.is_empty() and members.all(address => not @has_just_got_token(address)) {
    @watch(1)
  }

  var arrivals = Map<u8, Int>()
  for address in members {
    arrivals[address] = @bus.station(address)?.last_turn() else panic("each member has had a turn")
  }

  @checks.referee = Referee.resume(@settings, arrivals)
  @check_delivery()
}
