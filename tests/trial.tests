// A simulated factory with checkers watching it. A Trial plays the machines' programs, and keeps
// track of what they've done. draw.tests, traffic.tests and sabotage.tests decide what happens in
// it, and verdict.tests judges how it ends.

import random
import ../simulation { Bus, Happening, Machine }
import ../tokenbus { Priority, Settings }
import ./checks { Checks }
import ./factory { station_at }
import ./mail { Letter }

pub type Trial {
  pub settings: Settings,
  pub length: Int,
  pub bus: Bus<200, 1000>,
  pub rng: random.Rng,
  // Every machine that has ever been on, and the addresses of those that are on now.
  pub machines: Map<u8, Machine> = Map(),
  pub running: List<u8> = [],
  pub absent: Set<u8> = Set(),  // Those that have been told to leave.
  // The reservations that aren't yet in force. `machines` has those that the stations say are.
  pub readonly requests: Map<u8, Int> = Map(),
  // The machines that share an address, by their labels.
  pub readonly twins: Map<u8, Machine> = Map(),
  pub hoarders: Set<u8> = Set(),  // Those whose programs don't release their lists.
  pub checks: Checks,
}

pub fn Trial.new(settings: Settings, length: Int, seed: Int) -> Trial {
  bus = Bus<200, 1000>(settings, length)
  Trial { settings, length, bus, rng: random.new(seed), checks: Checks(settings) }
}

pub fn Trial.switch_on(edit self, machine: Machine) {
  @bus.switch_on(machine)
  @machines[machine.address] = machine
  @running.push(machine.address)
  @checks.see_switched_on(machine.address)
}

// A machine that shares its address is promised nothing, so it doesn't count as running.
pub fn Trial.switch_on_twin(edit self, twin: Machine, label: u8) {
  factory.switch_on_twin(edit @bus, twin, label)
  @twins[label] = twin
}

// The machine has lost its power, and with that all that its station held.
pub fn Trial.forget_station(edit self, address: u8) {
  @running.retain(other => other != address)
  _ = @absent.swap_remove(address)
  _ = @requests.swap_remove(address)
  @checks.see_switched_off(address)
}

// Whether the host tells its station of signals. To stop is a fault, unless the station has left.
pub fn Trial.set_listening(edit self, address: u8, is_listening: Bool) {
  expect @bus.set_deaf(address, not is_listening)
  _ = @checks.faults.deaf_since.swap_remove(address)
  if not is_listening { @checks.faults.deaf_since[address] = @bus.now }
}

pub fn Trial.leave_or_rejoin(edit self, address: u8) {
  edit station = station_at(edit @bus, address)
  if @absent.has(address) {
    _ = @absent.swap_remove(address)
    station.rejoin()
  } else {
    @absent.add(address)
    station.leave()
  }

  @check_and_record_reservations()
}

pub fn Trial.ask(edit self, address: u8, reservation: Int) {
  edit station = station_at(edit @bus, address)
  (before, was_member) = (station.reservation(), station.standing() is :member)
  station.ask_for_reservation(reservation)
  if was_member {
    expect station.standing() is :member and station.reservation() == before
  }

  @requests[address] = reservation
  @check_and_record_reservations()
}

// The referee holds each machine to the reservation that it reads as being in force.
fn Trial.check_and_record_reservations(edit self) {
  for address, asked in copy @requests {
    station = station_at(@bus, address)
    edit machine = @machines.get(address) else panic("it's running")
    @checks.check_request(@bus.now, station, asked, before: machine.reservation)
    machine.reservation = station.reservation()
    if machine.reservation == asked { _ = @requests.swap_remove(address) }
  }
}

// Returns false if the queue is full.
pub fn Trial.send(edit self, from: u8, priority: Priority, to: u8, payload: [u8]) -> Bool {
  edit station = station_at(edit @bus, from)
  station.send(priority, to, payload) catch :queue_full { return false }
  @checks.mail.queue(from, Letter { priority, to, payload })
  true
}

pub fn Trial.send_list(edit self, from: u8, to: u8, bytes: [u8], patience: Int) {
  now = @bus.now
  edit station = station_at(edit @bus, from)
  station.send_list(now, to, bytes, patience)
  @checks.lists.hand_over(now, from, to, bytes, patience)
}

pub fn Trial.watch(edit self, duration: Int) {
  until = @bus.now + duration
  while @watch_for_news(until - @bus.now) {}
}

// Stops early, and returns true, when a list arrives or has its outcome, or a reservation may have
// changed.
pub fn Trial.watch_for_news(edit self, duration: Int) -> Bool {
  @release_lists()
  has_news = @run_until_news(duration)
  @check_and_record_reservations()
  if not has_news { @checks.check_end_of_run(@bus) }
  has_news
}

fn Trial.release_lists(edit self) {
  for address in copy @checks.lists.held.keys() {
    edit station = @bus.station(address) else continue
    @checks.lists.check_held(address, station.received_list())
    if not @hoarders.has(address) {
      station.release_list()
      _ = @checks.lists.held.swap_remove(address)
    }
  }
}

data News {}

fn Trial.run_until_news(edit self, duration: Int) -> Bool {
  @bus.run(duration, event => {
    // Twins are promised nothing, so only what they send is checked. One of them can get in, if the
    // others were switched on too late to hear its invitation.
    if @twins.get(event.station) is some(twin) {
      if event.what is not :sent(_) { return }
      @machines[twin.address] = twin
    }

    @checks.see(event, @machines)
    if is_news(event.what, has_request: @requests.has(event.station)) { fail News {} }
  }) catch News(_) {
    return true
  }

  false
}

fn is_news(what: Happening, has_request: Bool) -> Bool {
  match what {
    :got_list(_) | :list_ended(_) => true
    // The farewell of a machine that has left is yet to be reported, and is part of its last turn.
    :sent(_) | :received(_) | :became(:left) => false
    :became(_) | :got_token(_) => has_request
  }
}

pub fn Trial.has_had_turn_since(self, address: u8, time: Int) -> Bool {
  @bus.station(address)?.last_turn() is some(turn) and turn >= time
}

pub fn Trial.has_just_got_token(self, address: u8) -> Bool {
  @has_had_turn_since(address, @bus.now - 1)
}
