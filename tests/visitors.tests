// Machines that keep leaving and rejoining, beside a newcomer that wants to stay.

import random
import ../simulation { Machine }
import ../tokenbus { Address, Settings }
import ./factory { Factory, station_at, the_six, usual_machine }

data Signalled {}

test "a newcomer gets in behind a machine that keeps visiting, and the visits go on" {
  period = each(10_000, 2500, 6250)
  var bus = the_six(), queued = List<List<u8>>(), arrived = List<List<u8>>(), due = 0
  for address in [Address(5), 7] { bus.switch_on(usual_machine(address)) }

  for visit in 100_000..1_100_000 by period {
    signal: List<u8> = copy u64(visit).le_bytes()[..]
    station_at(edit bus, 5).send(:urgent, 30, signal)
    station_at(edit bus, 5).rejoin()
    queued.push(signal)
    if visit < 1_000_000 { due = queued.size }

    while bus.now < visit + period {
      bus.run(visit + period - bus.now, event => match (event.station, event.what) {
        (5, :sent([1, ..])) => fail Signalled {}
        (7, :became(_)) => expect event.time <= 200_000
        (30, :received(message)) => arrived.push(message.payload)
        else => {}
      }) catch Signalled(_) {
        station_at(edit bus, 5).leave()
      }
    }

    if bus.now >= 200_000 { expect bus.members().has(7) }
  }

  expect arrived.size >= due and arrived == queued[..arrived.size]
}

// It goes as the token reaches it for the last of its `turns`, and is then `away` for a while.
type Visitor {
  machine: Machine,
  turns: Int,
  away: Int,
  switches_off: Bool,
  turns_taken: Int = 0,
  returns_at: Int? = none,
  visits: Int = 0,
}

type Yard { bus: Factory, stayers: List<Address>, visitors: List<Visitor>, is_flooded: Bool }

// The visitors and the newcomers are all in one gap, if there's a circle for them to join.
fn Yard.random(seed: Int) -> Yard {
  var rng = random.new(seed)
  slot = if rng.chance(0.5) { 4 } else { rng.between(1, 40) }
  settings = Settings { target: 2500, slot, invite_every: rng.between(1, 4) }
  var yard = Yard {
    bus: Factory(settings, slot),
    stayers: [],
    visitors: [],
    is_flooded: rng.chance(0.3),
  }

  (first, gap) = (rng.below(255), rng.between(5, if rng.chance(0.5) { 9 } else { 200 }))
  var machines = List.filled_by(gap + 5, index => Machine {
    address: u8((first + index) % 255),
    reservation: 100,
    place: rng.between(0, slot),
  })

  founders = machines.split_off(gap).first_items(rng.below(6)).map(machine => machine)
  for machine in founders { yard.switch_on_stayer(machine) }
  yard.bus.run(rng.between(50_000, 60_000), _ => {})

  rng.shuffle(edit machines)
  for machine in machines[..if founders.is_empty() { 2 } else { rng.between(1, 2) }] {
    yard.switch_on_stayer(machine)
  }

  // One that restarts forgets whom it has let in, so README.md promises nothing if it has time to
  // let in another visitor.
  visitors = machines[2..rng.between(3, 5)]
  for machine in visitors {
    yard.bus.switch_on(machine)
    turns = if rng.chance(0.6) { 1 } else { rng.between(2, 12) }
    yard.visitors.push(Visitor {
      machine,
      turns,
      away: rng.below(if rng.chance(0.6) { 2500 } else { 25_000 }),
      switches_off: founders.size >= 2 and rng.chance(0.2) and (visitors.size == 1 or turns == 1),
    })
  }

  yard
}

fn Yard.switch_on_stayer(edit self, machine: Machine) {
  @bus.switch_on(machine)
  @stayers.push(machine.address)
}

data GotToken { visitor: Int }

fn Yard.run(edit self, duration: Int) {
  until = @bus.now + duration
  while @bus.now < until {
    for edit visitor in @visitors { visitor.return_if_due(edit @bus) }
    if @is_flooded {
      for address in @stayers {
        station_at(edit @bus, address).send(:bulk, 255, [0; 256]) catch :queue_full {}
      }
    }

    @bus.run(
      250,
      event => if event.what is :got_token(_)
          and @visitors.find_where(each => each.machine.address == event.station) is some(visitor) {
        fail GotToken { visitor }
      },
    ) catch GotToken(got) {
      @visitors[got.visitor].take_turn(edit @bus)
    }
  }
}

fn Visitor.take_turn(edit self, edit bus: Factory) {
  @turns_taken += 1
  if @turns_taken != @turns { return }
  @visits += 1
  @returns_at = bus.now + @away
  if @switches_off {
    expect bus.switch_off(@machine.address)
  } else {
    station_at(edit bus, @machine.address).leave()
  }
}

fn Visitor.return_if_due(edit self, edit bus: Factory) {
  if bus.now < (@returns_at else return) { return }
  if @switches_off {
    bus.switch_on(@machine)
  } else if station_at(bus, @machine.address).standing() is :left {
    station_at(edit bus, @machine.address).rejoin()
  } else {
    return
  }

  @returns_at = none
  @turns_taken = 0
}

fn Yard.has_all_stayers(self) -> Bool { @stayers.all(address => @bus.members().has(address)) }

test "newcomers get in whatever the visitors' addresses and rhythms, and so do the visitors" (
  seed: u32,
) {
  var yard = Yard.random(seed)
  while not yard.has_all_stayers() {
    yard.run(10_000)
    expect yard.bus.now < 1_000_000
  }

  (since, before) = (yard.bus.now, yard.visitors.map(visitor => visitor.visits))
  for index, visits in before {
    while yard.visitors[index].visits < visits + 2 {
      yard.run(10_000)
      expect yard.bus.now - since < 1_000_000
    }
  }

  expect yard.has_all_stayers()
}

// These go by the clock, so they may leave partway through a search, and never get a turn.
fn let_stayers_in(seed: Int) {
  var yard = Yard.random(seed), rng = random.new(seed + 1)
  longest = [300, 3000, 12_000]
  (there, away) = (rng.between(1, longest[rng.below(3)]), rng.between(0, longest[rng.below(3)]))
  while not yard.has_all_stayers() {
    for visitor in yard.visitors { station_at(edit yard.bus, visitor.machine.address).rejoin() }
    yard.bus.run(there, _ => {})
    for visitor in yard.visitors { station_at(edit yard.bus, visitor.machine.address).leave() }
    yard.bus.run(away, _ => {})
    expect yard.bus.now < 1_000_000
  }
}

test "newcomers get in while visitors come and go by the clock" (seed: u32) { let_stayers_in(seed) }

test "two visitors that leave partway through every search don't keep out those behind them" {
  let_stayers_in(22_134)
}
