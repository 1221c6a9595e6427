// A simulated cable with real Stations on it, to try a factory's settings before it's wired.
//
// A signal takes time to travel. A station hears nothing while it sends, and signals that overlap
// where it stands reach it as noise. The same calls always give the same run.

pub module

import random
import ./tokenbus {
  Address, ListRoom, Message, Outcome, ReceivedList, Settings, Span, Standing, Station, Time,
}

pub data Machine {
  address: Address,
  reservation: Span,
  // The time that a signal takes to reach it from the start of the cable.
  place: Span = 0,
  // How long after each deadline its host polls.
  lateness: Span = 0,
  // Its own settings, if they aren't the cable's.
  settings: Settings? = none,
  // Its room for a list in each direction, if it's set up for lists.
  list_room: Size? = none,
}

pub data Event { time: Time, station: Address, what: Happening }

pub type Happening =
  | sent([u8])  // It began to send this frame.
  | received(Message)
  // It was passed the token, or replaced a lost one, this long after its last turn. A first turn
  // since it joined has no such time.
  | got_token(Int?)
  | became(Standing)
  | got_list(ReceivedList)  // The station holds it until `release_list` is called.
  | list_ended(Outcome)     // The bus has taken this from the station, which can send another.

pub type Probability = F64 where 0.0 <= it <= 1.0

pub type BadMachine = address_in_use | off_the_cable | too_slow_for_slot

BadMachine is Shown {
  fn text(self) -> Text {
    match self {
      :address_in_use => "another machine has that address"
      :off_the_cable => "the machine's place is past the end of the cable"
      :too_slow_for_slot => "the cable's length and the machine's lateness add up to over a slot"
    }
  }
}

// The sizes are those of each station's queues.
pub type Bus<urgent_bytes, bulk_bytes> {
  settings: Settings,
  cable: Cable,
  pub readonly now: Time = 0,
  nodes: List<Node<urgent_bytes, bulk_bytes>> = [],
  // When each node next needs attention. This is apart from the nodes so that it's quick to scan.
  wakes: List<Int> = [],
  frame_buffer: List<u8>,
  next_start_number: u32 = 0,
}

type Node<urgent_bytes, bulk_bytes> {
  machine: Machine,
  station: Station<urgent_bytes, bulk_bytes>,
  hearing: Hearing = :silence,
  sending_until: Int = 0,
  is_deaf: Bool = false,
  reported_standing: Standing = :waiting,
  reported_turn: Time? = none,
  unreported_frame: SignalId? = none,
  is_list_reported: Bool = false,
}

// A station can only make out a signal that it has heard alone, and from its first byte.
type Hearing = silence | signal(SignalId) | noise
type SignalId = Int

type Cable {
  length: Span,
  signals: List<Signal> = [],
  next_id: SignalId = 0,
  damage: Damage? = none,
  cut_after: Span? = none,
}

type Damage { rate: Probability, rng: random.Rng }

// Interference has no sender, and no bytes.
type Signal {
  id: SignalId,
  sender: Address?,
  place: Span,
  start: Time,
  end: SignalEnd,
  bytes: List<u8>,
}

// A time plus a size.
type SignalEnd = Int where 0 <= it <= (1 << 62) + (1 << 56)

const no_wake = Int.max_value()

// `length` is the time that a signal takes from one end of the cable to the other.
pub fn Bus.new(settings: Settings, length: Span) -> Bus<urgent_bytes, bulk_bytes> {
  frame_buffer = List.filled(settings.longest_frame(), u8(0))
  Bus { settings, cable: Cable { length }, frame_buffer }
}

// Adds a machine, with a new station and empty queues. Its host has to be quick enough for the
// cable's slot, and its own may be any, so that a wrong one can be tried.
pub fn Bus.switch_on(edit self, machine: Machine) fails BadMachine | tokenbus.ReservationTooLarge {
  if @find(machine.address) is not none { fail BadMachine.address_in_use }
  if machine.place > @cable.length { fail BadMachine.off_the_cable }
  if delay(0, @cable.length) + machine.lateness > @settings.slot {
    fail BadMachine.too_slow_for_slot
  }

  settings = machine.settings else @settings
  room = machine.list_room.map(size => ListRoom(size, size, @next_start_number))
  station =
    Station<urgent_bytes, bulk_bytes>(settings, machine.address, machine.reservation, @now, room)
  @next_start_number +%= 1
  @frame_buffer.grow_to(settings.longest_frame(), 0)
  @nodes.push(Node { machine, station })
  @wakes.push(@now)
}

// Cuts a machine's power without warning, even partway through a frame. Returns false if it was
// off.
pub fn Bus.switch_off(edit self, address: Address) -> Bool {
  index = @find(address) else return false
  _ = @nodes.remove(index)
  _ = @wakes.remove(index)
  for edit signal in @cable.signals {
    if signal.sender == address and signal.end > @now {
      signal.end = @now
      signal.bytes.truncate(@now - signal.start)
    }
  }

  true
}

// Puts a burst of interference on the cable, as from a welder's arc at that place.
pub fn Bus.jam(edit self, place: Span, duration: Span) {
  require place <= @length()

  _ = @cable.carry(none, place, @now, duration, [])
}

// From now on, each station has this chance of finding a bit flipped in each frame that it hears.
pub fn Bus.damage_frames(edit self, rate: Probability, seed: Int) {
  @cable.damage = if rate > 0.0 { Damage { rate, rng: random.new(seed) } } else { none }
}

// Cuts the cable just past this place, and mends any earlier cut. Each side then forms a circle of
// its own, so that there are two tokens when it's mended.
pub fn Bus.cut(edit self, place: Span) { @cable.cut_after = place }

pub fn Bus.mend(edit self) { @cable.cut_after = none }

// Breaks or repairs a machine's receiver. It can still send. Returns false if the machine is off.
pub fn Bus.set_deaf(edit self, address: Address, is_deaf: Bool) -> Bool {
  index = @find(address) else return false
  @nodes[index].is_deaf = is_deaf
  true
}

pub fn Bus.length(self) -> Span { @cable.length }

// The station of a machine that's on, to queue messages at or to look at.
pub fn Bus.station(self, address: Address) -> edit Station<urgent_bytes, bulk_bytes>? {
  (try @nodes.first_where(node => node.machine.address == address)).station
}

// The addresses of the stations that take themselves to be in the circle, lowest first.
pub fn Bus.members(self) -> List<Address> {
  @nodes
    .filter_map(node => if node.station.standing() is :member {
      node.machine.address
    } else {
      none
    })
    .sorted()
}

fn Bus.find(self, address: Address) -> Int? {
  @nodes.find_where(node => node.machine.address == address)
}

// Lets time pass, and reports all that happens, in order. To stop at an event, fail in `observe`.
// The next run goes on from there.
pub fn Bus.run<urgent_bytes, bulk_bytes, E>(edit self, duration: Span, observe: fn(Event) fails E)
    fails E {
  until = @now + duration

  // The caller may have changed any station since the last run.
  @wakes.fill(@now)
  for edit node in @nodes { node.report(@cable, @now, observe) }

  while @wakes.min() is some(next) and next < until {
    @now = next
    @cable.forget_signals_before(next)
    for index in 0..@wakes.size {
      if @wakes[index] <= next { @attend(index, observe) }
    }
  }

  @now = until
}

// Plays the host of one station, for the present moment.
fn Bus.attend<urgent_bytes, bulk_bytes, E>(edit self, index: Int, observe: fn(Event) fails E)
    fails E {
  now = @now
  edit node = @nodes[index]
  if now < node.sending_until {
    @wakes[index] = node.sending_until
    return
  }

  machine = node.machine
  next_change = node.listen(edit @cable, now, observe)
  size = if node.poll_time() <= now { node.station.poll(now, edit @frame_buffer) } else { none }
  if size is some(sent) {
    node.sending_until = now + sent
    if node.hearing is :signal(_) { node.hearing = :noise }
    node.unreported_frame =
      @cable.carry(machine.address, machine.place, now, sent, @frame_buffer[..sent])
    for other, listener in @nodes {
      @wakes[other] = min(@wakes[other], now + delay(machine.place, listener.machine.place))
    }

    @wakes[index] = now + sent
  } else {
    @wakes[index] = min(next_change, node.poll_time())
  }

  // This comes last, since the observer may stop the run.
  @nodes[index].report(@cable, now, observe)
}

// Tells the observer what the station has done or become since it was last told.
fn Node.report<urgent_bytes, bulk_bytes, E>(
  edit self,
  cable: Cable,
  now: Time,
  observe: fn(Event) fails E,
) fails E {
  (address, standing, last_turn) = (@machine.address, @station.standing(), @station.last_turn())
  previous_turn = replace(edit @reported_turn, last_turn)
  if last_turn != previous_turn and last_turn is some(turn) {
    rotation = if @reported_standing is :member {
      previous_turn.map(then => turn - then)
    } else {
      none
    }

    observe(Event { time: now, station: address, what: :got_token(rotation) })
  }

  if replace(edit @reported_standing, standing) != standing {
    observe(Event { time: now, station: address, what: :became(standing) })
  }

  was_list_reported = replace(edit @is_list_reported, @station.received_list() is not none)
  if not was_list_reported and @station.received_list() is some(list) {
    observe(Event { time: now, station: address, what: :got_list(list) })
  }

  if @station.take_outcome() is some(outcome) {
    observe(Event { time: now, station: address, what: :list_ended(outcome) })
  }

  if @unreported_frame.take() is some(id) {
    observe(Event {
      time: now,
      station: address,
      what: :sent(find_signal(cable.signals, id).bytes),
    })
  }
}

fn Node.poll_time(self) -> Int {
  if @station.deadline() is some(deadline) { deadline + @machine.lateness } else { no_wake }
}

// Tells the station of any change on the cable, and returns when the next one will reach it.
fn Node.listen<urgent_bytes, bulk_bytes, E>(
  edit self,
  edit cable: Cable,
  now: Time,
  observe: fn(Event) fails E,
) -> Int fails E {
  var heard = Hearing.silence, next_change = no_wake
  for signal in cable.signals {
    if signal.sender == @machine.address or @is_deaf { continue }
    if cable.is_cut_between(signal.place, @machine.place) { continue }
    lag = delay(signal.place, @machine.place)
    if now < signal.start + lag {
      next_change = min(next_change, signal.start + lag)
    } else if now < signal.end + lag {
      next_change = min(next_change, signal.end + lag)
      is_whole =
        @hearing == :signal(signal.id) or (@hearing is :silence and now == signal.start + lag)
      heard = if heard is :silence and is_whole { :signal(signal.id) } else { :noise }
    }
  }

  match (replace(edit @hearing, heard), heard) {
    (:silence, :signal(_) | :noise) => @station.signal_began()
    (:noise, :silence) => _ = @station.signal_ended(now, [])
    (:signal(id), :silence) => {
      signal = find_signal(cable.signals, id)

      // A fault may have cut the signal short.
      heard_for = Size.of(now - signal.start - delay(signal.place, @machine.place))
        else panic("a signal is only heard once it has arrived")
      arrived = signal.bytes.first_items(heard_for)
      damaged = if edit cable.damage is some(damage) { damage.strike(arrived) } else { none }
      bytes = if damaged is some(changed) { changed[..] } else { arrived }
      if @station.signal_ended(now, bytes) is some(message) {
        observe(Event { time: now, station: @machine.address, what: :received(message) })
      }
    }
    else => {}
  }

  next_change
}

fn Cable.carry(
  edit self,
  sender: Address?,
  place: Span,
  now: Time,
  duration: Size,
  bytes: [u8],
) -> SignalId {
  id = @next_id
  @signals.push(Signal { id, sender, place, start: now, end: now + duration, bytes })
  @next_id += 1
  id
}

fn find_signal(signals: [Signal], id: SignalId) -> read Signal {
  signals.first_where(each => each.id == id) else panic("a signal is kept until heard")
}

fn Cable.is_cut_between(self, a: Span, b: Span) -> Bool {
  @cut_after is some(cut) and (a <= cut) != (b <= cut)
}

fn Cable.forget_signals_before(edit self, now: Time) {
  longest_delay = delay(0, @length)
  @signals.retain(signal => signal.end + longest_delay >= now)
}

// Returns a copy with one bit flipped, or none if the frame is spared.
fn Damage.strike(edit self, bytes: [u8]) -> List<u8>? {
  if bytes.is_empty() or not @rng.chance(@rate) { return none }
  var damaged = copy bytes
  damaged[@rng.below(bytes.size)] ^= u8(1) << @rng.below(8)
  damaged
}

// Even neighbors are a byte time apart, so two that start to send together do collide.
fn delay(from: Span, to: Span) -> Int { max(1, (from - to).abs()) }
