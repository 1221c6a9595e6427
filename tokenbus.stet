// A station on a shared cable, where a timed token gives every machine a guaranteed turn for urgent
// signals, and lends what time is left to bulk traffic.
//
// A Station does no input or output, and never allocates. Its host tells it when other stations'
// signals begin and end, calls `poll` at its `deadline`, and sends at once what that writes. Times
// are in byte times, on any clock that doesn't go back. simulation.stet is such a host.

pub module

// Every index and sum in a station has to be proved safe, whatever comes down the cable.
must only panic explicitly

import ./link/access { Access }
import ./link/address
import ./link/frame { header_size, is_frame, is_message }
import ./link/queue { Entry, Queue, entry_overhead, room_taken }
import ./link/timing
import ./lists/exchange { Exchange }
import ./lists/inbox
import ./lists/note { NoteLimit }
import ./lists/outbox

part station_claims

pub type Rotations = timing.Rotations

pub type PayloadSize = timing.PayloadSize

pub type Address = address.Address
pub type Message = frame.Message
pub type Outcome = outbox.Outcome
pub type Priority = frame.Priority
pub type ReceivedList = inbox.ReceivedList
pub type Settings = timing.Settings
pub type Span = timing.Span
pub type Standing = access.Standing
pub type Time = timing.Time

// A message to this address goes to all other stations.
pub const everyone: u8 = address.everyone

// Lists need a `max_payload` of at least this.
pub const least_list_payload = note.least_payload

// The sizes are those of the two queues, in bytes. A message takes three more than its payload.
pub type Station<urgent_bytes, bulk_bytes> {
  internal readonly link: Access,
  urgent: Queue<urgent_bytes>,
  bulk: Queue<bulk_bytes>,
  lists: Exchange?,
  // Whether its last bulk frame was for a list.
  sent_list_last: Bool = false,
}
  // No message that could never be sent is blocking a queue.
  claim every entry in @bulk.entries { entry.payload.size <= @link.settings.max_payload }
  claim every entry in @urgent.entries {
    entry.payload.size <= @link.settings.max_payload
      and @link.settings.message_cost(entry.payload.size) <= @link.reservation
  }

  // No turn has more time than the reservation in force.
  claim @link.keeps_to_reservation()

  // The link knows just how many messages a smaller reservation has to wait for.
  claim @link.has_counted(@urgent.entries)

  // However it came to be outside, it only has more than it asked for if a message needs all of it.
  claim @link.needs_all_it_keeps(@urgent.entries)

  // One that has left has nothing more to send, so its host can stop.
  claim @link.can_stop_if_left()

  // Nothing that it hears, and no leaving or joining, loses a queued message or adds one.
  claim every pub method except [send, poll] {
    every priority: Priority { @queued(priority) == (old self).queued(priority) }
  }

  // A list that has arrived stays as it is until the program releases it.
  claim every pub method except [release_list] {
    if (old self).received_list() is some(list) { @received_list() == list }
  }

  // Only its own calls can start a list or take its outcome.
  claim every pub method except [send_list, take_outcome] {
    if (old self).list_progress() is :under_way(_) {
      @list_progress() is not :idle
    } else {
      @list_progress() == (old self).list_progress()
    }
  }

// The memory that a host gives a station for lists.
pub type ListRoom { exchange: Exchange }

// Sets aside this many bytes for a list in each direction. Nothing allocates after this.
// `start_number` has to differ each time that a station is made for this address. Take it from a
// counter that survives a power cut, or at random.
pub fn ListRoom.new(sending: Size, receiving: Size, start_number: u32) -> ListRoom {
  ListRoom { exchange: Exchange(sending, receiving, start_number) }
}

// The reservation would overrun the target rotation even with no other station on the cable.
pub data ReservationTooLarge {}

ReservationTooLarge is Shown {
  fn text(self) -> Text { "the reservation would overrun the target rotation" }
}

// A full queue may take the message later. In the other cases, it could never be sent, unless
// the reservation is changed.
pub type NotQueued = queue_full | over_max_payload | over_reservation | over_queue_size

NotQueued is Shown {
  fn text(self) -> Text {
    match self {
      :queue_full => "the queue is full"
      :over_max_payload => "the message is longer than the settings' max_payload"
      :over_reservation => "the urgent message costs more than the station's reservation"
      :over_queue_size => "the message is longer than its whole queue"
    }
  }
}

// Another list is under way until its outcome has been taken.
pub type ListRefused =
  | another_under_way
  | for_everyone
  | for_itself
  | over_room
  | not_set_up
  | max_payload_too_small

ListRefused is Shown {
  fn text(self) -> Text {
    match self {
      :another_under_way => "another list is under way, or its outcome hasn't been taken"
      :for_everyone => "a list can't be for everyone"
      :for_itself => "a list can't be for the station that sends it"
      :over_room => "the list is longer than the station's room for sending"
      :not_set_up => "the station has no room for lists"
      :max_payload_too_small => "the settings' max_payload is too small to carry lists"
    }
  }
}

// The station starts outside the circle, and joins by itself if the settings match and there's
// room. No other station on the cable may have its address. `reservation` is its time for urgent
// messages on each turn. With no `list_room`, it ignores lists.
pub fn Station.new(
  settings: Settings,
  own_address: Address,
  reservation: Span,
  now: Time,
  take list_room: ListRoom? = none,
) -> Station<urgent_bytes, bulk_bytes> fails ReservationTooLarge {
  claim never allocates
  claim fails == (settings.share(reservation) + settings.overrun() > settings.target)
  claim if succeeds {
    result.queued(:urgent).size == 0 and result.queued(:bulk).size == 0
  }

  // The other claims are about the settings, the address and the reservation that were asked for.
  claim if succeeds {
    result.settings() == settings
      and result.address() == own_address
      and result.reservation() == reservation
      and result.asked_reservation() == reservation
      and result.standing() is :waiting
  }

  link = Access.new(settings, own_address, reservation, now) else fail ReservationTooLarge {}
  lists = if take list_room is some(room) { take room.exchange } else { none }
  Station { link, urgent: Queue.new(), bulk: Queue.new(), lists }
}

// Queues a message, which is sent once, on one of the station's turns.
pub fn Station.send(edit self, priority: Priority, to: u8, payload: [u8]) fails NotQueued {
  claim never allocates
  claim never panics
  claim if fails { identical(self, old self) }

  // It takes every message that it has room for and could send.
  claim succeeds
    == (payload.size <= @link.settings.max_payload
      and (priority is :bulk
        or @link.settings.message_cost(payload.size) <= min(@reservation(), @asked_reservation()))
      and entry_overhead + payload.size <= (old self).room_left(priority))

  // The message goes to the back of its own queue, and nothing else changes.
  claim identical(@link, old @link)
  claim every queue: Priority {
    if succeeds and queue == priority {
      @queued(queue) == (old self).queued(queue) + [Entry { to, payload }]
    } else {
      @queued(queue) == (old self).queued(queue)
    }
  }

  if payload.size > @link.settings.max_payload { fail :over_max_payload }
  match priority {
    :urgent => {
      // A message that's over a smaller reservation would keep that from coming into force.
      limit = min(@link.reservation, @link.asked)
      if @link.settings.message_cost(payload.size) > limit { fail :over_reservation }
      push(edit @urgent, to, payload)
    }
    :bulk => push(edit @bulk, to, payload)
  }
}

fn push<n>(edit messages: Queue<n>, to: u8, payload: [u8]) fails NotQueued {
  require payload.size <= 0xffff

  if entry_overhead + payload.size > n { fail :over_queue_size }
  if not messages.push(to, payload) { fail :queue_full }
}

// Copies a list into the station's room, and sends it until it has an outcome. It's `unconfirmed`
// if the receiver confirms no progress for as long as `patience`.
pub fn Station.send_list(edit self, now: Time, to: u8, list: [u8], patience: Span)
    fails ListRefused {
  claim never allocates
  claim never panics
  claim if fails { identical(self, old self) }
  claim identical(@link, old @link)

  // It takes every list that it has room for and could send, and keeps it just as it's given.
  claim succeeds
    == (@link.settings.max_payload >= 25
      and to != everyone
      and to != @link.address
      and old @lists is some(before)
      and before.outbox.progress is :idle
      and list.size <= before.outbox.room.size)

  claim if succeeds {
    @lists is some(after)
      and after.outbox.progress is :under_way(transfer)
      and after.outbox.room[..transfer.offer.size] == list
      and transfer.to == to
      and transfer.expires == now + patience
  }

  if @link.settings.max_payload < least_list_payload { fail :max_payload_too_small }
  edit lists = @lists else fail :not_set_up
  receiver = Address.of(to) else fail :for_everyone
  if receiver == @link.address { fail :for_itself }
  if list.size > lists.outbox.room.size { fail :over_room }
  if lists.outbox.progress is not :idle { fail :another_under_way }
  lists.outbox.begin(now, receiver, list, patience)
}

// Returns each list's outcome once. It can come with any `poll` or `signal_ended`.
pub fn Station.take_outcome(edit self) -> Outcome? {
  claim never allocates
  claim never panics
  claim if (old self).list_progress() is :ended(outcome) {
    result == outcome and @list_progress() is :idle
  } else {
    result is none and @list_progress() == (old self).list_progress()
  }

  edit lists = @lists else return none
  lists.outbox.take_outcome()
}

// The whole list that a `signal_ended` has completed, until it's released.
pub fn Station.received_list(self) -> ReceivedList? {
  claim never allocates
  claim never panics

  (try @lists).inbox.received()
}

// Frees the room for the next list. It does nothing unless there's a whole one.
pub fn Station.release_list(edit self) {
  claim never allocates
  claim never panics

  if edit @lists is some(lists) { lists.inbox.release() }
}

// Call this when another station's signal, or noise, reaches this one. If that was while this one
// was sending, call it when the sending ends. Don't report the station's own echo.
pub fn Station.signal_began(edit self) {
  claim never allocates
  claim never panics

  @link.signal_began()
}

// Call this when the cable falls silent again, with whatever bytes were received. It returns the
// message, if they hold an undamaged one for this station.
pub fn Station.signal_ended(edit self, now: Time, bytes: [u8]) -> Message? {
  claim never allocates
  claim never panics
  claim terminates
  claim if result is some(message) { message.to == @address() or message.to == everyone }

  // It returns just what the bytes say, and misses no message that's for this station.
  claim if result is some(message) { is_frame(bytes, :message(message)) }
  claim every message: Message {
    if is_frame(bytes, :message(message)) and (message.to == @address() or message.to == everyone) {
      result == message
    }
  }

  // Every token and call reaches the protocol, so what's claimed of `hear_control` holds here too.
  claim if frame.read(bytes) is some(:control(from, control)) {
    identical(@link, after_hearing(old @link, now, from, control, @urgent))
  }

  // Just the list frames that are for this station reach its lists.
  claim if frame.read(bytes) is some(:list(list))
      and list.to == @address()
      and old @lists is some(before) {
    @lists == after_note(before, now, list, @settings().target)
  } else {
    @lists == old @lists
  }

  // An idle station treats noise and other stations' messages alike, so it can skip their
  // checksums. One that's waiting for answers can't, since garbled answers may look like anything.
  is_skipped = @link.is_idle() and frame.looks_like_message_for_other(bytes, @link.address)
  match if is_skipped { none } else { frame.read(bytes) } {
    none => @link.hear_noise(now)
    some(:control(from, control)) => @link.hear_control(now, from, control, @urgent)
    some(:list(list)) => {
      @link.hear_message(now)
      if list.to == @link.address and edit @lists is some(lists) {
        lists.hear(now, list.from, list.payload, @link.settings.target)
      }
    }
    some(:message(message)) => {
      @link.hear_message(now)
      if message.to == @link.address or message.to == everyone { return message }
    }
  }

  none
}

// When to call `poll`, or none if there's nothing to do until a signal ends. Ask again after each
// call that changes the station, apart from `send`. To poll early does no harm.
pub fn Station.deadline(self) -> Int? {
  // It's never later than the link's, or than the end of a list's patience.
  claim if @link.deadline() is some(due) { result is some(time) and time <= due }
  claim if @list_progress() is :under_way(transfer) {
    result is some(time) and time <= transfer.expires
  } else {
    result == @link.deadline()
  }

  expires = @lists?.outbox.deadline() else return @link.deadline()
  min(expires, @link.deadline() else expires)
}

// If it's time to speak, writes a frame at the start of `out`, and returns its size.
pub fn Station.poll(edit self, now: Time, edit out: [u8]) -> Size? {
  require out.size >= @settings().longest_frame()
  claim never allocates
  claim never panics
  claim terminates
  claim if result is some(size) { timing.envelope_size <= size <= @settings().longest_frame() }

  // To poll early does no harm, and nor does a poll that's only for a list's patience.
  claim if now < ((old self).deadline() else now + 1) {
    result is none and identical(self, old self)
  }

  claim if now < ((old @link).deadline() else now + 1) { result is none and @link == old @link }

  // Promises about messages and turns. station_claims.stet spells out all that are named here.
  claim every priority: Priority {
    leaves_queue_as_written(old self, self, priority, out[..result else 0])
  }

  claim urgent_is_written_first(old self, now, out[..result else 0])
  claim bulk_needs_spare_time(old @link, out[..result else 0])
  claim spare_time_is_used(old @link, self)

  // Promises about lists.
  claim list_is_sent_as_bulk(old @link, @link, out[..result else 0])
  claim lists_and_bulk_take_turns(old self, self, out[..result else 0])
  claim patience_is_kept((old self).list_progress(), @list_progress(), now)

  // Steps that only the proof of twice the target needs, in model/host.stet and proved.stet.
  claim turn_lasts_until_token(old @link, @link, out[..result else 0])
  claim turn_ends_no_later(old @link, @link, now, result)
  claim admits_one_in_a_turn(old @link, @link)
  claim first_token_books_founder(old @link, @link, now, out[..result else 0])

  if edit @lists is some(lists) { lists.outbox.check_patience(now) }

  // Lists and bulk messages take turns, a frame each.
  message_size = @bulk.next_size()
  note_size = if @sent_list_last and message_size is not none { none } else { @next_note_size() }

  from = @link.address
  match try @link.poll(now, @urgent, note_size else message_size) {
    :send(control) => frame.write_control(from, control, edit out)
    :send_queued(:urgent) => write_next(edit @urgent, from, :urgent, edit out)
    :send_queued(:bulk) => {
      @sent_list_last = note_size is not none
      if note_size is some(size) {
        @write_note(size, edit out)
      } else {
        write_next(edit @bulk, from, :bulk, edit out)
      }
    }
  }
}

// A station whose payloads are too small for lists doesn't even answer one.
fn Station.next_note_size(self) -> PayloadSize? {
  (try @lists).next_size(try @link.arrived, try NoteLimit.of(@link.settings.max_payload))
}

// `poll` is proved never to reach these panics. As a `require`, they'd stop an importer's release.
fn Station.write_note(edit self, size: PayloadSize, edit out: [u8]) -> Size {
  if @next_note_size() != size { panic("the note that was chosen is no longer next") }
  if timing.envelope_size + size > out.size { panic("a note is over max_payload") }
  edit lists = @lists else panic("it has a note")
  turn = @link.arrived else panic("it has a note")
  to = lists.pop(turn, @link.settings.max_payload, edit out[header_size..header_size + size])
  frame.seal_list(@link.address, to, size, edit out)
}

fn write_next<n>(
  edit messages: Queue<n>,
  from: Address,
  priority: Priority,
  edit out: [u8],
) -> Size {
  spec before = old messages.entries
  claim before.size > 0 and messages.entries == before[1..]
  claim result == timing.envelope_size + before[0].payload.size <= out.size
  claim is_message(out[..result], from, before[0].to, priority, before[0].payload)

  size = messages.next_size() else panic("a message was chosen from an empty queue")
  if timing.envelope_size + size > out.size { panic("a queued message is over max_payload") }
  to = messages.pop(edit out[header_size..header_size + size])
  frame.seal_message(from, to, priority, size, edit out)
}

// Gives up the station's place. A member finishes the turn that it's in, or else takes one more,
// and then closes the circle behind it, so that nobody has to wait. Go on hosting it until it has
// `left` and its last frame has gone. Messages that are still queued are kept until it rejoins.
pub fn Station.leave(edit self) { @link.leave() }

// Undoes `leave`. If the station has already gone, it has to be admitted again, and its `deadline`
// is at once, since it only counts silence from its next `poll`. A host that had stopped first has
// to report the cable: `signal_began` if that's busy, and otherwise `signal_ended` with no bytes.
pub fn Station.rejoin(edit self) { @link.rejoin() }

// Replaces any earlier request. For an outsider it's in force at once, and for a member at the
// start of its next turn. A larger one waits for as long as the circle has no room for it, and a
// smaller one until the urgent messages that are queued and don't fit it have gone.
pub fn Station.ask_for_reservation(edit self, reservation: Span) fails ReservationTooLarge {
  claim never allocates
  claim never panics
  claim terminates
  claim fails == (@settings().share(reservation) + @settings().overrun() > @settings().target)
  claim if succeeds { @asked_reservation() == reservation } else { identical(self, old self) }

  // It leaves the lists alone, and a member's place, turn and reservation.
  claim identical(@lists, old @lists)
  claim if (old self).standing() is :member { @link.has_same_place(old @link) }

  // An outsider that hasn't been invited has it at once, or else just what a queued message needs.
  claim if succeeds and (old self).standing() is not :member | :invited {
    @reservation() == reservation
      or (@reservation() > reservation and any entry in @queued(:urgent) {
        @settings().message_cost(entry.payload.size) == @reservation()
      })
  }

  if not @link.ask(reservation, @urgent) { fail ReservationTooLarge {} }
}

// The reservation that's in force.
pub fn Station.reservation(self) -> Span { @link.reservation }

// The reservation that was last asked for, or else the one that the station started with.
pub fn Station.asked_reservation(self) -> Span { @link.asked }

pub fn Station.settings(self) -> Settings { @link.settings }
pub fn Station.address(self) -> Address { @link.address }
pub fn Station.standing(self) -> Standing { @link.standing }

// When the token last arrived, if it has since the station last joined.
pub fn Station.last_turn(self) -> Time? { @link.arrived }

// Whether any message of this priority is yet to be sent.
pub fn Station.has_queued(self, priority: Priority) -> Bool {
  match priority {
    :urgent => @urgent.next_size() is not none
    :bulk => @bulk.next_size() is not none
  }
}
