// Follows each message from its queue, over the cable, to the stations that it's for.

import ../tokenbus { Message, Priority }

pub data Letter { priority: Priority, to: u8, payload: List<u8> }

type Posted { letter: Letter, start: Int, received_by: Set<u8> = Set() }

pub type Mail {
  queues: Map<(u8, Priority), List<Letter>> = Map(),
  // By sender, and the time at which the frame ended there.
  posted: Map<(u8, Int), Posted> = Map(),
}

pub fn Mail.new() -> Mail { Mail {} }

pub fn Mail.queue(edit self, from: u8, take letter: Letter) {
  @queues.get_or_insert((from, letter.priority), []).push(letter)
}

pub fn Mail.forget_queues(edit self, from: u8) { @queues.retain((key, _) => key.0 != from) }

pub fn Mail.next_size(self, from: u8, priority: Priority) -> Int? {
  (try (try @queues.get((from, priority))).first()).payload.size
}

pub fn Mail.longest_size(self, from: u8, priority: Priority) -> Int? {
  (try @queues.get((from, priority))).map(letter => letter.payload.size).max()
}

// Each queue's messages go out once each, in order.
pub fn Mail.see_sent(edit self, time: Int, frame: [u8]) {
  priority: Priority = match frame[0] {
    1 => :urgent
    2 => :bulk
    else => return
  }

  letter = @queues.get_or_insert((frame[1], priority), []).remove(0)
  expect frame[2] == letter.to and frame[3..frame.size - 4] == letter.payload
  @posted[(frame[1], time + frame.size)] = Posted { letter, start: time }
}

// What arrives was sent just then, is unchanged, is for this station, and hasn't arrived before.
pub fn Mail.see_received(edit self, sent_until: Int, receiver: u8, message: Message) {
  edit posted = @posted.get((message.from, sent_until)) else panic("nobody sent that")
  expect posted.letter
    == Letter { priority: message.priority, to: message.to, payload: message.payload }
  expect message.to == receiver or message.to == 255
  expect not posted.received_by.has(receiver)
  posted.received_by.add(receiver)
}

// Each message that was on the cable between these times reached all of its listeners.
pub fn Mail.check_none_lost(self, since: Int, until: Int, listeners: [u8]) {
  for (from, end), posted in @posted {
    if posted.start < since or end > until { continue }
    for listener in listeners {
      if listener != from and (posted.letter.to == listener or posted.letter.to == 255) {
        expect posted.received_by.has(listener)
      }
    }
  }
}

// How many of this sender's bulk messages have arrived anywhere.
pub fn Mail.bulk_received(self, sender: u8) -> Int {
  @posted.count(
    (key, posted) => key.0 == sender
      and posted.letter.priority is :bulk
      and not posted.received_by.is_empty()
  )
}

pub fn Mail.backlog(self, from: u8) -> Int {
  Priority.all.sum(priority => @queues.get((from, priority))?.size else 0)
}
