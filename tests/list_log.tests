// Follows each list from its handing over to its outcome, and checks the rules for lists. It works
// from NOTES.md and the frame format, and calls none of the package's code.

import ../simulation { Machine }
import ../tokenbus { Outcome, ReceivedList, Settings }

pub data SentList {
  from: u8,
  to: u8,
  bytes: List<u8>,
  patience: Int,
  handed_at: Int,
  // The last time at which its receiver could have confirmed anything.
  answered_at: Int,
  got_at: Int? = none,
  outcome: Outcome? = none,
  ended_at: Int? = none,
}

// The maps give positions in `all`.
pub type ListLog {
  pub readonly all: List<SentList> = [],
  // By sender: its list that has no outcome yet, and the one that it last sent a piece of.
  under_way: Map<u8, Int> = Map(),
  on_cable: Map<u8, Int> = Map(),
  pub held: Map<u8, Int> = Map(),  // By receiver.
}

pub fn ListLog.new() -> ListLog { ListLog {} }

pub fn ListLog.is_sending(self, from: u8) -> Bool { @under_way.has(from) }
pub fn ListLog.is_quiet(self) -> Bool { @under_way.is_empty() }

pub fn ListLog.hand_over(edit self, now: Int, from: u8, to: u8, bytes: [u8], patience: Int) {
  expect not @is_sending(from)
  @under_way[from] = @all.size
  @all.push(SentList { from, to, bytes, patience, handed_at: now, answered_at: now })
}

pub fn ListLog.forget_sender(edit self, address: u8) {
  _ = @under_way.swap_remove(address)
  _ = @held.swap_remove(address)
}

// A list's frames are within the largest payload, and its sender has none after the outcome.
pub fn ListLog.see_sent(edit self, time: Int, frame: [u8], settings: Settings) {
  if frame[0] != 8 { return }
  expect frame.size <= 7 + settings.max_payload
  (from, to, code) = (frame[1], frame[2], frame[3])
  if code <= 2 {
    index = @under_way.get(from) else panic("it has no list under way")
    expect to == @all[index].to
    if code == 2 { @on_cable[from] = index }
  } else if @under_way.get(to) is some(index) and @all[index].to == from {
    @all[index].answered_at = time + frame.size + settings.slot
  }
}

// What arrives is just what was handed over, is for this station, and hasn't arrived before.
pub fn ListLog.see_got(edit self, time: Int, receiver: u8, list: ReceivedList) {
  index = @on_cable.get(list.from) else panic("nobody sent that")
  edit sent = @all[index]
  expect sent.to == receiver and sent.bytes == list.bytes and sent.got_at is none
  expect not @held.has(receiver)
  sent.got_at = time
  @held[receiver] = index
}

pub fn ListLog.check_held(self, receiver: u8, list: ReceivedList?) {
  sent = @all[@held.get(receiver) else panic("it holds a list")]
  expect list == ReceivedList { from: sent.from, bytes: sent.bytes }
}

pub fn ListLog.see_outcome(
  edit self,
  time: Int,
  from: u8,
  outcome: Outcome,
  machines: Map<u8, Machine>,
) {
  edit sent = @all[@under_way.swap_remove(from) else panic("a list has only one outcome")]
  sent.outcome = outcome
  sent.ended_at = time
  match outcome {
    :delivered => expect sent.got_at is not none
    :too_large => {
      expect sent.got_at is none
      expect machines.get(sent.to)?.list_room is some(room) and room < sent.bytes.size
    }
    :unconfirmed => expect time >= sent.handed_at + sent.patience
  }
}

// Nobody is left without an outcome. A host may be late, or busy sending a frame.
pub fn ListLog.check_waits(self, now: Int, settings: Settings) {
  for _, index in @under_way {
    sent = @all[index]
    expect now <= sent.answered_at + sent.patience + settings.slot + 7 + settings.max_payload
  }
}
