// Shows that a test's faults really happened: nothing gets through one, and the stations are seen
// to repair what it did.

import ../simulation { Machine }
import ./referee { travel_time }

// What the frames show of faults. A circle that has none shows none of these.
pub data Symptoms {
  repeated_tokens: Int = 0,
  replaced_tokens: Int = 0,
  roll_calls: Int = 0,
  // A member sent while another did, so there were two tokens.
  overlaps: Int = 0,
}

pub data Burst { place: Int, start: Int, end: Int }

pub type FaultLog {
  pub bursts: List<Burst> = [],
  pub cut_after: Int? = none,
  pub rewired_at: Int = 0,  // When the cable was last cut or mended.
  pub deaf_since: Map<u8, Int> = Map(),
  pub readonly symptoms: Symptoms = Symptoms {},
  last_frame: List<u8> = [],
  was_lap_counted: Bool = true,
  busy_until: Int = 0,
}

pub fn FaultLog.new() -> FaultLog { FaultLog {} }

pub fn FaultLog.see_sent(edit self, time: Int, take frame: List<u8>) {
  kind = frame[0]
  if kind == 6 { @symptoms.roll_calls += 1 }
  if kind == 3 {
    if frame == @last_frame { @symptoms.repeated_tokens += 1 }

    // Only a token that has just been replaced has no count of its lap.
    is_lap_counted = frame.le32(7) != 0xffff_ffff
    if @was_lap_counted and not is_lap_counted { @symptoms.replaced_tokens += 1 }
    @was_lap_counted = is_lap_counted
  }

  // Outsiders send invitations and answers too, and those collide without any fault.
  if kind != 5 and kind != 7 {
    if time < @busy_until { @symptoms.overlaps += 1 }
    @busy_until = max(@busy_until, time + frame.size)
  }

  @last_frame = frame
}

// A frame of this size has just arrived whole, so no fault can have been in its way.
pub fn FaultLog.check_unhindered(self, now: Int, size: Int, sender: Machine, receiver: Machine) {
  expect (@deaf_since.get(receiver.address) else now) >= now
  if @rewired_at < now { expect not @is_cut_between(sender.place, receiver.place) }

  // A cut keeps out noise too.
  for burst in @bursts {
    if @rewired_at > now - size or @is_cut_between(burst.place, receiver.place) { continue }
    lag = travel_time(Machine { ..sender, place: burst.place }, receiver)
    expect max(burst.start + lag, now - size) >= min(burst.end + lag, now)
  }
}

fn FaultLog.is_cut_between(self, a: Int, b: Int) -> Bool {
  @cut_after is some(cut) and min(a, b) <= cut < max(a, b)
}
