// A queue of messages in a fixed ring of bytes. A message takes only the room that it needs, so one
// queue holds many short signals or a few long bulk messages.

import ./ring { Ring }
import ./timing { PayloadSize }

// Each payload follows its size, in two bytes, and the address that it's for.
pub const entry_overhead = 3

pub spec data Entry { to: u8, payload: List<u8> } where payload.size <= 0xffff

// `entries` is what has been pushed and not yet popped, oldest first.
pub type Queue<n> { ring: Ring<n>, pub readonly entries: ProofOnly<List<Entry>> }
  claim @ring.contents() == stored(@entries)

pub fn Queue.new() -> Queue<n> {
  claim result.entries.size == 0

  Queue { ring: Ring.new(), entries: proof_only([]) }
}

// Returns false, and changes nothing, if there's no room.
pub fn Queue.push(edit self, to: u8, payload: [u8]) -> Bool {
  require payload.size <= 0xffff
  claim result == (room_taken(old @entries) + entry_overhead + payload.size <= n)
  claim if result { @entries == old @entries + [Entry { to, payload }] }
  claim if not result { identical(self, old self) }

  if payload.size > n - @ring.used - entry_overhead { return false }
  @ring.append([u8(payload.size % 256), u8(payload.size / 256), to])
  @ring.append(payload)
  proof stored_last(@entries, Entry { to, payload })
  @entries = proof_only(@entries + [Entry { to, payload }])
  true
}

// The size of the oldest payload.
pub fn Queue.next_size(self) -> PayloadSize? {
  claim if @entries.size == 0 { result is none } else { result == @entries[0].payload.size }

  if @ring.used < entry_overhead { return none }
  @size_at(0)
}

// How many payloads are longer than `limit`, and the size of the longest of all.
pub fn Queue.count_over(self, limit: Int) -> (Size, PayloadSize) {
  claim result.0 == @entries.count(entry => entry.payload.size > limit)
  claim every entry in @entries { entry.payload.size <= result.1 }
  claim result.1 == 0 or any entry in @entries { entry.payload.size == result.1 }

  var count: Size = 0, longest: PayloadSize = 0, at = 0
  spec var seen = 0
  while at <= @ring.used - entry_overhead {
    invariant count <= at <= @ring.used and 0 <= seen <= @entries.size
    invariant @ring.contents()[at..] == stored(@entries[seen..])
    invariant count == @entries[..seen].count(entry => entry.payload.size > limit)
    invariant every entry in @entries[..seen] { entry.payload.size <= longest }
    invariant longest == 0 or any entry in @entries { entry.payload.size == longest }

    size = @size_at(at)
    if size > limit { count += 1 }
    longest = max(longest, size)
    at += entry_overhead + size
    spec seen += 1
  }

  (count, longest)
}

// The size of the longest payload, or 0 if there's none.
pub fn Queue.longest(self) -> PayloadSize { @count_over(0).1 }

fn Queue.size_at(self, at: Size) -> PayloadSize {
  require at + entry_overhead <= @ring.used

  Int(@ring.byte_at(at)) + 256 * Int(@ring.byte_at(at + 1))
}

// Moves the oldest payload into `out`, which has to be just its size, and returns who it's for.
pub fn Queue.pop(edit self, edit out: [u8]) -> u8 {
  require @next_size() == out.size
  claim old @entries.size > 0 and @entries == (old @entries)[1..]
  claim result == (old @entries)[0].to and out == (old @entries)[0].payload

  to = @ring.byte_at(2)
  @ring.remove(entry_overhead, edit out)
  @entries = proof_only(@entries[1..])
  to
}

pub spec fn room_taken(entries: [Entry]) -> Int {
  entries.sum(entry => entry_overhead + entry.payload.size)
}

spec fn stored(entries: [Entry]) -> [u8] {
  claim result.size == room_taken(entries)

  if entries.size == 0 { [] } else { entries[0].bytes() + stored(entries[1..]) }
}

spec fn Entry.bytes(self) -> [u8] {
  [u8(@payload.size % 256), u8(@payload.size / 256), @to] + @payload
}

proof fn stored_last(entries: [Entry], last: Entry) {
  claim stored(entries + [last]) == stored(entries) + last.bytes()

  if entries.size > 0 { stored_last(entries[1..], last) }
}
