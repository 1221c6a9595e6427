// Machines that keep leaving and rejoining, beside a newcomer that wants to stay.

import ../simulation { Machine }
import ../tokenbus { Address }
import ./the_six { station_at, the_six }

data Signalled {}

test "a newcomer gets in behind a machine that keeps visiting, and the visits go on" {
  period = each(10_000, 2500, 6250)
  var bus = the_six(), queued = List<List<u8>>(), arrived = List<List<u8>>(), due = 0
  for address in [Address(5), 7] {
    bus.switch_on(Machine { address, reservation: 100, place: 3 })
  }

  for visit in 100_000..1_100_000 by period {
    signal: List<u8> = copy u64(visit).le_bytes()[..]
    station_at(edit bus, 5).send(:urgent, 30, signal)
    station_at(edit bus, 5).rejoin()
    queued.push(signal)
    if visit < 1_000_000 { due = queued.size }

    while bus.now < visit + period {
      bus.run(visit + period - bus.now, event => match (event.station, event.what) {
        (5, :sent([1, ..])) => fail Signalled {}
        (7, :became(_)) => expect event.time <= 200_000
        (30, :received(message)) => arrived.push(message.payload)
        else => {}
      }) catch Signalled(_) {
        station_at(edit bus, 5).leave()
      }
    }

    if bus.now >= 200_000 { expect bus.members().has(7) }
  }

  expect arrived.size >= due and arrived == queued[..arrived.size]
}
