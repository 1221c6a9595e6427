// Hosts that stop once their machine has `left`, and later resume and rejoin.

import ../tokenbus { Address }
import ./draw
import ./factory { Factory, run_until, station_at, the_six }
import ./traffic { Load }
import ./verdict

// Returns the kinds of the frames that machine 10 sent, and how many signals 30 got meanwhile.
fn watch(edit bus: Factory, duration: Int) -> (List<u8>, Int) {
  var kinds = List<u8>(), signals = 0
  bus.run(duration, event => match (event.station, event.what) {
    (10, :sent(frame)) => kinds.push(frame[0])
    (30, :received(_)) => signals += 1
    else => {}
  })

  (kinds, signals)
}

test "a machine whose host had stopped waits to be invited, and destroys no signal" {
  set_time_limit(120s)
  var before = the_six()
  station_at(edit before, 10).leave()
  while station_at(before, 10).standing() is not :left {
    before.run(1, _ => {})
  }

  // Putting this copy back undoes all that the station hears meanwhile.
  stopped = copy station_at(before, 10)
  run_until(edit before, 120_000)
  for address in [Address(1), 11, 20, 21] {
    for index in 0..20 {
      station_at(edit before, address).send(:urgent, 30, [u8(index); 8])
    }
  }

  for resumed_at in 120_012..=120_511 {
    var bus = copy before
    var (kinds, signals) = watch(edit bus, resumed_at - bus.now)
    edit station = station_at(edit bus, 10)
    station = stopped
    station.rejoin()
    while bus.now < 124_000 or not bus.members().has(10) {
      (more_kinds, more_signals) = watch(edit bus, 1000)
      kinds.extend(more_kinds)
      signals += more_signals
      expect bus.now <= 220_000
    }

    expect signals == 80 and kinds.first() == 7
  }
}

// A station that has left and isn't listening gets no calls at all, until its host reports the
// cable again.
test "machines whose hosts stop and resume at any time keep the rules, and cost nobody a message" (
  seed: u32,
  load: Load,
) {
  var trial = draw.random_trial(seed)
  for _ in 0..trial.rng.between(3, 9) { draw.switch_on_random(edit trial) }
  verdict.settle(edit trial, 400, load)

  since = trial.bus.now
  (visitors, steady) =
    (copy trial.running[..trial.running.size / 2], copy trial.running[trial.running.size / 2..])
  for _ in 0..12 {
    visitor = trial.rng.choice(visitors) else return
    trial.set_listening(visitor, true)
    trial.leave_or_rejoin(visitor)
    for _ in 0..trial.rng.below(20) {
      for address in visitors {
        if trial.bus.station(address)?.standing() == :left { trial.set_listening(address, false) }
      }

      trial.watch(trial.rng.below(100))
      traffic.run(edit trial, 1, load)
    }
  }

  trial.checks.mail.check_none_lost(since, trial.bus.now - trial.settings.slot - 1, steady)
  for address in visitors { trial.set_listening(address, true) }
  verdict.settle(edit trial, 400, load)
}
