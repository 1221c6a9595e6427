// Runs a trial under random messages.

import ../tokenbus { Priority }
import ./draw
import ./factory { station_at }
import ./referee { longest_payload_within }
import ./trial { Trial }

pub type Load = quiet | light | flood

// Runs for this many target rotations.
pub fn run(edit trial: Trial, rotations: Int, load: Load) {
  for _ in 0..2 * rotations {
    for address in copy trial.running {
      for priority in Priority.all {
        match load {
          :quiet => {}
          :light => if trial.rng.chance(0.2) { _ = offer(edit trial, address, priority) }
          :flood => while offer(edit trial, address, priority) {}
        }
      }
    }

    trial.watch(trial.settings.target / 2)
  }
}

// Tries to queue one random message.
pub fn offer(edit trial: Trial, from: u8, priority: Priority) -> Bool {
  in_force = trial.machines.get(from)?.reservation else 0
  reservation = min(in_force, trial.requests.get(from) else in_force)
  settings = station_at(trial.bus, from).settings()
  longest = if priority is :urgent {
    min(longest_payload_within(settings, reservation), 190)
  } else {
    200
  }

  if longest < 0 { return false }
  payload = trial.rng.bytes(draw.up_to(edit trial.rng, min(longest, settings.max_payload)))
  to = if trial.rng.chance(0.3) { 255 } else { trial.rng.choice(trial.running) else 255 }
  trial.send(from, priority, to, payload)
}
